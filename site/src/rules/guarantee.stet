// A guarantee, or pity timer, gives a player an item by a certain chest if they haven't rolled it.
import json { Json }
import unicode
import ./census { times_listed }
import ./entry { Entry, Name }

pub const max_deadline = 1_000

// The N of "by chest N".
pub type Deadline = Int where 1 <= it <= max_deadline, "must be from 1 to 1,000"

// By each item's key.
pub type Guarantees = Map<Text, Deadline>

// One guarantee, as it's saved and shown.
pub data Guarantee { item: Name, by_chest: Deadline }
pub Guarantee is Json

// A comma is read only where the page writes one, so "1,000" is a deadline and "2,5" isn't.
pub fn read_deadline(typed: Str) -> Deadline? {
  text = unicode.trim(typed)
  if text == max_deadline.with_commas() { max_deadline } else { Deadline.of(try text.to_int()) }
}

// Each item's earliest deadline, which keeps all of its guarantees.
pub fn earliest_of(guarantees: [Guarantee]) -> Guarantees {
  claim are_earliest(result, guarantees)

  var earliest = Guarantees()
  for at, guarantee in guarantees {
    invariant are_earliest(earliest, guarantees[..at])

    edit deadline = earliest.get_or_insert(guarantee.item.key(), guarantee.by_chest)
    deadline = min(deadline, guarantee.by_chest)
  }

  earliest
}

// No guarantee is lost or comes later than it says, and none is made up.
pub spec fn are_earliest(kept: Guarantees, given: [Guarantee]) -> Bool {
  (every one in given {
    kept.get(one.item.key()) is some(deadline) and deadline <= one.by_chest
  })
    and every item, deadline in kept {
      given.any(it => it.item.key() == item and it.by_chest == deadline)
    }
}

// Leaves out the guarantees of items that the chest doesn't list.
pub fn still_listed(take guarantees: Guarantees, chest: Entry) -> Guarantees {
  claim every item: Text {
    result.get(item)
      == if times_listed(chest, item) > 0 { (old guarantees).get(item) } else { none }
  }

  items = chest.item_names().map(name => name.key())
  guarantees.retain((item, _) => items.has(item))
  guarantees
}

// The item whose guarantee goes along if that entry gets that name. It has to be the item's only
// listing, and the name can't be another item's.
pub fn carried_by_rename(chest: Entry, id: Int, name: Name) -> Text? {
  claim if result is some(item) {
    times_listed(chest, item) == 1 and times_listed(chest, name.key()) == 0
  }

  entry = try chest.find(id)
  item = entry.name.key()
  is_only_listing = entry.is_item() and chest.listings(item).size == 1
  if is_only_listing and chest.listings(name.key()).is_empty() { item } else { none }
}
