// A guarantee gives a player an item by a certain chest, its deadline, if they haven't rolled it.
// Games call that a pity timer.
import json { Json }
import unicode
import ./census { times_listed }
import ./entry { Entry }
import ./name { Name }

pub const max_deadline = 1_000

// The N of "by chest N".
pub type Deadline = Int where 1 <= it <= max_deadline, "must be from 1 to 1,000"

// The deadline of each item that has a guarantee, by the item's key.
pub type Deadlines = Map<Text, Deadline>

pub data Guarantee { name: Name, deadline: Deadline }
pub Guarantee is Json { name as "item", deadline as "by_chest" }

// A comma is read only where the page writes one, so "1,000" is a deadline and "2,5" isn't.
pub fn read_deadline(typed: Str) -> Deadline? {
  text = unicode.trim(typed)
  if text == max_deadline.with_commas() { max_deadline } else { Deadline.of(try text.to_int()) }
}

// Each item's earliest deadline, which keeps all of its guarantees.
pub fn earliest_of(guarantees: [Guarantee]) -> Deadlines {
  claim are_earliest(result, guarantees)

  var earliest = Deadlines()
  for at, guarantee in guarantees {
    invariant are_earliest(earliest, guarantees[..at])

    edit deadline = earliest.get_or_insert(guarantee.name.key(), guarantee.deadline)
    deadline = min(deadline, guarantee.deadline)
  }

  earliest
}

// No guarantee is lost or comes later than it says, and none is made up.
pub spec fn are_earliest(kept: Deadlines, given: [Guarantee]) -> Bool {
  (every one in given {
    kept.get(one.name.key()) is some(deadline) and deadline <= one.deadline
  })
    and every item, deadline in kept {
      given.any(it => it.name.key() == item and it.deadline == deadline)
    }
}

// Leaves out the guarantees of items that the chest doesn't list.
pub fn still_listed(take deadlines: Deadlines, chest: Entry) -> Deadlines {
  claim every item: Text {
    result.get(item) == if times_listed(chest, item) > 0 { (old deadlines).get(item) } else { none }
  }

  items = chest.item_names().map(name => name.key())
  deadlines.retain((item, _) => items.has(item))
  deadlines
}

// What a change has done to an item, which is all that can move or end its guarantee. An item is
// `renamed` if it's no longer listed, and the entry that listed it has its successor's name.
pub type Fate = still_listed | renamed(successor: Text) | deleted

pub fn fate_of(item: Str, before: Entry, now: Entry) -> Fate {
  claim (result == :still_listed) == (times_listed(now, item) > 0)

  if not now.listings(item).is_empty() { return :still_listed }
  listing = before.listings(item).first() else panic("the item was listed")
  if now.find(listing.id) is some(entry) { :renamed(entry.name.key()) } else { :deleted }
}
