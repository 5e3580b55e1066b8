// A whole outline: a chest that's within the limits, and its items' guarantees.
import format { Flat }
import json { Json }
import ./build { numbered }
import ./census { has_distinct_ids, times_listed, times_used }
import ./entry { Draws, Entry, Quantity, Rule, Weight }
import ./guarantee {
  Deadline, Deadlines, Guarantee, are_earliest, earliest_of, fate_of, still_listed,
}
import ./leverage { with_weight }
import ./limits { check_limits, is_allowed }
import ./name { Name }
import ./refusal { Refusal }
import ./tree { detach, insert, is_move, place_of, update, with_move }

part edits, saved_text

// `chest` is the table at the top.
pub type Outline { pub readonly chest: Entry, pub readonly deadlines: Deadlines }
  claim is_allowed(@chest)
  claim has_distinct_ids(@chest)
  claim every item, deadline in @deadlines {
    times_listed(@chest, item) > 0 and 1 <= deadline <= 1_000
  }

// Gives the entries new ids. An item with several guarantees gets the earliest.
pub fn Outline.new(take chest: Entry, guarantees: [Guarantee] = []) -> Outline fails Refusal {
  // Guarantees are refused only if one is for something that isn't an item.
  claim succeeds
    == (is_allowed(numbered(old chest))
      and guarantees.all(it => times_listed(numbered(old chest), it.name.key()) > 0))

  claim if succeeds { are_earliest(result.deadlines, guarantees) }

  outline = checked(numbered(chest), earliest_of(guarantees))
  if guarantees.any(it => not outline.deadlines.has(it.name.key())) { fail Refusal.bad_guarantee }
  outline
}

// In the order of the items' first listings.
pub fn Outline.guarantees(self) -> List<Guarantee> {
  @chest.item_names()
    .filter_map(name => Guarantee { name, deadline: try @deadlines.get(name.key()) })
}

// The guarantees that went with their items' last listings. An Undo can lead to any other outline,
// so this looks at whether a successor has gained one, and not at whether a rename would carry it.
pub fn Outline.guarantees_lost_in(self, now: Outline) -> List<Guarantee> {
  missing = @guarantees().filter(it => not now.deadlines.has(it.name.key()))
  missing.filter(it => match fate_of(it.name.key(), @chest, now.chest) {
    :still_listed => false
    :renamed(successor) => @deadlines.has(successor) or not now.deadlines.has(successor)
    :deleted => true
  })
}

// An item that the chest doesn't list loses its guarantee.
fn checked(take chest: Entry, take deadlines: Deadlines) -> Outline fails Refusal {
  proved require has_distinct_ids(chest)
  claim succeeds == is_allowed(old chest)
  claim if succeeds { identical(result.chest, old chest) }
  claim if succeeds {
    every item: Text {
      result.deadlines.get(item)
        == if times_listed(old chest, item) > 0 { (old deadlines).get(item) } else { none }
    }
  }

  check_limits(chest)
  Outline { deadlines: still_listed(deadlines, chest), chest }
}
