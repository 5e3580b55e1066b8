// Changes a tree of entries by their ids. It knows nothing of limits or guarantees.
import ./census {
  are_alike, has_distinct_ids, times_anywhere, times_inside, times_listed, times_used,
  times_used_by_ends,
}
import ./entry { Entry, Quantity, Rule, Weight }
import ./leverage { with_weight }
import ./name { Name }
import ./refusal { Refusal }

// A new value for one part of an entry.
pub type Setting = name(Name) | weight(Weight) | quantity(Quantity) | rule(Rule)

pub fn update(edit entry: Entry, id: Int, setting: Setting) fails Refusal {
  claim every other: Int { times_used(entry, other) == times_used(old entry, other) }
  claim every item: Text {
    times_listed(entry, item) >= times_listed(old entry, item) - 1
  }

  claim if setting is :weight(weight) and succeeds and times_used(old entry, id) <= 1 {
    identical(entry, with_weight(old entry, id, weight))
  }

  if entry.id != id {
    :branch(_, children) = edit entry.content else fail Refusal.missing
    at = way_to(children, id)
    spec weight = if setting is :weight(chosen) { chosen } else { children[at].weight }
    prove every child in children {
      times_used(child, id) > 0 or identical(with_weight(child, id, weight), child)
    } by {
      leverage.unused_id_changes_nothing(child, id, weight)
    }

    return update(edit children[at], id, setting)
  }

  match setting {
    :name(name) => entry.name = name
    :weight(weight) => entry.weight = weight
    :quantity(quantity) => if entry.is_item() { entry.content = :item(quantity) }
    :rule(rule) => if edit entry.content is :branch(current, _) { current = rule }
  }
}

// The position of the child that has this id, or that holds an entry which does.
fn way_to(children: [Entry], id: Int) -> Int fails Refusal {
  children.find_where(child => child.holds(id)) else fail Refusal.missing
}

// The table that an entry is in, and its position there.
pub fn place_of(chest: Entry, id: Int) -> (Entry, Int) fails Refusal {
  if id == chest.id { fail Refusal.is_the_chest }
  parent = chest.parent_of(id) else fail Refusal.missing
  at = parent.children().find_where(child => child.id == id) else fail Refusal.missing
  (parent, at)
}

pub fn detach(edit entry: Entry, id: Int) -> Entry fails Refusal {
  claim if succeeds {
    every other: Int {
      times_used(entry, other) + times_used(result, other) == times_used(old entry, other)
    }
  }

  claim succeeds == (id != old entry.id and times_used(old entry, id) > 0)
  claim if succeeds {
    result.id == id and census.entry_with(old entry, id) == result
  }

  claim are_alike(entry, old entry)
  claim if succeeds {
    every other: Int {
      times_used_by_ends(entry, other) + times_used_by_ends(result, other)
        == times_used_by_ends(old entry, other)
    }
  }

  claim if succeeds {
    every other: Entry {
      times_anywhere(entry, other) + times_anywhere(result, other)
        == times_anywhere(old entry, other)
    }
  }

  claim if succeeds {
    every other: Entry {
      every home: Int {
        other.id == id
          or times_inside(entry, home, other) + times_inside(result, home, other)
            == times_inside(old entry, home, other)
      }
    }
  }

  if entry.id == id { fail Refusal.is_the_chest }
  :branch(_, children) = edit entry.content else fail Refusal.missing
  at = way_to(children, id)
  if children[at].id == id { children.remove(at) } else { detach(edit children[at], id) }
}

// The entry goes just before its sibling `before`, or else last.
pub fn insert(edit entry: Entry, added: Entry, parent: Int, before: Int?) fails Refusal {
  claim if succeeds {
    every id: Int {
      times_used(entry, id) == times_used(old entry, id) + times_used(added, id)
    }
  }

  claim if times_used(old entry, parent) <= 1 {
    succeeds == (times_used(old entry, parent) > times_used_by_ends(old entry, parent))
  }

  claim are_alike(entry, old entry)
  claim if succeeds {
    every other: Entry {
      times_anywhere(entry, other)
        == times_anywhere(old entry, other) + times_anywhere(added, other)
    }
  }

  claim if succeeds {
    every other: Entry {
      every home: Int {
        times_inside(entry, home, other)
          == times_inside(old entry, home, other)
            + times_inside(added, home, other)
            + Int(home == parent and are_alike(added, other))
      }
    }
  }

  is_home = entry.id == parent
  if is_home and not entry.is_table() { fail Refusal.not_a_table }
  :branch(_, children) = edit entry.content else fail Refusal.missing
  if is_home {
    at = children.find_where(child => child.id == before) else children.size
    children.insert(at, copy added)
  } else {
    at = way_to(children, parent)
    insert(edit children[at], added, parent, before)
  }
}

// Nothing is lost, repeated or altered. The entry with that id is now in `parent`, and every other
// entry is in the table that it was in.
pub spec fn is_move(from: Entry, to: Entry, id: Int, parent: Int) -> Bool {
  (every entry: Entry { times_anywhere(to, entry) == times_anywhere(from, entry) })
    and (any moved: Entry { moved.id == id and times_inside(to, parent, moved) > 0 })
    and every entry: Entry {
      every home: Int {
        entry.id == id or times_inside(to, home, entry) == times_inside(from, home, entry)
      }
    }
}

pub fn with_move(chest: Entry, id: Int, parent: Int, before: Int?) -> Entry fails Refusal {
  claim if succeeds { is_move(chest, result, id, parent) }
  claim if succeeds {
    every other: Int { times_used(result, other) == times_used(chest, other) }
  }

  claim if has_distinct_ids(chest) { succeeds == can_move(chest, id, parent) }

  var rest = copy chest
  moved = detach(edit rest, id)
  if moved.holds(parent) { fail Refusal.inside_itself }
  insert(edit rest, moved, parent, before)
  rest
}

// Any entry but the chest can go into any table that isn't part of that entry.
spec fn can_move(chest: Entry, id: Int, parent: Int) -> Bool {
  moved = census.entry_with(chest, id) else return false
  id != chest.id
    and times_used(chest, parent) > 0
    and times_used_by_ends(chest, parent) == 0
    and times_used(moved, parent) == 0
}
