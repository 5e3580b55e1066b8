// A whole outline, and the edits that can be made to it.
import format { Flat }
import json { Json }
import ./build { numbered }
import ./census {
  are_alike, entries_beyond, entries_in, has_distinct_ids, times_anywhere, times_inside,
  times_listed, times_reached, times_used, times_used_by_ends,
}
import ./entry { Draws, Entry, Name, Quantity, Rule, Weight }
import ./guarantee {
  Deadline, Guarantee, Deadlines, are_earliest, earliest_of, fate_of, still_listed,
}
import ./leverage { with_weight }

// These limits keep the exact fractions small enough to work out after every edit.
pub const max_entries = 150
pub const max_levels = 8
pub const max_unrolled = 2_000

pub table Refusal | reason: Str {
  missing         | "That entry is no longer in the outline."
  is_the_chest    | "The chest itself has to stay at the top."
  not_a_table     | "Only a table can hold other entries."
  not_an_item     | "Only an item can have a guarantee."
  bad_guarantee   | "Each guarantee has to be for an item in the outline."
  inside_itself   | "A table can't go inside itself."
  too_many        | "An outline can have up to 150 entries."
  too_deep        | "Entries can be nested up to 8 levels deep."
  too_many_draws  | "That's too many draws to work out exactly. With each entry counted once for every draw that could reach it, a chest can have up to 2,000."
}

pub type Edit =
  | rename(id: Int, name: Name)
  | set_weight(id: Int, weight: Weight)
  | set_quantity(id: Int, quantity: Quantity)
  | set_rule(id: Int, rule: Rule)
  | set_guarantee(id: Int, deadline: Deadline?)
  | add(parent: Int, entry: Entry)
  | duplicate(id: Int)
  | remove(id: Int)
  | move(id: Int, parent: Int, before: Int?)

// `chest` is the table at the top.
pub type Outline { pub readonly chest: Entry, pub readonly deadlines: Deadlines }
  claim is_allowed(@chest)
  claim has_distinct_ids(@chest)
  claim every item, deadline in @deadlines {
    times_listed(@chest, item) > 0 and 1 <= deadline <= 1_000
  }

// The limits are written out again, as README.md gives them, so that a slip in a constant shows.
pub spec fn is_allowed(chest: Entry) -> Bool {
  chest.content is :branch(_, _)
    and entries_in(chest).size <= 150
    and entries_beyond(chest, 8) == 0
    and times_reached(chest) <= 2_000
}

// Gives the entries new ids. An item with several guarantees gets the earliest.
pub fn Outline.new(take chest: Entry, guarantees: [Guarantee] = []) -> Outline fails Refusal {
  // Guarantees are refused only if one is for something that isn't an item.
  claim succeeds
    == (is_allowed(numbered(old chest))
      and guarantees.all(it => times_listed(numbered(old chest), it.name.key()) > 0))

  claim if succeeds { are_earliest(result.deadlines, guarantees) }

  outline = checked(numbered(chest), earliest_of(guarantees))
  if guarantees.any(it => not outline.deadlines.has(it.name.key())) { fail Refusal.bad_guarantee }
  outline
}

// An outline with no guarantees is written as just its chest, as it was before there were any.
data Written { chest: Flat<Entry>, guarantees: List<Guarantee>? = none }
pub Written is Json

// An outline that's read from storage, a link or a file gets the same checks as any other.
pub Outline is StandIn {
  fn stand_in(self) -> Written {
    guarantees = if @deadlines.is_empty() { none } else { @guarantees() }
    Written { chest: Flat(copy @chest), guarantees }
  }

  fn from_stand_in(take written: Written) -> Outline? {
    Outline(written.chest.value, guarantees: written.guarantees else []) catch _ { return none }
  }
}

// In the order of the items' first listings.
pub fn Outline.guarantees(self) -> List<Guarantee> {
  @chest.item_names()
    .filter_map(name => Guarantee { name, deadline: try @deadlines.get(name.key()) })
}

// The guarantees that went with their items' last listings. An Undo can lead to any other outline,
// so this doesn't ask whether a rename would carry one. It looks whether the successor has gained
// it.
pub fn Outline.guarantees_lost_in(self, now: Outline) -> List<Guarantee> {
  missing = @guarantees().filter(it => not now.deadlines.has(it.name.key()))
  missing.filter(it => match fate_of(it.name.key(), @chest, now.chest) {
    :still_listed => false
    :renamed(successor) => @deadlines.has(successor) or not now.deadlines.has(successor)
    :deleted => true
  })
}

pub fn Outline.to_json(self) -> Text {
  json.encode_deep(self) catch _ { panic("an outline is only a few levels deep") }
}

// The id that the next entry to be added will get.
pub fn Outline.next_id(self) -> Int {
  claim every id: Int {
    if id >= result { times_used(@chest, id) == 0 }
  }

  entries = @chest.all()
  prove every id: Int { entries.count(it => it.id == id) == times_used(@chest, id) } by {
    census.count_uses(@chest, id)
  }

  (entries.map(entry => entry.id).max() else 0) + 1
}

pub fn Outline.after(self, change: Edit) -> Outline fails Refusal {
  claim if change is :move(id, parent, _) and succeeds { is_move(@chest, result.chest, id, parent) }

  // A move that makes sense is refused only if its outcome would pass a limit.
  claim if change is :move(id, parent, before)
      and with_move(@chest, id, parent, before) returns outcome {
    succeeds == is_allowed(outcome)
  }

  // This is the same change that a target's answer is proved for.
  claim if change is :set_weight(id, weight) and succeeds {
    identical(result.chest, with_weight(@chest, id, weight))
  }

  // Setting a guarantee changes nothing that's rolled, and no other item's guarantee.
  claim if change is :set_guarantee(id, deadline) {
    succeeds == (@item_at(id) is not none)
      and if succeeds {
        identical(result.chest, @chest) and every item: Text {
          result.deadlines.get(item)
            == if @item_at(id) == item { deadline } else { @deadlines.get(item) }
        }
      }
  }

  // Through any other edit, an item keeps what it had for as long as it's listed. Only a rename can
  // give a new item a guarantee.
  claim if change is not :set_guarantee(_, _) and succeeds {
    every item: Text {
      if times_listed(result.chest, item) > 0
          and (times_listed(@chest, item) > 0 or change is not :rename(_, _)) {
        result.deadlines.get(item) == @deadlines.get(item)
      }
    }
  }

  // That guarantee is the renamed entry's own, and the entry was its item's only listing.
  claim if change is :rename(id, _) and succeeds {
    every item, deadline in result.deadlines {
      times_listed(@chest, item) > 0
        or (@item_at(id) is some(renamed)
          and times_listed(@chest, renamed) == 1
          and @deadlines.get(renamed) == deadline)
    }
  }

  var chest = copy @chest, deadlines = copy @deadlines
  match change {
    :rename(id, _) => {
      update(edit chest, id, change)

      // A guarantee follows its item to a new name, but never to an item that was already there.
      if @item_at(id) is some(item)
          and @deadlines.get(item) is some(deadline)
          and fate_of(item, @chest, chest) is :renamed(successor)
          and @chest.listings(successor).is_empty() {
        deadlines[successor] = deadline
      }
    }
    :set_weight(id, _) | :set_quantity(id, _) | :set_rule(id, _) => update(edit chest, id, change)
    :set_guarantee(id, chosen) => {
      item = @item_at(id) else fail Refusal.not_an_item
      if chosen is some(deadline) {
        deadlines[item] = deadline
      } else {
        _ = deadlines.swap_remove(item)
      }
    }
    :add(parent, entry) => insert(edit chest, numbered(entry, first: @next_id()), parent, none)
    :duplicate(id) => {
      (parent, at) = place_of(chest, id)
      twin = numbered(parent.children()[at], first: @next_id())
      insert(edit chest, twin, parent.id, parent.children().get(at + 1)?.id)
    }
    :remove(id) => _ = detach(edit chest, id)
    :move(id, parent, before) => chest = with_move(chest, id, parent, before)
  }

  checked(chest, deadlines)
}

// The key of the item that this entry lists, if it lists one.
fn Outline.item_at(self, id: Int) -> Text? {
  claim if result is some(item) { times_listed(@chest, item) > 0 }

  entry = try @chest.find(id)
  if entry.is_item() { entry.name.key() } else { none }
}

// A table that's set to draw starts with three draws, or as many as the limits allow.
pub fn Outline.first_draws(self, id: Int) -> Draws {
  for draws in reverse 2..=3 {
    _ = @after(:set_rule(id, :draw(draws))) catch _ { continue }
    return draws
  }

  1
}

// Nothing is lost, repeated or altered. The entry with that id is now in `parent`, and every other
// entry is in the table that it was in.
pub spec fn is_move(from: Entry, to: Entry, id: Int, parent: Int) -> Bool {
  (every entry: Entry { times_anywhere(to, entry) == times_anywhere(from, entry) })
    and (any moved: Entry { moved.id == id and times_inside(to, parent, moved) > 0 })
    and every entry: Entry {
      every home: Int {
        entry.id == id or times_inside(to, home, entry) == times_inside(from, home, entry)
      }
    }
}

fn with_move(chest: Entry, id: Int, parent: Int, before: Int?) -> Entry fails Refusal {
  claim if succeeds { is_move(chest, result, id, parent) }
  claim if succeeds {
    every other: Int { times_used(result, other) == times_used(chest, other) }
  }

  claim if has_distinct_ids(chest) { succeeds == can_move(chest, id, parent) }

  var rest = copy chest
  moved = detach(edit rest, id)
  if moved.holds(parent) { fail Refusal.inside_itself }
  insert(edit rest, moved, parent, before)
  rest
}

// Any entry but the chest can go into any table that isn't part of that entry.
spec fn can_move(chest: Entry, id: Int, parent: Int) -> Bool {
  moved = census.entry_with(chest, id) else return false
  id != chest.id
    and times_used(chest, parent) > 0
    and times_used_by_ends(chest, parent) == 0
    and times_used(moved, parent) == 0
}

// An item that the chest doesn't list loses its guarantee.
fn checked(take chest: Entry, take deadlines: Deadlines) -> Outline fails Refusal {
  proved require has_distinct_ids(chest)
  claim succeeds == is_allowed(old chest)
  claim if succeeds { identical(result.chest, old chest) }
  claim if succeeds {
    every item: Text {
      result.deadlines.get(item)
        == if times_listed(old chest, item) > 0 { (old deadlines).get(item) } else { none }
    }
  }

  if not chest.is_table() { fail Refusal.not_a_table }
  if is_deeper_than(chest, max_levels) { fail Refusal.too_deep }
  if chest.all().size > max_entries { fail Refusal.too_many }
  if unrolled_size(chest) > max_unrolled { fail Refusal.too_many_draws }
  Outline { deadlines: still_listed(deadlines, chest), chest }
}

fn is_deeper_than(entry: Entry, levels: Int) -> Bool {
  claim result == (entries_beyond(entry, levels) > 0)

  levels < 0 or entry.children().any(child => is_deeper_than(child, levels - 1))
}

// How many entries there would be if each draw had its own copy of its table's children. The
// number of digits in a chance grows with this.
fn unrolled_size(entry: Entry) -> Int {
  claim result == times_reached(entry)

  1 + entry.draws() * entry.children().sum(child => unrolled_size(child))
}

// Makes a change to one entry's own name, weight, quantity or rule.
fn update(edit entry: Entry, id: Int, change: Edit) fails Refusal {
  claim every other: Int { times_used(entry, other) == times_used(old entry, other) }
  claim every item: Text {
    times_listed(entry, item) >= times_listed(old entry, item) - 1
  }

  claim if change is :set_weight(_, weight) and succeeds and times_used(old entry, id) <= 1 {
    identical(entry, with_weight(old entry, id, weight))
  }

  if entry.id != id {
    :branch(_, children) = edit entry.content else fail Refusal.missing
    at = way_to(children, id)
    spec weight = if change is :set_weight(_, chosen) { chosen } else { children[at].weight }
    prove every child in children {
      times_used(child, id) > 0 or identical(with_weight(child, id, weight), child)
    } by {
      leverage.unused_id_changes_nothing(child, id, weight)
    }

    return update(edit children[at], id, change)
  }

  match change {
    :rename(_, name) => entry.name = name
    :set_weight(_, weight) => entry.weight = weight
    :set_quantity(_, quantity) => if entry.is_item() { entry.content = :item(quantity) }
    :set_rule(_, rule) => if edit entry.content is :branch(current, _) { current = rule }
    else => panic("this change is to more than one entry")
  }
}

// The position of the child that has this id, or that holds an entry which does.
fn way_to(children: [Entry], id: Int) -> Int fails Refusal {
  children.find_where(child => child.holds(id)) else fail Refusal.missing
}

// The table that an entry is in, and its position there.
fn place_of(chest: Entry, id: Int) -> (Entry, Int) fails Refusal {
  if id == chest.id { fail Refusal.is_the_chest }
  parent = chest.parent_of(id) else fail Refusal.missing
  at = parent.children().find_where(child => child.id == id) else fail Refusal.missing
  (parent, at)
}

fn detach(edit entry: Entry, id: Int) -> Entry fails Refusal {
  claim if succeeds {
    every other: Int {
      times_used(entry, other) + times_used(result, other) == times_used(old entry, other)
    }
  }

  claim succeeds == (id != old entry.id and times_used(old entry, id) > 0)
  claim if succeeds {
    result.id == id and census.entry_with(old entry, id) == result
  }

  claim are_alike(entry, old entry)
  claim if succeeds {
    every other: Int {
      times_used_by_ends(entry, other) + times_used_by_ends(result, other)
        == times_used_by_ends(old entry, other)
    }
  }

  claim if succeeds {
    every other: Entry {
      times_anywhere(entry, other) + times_anywhere(result, other)
        == times_anywhere(old entry, other)
    }
  }

  claim if succeeds {
    every other: Entry {
      every home: Int {
        other.id == id
          or times_inside(entry, home, other) + times_inside(result, home, other)
            == times_inside(old entry, home, other)
      }
    }
  }

  if entry.id == id { fail Refusal.is_the_chest }
  :branch(_, children) = edit entry.content else fail Refusal.missing
  at = way_to(children, id)
  if children[at].id == id { children.remove(at) } else { detach(edit children[at], id) }
}

// The entry goes just before its sibling `before`, or else last.
fn insert(edit entry: Entry, added: Entry, parent: Int, before: Int?) fails Refusal {
  claim if succeeds {
    every id: Int {
      times_used(entry, id) == times_used(old entry, id) + times_used(added, id)
    }
  }

  claim if times_used(old entry, parent) <= 1 {
    succeeds == (times_used(old entry, parent) > times_used_by_ends(old entry, parent))
  }

  claim are_alike(entry, old entry)
  claim if succeeds {
    every other: Entry {
      times_anywhere(entry, other)
        == times_anywhere(old entry, other) + times_anywhere(added, other)
    }
  }

  claim if succeeds {
    every other: Entry {
      every home: Int {
        times_inside(entry, home, other)
          == times_inside(old entry, home, other)
            + times_inside(added, home, other)
            + Int(home == parent and are_alike(added, other))
      }
    }
  }

  is_home = entry.id == parent
  if is_home and not entry.is_table() { fail Refusal.not_a_table }
  :branch(_, children) = edit entry.content else fail Refusal.missing
  if is_home {
    at = children.find_where(child => child.id == before) else children.size
    children.insert(at, copy added)
  } else {
    at = way_to(children, parent)
    insert(edit children[at], added, parent, before)
  }
}
