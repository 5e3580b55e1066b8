// A whole outline, and the edits that can be made to it.
import json
import ./build { numbered }
import ./entry { Entry, Name, Quantity, Rule, Weight }

// These limits keep the exact fractions small enough to work out after every edit.
pub const max_entries = 150
pub const max_levels = 8
pub const max_unrolled = 2_000

pub table Refusal | reason: Str {
  missing         | "That entry is no longer in the outline."
  is_the_chest    | "The chest itself has to stay at the top."
  not_a_table     | "Only a table can hold other entries."
  inside_itself   | "A table can't go inside itself."
  too_many        | "An outline can have up to 150 entries."
  too_deep        | "Entries can be nested up to 8 levels deep."
  too_many_draws  | "That's too many draws to work out exactly. With each entry counted once for every draw that could reach it, a chest can have up to 2,000."
}

pub type Edit =
  | rename(id: Int, name: Name)
  | set_weight(id: Int, weight: Weight)
  | set_quantity(id: Int, quantity: Quantity)
  | set_rule(id: Int, rule: Rule)
  | add(parent: Int, entry: Entry)
  | duplicate(id: Int)
  | remove(id: Int)
  | move(id: Int, parent: Int, before: Int?)

// `chest` is the table at the top. It's within the limits, and no two of its entries share an id.
pub type Outline { pub readonly chest: Entry }

// Gives the entries new ids.
pub fn Outline.new(take chest: Entry) -> Outline fails Refusal { checked(numbered(chest)) }

// An outline that's read from storage, a link or a file gets the same checks as any other.
pub Outline is StandIn {
  fn stand_in(self) -> Entry { copy @chest }

  fn from_stand_in(take chest: Entry) -> Outline? {
    Outline(chest) catch _ { return none }
  }
}

pub fn Outline.to_json(self) -> Text {
  json.encode_deep(self) catch _ { panic("an outline is only a few levels deep") }
}

// The id that the next entry to be added will get.
pub fn Outline.next_id(self) -> Int { (@chest.all().map(entry => entry.id).max() else 0) + 1 }

pub fn Outline.after(self, change: Edit) -> Outline fails Refusal {
  var chest = copy @chest
  match change {
    :rename(id, name) => update(edit chest, id, entry => entry.name = copy name)
    :set_weight(id, weight) => update(edit chest, id, entry => entry.weight = weight)
    :set_quantity(id, quantity) => update(edit chest, id, entry => {
      if entry.is_item() { entry.content = :item(quantity) }
    })
    :set_rule(id, rule) => update(edit chest, id, entry => {
      if edit entry.content is :branch(current, _) { current = rule }
    })
    :add(parent, entry) => insert(edit chest, numbered(entry, first: @next_id()), parent, none)
    :duplicate(id) => {
      (parent, at) = place_of(chest, id)
      twin = numbered(parent.children()[at], first: @next_id())
      insert(edit chest, twin, parent.id, parent.children().get(at + 1)?.id)
    }
    :remove(id) => _ = detach(edit chest, id)
    :move(id, parent, before) => {
      moved = detach(edit chest, id)
      if moved.holds(parent) { fail Refusal.inside_itself }
      insert(edit chest, moved, parent, before)
    }
  }

  checked(chest)
}

fn checked(take chest: Entry) -> Outline fails Refusal {
  if not chest.is_table() { fail Refusal.not_a_table }
  if depth(chest) > max_levels { fail Refusal.too_deep }
  if chest.all().size > max_entries { fail Refusal.too_many }
  if unrolled_size(chest) > max_unrolled { fail Refusal.too_many_draws }
  Outline { chest }
}

fn depth(entry: Entry) -> Int { entry.children().map(child => depth(child) + 1).max() else 0 }

// How many entries there would be if each draw had its own copy of its table's children. The
// number of digits in a chance grows with this.
fn unrolled_size(entry: Entry) -> Int {
  1 + entry.draws() * entry.children().sum(child => unrolled_size(child))
}

fn update(edit entry: Entry, id: Int, change: fn(edit Entry)) fails Refusal {
  if entry.id == id { return change(edit entry) }
  :branch(_, children) = edit entry.content else fail Refusal.missing
  at = children.find_where(child => child.holds(id)) else fail Refusal.missing
  update(edit children[at], id, change)
}

// The table that an entry is in, and its position there.
fn place_of(chest: Entry, id: Int) -> (Entry, Int) fails Refusal {
  if id == chest.id { fail Refusal.is_the_chest }
  parent = chest.parent_of(id) else fail Refusal.missing
  at = parent.children().find_where(child => child.id == id) else fail Refusal.missing
  (parent, at)
}

fn detach(edit chest: Entry, id: Int) -> Entry fails Refusal {
  (parent, at) = place_of(chest, id)
  update(edit chest, parent.id, entry => {
    if edit entry.content is :branch(_, children) { _ = children.remove(at) }
  })

  parent.children()[at]
}

// The entry goes just before its sibling `before`, or else last.
fn insert(edit chest: Entry, added: Entry, parent: Int, before: Int?) fails Refusal {
  home = chest.find(parent) else fail Refusal.missing
  if not home.is_table() { fail Refusal.not_a_table }
  at = home.children().find_where(child => child.id == before) else home.children().size
  update(edit chest, parent, entry => {
    if edit entry.content is :branch(_, children) { children.insert(at, copy added) }
  })
}
