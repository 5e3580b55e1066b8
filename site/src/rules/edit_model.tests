// Sets every kind of edit beside a model that has no tree, only a flat list of rows.
import ./build { branch, item }
import ./entry { Entry }
import ./guarantee { Deadline }
import ./name { Name }
import ./outline { Edit, Outline }
import ./refusal { Refusal }

// Rows go from the top of the outline down, and each holds the deeper ones that follow it. An
// item's guarantee is written on every row that lists it.
data Row { id: Int, level: Int, name: Text, is_table: Bool, deadline: Deadline? = none }

// Ids are few, so that edits often meet. Some belong to no entry.
type Id = Int where 0 <= it <= 13
type Word = renamed | new | ruby | opal | gold | gems

type Action =
  | add(Id, Bool)
  | duplicate(Id)
  | remove(Id)
  | rename(Id, Word)
  | move(Id, Id, Id?)
  | guarantee(Id, Deadline?)

type Actions = List<Action> where it.size <= 12

fn rows_of(outline: Outline) -> List<Row> {
  outline.chest.all().map(entry => Row {
    id: entry.id,
    level: outline.chest.path_to(entry.id).size - 1,
    name: entry.name.key(),
    is_table: entry.is_table(),
    deadline: if entry.is_item() { outline.deadlines.get(entry.name.key()) } else { none },
  })
}

fn listings_of(rows: [Row], name: Str) -> List<Row> {
  rows.filter(row => row.name == name and not row.is_table)
}

// Its tables reach the eighth level, so that many edits would go too deep.
fn start() -> Outline {
  var deep = branch("Deepest", 1, :pick_one, [])
  for level in reverse 1..8 { deep = branch("Level {level}", 1, :pick_one, [deep]) }
  gems = branch("Gems", 1, :give_all, [item("Ruby"), item("Opal")])
  Outline(branch("Chest", 1, :pick_one, [item("Gold"), gems, deep]))
    .after(:set_guarantee(3, 4))
    .after(:set_guarantee(4, 60))
}

// Where an entry's rows begin and end.
fn span(rows: [Row], id: Int) -> (Int, Int) {
  from = rows.find_where(row => row.id == id) else fail Refusal.missing
  var to = from + 1
  while to < rows.size and rows[to].level > rows[from].level { to += 1 }
  (from, to)
}

fn block_of(rows: [Row], id: Int) -> List<Row> {
  if id == 0 { fail Refusal.is_the_chest }
  (from, to) = span(rows, id)
  rows[from..to]
}

fn pasted(rows: [Row], block: [Row], parent: Int, before: Int?) -> List<Row> {
  (from, to) = span(rows, parent)
  if not rows[from].is_table { fail Refusal.not_a_table }
  level = rows[from].level + 1
  sibling = rows[from..to].find_where(row => row.id == before and row.level == level)
  at = sibling.map(offset => from + offset) else to
  shifted = block.map(row => Row { ..row, level: row.level - block[0].level + level })
  if shifted.any(row => row.level > 8) { fail Refusal.too_deep }
  rows[..at] + shifted + rows[at..]
}

fn modeled(rows: [Row], action: Action) -> List<Row> {
  fresh = (rows.map(row => row.id).max() else 0) + 1
  next: List<Row> = match action {
    :add(parent, is_table) => {
      deadline = if is_table { none } else { listings_of(rows, "new").first()?.deadline }
      pasted(rows, [Row { id: fresh, level: 0, name: "new", is_table, deadline }], parent, none)
    }
    :rename(id, word) => {
      var renamed: List<Row> = rows
      edit row = renamed[span(rows, id).0]
      if not row.is_table and listings_of(rows, word.name).first() is some(other) {
        row.deadline = other.deadline
      } else if listings_of(rows, row.name).size > 1 {
        row.deadline = none
      }

      row.name = word.name
      renamed
    }
    :guarantee(id, deadline) => {
      chosen =
        rows.first_where(row => row.id == id and not row.is_table) else fail Refusal.not_an_item
      listings = listings_of(rows, chosen.name)
      rows.map(row => if listings.has(row) { Row { ..row, deadline } } else { row })
    }
    :duplicate(id) => {
      (block, end) = (block_of(rows, id), span(rows, id).1)
      rows[..end]
        + List.filled_by(block.size, at => Row { ..block[at], id: fresh + at })
        + rows[end..]
    }
    :remove(id) => {
      block = block_of(rows, id)
      rows.filter(row => not block.has(row))
    }
    :move(id, parent, before) => {
      block = block_of(rows, id)
      if block.any(row => row.id == parent) { fail Refusal.inside_itself }
      pasted(rows.filter(row => not block.has(row)), block, parent, before)
    }
  }

  if next.size > 150 { fail Refusal.too_many }
  next
}

fn edit_for(action: Action) -> Edit {
  match action {
    :add(parent, true) => :add(parent, branch("New", 1, :pick_one, []))
    :add(parent, false) => :add(parent, item("New"))
    :rename(id, word) => :rename(id, Name(word.name))
    :guarantee(id, deadline) => :set_guarantee(id, deadline)
    :duplicate(id) => :duplicate(id)
    :remove(id) => :remove(id)
    :move(id, parent, before) => :move(id, parent, before)
  }
}

fn take_in_both(outline: Outline, action: Action) -> Outline {
  expected = modeled(rows_of(outline), action) catch refusal {
    expect refusal_of(outline, edit_for(action)) == refusal
    return outline
  }

  next = outline.after(edit_for(action))
  expect rows_of(next) == expected
  next
}

fn refusal_of(outline: Outline, change: Edit) -> Refusal? {
  _ = outline.after(change) catch refusal { return refusal }
  none
}

test "a run of edits gives the model's rows, or its refusals" (actions: Actions) {
  var outline = start()
  for action in actions { outline = take_in_both(outline, action) }
}

test "every move in one outline lands where the model's does" {
  outline = start()
  for id in 0..=13 {
    for parent in 0..=13 {
      for before in 0..=5 { _ = take_in_both(outline, :move(id, parent, before)) }
    }
  }
}

test "every two renames leave the guarantees where the model does" {
  for id in 1..=4 {
    for word in Word.all {
      outline = take_in_both(start(), :rename(id, word))
      for next_id in 1..=4 {
        for next_word in Word.all { _ = take_in_both(outline, :rename(next_id, next_word)) }
      }
    }
  }
}
