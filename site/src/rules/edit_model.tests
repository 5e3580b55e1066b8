// Sets every kind of edit beside a model that has no tree, only a flat list of rows.
import ./build { branch, item }
import ./entry { Entry, Name }
import ./outline { Edit, Outline, Refusal }

// Rows go from the top of the outline down, and each holds the deeper ones that follow it.
data Row { id: Int, level: Int, name: Text, is_table: Bool }

// Ids are few, so that edits often meet. Some belong to no entry.
type Id = Int where 0 <= it <= 13
type Action = add(Id, Bool) | duplicate(Id) | remove(Id) | rename(Id) | move(Id, Id, Id?)
type Actions = List<Action> where it.size <= 12

fn rows_of(entry: Entry, level: Int = 0) -> List<Row> {
  [Row { id: entry.id, level, name: entry.name.shown, is_table: entry.is_table() }]
    + entry.children().flat_map(child => rows_of(child, level: level + 1))
}

// Its tables reach the eighth level, so that many edits would go too deep.
fn start() -> Outline {
  var deep = branch("Deepest", 1, :pick_one, [])
  for level in reverse 1..8 { deep = branch("Level {level}", 1, :pick_one, [deep]) }
  gems = branch("Gems", 1, :give_all, [item("Ruby"), item("Opal")])
  Outline(branch("Chest", 1, :pick_one, [item("Gold"), gems, deep]))
}

// Where an entry's rows begin and end.
fn span(rows: [Row], id: Int) -> (Int, Int) {
  from = rows.find_where(row => row.id == id) else fail Refusal.missing
  var to = from + 1
  while to < rows.size and rows[to].level > rows[from].level { to += 1 }
  (from, to)
}

fn block_of(rows: [Row], id: Int) -> List<Row> {
  if id == 0 { fail Refusal.is_the_chest }
  (from, to) = span(rows, id)
  rows[from..to]
}

fn pasted(rows: [Row], block: [Row], parent: Int, before: Int?) -> List<Row> {
  (from, to) = span(rows, parent)
  if not rows[from].is_table { fail Refusal.not_a_table }
  level = rows[from].level + 1
  sibling = rows[from..to].find_where(row => row.id == before and row.level == level)
  at = sibling.map(offset => from + offset) else to
  shifted = block.map(row => Row { ..row, level: row.level - block[0].level + level })
  if shifted.any(row => row.level > 8) { fail Refusal.too_deep }
  rows[..at] + shifted + rows[at..]
}

fn modeled(rows: [Row], action: Action) -> List<Row> {
  fresh = (rows.map(row => row.id).max() else 0) + 1
  next: List<Row> = match action {
    :add(parent, is_table) =>
      pasted(rows, [Row { id: fresh, level: 0, name: "New", is_table }], parent, none)
    :rename(id) => {
      var renamed: List<Row> = rows
      renamed[span(rows, id).0].name = "Renamed"
      renamed
    }
    :duplicate(id) => {
      (block, end) = (block_of(rows, id), span(rows, id).1)
      rows[..end]
        + List.filled_by(block.size, at => Row { ..block[at], id: fresh + at })
        + rows[end..]
    }
    :remove(id) => {
      block = block_of(rows, id)
      rows.filter(row => not block.has(row))
    }
    :move(id, parent, before) => {
      block = block_of(rows, id)
      if block.any(row => row.id == parent) { fail Refusal.inside_itself }
      pasted(rows.filter(row => not block.has(row)), block, parent, before)
    }
  }

  if next.size > 150 { fail Refusal.too_many }
  next
}

fn edit_for(action: Action) -> Edit {
  match action {
    :add(parent, true) => :add(parent, branch("New", 1, :pick_one, []))
    :add(parent, false) => :add(parent, item("New"))
    :rename(id) => :rename(id, Name("Renamed"))
    :duplicate(id) => :duplicate(id)
    :remove(id) => :remove(id)
    :move(id, parent, before) => :move(id, parent, before)
  }
}

fn take_in_both(outline: Outline, action: Action) -> Outline {
  expected = modeled(rows_of(outline.chest), action) catch refusal {
    expect refusal_of(outline, edit_for(action)) == refusal
    return outline
  }

  next = outline.after(edit_for(action))
  expect rows_of(next.chest) == expected
  next
}

fn refusal_of(outline: Outline, change: Edit) -> Refusal? {
  _ = outline.after(change) catch refusal { return refusal }
  none
}

test "a run of edits gives the model's rows, or its refusals" (actions: Actions) {
  var outline = start()
  for action in actions { outline = take_in_both(outline, action) }
}

test "every move in one outline lands where the model's does" {
  outline = start()
  for id in 0..=13 {
    for parent in 0..=13 {
      for before in 0..=5 { _ = take_in_both(outline, :move(id, parent, before)) }
    }
  }
}
