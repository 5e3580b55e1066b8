import ./build { branch, item }
import ./growing { Growth, grown }

// The ids run from 0 for Chest to 4 for Opal.
fn small() -> Outline {
  gems = branch("Gems", 1, :pick_one, [item("Ruby"), item("Opal")])
  Outline(branch("Chest", 1, :pick_one, [item("Gold"), gems]))
}

fn shape(entry: Entry) -> Text {
  if not entry.is_table() { return entry.name.shown }
  "{entry.name.shown}({entry.children().map(child => shape(child)).join(" ")})"
}

fn shape_after(change: Edit) -> Text { shape(small().after(change).chest) }

test "entries are added, copied, moved and removed" {
  expect shape_after(:add(2, item("Jade"))) == "Chest(Gold Gems(Ruby Opal Jade))"
  expect shape_after(:duplicate(3)) == "Chest(Gold Gems(Ruby Ruby Opal))"
  expect shape_after(:move(1, 2, 4)) == "Chest(Gems(Ruby Gold Opal))"
  expect shape_after(:move(3, 0, none)) == "Chest(Gold Gems(Opal) Ruby)"
  expect shape_after(:remove(2)) == "Chest(Gold)"
}

test "a copy and all that it holds get new ids" {
  expect small().after(:duplicate(2)).chest.all().map(it => it.id) == [0, 1, 2, 3, 4, 5, 6, 7]
}

test "an edit that makes no sense is refused" {
  expect small().after(:move(2, 2, none)) fails Refusal.inside_itself
  expect small().after(:move(3, 1, none)) fails Refusal.not_a_table
  expect small().after(:remove(0)) fails Refusal.is_the_chest
  expect small().after(:set_weight(9, 1)) fails Refusal.missing
}

test "each limit can be reached but not passed" {
  full = Outline(branch("Chest", 1, :pick_one, List.filled(149, item("Gold"))))
  expect full.after(:duplicate(1)) fails Refusal.too_many

  var deep = branch("Deepest", 1, :pick_one, [])
  for _ in 0..8 { deep = branch("Table", 1, :pick_one, [deep]) }
  expect Outline(deep).after(:add(8, item("Gold"))) fails Refusal.too_deep
  expect json.try_decode<Outline>(Outline(deep).to_json()) == Outline(deep)
  expect Outline(deep).after(:add(0, item("Gold"))).after(:move(9, 8, none)) fails Refusal.too_deep
  expect Outline(deep).after(:add(7, item("Gold"))).next_id() == 10

  drawn = branch("Draws", 1, :draw(20), List.filled(99, item("Gold")))
  busy = Outline(branch("Chest", 1, :give_all, [drawn] + List.filled(18, item("Gold"))))
  expect busy.after(:add(0, item("Gold"))) fails Refusal.too_many_draws
}

test "a move loses and repeats nothing" (steps: List<Growth>, which: u8, to: u8) {
  outline = grown(steps)
  entries = outline.chest.all()
  tables = entries.filter(entry => entry.is_table())
  (moved, home) = (entries[Int(which) % entries.size], tables[Int(to) % tables.size])
  after = outline.after(:move(moved.id, home.id, none)) catch refusal {
    if moved.holds(home.id) { return }

    // Any other move is refused only if it would put something below the eighth level.
    above = outline.chest.path_to(home.id).size - 1
    expect refusal == :too_deep and moved.all().any(it => above + moved.path_to(it.id).size > 8)
    return
  }

  expect after.chest.find(moved.id) == moved and after.chest.parent_of(moved.id)?.id == home.id
  expect after.chest.all().map(it => it.id).sorted() == entries.map(it => it.id).sorted()
}

test "an outline reads back from JSON" (steps: List<Growth>) {
  outline = grown(steps)
  expect json.try_decode<Outline>(outline.to_json()) == Outline(outline.chest)
}

test "an outline that the first version saved still opens" {
  saved = `{"id":0,"name":"Chest","weight":1.00,"content":{"branch":["give_all",[`
    + `{"id":1,"name":"Gold","weight":1.00,"content":{"item":{"least":2,"most":5}}},`
    + `{"id":2,"name":"Gems","weight":0.25,"content":{"branch":[{"draw":3},[`
    + `{"id":3,"name":"Nothing","weight":1.00,"content":"nothing"},`
    + `{"id":4,"name":"Bag","weight":7.00,"content":{"branch":["pick_one",[]]}}]]}}]]}}`
  gems = branch("Gems", 0.25, :draw(3), [build.nothing(), branch("Bag", 7, :pick_one, [])])
  chest = branch("Chest", 1, :give_all, [item("Gold", copies: 2, up_to: 5), gems])
  expect json.try_decode<Outline>(saved) == Outline(chest)
}

test "an outline that was saved with an invisible name still opens" {
  opened = json.try_decode<Outline>(small().to_json().replace("Ruby", "\u{200b}"))
  expect opened.map(it => shape(it.chest)) == "Chest(Gold Gems(\u{200b} Opal))"
}
