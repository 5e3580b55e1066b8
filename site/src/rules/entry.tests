import ./build { branch, item, nothing, numbered }

fn chest() -> Entry {
  pouch = branch("Ruby", 1, :give_all, [item(" RUBY "), item("Gold")])
  numbered(branch("Chest", 1, :pick_one, [item("Ruby"), pouch, nothing()]))
}

test "an item is listed once however it's spelled, and a table of its name isn't an item" {
  expect chest().item_names().map(name => name.shown) == ["Ruby", "Gold"]
  expect chest().listings("ruby").map(entry => entry.id) == [1, 3]
  expect Name("Épée  of fire").key() == Name("ÉPÉE of Fire").key()
}

test "an entry is found by its id" {
  expect chest().path_to(4).map(entry => entry.id) == [0, 2, 4]
  expect chest().parent_of(4)?.id == 2
  expect chest().parent_of(0) is none
  expect chest().find(9) is none
}
