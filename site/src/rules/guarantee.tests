import json
import ./build { branch, item, nothing }
import ./outline { Edit, Outline }
import ./refusal { Refusal }

// The ids run from 0 for Chest to 6 for the empty slot. Ruby is listed at 1 and at 3.
fn guarded() -> Outline {
  gems = branch("Gems", 1, :pick_one, [item("RUBY"), item("Opal")])
  Outline(branch("Chest", 1, :pick_one, [item("Ruby"), gems, item("Gold"), nothing()]))
    .after(:set_guarantee(3, 4))
    .after(:set_guarantee(4, 60))
}

fn in_words(outline: Outline) -> Text {
  outline.guarantees().map(it => "{it.name.shown} {it.deadline}").join(", ")
}

fn after(change: Edit) -> Text { in_words(guarded().after(change)) }

test "a deadline is a whole number from 1 to 1,000" {
  expect ["1", " 60 ", "1000", "1,000"].map(it => read_deadline(it)) == [1, 60, 1000, 1000]
  for typed in ["0", "-1", "1001", "1,001", "2.5", "2,5", "1.000", "1e2", "ten", "9".repeat(30)] {
    expect read_deadline(typed) is none
  }
}

test "a guarantee is set, changed and removed from any listing" {
  expect in_words(guarded()) == "Ruby 4, Opal 60"
  expect after(:set_guarantee(1, 9)) == "Ruby 9, Opal 60"
  expect after(:set_guarantee(1, none)) == "Opal 60"
}

test "tables and empty slots can't have a guarantee" {
  expect guarded().after(:set_guarantee(each(0, 2, 6, 99), 5)) fails Refusal.not_an_item
}

test "a guarantee lasts until its item's last listing goes" {
  for change in [Edit.move(4, 0, none), :duplicate(2), :duplicate(4), :remove(3)] {
    expect after(change) == "Ruby 4, Opal 60"
  }

  expect after(:remove(2)) == "Ruby 4"
  expect in_words(guarded().after(:remove(4)).after(:add(2, item("Opal")))) == "Ruby 4"
}

test "a rename takes a guarantee along only from an only listing to a new item" {
  expect after(:rename(4, Name("Jade"))) == "Ruby 4, Jade 60"
  expect after(:rename(4, Name("OPAL"))) == "Ruby 4, OPAL 60"
  expect after(:rename(4, Name("Gems"))) == "Ruby 4, Gems 60"
  expect after(:rename(4, Name("gold"))) == "Ruby 4"
  expect after(:rename(4, Name("ruby"))) == "Ruby 4"
  expect after(:rename(1, Name("Jade"))) == "RUBY 4, Opal 60"
  expect after(:rename(5, Name("Opal"))) == "Ruby 4, Opal 60"
}

fn lost_in(now: Outline) -> Text {
  guarded().guarantees_lost_in(now).map(it => it.name.shown).join(", ")
}

test "a guarantee is called lost just when its item goes and no rename takes it along" {
  for change in [Edit.rename(4, Name("Jade")), :rename(1, Name("Jade")), :set_guarantee(4, none)] {
    expect lost_in(guarded().after(change)) == ""
  }

  for change in [Edit.rename(4, Name("gold")), :rename(4, Name("ruby")), :remove(2)] {
    expect lost_in(guarded().after(change)) == "Opal"
  }
}

test "a guarantee is called lost in an unrelated outline, though its entry's id is in use there" {
  expect lost_in(Outline(branch("Chest", 1, :pick_one, List.filled(5, item("Jade")))))
    == "Ruby, Opal"
}

test "a table that shares an item's name has no part in its guarantee" {
  outline = guarded().after(:rename(2, Name("Opal")))
  expect outline.after(:set_guarantee(2, 5)) fails Refusal.not_an_item
  expect in_words(outline.after(:rename(2, Name("Bag")))) == "Ruby 4, Opal 60"
  expect in_words(outline.after(:remove(4))) == "Ruby 4"
}

test "guarantees are saved after the chest, which is all that's saved without any" {
  chest = json.encode_deep(guarded().chest)
  expect Outline(guarded().chest).to_json() == chest
  expect guarded().to_json()
    == chest[..chest.size - 1]
      + `,"guarantees":[{"item":"Ruby","by_chest":4},{"item":"Opal","by_chest":60}]}`
  expect json.try_decode<Outline>(guarded().to_json()) == guarded()
}

test "an outline with an impossible guarantee can't be read" {
  saved = guarded().to_json()
  for deadline in ["0", "-1", "1001", "2.5", "null", `"60"`] {
    expect json.try_decode<Outline>(saved.replace(":60", ":{deadline}")) is none
  }

  for name in ["Jade", "Gems", "Chest", "Nothing", ""] {
    expect json.try_decode<Outline>(saved.replace(`"item":"Opal"`, "\"item\":\"{name}\"")) is none
  }
}

test "an item with several saved guarantees gets the earliest, wherever it's written" {
  (name, deadline) = (each("Ruby", " ruby"), each(3, 4, 5))
  second = "\"item\":\"{name}\",\"by_chest\":{deadline}"
  saved = guarded().to_json().replace(`"item":"Opal","by_chest":60`, second)
  expect in_words(json.decode<Outline>(saved)) == if deadline == 3 { "Ruby 3" } else { "Ruby 4" }
}
