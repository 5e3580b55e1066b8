import ./build { branch, item, nothing }

// The chance of a ruby, and the average number of them.
fn ruby(chest: Entry) -> (Text, Text) {
  odds = odds_of(chest, "ruby")
  ("{odds.chance}", "{odds.average}")
}

fn coin_toss() -> Entry { branch("Toss", 1, :pick_one, [item("Ruby"), nothing()]) }

test "nested picks multiply" {
  gems = branch("Gems", 1, :pick_one, [item("Ruby", weight: 0.5), item("Opal", weight: 2)])
  expect ruby(branch("Chest", 1, :pick_one, [gems, nothing(weight: 3)])) == ("1/20", "1/20")
}

test "chances add up across branches that exclude each other" {
  chest = branch("Chest", 1, :pick_one, [coin_toss(), item("ruby"), nothing(weight: 2)])
  expect ruby(chest) == ("3/8", "3/8")
}

test "two even chances together aren't a certainty, though they average one copy" {
  expect ruby(branch("Chest", 1, :give_all, [coin_toss(), coin_toss()])) == ("3/4", "1")
}

test "each draw is a fresh pick" {
  chest = branch("Chest", 1, :draw(3), [item("Ruby"), nothing(weight: 9)])
  expect ruby(chest) == ("271/1000", "3/10")
}

test "draws inside a pick differ from a pick inside draws, with the same average" {
  twice = branch("Twice", 1, :draw(2), [coin_toss()])
  expect ruby(branch("Chest", 1, :pick_one, [twice, nothing()])) == ("3/8", "1/2")
  expect ruby(branch("Chest", 1, :draw(2), [coin_toss(), nothing()])) == ("7/16", "1/2")
}

test "a larger stack raises the average and not the chance" {
  chest = branch("Chest", 1, :pick_one, [item("Ruby", copies: 10, up_to: 15), nothing(weight: 4)])
  expect ruby(chest) == ("1/5", "5/2")
  expect odds_of(chest, "ruby").average_when_found() == fraction.ratio(25, 2)
  expect odds_of(chest, "opal").average_when_found() is none
}

test "a weight of zero is never picked, but is given when everything is" {
  expect ruby(branch("Chest", 1, :pick_one, [item("Ruby", weight: 0), item("Opal")])) == ("0", "0")
  expect ruby(branch("Chest", 1, :draw(2), [item("Ruby", weight: 0)])) == ("0", "0")
  expect ruby(branch("Chest", 1, :give_all, [item("Ruby", weight: 0)])) == ("1", "1")
}

test "an empty table still takes its share of the picks" {
  empty = branch("Empty", 2, :pick_one, [])
  expect ruby(branch("Chest", 1, :pick_one, [empty, item("Ruby")])) == ("1/3", "1/3")
}

test "a chance stays exact far beyond 64 bits" {
  chest = branch("Chest", 1, :draw(20), [branch("Five", 1, :draw(5), [coin_toss()])])
  expect ruby(chest) == ("1267650600228229401496703205375/1267650600228229401496703205376", "50")
}
