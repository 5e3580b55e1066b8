import ./build { branch, item, nothing }
import ./growing { Growth, gems, grown }

// The chance of a ruby, and the average number of them.
fn ruby(chest: Entry) -> (Text, Text) {
  odds = odds_of(chest, "ruby")
  ("{odds.chance}", "{odds.average}")
}

fn coin_toss() -> Entry { branch("Toss", 1, :pick_one, [item("Ruby"), nothing()]) }

test "nested picks multiply" {
  pouch = branch("Gems", 1, :pick_one, [item("Ruby", weight: 0.5), item("Opal", weight: 2)])
  expect ruby(branch("Chest", 1, :pick_one, [pouch, nothing(weight: 3)])) == ("1/20", "1/20")
}

test "chances add up across branches that exclude each other" {
  chest = branch("Chest", 1, :pick_one, [coin_toss(), item("ruby"), nothing(weight: 2)])
  expect ruby(chest) == ("3/8", "3/8")
}

test "two even chances together aren't a certainty, though they average one copy" {
  expect ruby(branch("Chest", 1, :give_all, [coin_toss(), coin_toss()])) == ("3/4", "1")
}

test "each draw is a fresh pick" {
  chest = branch("Chest", 1, :draw(3), [item("Ruby"), nothing(weight: 9)])
  expect ruby(chest) == ("271/1000", "3/10")
}

test "draws inside a pick differ from a pick inside draws, with the same average" {
  twice = branch("Twice", 1, :draw(2), [coin_toss()])
  expect ruby(branch("Chest", 1, :pick_one, [twice, nothing()])) == ("3/8", "1/2")
  expect ruby(branch("Chest", 1, :draw(2), [coin_toss(), nothing()])) == ("7/16", "1/2")
}

test "a larger stack raises the average and not the chance" {
  chest = branch("Chest", 1, :pick_one, [item("Ruby", copies: 10, up_to: 15), nothing(weight: 4)])
  expect ruby(chest) == ("1/5", "5/2")
  expect odds_of(chest, "ruby").average_when_found() == fraction.ratio(25, 2)
  expect odds_of(chest, "opal").average_when_found() is none
}

test "a weight of zero is never picked, but is given when everything is" {
  expect ruby(branch("Chest", 1, :pick_one, [item("Ruby", weight: 0), item("Opal")])) == ("0", "0")
  expect ruby(branch("Chest", 1, :draw(2), [item("Ruby", weight: 0)])) == ("0", "0")
  expect ruby(branch("Chest", 1, :give_all, [item("Ruby", weight: 0)])) == ("1", "1")
}

test "an empty table still takes its share of the picks" {
  empty = branch("Empty", 2, :pick_one, [])
  expect ruby(branch("Chest", 1, :pick_one, [empty, item("Ruby")])) == ("1/3", "1/3")
}

test "a chance stays exact far beyond 64 bits" {
  chest = branch("Chest", 1, :draw(20), [branch("Five", 1, :draw(5), [coin_toss()])])
  expect ruby(chest) == ("1267650600228229401496703205375/1267650600228229401496703205376", "50")
}

// A second opinion, in floats: the chance of each number of copies, from none upward.
fn spread(entry: Entry, gem: Str) -> List<F64> {
  match entry.content {
    :item(Quantity { least, most }) if entry.name.key() == gem =>
      List.filled_by(most + 1, n => if n < least { 0.0 } else { 1.0 / F64(most - least + 1) })
    :item(_) | :nothing => [1.0]
    :branch(:give_all, children) => added_up(children.map(child => spread(child, gem)))
    :branch(:pick_one, children) => picked(children, gem)
    :branch(:draw(draws), children) => added_up(List.filled(draws, picked(children, gem)))
  }
}

fn added_up(spreads: [List<F64>]) -> List<F64> {
  first = spreads.first() else return [1.0]
  rest = added_up(spreads[1..])
  var sums = List.filled(first.size + rest.size - 1, 0.0)
  for i, a in first {
    for j, b in rest { sums[i + j] += a * b }
  }

  sums
}

fn picked(children: [Entry], gem: Str) -> List<F64> {
  total = children.sum(child => child.weight.units)
  if total == 0 { return [1.0] }
  var mix = List<F64>()
  for child in children {
    for copies, chance in spread(child, gem) {
      if copies == mix.size { mix.push(0.0) }
      mix[copies] += chance * F64(child.weight.units) / F64(total)
    }
  }

  mix
}

test "the odds agree with the whole spread of counts" (steps: List<Growth>) {
  for entry in grown(steps).chest.all() {
    for gem in gems {
      (odds, chances) = (odds_of(entry, gem), spread(entry, gem))
      var average = 0.0
      for copies, chance in chances { average += F64(copies) * chance }
      expect odds.chance.to_float().is_near(1.0 - chances[0], 1e-9)
      expect odds.average.to_float().is_near(average, 1e-9)
    }
  }
}
