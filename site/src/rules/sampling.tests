import ./build { branch, item, nothing }
import ./entry { Copies }
import ./examples { Example }
import ./growing { Few, Growth, gems, grown }
import ./odds { odds_of }

test "many chests come near the exact odds" {
  chest = Example.all[each(0..Example.all.size)].outline().chest
  var dice = random.new(7), record = Record()
  for _ in 0..20_000 { record.add(open_chest(chest, edit dice)) }
  for name in chest.item_names() {
    odds = odds_of(chest, name.key())
    (chance, average) = (odds.chance.to_float(), odds.average.to_float())
    four_deviations = 4.0 * (chance * (1.0 - chance) / 20_000.0).sqrt()
    expect (record.rate(name.key()).to_float() - chance).abs() <= four_deviations
    expect (record.average(name.key()).to_float() - average).abs() <= 0.045 * average.sqrt()
  }
}

test "a chest has each certain item and no impossible one" (steps: List<Growth>, seed: u32) {
  chest = grown(steps).chest
  var dice = random.new(seed)
  haul = open_chest(chest, edit dice)
  for gem in gems {
    chance = odds_of(chest, gem).chance
    expect if haul.has(gem) { not chance.is_zero() } else { not chance.is_one() }
  }
}

test "each child wins as many tickets as its weight, in hundredths" {
  children = [
    item("Dust", weight: 0), item("Ruby", weight: 0.02), item("Ash", weight: 0),
    item("Opal", weight: 0.01), item("Jade", weight: 0.03),
  ]
  expect List.filled_by(6, ticket => winner(children, ticket)) == [1, 1, 3, 4, 4, 4]
}

test "a stack comes in every size of its range, and stacks of one item add up" {
  chest = branch("Chest", 1, :give_all, [item("Ruby", copies: 2, up_to: 4), item("RUBY")])
  var dice = random.new(7), sizes = Set<Int>()
  for _ in 0..100 { sizes.add(open_chest(chest, edit dice)["ruby"].copies) }
  expect sizes == Set.of([3, 4, 5])
}

test "the record keeps the chests that had an item apart from its copies" {
  var dice = random.new(7), record = Record()
  for chest in [item("Ruby", copies: 5), item("Opal"), item("Ruby", copies: 2)] {
    record.add(open_chest(chest, edit dice))
  }

  expect record.rate("ruby") == ratio(2, 3) and record.average("ruby") == ratio(7, 3)
}

test "a dry run ends at any number of copies, and the longest stays" {
  var dice = random.new(7), record = Record(), runs = List<Int>(), longest = List<Int>()
  for copies in [0, 0, 0, 2, 0, 1, 0] {
    chest = if Copies.of(copies) is some(count) { item("Gem", copies: count) } else { nothing() }
    record.add(open_chest(chest, edit dice))
    runs.push(record.dry_run("gem"))
    longest.push(record.longest_dry_run("gem"))
  }

  expect runs == [1, 2, 3, 0, 1, 0, 1] and longest == [1, 2, 3, 3, 3, 3, 3]
}

test "dry runs match looking back over every chest" (chests: List<List<Few>>) {
  var dice = random.new(7), record = Record()
  for held in chests {
    chest = branch("Chest", 1, :give_all, held.map(which => item(gems[which])))
    record.add(open_chest(chest, edit dice))
  }

  for which, gem in gems {
    marks = chests.map(held => if held.any(it => it == which) { "x" } else { "." }).join("")
    runs = marks.split('x').list().map(run => run.size)
    expect runs.last() == record.dry_run(gem) and runs.max() == record.longest_dry_run(gem)
  }
}
