import ./build { branch, item, nothing }
import ./fraction { ratio }
import ./growing { Growth, Soon, grown }

type Percent = Int where 0 <= it <= 100

fn rolled(chance: Fraction) -> Target { Target { chance } }

// The ruby's chance is (1 + w/2) / (1 + w), where w is the weight of Toss, which has the id 2.
fn diluted() -> Outline {
  toss = branch("Toss", 1, :pick_one, [item("Ruby"), nothing()])
  Outline(branch("Chest", 1, :pick_one, [item("Ruby"), toss]))
}

test "the offered weight is the least that reaches the target" {
  chest = Outline(branch("Chest", 1, :pick_one, [item("Ruby"), nothing(weight: 100)]))
  expect solve(chest, 1, "ruby", rolled(ratio(1, 5))) == :found(25, ratio(1, 5))
  expect solve(chest, 1, "ruby", rolled(ratio(1, 20))) == :found(5.27, ratio(527, 10_527))
}

test "a heavier table can make its own item rarer" {
  expect solve(diluted(), 2, "ruby", rolled(ratio(3, 5))) == :found(4, ratio(3, 5))
  expect solve(diluted(), 2, "ruby", rolled(ratio(1, 1))) == :found(0, ratio(1, 1))
}

test "another listing puts a floor under the chance" {
  expect solve(diluted(), 3, "ruby", rolled(ratio(1, 4))) == :too_low(ratio(1, 2))
  expect solve(diluted(), 3, "ruby", rolled(ratio(1, 2))) == :found(0, ratio(1, 2))
}

test "an only child's weight can only turn it on or off" {
  chest = Outline(branch("Chest", 1, :pick_one, [item("Ruby")]))
  expect solve(chest, 1, "ruby", rolled(ratio(1, 2))) == :found(0.01, ratio(1, 1))

  bag = branch("Bag", 1, :pick_one, [item("Ruby")])
  twice = Outline(branch("Chest", 1, :pick_one, [item("Ruby"), bag]))
  expect solve(twice, 3, "ruby", rolled(ratio(1, 2))) == :found(0, ratio(1, 2))
}

test "a weight has no effect if its siblings give the item just as often" {
  chest = Outline(branch("Chest", 1, :pick_one, [item("Ruby"), item("Ruby")]))
  expect solve(chest, 1, "ruby", rolled(ratio(1, 2))) == :no_effect
}

test "the lightest and the heaviest weights can be offered, and nothing beyond them" {
  outline = Outline(branch("Chest", 1, :pick_one, [item("Ruby"), nothing(weight: 100_000)]))
  expect solve(outline, 1, "ruby", rolled(ratio(1, 1_000_000_000)))
    == :found(0.01, ratio(1, 10_000_001))
  expect solve(outline, 1, "ruby", rolled(ratio(1, 2))) == :found(100_000, ratio(1, 2))
  expect solve(outline, 1, "ruby", rolled(ratio(500_001, 1_000_000))) == :too_high(ratio(1, 2))
}

test "no weight comes closer to a rolled target than the one that's offered" (
  steps: List<Growth>,
  percent: Percent,
  other: Units,
) {
  (outline, target) = (grown(steps), ratio(percent, 100))
  listing = outline.chest.all().last_where(entry => entry.is_item()) else return
  gem = listing.name.key()
  for lever in levers_for(outline.chest, listing.id) {
    rival = odds_of(outline.after(:set_weight(lever.id, Hundredths.units(other))).chest, gem).chance
    match solve(outline, lever.id, gem, rolled(target)) {
      :found(weight, chance) => {
        expect odds_of(outline.after(:set_weight(lever.id, weight)).chest, gem).chance == chance
        expect rival.is_below(target) or not rival.is_below(chance)
      }
      :too_high(most) => expect most.is_below(target) and not most.is_below(rival)
      :too_low(least) => expect target.is_below(least) and not rival.is_below(least)
      :no_effect => expect rival == odds_of(outline.chest, gem).chance
    }
  }
}

fn long_run_target(deadline: Deadline, chance: Fraction) -> Target { Target { chance, deadline } }

test "a long-run target can be met exactly, even by the guarantee alone" {
  toss = Outline(branch("Chest", 1, :pick_one, [item("Ruby", weight: 9), nothing()]))
  expect solve(toss, 1, "ruby", long_run_target(3, ratio(4, 7))) == :found(1, ratio(1, 2))
  expect solve(toss, 1, "ruby", long_run_target(50, ratio(1, 50))) == :found(0, ratio(0, 1))
  expect solve(toss, 1, "ruby", long_run_target(50, ratio(1, 51))) == :too_low(ratio(0, 1))
  expect solve(toss, 1, "ruby", long_run_target(2, ratio(1, 1)))
    == :too_high(ratio(100_000, 100_001))
  expect solve(toss, 1, "ruby", long_run_target(1, ratio(1, 2))) == :no_effect
}

// One over the average number of chests from one copy to the next.
fn in_long_run(chance: Fraction, deadline: Soon) -> Fraction {
  miss = Fraction(chance.bottom.checked_sub(chance.top) else panic("above 1"), chance.bottom)
  var chests = ratio(0, 1)
  for _ in 0..deadline { chests = ratio(1, 1).plus(miss.times(chests)) }
  Fraction(chests.bottom, chests.top)
}

test "no weight comes closer to a long-run target than the one that's offered" (
  steps: List<Growth>,
  percent: Percent,
  deadline: Soon,
  other: Units,
) {
  (outline, target) = (grown(steps), ratio(percent, 100))
  listing = outline.chest.all().last_where(entry => entry.is_item()) else return
  gem = listing.name.key()
  for lever in levers_for(outline.chest, listing.id) {
    rival = in_long_run(trial(outline.chest, lever.id, gem, other).chance, deadline)
    match solve(outline, lever.id, gem, long_run_target(deadline, target)) {
      :found(weight, chance) => {
        reached = in_long_run(chance, deadline)
        expect not reached.is_below(target)
        for units in [other, max(weight.units - 1, 0), min(weight.units + 1, heaviest)] {
          near = in_long_run(trial(outline.chest, lever.id, gem, units).chance, deadline)
          expect near.is_below(target) or not near.is_below(reached)
        }
      }
      :too_high(_) => expect rival.is_below(target)
      :too_low(_) => expect target.is_below(rival)
      :no_effect => expect rival == in_long_run(odds_of(outline.chest, gem).chance, deadline)
    }
  }
}
