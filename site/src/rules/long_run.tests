import ./figures { careful_percent, decimal }
import ./growing { Soon }

type Small = Int where 0 <= it <= 40

fn in_words(figures: LongRun) -> List<Text> {
  [careful_percent(figures.chance), decimal(figures.average), careful_percent(figures.rescued)]
}

fn shown(chance: Fraction, average: Fraction, deadline: Deadline) -> Text {
  in_words(long_run(Odds { chance, average }, deadline)).join(", ")
}

fn single(chance: Fraction, deadline: Deadline) -> Text { shown(chance, chance, deadline) }

fn power_of_ten(zeros: Size) -> Nat { nat(10).pow(zeros) }

fn rest_of(chance: Fraction) -> Fraction {
  Fraction(chance.bottom.checked_sub(chance.top) else panic("above 1"), chance.bottom)
}

test "long-run figures match ones that were worked out by hand" {
  expect single(ratio(1, 50), 60) == "just under 2.85%, 0.0285, just under 29.76%"
  expect shown(ratio(1, 2), ratio(1, 1), 3) == "just over 57.14%, 1.07, exactly 12.5%"
  expect shown(ratio(1, 2), ratio(1, 1), 1) == "exactly 100%, 1.5, exactly 50%"
  expect compare_long_run(ratio(1, 2), 3, ratio(4, 7)) == 0
}

test "an item that's never rolled gets only added copies, and one that always is gets none" {
  expect single(ratio(0, 1), 10) == "exactly 10%, 0.1, exactly 100%"
  expect shown(ratio(1, 1), ratio(19_980_001, 1), 1000) == "exactly 100%, 19,980,001, exactly 0%"
}

test "in a long-run figure, an exact half is rounded up, and a hair less is rounded down" {
  // 1/32 is 3.125%.
  expect single(ratio(0, 1), 32) == "just under 3.13%, 0.0313, exactly 100%"
  expect single(ratio(1, 2), 5).ends_with("just under 3.13%")
  hair = Fraction(nat(1), power_of_ten(300))
  expect single(ratio(1, 2).plus(hair), 5).ends_with("just over 3.12%")

  // By chest 2, a rolled chance of 18/25 gives 25/32, which is 78.125%.
  expect single(ratio(18, 25), 2).starts_with("just under 78.13%")
  expect single(rest_of(ratio(7, 25).plus(hair)), 2).starts_with("just over 78.12%")
}

test "a guarantee that hardly matters, or a roll that hardly does, is still told from none" {
  expect single(ratio(1, 2), 1000) == "just over 50%, 0.5, <0.000001%"
  expect single(Fraction(nat(1), power_of_ten(56)), 1000) == "just over 0.1%, 0.001, >99.99%"
  all_but = rest_of(Fraction(nat(1), power_of_ten(7_000)))
  expect shown(all_but, ratio(3, 1), 1000) == ">99.99%, 3, <0.000001%"
  expect shown(all_but, ratio(3, 1), 1) == "exactly 100%, 3, <0.000001%"
}

// A second opinion that writes every fraction out. In the long run, a count is as common as the one
// before it times the chance of a miss, since that's the only way to reach it.
fn written_out(odds: Odds, deadline: Deadline) -> LongRun {
  miss = rest_of(odds.chance)
  var (common, all, holding, copies) = (ratio(1, 1), ratio(0, 1), ratio(0, 1), ratio(0, 1))
  for count in 0..deadline {
    added = if count == deadline - 1 { miss } else { ratio(0, 1) }
    all = all.plus(common)
    holding = holding.plus(common.times(odds.chance.plus(added)))
    copies = copies.plus(common.times(odds.average.plus(added)))
    common = common.times(miss)
  }

  per_chest = Fraction(all.bottom, all.top)
  LongRun { chance: holding.times(per_chest), average: copies.times(per_chest), rescued: common }
}

fn expect_as_written_out(odds: Odds, deadline: Deadline) {
  exact = written_out(odds, deadline)
  expect in_words(long_run(odds, deadline)) == in_words(exact)
  expect compare_long_run(odds.chance, deadline, exact.chance) == 0
}

test "each long-run figure reads as its written-out fraction does" (
  hits: u32,
  misses: u32,
  deadline: Soon,
  copies: Small,
) {
  if hits == 0 and misses == 0 { return }
  chance = ratio(hits, Int(hits) + misses)
  expect_as_written_out(Odds { chance, average: chance.times(ratio(2 + copies, 2)) }, deadline)
}

test "the long-run figures of round chances, which often tie, read as written-out fractions do" {
  for deadline in 1..=8 {
    for hits in 0..=40 {
      expect_as_written_out(Odds { chance: ratio(hits, 40), average: ratio(hits, 16) }, deadline)
    }
  }
}

test "the long-run figures of a late guarantee read as written-out fractions do" {
  chance = ratio(1, each(2, 50, 1000))
  expect_as_written_out(Odds { chance, average: chance }, 200)
}

test "a crowd that follows the rule chest by chest settles at the long-run chance" {
  (percent, deadline) = (each(2, 30, 90), each(1, 2, 7, 20))
  chance = F64(percent) / 100.0

  // The share of players at each count. Those at 0 have just had a copy.
  var counts = List.filled_by(deadline, count => F64(Int(count == 0)))
  for _ in 0..2_000 {
    missed = counts[..deadline - 1].map(share => share * (1.0 - chance))
    counts = [1.0 - missed.sum()] + missed
  }

  expect long_run_chance(ratio(percent, 100), deadline).to_float().is_near(counts[0], 1e-9)
}
