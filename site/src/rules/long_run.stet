// The figures that a guarantee gives an item, as a player goes on opening chests for ever.
//
// Their exact fractions can have millions of digits, so they're never written out. But each can be
// compared exactly with any other fraction, and that's enough to round it.
import big { Nat }
import ./fraction { Fraction, nat, ratio }
import ./guarantee { Deadline }
import ./odds { Odds }
import ./stretch
import ./proportions { Ratio, sides_agree }
import ./wait { compare_drought }

part proofs/long_run

// Every value at which one of `figures`' texts changes is a whole number of these parts of 1.
const grains = 100_000_000_000

// `rescued` is the share of players whose first copy is an added one. These fractions aren't the
// exact figures, but each is rounded and described just as its exact figure would be.
pub data LongRun { chance: Fraction, average: Fraction, rescued: Fraction }

pub spec fn LongRun.is_true_of(self, odds: Odds, deadline: Deadline) -> Bool {
  chance = odds.chance.exact()
  stands_for(@chance, stretch.long_run_chance(chance, deadline))
    and stands_for(@average, stretch.long_run_average(odds.average.exact(), chance, deadline))
    and stands_for(@rescued, stretch.rescued_share(chance, deadline))
}

// Whether the two are on the same side of every number that has up to 11 decimal places.
pub spec fn stands_for(shown: Fraction, figure: Ratio) -> Bool {
  every count: Int {
    mark = Ratio { top: count, bottom: 100_000_000_000 }
    shown.exact().side_of(mark) == figure.side_of(mark)
  }
}

pub fn long_run(odds: Odds, deadline: Deadline) -> LongRun {
  require odds.chance.is_chance()
  claim result.is_true_of(odds, deadline)

  LongRun {
    chance: stand_in(:chance, odds, deadline),
    average: stand_in(:average, odds, deadline),
    rescued: stand_in(:rescued, odds, deadline),
  }
}

// For an item with that rolled chance.
pub fn long_run_chance(chance: Fraction, deadline: Deadline) -> Fraction {
  require chance.is_chance()
  claim stands_for(result, stretch.long_run_chance(chance.exact(), deadline))

  stand_in(:chance, Odds { chance, average: chance }, deadline)
}

// Returns -1, 0 or 1, as the long-run chance is below, at or above `mark`.
pub fn compare_long_run(chance: Fraction, deadline: Deadline, mark: Fraction) -> Int {
  require chance.is_chance()
  claim result == stretch.long_run_chance(chance.exact(), deadline).side_of(mark.exact())

  proof stretch.count_crowd(chance.exact(), deadline)
  proof sides_agree(
    stretch.long_run_chance(chance.exact(), deadline),
    stretch.long_run_average(chance.exact(), chance.exact(), deadline),
    mark.exact(),
  )

  // This is always a tie with 100%, and a tie between long fractions is slow to settle.
  if deadline == 1 { return mark.bottom.compare(mark.top) }

  // A chest that has a copy added had rolled none, so this grows just as an average would.
  compare_topped_up(chance, chance, deadline, mark)
}

type Figure = chance | average | rescued

spec fn exactly(figure: Figure, odds: Odds, deadline: Deadline) -> Ratio {
  match figure {
    :chance => stretch.long_run_chance(odds.chance.exact(), deadline)
    :average => stretch.long_run_average(odds.average.exact(), odds.chance.exact(), deadline)
    :rescued => stretch.rescued_share(odds.chance.exact(), deadline)
  }
}

// The figure itself if that's a whole number of grains, or else the middle of the grain it's in.
fn stand_in(figure: Figure, odds: Odds, deadline: Deadline) -> Fraction {
  proved require odds.chance.is_chance()
  claim stands_for(result, exactly(figure, odds, deadline))

  proof stretch.count_crowd(odds.chance.exact(), deadline)
  var count =
    (estimate(figure, odds, deadline) * F64(grains)).to_int() else panic("a figure is finite")
  loop {
    side = compare(figure, odds, deadline, count)
    if side == 0 {
      tie = ratio(count, grains)
      proof tie_stands_in(tie, exactly(figure, odds, deadline), count)
      return tie
    }

    if side > 0 and compare(figure, odds, deadline, count + 1) < 0 {
      middle = ratio(2 * count + 1, 2 * grains)
      proof middle_stands_in(middle, exactly(figure, odds, deadline), count)
      return middle
    }

    count += side
  }
}

// This only says where to start looking.
fn estimate(figure: Figure, odds: Odds, deadline: Deadline) -> F64 {
  chance = odds.chance.to_float()
  log_rescued = F64(deadline) * (-chance).log1p()
  share = if chance == 0.0 { 1.0 / F64(deadline) } else { chance / -log_rescued.expm1() }
  match figure {
    :chance => share
    :average => odds.average.to_float() + (share - chance)
    :rescued => log_rescued.exp()
  }
}

// Sets the figure beside that many grains.
fn compare(figure: Figure, odds: Odds, deadline: Deadline, count: Int) -> Int {
  proved require odds.chance.is_chance()
  require count >= 0
  claim result == exactly(figure, odds, deadline).side_of(Ratio { top: count, bottom: grains })

  mark = ratio(count, grains)
  proof sides_agree(
    mark.exact(),
    Ratio { top: count, bottom: grains },
    exactly(figure, odds, deadline),
  )
  match figure {
    :chance => compare_long_run(odds.chance, deadline, mark)
    :average => compare_topped_up(odds.average, odds.chance, deadline, mark)
    :rescued => compare_drought(odds.chance, deadline, mark.top, mark.bottom)
  }
}

// Sets `rolled` and the copies that are added to each chest, on average, beside `mark`.
fn compare_topped_up(
  rolled: Fraction,
  chance: Fraction,
  deadline: Deadline,
  mark: Fraction,
) -> Int {
  proved require chance.is_chance()
  claim result
    == stretch.long_run_average(rolled.exact(), chance.exact(), deadline).side_of(mark.exact())

  proof stretch.count_crowd(chance.exact(), deadline)
  proof rolled_cancels(rolled.exact(), added_share(chance, deadline), mark.exact())
  gap = mark.top.mul(rolled.bottom).checked_sub(rolled.top.mul(mark.bottom)) else return 1
  compare_added(chance, deadline, gap, mark.bottom.mul(rolled.bottom))
}

// Sets the share of chests that have a copy added beside `top / bottom`.
fn compare_added(chance: Fraction, deadline: Deadline, top: Nat, bottom: Nat) -> Int {
  proved require chance.is_chance(), not bottom.is_zero()
  claim result
    == added_share(chance, deadline).side_of(Ratio { top: top.value(), bottom: bottom.value() })

  proof stretch.count_crowd(chance.exact(), deadline)
  if chance.is_zero() { return bottom.compare(top.mul(nat(deadline))) }

  // If a share r of players is rescued, the share of chests is chance × r / (1 - r). That reaches
  // the mark just when r reaches mark / (mark + chance).
  proof rescues_decide(
    chance.exact(),
    stretch.crowd(chance.exact(), deadline),
    added_share(chance, deadline),
    Ratio { top: top.value(), bottom: bottom.value() },
  )
  mark = top.mul(chance.bottom)
  compare_drought(chance, deadline, mark, mark.add(chance.top.mul(bottom)))
}
