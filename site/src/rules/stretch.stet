// The stretch of chests from one copy of a guaranteed item to the next, which defines its long-run
// figures for the proofs. None of this runs.
//
// It follows a crowd of players from a count of 0 to their next copy. The crowd is `bottom` to the
// power of the deadline, so that every chest splits it evenly. Each copy restarts the count, so a
// player's chests are one stretch after another, and a long-run figure is the figure for one.
import big { power }
import ./proportions { Ratio, products_keep_order }

pub spec fn crowd(chance: Ratio, deadline: Int) -> Int { power(chance.bottom, deadline) }

// How many of the crowd roll no copy in any of their chests, and so have one added.
pub spec fn rescued(chance: Ratio, deadline: Int) -> Int {
  power(chance.bottom - chance.top, deadline)
}

// How many chests the crowd opens. They all open one, and those who miss go on, a chest nearer.
pub spec fn opened(chance: Ratio, deadline: Int) -> Int {
  if deadline <= 0 { return 0 }
  crowd(chance, deadline) + (chance.bottom - chance.top) * opened(chance, deadline - 1)
}

// Each player's last chest holds the item, and none of their others does.
pub spec fn long_run_chance(chance: Ratio, deadline: Int) -> Ratio {
  Ratio { top: crowd(chance, deadline), bottom: opened(chance, deadline) }
}

// Each chest rolls `average` copies, and each player who's rescued gets one more.
pub spec fn long_run_average(average: Ratio, chance: Ratio, deadline: Int) -> Ratio {
  Ratio {
    top: average.top * opened(chance, deadline) + rescued(chance, deadline) * average.bottom,
    bottom: average.bottom * opened(chance, deadline),
  }
}

pub spec fn rescued_share(chance: Ratio, deadline: Int) -> Ratio {
  Ratio { top: rescued(chance, deadline), bottom: crowd(chance, deadline) }
}

// A guarantee never makes an item rarer. It's in at least one chest of every `deadline`, and never
// in more than all of them.
pub proof fn long_run_is_bounded(chance: Ratio, deadline: Int) {
  spec long_run = long_run_chance(chance, deadline)

  require chance.is_chance(), deadline >= 1

  claim chance.is_at_most(long_run) and long_run.is_chance()
  claim Ratio { top: 1, bottom: deadline }.is_at_most(long_run)

  count_crowd(chance, deadline)
}

// Each player who isn't rescued rolled a copy in just one of the chests that were opened.
pub proof fn count_crowd(chance: Ratio, deadline: Int) {
  spec (players, chests) = (crowd(chance, deadline), opened(chance, deadline))

  require chance.is_chance(), deadline >= 0

  claim chests * chance.top == (players - rescued(chance, deadline)) * chance.bottom
  claim players > 0 and rescued(chance, deadline) >= 0 and 0 <= chests <= deadline * players
  claim if deadline >= 1 { chests >= players }
  claim if chance.top == 0 { chests == deadline * players }

  if deadline > 0 { count_crowd(chance, deadline - 1) }
}

// An item that's rolled more often is no rarer in the long run.
pub proof fn long_run_keeps_order(low: Ratio, high: Ratio, deadline: Int) {
  require low.is_chance(), high.is_chance(), low.is_at_most(high), deadline >= 0
  claim stretch_length(high, deadline).is_at_most(stretch_length(low, deadline))
  claim if deadline >= 1 {
    long_run_chance(low, deadline).is_at_most(long_run_chance(high, deadline))
  }

  // A stretch is one chest, and then a shorter one for the share of players who missed.
  count_crowd(high, deadline)
  if deadline > 0 {
    long_run_keeps_order(low, high, deadline - 1)
    (shorter, longer) = (stretch_length(high, deadline - 1), stretch_length(low, deadline - 1))
    products_keep_order(miss(high), miss(low), shorter, longer)
    one_more_keeps_order(miss(high).times(shorter), miss(low).times(longer))
  }
}

proof fn one_more_keeps_order(low: Ratio, high: Ratio) {
  require low.is_at_most(high)
  claim one_more(low).is_at_most(one_more(high))
}

spec fn one_more(number: Ratio) -> Ratio { Ratio { ..number, top: number.top + number.bottom } }

spec fn miss(chance: Ratio) -> Ratio { Ratio { ..chance, top: chance.bottom - chance.top } }

spec fn stretch_length(chance: Ratio, deadline: Int) -> Ratio {
  Ratio { top: opened(chance, deadline), bottom: crowd(chance, deadline) }
}
