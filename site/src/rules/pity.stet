// What a guarantee means, for the proofs. None of this runs.
//
// It follows a crowd of players from a count of 0 to their next copy. The crowd is `bottom` to the
// power of the deadline, so that every chest splits it evenly. Each copy restarts the count, so a
// player's chests are such runs one after another, and a long-run figure is the figure for one run.
import big { power }
import ./proportions { Ratio }

pub spec fn crowd(chance: Ratio, deadline: Int) -> Int { power(chance.bottom, deadline) }

// How many of the crowd roll no copy in any of their chests, and so have one added.
pub spec fn rescued(chance: Ratio, deadline: Int) -> Int {
  power(chance.bottom - chance.top, deadline)
}

// How many chests the crowd opens. They all open one, and those who miss go on, a chest nearer.
pub spec fn opened(chance: Ratio, deadline: Int) -> Int {
  if deadline <= 0 { return 0 }
  crowd(chance, deadline) + (chance.bottom - chance.top) * opened(chance, deadline - 1)
}

// Each player's last chest holds the item, and none of their others does.
pub spec fn long_run_chance(chance: Ratio, deadline: Int) -> Ratio {
  Ratio { top: crowd(chance, deadline), bottom: opened(chance, deadline) }
}

// Each chest rolls `average` copies, and each player who's rescued gets one more.
pub spec fn long_run_average(average: Ratio, chance: Ratio, deadline: Int) -> Ratio {
  Ratio {
    top: average.top * opened(chance, deadline) + rescued(chance, deadline) * average.bottom,
    bottom: average.bottom * opened(chance, deadline),
  }
}

pub spec fn rescued_share(chance: Ratio, deadline: Int) -> Ratio {
  Ratio { top: rescued(chance, deadline), bottom: crowd(chance, deadline) }
}
