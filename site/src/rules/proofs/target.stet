// What a few trials show about all the weights that weren't tried.
part of target

// A trial's fraction is ordered just as the chance that it stands for is.
proof fn stands_in(chest: Entry, lever: Int, item: Str, tried: Trial, other: Ratio) {
  spec actual = chance_with(chest, lever, item, tried.weight)

  require tried.is_true_of(chest, lever, item)

  claim actual.is_at_most(other) == tried.chance.exact().is_at_most(other)
  claim other.is_at_most(actual) == other.is_at_most(tried.chance.exact())
}

proof fn between_trials(chest: Entry, lever: Int, item: Str, a: Trial, weight: Weight, b: Trial) {
  spec chance = chance_with(chest, lever, item, weight)

  require times_used(chest, lever) <= 1
  require a.is_true_of(chest, lever, item),
    b.is_true_of(chest, lever, item),
    a.chance.is_at_most(b.chance)

  claim if a.weight.units <= weight.units <= b.weight.units
      or b.weight.units <= weight.units <= a.weight.units {
    a.chance.exact().is_at_most(chance) and chance.is_at_most(b.chance.exact())
  }

  chance_moves_one_way(chest, lever, item, a.weight, weight, b.weight)
  stands_in(chest, lever, item, a, chance)
  stands_in(chest, lever, item, b, chance)
}

// Whatever order two rolled chances are in, the target's kind of chance has it too.
proof fn rank_follows(target: Target, low: Ratio, high: Ratio) {
  claim if low.is_chance() and high.is_chance() and low.is_at_most(high) { target.ranks(low, high) }

  if target.deadline is some(deadline)
      and low.is_chance()
      and high.is_chance()
      and low.is_at_most(high) {
    stretch.long_run_keeps_order(low, high, deadline)
  }
}

proof fn first_chest_is_flat(chest: Entry, lever: Int, item: Str, target: Target) {
  require times_used(chest, lever) <= 1, target.deadline == 1
  claim is_flat(chest, lever, item, target)

  certain = Ratio { top: 1, bottom: 1 }
  prove every weight: Weight {
    chance = chance_with(chest, lever, item, weight)
    target.ranks(certain, chance) and target.ranks(chance, certain)
  } by {
    chance_moves_one_way(chest, lever, item, weight, weight, weight)
  }
}

proof fn equal_ends_are_flat(
  chest: Entry,
  lever: Int,
  item: Str,
  target: Target,
  zero: Trial,
  heavy: Trial,
) {
  require times_used(chest, lever) <= 1
  require zero.is_true_of(chest, lever, item), heavy.is_true_of(chest, lever, item)
  require zero.weight.units == 0, heavy.weight.units == heaviest
  require zero.chance.is_at_most(heavy.chance), heavy.chance.is_at_most(zero.chance)
  claim is_flat(chest, lever, item, target)

  ends_bound_the_rest(chest, lever, item, target, zero, heavy)
  ends_bound_the_rest(chest, lever, item, target, heavy, zero)
}

proof fn ends_bound_the_rest(
  chest: Entry,
  lever: Int,
  item: Str,
  target: Target,
  worst: Trial,
  best: Trial,
) {
  require times_used(chest, lever) <= 1
  require worst.is_true_of(chest, lever, item), best.is_true_of(chest, lever, item)
  require (worst.weight.units - best.weight.units).abs() == heaviest
  require worst.chance.is_at_most(best.chance)
  claim is_floor(chest, lever, item, target, worst.chance.exact())
    and is_ceiling(chest, lever, item, target, best.chance.exact())

  prove every weight: Weight {
    chance = chance_with(chest, lever, item, weight)
    target.ranks(worst.chance.exact(), chance) and target.ranks(chance, best.chance.exact())
  } by {
    between_trials(chest, lever, item, worst, weight, best)

    // The order at each end carries over to the target's kind of chance.
    rank_follows(target, worst.chance.exact(), chance_with(chest, lever, item, weight))
    rank_follows(target, chance_with(chest, lever, item, weight), best.chance.exact())
  }
}

proof fn first_enough_is_closest(
  chest: Entry,
  lever: Int,
  item: Str,
  target: Target,
  short: Trial,
  enough: Trial,
) {
  require times_used(chest, lever) <= 1
  require short.is_true_of(chest, lever, item), enough.is_true_of(chest, lever, item)
  require not target.is_reached_by(short.chance.exact()),
    target.is_reached_by(enough.chance.exact())
  require (enough.weight.units - short.weight.units).abs() <= 1
  claim is_closest(chest, lever, item, target, enough.chance)

  (low, high) = (short.chance.exact(), enough.chance.exact())
  reach_carries_up(target, high, low)

  // Any weight is either past `short`, and falls short too, or past `enough`, and is no closer.
  prove every weight: Weight {
    rival = chance_with(chest, lever, item, weight)
    not target.is_reached_by(rival) or target.ranks(high, rival)
  } by {
    nothing_lies_between(chest, lever, item, short, weight, enough)
    rank_follows(target, high, chance_with(chest, lever, item, weight))
  }
}

proof fn reach_carries_up(target: Target, low: Ratio, high: Ratio) {
  require low.is_chance(), high.is_chance()
  claim if low.is_at_most(high) and target.is_reached_by(low) { target.is_reached_by(high) }

  rank_follows(target, low, high)
}

proof fn nothing_lies_between(
  chest: Entry,
  lever: Int,
  item: Str,
  a: Trial,
  weight: Weight,
  b: Trial,
) {
  spec chance = chance_with(chest, lever, item, weight)

  require times_used(chest, lever) <= 1
  require a.is_true_of(chest, lever, item), b.is_true_of(chest, lever, item)
  require not b.chance.is_at_most(a.chance), (a.weight.units - b.weight.units).abs() <= 1

  claim chance.is_chance()
  claim chance.is_at_most(a.chance.exact()) or b.chance.exact().is_at_most(chance)

  chance_moves_one_way(chest, lever, item, weight, a.weight, b.weight)
  chance_moves_one_way(chest, lever, item, a.weight, b.weight, weight)
}
