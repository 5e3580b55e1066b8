// What a few trials show about all the weights that weren't tried.
part of target

// A trial's fraction is ordered just as the chance that it stands for is.
proof fn stands_in(chest: Entry, lever: Int, item: Str, tried: Trial, other: Ratio) {
  spec actual = chance_with(chest, lever, item, tried.weight)

  require tried.is_true_of(chest, lever, item)

  claim actual.is_at_most(other) == tried.chance.exact().is_at_most(other)
  claim other.is_at_most(actual) == other.is_at_most(tried.chance.exact())
}

proof fn between_trials(chest: Entry, lever: Int, item: Str, a: Trial, weight: Weight, b: Trial) {
  spec chance = chance_with(chest, lever, item, weight)

  require times_used(chest, lever) <= 1
  require a.is_true_of(chest, lever, item),
    b.is_true_of(chest, lever, item),
    a.chance.is_at_most(b.chance)

  claim if a.weight.units <= weight.units <= b.weight.units
      or b.weight.units <= weight.units <= a.weight.units {
    a.chance.exact().is_at_most(chance) and chance.is_at_most(b.chance.exact())
  }

  chance_moves_one_way(chest, lever, item, a.weight, weight, b.weight)
  stands_in(chest, lever, item, a, chance)
  stands_in(chest, lever, item, b, chance)
}

proof fn equal_ends_are_flat(chest: Entry, lever: Int, item: Str, zero: Trial, heavy: Trial) {
  require times_used(chest, lever) <= 1
  require zero.is_true_of(chest, lever, item), heavy.is_true_of(chest, lever, item)
  require zero.weight.units == 0, heavy.weight.units == heaviest
  require zero.chance.is_at_most(heavy.chance), heavy.chance.is_at_most(zero.chance)
  claim is_flat(chest, lever, item)

  prove every weight: Weight { gives(chest, lever, item, weight, zero.chance) } by {
    between_trials(chest, lever, item, zero, weight, heavy)
  }
}

proof fn ends_bound_the_rest(chest: Entry, lever: Int, item: Str, worst: Trial, best: Trial) {
  require times_used(chest, lever) <= 1
  require worst.is_true_of(chest, lever, item), best.is_true_of(chest, lever, item)
  require (worst.weight.units - best.weight.units).abs() == heaviest
  require worst.chance.is_at_most(best.chance)
  claim is_floor(chest, lever, item, worst.chance) and is_ceiling(chest, lever, item, best.chance)

  prove every weight: Weight {
    chance = chance_with(chest, lever, item, weight)
    worst.chance.exact().is_at_most(chance) and chance.is_at_most(best.chance.exact())
  } by {
    between_trials(chest, lever, item, worst, weight, best)
  }
}

proof fn first_enough_is_closest(
  chest: Entry,
  lever: Int,
  item: Str,
  target: Target,
  short: Trial,
  enough: Trial,
) {
  require times_used(chest, lever) <= 1
  require short.is_true_of(chest, lever, item), enough.is_true_of(chest, lever, item)
  require not target.is_reached_by(short.chance.exact()),
    target.is_reached_by(enough.chance.exact())
  require (enough.weight.units - short.weight.units).abs() <= 1
  claim is_closest(chest, lever, item, target, enough.chance)

  low = chance_with(chest, lever, item, short.weight)
  stands_in(chest, lever, item, short, target.chance.exact())

  // Any weight is either past `short`, and falls short too, or past `enough`, and is no closer.
  prove every weight: Weight {
    not target.chance.exact().is_at_most(chance_with(chest, lever, item, weight))
      or enough.chance.exact().is_at_most(chance_with(chest, lever, item, weight))
  } by {
    chance_moves_one_way(chest, lever, item, weight, short.weight, enough.weight)
    chance_moves_one_way(chest, lever, item, short.weight, enough.weight, weight)
    order_carries_over(target.chance.exact(), chance_with(chest, lever, item, weight), low)
  }
}
