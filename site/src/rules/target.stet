// Finds the weight that one entry needs for an item to have a chosen chance.
import ./census { times_used }
import ./entry { Entry, Hundredths, Weight, max_weight }
import ./fraction { Fraction }
import ./guarantee { Deadline }
import ./leverage { chance_moves_one_way, chance_with, with_weight }
import ./long_run { compare_long_run }
import ./odds { odds_of }
import ./outline { Outline }
import ./stretch
import ./proportions { Ratio, order_carries_over }

part proofs/target

const heaviest = max_weight * 100

// A weight, counted in hundredths.
type Units = Int where 0 <= it <= heaviest

// With a guarantee's deadline, `chance` is a long-run chance. With none, it's a rolled one.
pub data Target { chance: Fraction, deadline: Deadline? = none }

// Its chances are rolled ones, whichever kind the target is.
pub type Answer =
  | found(weight: Weight, chance: Fraction)
  | too_high(most: Fraction)
  | too_low(least: Fraction)
  | no_effect

// The entries whose weights decide whether a listing is reached, from the listing upward.
pub fn levers_for(chest: Entry, listing: Int) -> List<Entry> {
  chest.path_to(listing)
    .filter(entry => chest.parent_of(entry.id)?.is_weighted() == true)
    .reversed()
}

// A chance only ever moves one way as a weight grows, so the two extremes bound it. That way can
// be down, if the entry's siblings give the item more often than it does.
pub fn solve(outline: Outline, lever: Int, item: Str, target: Target) -> Answer {
  // The weight gives that chance, and no weight that reaches the target comes closer to it.
  claim if result is :found(weight, chance) {
    gives(outline.chest, lever, item, weight, chance)
      and target.is_reached_by(chance.exact())
      and is_closest(outline.chest, lever, item, target, chance)
  }

  // A target is out of reach only if it's beyond the furthest that any weight goes.
  claim if result is :too_high(most) {
    not target.is_reached_by(most.exact())
      and is_ceiling(outline.chest, lever, item, target, most.exact())
  }

  claim if result is :too_low(least) {
    not target.counted(least.exact()).is_at_most(target.chance.exact())
      and is_floor(outline.chest, lever, item, target, least.exact())
  }

  claim if result is :too_high(limit) | :too_low(limit) {
    any weight: Weight { gives(outline.chest, lever, item, weight, limit) }
  }

  claim if result is :no_effect { is_flat(outline.chest, lever, item, target) }

  // In the long run, every chest then holds the item.
  if target.deadline == 1 {
    proof first_chest_is_flat(outline.chest, lever, item, target)
    return :no_effect
  }

  chest = outline.chest
  zero = trial(chest, lever, item, 0)
  heavy = trial(chest, lever, item, heaviest)
  rises = zero.chance.is_below(heavy.chance)
  if not rises and not heavy.chance.is_below(zero.chance) {
    proof equal_ends_are_flat(chest, lever, item, target, zero, heavy)
    return :no_effect
  }

  (worst, best) = if rises { (zero, heavy) } else { (heavy, zero) }
  proof ends_bound_the_rest(chest, lever, item, target, worst, best)
  if target.compare(best.chance) < 0 { return :too_high(best.chance) }
  if target.compare(worst.chance) > 0 { return :too_low(worst.chance) }
  if target.compare(worst.chance) == 0 { return :found(worst.weight, worst.chance) }

  var short = worst, enough = best
  while (enough.weight.units - short.weight.units).abs() > 1 {
    // The target stays between the two trials.
    invariant short.is_true_of(chest, lever, item)
      and not target.is_reached_by(short.chance.exact())
    invariant enough.is_true_of(chest, lever, item) and target.is_reached_by(enough.chance.exact())

    middle = trial(chest, lever, item, (short.weight.units + enough.weight.units) / 2)
    if target.compare(middle.chance) < 0 { short = middle } else { enough = middle }
  }

  proof first_enough_is_closest(chest, lever, item, target, short, enough)
  :found(enough.weight, enough.chance)
}

// Returns -1, 0 or 1, as an item with that rolled chance is below, at or above the target.
fn Target.compare(self, rolled: Fraction) -> Int {
  require rolled.is_chance()
  claim result == @counted(rolled.exact()).side_of(@chance.exact())
  claim (result >= 0) == @is_reached_by(rolled.exact())

  proof stretch.count_crowd(rolled.exact(), @deadline else 0)
  if @deadline is some(deadline) { return compare_long_run(rolled, deadline, @chance) }
  Int(@chance.is_below(rolled)) - Int(rolled.is_below(@chance))
}

// The kind of chance that this target is for, of an item with that rolled chance.
spec fn Target.counted(self, rolled: Ratio) -> Ratio {
  if @deadline is some(deadline) { stretch.long_run_chance(rolled, deadline) } else { rolled }
}

// Whether the first gives no more of that kind of chance than the second does.
spec fn Target.ranks(self, low: Ratio, high: Ratio) -> Bool {
  @counted(low).is_at_most(@counted(high))
}

spec fn Target.is_reached_by(self, rolled: Ratio) -> Bool {
  @chance.exact().is_at_most(@counted(rolled))
}

spec fn gives(chest: Entry, lever: Int, item: Str, weight: Weight, chance: Fraction) -> Bool {
  chance_with(chest, lever, item, weight).equals(chance.exact())
}

spec fn is_closest(chest: Entry, lever: Int, item: Str, target: Target, chance: Fraction) -> Bool {
  every weight: Weight {
    rival = chance_with(chest, lever, item, weight)
    if target.is_reached_by(rival) { target.ranks(chance.exact(), rival) }
  }
}

spec fn is_ceiling(chest: Entry, lever: Int, item: Str, target: Target, most: Ratio) -> Bool {
  every weight: Weight { target.ranks(chance_with(chest, lever, item, weight), most) }
}

spec fn is_floor(chest: Entry, lever: Int, item: Str, target: Target, least: Ratio) -> Bool {
  every weight: Weight { target.ranks(least, chance_with(chest, lever, item, weight)) }
}

// Whether every weight gives the same chance.
spec fn is_flat(chest: Entry, lever: Int, item: Str, target: Target) -> Bool {
  any chance: Ratio {
    is_floor(chest, lever, item, target, chance) and is_ceiling(chest, lever, item, target, chance)
  }
}

// The chance that the item has if the lever has this weight.
data Trial { weight: Weight, chance: Fraction }

spec fn Trial.is_true_of(self, chest: Entry, lever: Int, item: Str) -> Bool {
  gives(chest, lever, item, @weight, @chance) and @chance.exact().is_chance()
}

fn trial(chest: Entry, lever: Int, item: Str, units: Units) -> Trial {
  claim result.weight.units == units and result.is_true_of(chest, lever, item)

  weight: Weight = Hundredths.units(units)
  Trial { weight, chance: odds_of(reweighed(chest, lever, weight), item).chance }
}

fn reweighed(entry: Entry, id: Int, weight: Weight) -> Entry {
  claim identical(result, with_weight(entry, id, weight))

  if entry.id == id { return Entry { ..entry, weight } }
  :branch(rule, children) = entry.content else return entry
  Entry { ..entry, content: :branch(rule, children.map(child => reweighed(child, id, weight))) }
}
