// Finds the weight that one entry needs for an item to have a chosen chance.
import ./entry { Entry, Hundredths, Weight, max_weight }
import ./fraction { Fraction }
import ./odds { odds_of }

const heaviest = max_weight * 100

// A weight, counted in hundredths.
type Units = Int where 0 <= it <= heaviest

pub type Answer =
  | found(weight: Weight, chance: Fraction)
  | too_high(most: Fraction)
  | too_low(least: Fraction)
  | no_effect

// The entries whose weights decide whether a listing is reached, from the listing upward.
pub fn levers_for(chest: Entry, listing: Int) -> List<Entry> {
  chest.path_to(listing)
    .filter(entry => chest.parent_of(entry.id)?.is_weighted() == true)
    .reversed()
}

// A chance only ever moves one way as a weight grows, so the two extremes bound it. That way can
// be down, if the entry's siblings give the item more often than it does.
pub fn solve(chest: Entry, lever: Int, item: Str, target: Fraction) -> Answer {
  claim if result is :found(_, chance) { target.is_at_most(chance) }

  light = trial(chest, lever, item, 1)
  heavy = trial(chest, lever, item, heaviest)
  if light.chance == heavy.chance { return :no_effect }

  zero = trial(chest, lever, item, 0)
  (worst, best) = if light.chance.is_below(heavy.chance) { (zero, heavy) } else { (heavy, zero) }
  if best.chance.is_below(target) { return :too_high(best.chance) }
  if target.is_below(worst.chance) { return :too_low(worst.chance) }
  if not worst.chance.is_below(target) { return :found(worst.weight, worst.chance) }

  var short = worst, enough = best
  while (enough.weight.units - short.weight.units).abs() > 1 {
    middle = trial(chest, lever, item, (short.weight.units + enough.weight.units) / 2)
    if middle.chance.is_below(target) { short = middle } else { enough = middle }
  }

  :found(enough.weight, enough.chance)
}

// The chance that the item has if the lever has this weight.
data Trial { weight: Weight, chance: Fraction }

fn trial(chest: Entry, lever: Int, item: Str, units: Units) -> Trial {
  weight: Weight = Hundredths.units(units)
  Trial { weight, chance: odds_of(reweighed(chest, lever, weight), item).chance }
}

fn reweighed(entry: Entry, id: Int, weight: Weight) -> Entry {
  if entry.id == id { return Entry { ..entry, weight } }
  :branch(rule, children) = entry.content else return entry
  Entry { ..entry, content: :branch(rule, children.map(child => reweighed(child, id, weight))) }
}
