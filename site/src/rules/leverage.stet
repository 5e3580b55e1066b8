// How one entry's weight moves an item's chance, for the proofs. None of this runs.
import ./census { times_used }
import ./entry { Entry, Rule, Weight }
import ./outcomes {
  are_counts, misses_in, mixed, outcomes_of, paired, total_weight, when_all_given, when_drawn,
  when_one_picked,
}
import ./proportions { Ratio, products_keep_order }

part proofs/leverage

pub spec fn with_weight(entry: Entry, id: Int, weight: Weight) -> Entry {
  if entry.id == id { return Entry { ..entry, weight } }
  :branch(rule, children) = entry.content else return entry
  Entry { ..entry, content: :branch(rule, children.map(child => with_weight(child, id, weight))) }
}

// The part of all chests that would have the item, if the entry `lever` had that weight.
pub spec fn chance_with(chest: Entry, lever: Int, item: Str, weight: Weight) -> Ratio {
  all = outcomes_of(with_weight(chest, lever, weight), item)
  Ratio { top: outcomes.hits_in(all), bottom: all.size }
}

// A weight that's between two others gives a chance that's between theirs.
pub proof fn chance_moves_one_way(
  chest: Entry,
  lever: Int,
  item: Str,
  x: Weight,
  y: Weight,
  z: Weight,
) {
  require times_used(chest, lever) <= 1
  claim chance_with(chest, lever, item, y).is_valid()
  claim if x.units <= y.units <= z.units or z.units <= y.units <= x.units {
    chance_with(chest, lever, item, y)
      .is_between(chance_with(chest, lever, item, x), chance_with(chest, lever, item, z))
  }

  chance_is_the_rest(chest, lever, item, x)
  chance_is_the_rest(chest, lever, item, y)
  chance_is_the_rest(chest, lever, item, z)
  if x.units < y.units < z.units { miss_moves_one_way(chest, lever, item, x, y, z) }
  if z.units < y.units < x.units { miss_moves_one_way(chest, lever, item, z, y, x) }
}
