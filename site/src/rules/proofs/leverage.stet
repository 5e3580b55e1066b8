// Proves that an item's chance only ever moves one way as one weight grows.
//
// It works with the chance of a miss. In the table that holds the weight, that's a weighted mean,
// which slides toward one child's. Each table above keeps the order of its children's misses.
part of leverage

spec fn miss_rate(outcomes: [Int]) -> Ratio {
  Ratio { top: misses_in(outcomes), bottom: outcomes.size }
}

spec fn miss(entry: Entry, item: Str) -> Ratio { miss_rate(outcomes_of(entry, item)) }

spec fn given(children: [Entry], count: Int, item: Str) -> Ratio {
  miss_rate(when_all_given(children, count, item))
}

spec fn picked(children: [Entry], count: Int, item: Str) -> Ratio {
  miss_rate(when_one_picked(children, count, item))
}

spec fn are_chests(outcomes: [Int]) -> Bool { outcomes.size > 0 and are_counts(outcomes) }

proof fn miss_of_paired(a: [Int], b: [Int]) {
  require are_chests(a), are_chests(b)
  claim are_chests(paired(a, b)) and miss_rate(paired(a, b)) == miss_rate(a).times(miss_rate(b))

  outcomes.count_paired(a, b)
}

proof fn miss_of_mixed(a: [Int], a_weight: Int, b: [Int], b_weight: Int) {
  require are_chests(a), are_chests(b), a_weight >= 0, b_weight >= 0
  claim are_chests(mixed(a, a_weight, b, b_weight))
  claim miss_rate(mixed(a, a_weight, b, b_weight))
    == proportions.mean(miss_rate(a), a_weight, miss_rate(b), b_weight)

  outcomes.count_written_out(a, b.size * a_weight)
  outcomes.count_written_out(b, a.size * b_weight)
}

proof fn has_chests(entry: Entry, item: Str) {
  claim are_chests(outcomes_of(entry, item))

  :branch(rule, children) = entry.content else return
  prove every child in children { are_chests(outcomes_of(child, item)) } by {
    has_chests(child, item)
  }

  children_have_chests(children, children.size, item)
  if rule is :draw(draws) {
    draws_have_chests(when_one_picked(children, children.size, item), draws)
  }
}

proof fn children_have_chests(children: [Entry], count: Int, item: Str) {
  require 0 <= count <= children.size
  require every child in children { are_chests(outcomes_of(child, item)) }
  claim are_chests(when_all_given(children, count, item))
  claim are_chests(when_one_picked(children, count, item))

  if count == 0 { return }
  last = children[count - 1]
  children_have_chests(children, count - 1, item)
  miss_of_paired(when_all_given(children, count - 1, item), outcomes_of(last, item))
  miss_of_mixed(
    when_one_picked(children, count - 1, item),
    total_weight(children[..count - 1]),
    outcomes_of(last, item),
    last.weight.units,
  )
}

proof fn draws_have_chests(once: [Int], draws: Int) {
  require are_chests(once)
  claim are_chests(when_drawn(once, draws))

  if draws <= 0 { return }
  draws_have_chests(once, draws - 1)
  miss_of_paired(when_drawn(once, draws - 1), once)
}

// What the child at `at` does to the misses of the children before it.
proof fn next_child(children: [Entry], at: Int, item: Str) {
  require 0 <= at < children.size
  claim picked(children, at, item).is_valid() and miss(children[at], item).is_valid()
  claim total_weight(children[..at + 1]) == total_weight(children[..at]) + children[at].weight.units
  claim given(children, at + 1, item) == given(children, at, item).times(miss(children[at], item))
  claim picked(children, at + 1, item) == proportions.mean(
    picked(children, at, item),
    total_weight(children[..at]),
    miss(children[at], item),
    children[at].weight.units,
  )

  next = children[at]
  prove every child in children { are_chests(outcomes_of(child, item)) } by {
    has_chests(child, item)
  }

  children_have_chests(children, at, item)
  miss_of_paired(when_all_given(children, at, item), outcomes_of(next, item))
  miss_of_mixed(
    when_one_picked(children, at, item),
    total_weight(children[..at]),
    outcomes_of(next, item),
    next.weight.units,
  )
}

spec fn miss_no_more(a: [Entry], b: [Entry], item: Str) -> Bool {
  a.size == b.size and every at in 0..a.size { miss(a[at], item).is_at_most(miss(b[at], item)) }
}

spec fn weigh_the_same(a: [Entry], b: [Entry]) -> Bool {
  a.size == b.size and every at in 0..a.size { a[at].weight.units == b[at].weight.units }
}

proof fn giving_keeps_order(a: [Entry], b: [Entry], count: Int, item: Str) {
  require 0 <= count <= a.size, miss_no_more(a, b, item)
  claim given(a, count, item).is_at_most(given(b, count, item))

  if count == 0 { return }
  at = count - 1
  giving_keeps_order(a, b, at, item)
  next_child(a, at, item)
  next_child(b, at, item)
  products_keep_order(given(a, at, item), given(b, at, item), miss(a[at], item), miss(b[at], item))
}

proof fn picking_keeps_order(a: [Entry], b: [Entry], count: Int, item: Str) {
  require 0 <= count <= a.size, miss_no_more(a, b, item), weigh_the_same(a, b)
  claim total_weight(a[..count]) == total_weight(b[..count])
  claim picked(a, count, item).is_at_most(picked(b, count, item))

  if count == 0 { return }
  at = count - 1
  picking_keeps_order(a, b, at, item)
  next_child(a, at, item)
  next_child(b, at, item)
  proportions.means_keep_order(
    picked(a, at, item),
    picked(b, at, item),
    total_weight(a[..at]),
    miss(a[at], item),
    miss(b[at], item),
    a[at].weight.units,
  )
}

proof fn drawing_keeps_order(a: [Int], b: [Int], draws: Int) {
  require are_chests(a), are_chests(b), miss_rate(a).is_at_most(miss_rate(b))
  claim miss_rate(when_drawn(a, draws)).is_at_most(miss_rate(when_drawn(b, draws)))

  if draws <= 0 { return }
  drawing_keeps_order(a, b, draws - 1)
  draws_have_chests(a, draws - 1)
  miss_of_paired(when_drawn(a, draws - 1), a)
  miss_of_paired(when_drawn(b, draws - 1), b)
  products_keep_order(
    miss_rate(when_drawn(a, draws - 1)),
    miss_rate(when_drawn(b, draws - 1)),
    miss_rate(a),
    miss_rate(b),
  )
}

// The sum of the first `count` children's misses, each times its weight.
spec fn weighted_misses(children: [Entry], count: Int, item: Str) -> Ratio {
  if not 0 < count <= children.size { return Ratio { top: 0, bottom: 1 } }
  last = children[count - 1]
  weighted_misses(children, count - 1, item).plus_times(miss(last, item), last.weight.units)
}

proof fn pick_is_a_mean(children: [Entry], count: Int, item: Str) {
  require 0 <= count <= children.size
  claim picked(children, count, item)
    .is_mean_of(weighted_misses(children, count, item), total_weight(children[..count]))

  if count == 0 { return }
  at = count - 1
  pick_is_a_mean(children, at, item)
  next_child(children, at, item)
  proportions.mean_grows(
    picked(children, at, item),
    weighted_misses(children, at, item),
    total_weight(children[..at]),
    miss(children[at], item),
    children[at].weight.units,
  )
}

// The lists have the same misses, and each weight in `b` is `p` parts of `a`'s to `q` parts of
// `c`'s.
spec fn is_blend(a: [Entry], b: [Entry], c: [Entry], p: Int, q: Int, item: Str) -> Bool {
  a.size == b.size and b.size == c.size and every at in 0..a.size {
    miss(a[at], item) == miss(b[at], item)
      and miss(c[at], item) == miss(b[at], item)
      and proportions.blends(a[at].weight.units, b[at].weight.units, c[at].weight.units, p, q)
  }
}

proof fn sums_blend(a: [Entry], b: [Entry], c: [Entry], p: Int, q: Int, count: Int, item: Str) {
  require 0 <= count <= a.size, is_blend(a, b, c, p, q, item)
  claim proportions.blends(
    total_weight(a[..count]),
    total_weight(b[..count]),
    total_weight(c[..count]),
    p,
    q,
  )
  claim proportions.tops_blend(
    weighted_misses(a, count, item),
    weighted_misses(b, count, item),
    weighted_misses(c, count, item),
    p,
    q,
  )

  if count == 0 { return }
  at = count - 1
  sums_blend(a, b, c, p, q, at, item)
  proportions.blend_grows(
    weighted_misses(a, at, item),
    weighted_misses(b, at, item),
    weighted_misses(c, at, item),
    miss(b[at], item),
    a[at].weight.units,
    b[at].weight.units,
    c[at].weight.units,
    p,
    q,
  )
}

spec fn mean_of(children: [Entry], item: Str) -> proportions.Mean {
  proportions.Mean {
    value: picked(children, children.size, item),
    sum: weighted_misses(children, children.size, item),
    total: total_weight(children[..children.size]),
  }
}

proof fn blended_pick_lies_between(a: [Entry], b: [Entry], c: [Entry], p: Int, q: Int, item: Str) {
  require is_blend(a, b, c, p, q, item), p > 0, q > 0
  claim picked(b, b.size, item).is_between(picked(a, a.size, item), picked(c, c.size, item))

  // Each pick is a weighted sum over a total weight, and both of those blend as the weights do.
  pick_is_a_mean(a, a.size, item)
  pick_is_a_mean(b, b.size, item)
  pick_is_a_mean(c, c.size, item)
  sums_blend(a, b, c, p, q, b.size, item)
  proportions.blend_lies_between(mean_of(a, item), mean_of(b, item), mean_of(c, item), p, q)
}

spec fn each_with_weight(children: [Entry], id: Int, weight: Weight) -> [Entry] {
  children.map(child => with_weight(child, id, weight))
}

pub proof fn unused_id_changes_nothing(entry: Entry, id: Int, weight: Weight) {
  claim if times_used(entry, id) == 0 { identical(with_weight(entry, id, weight), entry) }

  :branch(_, children) = entry.content else return
  if times_used(entry, id) > 0 { return }
  prove every child in children { identical(with_weight(child, id, weight), child) } by {
    unused_id_changes_nothing(child, id, weight)
  }
}

// A weight only matters to the tables above it.
proof fn effect_on(child: Entry, lever: Int, weight: Weight, item: Str) {
  spec changed = with_weight(child, lever, weight)
  claim changed.weight.units == if child.id == lever { weight.units } else { child.weight.units }
  claim if child.id == lever or times_used(child, lever) == 0 {
    miss(changed, item) == miss(child, item)
  }

  claim miss(changed, item).is_valid()

  unused_id_changes_nothing(child, lever, weight)
  has_chests(changed, item)
}

spec fn table_miss(rule: Rule, children: [Entry], item: Str) -> Ratio {
  match rule {
    :give_all => given(children, children.size, item)
    :pick_one => picked(children, children.size, item)
    :draw(draws) => miss_rate(when_drawn(when_one_picked(children, children.size, item), draws))
  }
}

proof fn table_follows_its_pick(rule: Rule, a: [Entry], b: [Entry], item: Str) {
  require rule is not :give_all
  claim if picked(a, a.size, item).is_at_most(picked(b, b.size, item)) {
    table_miss(rule, a, item).is_at_most(table_miss(rule, b, item))
  }

  :draw(draws) = rule else return
  if not picked(a, a.size, item).is_at_most(picked(b, b.size, item)) { return }
  pick_has_chests(a, item)
  drawing_keeps_order(when_one_picked(a, a.size, item), when_one_picked(b, b.size, item), draws)
}

proof fn pick_has_chests(children: [Entry], item: Str) {
  claim are_chests(when_one_picked(children, children.size, item))

  prove every child in children { are_chests(outcomes_of(child, item)) } by {
    has_chests(child, item)
  }

  children_have_chests(children, children.size, item)
}

proof fn table_keeps_order(rule: Rule, a: [Entry], b: [Entry], item: Str) {
  require miss_no_more(a, b, item), rule is :give_all or weigh_the_same(a, b)
  claim table_miss(rule, a, item).is_at_most(table_miss(rule, b, item))

  if rule is :give_all {
    giving_keeps_order(a, b, a.size, item)
  } else {
    picking_keeps_order(a, b, a.size, item)
    table_follows_its_pick(rule, a, b, item)
  }
}

spec fn miss_with(entry: Entry, lever: Int, item: Str, weight: Weight) -> Ratio {
  miss(with_weight(entry, lever, weight), item)
}

// Whether the lever is in no child but the one at `at`.
spec fn is_only_way(children: [Entry], at: Int, lever: Int) -> Bool {
  0 <= at < children.size
    and every other in 0..children.size { other == at or times_used(children[other], lever) == 0 }
}

proof fn table_follows_its_child(
  rule: Rule,
  children: [Entry],
  at: Int,
  lever: Int,
  item: Str,
  x: Weight,
  y: Weight,
) {
  spec a = each_with_weight(children, lever, x)
  spec b = each_with_weight(children, lever, y)

  require is_only_way(children, at, lever), rule is :give_all or children[at].id != lever

  claim if miss_with(children[at], lever, item, x)
      .is_at_most(miss_with(children[at], lever, item, y)) {
    table_miss(rule, a, item).is_at_most(table_miss(rule, b, item))
  }

  if not miss_with(children[at], lever, item, x)
      .is_at_most(miss_with(children[at], lever, item, y)) {
    return
  }

  prove every i in 0..children.size {
    miss(a[i], item).is_at_most(miss(b[i], item))
      and (rule is :give_all or a[i].weight.units == b[i].weight.units)
  } by {
    effect_on(children[i], lever, x, item)
  }

  table_keeps_order(rule, a, b, item)
}

proof fn own_table_moves_one_way(
  rule: Rule,
  children: [Entry],
  at: Int,
  lever: Int,
  item: Str,
  x: Weight,
  y: Weight,
  z: Weight,
) {
  spec a = each_with_weight(children, lever, x)
  spec b = each_with_weight(children, lever, y)
  spec c = each_with_weight(children, lever, z)

  require is_only_way(children, at, lever), children[at].id == lever, rule is not :give_all
  require x.units < y.units < z.units

  claim table_miss(rule, b, item).is_between(table_miss(rule, a, item), table_miss(rule, c, item))

  p = z.units - y.units
  q = y.units - x.units
  prove every i in 0..children.size {
    miss(a[i], item) == miss(b[i], item)
      and miss(c[i], item) == miss(b[i], item)
      and proportions.blends(a[i].weight.units, b[i].weight.units, c[i].weight.units, p, q)
  } by {
    effect_on(children[i], lever, x, item)
  }

  blended_pick_lies_between(a, b, c, p, q, item)
  table_follows_its_pick(rule, a, b, item)
  table_follows_its_pick(rule, b, c, item)
  table_follows_its_pick(rule, c, b, item)
  table_follows_its_pick(rule, b, a, item)
}

proof fn miss_moves_one_way(entry: Entry, lever: Int, item: Str, x: Weight, y: Weight, z: Weight) {
  require times_used(entry, lever) <= 1, x.units < y.units < z.units
  claim miss_with(entry, lever, item, y)
    .is_between(miss_with(entry, lever, item, x), miss_with(entry, lever, item, z))

  if entry.id == lever or times_used(entry, lever) == 0 {
    // None of the three weights changes this entry's misses.
    effect_on(entry, lever, x, item)
    effect_on(entry, lever, y, item)
    effect_on(entry, lever, z, item)
    return
  }

  :branch(rule, children) = entry.content else return
  at = children.find_where(child => times_used(child, lever) > 0) else return

  // Two entries with the lever's id could pull in opposite directions.
  prove is_only_way(children, at, lever)
  if children[at].id == lever and rule is not :give_all {
    own_table_moves_one_way(rule, children, at, lever, item, x, y, z)
  } else {
    miss_moves_one_way(children[at], lever, item, x, y, z)
    table_follows_its_child(rule, children, at, lever, item, x, y)
    table_follows_its_child(rule, children, at, lever, item, y, z)
    table_follows_its_child(rule, children, at, lever, item, z, y)
    table_follows_its_child(rule, children, at, lever, item, y, x)
  }
}

proof fn chance_is_the_rest(chest: Entry, lever: Int, item: Str, weight: Weight) {
  spec missed = miss_with(chest, lever, item, weight)
  claim chance_with(chest, lever, item, weight)
    == Ratio { ..missed, top: missed.bottom - missed.top }
  claim chance_with(chest, lever, item, weight).is_valid()

  has_chests(with_weight(chest, lever, weight), item)
}
