// The algebra of fractions, for the proofs.

// Whether `part / whole` equals `count / size`.
pub spec fn in_proportion(part: Int, whole: Int, count: Int, size: Int) -> Bool {
  part * size == count * whole
}

pub spec data Proportion { part: Int, whole: Int, count: Int, size: Int }

// A weighted mean of two fractions doesn't depend on how either one is written.
pub proof fn weighted_mean(a: Proportion, a_weight: Int, b: Proportion, b_weight: Int) {
  require in_proportion(a.part, a.whole, a.count, a.size)
  require in_proportion(b.part, b.whole, b.count, b.size)
  claim in_proportion(
    a.part * (b.whole * a_weight) + b.part * (a.whole * b_weight),
    a.whole * (b.whole * a_weight) + b.whole * (a.whole * b_weight),
    a.count * (b.size * a_weight) + b.count * (a.size * b_weight),
    a.size * (b.size * a_weight) + b.size * (a.size * b_weight),
  )
}

pub spec data Ratio { top: Int, bottom: Int }

pub spec fn Ratio.is_at_most(self, other: Ratio) -> Bool {
  @top >= 0
    and @bottom > 0
    and other.top >= 0
    and other.bottom > 0
    and @top * other.bottom <= other.top * @bottom
}

pub spec fn Ratio.times(self, other: Ratio) -> Ratio {
  Ratio { top: @top * other.top, bottom: @bottom * other.bottom }
}

pub proof fn products_keep_order(a: Ratio, above_a: Ratio, b: Ratio, above_b: Ratio) {
  require a.is_at_most(above_a), b.is_at_most(above_b)
  claim a.times(b).is_at_most(above_a.times(above_b))
}

pub proof fn order_carries_over(low: Ratio, middle: Ratio, high: Ratio) {
  claim if low.is_at_most(middle) and middle.is_at_most(high) { low.is_at_most(high) }
}

pub spec fn Ratio.is_valid(self) -> Bool { @top >= 0 and @bottom > 0 }

pub spec fn Ratio.is_chance(self) -> Bool { @is_valid() and @top <= @bottom }

pub spec fn Ratio.equals(self, other: Ratio) -> Bool {
  @is_at_most(other) and other.is_at_most(self)
}

// It's -1, 0 or 1, as this is below, at or above `other`.
pub spec fn Ratio.side_of(self, other: Ratio) -> Int {
  (own, others) = (@top * other.bottom, other.top * @bottom)
  Int(own > others) - Int(own < others)
}

// Which side of a mark a number is on doesn't depend on how either is written.
pub proof fn sides_agree(a: Ratio, same: Ratio, mark: Ratio) {
  require a.bottom > 0, same.bottom > 0, a.side_of(same) == 0
  claim a.side_of(mark) == same.side_of(mark) and mark.side_of(a) == mark.side_of(same)
}

pub spec fn Ratio.is_between(self, a: Ratio, b: Ratio) -> Bool {
  (a.is_at_most(self) and @is_at_most(b)) or (b.is_at_most(self) and @is_at_most(a))
}

// A weighted mean of two chances of a miss. With no weight at all, a miss is certain.
pub spec fn mean(a: Ratio, a_weight: Int, b: Ratio, b_weight: Int) -> Ratio {
  if a_weight == 0 and b_weight == 0 { return Ratio { top: 1, bottom: 1 } }
  Ratio {
    top: a.top * b.bottom * a_weight + b.top * a.bottom * b_weight,
    bottom: a.bottom * b.bottom * (a_weight + b_weight),
  }
}

pub proof fn means_keep_order(
  a: Ratio,
  above_a: Ratio,
  a_weight: Int,
  b: Ratio,
  above_b: Ratio,
  b_weight: Int,
) {
  require a.is_at_most(above_a), b.is_at_most(above_b), a_weight >= 0, b_weight >= 0
  claim mean(a, a_weight, b, b_weight).is_at_most(mean(above_a, a_weight, above_b, b_weight))

  total = a_weight + b_weight
  scale(
    a.top * above_a.bottom,
    above_a.top * a.bottom,
    b.bottom * above_b.bottom * a_weight * total,
  )
  scale(
    b.top * above_b.bottom,
    above_b.top * b.bottom,
    a.bottom * above_a.bottom * b_weight * total,
  )
}

proof fn scale(low: Int, high: Int, factor: Int) {
  require low <= high, factor >= 0
  claim low * factor <= high * factor
}

pub spec fn Ratio.plus_times(self, other: Ratio, weight: Int) -> Ratio {
  Ratio { top: @top * other.bottom + other.top * @bottom * weight, bottom: @bottom * other.bottom }
}

// Whether this is `sum / total`, or 1 if there's no weight at all.
pub spec fn Ratio.is_mean_of(self, sum: Ratio, total: Int) -> Bool {
  @is_valid()
    and sum.is_valid()
    and total >= 0
    and @top * total * sum.bottom == sum.top * @bottom
    and (total > 0 or @top == @bottom)
}

pub proof fn mean_grows(so_far: Ratio, sum: Ratio, total: Int, next: Ratio, weight: Int) {
  require so_far.is_mean_of(sum, total), next.is_valid(), weight >= 0
  claim mean(so_far, total, next, weight).is_mean_of(sum.plus_times(next, weight), total + weight)
}

// Whether `b` is `p` parts of `a` to `q` parts of `c`.
pub spec fn blends(a: Int, b: Int, c: Int, p: Int, q: Int) -> Bool { b * (p + q) == a * p + c * q }

pub spec fn tops_blend(a: Ratio, b: Ratio, c: Ratio, p: Int, q: Int) -> Bool {
  a.bottom == b.bottom and c.bottom == b.bottom and blends(a.top, b.top, c.top, p, q)
}

pub proof fn blend_grows(
  a: Ratio,
  b: Ratio,
  c: Ratio,
  next: Ratio,
  a_weight: Int,
  b_weight: Int,
  c_weight: Int,
  p: Int,
  q: Int,
) {
  require tops_blend(a, b, c, p, q), blends(a_weight, b_weight, c_weight, p, q)
  claim tops_blend(
    a.plus_times(next, a_weight),
    b.plus_times(next, b_weight),
    c.plus_times(next, c_weight),
    p,
    q,
  )
}

pub spec data Mean { value: Ratio, sum: Ratio, total: Int }

// If a mean's sum and total weight are both blends of two others', it lies between those two.
pub proof fn blend_lies_between(a: Mean, b: Mean, c: Mean, p: Int, q: Int) {
  require a.value.is_mean_of(a.sum, a.total),
    b.value.is_mean_of(b.sum, b.total),
    c.value.is_mean_of(c.sum, c.total)
  require p > 0,
    q > 0,
    tops_blend(a.sum, b.sum, c.sum, p, q),
    blends(a.total, b.total, c.total, p, q)
  claim b.value.is_between(a.value, c.value)

  // Measured from `b`, the two ends lean equally far in opposite directions.
  prove lean(a, b.value) * p + lean(c, b.value) * q == lean(b, b.value) * (p + q)

  opposite_signs(lean(a, b.value), lean(c, b.value), p, q)
  lean_gives_order(a, b.value)
  prove if a.total == 0 and c.total == 0 { b.total == 0 }
}

// This is positive if the mean is above `mark`, and negative if it's below.
spec fn lean(of: Mean, mark: Ratio) -> Int {
  of.sum.top * mark.bottom - mark.top * of.total * of.sum.bottom
}

proof fn lean_gives_order(of: Mean, mark: Ratio) {
  require of.value.is_mean_of(of.sum, of.total), mark.is_valid()
  claim if of.total == 0 { lean(of, mark) == 0 }
  claim if of.total > 0 and lean(of, mark) <= 0 { of.value.is_at_most(mark) }
  claim if of.total > 0 and lean(of, mark) >= 0 { mark.is_at_most(of.value) }
}

proof fn opposite_signs(a: Int, b: Int, p: Int, q: Int) {
  require p > 0, q > 0, a * p + b * q == 0
  claim (a <= 0) == (b >= 0) and (a >= 0) == (b <= 0)
}
