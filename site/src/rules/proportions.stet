// The algebra of fractions, for the proofs.

// Whether `part / whole` equals `count / size`.
pub spec fn in_proportion(part: Int, whole: Int, count: Int, size: Int) -> Bool {
  part * size == count * whole
}

pub spec data Proportion { part: Int, whole: Int, count: Int, size: Int }

// A weighted mean of two fractions doesn't depend on how either one is written.
pub proof fn weighted_mean(a: Proportion, a_weight: Int, b: Proportion, b_weight: Int) {
  require in_proportion(a.part, a.whole, a.count, a.size)
  require in_proportion(b.part, b.whole, b.count, b.size)
  claim in_proportion(
    a.part * (b.whole * a_weight) + b.part * (a.whole * b_weight),
    a.whole * (b.whole * a_weight) + b.whole * (a.whole * b_weight),
    a.count * (b.size * a_weight) + b.count * (a.size * b_weight),
    a.size * (b.size * a_weight) + b.size * (a.size * b_weight),
  )
}

pub spec data Ratio { top: Int, bottom: Int }

pub spec fn Ratio.is_at_most(self, other: Ratio) -> Bool {
  @top >= 0
    and @bottom > 0
    and other.top >= 0
    and other.bottom > 0
    and @top * other.bottom <= other.top * @bottom
}

pub spec fn Ratio.times(self, other: Ratio) -> Ratio {
  Ratio { top: @top * other.top, bottom: @bottom * other.bottom }
}

pub proof fn products_keep_order(a: Ratio, above_a: Ratio, b: Ratio, above_b: Ratio) {
  require a.is_at_most(above_a), b.is_at_most(above_b)
  claim a.times(b).is_at_most(above_a.times(above_b))

  product_grows(
    a.top * above_a.bottom,
    b.top * above_b.bottom,
    above_a.top * a.bottom,
    above_b.top * b.bottom,
  )
}

pub proof fn order_carries_over(low: Ratio, middle: Ratio, high: Ratio) {
  claim if low.is_at_most(middle) and middle.is_at_most(high) { low.is_at_most(high) }

  if low.is_at_most(middle) and middle.is_at_most(high) {
    mul_monotonic(low.top * middle.bottom, middle.top * low.bottom, high.bottom)
    mul_monotonic(middle.top * high.bottom, high.top * middle.bottom, low.bottom)
    scaling_keeps_order(low.top * high.bottom, high.top * low.bottom, middle.bottom)
  }
}
