// The algebra of fractions, for the proofs.

// Whether `part / whole` equals `count / size`.
pub spec fn in_proportion(part: Int, whole: Int, count: Int, size: Int) -> Bool {
  part * size == count * whole
}

pub spec data Proportion { part: Int, whole: Int, count: Int, size: Int }

// A weighted mean of two fractions doesn't depend on how either one is written.
pub proof fn weighted_mean(a: Proportion, a_weight: Int, b: Proportion, b_weight: Int) {
  require in_proportion(a.part, a.whole, a.count, a.size)
  require in_proportion(b.part, b.whole, b.count, b.size)
  claim in_proportion(
    a.part * (b.whole * a_weight) + b.part * (a.whole * b_weight),
    a.whole * (b.whole * a_weight) + b.whole * (a.whole * b_weight),
    a.count * (b.size * a_weight) + b.count * (a.size * b_weight),
    a.size * (b.size * a_weight) + b.size * (a.size * b_weight),
  )
}

pub spec data Ratio { top: Int, bottom: Int }

pub spec fn Ratio.is_at_most(self, other: Ratio) -> Bool {
  @top >= 0
    and @bottom > 0
    and other.top >= 0
    and other.bottom > 0
    and @top * other.bottom <= other.top * @bottom
}

pub spec fn Ratio.times(self, other: Ratio) -> Ratio {
  Ratio { top: @top * other.top, bottom: @bottom * other.bottom }
}

pub proof fn products_keep_order(a: Ratio, above_a: Ratio, b: Ratio, above_b: Ratio) {
  require a.is_at_most(above_a), b.is_at_most(above_b)
  claim a.times(b).is_at_most(above_a.times(above_b))
}

pub proof fn order_carries_over(low: Ratio, middle: Ratio, high: Ratio) {
  claim if low.is_at_most(middle) and middle.is_at_most(high) { low.is_at_most(high) }
}
