// The algebra of equal fractions, for the proofs.

// Whether `part / whole` equals `count / size`.
pub spec fn in_proportion(part: Int, whole: Int, count: Int, size: Int) -> Bool {
  part * size == count * whole
}

pub spec data Proportion { part: Int, whole: Int, count: Int, size: Int }

// A weighted mean of two fractions doesn't depend on how either one is written.
pub proof fn weighted_mean(a: Proportion, a_weight: Int, b: Proportion, b_weight: Int) {
  require in_proportion(a.part, a.whole, a.count, a.size)
  require in_proportion(b.part, b.whole, b.count, b.size)
  claim in_proportion(
    a.part * (b.whole * a_weight) + b.part * (a.whole * b_weight),
    a.whole * (b.whole * a_weight) + b.whole * (a.whole * b_weight),
    a.count * (b.size * a_weight) + b.count * (a.size * b_weight),
    a.size * (b.size * a_weight) + b.size * (a.size * b_weight),
  )
}
