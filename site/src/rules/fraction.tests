test "a fraction is kept in its lowest terms" {
  expect "{ratio(6, 8)}" == "3/4"
  expect "{ratio(0, 8)}" == "0"
  expect "{ratio(16, 8)}" == "2"
  expect ratio(2, 3).times(ratio(3, 4)) == ratio(1, 2)
}

test "fractions that a float can't tell apart are still ordered" {
  huge = nat(10).pow(40)
  nearly_one = Fraction(huge, huge.add(nat(1)))
  expect nearly_one.to_float() == 1.0
  expect nearly_one.is_below(ratio(1, 1)) and not nearly_one.is_one()
  expect not nearly_one.is_below(nearly_one)
}

// The page uses `==` to decide whether a chance has changed, and whether sources simply add up.
test "equal fractions are `==`, however large their common factor" (
  top: u32,
  bottom: u32,
  base: u32,
) {
  factor = nat(Int(base) + 2).pow(9)
  expect Fraction(nat(top).mul(factor), nat(Int(bottom) + 1).mul(factor))
    == ratio(top, Int(bottom) + 1)
}
