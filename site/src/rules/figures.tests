test "a chance shows enough digits to compare" {
  expect percent(ratio(2, 3)) == "66.67%"
  expect percent(ratio(1, 8)) == "12.5%"
  expect percent(ratio(1, 300)) == "0.333%"
  expect percent(ratio(1, 3_000_000)) == "0.0000333%"
  expect percent(ratio(1, 3_000_000_000)) == "<0.000001%"
  expect percent(ratio(99_999, 100_000)) == ">99.99%"
}

test "only the impossible is 0%, and only the certain is 100%" (hits: u32, misses: u32) {
  if hits == 0 and misses == 0 { return }
  shown = percent(ratio(hits, Int(hits) + misses))
  expect (shown == "0%") == (hits == 0) and (shown == "100%") == (misses == 0)
}

test "averages, weights, quantities and waits are written with commas and no needless zeros" {
  expect decimal(ratio(2_469_001, 2)) == "1,234,500.5"
  expect [weight(0), weight(0.05), weight(1200)] == ["0", "0.05", "1,200"]
  expect quantity(Quantity { least: 5, most: 1000 }) == "×5–1,000"
  expect [wait(nat(1234)), wait(nat(6_930_000_000_000)), wait(none)]
    == ["1,234", "6.93e12", "never"]
}

test "a figure is within half a hundredth of its number, and right to three digits" (
  top: u32,
  bottom: u32,
) {
  number = F64(top) / (F64(bottom) + 1.0)
  shown = decimal(ratio(top, Int(bottom) + 1))
  if shown.replace(",", "").to_float() is some(read_back) {
    expect (read_back - number).abs() <= 0.005001 * min(number, 1.0)
  } else {
    expect shown == "<0.000001" and 0.0 < number < 0.000001
  }
}

test "a chance beside a target says which way it was rounded" {
  expect [ratio(1, 3), ratio(2, 3), ratio(1, 8), ratio(99_999, 100_000)].map(
    it => careful_percent(it)
  ) == ["just over 33.33%", "just under 66.67%", "exactly 12.5%", ">99.99%"]
}

test "a percentage is read exactly, or not at all" {
  for typed in ["2.5", "2,5", " 2.50 % ", "02.5%"] { expect read_percent(typed) == ratio(1, 40) }
  for typed in ["", ".", "%", "1.2.3", "1e2", "-1", ".-5", ".+5", "1 2", "1._5", "5%%"] {
    expect read_percent(typed) is none
  }
}

test "a long wait is rounded up" {
  expect wait(nat(6_939_000_000_000)) == "6.94e12"
  expect wait(nat(9_990_000_000_001)) == "1.00e13"
}

test "the wait that's shown is always enough, and at most 1% more" (
  front: u64,
  zeros: u8,
  back: u8,
) {
  count = Nat.from_u64(front).mul(nat(10).pow(Int(zeros) % 50)).add(nat(back))
  shown = wait(count)
  (digits, exponent) = shown.cut('e')
  places = if exponent is some(power) { (power.to_int() else 0) - 2 } else { 0 }
  written = digits.replace(",", "").replace(".", "") + "0".repeat(places)
  read_back = Nat.parse_decimal(written) else panic("not a number")
  expect count.compare(read_back) <= 0
  expect read_back.mul(nat(100)).compare(count.mul(nat(101))) <= 0
}
