test "a chance shows enough digits to compare" {
  expect percent(ratio(2, 3)) == "66.67%"
  expect percent(ratio(1, 8)) == "12.5%"
  expect percent(ratio(1, 300)) == "0.333%"
  expect percent(ratio(1, 3_000_000)) == "0.0000333%"
  expect percent(ratio(1, 3_000_000_000)) == "<0.000001%"
  expect percent(ratio(99_999, 100_000)) == ">99.99%"
}

test "only the impossible is 0%, and only the certain is 100%" (hits: u32, misses: u32) {
  if hits == 0 and misses == 0 { return }
  shown = percent(ratio(hits, Int(hits) + misses))
  expect (shown == "0%") == (hits == 0) and (shown == "100%") == (misses == 0)
}

test "other figures" {
  expect decimal(ratio(2_469_001, 2)) == "1,234,500.5"
  expect [weight(0), weight(0.05), weight(1200)] == ["0", "0.05", "1,200"]
  expect quantity(Quantity { least: 5, most: 1000 }) == "×5–1,000"
  expect [wait(nat(1234)), wait(nat(6_930_000_000_000)), wait(none)]
    == ["1,234", "6.93e12", "never"]
}
