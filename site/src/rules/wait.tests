import ./fraction { ratio }

type Small = Int where 1 <= it <= 60

fn needed(chance: Fraction, luck: Luck) -> Text {
  chests_needed(chance, luck)?.decimal() else "never"
}

test "the wait for a 1% drop matches the known one at each luck" {
  expect Luck.all.map(luck => needed(ratio(1, 100), luck)) == ["69", "230", "299", "459"]
}

test "a certain item takes one chest, and an impossible one never comes" {
  expect needed(ratio(1, 1), :one_in_100) == "1"
  expect needed(ratio(0, 1), :typical) == "never"
}

test "an exact tie counts as enough" {
  expect needed(ratio(9, 10), :one_in_100) == "2"
  expect needed(ratio(19, 20), :one_in_20) == "1"
  expect needed(ratio(1, 2), :typical) == "1"
}

test "a hair under a tie takes another chest" {
  huge = nat(10).pow(60)
  expect needed(Fraction(huge.mul(nat(9)), huge.mul(nat(10)).add(nat(1))), :one_in_100) == "3"
}

test "a wait is exact to its last digit, however long" {
  // This is the next whole number after ln 2 × (10^30 - 1/2).
  expect needed(Fraction(nat(1), nat(10).pow(30)), :typical) == "693147180559945309417232121458"
}

test "a wait matches counting chests one at a time" (hits: Small, misses: Small, luck: Luck) {
  var chests = 0, still_waiting = ratio(1, 1)
  while ratio(1, luck.one_in).is_below(still_waiting) {
    chests += 1
    still_waiting = still_waiting.times(ratio(misses, hits + misses))
  }

  expect needed(ratio(hits, hits + misses), luck) == "{chests}"
}

test "a wait with a guarantee matches counting chests one at a time" (
  hits: Small,
  misses: Small,
  deadline: Small,
  luck: Luck,
) {
  chance = ratio(hits - 1, hits - 1 + misses)
  var chests = 0, still_waiting = ratio(1, 1)
  while ratio(1, luck.one_in).is_below(still_waiting) {
    chests += 1
    still_waiting =
      still_waiting.times(ratio(if chests == deadline { 0 } else { misses }, hits - 1 + misses))
  }

  expect chests_needed_by(chance, luck, deadline) == nat(chests)
}

test "a guarantee at the very chest that rolls would take doesn't come first" {
  expect is_late(ratio(1, 50), :one_in_20, 148) and not is_late(ratio(1, 50), :one_in_20, 149)
  expect not is_late(ratio(9, 10), :one_in_100, 2)
}
