import ./examples { Example }
import ./figures

test "the hoard's ruby has one line for its two listings" {
  lines = report(Example.hoard.outline().chest, :one_in_20)
  [ruby] = lines.filter(line => line.name.key == "ruby") else panic("one line")

  // It's missed in (19/20)^3 × 13/16 of the chests, and averages 3/20 + 3/16 × 2.
  expect "{ruby.odds.chance}" == "38833/128000" and "{ruby.odds.average}" == "21/40"
  expect figures.wait(ruby.wait) == "9" and ruby.listings == 2
}

test "each example has a report" {
  expect Example.all.map(it => report(it.outline().chest, :typical).size) == [8, 8, 8, 3, 0]
}
