import ./build { branch, item }
import ./entry { Entry }
import ./examples { Example }
import ./figures
import ./growing { Growth, grown }

test "the hoard's ruby has one line for its two listings" {
  lines = report(Example.hoard.outline(), :one_in_20)
  [ruby] = lines.filter(line => line.name.key() == "ruby") else panic("one line")

  // It's missed in (19/20)^3 × 13/16 of the chests, and averages 3/20 + 3/16 × 2.
  expect "{ruby.odds.chance}" == "38833/128000" and "{ruby.odds.average}" == "21/40"
  expect figures.wait(ruby.wait) == "9" and ruby.listings == 2
}

test "each example has a report" {
  expect Example.all.map(it => report(it.outline(), :typical).size) == [8, 8, 8, 3, 5, 0]
}

test "each example's suggested move changes the wait for some other item" {
  for example in Example.all.filter(it => it != :empty) {
    outline = example.outline()
    (entry, home) = examples.suggested_move(outline) else panic("no suggestion")
    after = outline.after(:move(entry.id, home.id, none))
    shifts = compare(report(outline, :one_in_20), report(after, :one_in_20))
    expect shifts.any(shift => shift.now.name != entry.name and shift.trend() != :same)
  }
}

test "a wait that doubles or halves is a change of the same size" {
  [line, ..] = report(Example.hoard.outline(), :typical) else panic("no lines")
  doubled = Line { ..line, wait: fraction.nat(2) }
  expect Shift { before: line, now: doubled }.size() == 0.5
  expect Shift { before: doubled, now: line }.size() == 0.5
}

fn shifts_between(before: List<Entry>, now: List<Entry>) -> List<Shift> {
  compare(
    report(Outline(branch("Chest", 1, :pick_one, before)), :typical),
    report(Outline(branch("Chest", 1, :pick_one, now)), :typical),
  )
}

test "items are paired by name, though they're reordered, respelled, added and removed" {
  shifts = shifts_between(
    [item("Ruby", weight: 1), item("Opal", weight: 3), item("Jade", weight: 6)],
    [item("Onyx", weight: 4), item("JADE", weight: 1), item("Ruby", weight: 5)],
  )
  expect shifts.map(it => "{it.now.name.shown}: {it.before.odds.chance} to {it.now.odds.chance}")
    == ["Ruby: 1/10 to 1/2", "Opal: 3/10 to 0", "JADE: 3/5 to 1/10", "Onyx: 0 to 2/5"]
  expect shifts.map(it => it.in_words()) == ["6 fewer", "stops dropping", "6 more", "now drops"]
  expect shifts[1].size() == 1.0 and shifts[3].size() == 1.0
  expect summary(shifts[..0]) == "No wait changed."
  expect summary(shifts[..1]) == "1 wait got shorter."
  expect summary(shifts[1..3]) == "2 waits got longer."
  expect summary(shifts[..3]) == "2 waits got longer and 1 got shorter."
}

test "a guarantee changes only its own item's wait, and never makes that longer" (
  steps: List<Growth>,
  deadline: Deadline,
  luck: Luck,
) {
  outline = grown(steps)
  listing = outline.chest.all().last_where(entry => entry.is_item()) else return
  guarded = outline.after(:set_guarantee(listing.id, deadline))
  for shift in compare(report(outline, luck), report(guarded, luck)) {
    if shift.now.name.key() == listing.name.key() {
      expect shift.now.odds == shift.before.odds and shift.trend() != :longer
      expect shift.now.guarantee?.shortens_wait == (shift.trend() == :shorter)
    } else {
      expect shift.now == shift.before
    }
  }
}
