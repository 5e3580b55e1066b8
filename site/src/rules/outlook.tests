import random
import ./build { branch, item, nothing }
import ./entry { Hundredths }
import ./growing { Soon }
import ./guarantee { Guarantee }
import ./name { Name }
import ./outline { Outline }
import ./player { Player }
import ./report { report }
import ./wait { Luck }

type Tickets = Int where 0 <= it <= 6

// The chance of the chest after a dry run, straight from the rule for a guarantee.
fn chance_after(run: Int, rolled: Fraction, deadline: Soon?) -> Fraction {
  if deadline is some(last) and run + 1 == last { ratio(1, 1) } else { rolled }
}

// Follows the players who are on this dry run, a chest at a time, until few enough still wait.
fn wait_after(run: Int, rolled: Fraction, deadline: Soon?, luck: Luck) -> Nat? {
  if rolled.is_zero() and deadline is none { return none }
  var chests = 0, still_waiting = ratio(1, 1)
  while ratio(1, luck.one_in).is_below(still_waiting) {
    hit = chance_after(run + chests, rolled, deadline)
    misses = hit.bottom.checked_sub(hit.top) else panic("a chance is at most 1")
    still_waiting = still_waiting.times(Fraction(misses, hit.bottom))
    chests += 1
  }

  nat(chests)
}

test "after every chest, the outlook matches counting on from the dry run" (
  hits: Tickets,
  misses: Tickets,
  deadline: Soon?,
  luck: Luck,
  seed: u32,
) {
  gem = item("Gem", weight: Hundredths.units(hits))
  chest = branch("Chest", 1, :pick_one, [gem, nothing(weight: Hundredths.units(misses * 3))])
  var guarantees = List<Guarantee>()
  if deadline is some(due) { guarantees.push(Guarantee { name: gem.name, deadline: due }) }
  outline = Outline(chest, guarantees: guarantees)
  line = report(outline, luck)[0]
  var player = Player(outline), dice = random.new(seed)
  for _ in 0..15 {
    _ = player.open(outline.chest, edit dice)
    run = player.record.dry_run("gem")
    outlook = outlook_for(line, player.chests_left("gem"))
    expect outlook.chance == chance_after(run, line.odds.chance, deadline)
    expect outlook.wait == wait_after(run, line.odds.chance, deadline, luck)
  }
}

test "a guarantee shortens the wait only once fewer chests are left than rolls would take" {
  chest = branch("Chest", 1, :pick_one, [item("Egg"), nothing(weight: 49)])
  outline = Outline(chest, guarantees: [Guarantee { name: Name("Egg"), deadline: 200 }])
  line = report(outline, :one_in_20)[0]
  expect outlook_for(line, 149)
    == Outlook { chance: ratio(1, 50), wait: nat(149), progress: :same_wait(149) }
  expect outlook_for(line, 148)
    == Outlook { chance: ratio(1, 50), wait: nat(148), progress: :shorter_wait(148) }
}
