import ./examples { Example }
import ./growing { Growth, Soon, grown }
import ./report { report }

test "a copy is added just where the last chests had none, and all else is as rolled" (
  steps: List<Growth>,
  deadlines: List<Soon?>,
  seed: u32,
) {
  var outline = grown(steps)
  for at, listing in outline.chest.all().filter(entry => entry.is_item()) {
    outline = outline.after(:set_guarantee(listing.id, deadlines.get(at) else 3))
  }

  var player = Player(outline), dice = random.new(seed), same_dice = random.new(seed)
  var hauls = List<Haul>()
  for opened in 1..=30 {
    var expected = open_chest(outline.chest, edit same_dice)
    for guarantee in outline.guarantees() {
      item = guarantee.name.key()
      if opened < guarantee.deadline or expected.has(item) { continue }
      if hauls[opened - guarantee.deadline..].all(haul => not haul.has(item)) {
        expected[item] = Prize { name: guarantee.name, copies: 1, is_added: true }
      }
    }

    hauls.push(player.open(outline.chest, edit dice))
    expect hauls.last() == expected
  }
}

test "one player's many chests come near the long-run figures" {
  hoard = Example.hoard.outline()
  var outline = hoard
  for (item, deadline) in [("ruby", 4), ("dragon egg", 20), ("iron sword", 2)] {
    outline = outline.after(:set_guarantee(hoard.chest.listings(item)[0].id, deadline))
  }

  var player = Player(outline), dice = random.new(7)
  for _ in 0..20_000 { _ = player.open(outline.chest, edit dice) }
  for line in report(outline, :typical) {
    long_run = line.guarantee?.long_run else continue
    (chance, average) = (long_run.chance.to_float(), long_run.average.to_float())
    four_deviations = 4.0 * (chance * (1.0 - chance) / 20_000.0).sqrt()
    expect (player.record.rate(line.name.key()).to_float() - chance).abs() <= four_deviations
    expect (player.record.average(line.name.key()).to_float() - average).abs()
      <= 0.045 * average.sqrt()
  }
}
