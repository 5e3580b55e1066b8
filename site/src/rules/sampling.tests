import ./examples { Example }
import ./growing { Growth, gems, grown }
import ./odds { odds_of }

test "many chests come near the exact odds" {
  chest = Example.all[each(0..Example.all.size)].outline().chest
  var dice = random.new(7), record = Record()
  for _ in 0..20_000 { record.add(open_chest(chest, edit dice)) }
  for name in chest.item_names() {
    odds = odds_of(chest, name.key)
    (chance, average) = (odds.chance.to_float(), odds.average.to_float())
    four_deviations = 4.0 * (chance * (1.0 - chance) / 20_000.0).sqrt()
    expect (record.rate(name.key).to_float() - chance).abs() <= four_deviations
    expect (record.average(name.key).to_float() - average).abs() <= 0.045 * average.sqrt()
  }
}

test "a chest has each certain item and no impossible one" (steps: List<Growth>, seed: u32) {
  chest = grown(steps).chest
  var dice = random.new(seed)
  haul = open_chest(chest, edit dice)
  for gem in gems {
    chance = odds_of(chest, gem).chance
    expect if haul.has(gem) { not chance.is_zero() } else { not chance.is_one() }
  }
}
