import ./growing { Growth, grown }

test "the sources' averages add up, and their chances bound the combined one" (
  steps: List<Growth>,
) {
  chest = grown(steps).chest
  (sources, combined) = (sources_of(chest, "ruby"), odds_of(chest, "ruby"))
  var average = ratio(0, 1)
  for source in sources {
    expect not combined.chance.is_below(source.odds.chance)
    average = average.plus(source.odds.average)
  }

  expect average == combined.average
  expect not added_chances(sources).is_below(combined.chance)
}
