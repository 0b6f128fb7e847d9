test "rates become cutoffs" {
  var village = Village { boys: 25, bad_harvest: BadHarvest { chance: 12.5, factor: 4 } }
  village.births[20] = 50
  village.deaths[men][20] = 50
  village.departures[men][20] = 25
  village.returns[men][20] = 50
  odds = Odds(village)
  eighth = certain / 8
  expect odds.bad_harvest == eighth
  expect odds.babies[20] == Cutoffs { first: eighth, either: 4 * eighth }
  fate = odds.fates[men][20]
  expect fate.at_home(false) == Cutoffs { first: 4 * eighth, either: 5 * eighth }
  expect fate.at_home(true) == Cutoffs { first: 4 * eighth, either: certain }
  expect fate.away() == Cutoffs { first: 4 * eighth, either: 6 * eighth }
  expect odds.fates[women] == [stays; age_count] and odds.babies[21] == no_baby
}

test "a bad harvest never lowers the chance of leaving" (departure: Chance, harvest: BadHarvest) {
  if harvest.can_raise(departure) { expect raised(departure, harvest) >= departure }
}
