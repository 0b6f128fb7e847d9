test "rates become cutoffs" {
  var village = Village { boys: 25, bad_harvest: BadHarvest { chance: 12.5, factor: 4 } }
  village.births[20] = 50
  village.deaths[men][20] = 50
  village.departures[men][20] = 25
  village.returns[men][20] = 50
  odds = Odds(village)
  eighth = certain / 8
  expect odds.bad_harvest == eighth
  expect odds.babies[20] == Cutoffs { first: eighth, either: 4 * eighth }
  fate = odds.fates[men][20]
  expect fate.alone(:at_home, false) == Cutoffs { first: 4 * eighth, either: 5 * eighth }
  expect fate.alone(:at_home, true) == Cutoffs { first: 4 * eighth, either: certain }
  expect fate.alone(:away, each(false, true)) == Cutoffs { first: 4 * eighth, either: 6 * eighth }
  expect odds.fates[women] == [stays; age_count] and odds.babies[21] == no_baby
}

test "a bad harvest never lowers the chance of leaving" (departure: Chance, harvest: BadHarvest) {
  if harvest.can_raise(departure) { expect raised(departure, harvest) >= departure }
}

test "a child's chance is to the nearest millionth, and exact at 0% and 100%" {
  most = max_weight * village.max_people
  expect chance_of_following(0, 0) is none
  expect chance_of_following(400_000, 500_000) == 80
  expect chance_of_following(1, 3) == 33.3333 and chance_of_following(2, 3) == 66.6667
  all = each(1, 3, most)
  expect chance_of_following(0, all) == 0 and chance_of_following(all, all) == 100
}
