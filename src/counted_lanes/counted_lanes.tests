import ../samples {
  odd_families, odd_village, upper_tarn, upper_tarn_without_families, village_with,
}

type Count = u8 where it <= row_size
type FewYears = u16 where it <= 4

test "each lane is the plain run, in an odd village" (
  shape: Int,
  seed: Int,
  first: u32,
  count: Count,
  years: FewYears,
) {
  set_time_limit(120s)
  place = odd_village(shape)
  odds = Odds(place)
  expect follow(place, odds, seed, first, count, years)
    == follow_plainly(place, odds, seed, first, count, years)
}

type FewLanes = Count where it <= 4

test "each lane is the plain run, with families" (
  shape: Int,
  seed: Int,
  first: u32,
  count: FewLanes,
  years: FewYears,
) {
  set_time_limit(120s)
  place = odd_families(shape)
  odds = Odds(place)
  expect follow(place, odds, seed, first, count, years)
    == follow_plainly(place, odds, seed, first, count, years)
}

test "each lane is the plain run, in Upper Tarn" {
  place = each(upper_tarn_without_families(), upper_tarn())
  odds = Odds(place)
  expect follow(place, odds, 1, 64, row_size, 30)
    == follow_plainly(place, odds, 1, 64, row_size, 30)
}

test "a lane fails when it outgrows the limit, and not before" {
  place = village_with("people 20 1 0\nbirths 21 100%\naway 0-99 499999 500000")
  expect follow(place, Odds(place), 1, 0, 1, 1).size == 1
  expect follow(place, Odds(place), 1, 0, 1, 2) fails Outgrown {}
}

// The plain run shares the dice and the odds, so this compares the lanes with arithmetic instead.
test "events come at their rates, and vary as independent people's do" {
  flows = first_years(
    "people 30 20 20\naway 30 25 25\nbirths 30 30%\ndeaths 0+ 20% 20%\ndepartures 30 12.5% 12.5%\nreturns 30 50% 50%"
  )
  expect is_binomial(flows.map(year => year.births), 20, 0.3)
  expect is_binomial(flows.map(year => year.deaths), 40, 0.2)
  expect is_binomial(flows.map(year => year.departures), 40, 0.8 * 0.125)
  expect is_binomial(flows.map(year => year.arrivals), 50, 0.8 * 0.5)
}

// Returns the first year's flows in each of 2,048 futures.
fn first_years(lines: Str) -> List<Flows> {
  place = village_with(lines)
  odds = Odds(place)
  var flows = List<Flows>()
  for round in 0..64 {
    for future in follow(place, odds, 1, u32(round * row_size), row_size, 1) {
      flows.push(future.years[1].flows)
    }
  }

  flows
}

test "a newborn goes with its own mother, and not with some other woman" {
  flows = first_years(
    "families 0\npeople 30 1 0\naway 30 1 0\nbirths 30 50%\ndeaths 0+ 20% 20%\ndepartures 30 50% 0%\nreturns 30 25% 0%"
  )
  expect flows.all(year => year.departures == 0 or year.departures == 1 + year.births)
  expect is_binomial(flows.map(year => Int(year.departures == 2)), 1, 0.5 * 0.8 * 0.5)
  expect is_binomial(flows.map(year => Int(year.arrivals == 2)), 1, 0.5 * 0.8 * 0.25)

  // The woman who is away has a draw of her own.
  expect flows.any(year => year.births == 0 and year.arrivals == 2)
  expect flows.any(year => year.births == 1 and year.arrivals == 1)
}

// One woman weighing 40% moves, two weighing 5% stay, and one weighing 50% dies. The children's own
// rate, the harvest, the men and the women in the other place all have to make no difference.
test "each surviving child moves by the weight of its possible mothers who do" {
  (here, there) = each(("people", "away"), ("away", "people"))
  flows = first_years("""
    families 0-14
    {here} 9 10 10
    {here} 35 1 0
    {here} 36 2 7
    {here} 37 1 0
    {there} 36 9 0
    births 25 40%
    births 26 5%
    births 27 50%
    deaths 0-9 25% 25%
    deaths 10-36 0% 0%
    deaths 37+ 100% 100%
    departures 0-34 10% 10%
    departures 35 50% 0%
    returns 0-34 10% 10%
    returns 35 100% 0%
    harvest 100% x2
    """)
  expect is_binomial(flows.map(year => year.departures + year.arrivals - 1), 20, 0.75 * 0.8)
}

test "children go by what their mothers do in that future, and not by the mothers' rate" {
  flows = first_years(
    "families 0-14\npeople 0-14 15 15\npeople 40 1 0\nbirths 20-39 0.0001%\ndepartures 0+ 30% 30%"
  )
  expect flows.all(year => year.departures == 0 or year.departures == 31)
  expect is_binomial(flows.map(year => year.departures / 31), 1, 0.3)
}

test "the heaviest mothers that the limit allows take their child, or keep it" {
  (rate, departures) = each(("100%", 1_000_000), ("0%", 0))
  place = village_with(
    "families 0\npeople 0 1 0\npeople 21 999999 0\nbirths 20 100%\ndepartures 0-20 50% 50%\ndepartures 21 {rate} 0%"
  )
  expect follow(place, Odds(place), 1, 0, 1, 1)[0].years[1].flows == Flows { departures }
}

test "bad harvests come at their rate, and the years don't depend on each other" {
  place = village_with("people 30 1 1\nharvest 25% x2")
  var counts = List<Int>()
  for round in 0..16 {
    for future in follow(place, Odds(place), 1, u32(round * row_size), row_size, 12) {
      counts.push(future.years.count(year => year.had_bad_harvest))
    }
  }

  expect is_binomial(counts, 12, 0.25)
}

// Returns whether the counts' mean and variance are within four standard errors of a binomial's.
fn is_binomial(counts: [Int], trials: Int, chance: F64) -> Bool {
  (size, mean) = (F64(counts.size), F64(trials) * chance)
  variance = mean * (1.0 - chance)
  seen_mean = F64(counts.sum()) / size
  seen_variance = counts.sum(count => (F64(count) - mean).powi(2)) / size
  (seen_mean - mean).abs() < 4.0 * (variance / size).sqrt()
    and (seen_variance - variance).abs() < 4.0 * variance * (2.0 / size).sqrt()
}
