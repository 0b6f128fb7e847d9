import ../history { Counts, History }
import ../plain
import ../samples { odd_village, upper_tarn_without_families, village_with }
import ../village { Group }
import ./lane_set { width }

type FewLanes = LaneCount where 1 <= it <= 40

fn expect_plain_futures(place: Village, seed: Int, first: u32, count: LaneCount, years: u16) {
  odds = Odds(place)
  var batch = Batch(place, seed, first, count), futures = List<History>()
  for lane in 0..count {
    futures.push(plain.follow(place, odds, seed, first + lane, years))
  }

  for year in 1..=Int(years) {
    var flows = Flows {}
    for future in futures { flows = flows.plus(future.years[year].flows) }
    expect batch.live_year(place, odds) == flows

    for group in Group.all {
      numbers = batch.count(place.ages_of(group)).numbers()
      for lane, future in futures { expect numbers[lane] == future.years[year].counts.get(group) }
    }
  }

  for sex in [women, men] {
    for age in 0..age_count {
      numbers = batch.count_sex(sex, Ages { first: age, last: age }).numbers()
      for lane, future in futures { expect numbers[lane] == future.home_at_end[sex][age] }
      expect numbers[count..].all(number => number == 0)
    }
  }
}

test "each lane is the plain run, in an odd village" (
  shape: Int,
  seed: Int,
  first: u32,
  count: FewLanes,
) {
  expect_plain_futures(odd_village(shape), seed, first, 200 + count, 3)
}

test "each lane is the plain run, in Upper Tarn" {
  set_time_limit(120s)
  (count, years) = each((width, u16(8)), (17, u16(130)))
  expect_plain_futures(upper_tarn_without_families(), 1, 64, count, years)
}

test "those who are away are followed while they can still return" {
  lines = each(
    "people 20 3 3\ndepartures 20 50% 50%\nreturns 23 50% 50%",
    "people 117-119 6 6\ndepartures 0+ 50% 50%\nreturns 119 50% 0%",
  )
  expect_plain_futures(village_with(lines), 1, 0, 20, 6)
}

test "a large cohort is left to the counted lanes, whether it's in the census or born later" {
  expect Batch(village_with("people 1 1 1\naway 20 0 1000"), 1, 0, width) fails Crowded {}
  var place = village_with("people 20-39 100 0")
  place.births.fill(100)
  var batch = Batch(place, 1, 0, 1)
  expect batch.live_year(place, Odds(place)).births == 100
  expect batch.live_year(place, Odds(place)) fails Crowded {}
}

test "a batch gives up before its counters could overflow, or a lane outgrow the limit" {
  full = village_with("people 0-99 9000 9000\naway 0-99 9000 9000")
  var batch = Batch(full, 1, 0, width)
  expect batch.live_year(full, Odds(full)) fails Crowded {}

  place = village_with("people 20 1 0\nbirths 21 100%")
  batch = Batch(place, 1, 0, 1)
  batch.ever_lived = max_people
  expect batch.live_year(place, Odds(place)) == Flows {}
  expect batch.live_year(place, Odds(place)) fails Crowded {}
}
