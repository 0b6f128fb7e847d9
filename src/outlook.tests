import ./plain
import ./samples {
  odd_families, odd_village, upper_tarn, upper_tarn_without_families, village_with,
}

type FewFutures = Futures where it <= 70

// Follows the futures one at a time, with no lanes, batches or cores.
fn each_future(place: Village, plan: Plan) -> List<History> {
  odds = Odds(place)
  var histories = List<History>()
  for future in 0..plan.futures {
    histories.push(plain.follow(place, odds, plan.seed, future, plan.years))
  }

  histories
}

fn range_of(numbers: [Int]) -> Range {
  sorted = numbers.sorted()
  (last, tail) = (sorted.size - 1, sorted.size / 10)
  Range { low: sorted[tail], middle: sorted[last / 2], high: sorted[last - tail] }
}

fn expect_plain_answers(place: Village, plan: Plan) {
  (outlook, histories) = (project(place, plan), each_future(place, plan))
  for year in 0..=plan.years {
    if not plan.has_row(year) { continue }
    for group in Group.all {
      expect outlook.range(year, group)
        == range_of(histories.map(future => future.years[year].counts.get(group)))
    }
  }

  for band, ranges in outlook.last_pyramid() {
    end = if band == 18 { 120 } else { 5 * band + 5 }
    for sex in 0..2 {
      expect ranges[sex] == range_of(
        histories.map(future => future.home_at_end[sex][5 * band..end].sum(n => Int(n)))
      )
    }
  }

  for at, threshold in place.thresholds {
    expect outlook.risks[at].threshold == threshold and outlook.risks[at].futures == plan.futures
    for by in 0..=Int(plan.years) {
      expect outlook.risks[at].crossed_by[by] == histories.count(
        future => future.years[..by + 1].any(
          year => year.counts.get(threshold.group) < threshold.people
        )
      )
    }
  }

  flows = histories.flat_map(future => future.years.map(year => year.flows))
  expect outlook.flows == Flows {
    births: flows.sum(year => year.births),
    arrivals: flows.sum(year => year.arrivals),
    deaths: flows.sum(year => year.deaths),
    departures: flows.sum(year => year.departures),
  }

  expect single_future(place, plan, plan.futures) == histories[plan.futures - 1]
}

test "an outlook sums up the plain futures" (
  shape: Int,
  seed: Int,
  futures: FewFutures,
  is_plain: Bool,
) {
  expect_plain_answers(odd_village(shape), Plan { futures, years: 2, seed, is_plain })
}

test "an outlook sums up the plain futures, with families" {
  plan = Plan { futures: 35, years: 3, seed: 1, is_plain: each(false, true) }
  expect_plain_answers(odd_families(each(0..6)), plan)
}

test "a longer step keeps only its own years, and the last" {
  expect_plain_answers(upper_tarn_without_families(), Plan {
    futures: 3,
    years: 7,
    step: each(3, 7, 9),
    seed: 1,
  })
}

test "every future is counted once, when there's more than one round of batches" {
  futures = u32(lane_set.width + counted_lanes.row_size + 1)
  var place = upper_tarn_without_families()
  place.thresholds[0].people = 47  // Some futures cross this within two years, and some don't.
  expect_plain_answers(place, Plan { futures, years: 2, seed: 1 })
}

test "every future is counted once, in full batches" {
  set_time_limit(120s)
  var place = upper_tarn_without_families()
  place.thresholds[0].people = 48
  expect_plain_answers(place, Plan { futures: u32(16 * lane_set.width + 1), years: 1, seed: 1 })
}

type CoreCount = Int where 1 <= it <= 256

test "a job fits in a batch" (futures: Futures, core_count: CoreCount) {
  expect 1 <= job_size(futures, core_count) <= lane_set.width
}

test "the outlook is the same on any number of cores" {
  place = each(upper_tarn_without_families(), upper_tarn())
  plan = Plan { futures: 1100, years: 2, seed: 1 }
  expect project_on(each(2, 3, 256), place, plan) == project_on(1, place, plan)
}

// A test's `work_through` ends each job before it takes the next, so this takes its place.
test "jobs that overlap can end in any order" {
  (place, plan) = (upper_tarn_without_families(), Plan { futures: 7, years: 2, seed: 1 })
  setup = Frozen.of(Setup { village: place, odds: Odds(place), plan })
  var agenda = Agenda(setup), jobs = List<Job>()
  while agenda.take_job(3) is some(job) { jobs.push(job) }
  expect jobs.map(job => job.count) == [3, 3, 1]
  for at in each([2, 1, 0], [1, 2, 0], [0, 2, 1]) { agenda.finish(jobs[at].run(setup)) }
  expect agenda.into_outlook(setup) == project_on(1, place, plan)
}

test "there's no outlook if a future outgrows the limit, even by those who can't return" {
  place = village_with("people 20 1 0\nbirths 21 100%\naway 0-99 499999 500000")
  expect project(place, Plan { futures: 1, years: 1, seed: 1 }).flows == Flows {}
  expect project(place, Plan { futures: 1, years: 2, seed: 1 }) fails Outgrown {}
}

test "a batch is summed up as its histories would be" (shape: Int, seed: Int, count: LaneCount) {
  (place, plan) = (odd_village(shape), Plan { futures: 1, years: 3, step: 2, seed })
  expect sum_up(place, Odds(place), plan, 7, u16(count))
    == sum_up_histories(place, Odds(place), plan, 7, u16(count))
}

test "a batch takes any threshold, even one that no count can reach or miss" {
  var place = upper_tarn_without_families()
  place.thresholds[0].people = each(-1, 0, 65_536)
  expect_plain_answers(place, Plan { futures: 2, years: 1, seed: 1 })
}

test "Upper Tarn needs no histories" {
  (place, plan) = (upper_tarn_without_families(), Plan { futures: 1, years: 50, step: 5, seed: 1 })
  count = each(1, counted_lanes.row_size)
  expect sum_up_batch(place, Odds(place), plan, 0, count)
    == sum_up_histories(place, Odds(place), plan, 0, u16(count))
}

test "a village that's crowded from the start, or grows so, has the same answers" {
  place = village_with(
    "{each("people 20 200 0", "people 20-39 100 0")}\nbirths 20-59 90%\nthreshold workers 101 1%"
  )
  plan = Plan { futures: 33, years: 3, seed: 1 }
  expect sum_up_batch(place, Odds(place), plan, 0, 32) fails batch.Crowded {}
  expect_plain_answers(place, plan)
}

// The demographer's usual projection, in fractions of people and with no dice. It shares only the
// village's rates with the code.
fn expected_flows(place: Village, years: Int) -> [F64; 4] {
  var home = [[0.0; 120]; 2], away = [[0.0; 120]; 2]
  for sex in 0..2 {
    for age in 0..120 {
      home[sex][age] = F64(place.home[sex][age])
      away[sex][age] = F64(place.away[sex][age])
    }
  }

  push = 1.0 + F64(place.bad_harvest.chance) / 100.0 * (F64(place.bad_harvest.factor) - 1.0)
  var births = 0.0, arrivals = 0.0, deaths = 0.0, departures = 0.0
  for _ in 0..years {
    var next_home = [[0.0; 120]; 2], next_away = [[0.0; 120]; 2]
    var babies = 0.0, babies_leaving = 0.0, babies_away = 0.0, babies_returning = 0.0
    for age in 0..120 {
      for sex in 0..2 {
        survival = 1.0 - F64(place.deaths[sex][age]) / 100.0
        leaving = mothers_rate(place, age, home[women], place.departures[women])
          else F64(place.departures[sex][age])
        returning = mothers_rate(place, age, away[women], place.returns[women])
          else F64(place.returns[sex][age])
        left = home[sex][age] * survival * push * leaving / 100.0
        returned = away[sex][age] * survival * returning / 100.0
        next_home[sex][min(age + 1, 119)] += home[sex][age] * survival - left + returned
        next_away[sex][min(age + 1, 119)] += away[sex][age] * survival + left - returned
        arrivals += returned
        deaths += home[sex][age] * (1.0 - survival)
        departures += left
        if sex == men { continue }

        rate = F64(place.births[age]) / 100.0
        babies += home[sex][age] * rate
        if place.families is none { continue }
        babies_away += away[sex][age] * rate
        babies_leaving += left * rate
        babies_returning += returned * rate
      }
    }

    for (sex, share) in [(men, F64(place.boys) / 100.0), (women, 1.0 - F64(place.boys) / 100.0)] {
      next_home[sex][0] = share * (babies - babies_leaving + babies_returning)
      next_away[sex][0] = share * (babies_away - babies_returning + babies_leaving)
    }

    births += babies
    departures += babies_leaving
    arrivals += babies_returning
    (home, away) = (next_home, next_away)
  }

  [births, arrivals, deaths, departures]
}

// The rate of moving among a child's possible mothers, on average by their weights.
fn mothers_rate(place: Village, child: Int, cohorts: [F64; 120], rates: village.Rates) -> F64? {
  if child > (try place.families).last { return none }
  var all = 0.0, moving = 0.0
  for woman in child + 1..120 {
    survivors = cohorts[woman] * (1.0 - F64(place.deaths[women][woman]) / 100.0)
    weight = survivors * F64(place.births[woman - child - 1])
    all += weight
    moving += weight * F64(rates[woman])
  }

  if all > 0.0 { moving / all } else { none }
}

test "over a generation, the futures average out to the usual projection" {
  (place, plan) = (upper_tarn_without_families(), Plan { futures: 320, years: 30, seed: 1 })
  flows = project(place, plan).flows
  expected = expected_flows(place, plan.years)

  // One future's totals have a standard deviation of up to 15, so 4 is about five standard errors
  // of the mean. The totals themselves are from 90 to 160.
  for at, total in [flows.births, flows.arrivals, flows.deaths, flows.departures] {
    expect (F64(total) / F64(plan.futures) - expected[at]).abs() < 4.0
  }
}

test "with families, a large village's futures average out to the usual projection" {
  var place = upper_tarn()
  place.bad_harvest.chance = 100
  for sex in 0..2 {
    for age in 0..120 {
      place.home[sex][age] *= 30
      place.away[sex][age] *= 30
    }
  }

  plan = Plan { futures: 32, years: 30, seed: 1 }
  (flows, expected) = (project(place, plan).flows, expected_flows(place, plan.years))

  // One future's totals have a standard deviation of up to 120, so 100 is about five standard
  // errors of the mean.
  for at, total in [flows.births, flows.arrivals, flows.deaths, flows.departures] {
    expect (F64(total) / F64(plan.futures) - expected[at]).abs() < 100.0
  }
}
