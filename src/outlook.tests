import ./plain
import ./samples { odd_village, upper_tarn }

type FewFutures = Futures where it <= 70

// Follows the futures one at a time, with no lanes, batches or cores.
fn each_future(place: Village, plan: Plan) -> List<History> {
  odds = Odds(place)
  var histories = List<History>()
  for future in 0..plan.futures {
    histories.push(plain.follow(place, odds, plan.seed, future, plan.years))
  }

  histories
}

fn range_of(numbers: [Int]) -> Range {
  sorted = numbers.sorted()
  (last, tail) = (sorted.size - 1, sorted.size / 10)
  Range { low: sorted[tail], middle: sorted[last / 2], high: sorted[last - tail] }
}

fn expect_plain_answers(place: Village, plan: Plan) {
  (outlook, histories) = (project(place, plan), each_future(place, plan))
  for year in 0..=plan.years {
    for group in Group.all {
      expect outlook.range(year, group)
        == range_of(histories.map(future => future.years[year].counts.get(group)))
    }
  }

  for band, ranges in outlook.last_pyramid() {
    end = if band == 18 { 120 } else { 5 * band + 5 }
    for sex in 0..2 {
      expect ranges[sex] == range_of(
        histories.map(future => future.home_at_end[sex][5 * band..end].sum(n => Int(n)))
      )
    }
  }

  for at, threshold in place.thresholds {
    expect outlook.risks[at].threshold == threshold and outlook.risks[at].futures == plan.futures
    for by in 0..=Int(plan.years) {
      expect outlook.risks[at].crossed_by[by] == histories.count(
        future => future.years[..by + 1].any(
          year => year.counts.get(threshold.group) < threshold.people
        )
      )
    }
  }

  flows = histories.flat_map(future => future.years.map(year => year.flows))
  expect outlook.flows == Flows {
    births: flows.sum(year => year.births),
    arrivals: flows.sum(year => year.arrivals),
    deaths: flows.sum(year => year.deaths),
    departures: flows.sum(year => year.departures),
  }

  expect single_future(place, plan, plan.futures) == histories[plan.futures - 1]
}

test "an outlook sums up the plain futures" (
  shape: Int,
  seed: Int,
  futures: FewFutures,
  is_plain: Bool,
) {
  expect_plain_answers(odd_village(shape), Plan { futures, years: 2, seed, is_plain })
}

test "every future is counted once, when cores share more batches than there are parts" {
  futures = u32((parts + 1) * lanes.width + 1)
  var place = upper_tarn()
  place.thresholds[0].people = 47  // Some futures cross this within two years, and some don't.
  expect_plain_answers(place, Plan { futures, years: 2, seed: 1 })
}
