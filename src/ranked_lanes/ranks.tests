import random
import ../village { all_ages, nobody }
import ./lane_set { first_lanes, width }

fn numbers_in(sets: [LaneSet]) -> [u16; width] {
  var counter = Counter()
  counter.add_each(sets)
  counter.numbers()
}

fn expect_ranks_of(ranks: [LaneSet], sets: [LaneSet]) {
  var counter = Counter()
  counter.add_each(sets)
  expect ranks.size == Int(counter.numbers().max() else 0)
  for rank, lanes in ranks { expect lanes == counter.at_least(rank + 1) }
}

test "a census gives each lane the same cohorts" {
  var cohorts = nobody
  (cohorts[0], cohorts[7], cohorts[oldest]) = (1, 5, 2)
  ranks = Ranks(cohorts, first_lanes(2))
  expect ranks.size() == 8 and ranks.height() == 5 and ranks.at(7) == [first_lanes(2); 5]
  expect numbers_in(ranks.aged(all_ages))[..3] == [8, 8, 0]
  expect numbers_in(ranks.aged(Ages { first: 1, last: 118 }))[..3] == [5, 5, 0]
}

test "any sets are sorted into ranks, and the oldest are merged" (seed: Int) {
  var rng = random.new(seed), ranks = Ranks([3; age_count], first_lanes(9))
  var cohorts = List<List<LaneSet>>()
  for age in 0..=age_count {
    var sets = List.filled(if 3 < age < 117 { 0 } else { rng.below(14) }, no_lanes)
    for edit set in sets { set[rng.below(2)] = u16.wrap(rng.next()) }
    cohorts.push(sets)
  }

  var babies = Counter()
  babies.add_each(cohorts[0])
  ranks.restart(babies)
  for age in 1..=age_count {
    var pass = Pass()
    ranks.make_room(age, cohorts[age].size)
    for at, set in cohorts[age] { ranks.insert(age, at, edit pass, set) }
    ranks.add_cohort(age, cohorts[age].size, pass)
  }

  ranks.merge_oldest()
  for age in [0, 1, 2, 3, 4, 117, 118] { expect_ranks_of(ranks.at(age), cohorts[age]) }
  expect_ranks_of(ranks.at(oldest), cohorts[oldest] + cohorts[age_count])
}
