import random
import ./lane_set { all_lanes, first_lanes, has_lane }

fn any_sets(edit rng: random.Rng, count: u8) -> List<LaneSet> {
  var sets = List.filled(count, no_lanes)
  for edit set in sets {
    for edit gang in set { gang = u16.wrap(rng.next()) }
  }

  sets
}

test "a counter agrees with counting each lane" (seed: Int, ours: u8, theirs: u8, limit: u8) {
  var rng = random.new(seed), counter = Counter(), other = Counter()
  (first, second) = (any_sets(edit rng, ours), any_sets(edit rng, theirs))
  expected = List.filled_by(width, lane => {
    first.count(set => has_lane(set, lane)) + second.count(set => has_lane(set, lane))
  })

  counter.add_each(first)
  other.add_each(second)
  sum = counter.plus(other)
  counter.add_each(second)
  expect sum == counter and sum.total() == expected.sum()
  expect sum.numbers().map(number => Int(number)) == expected
  reached = sum.at_least(limit)
  for lane in 0..width { expect has_lane(reached, lane) == (expected[lane] >= limit) }
}

test "a counter holds 65,535" {
  var counter = Counter()
  counter.add_each(List.filled(65_535, first_lanes(1)))
  expect counter.numbers()[..2] == [65_535, 0] and counter.total() == 65_535
  expect counter.at_least(0) == all_lanes and counter.at_least(65_535) == first_lanes(1)
  expect counter.at_least(65_536) == no_lanes
}
