pub fn has_lane(set: LaneSet, lane: Int) -> Bool { (set[lane / 16] >> (lane % 16)) & 1 == 1 }

test "the first lanes are those below the count" {
  count = each(0, 1, 15, 16, 17, 511, 512)
  set = first_lanes(count)
  expect size_of(set) == count and has_any(set) == (count > 0)
  expect gangs_in(set) == (1 << count.ceil_div(16)) - 1
  for lane in 0..width { expect has_lane(set, lane) == (lane < count) }
}
