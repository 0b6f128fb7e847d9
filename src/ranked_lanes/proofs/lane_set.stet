// The lemmas about sets of lanes.
part of lane_set

pub proof fn none_is_in(lane: Int) {
  about is_in(lane, no_lanes)
  claim not is_in(lane, no_lanes)
}

pub proof fn all_are_in(lane: Int) {
  about is_in(lane, all_lanes)
  claim is_in(lane, all_lanes) == (0 <= lane < width)
}

proof fn some_lane_is_in(set: LaneSet) {
  claim (any gang in 0..gang_count { set[gang] != 0 }) == any lane in 0..width { is_in(lane, set) }
}

spec fn lanes_below(set: LaneSet, end: Int) -> Int {
  range_list(0, end).count(lane => is_in(lane, set))
}

proof fn gang_adds_its_ones(set: LaneSet, gang: Gang) {
  claim lanes_below(set, (gang + 1) * gang_size)
    == lanes_below(set, gang * gang_size) + set[gang].count_ones()

  prove every bits in 0..gang_size + 1 {
    lanes_below(set, gang * gang_size + bits)
      == lanes_below(set, gang * gang_size) + count_ones(set[gang], bits)
  }
}
