// Sets of lanes, with a bit for each lane, so that one instruction can work on all of them.
part proofs/lane_set

import masks

// A gang is the lanes that share one vector of draws.
pub const gang_size = 16
pub const gang_count = 32
pub const width = gang_size * gang_count

pub type Gang = Int where 0 <= it < gang_count
pub type LaneCount = Int where 0 <= it <= width

pub type LaneSet = [u16; gang_count]

pub const no_lanes: LaneSet = [0; gang_count]
pub const all_lanes: LaneSet = [0xffff; gang_count]

pub spec fn is_in(lane: Int, set: LaneSet) -> Bool {
  opaque
  0 <= lane < width and has_bit(set[lane / gang_size], lane % gang_size)
}

// How many of the sets have the lane.
pub spec fn times_in(lane: Int, sets: [LaneSet]) -> Int { sets.count(set => is_in(lane, set)) }

// Returns an empty list with room for the ranks of a few hundred people. One that grew to that size
// would leave a free block of each smaller size behind it, in every core's heap.
pub fn new_list() -> List<LaneSet> {
  var sets = List<LaneSet>()
  sets.reserve(512)
  sets
}

pub fn first_lanes(count: LaneCount) -> LaneSet {
  claim every lane in 0..width { is_in(lane, result) == (lane < count) }

  var set = no_lanes
  for gang in 0..gang_count {
    invariant every done in 0..gang {
      every bit in 0..gang_size { has_bit(set[done], bit) == (done * gang_size + bit < count) }
    }

    set[gang] = u16((1 << (count - gang * gang_size).clamp(0, gang_size)) - 1)
  }

  set
}

pub inline fn both(a: LaneSet, b: LaneSet) -> LaneSet {
  claim every lane in 0..width { is_in(lane, result) == (is_in(lane, a) and is_in(lane, b)) }

  combine(a, b, (x, y) => x & y)
}

pub inline fn either(a: LaneSet, b: LaneSet) -> LaneSet {
  claim every lane in 0..width { is_in(lane, result) == (is_in(lane, a) or is_in(lane, b)) }

  combine(a, b, (x, y) => x | y)
}

pub inline fn just_one(a: LaneSet, b: LaneSet) -> LaneSet {
  claim every lane in 0..width { is_in(lane, result) == (is_in(lane, a) != is_in(lane, b)) }

  combine(a, b, (x, y) => x ^ y)
}

pub inline fn without(a: LaneSet, b: LaneSet) -> LaneSet {
  claim every lane in 0..width {
    is_in(lane, result) == (is_in(lane, a) and not is_in(lane, b))
  }

  combine(a, b, (x, y) => x & ~y)
}

inline fn combine(a: LaneSet, b: LaneSet, operation: fn(u16, u16) -> u16) -> LaneSet {
  claim every gang in 0..gang_count { result[gang] == operation(a[gang], b[gang]) }

  var set = no_lanes
  for gang in 0..gang_count { set[gang] = operation(a[gang], b[gang]) }
  set
}

// Returns a bit for each gang that has a lane in the set.
pub inline fn gangs_in(set: LaneSet) -> u32 {
  claim every gang in 0..gang_count { has_bit(result, gang) == (set[gang] != 0) }

  masks.bitmask_x32(gang => set[gang] != 0)
}

pub inline fn has_any(set: LaneSet) -> Bool {
  claim result == any lane in 0..width { is_in(lane, set) }

  proof some_lane_is_in(set)
  gangs_in(set) != 0
}

pub inline fn size_of(set: LaneSet) -> Int {
  claim result == range_list(0, width).count(lane => is_in(lane, set))

  var size: u16 = 0
  for gang in 0..gang_count {
    invariant size == lanes_below(set, gang * gang_size)

    proof gang_adds_its_ones(set, gang)
    size += u16(set[gang].count_ones())
  }

  size
}
