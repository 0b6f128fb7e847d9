// The cohorts of one sex and place in every lane, counted in unary. Rank n of a cohort is the set
// of lanes in which it has more than n people, and so those that need a draw for its person n.
import ./counter { Counter }
import ./lane_set { LaneSet, both, either, has_any, no_lanes }
import ./village { Age, Ages, Cohorts, age_count, oldest }

// A year's cohorts are added in order of age. Those who outlive the oldest age make one more, until
// `merge_oldest`.
pub type NextAge = Int where 0 <= it <= age_count

pub type Ranks {
  sets: List<LaneSet>,           // It has spare room at the end, and never shrinks.
  starts: [u32; age_count + 2],  // Where each cohort's ranks begin.
}

// Gives each of the lanes the same cohorts.
pub fn Ranks.new(cohorts: Cohorts, lanes: LaneSet) -> Ranks {
  var ranks = Ranks { sets: lane_set.new_list(), starts: [0; age_count + 2] }
  for age, count in cohorts {
    ranks.sets.grow_by(count, lanes)
    ranks.starts[age + 1] = u32(ranks.sets.size)
  }

  ranks
}

pub inline fn Ranks.at(self, age: Age) -> [LaneSet] { @sets[@starts[age]..@starts[age + 1]] }

pub inline fn Ranks.start_of(self, age: Age) -> Size { @starts[age] }

// A lane is in as many of these sets as it has people of those ages.
pub fn Ranks.aged(self, ages: Ages) -> [LaneSet] {
  @sets[@starts[ages.first]..@starts[ages.last + 1]]
}

pub fn Ranks.size(self) -> Size { @starts[age_count] }

// Returns the size of the largest cohort in any lane.
pub simd fn Ranks.height(self) -> Size {
  var height: u32 = 0
  for age in 0..age_count { height = max(height, @starts[age + 1] - @starts[age]) }
  height
}

// Begins a year's cohorts, with this many babies in each lane.
pub fn Ranks.restart(edit self, babies: Counter) {
  @starts[1] = 0
  for rank in 0..Int(u16.max_value()) {
    lanes = babies.at_least(rank + 1)
    if not has_any(lanes) { break }
    @sets.grow_to(rank + 1, no_lanes)
    @sets[rank] = lanes
    @starts[1] += 1
  }
}

pub inline fn Ranks.add_nobody(edit self, age: NextAge) { @starts[age + 1] = @starts[age] }

// A cohort is made by sorting sets that each hold one person, or none, for each lane. A pass over
// them finds this many ranks, which stay in registers, and few cohorts need a second pass.
const ranks_per_pass = 4

pub type Pass { ranks: [LaneSet; ranks_per_pass] = [no_lanes; ranks_per_pass] }

pub inline fn Pass.new() -> Pass { Pass {} }

// Adds a person to each of the lanes, and returns those that had no room in this pass.
pub inline fn Pass.insert(edit self, lanes: LaneSet) -> LaneSet {
  left_over = both(@ranks[ranks_per_pass - 1], lanes)
  add_person(edit @ranks, lanes)
  left_over
}

// Adds a person to each of the lanes that isn't in all n ranks already.
pub inline fn add_person<n>(edit ranks: [LaneSet; n], lanes: LaneSet) {
  for rank in reverse 1..n {
    ranks[rank] = either(ranks[rank], both(ranks[rank - 1], lanes))
  }

  ranks[0] = either(ranks[0], lanes)
}

// To add a cohort that comes from `count` sets, call `make_room`. Then insert each set in a Pass,
// keep what that returns in the same place in `room`, and give the Pass to `add_cohort`.
pub inline fn Ranks.make_room(edit self, age: NextAge, count: Size) {
  needed = @starts[age] + count + ranks_per_pass
  if @sets.size < needed { @sets.grow_to(needed, no_lanes) }
}

pub inline fn Ranks.room(self, age: NextAge, count: Size) -> edit [LaneSet] {
  @sets[@starts[age]..@starts[age] + count + ranks_per_pass]
}

pub inline fn Ranks.add_cohort(edit self, age: NextAge, count: Size, first_pass: Pass) {
  edit sets = @room(age, count)
  var pass = first_pass, size: Size = 0
  loop {
    // A pass has room for the first of its sets, so its ranks can take their places.
    before = size
    for rank in 0..ranks_per_pass {
      sets[before + rank] = pass.ranks[rank]
      size += Int(has_any(pass.ranks[rank]))
    }

    if size >= count or size < before + ranks_per_pass { break }
    pass = Pass()
    for at in size..count { sets[at] = pass.insert(sets[at]) }
  }

  @starts[age + 1] = u32(@starts[age] + size)
}

// Adds a cohort whose ranks are all known. The last of them may be empty.
pub inline fn Ranks.add_sorted<n>(edit self, age: NextAge, ranks: [LaneSet; n]) {
  @make_room(age, n)
  edit sets = @room(age, n)
  var size: u32 = 0
  for rank in 0..n {
    sets[rank] = ranks[rank]
    if has_any(ranks[rank]) { size = u32(rank + 1) }
  }

  @starts[age + 1] = @starts[age] + size
}

// Ends a year's cohorts, by keeping those who outlived the oldest age at that age.
pub simd fn Ranks.merge_oldest(edit self) {
  count = Int(@starts[age_count + 1] - @starts[oldest])
  @make_room(oldest, count)
  var pass = Pass()
  for edit set in @room(oldest, count)[..count] { set = pass.insert(set) }
  @add_cohort(oldest, count, pass)
}
