// The cohorts of one sex and place in every lane, counted in unary. Rank n of a cohort is the set
// of lanes in which it has more than n people, and so those that need a draw for its person n.
part proofs/ranks

import ../village { Age, Ages, Cohorts, age_count, oldest }
import ./counter { Counter }
import ./lane_set { LaneSet, both, either, has_any, is_in, no_lanes, times_in, width }

// A year's cohorts are added in order of age. Those who outlive the oldest age make one more, until
// `merge_oldest`.
pub type NextAge = Int where 0 <= it <= age_count

pub type Ranks {
  sets: List<LaneSet>,  // It has spare room at the end, and never shrinks.
  starts: [u32; age_count + 2],  // Where each cohort's ranks begin.
  pub readonly cohorts: ProofOnly<List<List<LaneSet>>>,  // Those that have been added, by age.
}
  claim @cohorts.size <= age_count + 1 and @starts[0] == 0
  claim every end in 0..@cohorts.size + 1 {
    @starts[end] <= @sets.size and every age in 0..end { @starts[age] <= @starts[end] }
  }
  claim every age, cohort in @cohorts { cohort == @sets[@starts[age]..@starts[age + 1]] }
  claim every cohort in @cohorts { is_cohort(cohort) }

// A lane with n people is in just the first n sets.
pub spec fn are_ranks(sets: [LaneSet]) -> Bool {
  every lane in 0..width {
    every rank, set in sets { is_in(lane, set) == (rank < times_in(lane, sets)) }
  }
}

// A cohort has no more ranks than some lane needs.
pub spec fn is_cohort(sets: [LaneSet]) -> Bool {
  opaque
  are_ranks(sets) and any lane in 0..width { times_in(lane, sets) == sets.size }
}

pub spec fn Ranks.people(self, age: Int, lane: Int) -> Int {
  times_in(lane, @cohorts.get(age) else [])
}

// How many ranks the younger cohorts have.
pub spec fn Ranks.start(self, age: Int) -> Int { @starts[age.clamp(0, age_count + 1)] }

// How many people of a lane are younger than this.
pub spec fn Ranks.under(self, end: Int, lane: Int) -> Int {
  claim result >= 0
  claim if 0 <= end <= @cohorts.size { result <= @start(end) }

  if end <= 0 { 0 } else { @under(end - 1, lane) + @people(end - 1, lane) }
}

// One cohort has been added, with at most this many ranks.
pub spec fn Ranks.adds_to(self, earlier: Ranks, most_ranks: Int) -> Bool {
  age = earlier.cohorts.size
  @cohorts.size == age + 1
    and (every younger in 0..age { @cohorts[younger] == earlier.cohorts[younger] })
    and @start(age + 1) <= earlier.start(age) + most_ranks
}

// This keeps the starts far from overflowing.
pub const rank_limit = 1 << 24

// Gives each of the lanes the same cohorts.
pub fn Ranks.new(cohorts: Cohorts, lanes: LaneSet) -> Ranks {
  proved require cohorts.sum() <= rank_limit
  claim never panics
  claim result.cohorts.size == age_count and result.start(age_count) <= cohorts.sum()
  claim every age, count in cohorts {
    every lane in 0..width {
      result.people(age, lane) == if is_in(lane, lanes) { count } else { 0 }
    }
  }

  var ranks = Ranks {
    sets: lane_set.new_list(),
    starts: [0; age_count + 2],
    cohorts: proof_only([]),
  }

  for age, count in cohorts {
    invariant ranks.cohorts.size == age and ranks.start(age) <= cohorts[..age].sum()

    ranks.add_copies(age, if has_any(lanes) { count } else { 0 }, lanes)
  }

  ranks
}

fn Ranks.add_copies(edit self, age: Age, count: u32, lanes: LaneSet) {
  proved require @cohorts.size == age and @start(age) + count <= rank_limit
  proved require count == 0 or any lane in 0..width { is_in(lane, lanes) }
  claim never panics
  claim @adds_to(old self, count)
  claim every lane in 0..width {
    @people(age, lane) == if is_in(lane, lanes) { count } else { 0 }
  }

  @make_room(age, count)
  @room(age, count).fill(lanes)
  proof make_a_cohort(@spare(count), lane => if is_in(lane, lanes) { count } else { 0 })
  @end_cohort(age, count)
}

pub inline fn Ranks.at(self, age: Age) -> [LaneSet] {
  proved require age < @cohorts.size
  claim never panics
  claim result == @cohorts[age] and is_cohort(result)

  @sets[@starts[age]..@starts[age + 1]]
}

pub inline fn Ranks.start_of(self, age: Age) -> Size { @starts[age] }

// A lane is in as many of these sets as it has people of those ages.
pub fn Ranks.aged(self, ages: Ages) -> [LaneSet] {
  proved require @cohorts.size == age_count
  claim never panics
  claim result.size <= @start(age_count)
  claim every lane in 0..width {
    times_in(lane, result) == @under(ages.last + 1, lane) - @under(ages.first, lane)
  }

  prove every lane in 0..width {
    times_in(lane, @sets[@starts[ages.first]..@starts[ages.last + 1]])
      == @under(ages.last + 1, lane) - @under(ages.first, lane)
  } by {
    ages_add_up(self, ages.first, ages.last + 1, lane)
  }

  @sets[@starts[ages.first]..@starts[ages.last + 1]]
}

pub fn Ranks.size(self) -> Size { @starts[age_count] }

// Returns the size of the largest cohort in any lane.
pub simd fn Ranks.height(self) -> Size {
  proved require @cohorts.size == age_count
  claim never panics
  claim every cohort in @cohorts { cohort.size <= result }

  var height: u32 = 0
  for age in 0..age_count { height = max(height, @starts[age + 1] - @starts[age]) }

  height
}

// Forgets the cohorts, so that another year's can be added.
pub inline fn Ranks.clear(edit self) {
  claim @cohorts.size == 0 and @start(0) == 0

  @cohorts = proof_only([])
}

// Begins a year's cohorts, with this many babies in each lane.
pub fn Ranks.restart(edit self, babies: Counter) {
  claim never panics
  claim @cohorts.size == 1 and @start(1) <= u16.max_value()
  claim every lane in 0..width { @people(0, lane) == babies.at(lane) }

  @clear()
  var size: Size = 0
  loop {
    invariant @cohorts.size == 0 and size <= u16.max_value() and size <= @sets.size

    decreases u16.max_value() - size

    lanes = babies.at_least(size + 1)
    if not has_any(lanes) { break }
    @sets.grow_to(size + 1, no_lanes)
    @sets[size] = lanes
    size += 1
  }

  proof make_a_cohort(@spare(size), lane => babies.at(lane))
  @end_cohort(0, size)
}

// The first sets after the last cohort.
pub spec fn Ranks.spare(self, count: Int) -> [LaneSet] {
  start = @start(@cohorts.size)
  if 0 <= count and start + count <= @sets.size { @sets[start..start + count] } else { [] }
}

pub spec fn Ranks.has_room(self, count: Int) -> Bool { @start(@cohorts.size) + count <= @sets.size }

// Takes that many of the spare sets as the next cohort.
inline fn Ranks.end_cohort(edit self, age: NextAge, size: Size) {
  proved require @cohorts.size == age and @start(age) + size <= rank_limit
  proved require @has_room(size) and is_cohort(@spare(size))
  claim never panics
  claim @adds_to(old self, size) and @cohorts[age] == (old self).spare(size)

  spec cohort = @spare(size)
  @starts[age + 1] = u32(@starts[age] + size)
  @cohorts = proof_only(@cohorts + [cohort])
}

pub inline fn Ranks.add_nobody(edit self, age: NextAge) {
  proved require @cohorts.size == age and @start(age) <= rank_limit
  claim never panics
  claim @adds_to(old self, 0) and every lane in 0..width { @people(age, lane) == 0 }

  @end_cohort(age, 0)
}

// A cohort is made by sorting sets that each hold one person, or none, for each lane. A pass over
// them finds this many ranks, which stay in registers, and few cohorts need a second pass.
pub const ranks_per_pass = 4

pub type Pass {
  ranks: [LaneSet; ranks_per_pass] = [no_lanes; ranks_per_pass],
  pub readonly left_over: ProofOnly<List<LaneSet>> = proof_only([]),  // What `insert` has returned.
}
  claim are_ranks(@ranks)
  claim every lane in 0..width {
    times_in(lane, @ranks) + times_in(lane, @left_over) <= @left_over.size
  }

  // Nobody is left over until the lane's ranks are full.
  claim every lane in 0..width {
    every at, set in @left_over {
      if is_in(lane, set) {
        at >= ranks_per_pass and times_in(lane, @ranks) == ranks_per_pass
      }
    }
  }

// How many people have been inserted in a lane.
pub spec fn Pass.people(self, lane: Int) -> Int {
  times_in(lane, @ranks) + times_in(lane, @left_over)
}

pub inline fn Pass.new() -> Pass {
  claim result.left_over.size == 0 and every lane in 0..width { result.people(lane) == 0 }

  Pass {}
}

// Adds a person to each of the lanes, and returns those that had no room in this pass.
inline fn Pass.insert(edit self, lanes: LaneSet) -> LaneSet {
  claim never panics
  claim @left_over == old @left_over + [result]
  claim every lane in 0..width {
    @people(lane) == (old self).people(lane) + Int(is_in(lane, lanes))
  }

  left_over = both(@ranks[ranks_per_pass - 1], lanes)
  add_person(edit @ranks, lanes)
  @left_over = proof_only(@left_over + [left_over])
  left_over
}

// Adds a person to each of the lanes that isn't in all n ranks already.
pub inline fn add_person<n>(edit ranks: [LaneSet; n], lanes: LaneSet) {
  proved require are_ranks(ranks)
  claim never panics
  claim are_ranks(ranks)
  claim every lane in 0..width {
    times_in(lane, ranks) == min(times_in(lane, old ranks) + Int(is_in(lane, lanes)), n)
  }

  for rank in reverse 1..n {
    invariant every higher in rank..n {
      every lane in 0..width {
        is_in(lane, ranks[higher]) == (higher < times_in(lane, old ranks) + Int(is_in(lane, lanes)))
      }
    }

    ranks[rank] = either(ranks[rank], both(ranks[rank - 1], lanes))
  }

  ranks[0] = either(ranks[0], lanes)
  prove every lane in 0..width {
    times_in(lane, ranks) == min(times_in(lane, old ranks) + Int(is_in(lane, lanes)), n)
  } by {
    counts_in_unary(lane, ranks, min(times_in(lane, old ranks) + Int(is_in(lane, lanes)), n))
  }
}

// To add a cohort that comes from `count` sets, call `make_room`. Then `insert` each set in one
// Pass, and give that to `add_cohort`.
pub inline fn Ranks.make_room(edit self, age: NextAge, count: Size) {
  proved require @cohorts.size == age and count <= rank_limit
  claim never panics
  claim @cohorts == old @cohorts and @starts == old @starts and @has_room(count + ranks_per_pass)
  claim (old @sets).is_prefix_of(@sets)

  needed = @starts[age] + count + ranks_per_pass
  if @sets.size < needed { @sets.grow_to(needed, no_lanes) }
}

// The pass has had this many sets since `make_room` left the ranks as they were `earlier`.
pub spec fn Ranks.is_sorting(self, earlier: Ranks, pass: Pass, count: Int) -> Bool {
  @cohorts == earlier.cohorts
    and @starts == earlier.starts
    and @sets.size == earlier.sets.size
    and pass.left_over == @spare(count)
}

// Inserts the set numbered `at`, and keeps what's left over.
pub inline fn Ranks.insert(edit self, age: NextAge, at: Size, edit pass: Pass, lanes: LaneSet) {
  proved require @cohorts.size == age and @has_room(at + 1) and pass.left_over == @spare(at)
  claim never panics
  claim @is_sorting(old self, pass, at + 1)
  claim every lane in 0..width {
    pass.people(lane) == (old pass).people(lane) + Int(is_in(lane, lanes))
  }

  @sets[@starts[age] + at] = pass.insert(lanes)
}

inline fn Ranks.room(self, age: NextAge, count: Size) -> edit [LaneSet] {
  @sets[@starts[age]..@starts[age] + count + ranks_per_pass]
}

pub inline fn Ranks.add_cohort(edit self, age: NextAge, count: Size, first_pass: Pass) {
  proved require @cohorts.size == age and @start(age) + count <= rank_limit
  proved require @has_room(count + ranks_per_pass) and first_pass.left_over == @spare(count)
  claim never panics
  claim @adds_to(old self, count)
  claim every lane in 0..width { @people(age, lane) == first_pass.people(lane) }

  edit sets = @room(age, count)
  size = finish_sorting(edit sets, count, first_pass)
  prove @spare(size) == @room(age, count)[..size]
  @end_cohort(age, size)
}

// Returns how many ranks there are, which it leaves at the front.
inline fn finish_sorting(edit sets: [LaneSet], count: Size, first_pass: Pass) -> Size {
  proved require sets.size == count + ranks_per_pass and first_pass.left_over == sets[..count]
  claim never panics
  claim result <= count and is_cohort(sets[..result])
  claim every lane in 0..width { times_in(lane, sets[..result]) == first_pass.people(lane) }

  var pass = first_pass, size: Size = 0
  loop {
    invariant size <= count and pass.left_over == sets[size..count]
    invariant every lane in 0..width { pass.people(lane) == max(first_pass.people(lane) - size, 0) }
    invariant begins_cohort(sets[..size], first_pass)
    decreases count - size

    // A pass has room for the first of its sets, so its ranks can take their places.
    before = size
    size += pass.write(edit sets[before..before + ranks_per_pass])

    prove every rank in 0..ranks_per_pass {
      every lane in 0..width {
        is_in(lane, sets[before + rank]) == (rank < pass.people(lane))
      }
    }

    prove size <= count and begins_cohort(sets[..size], first_pass)
    if size >= count or size < before + ranks_per_pass { break }
    spec last = pass
    proof rest_is_left_over(last)
    pass = start_sorting(edit sets[size..count])
  }

  proof make_a_cohort(sets[..size], lane => first_pass.people(lane))
  size
}

// Inserts each set in a new pass, and keeps what's left over in its place.
inline fn start_sorting(edit sets: [LaneSet]) -> Pass {
  claim never panics
  claim result.left_over == sets
  claim every lane in 0..width { result.people(lane) == times_in(lane, old sets) }

  var pass = Pass()
  for at, edit set in sets {
    invariant pass.left_over == sets[..at] and sets[at..] == (old sets)[at..]
    invariant every lane in 0..width { pass.people(lane) == times_in(lane, (old sets)[..at]) }

    set = pass.insert(set)
  }

  pass
}

// Writes the ranks, and returns how many of them aren't empty.
inline fn Pass.write(self, edit sets: [LaneSet]) -> Size {
  require sets.size == ranks_per_pass
  claim never panics
  claim every rank, set in sets {
    every lane in 0..width { is_in(lane, set) == (rank < @people(lane)) }
  }

  claim result <= ranks_per_pass
    and (result == 0 or any lane in 0..width { @people(lane) >= result })
  claim result == ranks_per_pass or every lane in 0..width { @people(lane) <= result }

  var size: Size = 0
  for rank in 0..ranks_per_pass {
    invariant size == rank or every lane in 0..width { @people(lane) <= size }

    sets[rank] = @ranks[rank]
    size += Int(has_any(@ranks[rank]))
  }

  size
}

// Adds a cohort whose ranks are all known. The last of them may be empty.
pub inline fn Ranks.add_sorted<n>(edit self, age: NextAge, ranks: [LaneSet; n]) {
  proved require @cohorts.size == age and @start(age) + n <= rank_limit and are_ranks(ranks)
  claim never panics
  claim @adds_to(old self, n)
  claim every lane in 0..width { @people(age, lane) == times_in(lane, ranks) }

  @make_room(age, n)
  edit sets = @room(age, n)
  size = write_ranks(edit sets, ranks)
  @end_cohort(age, size)
}

// Returns how many of them aren't empty.
inline fn write_ranks<n>(edit sets: [LaneSet], ranks: [LaneSet; n]) -> Size {
  proved require sets.size >= n and are_ranks(ranks)
  claim never panics
  claim result <= n and sets[..n] == ranks and is_cohort(ranks[..result])
  claim every lane in 0..width { times_in(lane, ranks[..result]) == times_in(lane, ranks) }

  var size: Size = 0
  for rank in 0..n {
    invariant size <= rank and (size == 0 or any lane in 0..width { is_in(lane, ranks[size - 1]) })
    invariant size == rank or every lane in 0..width { times_in(lane, ranks) <= size }

    sets[rank] = ranks[rank]
    if has_any(ranks[rank]) { size = rank + 1 }
  }

  size
}

// Ends a year's cohorts, by keeping those who outlived the oldest age at that age.
pub simd fn Ranks.merge_oldest(edit self) {
  proved require @cohorts.size == age_count + 1 and @start(age_count + 1) <= rank_limit
  claim never panics
  claim @cohorts.size == age_count and @start(age_count) <= (old self).start(age_count + 1)
  claim every age in 0..oldest { @cohorts[age] == (old @cohorts)[age] }
  claim every lane in 0..width {
    @people(oldest, lane) == (old self).people(oldest, lane) + (old self).people(age_count, lane)
  }

  count = Int(@starts[age_count + 1] - @starts[oldest])
  spec both_cohorts = @cohorts[oldest] + @cohorts[age_count]
  @cohorts = proof_only(@cohorts[..oldest])
  @make_room(oldest, count)
  prove @room(oldest, count)[..count] == both_cohorts
  pass = start_sorting(edit @room(oldest, count)[..count])
  @add_cohort(oldest, count, pass)
}
