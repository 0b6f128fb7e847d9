// Makes the plain run's draws a gang at a time, and compares them with their cutoffs. Most of a
// run's time is spent here, so dice.draw is taken apart to save instructions.
import masks
import ./dice { Cutoff, Cutoffs, Key, Keys, certain, first_ticket }
import ./lane_set {
  Gang, LaneCount, LaneSet, all_lanes, either, gang_count, gang_size, gangs_in, no_lanes, without,
}
import ./odds { Fate }
import ./village { Age, women }

// A number for each lane of a gang, and for each lane of every gang.
type Row = [u32; gang_size]
type Rows = [Row; gang_count]

const zeros: Rows = [[0; gang_size]; gang_count]

// The first people of each cohort have most of the draws. More tables would crowd the cache.
const prepared_people = 3

pub type LaneDice {
  low: Rows = zeros,  // These are the halves of each lane's key.
  high: Rows = zeros,
  prepared: [Prepared; prepared_people] = [Prepared { top: zeros, rest: zeros }; prepared_people],
  leaving: Rows = zeros,  // Each lane's limit for leaving, which goes by its harvest.
  bad_harvest: LaneSet = no_lanes,
  leaving_cutoffs: (Cutoff, Cutoff) = (0, 0),  // What `leaving` was made from.
  sources: List<Keys>,
}

// Starts the dice of `count` futures, from the one numbered `first`.
pub fn LaneDice.new(seed: Int, first: u32, count: LaneCount) -> LaneDice {
  LaneDice { sources: List.filled_by(count, lane => Keys.new(seed, first + lane)) }
}

pub simd fn LaneDice.next_year(edit self, bad_harvest: Cutoff) {
  for lane, edit source in @sources {
    key = source.next_year()
    @low[lane / gang_size][lane % gang_size] = key.low
    @high[lane / gang_size][lane % gang_size] = key.high
  }

  ticket = first_ticket(:harvest, 0, 0)
  for gang in 0..gang_count {
    @bad_harvest[gang] = masks.bitmask_x16(lane => {
      dice.draw(Key { low: @low[gang][lane], high: @high[gang][lane] }, ticket) < bad_harvest
    })

    for person in 0..prepared_people { @prepared[person].set(gang, @low[gang], u32(person)) }
  }

  @find_leaving()
}

// For one person in each lane, the lanes whose draw is below each cutoff of the cohort's Fate. It
// may say anything of a lane that doesn't have that person.
pub data Throw { dies: LaneSet, leaves: LaneSet, returns: LaneSet }

pub const no_throw = Throw { dies: no_lanes, leaves: no_lanes, returns: no_lanes }

// Draws for all those of one sex and age, given their ranks. The throws are for those at home from
// the front, and for those away from the back. No lane may have more people than there are throws,
// so where the two overlap, a lane needs at most one of them, and one draw serves for both.
pub inline fn LaneDice.throw_fates(
  edit self,
  sex: Int,
  age: Age,
  fate: Fate,
  home: [LaneSet],
  away: [LaneSet],
  edit throws: [Throw],
) {
  require 0 <= sex < 2, max(home.size, away.size) <= throws.size <= home.size + away.size

  if @leaving_cutoffs != (fate.leaves, fate.leaves_in_bad_year) {
    @leaving_cutoffs = (fate.leaves, fate.leaves_in_bad_year)
    @find_leaving()
  }

  home_ticket = first_ticket(:fate_at_home, sex, age)
  away_ticket = first_ticket(:fate_away, sex, age)
  (dies, returns) = (limit_of(fate.dies), limit_of(fate.returns))
  at_home = Limits { dies, can_leave: true, returns: none }
  anywhere = Limits { dies, can_leave: true, returns }
  gone = Limits { dies, can_leave: false, returns }
  for person in 0..throws.size - away.size {
    @draw_for(home[person], home_ticket, person, at_home, edit throws[person])
  }

  for person in throws.size - away.size..home.size {
    other = throws.size - 1 - person
    tickets = (home_ticket + u32(person), away_ticket + u32(other))
    @draw_for_either(home[person], away[other], tickets, anywhere, edit throws[person])
  }

  for person in 0..throws.size - home.size {
    @draw_for(away[person], away_ticket, person, gone, edit throws[throws.size - 1 - person])
  }

  if max(max(fate.leaves, fate.leaves_in_bad_year), fate.returns) == certain {
    for edit throw in throws { @add_certainties(fate, edit throw) }
  }
}

fn LaneDice.add_certainties(self, fate: Fate, edit throw: Throw) {
  if fate.dies == certain { throw.dies = all_lanes }
  if fate.returns == certain { throw.returns = all_lanes }
  if fate.leaves_in_bad_year == certain { throw.leaves = either(throw.leaves, @bad_harvest) }
  if fate.leaves == certain {
    throw.leaves = either(throw.leaves, without(all_lanes, @bad_harvest))
  }
}

// A mother has two cutoffs that all lanes share, as someone who's away does. So her throw uses the
// same two sets, for where she has a boy, and where any baby.
pub inline fn Throw.boy(self) -> LaneSet { @dies }
pub inline fn Throw.baby(self) -> LaneSet { @returns }

// Draws for one woman in each of the lanes.
pub inline fn LaneDice.throw_baby(
  self,
  age: Age,
  person: Size,
  cutoffs: Cutoffs,
  lanes: LaneSet,
  edit throw: Throw,
) {
  limits = Limits {
    dies: limit_of(cutoffs.first),
    can_leave: false,
    returns: limit_of(cutoffs.either),
  }

  @draw_for(lanes, first_ticket(:baby, women, age), person, limits, edit throw)
  if cutoffs.first == certain { throw.dies = all_lanes }
  if cutoffs.either == certain { throw.returns = all_lanes }
}

// The draws here keep the two low bits that dice.draw drops, so a cutoff is scaled to match. A
// certain one doesn't fit and becomes 0, so its outcome has to be filled in afterward.
inline fn limit_of(cutoff: Cutoff) -> u32 { cutoff % certain * 4 }

// Which sets of a Throw are wanted, and their limits. The one for leaving is each lane's own.
data Limits { dies: u32, can_leave: Bool, returns: u32? }

inline fn LaneDice.judge(self, gang: Gang, draws: Row, limits: Limits, edit throw: Throw) {
  throw.dies[gang] = below(draws, [limits.dies; gang_size])
  if limits.can_leave { throw.leaves[gang] = below(draws, @leaving[gang]) }
  if limits.returns is some(limit) { throw.returns[gang] = below(draws, [limit; gang_size]) }
}

inline fn below(drawn: Row, limits: Row) -> u16 {
  masks.bitmask_x16(lane => drawn[lane] < limits[lane])
}

inline fn LaneDice.find_leaving(edit self) {
  (usual, raised) = (limit_of(@leaving_cutoffs.0), limit_of(@leaving_cutoffs.1))
  for gang in 0..gang_count { @leaving[gang] = choose(@bad_harvest[gang], raised, usual) }
}

inline fn choose(lanes: u16, if_in: u32, if_not: u32) -> Row {
  row_of(lane => if lanes & (u16(1) << lane) != 0 { if_in } else { if_not })
}

inline fn row_of(number: fn(masks.Lane16) -> u32) -> Row {
  var row = [u32(0); gang_size]
  for lane in 0..gang_size { row[lane] = number(lane) }
  row
}

// Makes one person's throw, for at least the gangs that have any of the lanes.
inline fn LaneDice.draw_for(
  self,
  lanes: LaneSet,
  cohort_ticket: u32,
  person: Size,
  limits: Limits,
  edit throw: Throw,
) {
  gangs = gangs_in(lanes)
  if person < prepared_people and is_nearly_all(gangs) {
    @draw_all(gang => @prepared[person].start(gang, cohort_ticket), limits, edit throw)
  } else {
    offset = offset_of(cohort_ticket + u32(person))
    @draw_some(gangs, gang => start(@low[gang], [offset; gang_size]), limits, edit throw)
  }
}

// The same, for two people whom no lane has both of. The tickets are their own.
inline fn LaneDice.draw_for_either(
  self,
  first: LaneSet,
  second: LaneSet,
  tickets: (u32, u32),
  limits: Limits,
  edit throw: Throw,
) {
  gangs = gangs_in(either(first, second))
  (one, other) = (offset_of(tickets.0), offset_of(tickets.1))
  if is_nearly_all(gangs) {
    @draw_all(gang => start(@low[gang], choose(second[gang], other, one)), limits, edit throw)
  } else {
    @draw_some(
      gangs,
      gang => start(@low[gang], choose(second[gang], other, one)),
      limits,
      edit throw,
    )
  }
}

// From here up, it's quicker to waste a few draws than to pick out the gangs.
inline fn is_nearly_all(gangs: u32) -> Bool { gangs.count_ones() >= 26 }

// A multiplication takes about as long as this many gangs' other work.
const lag = 4

// This loop is unrolled, and its three stages work on different gangs so that none of them waits.
inline fn LaneDice.draw_all(self, start_of: fn(Gang) -> Row, limits: Limits, edit throw: Throw) {
  var rows = zeros
  for step in 0..gang_count + 2 * lag {
    if step < gang_count { rows[step] = stir(start_of(step)) }
    if lag <= step < gang_count + lag {
      rows[step - lag] = finish(rows[step - lag], @high[step - lag])
    }

    if step >= 2 * lag {
      @judge(step - 2 * lag, rows[step - 2 * lag], limits, edit throw)
    }
  }
}

inline fn LaneDice.draw_some(
  self,
  gangs: u32,
  start_of: fn(Gang) -> Row,
  limits: Limits,
  edit throw: Throw,
) {
  var left = gangs
  while left != 0 {
    gang = Int(left.trailing_zeros())
    left &= left - 1
    @judge(gang, finish(stir(start_of(gang)), @high[gang]), limits, edit throw)
  }
}

// These four are the steps of dice.draw.
inline fn offset_of(ticket: u32) -> u32 { ticket *% 0x9e37_79b9 }

inline fn start(low: Row, offsets: Row) -> Row {
  row_of(lane => {
    sum = offsets[lane] +% low[lane]
    sum ^ (sum >> 16)
  })
}

inline fn stir(row: Row) -> Row { row_of(lane => row[lane] *% 0x21f0_aaad) }

inline fn finish(row: Row, high: Row) -> Row {
  row_of(lane => (row[lane] ^ (row[lane] >> 15) ^ high[lane]) *% 0x735a_2d97)
}

// What `start` would work out again for person n of every cohort. A cohort's first ticket ends in
// 20 zeros, so it changes only the top 12 bits of the sum. Those are kept twice over, where the sum
// has them and where the shift puts them. That leaves an addition and one instruction of logic.
type Prepared { top: Rows, rest: Rows }

const top_bits: u32 = 0xfff0_0000

inline fn twice(top: u32) -> u32 { top | (top >> 16) }

inline fn Prepared.set(edit self, gang: Gang, low: Row, person: u32) {
  sums = row_of(lane => offset_of(person) +% low[lane])
  @top[gang] = row_of(lane => twice(sums[lane] & top_bits))
  @rest[gang] = start(row_of(lane => sums[lane] & ~top_bits), [0; gang_size])
}

inline fn Prepared.start(self, gang: Gang, cohort_ticket: u32) -> Row {
  offset = twice(offset_of(cohort_ticket))
  row_of(lane => ((@top[gang][lane] +% offset) & twice(top_bits)) ^ @rest[gang][lane])
}
