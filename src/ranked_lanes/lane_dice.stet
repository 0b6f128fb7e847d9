// Makes the plain run's draws a gang at a time, and compares them with their cutoffs. Most of a
// run's time is spent here, so dice.draw is taken apart to save instructions.
part proofs/lane_dice

import masks
import ../dice { Cutoff, Cutoffs, Key, Keys, certain, drawn, first_ticket, keys_after, ticket_of }
import ../odds { Fate }
import ../village { Age, max_people, women }
import ./lane_set {
  Gang, LaneCount, LaneSet, all_lanes, either, gang_count, gang_size, gangs_in, is_in, no_lanes,
  width, without,
}

// A number for each lane of a gang, and for each lane of every gang.
type GangRow = [u32; gang_size]
type GangRows = [GangRow; gang_count]

const zeros: GangRows = [[0; gang_size]; gang_count]

// The first people of each cohort have most of the draws. More tables would crowd the cache.
const prepared_people = 3

pub type LaneDice {
  low: GangRows = zeros,  // These are the halves of each lane's key.
  high: GangRows = zeros,
  prepared: [Prepared; prepared_people] = [Prepared { top: zeros, rest: zeros }; prepared_people],
  leaving: GangRows = zeros,  // Each lane's limit for leaving, which goes by its harvest.
  bad_harvest: LaneSet = no_lanes,
  leaving_cutoffs: (Cutoff, Cutoff) = (0, 0),  // What `leaving` was made from.
  sources: List<Keys>,
}

pub spec fn LaneDice.key(self, lane: Int) -> Key {
  require 0 <= lane < width

  Key {
    low: @low[lane / gang_size][lane % gang_size],
    high: @high[lane / gang_size][lane % gang_size],
  }
}

pub spec fn LaneDice.has_bad_harvest(self, lane: Int) -> Bool { is_in(lane, @bad_harvest) }

pub spec fn LaneDice.lanes(self) -> Int { @sources.size }

pub spec fn LaneDice.source(self, lane: Int) -> Keys {
  require 0 <= lane < @lanes()

  @sources[lane]
}

// What's worked out ahead agrees with this year's keys and harvests.
pub spec fn LaneDice.is_ready(self) -> Bool {
  opaque
  are_prepared(@prepared, @low, gang_count)
    and is_leaving(@leaving, @bad_harvest, @leaving_cutoffs, gang_count)
}

// The two differ at most in what they've worked out ahead.
pub spec fn LaneDice.is_like(self, other: LaneDice) -> Bool {
  identical(@low, other.low)
    and identical(@high, other.high)
    and identical(@bad_harvest, other.bad_harvest)
    and identical(@sources, other.sources)
}

// Starts the dice of `count` futures, from the one numbered `first`.
pub fn LaneDice.new(seed: Int, first: u32, count: LaneCount) -> LaneDice {
  claim never panics
  claim result.lanes() == count
    and every lane in 0..width { result.key(lane) == Key { low: 0, high: 0 } }
  claim every lane in 0..count {
    identical(result.source(lane), keys_after(seed, first + lane, 0))
  }

  LaneDice { sources: List.filled_by(count, lane => Keys.new(seed, first + lane)) }
}

pub simd fn LaneDice.next_year(edit self, bad_harvest: Cutoff) {
  proved require @lanes() <= width
  claim never panics
  claim @is_ready() and @lanes() == (old self).lanes()
  claim every lane in @lanes()..width { @key(lane) == (old self).key(lane) }
  claim every lane in 0..@lanes() {
    identical(@source(lane), (old self).source(lane).advanced().0)
      and @key(lane) == (old self).source(lane).advanced().1
  }

  claim every lane in 0..width {
    @has_bad_harvest(lane) == (drawn(@key(lane), ticket_of(:harvest, 0, 0)) < bad_harvest)
  }

  for lane, edit source in @sources {
    invariant every spare in @sources.size..width { @key(spare) == (old self).key(spare) }

    invariant every done in 0..lane {
      identical(@sources[done], (old @sources)[done].advanced().0)
        and @key(done) == (old @sources)[done].advanced().1
    }

    key = source.next_year()
    @low[lane / gang_size][lane % gang_size] = key.low
    @high[lane / gang_size][lane % gang_size] = key.high
  }

  ticket = first_ticket(:harvest, 0, 0)
  for gang in 0..gang_count {
    invariant every done in 0..gang {
      every lane in 0..gang_size {
        has_bit(@bad_harvest[done], lane)
          == (drawn(Key { low: @low[done][lane], high: @high[done][lane] }, ticket) < bad_harvest)
      }
    }

    @bad_harvest[gang] = masks.bitmask_x16(lane => {
      dice.draw(Key { low: @low[gang][lane], high: @high[gang][lane] }, ticket) < bad_harvest
    })

    for person in 0..prepared_people {
      invariant are_prepared(@prepared, @low, gang)
      invariant every done in 0..person { @prepared[done].is_for(gang, @low[gang], u32(done)) }

      @prepared[person].set(gang, @low[gang], u32(person))
    }
  }

  @find_leaving()
}

// For one person in each lane, the lanes whose draw is below each cutoff of the cohort's Fate. It
// may say anything of a lane that doesn't have that person.
pub data Throw { dies: LaneSet, leaves: LaneSet, returns: LaneSet }

pub const no_throw = Throw { dies: no_lanes, leaves: no_lanes, returns: no_lanes }

// The throw says what the plain draw does of a person at home, in each lane that has them.
pub spec fn LaneDice.decides_home(
  self,
  throw: Throw,
  lanes: LaneSet,
  ticket: Int,
  fate: Fate,
) -> Bool {
  every lane in 0..width {
    draw = drawn(@key(lane), ticket)
    leaves = if @has_bad_harvest(lane) { fate.leaves_in_bad_year } else { fate.leaves }
    if is_in(lane, lanes) {
      is_in(lane, throw.dies) == (draw < fate.dies) and is_in(lane, throw.leaves) == (draw < leaves)
    }
  }
}

// The same, of a mother or of a person who's away.
pub spec fn LaneDice.decides(
  self,
  throw: Throw,
  lanes: LaneSet,
  ticket: Int,
  first: Int,
  second: Int,
) -> Bool {
  every lane in 0..width {
    draw = drawn(@key(lane), ticket)
    if is_in(lane, lanes) {
      is_in(lane, throw.dies) == (draw < first) and is_in(lane, throw.returns) == (draw < second)
    }
  }
}

// No lane needs one throw for two people.
pub spec fn can_share(home: [LaneSet], away: [LaneSet], throws: Int) -> Bool {
  every person in max(throws - away.size, 0)..min(home.size, throws) {
    every lane in 0..width {
      not (is_in(lane, home[person]) and is_in(lane, away[throws - 1 - person]))
    }
  }
}

// Draws for all those of one sex and age, given their ranks. The throws are for those at home from
// the front, and for those away from the back. No lane may have more people than there are throws,
// so where the two overlap, a lane needs at most one of them, and one draw serves for both.
pub inline fn LaneDice.throw_fates(
  edit self,
  sex: Int,
  age: Age,
  fate: Fate,
  home: [LaneSet],
  away: [LaneSet],
  edit throws: [Throw],
) {
  require 0 <= sex < 2, max(home.size, away.size) <= throws.size <= home.size + away.size
  proved require @is_ready() and throws.size <= max_people and can_share(home, away, throws.size)
  claim never panics
  claim @is_ready() and @is_like(old self)
  claim every person, lanes in home {
    @decides_home(throws[person], lanes, ticket_of(:fate(:at_home), sex, age) + person, fate)
  }

  claim every person, lanes in away {
    @decides(
      throws[throws.size - 1 - person],
      lanes,
      ticket_of(:fate(:away), sex, age) + person,
      fate.dies,
      fate.returns,
    )
  }

  if @leaving_cutoffs != (fate.leaves, fate.leaves_in_bad_year) {
    @leaving_cutoffs = (fate.leaves, fate.leaves_in_bad_year)
    @find_leaving()
  }

  home_ticket = first_ticket(:fate(:at_home), sex, age)
  away_ticket = first_ticket(:fate(:away), sex, age)
  (dies, returns) = (limit_of(fate.dies), limit_of(fate.returns))
  at_home = Limits { dies, can_leave: true, returns: none }
  anywhere = Limits { dies, can_leave: true, returns }
  gone = Limits { dies, can_leave: false, returns }
  for person in 0..throws.size - away.size {
    invariant every done in 0..person {
      @has_thrown(throws[done], at_home, home[done], home_ticket + done)
    }

    @draw_for(home[person], home_ticket, person, at_home, edit throws[person])
  }

  for person in throws.size - away.size..home.size {
    invariant every done in throws.size - person..away.size {
      @has_thrown(throws[throws.size - 1 - done], gone, away[done], away_ticket + done)
    }

    other = throws.size - 1 - person
    tickets = (home_ticket + u32(person), away_ticket + u32(other))
    @draw_for_either(home[person], away[other], tickets, anywhere, edit throws[person])
  }

  for person in 0..throws.size - home.size {
    invariant every done in 0..home.size {
      @has_thrown(throws[done], at_home, home[done], home_ticket + done)
    }

    invariant every done in 0..away.size {
      if done < person or done >= throws.size - home.size {
        @has_thrown(throws[throws.size - 1 - done], gone, away[done], away_ticket + done)
      }
    }

    @draw_for(away[person], away_ticket, person, gone, edit throws[throws.size - 1 - person])
  }

  spec before = throws
  if max(max(fate.leaves, fate.leaves_in_bad_year), fate.returns) == certain {
    for edit throw in throws { @add_certainties(fate, edit throw) }
  }

  prove every person, lanes in home {
    @decides_home(throws[person], lanes, home_ticket + person, fate)
  } by {
    home_is_decided(self, before[person], throws[person], lanes, home_ticket + person, fate)
  }
}

fn LaneDice.add_certainties(self, fate: Fate, edit throw: Throw) {
  claim @has_certainties(old throw, throw, fate)

  if fate.dies == certain { throw.dies = all_lanes }
  if fate.returns == certain { throw.returns = all_lanes }
  if fate.leaves_in_bad_year == certain { throw.leaves = either(throw.leaves, @bad_harvest) }
  if fate.leaves == certain {
    throw.leaves = either(throw.leaves, without(all_lanes, @bad_harvest))
  }
}

// A mother has two cutoffs that all lanes share, as someone who's away does. So her throw uses the
// same two sets, for where she has a boy, and where any baby.
pub inline fn Throw.boy(self) -> LaneSet { @dies }
pub inline fn Throw.baby(self) -> LaneSet { @returns }

// Draws for one woman in each of the lanes.
pub inline fn LaneDice.throw_baby(
  self,
  age: Age,
  person: Size,
  cutoffs: Cutoffs,
  lanes: LaneSet,
  edit throw: Throw,
) {
  proved require @is_ready() and person <= max_people
  claim never panics
  claim @decides(
    throw,
    lanes,
    ticket_of(:baby(:at_home), women, age) + person,
    cutoffs.first,
    cutoffs.either,
  )

  limits = Limits {
    dies: limit_of(cutoffs.first),
    can_leave: false,
    returns: limit_of(cutoffs.either),
  }

  @draw_for(lanes, first_ticket(:baby(:at_home), women, age), person, limits, edit throw)
  if cutoffs.first == certain { throw.dies = all_lanes }
  if cutoffs.either == certain { throw.returns = all_lanes }
}

// The draws here keep the two low bits that dice.draw drops, so a cutoff is scaled to match. A
// certain one doesn't fit and becomes 0, so its outcome has to be filled in afterward.
inline fn limit_of(cutoff: Cutoff) -> u32 { cutoff % certain * 4 }

// Which sets of a Throw are wanted, and their limits. The one for leaving is each lane's own.
data Limits { dies: u32, can_leave: Bool, returns: u32? }

inline fn LaneDice.judge(self, gang: Gang, draws: GangRow, limits: Limits, edit throw: Throw) {
  claim every lane in 0..gang_size { @has_judged(throw, limits, gang, lane, draws[lane]) }
  claim every other in 0..gang_count {
    other == gang
      or (throw.dies[other] == (old throw).dies[other]
        and throw.leaves[other] == (old throw).leaves[other]
        and throw.returns[other] == (old throw).returns[other])
  }

  throw.dies[gang] = below(draws, [limits.dies; gang_size])
  if limits.can_leave { throw.leaves[gang] = below(draws, @leaving[gang]) }
  if limits.returns is some(limit) { throw.returns[gang] = below(draws, [limit; gang_size]) }
}

inline fn below(draws: GangRow, limits: GangRow) -> u16 {
  claim every lane in 0..gang_size { has_bit(result, lane) == (draws[lane] < limits[lane]) }

  masks.bitmask_x16(lane => draws[lane] < limits[lane])
}

inline fn LaneDice.find_leaving(edit self) {
  claim is_leaving(@leaving, @bad_harvest, @leaving_cutoffs, gang_count)
  claim identical(self, LaneDice { ..old self, leaving: @leaving })

  (usual, raised) = (limit_of(@leaving_cutoffs.0), limit_of(@leaving_cutoffs.1))
  for gang in 0..gang_count { @leaving[gang] = choose(@bad_harvest[gang], raised, usual) }
}

inline fn choose(lanes: u16, if_in: u32, if_not: u32) -> GangRow {
  claim every lane in 0..gang_size {
    result[lane] == if has_bit(lanes, lane) { if_in } else { if_not }
  }

  row_of(lane => if lanes & (u16(1) << lane) != 0 { if_in } else { if_not })
}

inline fn row_of(number: fn(masks.Lane16) -> u32) -> GangRow {
  claim every lane in 0..gang_size { result[lane] == number(lane) }

  var row = [u32(0); gang_size]
  for lane in 0..gang_size { row[lane] = number(lane) }
  row
}

// Makes one person's throw, for at least the gangs that have any of the lanes.
inline fn LaneDice.draw_for(
  self,
  lanes: LaneSet,
  cohort_ticket: u32,
  person: Size,
  limits: Limits,
  edit throw: Throw,
) {
  proved require @is_ready() and is_first_ticket(cohort_ticket) and person <= max_people
  claim never panics
  claim @has_thrown(throw, limits, lanes, cohort_ticket + person)

  gangs = gangs_in(lanes)
  if person < prepared_people and is_nearly_all(gangs) {
    prove every gang in 0..gang_count {
      every lane in 0..gang_size {
        @prepared[person].start(gang, cohort_ticket)[lane]
          == started(@low[gang][lane], offset_of(u32(cohort_ticket + person)))
      }
    } by {
      shortcut_starts_the_same(@low[gang][lane], cohort_ticket, u32(person))
    }

    @draw_all(gang => @prepared[person].start(gang, cohort_ticket), limits, edit throw)
  } else {
    offset = offset_of(cohort_ticket + u32(person))
    @draw_some(gangs, gang => start(@low[gang], [offset; gang_size]), limits, edit throw)
  }

  proof gangs_make_a_throw(self, throw, limits, lanes, u32(cohort_ticket + person))
}

// The same, for two people whom no lane has both of. The tickets are their own.
inline fn LaneDice.draw_for_either(
  self,
  first: LaneSet,
  second: LaneSet,
  tickets: (u32, u32),
  limits: Limits,
  edit throw: Throw,
) {
  proved require every lane in 0..width { not (is_in(lane, first) and is_in(lane, second)) }
  claim never panics
  claim @has_thrown(throw, limits, first, tickets.0)
    and @has_thrown(throw, limits, second, tickets.1)

  lanes = either(first, second)
  prove every gang in 0..gang_count {
    every bit in 0..gang_size {
      lane = gang * gang_size + bit
      is_in(lane, first) == has_bit(first[gang], bit)
        and is_in(lane, second) == has_bit(second[gang], bit)
        and is_in(lane, lanes) == has_bit(lanes[gang], bit)
    }
  }

  gangs = gangs_in(lanes)
  (one, other) = (offset_of(tickets.0), offset_of(tickets.1))
  if is_nearly_all(gangs) {
    @draw_all(gang => start(@low[gang], choose(second[gang], other, one)), limits, edit throw)
  } else {
    @draw_some(
      gangs,
      gang => start(@low[gang], choose(second[gang], other, one)),
      limits,
      edit throw,
    )
  }

  proof gangs_make_a_throw(self, throw, limits, first, tickets.0)
  proof gangs_make_a_throw(self, throw, limits, second, tickets.1)
}

// From here up, it's quicker to waste a few draws than to pick out the gangs.
inline fn is_nearly_all(gangs: u32) -> Bool { gangs.count_ones() >= 26 }

// A multiplication takes about as long as this many gangs' other work.
const lag = 4

// This loop is unrolled, and its three stages work on different gangs so that none of them waits.
inline fn LaneDice.draw_all(
  self,
  start_of: fn(Gang) -> GangRow,
  limits: Limits,
  edit throw: Throw,
) {
  claim every gang in 0..gang_count { @has_judged_gang(throw, limits, gang, start_of(gang)) }

  var rows = zeros
  for step in 0..gang_count + 2 * lag {
    invariant every gang in 0..min(step, gang_count) {
      every lane in 0..gang_size {
        row = stirred(start_of(gang)[lane])
        rows[gang][lane] == if gang < step - lag { finished(row, @high[gang][lane]) } else { row }
      }
    }

    invariant every gang in 0..step - 2 * lag {
      @has_judged_gang(throw, limits, gang, start_of(gang))
    }

    if step < gang_count { rows[step] = stir(start_of(step)) }
    if lag <= step < gang_count + lag {
      rows[step - lag] = finish(rows[step - lag], @high[step - lag])
    }

    if step >= 2 * lag {
      @judge(step - 2 * lag, rows[step - 2 * lag], limits, edit throw)
    }
  }
}

inline fn LaneDice.draw_some(
  self,
  gangs: u32,
  start_of: fn(Gang) -> GangRow,
  limits: Limits,
  edit throw: Throw,
) {
  claim every gang in 0..gang_count {
    if has_bit(gangs, gang) { @has_judged_gang(throw, limits, gang, start_of(gang)) }
  }

  var left = gangs
  while left != 0 {
    invariant every gang in 0..gang_count {
      if has_bit(gangs, gang) and not has_bit(left, gang) {
        @has_judged_gang(throw, limits, gang, start_of(gang))
      }
    }

    decreases left

    // Each pass takes just its own gang out of those that are left.
    prove every other in 0..gang_count {
      has_bit(left & (left - 1), other) == (has_bit(left, other) and other != left.trailing_zeros())
    }

    gang = Int(left.trailing_zeros())
    left &= left - 1
    @judge(gang, finish(stir(start_of(gang)), @high[gang]), limits, edit throw)
  }
}

// These four are the steps of dice.draw.
inline fn offset_of(ticket: u32) -> u32 { ticket *% 0x9e37_79b9 }

inline fn start(low: GangRow, offsets: GangRow) -> GangRow {
  claim every lane in 0..gang_size { result[lane] == started(low[lane], offsets[lane]) }

  row_of(lane => {
    sum = offsets[lane] +% low[lane]
    sum ^ (sum >> 16)
  })
}

inline fn stir(row: GangRow) -> GangRow {
  claim every lane in 0..gang_size { result[lane] == stirred(row[lane]) }

  row_of(lane => row[lane] *% 0x21f0_aaad)
}

inline fn finish(row: GangRow, high: GangRow) -> GangRow {
  claim every lane in 0..gang_size { result[lane] == finished(row[lane], high[lane]) }

  row_of(lane => (row[lane] ^ (row[lane] >> 15) ^ high[lane]) *% 0x735a_2d97)
}

// What `start` would work out again for person n of every cohort. A cohort's first ticket ends in
// 20 zeros, so it changes only the top 12 bits of the sum. Those are kept twice over, where the sum
// has them and where the shift puts them. That leaves an addition and one instruction of logic.
type Prepared { top: GangRows, rest: GangRows }

const top_bits: u32 = 0xfff0_0000

inline fn twice(top: u32) -> u32 { top | (top >> 16) }

inline fn Prepared.set(edit self, gang: Gang, low: GangRow, person: u32) {
  claim @is_for(gang, low, person)
  claim every other in 0..gang_count {
    other == gang or (@top[other] == (old @top)[other] and @rest[other] == (old @rest)[other])
  }

  sums = row_of(lane => offset_of(person) +% low[lane])
  @top[gang] = row_of(lane => twice(sums[lane] & top_bits))
  @rest[gang] = start(row_of(lane => sums[lane] & ~top_bits), [0; gang_size])
}

inline fn Prepared.start(self, gang: Gang, cohort_ticket: u32) -> GangRow {
  claim every lane in 0..gang_size {
    result[lane]
      == ((@top[gang][lane] +% twice(offset_of(cohort_ticket))) & twice(top_bits))
        ^ @rest[gang][lane]
  }

  offset = twice(offset_of(cohort_ticket))
  row_of(lane => ((@top[gang][lane] +% offset) & twice(top_bits)) ^ @rest[gang][lane])
}
