// Follows a batch of futures side by side, one in each SIMD lane. Each gets the draws that the
// plain run gives it, so the two agree person for person. This takes cohorts of any size, and keeps
// each future's history. src/batch.stet is quicker where neither is needed.
import ./dice { Key, Keys, certain, first_ticket }
import ./history { Counts, Flows, History, Outgrown, Year }
import ./odds { Odds }
import ./plain
import ./village {
  Age, Ages, People, Village, age_count, all_ages, max_people, men, nobody, oldest, women,
}

// This is two vectors with AVX-512, and four with AVX2.
pub const width = 32

// A number for each lane.
type Row = [u32; width]

const zeros: Row = [0; width]

// The people of each lane, by sex and age.
type Rows = [[Row; age_count]; 2]

type Batch { home: Rows, away: Rows }

// The two halves of each lane's key.
type KeyRows { low: Row, high: Row }

// A year's events in each lane.
type Events { bad_harvest: Row, births: Row, arrivals: Row, deaths: Row, departures: Row }

// Returns the histories of `count` futures, starting with the one numbered `first`.
pub fn follow(
  village: Village,
  odds: Odds,
  seed: Int,
  first: u32,
  count: u8,
  years: u16,
) -> List<History> {
  require count <= width, village.is_within_limit()
  tested claim same as follow_plainly

  var batch = Batch { home: copies(village.home, count), away: copies(village.away, count) }
  var sources = List.filled_by(count, lane => Keys.new(seed, first + lane))
  census = Year { counts: Counts(village, village.home) }
  var records = List<List<Year>>.filled(count, [census])
  var keys = KeyRows { low: zeros, high: zeros }
  for last in 0..years {
    for lane, edit source in sources {
      key = source.next_year()
      (keys.low[lane], keys.high[lane]) = (key.low, key.high)
    }

    events = batch.live_year(odds, keys)
    (population, away) = (total(batch.home, all_ages), total(batch.away, all_ages))
    schoolchildren = total(batch.home, village.schoolchildren)
    (workers, elders) = (total(batch.home, village.workers), total(batch.home, village.elders))
    for lane, edit record in records {
      if population[lane] + away[lane] > max_people { fail Outgrown {} }
      year = Year {
        counts: Counts {
          population: population[lane],
          schoolchildren: schoolchildren[lane],
          workers: workers[lane],
          elders: elders[lane],
        },
        flows: events.flows(lane),
        had_bad_harvest: events.bad_harvest[lane] != 0,
      }

      // The population was counted afresh, and the flows as they happened.
      if not year.follows_from(record[last]) { panic("someone appeared or vanished in a lane") }
      record.push(year)
    }
  }

  var histories = List<History>()
  for lane, record in take records {
    histories.push(History { years: record, home_at_end: people_in(batch.home, lane) })
  }

  histories
}

pub fn follow_plainly(
  village: Village,
  odds: Odds,
  seed: Int,
  first: u32,
  count: u8,
  years: u16,
) -> List<History> {
  require count <= width, village.is_within_limit()

  var histories = List<History>()
  for lane in 0..Int(count) {
    histories.push(plain.follow(village, odds, seed, first + lane, years))
  }

  histories
}

// The lanes past `count` are left empty, so they never add to the work.
fn copies(people: People, count: u8) -> Rows {
  var rows = [[zeros; age_count]; 2]
  for sex in [women, men] {
    for age in 0..age_count { rows[sex][age][..count].fill(people[sex][age]) }
  }

  rows
}

fn people_in(rows: Rows, lane: Int) -> People {
  var people = [nobody; 2]
  for sex in [women, men] {
    for age in 0..age_count { people[sex][age] = rows[sex][age][lane] }
  }

  people
}

fn Events.flows(self, lane: Int) -> Flows {
  Flows {
    births: @births[lane],
    arrivals: @arrivals[lane],
    deaths: @deaths[lane],
    departures: @departures[lane],
  }
}

simd fn total(rows: Rows, ages: Ages) -> Row {
  var sum = zeros
  for sex in 0..2 {
    for age in ages.first..=ages.last { add(edit sum, rows[sex][age]) }
  }

  sum
}

simd fn Batch.live_year(edit self, odds: Odds, keys: KeyRows) -> Events {
  var events = Events {
    bad_harvest: zeros,
    births: zeros,
    arrivals: zeros,
    deaths: zeros,
    departures: zeros,
  }

  harvest_ticket = first_ticket(:harvest, 0, 0)
  for lane in 0..width {
    events.bad_harvest[lane] = if keys.draw(lane, harvest_ticket) < odds.bad_harvest {
      1
    } else {
      0
    }
  }

  var babies = [zeros; 2]
  for age in 0..age_count {
    cutoffs = odds.babies[age]
    if cutoffs.either == 0 { continue }
    (sons, daughters) = split(
      @home[women][age],
      cutoffs.first,
      [cutoffs.either; width],
      keys,
      first_ticket(:baby, women, age),
    )
    add(edit babies[men], sons)
    add(edit babies[women], daughters)
  }

  for sex in 0..2 {
    // Going from the oldest down, each cohort's next place has already been vacated.
    for age in reverse 0..age_count {
      // Without these copies, each store below would first copy the whole batch.
      var home = copy @home[sex][age], away = copy @away[sex][age]
      meet_fates(edit home, edit away, edit events, odds, keys, sex, age)
      @home[sex][age] = zeros
      @away[sex][age] = zeros
      next_age = min(age + 1, oldest)
      add(edit @home[sex][next_age], home)
      add(edit @away[sex][next_age], away)
    }

    @home[sex][0] = babies[sex]
    add(edit events.births, babies[sex])
  }

  events
}

// Decides who dies, leaves and returns among those of one sex and age.
inline fn meet_fates(
  edit home: Row,
  edit away: Row,
  edit events: Events,
  odds: Odds,
  keys: KeyRows,
  sex: Int,
  age: Age,
) {
  require 0 <= sex < 2

  fate = odds.fates[sex][age]
  var dies_or_leaves = zeros
  for lane in 0..width {
    dies_or_leaves[lane] = if events.bad_harvest[lane] != 0 {
      fate.leaves_in_bad_year
    } else {
      fate.leaves
    }
  }

  (died, left) = split(home, fate.dies, dies_or_leaves, keys, first_ticket(:fate_at_home, sex, age))
  (died_away, returned) =
    split(away, fate.dies, [fate.returns; width], keys, first_ticket(:fate_away, sex, age))
  for lane in 0..width {
    home[lane] = home[lane] - died[lane] - left[lane] + returned[lane]
    away[lane] = away[lane] - died_away[lane] - returned[lane] + left[lane]
  }

  add(edit events.arrivals, returned)
  add(edit events.deaths, died)
  add(edit events.departures, left)
}

// Draws once for each person in a cohort, and returns how many met each of the two outcomes. The
// lanes go on together until the largest cohort is done, and one that has run out of people gets a
// draw that's above every cutoff.
inline fn split(counts: Row, first: u32, either: Row, keys: KeyRows, ticket: u32) -> (Row, Row) {
  var largest: u32 = 0
  for lane in 0..width { largest = max(largest, counts[lane]) }

  var firsts = zeros, eithers = zeros
  for person in 0..largest {
    own_ticket = ticket + person
    for lane in 0..width {
      drawn = if person < counts[lane] { keys.draw(lane, own_ticket) } else { certain }
      firsts[lane] += if drawn < first { 1 } else { 0 }
      eithers[lane] += if drawn < either[lane] { 1 } else { 0 }
    }
  }

  var seconds = zeros
  for lane in 0..width { seconds[lane] = eithers[lane] - firsts[lane] }
  (firsts, seconds)
}

inline fn KeyRows.draw(self, lane: Int, ticket: u32) -> u32 {
  require 0 <= lane < width

  dice.draw(Key { low: @low[lane], high: @high[lane] }, ticket)
}

inline fn add(edit sum: Row, row: Row) {
  for lane in 0..width { sum[lane] += row[lane] }
}
