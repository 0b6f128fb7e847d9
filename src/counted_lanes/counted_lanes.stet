// The counted lanes follow up to 32 futures side by side, with a count for each cohort in each SIMD
// lane. Each gets the draws that the plain run gives it, so the two agree person for person. They
// take cohorts of any size, follow families and keep each future's history. The ranked lanes, in
// src/ranked_lanes/, are quicker where none of that is needed.
part mothers, proofs/counted_lanes

import ../dice { Cutoffs, Key, Keys, Place, certain, first_ticket, keys_after }
import ../history { Counts, Flows, History, Outgrown, Year }
import ../model { Measure, Turn, World, births_in, draws_below, draws_both }
import ../odds { Fate, Odds, chance_of_following, max_weight }
import ../plain
import ../village {
  Age, Ages, Chance, Cohorts, People, Village, age_count, all_ages, max_people, men, nobody, oldest,
  women,
}

// This is two vectors with AVX-512, and four with AVX2.
pub const row_size = 32

// A number for each lane.
type Row = [u32; row_size]

const zeros: Row = [0; row_size]

// The people of each lane, by sex and age.
type Rows = [[Row; age_count]; 2]

type Villagers { home: Rows, away: Rows }

// The two halves of each lane's key.
type KeyRows { low: Row, high: Row }

// A year's events in each lane.
type EventRows { bad_harvest: Row, births: Row, arrivals: Row, deaths: Row, departures: Row }

// Returns the histories of `count` futures, starting with the one numbered `first`.
pub fn follow(
  village: Village,
  odds: Odds,
  seed: Int,
  first: u32,
  count: u8,
  years: u16,
) -> List<History> {
  require count <= row_size, village.is_within_limit()
  spec world = World { village, odds, seed }
  claim same as follow_plainly
  claim never panics
  claim fails == world.any_outgrows(first, count, years)
  claim if succeeds { are_histories(result, world, first, count, years) }

  var villagers = Villagers { home: copies(village.home, count), away: copies(village.away, count) }
  var sources = List.filled_by(count, lane => Keys.new(seed, first + lane))
  census = Year { counts: Counts(village, village.home) }
  var records = List<List<Year>>.filled(count, [census])
  var keys = KeyRows { low: zeros, high: zeros }
  proof model.stays_deserted(odds)
  prove every lane in 0..count {
    turn = world.turn(first + lane, 0)
    turn.starts_with(village.home, village.away)
      and turn.is_within_limit()
      and world.has_year(first + lane, 0, census)
  } by {
    model.starts_at_census(world, first + lane)
    model.counts_match(world, first + lane, 0, village.home, village.away)
  }

  for last in 0..Int(years) {
    spec turns = world.turns(first, count, last, row_size)

    invariant villagers.holds(turns) and every turn in turns { turn.is_within_limit() }
    invariant every lane, source in sources {
      identical(source, keys_after(seed, first + lane, last))
    }

    invariant every lane in count..row_size { keys.low[lane] == 0 and keys.high[lane] == 0 }
    invariant every lane, record in records { is_record(record, world, first + lane, last) }

    for lane, edit source in sources {
      key = source.next_year()
      (keys.low[lane], keys.high[lane]) = (key.low, key.high)
    }

    prove every turn in turns { turn.is_small() } by { model.limit_bounds_all(turn) }
    events = villagers.live_year(odds, keys, proof_only(turns))
    next: ProofOnly<List<Turn>> = proof_only(world.turns(first, count, last + 1, row_size))
    prove every lane in 0..row_size { turns[lane].leads_to(next[lane]) } by {
      model.turns_follow(world, first + lane, last)
    }

    prove villagers.holds(next)
    prove every lane in 0..row_size {
      next[lane].total(:home) + next[lane].total(:away) <= 3 * max_people
    } by {
      model.at_most_doubles(turns[lane], next[lane])
    }

    population = total(villagers.home, all_ages, proof_only(:home), next)
    away = total(villagers.away, all_ages, proof_only(:away), next)
    schoolchildren = total(villagers.home, village.schoolchildren, proof_only(:home), next)
    workers = total(villagers.home, village.workers, proof_only(:home), next)
    elders = total(villagers.home, village.elders, proof_only(:home), next)
    for lane, edit record in records {
      invariant records.size == count and every each in 0..count {
        is_record(records[each], world, first + each, last + Int(each < lane))
      }

      prove population[lane] == next[lane].total(:home) and away[lane] == next[lane].total(:away)
      if population[lane] + away[lane] > max_people { fail Outgrown {} }
      year = Year {
        counts: Counts {
          population: population[lane],
          schoolchildren: schoolchildren[lane],
          workers: workers[lane],
          elders: elders[lane],
        },
        flows: events.flows(lane),
        had_bad_harvest: events.bad_harvest[lane] != 0,
      }

      prove world.has_year(first + lane, last + 1, year)
      record.push(year)
    }
  }

  var histories = List<History>()
  for lane, record in take records {
    invariant are_histories(histories, world, first, lane, years)

    histories.push(History { years: record, home_at_end: people_in(villagers.home, lane) })
  }

  prove every other: List<History> {
    if are_histories(other, world, first, count, years) { identical(histories, other) }
  } by {
    have_one_list(histories, other, world, first, count, years)
  }

  histories
}

pub fn follow_plainly(
  village: Village,
  odds: Odds,
  seed: Int,
  first: u32,
  count: u8,
  years: u16,
) -> List<History> {
  require count <= row_size, village.is_within_limit()
  spec world = World { village, odds, seed }
  claim never panics
  claim terminates
  claim fails == world.any_outgrows(first, count, years)
  claim if succeeds { are_histories(result, world, first, count, years) }

  var histories = List<History>()
  for lane in 0..Int(count) {
    histories.push(plain.follow(village, odds, seed, first + lane, years))
  }

  histories
}

pub spec fn are_histories(
  histories: [History],
  world: World,
  first: Int,
  count: Int,
  years: Int,
) -> Bool {
  histories.size == count
    and every lane, history in histories { world.has_history(first + lane, years, history) }
}

// The lanes past `count` are left empty, so they never add to the work.
fn copies(people: People, count: u8) -> Rows {
  require count <= row_size
  claim every sex in 0..2 {
    every age in 0..age_count {
      every lane in 0..row_size {
        result[sex][age][lane] == if lane < count { people[sex][age] } else { 0 }
      }
    }
  }

  [rows_of(people[women], count), rows_of(people[men], count)]
}

fn rows_of(cohorts: Cohorts, count: u8) -> [Row; age_count] {
  require count <= row_size
  claim every age in 0..age_count {
    every lane in 0..row_size {
      result[age][lane] == if lane < count { cohorts[age] } else { 0 }
    }
  }

  var rows = [zeros; age_count]
  for age in 0..age_count { rows[age] = row_of(cohorts[age], count) }
  rows
}

fn row_of(people: u32, count: u8) -> Row {
  require count <= row_size
  claim every lane in 0..row_size {
    result[lane] == if lane < count { people } else { 0 }
  }

  var row = zeros
  row[..count].fill(people)
  row
}

fn people_in(rows: Rows, lane: Int) -> People {
  require 0 <= lane < row_size
  claim every sex in 0..2 {
    every age in 0..age_count { result[sex][age] == rows[sex][age][lane] }
  }

  var people = [nobody; 2]
  for sex in [women, men] {
    for age in 0..age_count { people[sex][age] = rows[sex][age][lane] }
  }

  people
}

fn EventRows.flows(self, lane: Int) -> Flows {
  Flows {
    births: @births[lane],
    arrivals: @arrivals[lane],
    deaths: @deaths[lane],
    departures: @departures[lane],
  }
}

simd fn total(
  rows: Rows,
  ages: Ages,
  what: ProofOnly<Measure>,
  turns: ProofOnly<List<Turn>>,
) -> Row {
  proved require turns.size == row_size
    and every turn in turns { turn.total(what) <= u32.max_value() }
  proved require every sex in 0..2 {
    every age in 0..age_count {
      every lane, turn in turns { rows[sex][age][lane] == turn.measure(what, sex, age) }
    }
  }

  claim never panics
  claim every lane, turn in turns {
    result[lane]
      == turn.between(what, women, ages.first, ages.last + 1)
        + turn.between(what, men, ages.first, ages.last + 1)
  }

  var sum = zeros
  for sex in 0..2 {
    invariant every lane, turn in turns {
      sum[lane]
        == (if sex > women { turn.between(what, women, ages.first, ages.last + 1) } else { 0 })
          + if sex > men { turn.between(what, men, ages.first, ages.last + 1) } else { 0 }
    }

    spec before = sum
    for age in ages.first..ages.last + 1 {
      invariant every lane, turn in turns {
        sum[lane] == before[lane] + turn.between(what, sex, ages.first, age)
      }

      prove every lane, turn in turns { sum[lane] + rows[sex][age][lane] <= turn.total(what) } by {
        model.sums_grow(turn, what, sex, age + 1, age_count)
        model.sums_grow(turn, what, women, ages.last + 1, age_count)
      }

      add(edit sum, rows[sex][age])
    }
  }

  sum
}

simd fn Villagers.live_year(
  edit self,
  odds: Odds,
  keys: KeyRows,
  turns: ProofOnly<List<Turn>>,
) -> EventRows {
  proved require @holds(turns) and are_ready(turns, odds, keys)
  claim never panics
  claim every sex in 0..2 {
    every age in 0..age_count {
      has_next_cohort(@home[sex][age], @away[sex][age], turns, sex, age)
    }
  }

  claim result.are_counted(turns, 2, age_count)

  var events = EventRows {
    bad_harvest: zeros,
    births: zeros,
    arrivals: zeros,
    deaths: zeros,
    departures: zeros,
  }

  harvest_ticket = first_ticket(:harvest, 0, 0)
  for lane in 0..row_size {
    events.bad_harvest[lane] = if keys.draw(lane, harvest_ticket) < odds.bad_harvest {
      1
    } else {
      0
    }
  }

  here = have_babies(@home[women], :at_home, odds, keys, events.bad_harvest, turns)
  there = have_babies(@away[women], :away, odds, keys, events.bad_harvest, turns)
  leaving = chances_of_following(@home[women], :at_home, odds, keys, events.bad_harvest, turns)
  returning = chances_of_following(@away[women], :away, odds, keys, events.bad_harvest, turns)
  for sex in 0..2 {
    invariant events.are_counted(turns, sex, age_count)
    invariant every each in 0..2 {
      every age in 0..age_count {
        if each < sex {
          has_next_cohort(@home[each][age], @away[each][age], turns, each, age)
        } else {
          has_cohort(@home[each][age], @away[each][age], turns, each, age)
        }
      }
    }

    // Going from the oldest down, each cohort's next place has already been vacated.
    for age in reverse 0..age_count {
      invariant events.are_counted(turns, sex, age)

      // The younger cohorts haven't been touched, and the older ones are done.
      invariant every younger in 0..age {
        has_cohort(@home[sex][younger], @away[sex][younger], turns, sex, younger)
      }

      invariant every older in age + 1..age_count {
        has_next_cohort(@home[sex][older], @away[sex][older], turns, sex, older)
      }

      invariant if age < oldest { @home[sex][age] == zeros and @away[sex][age] == zeros }
      invariant if age == oldest {
        has_survivors(@home[sex][age], @away[sex][age], turns, sex, age)
      }

      // Without these copies, each store below would first copy all of the rows.
      var home = copy @home[sex][age], away = copy @away[sex][age]
      meet_fates(edit home, edit away, edit events, odds, leaving, returning, keys, sex, age, turns)
      @home[sex][age] = zeros
      @away[sex][age] = zeros
      next_age = min(age + 1, oldest)

      // Their new place is empty, unless it has those who were already the oldest.
      prove every lane, turn in turns {
        max(turn.measure(:home, sex, oldest), turn.measure(:away, sex, oldest)) <= max_people
          and max(@home[sex][next_age][lane], @away[sex][next_age][lane]) <= 2 * max_people
      }

      add(edit @home[sex][next_age], home)
      add(edit @away[sex][next_age], away)
    }

    @home[sex][0] = here[sex].joined_by(there[sex])
    @away[sex][0] = there[sex].joined_by(here[sex])
    add(edit events.births, here[sex].born)
    add(edit events.departures, here[sex].carried)
    add(edit events.arrivals, there[sex].carried)
  }

  events
}

// Decides who dies, leaves and returns among those of one sex and age.
inline fn meet_fates(
  edit home: Row,
  edit away: Row,
  edit events: EventRows,
  odds: Odds,
  leaving: [ChanceRow],
  returning: [ChanceRow],
  keys: KeyRows,
  sex: Int,
  age: Age,
  turns: ProofOnly<List<Turn>>,
) {
  require 0 <= sex < 2
  proved require are_ready(turns, odds, keys) and has_cohort(home, away, turns, sex, age)
  proved require events.are_counted(turns, sex, age + 1)
  proved require are_chances(leaving, turns, :at_home, odds.adult_age)
    and are_chances(returning, turns, :away, odds.adult_age)
  claim never panics
  claim has_survivors(home, away, turns, sex, age) and events.are_counted(turns, sex, age)
  claim every lane in 0..row_size {
    home[lane] <= 2 * max_people and away[lane] <= 2 * max_people
  }

  proof row_is_small(home, turns, :at_home, sex, age)
  proof row_is_small(away, turns, :away, sex, age)
  fate = odds.fates[sex][age]
  var leaves = moves_alone(fate, :at_home, events.bad_harvest)
  var returns = moves_alone(fate, :away, events.bad_harvest)
  if age < odds.adult_age {
    leaves = moves_with_mothers(fate, leaving[age], leaves)
    returns = moves_with_mothers(fate, returning[age], returns)
  }

  prove every lane, turn in turns {
    leaves[lane] == turn.moves(:at_home, sex, age) and returns[lane] == turn.moves(:away, sex, age)
  }

  (died, left) = split(home, fate.dies, leaves, keys, first_ticket(:fate(:at_home), sex, age))
  (died_away, returned) =
    split(away, fate.dies, returns, keys, first_ticket(:fate(:away), sex, age))
  prove every lane, turn in turns {
    died[lane] == turn.died(:at_home, sex, age)
      and left[lane] == turn.moved(:at_home, sex, age)
      and died_away[lane] == turn.died(:away, sex, age)
      and returned[lane] == turn.moved(:away, sex, age)
  }

  for lane in 0..row_size {
    home[lane] = home[lane] - died[lane] - left[lane] + returned[lane]
    away[lane] = away[lane] - died_away[lane] - returned[lane] + left[lane]
  }

  add(edit events.arrivals, returned)
  add(edit events.deaths, died)
  add(edit events.departures, left)
}

// Returns each lane's cutoff for dying or moving, by the file's own rates.
inline fn moves_alone(fate: Fate, place: Place, bad_harvest: Row) -> Row {
  claim never panics
  claim every lane in 0..row_size {
    result[lane] == fate.alone(place, bad_harvest[lane] != 0).either
  }

  if place is :away { return [fate.returns; row_size] }
  var cutoffs = zeros
  for lane in 0..row_size {
    cutoffs[lane] = if bad_harvest[lane] != 0 { fate.leaves_in_bad_year } else { fate.leaves }
  }

  cutoffs
}

// Draws once for each person in a cohort, and returns how many met each of the two outcomes. The
// lanes go on together until the largest cohort is done, and one that has run out of people gets a
// draw that's above every cutoff.
inline fn split(counts: Row, first: u32, either: Row, keys: KeyRows, ticket: u32) -> (Row, Row) {
  proved require ticket <= 1 << 31
  proved require every lane in 0..row_size {
    counts[lane] <= max_people and first <= either[lane] <= certain
  }

  claim never panics
  claim every lane in 0..row_size {
    result.0[lane] == draws_below(keys.at(lane), ticket, counts[lane], first)
      and result.0[lane] + result.1[lane]
        == draws_below(keys.at(lane), ticket, counts[lane], either[lane])
  }

  var firsts = zeros, eithers = zeros
  for person in 0..largest(counts) {
    invariant every lane in 0..row_size {
      firsts[lane] == draws_below(keys.at(lane), ticket, min(person, counts[lane]), first)
        and eithers[lane]
          == draws_below(keys.at(lane), ticket, min(person, counts[lane]), either[lane])
    }

    own_ticket = ticket + person
    for lane in 0..row_size {
      drawn = if person < counts[lane] { keys.draw(lane, own_ticket) } else { certain }
      firsts[lane] += if drawn < first { 1 } else { 0 }
      eithers[lane] += if drawn < either[lane] { 1 } else { 0 }
    }
  }

  var seconds = zeros
  for lane in 0..row_size { seconds[lane] = eithers[lane] - firsts[lane] }
  (firsts, seconds)
}

inline fn largest(counts: Row) -> u32 {
  proved require every lane in 0..row_size { counts[lane] <= max_people }
  claim never panics
  claim result <= max_people and every lane in 0..row_size { counts[lane] <= result }

  var most: u32 = 0
  for lane in 0..row_size {
    invariant most <= max_people and every done in 0..lane { counts[done] <= most }

    most = max(most, counts[lane])
  }

  most
}

inline fn KeyRows.draw(self, lane: Int, ticket: u32) -> u32 {
  require 0 <= lane < row_size
  claim result == dice.drawn(@at(lane), ticket)

  dice.draw(Key { low: @low[lane], high: @high[lane] }, ticket)
}

inline fn add(edit sum: Row, row: Row) {
  proved require every lane in 0..row_size { sum[lane] + row[lane] <= u32.max_value() }
  claim never panics
  claim every lane in 0..row_size { sum[lane] == (old sum)[lane] + row[lane] }

  for lane in 0..row_size { sum[lane] += row[lane] }
}

inline fn less(whole: Row, part: Row) -> Row {
  proved require every lane in 0..row_size { part[lane] <= whole[lane] }
  claim never panics
  claim every lane in 0..row_size { result[lane] == whole[lane] - part[lane] }

  var rest = zeros
  for lane in 0..row_size { rest[lane] = whole[lane] - part[lane] }
  rest
}
