// The plain run, which follows one future a person at a time.
import ./dice { Cutoffs, Key, Keys, Place, first_ticket, keys_after }
import ./history { Counts, Flows, History, Outgrown, Year }
import ./model { Turn, World, births_in, draws_below, draws_both }
import ./odds { Fate, Odds, chance_of_following }
import ./village {
  Age, Chance, Cohorts, People, Village, age_count, headcount, max_people, men, nobody, oldest,
  women,
}

pub fn follow(village: Village, odds: Odds, seed: Int, future: Int, years: u16) -> History {
  require village.is_within_limit()
  spec world = World { village, odds, seed }
  claim never panics
  claim fails == world.outgrows(future, years)
  claim if succeeds { world.has_history(future, years, result) }
  claim if succeeds {
    result.years.size == years + 1
      and result.years[0].counts.population == headcount(village.home)
      and result.years[years].counts.population == headcount(result.home_at_end)
  }

  claim if succeeds {
    every at, year in result.years {
      at == 0
        or year.counts.population
          == result.years[at - 1].counts.population
            + year.flows.births
            + year.flows.arrivals
            - year.flows.deaths
            - year.flows.departures
    }
  }

  var keys = Keys.new(seed, future), home = village.home, away = village.away
  proof model.starts_at_census(world, future)
  proof model.counts_match(world, future, 0, home, away)
  var record: List<Year> = [Year { counts: Counts(village, home) }]
  for done in 0..Int(years) {
    spec turn = world.turn(future, done)

    invariant identical(keys, keys_after(seed, future, done)) and turn.starts_with(home, away)
    invariant record.size == done + 1 and not world.outgrows(future, done)
    invariant every at, year in record { world.has_year(future, at, year) }

    proof model.limit_bounds_all(turn)
    key = keys.next_year()
    had_bad_harvest = dice.draw(key, first_ticket(:harvest, 0, 0)) < odds.bad_harvest
    flows = live_year(edit home, edit away, odds, key, had_bad_harvest, proof_only(turn))
    proof model.turns_follow(world, future, done)
    proof model.counts_match(world, future, done + 1, home, away)
    if headcount(home) + headcount(away) > max_people { fail Outgrown {} }
    record.push(Year { counts: Counts(village, home), flows, had_bad_harvest })
  }

  History { years: record, home_at_end: home }
}

// Every draw is for someone as they were at the start of the year, so the year's babies meet their
// first risks in the next.
fn live_year(
  edit home: People,
  edit away: People,
  odds: Odds,
  key: Key,
  had_bad_harvest: Bool,
  turn: ProofOnly<Turn>,
) -> Flows {
  proved require turn.starts_with(home, away) and turn.odds == odds and turn.key == key
  proved require had_bad_harvest == turn.has_bad_harvest() and turn.is_small()
  claim never panics
  claim turn.has_flows(result)
  claim turn.ends_with(women, home[women], away[women])
    and turn.ends_with(men, home[men], away[men])
  claim headcount(home)
    == headcount(old home) + result.births + result.arrivals - result.deaths - result.departures

  here = Mothers(home[women], :at_home, odds, key, had_bad_harvest, turn)
  there = Mothers(away[women], :away, odds, key, had_bad_harvest, turn)
  female = grow_older(
    edit home[women],
    edit away[women],
    women,
    here,
    there,
    odds,
    key,
    had_bad_harvest,
    turn,
  )
  male =
    grow_older(edit home[men], edit away[men], men, here, there, odds, key, had_bad_harvest, turn)
  Flows {
    births: female.births + male.births,
    arrivals: female.arrivals + male.arrivals,
    deaths: female.deaths + male.deaths,
    departures: female.departures + male.departures,
  }
}

// What one place's women do in a year. A child's chance of moving is listed by its age.
data Mothers { babies: [Babies; 2], chances: List<Chance?> }

spec fn Mothers.are_of(self, turn: Turn, place: Place) -> Bool {
  (every sex in 0..2 { @babies[sex].are_of(turn, place, sex, age_count) })
    and are_chances(@chances, turn, place, turn.odds.adult_age)
}

spec fn are_chances(chances: [Chance?], turn: Turn, place: Place, end: Int) -> Bool {
  chances.size == end and every age, chance in chances { turn.gives(place, age, chance) }
}

fn Mothers.new(
  cohorts: Cohorts,
  place: Place,
  odds: Odds,
  key: Key,
  had_bad_harvest: Bool,
  turn: ProofOnly<Turn>,
) -> Mothers {
  proved require turn.odds == odds and turn.key == key and turn.is_small()
  proved require had_bad_harvest == turn.has_bad_harvest()
  proved require every age in 0..age_count { cohorts[age] == turn.living(place, women, age) }
  claim never panics
  claim result.are_of(turn, place)

  babies = have_babies(cohorts, place, odds, key, had_bad_harvest, turn)
  if not odds.has_families() { return Mothers { babies, chances: [] } }

  var surviving = nobody, moving = nobody
  for age in 0..age_count {
    invariant every done in 0..age {
      surviving[done] == turn.women_surviving(place, done)
        and moving[done] == turn.women_moving(place, done)
    }

    proof model.cohorts_are_small(turn, place, women, age)
    fate = odds.fates[women][age].alone(place, had_bad_harvest)
    (died, moved) = split(cohorts[age], fate, key, first_ticket(:fate(place), women, age))
    surviving[age] = remaining(cohorts[age], died, 0)
    moving[age] = moved
  }

  var chances = List<Chance?>()
  for child in 0..odds.adult_age {
    invariant are_chances(chances, turn, place, child)

    var all_weight = 0, moving_weight = 0
    for woman in 0..age_count {
      invariant all_weight == turn.mothers(place, child, woman).all
        and moving_weight == turn.mothers(place, child, woman).moving

      proof model.mothers_are_light(turn, place, child, woman + 1)
      if woman <= child { continue }
      weight = Int(odds.weights[woman - child - 1])
      all_weight += weight * surviving[woman]
      moving_weight += weight * moving[woman]
    }

    proof model.mothers_are_light(turn, place, child, age_count)
    chances.push(chance_of_following(moving_weight, all_weight))
  }

  Mothers { babies, chances }
}

// Returns the cutoffs for those of this age. An adult, or a child with no possible mother, is
// alone.
fn Mothers.cutoffs(self, age: Age, fate: Fate, alone: Cutoffs) -> Cutoffs {
  if age < @chances.size and @chances[age] is some(chance) {
    fate.with_mothers(chance)
  } else {
    alone
  }
}

// The babies of one sex who are born in one place, and how many of them move with their mothers.
data Babies { born: u32 = 0, carried: u32 = 0 }

spec fn Babies.are_of(self, turn: Turn, place: Place, sex: Int, end: Int) -> Bool {
  @born == turn.under(births_in(place), sex, end)
    and @carried == turn.under(:carried(place), sex, end)
    and @carried <= @born
}

// Returns the girls and the boys.
fn have_babies(
  mothers: Cohorts,
  place: Place,
  odds: Odds,
  key: Key,
  had_bad_harvest: Bool,
  turn: ProofOnly<Turn>,
) -> [Babies; 2] {
  proved require turn.odds == odds and turn.key == key and turn.is_small()
  proved require had_bad_harvest == turn.has_bad_harvest()
  proved require every age in 0..age_count { mothers[age] == turn.living(place, women, age) }
  claim never panics
  claim every sex in 0..2 { result[sex].are_of(turn, place, sex, age_count) }

  var babies = [Babies {}; 2]
  if not odds.has_births(place) { return babies }
  for age in 0..age_count {
    invariant every sex in 0..2 { babies[sex].are_of(turn, place, sex, age) }

    proof model.cohorts_are_small(turn, place, women, age)
    ticket = first_ticket(:baby(place), women, age)
    (sons, daughters) = split(mothers[age], odds.babies[age], key, ticket)
    babies[men].born += sons
    babies[women].born += daughters
    if not odds.has_families() { continue }

    fate = odds.fates[women][age].alone(place, had_bad_harvest)
    fate_ticket = first_ticket(:fate(place), women, age)
    (carried_sons, carried_daughters) =
      split_movers(mothers[age], odds.babies[age], key, ticket, fate, fate_ticket)
    babies[men].carried += carried_sons
    babies[women].carried += carried_daughters
  }

  babies
}

// Takes one sex through a year, given what the mothers do here, at home, and there, away.
fn grow_older(
  edit home: Cohorts,
  edit away: Cohorts,
  sex: Int,
  here: Mothers,
  there: Mothers,
  odds: Odds,
  key: Key,
  had_bad_harvest: Bool,
  turn: ProofOnly<Turn>,
) -> Flows {
  proved require 0 <= sex < 2 and turn.odds == odds and turn.key == key
  proved require had_bad_harvest == turn.has_bad_harvest()
  proved require here.are_of(turn, :at_home) and there.are_of(turn, :away)
  proved require every age in 0..age_count {
    home[age] == turn.home(sex, age) and away[age] == turn.away(sex, age)
  }

  proved require turn.is_small()
  claim never panics
  claim turn.ends_with(sex, home, away) and result.births == here.babies[sex].born
  claim result.arrivals == turn.under(:returned, sex, age_count) + there.babies[sex].carried
  claim result.deaths == turn.under(:died, sex, age_count)
  claim result.departures == turn.under(:left, sex, age_count) + here.babies[sex].carried
  claim home.sum()
    == (old home).sum() + result.births + result.arrivals - result.deaths - result.departures

  (ours, theirs) = (here.babies[sex], there.babies[sex])
  var flows = Flows { births: ours.born, arrivals: theirs.carried, departures: ours.carried }
  var next_home = nobody, next_away = nobody
  next_home[0] = remaining(ours.born, 0, ours.carried) + theirs.carried
  next_away[0] = remaining(theirs.born, 0, theirs.carried) + ours.carried
  for age in 0..age_count {
    invariant next_home.sum()
      == home[..age].sum() + flows.births + flows.arrivals - flows.deaths - flows.departures
    invariant every next in 0..age_count {
      if next == oldest and age == oldest {
        next_home[next] == turn.living_after(:at_home, sex, next - 1)
          and next_away[next] == turn.living_after(:away, sex, next - 1)
      } else if next <= age {
        next_home[next] == turn.next_cohort(:at_home, sex, next)
          and next_away[next] == turn.next_cohort(:away, sex, next)
      } else {
        next_home[next] == 0 and next_away[next] == 0
      }
    }

    proof model.cohorts_are_small(turn, :at_home, sex, age)
    proof model.cohorts_are_small(turn, :away, sex, age)
    fate = odds.fates[sex][age]
    leaving = here.cutoffs(age, fate, fate.alone(:at_home, had_bad_harvest))
    returning = there.cutoffs(age, fate, fate.alone(:away, had_bad_harvest))
    (died, left) = split(home[age], leaving, key, first_ticket(:fate(:at_home), sex, age))
    (died_away, returned) = split(away[age], returning, key, first_ticket(:fate(:away), sex, age))
    prove died == turn.died(:at_home, sex, age) and left == turn.moved(:at_home, sex, age)
    prove died_away == turn.died(:away, sex, age) and returned == turn.moved(:away, sex, age)

    next_age = min(age + 1, oldest)
    next_home[next_age] += remaining(home[age], died, left) + returned
    next_away[next_age] += remaining(away[age], died_away, returned) + left
    flows.arrivals += returned
    flows.deaths += died
    flows.departures += left
  }

  (home, away) = (next_home, next_away)
  flows
}

// Every subtraction from a cohort is made here, so none can go negative.
fn remaining(count: u32, died: u32, moved: u32) -> u32 {
  proved require died + moved <= count

  count - died - moved
}

// Draws once for each person in a cohort, and returns how many met each of the two outcomes.
fn split(count: u32, cutoffs: Cutoffs, key: Key, ticket: u32) -> (u32, u32) {
  proved require ticket + count <= u32.max_value()
  claim never panics
  claim result.0 + result.1 <= count
  claim result.0 == draws_below(key, ticket, count, cutoffs.first)
  claim result.0 + result.1 == draws_below(key, ticket, count, cutoffs.either)

  var first: u32 = 0, second: u32 = 0
  for person in 0..count {
    invariant first == draws_below(key, ticket, person, cutoffs.first)
    invariant first + second == draws_below(key, ticket, person, cutoffs.either)

    drawn = dice.draw(key, ticket + person)
    if drawn < cutoffs.first { first += 1 } else if drawn < cutoffs.either { second += 1 }
  }

  (first, second)
}

// The same, for just those in the cohort whose fate is to move.
fn split_movers(
  count: u32,
  cutoffs: Cutoffs,
  key: Key,
  ticket: u32,
  fate: Cutoffs,
  fate_ticket: u32,
) -> (u32, u32) {
  proved require max(ticket, fate_ticket) + count <= u32.max_value()
  claim never panics
  claim result.0
    == draws_both(key, ticket, count, cutoffs.first, fate_ticket, fate.first, fate.either)
  claim result.0 + result.1
    == draws_both(key, ticket, count, cutoffs.either, fate_ticket, fate.first, fate.either)

  var first: u32 = 0, second: u32 = 0
  for person in 0..count {
    invariant first
      == draws_both(key, ticket, person, cutoffs.first, fate_ticket, fate.first, fate.either)
    invariant first + second
      == draws_both(key, ticket, person, cutoffs.either, fate_ticket, fate.first, fate.either)

    if not (fate.first <= dice.draw(key, fate_ticket + person) < fate.either) { continue }
    drawn = dice.draw(key, ticket + person)
    if drawn < cutoffs.first { first += 1 } else if drawn < cutoffs.either { second += 1 }
  }

  (first, second)
}
