// The plain run, which follows one future a person at a time.
import ./dice { Cutoffs, Key, Keys, Place, first_ticket, keys_after }
import ./history { Counts, Flows, History, Outgrown, Year }
import ./model { Turn, World, births_in, draws_below, draws_both }
import ./odds { Fate, Odds, chance_of_following }
import ./village {
  Age, Chance, Cohorts, People, Village, age_count, headcount, max_people, men, nobody, oldest,
  women,
}

pub fn follow(village: Village, odds: Odds, seed: Int, future: Int, years: u16) -> History {
  require village.is_within_limit()
  spec world = World { village, odds, seed }
  claim never panics
  claim fails == world.outgrows(future, years)
  claim if succeeds { world.has_history(future, years, result) }

  // These two don't mention the model, so a slip in it can't make anyone appear or vanish.
  claim if succeeds {
    result.years[0].counts.population == headcount(village.home)
      and result.years[years].counts.population == headcount(result.home_at_end)
  }

  claim if succeeds {
    every at, year in result.years {
      at == 0
        or year.counts.population
          == result.years[at - 1].counts.population
            + year.flows.births
            + year.flows.arrivals
            - year.flows.deaths
            - year.flows.departures
    }
  }

  var keys = Keys.new(seed, future), home = village.home, away = village.away
  proof model.starts_at_census(world, future)
  proof model.counts_match(world, future, 0, home, away)
  var record: List<Year> = [Year { counts: Counts(village, home) }]
  for done in 0..Int(years) {
    spec turn = world.turn(future, done)

    invariant identical(keys, keys_after(seed, future, done)) and turn.starts_with(home, away)
    invariant record.size == done + 1 and not world.outgrows(future, done)
    invariant every at, year in record { world.has_year(future, at, year) }

    proof model.limit_bounds_all(turn)
    luck = Luck(odds, keys.next_year(), proof_only(turn))
    flows = live_year(edit home, edit away, luck)
    proof model.turns_follow(world, future, done)
    proof model.counts_match(world, future, done + 1, home, away)
    if headcount(home) + headcount(away) > max_people { fail Outgrown {} }
    record.push(Year {
      counts: Counts(village, home),
      flows,
      had_bad_harvest: luck.had_bad_harvest,
    })
  }

  History { years: record, home_at_end: home }
}

// All that decides one year of one future. The proofs compare that year with the model's `turn`.
type Luck { odds: read Odds, key: Key, had_bad_harvest: Bool, turn: ProofOnly<Turn> }
  claim @turn.odds == @odds and @turn.key == @key and @turn.is_small()
  claim @had_bad_harvest == @turn.has_bad_harvest()

fn Luck.new(odds: read Odds, key: Key, turn: ProofOnly<Turn>) -> Luck {
  proved require turn.odds == odds and turn.key == key and turn.is_small()

  had_bad_harvest = dice.draw(key, first_ticket(:harvest, 0, 0)) < odds.bad_harvest
  Luck { odds, key, had_bad_harvest, turn }
}

// Returns this year's cutoffs for those who move by the file's own rates.
inline fn Luck.alone(self, place: Place, sex: Int, age: Age) -> Cutoffs {
  require 0 <= sex < 2

  @odds.fates[sex][age].alone(place, @had_bad_harvest)
}

// Every draw is for someone as they were at the start of the year, so the year's babies meet their
// first risks in the next.
fn live_year(edit home: People, edit away: People, luck: Luck) -> Flows {
  spec turn = luck.turn
  proved require turn.starts_with(home, away)
  claim never panics
  claim turn.has_flows(result)
  claim turn.ends_with(women, home[women], away[women])
    and turn.ends_with(men, home[men], away[men])
  claim headcount(home)
    == headcount(old home) + result.births + result.arrivals - result.deaths - result.departures

  here = Mothers(home[women], :at_home, luck)
  there = Mothers(away[women], :away, luck)
  female = grow_older(edit home[women], edit away[women], women, here, there, luck)
  male = grow_older(edit home[men], edit away[men], men, here, there, luck)
  female.plus(male)
}

// What one place's women do in a year. A child's chance of moving is listed by its age.
data Mothers { babies: [Babies; 2], chances: List<Chance?> }

spec fn Mothers.are_of(self, turn: Turn, place: Place) -> Bool {
  (every sex in 0..2 { @babies[sex].are_of(turn, place, sex, age_count) })
    and are_chances(@chances, turn, place, turn.odds.adult_age)
}

spec fn are_chances(chances: [Chance?], turn: Turn, place: Place, end: Int) -> Bool {
  chances.size == end and every age, chance in chances { turn.gives(place, age, chance) }
}

fn Mothers.new(cohorts: Cohorts, place: Place, luck: Luck) -> Mothers {
  spec turn = luck.turn
  proved require every age in 0..age_count { cohorts[age] == turn.living(place, women, age) }
  claim never panics
  claim result.are_of(turn, place)

  Mothers {
    babies: have_babies(cohorts, place, luck),
    chances: chances_of_following(cohorts, place, luck),
  }
}

// Returns the chance of going with one place's women, for each age that counts as a child's.
fn chances_of_following(cohorts: Cohorts, place: Place, luck: Luck) -> List<Chance?> {
  spec turn = luck.turn
  proved require every age in 0..age_count { cohorts[age] == turn.living(place, women, age) }
  claim never panics
  claim are_chances(result, turn, place, turn.odds.adult_age)

  if not luck.odds.has_families() { return [] }

  var surviving = nobody, moving = nobody
  for age in 0..age_count {
    invariant every done in 0..age {
      surviving[done] == turn.women_surviving(place, done)
        and moving[done] == turn.women_moving(place, done)
    }

    proof model.cohorts_are_small(turn, place, women, age)
    fate = luck.alone(place, women, age)
    (died, moved) = split(cohorts[age], fate, luck.key, first_ticket(:fate(place), women, age))
    surviving[age] = remaining(cohorts[age], died, 0)
    moving[age] = moved
  }

  var chances = List<Chance?>()
  for child in 0..luck.odds.adult_age {
    invariant are_chances(chances, turn, place, child)

    var all_weight = 0, moving_weight = 0
    for woman in 0..age_count {
      invariant all_weight == turn.mothers(place, child, woman).all
        and moving_weight == turn.mothers(place, child, woman).moving

      proof model.mothers_are_light(turn, place, child, woman + 1)
      if woman <= child { continue }
      weight = Int(luck.odds.weights[woman - child - 1])
      all_weight += weight * surviving[woman]
      moving_weight += weight * moving[woman]
    }

    proof model.mothers_are_light(turn, place, child, age_count)
    chances.push(chance_of_following(moving_weight, all_weight))
  }

  chances
}

// Returns the cutoffs for those of this age. An adult, or a child with no possible mother, is
// alone.
inline fn Mothers.cutoffs(self, place: Place, sex: Int, age: Age, luck: Luck) -> Cutoffs {
  require 0 <= sex < 2

  if age < @chances.size and @chances[age] is some(chance) {
    luck.odds.fates[sex][age].with_mothers(chance)
  } else {
    luck.alone(place, sex, age)
  }
}

// The babies of one sex who are born in one place, and how many of them move with their mothers.
data Babies { born: u32 = 0, carried: u32 = 0 }

spec fn Babies.are_of(self, turn: Turn, place: Place, sex: Int, end: Int) -> Bool {
  @born == turn.under(births_in(place), sex, end)
    and @carried == turn.under(:carried(place), sex, end)
    and @carried <= @born
}

// Returns the girls and the boys.
fn have_babies(mothers: Cohorts, place: Place, luck: Luck) -> [Babies; 2] {
  spec turn = luck.turn
  proved require every age in 0..age_count { mothers[age] == turn.living(place, women, age) }
  claim never panics
  claim every sex in 0..2 { result[sex].are_of(turn, place, sex, age_count) }

  var babies = [Babies {}; 2]
  if not luck.odds.has_births(place) { return babies }
  for age in 0..age_count {
    invariant every sex in 0..2 { babies[sex].are_of(turn, place, sex, age) }

    proof model.cohorts_are_small(turn, place, women, age)
    ticket = first_ticket(:baby(place), women, age)
    (sons, daughters) = split(mothers[age], luck.odds.babies[age], luck.key, ticket)
    babies[men].born += sons
    babies[women].born += daughters
    if not luck.odds.has_families() { continue }

    fate = luck.alone(place, women, age)
    fate_ticket = first_ticket(:fate(place), women, age)
    (carried_sons, carried_daughters) =
      split_movers(mothers[age], luck.odds.babies[age], luck.key, ticket, fate, fate_ticket)
    babies[men].carried += carried_sons
    babies[women].carried += carried_daughters
  }

  babies
}

// Takes one sex through a year, given what the mothers do here, at home, and there, away.
fn grow_older(
  edit home: Cohorts,
  edit away: Cohorts,
  sex: Int,
  here: Mothers,
  there: Mothers,
  luck: Luck,
) -> Flows {
  spec turn = luck.turn
  proved require 0 <= sex < 2 and here.are_of(turn, :at_home) and there.are_of(turn, :away)
  proved require every age in 0..age_count {
    home[age] == turn.home(sex, age) and away[age] == turn.away(sex, age)
  }

  claim never panics
  claim turn.ends_with(sex, home, away) and result.births == here.babies[sex].born
  claim result.arrivals == turn.under(:returned, sex, age_count) + there.babies[sex].carried
  claim result.deaths == turn.under(:died, sex, age_count)
  claim result.departures == turn.under(:left, sex, age_count) + here.babies[sex].carried
  claim home.sum()
    == (old home).sum() + result.births + result.arrivals - result.deaths - result.departures

  (ours, theirs) = (here.babies[sex], there.babies[sex])
  var flows = Flows { births: ours.born, arrivals: theirs.carried, departures: ours.carried }
  var next_home = nobody, next_away = nobody
  next_home[0] = remaining(ours.born, 0, ours.carried) + theirs.carried
  next_away[0] = remaining(theirs.born, 0, theirs.carried) + ours.carried
  for age in 0..age_count {
    invariant next_home.sum()
      == home[..age].sum() + flows.births + flows.arrivals - flows.deaths - flows.departures
    invariant every next in 0..age_count {
      if next == oldest and age == oldest {
        next_home[next] == turn.living_after(:at_home, sex, next - 1)
          and next_away[next] == turn.living_after(:away, sex, next - 1)
      } else if next <= age {
        next_home[next] == turn.next_cohort(:at_home, sex, next)
          and next_away[next] == turn.next_cohort(:away, sex, next)
      } else {
        next_home[next] == 0 and next_away[next] == 0
      }
    }

    proof model.cohorts_are_small(turn, :at_home, sex, age)
    proof model.cohorts_are_small(turn, :away, sex, age)
    leaving = here.cutoffs(:at_home, sex, age, luck)
    returning = there.cutoffs(:away, sex, age, luck)
    (died, left) = split(home[age], leaving, luck.key, first_ticket(:fate(:at_home), sex, age))
    (died_away, returned) =
      split(away[age], returning, luck.key, first_ticket(:fate(:away), sex, age))
    prove died == turn.died(:at_home, sex, age) and left == turn.moved(:at_home, sex, age)
    prove died_away == turn.died(:away, sex, age) and returned == turn.moved(:away, sex, age)

    next_age = min(age + 1, oldest)
    next_home[next_age] += remaining(home[age], died, left) + returned
    next_away[next_age] += remaining(away[age], died_away, returned) + left
    flows.arrivals += returned
    flows.deaths += died
    flows.departures += left
  }

  (home, away) = (next_home, next_away)
  flows
}

// Every subtraction from a cohort is made here, so none can go negative.
fn remaining(count: u32, died: u32, moved: u32) -> u32 {
  proved require died + moved <= count

  count - died - moved
}

// Draws once for each person in a cohort, and returns how many met each of the two outcomes.
fn split(count: u32, cutoffs: Cutoffs, key: Key, ticket: u32) -> (u32, u32) {
  proved require ticket + count <= u32.max_value()
  claim never panics
  claim result.0 + result.1 <= count
  claim result.0 == draws_below(key, ticket, count, cutoffs.first)
  claim result.0 + result.1 == draws_below(key, ticket, count, cutoffs.either)

  var first: u32 = 0, second: u32 = 0
  for person in 0..count {
    invariant first == draws_below(key, ticket, person, cutoffs.first)
    invariant first + second == draws_below(key, ticket, person, cutoffs.either)

    drawn = dice.draw(key, ticket + person)
    if drawn < cutoffs.first { first += 1 } else if drawn < cutoffs.either { second += 1 }
  }

  (first, second)
}

// The same, for just those in the cohort whose fate is to move.
fn split_movers(
  count: u32,
  cutoffs: Cutoffs,
  key: Key,
  ticket: u32,
  fate: Cutoffs,
  fate_ticket: u32,
) -> (u32, u32) {
  proved require max(ticket, fate_ticket) + count <= u32.max_value()
  claim never panics
  claim result.0
    == draws_both(key, ticket, count, cutoffs.first, fate_ticket, fate.first, fate.either)
  claim result.0 + result.1
    == draws_both(key, ticket, count, cutoffs.either, fate_ticket, fate.first, fate.either)

  var first: u32 = 0, second: u32 = 0
  for person in 0..count {
    invariant first
      == draws_both(key, ticket, person, cutoffs.first, fate_ticket, fate.first, fate.either)
    invariant first + second
      == draws_both(key, ticket, person, cutoffs.either, fate_ticket, fate.first, fate.either)

    if not (fate.first <= dice.draw(key, fate_ticket + person) < fate.either) { continue }
    drawn = dice.draw(key, ticket + person)
    if drawn < cutoffs.first { first += 1 } else if drawn < cutoffs.either { second += 1 }
  }

  (first, second)
}
