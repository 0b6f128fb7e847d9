// The lemmas about the model.
part of model

pub proof fn higher_cutoff_takes_more(key: Key, ticket: Int, people: Int, low: Int, high: Int) {
  require low <= high
  claim draws_below(key, ticket, people, low) <= draws_below(key, ticket, people, high)
}

pub proof fn sums_grow(turn: Turn, what: Measure, sex: Int, low: Int, high: Int) {
  require low <= high
  claim turn.under(what, sex, low) <= turn.under(what, sex, high)
}

pub proof fn one_baby_each(turn: Turn, end: Int) {
  decreases end
  claim turn.under(:born, women, end) + turn.under(:born, men, end) <= turn.under(:home, women, end)

  if end > 0 { one_baby_each(turn, end - 1) }
}

pub proof fn fates_need_people(turn: Turn, sex: Int, end: Int) {
  claim turn.under(:born, sex, end) <= turn.under(:home, women, end)
  claim turn.under(:died, sex, end) + turn.under(:left, sex, end) <= turn.under(:home, sex, end)
  claim turn.under(:returned, sex, end) <= turn.under(:away, sex, end)
}

pub proof fn babies_need_mothers(turn: Turn, place: Place, sex: Int, end: Int) {
  decreases end
  claim turn.under(:carried(place), sex, end)
    <= turn.under(births_in(place), sex, end)
    <= turn.under(people_in(place), women, end)

  if end > 0 { babies_need_mothers(turn, place, sex, end - 1) }
}

proof fn one_baby_each_away(turn: Turn, end: Int) {
  decreases end
  claim turn.under(:born_away, women, end) + turn.under(:born_away, men, end)
    <= turn.under(:away, women, end)

  if end > 0 { one_baby_each_away(turn, end - 1) }
}

spec fn people_in(place: Place) -> Measure {
  if place is :at_home { :home } else { :away }
}

// All that can be counted in the turn is within the limit, so no u32 can overflow.
pub spec fn Turn.is_small(self) -> Bool {
  every what: Measure {
    every sex in 0..2 {
      (every end in 0..age_count + 1 { @under(what, sex, end) <= max_people })
        and every age in 0..age_count { @measure(what, sex, age) <= max_people }
    }
  }
}

pub proof fn limit_bounds_all(turn: Turn) {
  require turn.is_within_limit()
  claim turn.is_small()

  prove every what: Measure {
    every sex in 0..2 {
      every end in 0..age_count + 1 { turn.under(what, sex, end) <= max_people }
    }
  } by {
    sums_grow(turn, what, sex, end, age_count)
    fates_need_people(turn, sex, age_count)

    // Babies are no more than the women, in either place.
    babies_need_mothers(turn, :at_home, sex, age_count)
    babies_need_mothers(turn, :away, sex, age_count)
  }

  prove every what: Measure {
    every sex in 0..2 {
      every age in 0..age_count {
        turn.measure(what, sex, age) <= turn.under(what, sex, age + 1)
      }
    }
  }
}

pub proof fn cohorts_are_small(turn: Turn, place: Place, sex: Int, age: Int) {
  require turn.is_small(), 0 <= sex < 2, 0 <= age < age_count
  claim turn.living(place, sex, age) <= max_people

  prove turn.measure(people_in(place), sex, age) <= max_people
}

// The chance is the one with which those of this age go with their mothers.
pub spec fn Turn.gives(self, place: Place, age: Int, chance: Chance?) -> Bool {
  if chance is some(given) {
    @follows(place, age) is some(millionths) and millionths == given.units
  } else {
    @follows(place, age) is none
  }
}

// No sum of weights can overflow.
pub proof fn mothers_are_light(turn: Turn, place: Place, child: Int, end: Int) {
  require turn.is_small(), 0 <= end <= age_count
  claim turn.mothers(place, child, end).all <= max_weight * max_people

  mothers_weigh_at_most(turn, place, child, end)
}

proof fn mothers_weigh_at_most(turn: Turn, place: Place, child: Int, end: Int) {
  decreases end
  claim turn.mothers(place, child, end).all <= max_weight * turn.under(people_in(place), women, end)

  if end > 0 { mothers_weigh_at_most(turn, place, child, end - 1) }
}

// The women who have any weight are the possible mothers, and they're adults who move alone.
proof fn weights_are_the_mothers(turn: Turn, village: Village, place: Place, child: Age, end: Int) {
  spec mothers = turn.mothers(place, child, end)

  require turn.is_in(village), 0 <= end <= age_count
  decreases end

  claim (mothers.all > 0)
    == any woman in 0..end { turn.may_be_mothers(village, place, woman, child) }
  claim mothers.moving == mothers.all or any woman in 0..end {
    turn.may_be_mothers(village, place, woman, child)
      and turn.moved(place, women, woman) < turn.survivors(place, women, woman)
  }

  claim mothers.moving == 0 or any woman in 0..end {
    turn.may_be_mothers(village, place, woman, child) and turn.moved(place, women, woman) > 0
  }

  if end > 0 {
    weights_are_the_mothers(turn, village, place, child, end - 1)
    last = end - 1
    prove if turn.weight(last, child) > 0 {
      last >= turn.odds.adult_age
        and turn.moved(place, women, last) == turn.women_moving(place, last)
    }
  }
}

proof fn both_is_within_each(
  key: Key,
  ticket: Int,
  people: Int,
  cutoff: Int,
  other: Int,
  low: Int,
  high: Int,
) {
  spec both = draws_both(key, ticket, people, cutoff, other, low, high)
  spec between = draws_below(key, other, people, high) - draws_below(key, other, people, low)

  require low <= high, people >= 0

  claim both <= between and draws_below(key, ticket, people, cutoff) - both <= people - between
}

pub proof fn stays_deserted(odds: Odds) {
  spec turn = deserted(odds)
  claim turn.leads_to(turn) and turn.is_within_limit()
  claim every what: Measure { turn.total(what) == 0 }

  prove every what: Measure {
    every sex in 0..2 {
      every end in 0..age_count + 1 { turn.under(what, sex, end) == 0 }
    }
  }
}

// Nobody joins a cohort of the census, until it reaches the oldest age.
pub proof fn cohorts_only_shrink(world: World, future: Int, year: Int, sex: Int, age: Int) {
  require 0 <= year <= age < oldest, 0 <= sex < 2
  decreases year
  claim world.turn(future, year).home(sex, age) + world.turn(future, year).away(sex, age)
    <= world.village.home[sex][age - year] + world.village.away[sex][age - year]

  if year == 0 {} else { cohorts_only_shrink(world, future, year - 1, sex, age - 1) }
}

// Only births add to those who are at home or away.
pub proof fn only_births_add(turn: Turn, next: Turn) {
  require turn.leads_to(next)
  claim next.total(:home) + next.total(:away)
    <= turn.total(:home) + turn.total(:away) + turn.total(:born) + turn.total(:born_away)

  prove every sex in 0..2 {
    every end in 0..oldest {
      next.under(:home, sex, end + 1) + next.under(:away, sex, end + 1)
        <= turn.under(:born, sex, age_count)
          + turn.under(:born_away, sex, age_count)
          + turn.under(:home, sex, end)
          + turn.under(:away, sex, end)
    }
  }
}

pub proof fn at_most_doubles(turn: Turn, next: Turn) {
  require turn.leads_to(next), turn.is_within_limit()
  claim next.total(:home) + next.total(:away) <= 2 * max_people

  only_births_add(turn, next)
  one_baby_each(turn, age_count)
  one_baby_each_away(turn, age_count)
}

proof fn one_sex_balances(turn: Turn, next: Turn, sex: Int) {
  require turn.leads_to(next), 0 <= sex < 2
  claim next.under(:home, sex, age_count)
    == turn.newborns(:at_home, sex) + stay_home(turn, sex, age_count)

  prove every end in 0..oldest {
    next.under(:home, sex, end + 1) == turn.newborns(:at_home, sex) + stay_home(turn, sex, end)
  }

  // The last cohort but one reaches the oldest age.
  one_more_stays(turn, sex, oldest - 1)

  // The last cohort stays at it.
  one_more_stays(turn, sex, oldest)
}

proof fn one_more_stays(turn: Turn, sex: Int, age: Int) {
  require age >= 0
  claim stay_home(turn, sex, age + 1)
    == stay_home(turn, sex, age) + turn.living_after(:at_home, sex, age)
}

spec fn stay_home(turn: Turn, sex: Int, end: Int) -> Int {
  turn.under(:home, sex, end)
    + turn.under(:returned, sex, end)
    - turn.under(:died, sex, end)
    - turn.under(:left, sex, end)
}

// Counting a turn's people in code gives the model's numbers.
pub proof fn counts_match(world: World, future: Int, year: Int, home: People, away: People) {
  spec turn = world.turn(future, year)

  require turn.starts_with(home, away)

  claim headcount(home) == turn.total(:home) and headcount(away) == turn.total(:away)
  claim world.has_counts(future, year, Counts(world.village, home))

  prove every sex in 0..2 {
    every end in 0..age_count + 1 { away[sex][..end].sum() == turn.under(:away, sex, end) }
  }

  prove every ages: Ages { count_aged(home, ages) == turn.count(ages) } by {
    band_matches(turn, women, home[women], ages)
  }

  band_matches(turn, women, home[women], village.all_ages)
  band_matches(turn, men, home[men], village.all_ages)
}

pub proof fn band_matches(turn: Turn, sex: Int, home: Cohorts, ages: Ages) {
  require every age in 0..age_count { home[age] == turn.home(sex, age) }
  claim home[ages.first..ages.last + 1].sum() == turn.aged(sex, ages)
}
