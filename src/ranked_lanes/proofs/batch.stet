// The terms and lemmas that tie a batch to the model. `turns` has the model's turn for each lane.
part of batch

spec fn is_whole(folk: Folk) -> Bool {
  folk.home.cohorts.size == age_count and folk.away.cohorts.size == age_count
}

spec fn ranks_in(folk: Folk) -> Int { folk.home.start(age_count) + folk.away.start(age_count) }

spec fn aged(folk: Folk, ages: Ages, lane: Int) -> Int {
  folk.home.under(ages.last + 1, lane) - folk.home.under(ages.first, lane)
}

spec fn is_countable(folk: [Folk; 2]) -> Bool {
  is_whole(folk[women]) and is_whole(folk[men]) and every lane in 0..width {
    folk[women].home.under(age_count, lane) + folk[men].home.under(age_count, lane) <= max_number
  }
}

spec fn can_return(fates: Fates, age: Int) -> Bool {
  any older in max(age, 0)..age_count { fates[older].returns > fates[older].dies }
}

// Those who are away are all followed while they can still return, and some may be after that.
spec fn is_followed(followed: Int, away: Int, turn: Turn, sex: Int, age: Int) -> Bool {
  followed == away
    or (followed < away and not can_return(turn.odds.fates[sex.clamp(women, men)], age))
}

// The ranks have the people that the turns start with.
spec fn holds(folk: Folk, sex: Int, turns: [Turn]) -> Bool {
  is_whole(folk) and turns.size == width and every age in 0..age_count {
    every lane in 0..width {
      folk.home.people(age, lane) == turns[lane].home(sex, age)
        and is_followed(
          folk.away.people(age, lane),
          turns[lane].away(sex, age),
          turns[lane],
          sex,
          age,
        )
    }
  }
}

// They have those that the turns end with.
spec fn holds_next(folk: Folk, sex: Int, turns: [Turn]) -> Bool {
  opaque
  is_whole(folk) and turns.size == width and every age in 0..age_count {
    every lane in 0..width {
      folk.home.people(age, lane) == turns[lane].next_cohort(:at_home, sex, age)
        and is_followed(
          folk.away.people(age, lane),
          turns[lane].next_cohort(:away, sex, age),
          turns[lane],
          sex,
          age,
        )
    }
  }
}

spec fn Batch.holds(self, turns: [Turn]) -> Bool {
  holds(@folk[women], women, turns) and holds(@folk[men], men, turns) and is_countable(@folk)
}

spec fn is_at(lane_dice: LaneDice, seed: Int, first: Int, count: Int, year: Int) -> Bool {
  lane_dice.lanes() == count <= width
    and (every lane in 0..count {
      identical(lane_dice.source(lane), keys_after(seed, first + lane, year))
    })
    and every lane in count..width { lane_dice.key(lane) == Key { low: 0, high: 0 } }
}

spec fn rolls(lane_dice: LaneDice, turns: [Turn]) -> Bool {
  lane_dice.is_ready()
    and have_no_families(turns)
    and turns.size == width
    and every lane in 0..width {
      lane_dice.key(lane) == turns[lane].key
        and lane_dice.has_bad_harvest(lane) == turns[lane].has_bad_harvest()
    }
}

spec fn have_odds(turns: [Turn], odds: Odds) -> Bool {
  every turn in turns { turn.odds == odds }
}

spec fn have_no_families(turns: [Turn]) -> Bool {
  every turn in turns { not turn.odds.has_families() }
}

spec fn have_fates(turns: [Turn], sex: Int, fates: Fates) -> Bool {
  0 <= sex < 2 and every turn in turns { turn.odds.fates[sex] == fates }
}

spec fn are_within_census(turns: [Turn], village: Village, year: Int) -> Bool {
  0 <= year and every sex in 0..2 {
    every age in year..oldest {
      every turn in turns {
        turn.home(sex, age) + turn.away(sex, age)
          <= village.home[sex][age - year] + village.away[sex][age - year]
      }
    }
  }
}

spec fn has_room(folk: Folk, throws: [List<Throw>], events: EventSets) -> Bool {
  throws.size == 2
    and folk.home.start(age_count) + overrun <= min(events.died.size, events.left.size)
    and folk.away.start(age_count) + overrun <= events.returned.size
    and every age in 0..age_count {
      folk.cohort(age, []).size() <= min(throws[0].size, throws[1].size)
    }
}

spec fn have_same_sizes(a: EventSets, b: EventSets) -> Bool {
  a.died.size == b.died.size and a.left.size == b.left.size and a.returned.size == b.returned.size
}

// `next` has the babies, and those who were younger than `end`.
spec fn has_aged(folk: Folk, next: Folk, sex: Int, end: Int, turns: [Turn]) -> Bool {
  opaque
  turns.size == width
    and next.home.cohorts.size == end + 1
    and next.away.cohorts.size == end + 1
    and max(next.home.start(end + 1), next.away.start(end + 1))
      <= max_number + folk.home.start(end) + folk.away.start(end)
    and (every lane in 0..width {
      next.home.people(0, lane) == turns[lane].under(:born, sex, age_count)
        and next.away.people(0, lane) == 0
    })
    and every age in 1..end + 1 {
      every lane in 0..width {
        next.home.people(age, lane) == turns[lane].living_after(:at_home, sex, age - 1)
          and is_followed(
            next.away.people(age, lane),
            turns[lane].living_after(:away, sex, age - 1),
            turns[lane],
            sex,
            min(age, oldest),
          )
      }
    }
}

// The events are those of everyone who was younger than `end`.
spec fn has_counted(folk: Folk, events: EventSets, sex: Int, end: Int, turns: [Turn]) -> Bool {
  (home, away) = (folk.home.start(end), folk.away.start(end))
  turns.size == width
    and home <= min(events.died.size, events.left.size)
    and away <= events.returned.size
    and every lane in 0..width {
      times_in(lane, events.died[..home]) == turns[lane].under(:died, sex, end)
        and times_in(lane, events.left[..home]) == turns[lane].under(:left, sex, end)
        and times_in(lane, events.returned[..away]) == turns[lane].under(:returned, sex, end)
    }
}

// The throws give the cohort the fates that the model does.
spec fn is_decided(cohort: Cohort, sex: Int, age: Int, turns: [Turn]) -> Bool {
  opaque
  cohort.is_thrown()
    and turns.size == width
    and every lane in 0..width { is_decided_in(lane, cohort, sex, age, turns[lane]) }
}

spec fn is_decided_in(lane: Int, cohort: Cohort, sex: Int, age: Int, turn: Turn) -> Bool {
  stay_away = turn.away(sex, age) - turn.died(:away, sex, age) - turn.moved(:away, sex, age)
  cohort.all(:dies, lane) == turn.died(:at_home, sex, age)
    and cohort.all(:leaves, lane) == turn.moved(:at_home, sex, age)
    and cohort.all(:stays, lane)
      == turn.home(sex, age) - turn.died(:at_home, sex, age) - turn.moved(:at_home, sex, age)
    and cohort.all(:returns, lane) == turn.moved(:away, sex, age)
    and (cohort.all(:stays_away, lane) == stay_away
      or not can_return(turn.odds.fates[sex.clamp(women, men)], age))
}

// An outcome that's the draws from `low` up to `high` is counted as the model counts it.
proof fn counts_draws(
  cohort: Cohort,
  outcome: Outcome,
  lane: Int,
  key: Key,
  ticket: Int,
  people: Int,
  low: Int,
  high: Int,
) {
  require low <= high, 0 <= people <= cohort.throws.size
  require every person in 0..cohort.throws.size {
    cohort.meets(outcome, person, lane)
      == (person < people and low <= drawn(key, ticket + person) < high)
  }

  claim cohort.all(outcome, lane)
    == draws_below(key, ticket, people, high) - draws_below(key, ticket, people, low)

  prove every end in 0..cohort.throws.size + 1 {
    cohort.count(outcome, end, lane)
      == draws_below(key, ticket, min(end, people), high)
        - draws_below(key, ticket, min(end, people), low)
  }
}

proof fn babies_are_the_models(
  cohort: Cohort,
  lane_dice: LaneDice,
  age: Age,
  cutoffs: Cutoffs,
  turns: [Turn],
) {
  spec ticket = ticket_of(:baby(:at_home), women, age)

  require rolls(lane_dice, turns), is_cohort(cohort.home), cohort.throws.size == cohort.home.size
  require every lane in 0..width {
    times_in(lane, cohort.home) == turns[lane].home(women, age)
      and turns[lane].odds.babies[age] == cutoffs
  }

  require every person, lanes in cohort.home {
    lane_dice.decides(cohort.throws[person], lanes, ticket + person, cutoffs.first, cutoffs.either)
  }

  claim every lane in 0..width {
    cohort.all(:has_boy, lane) == turns[lane].born(:at_home, men, age)
      and cohort.all(:has_girl, lane) == turns[lane].born(:at_home, women, age)
  } by {
    turn = turns[lane]
    counts_draws(cohort, :has_boy, lane, turn.key, ticket, turn.home(women, age), 0, cutoffs.first)
    counts_draws(
      cohort,
      :has_girl,
      lane,
      turn.key,
      ticket,
      turn.home(women, age),
      cutoffs.first,
      cutoffs.either,
    )
  }
}

proof fn everyone_gets_a_throw(home: [LaneSet], away: [LaneSet], throws: Int) {
  require is_cohort(home), is_cohort(away)
  require every lane in 0..width { times_in(lane, home) + times_in(lane, away) <= throws }
  claim max(home.size, away.size) <= throws and lane_dice.can_share(home, away, throws)
}

proof fn fates_are_the_models(
  cohort: Cohort,
  lane_dice: LaneDice,
  sex: Int,
  age: Age,
  fate: Fate,
  turns: [Turn],
) {
  require 0 <= sex < 2,
    rolls(lane_dice, turns),
    cohort.is_thrown(),
    is_cohort(cohort.home),
    is_cohort(cohort.away)
  require every lane in 0..width {
    turns[lane].fate(sex, age) == fate
      and times_in(lane, cohort.home) == turns[lane].home(sex, age)
      and is_followed(
        times_in(lane, cohort.away),
        turns[lane].away(sex, age),
        turns[lane],
        sex,
        age,
      )
  }

  require every person, lanes in cohort.home {
    lane_dice.decides_home(
      cohort.throws[person],
      lanes,
      ticket_of(:fate(:at_home), sex, age) + person,
      fate,
    )
  }

  require every person, lanes in cohort.away {
    throw = cohort.throws[cohort.throws.size - 1 - person]
    lane_dice.decides(
      throw,
      lanes,
      ticket_of(:fate(:away), sex, age) + person,
      fate.dies,
      fate.returns,
    )
  }

  claim is_decided(cohort, sex, age, turns)

  prove every lane in 0..width { is_decided_in(lane, cohort, sex, age, turns[lane]) } by {
    (turn, away) = (turns[lane], times_in(lane, cohort.away))
    (home, leaves) = (turn.home(sex, age), turn.moves_alone(:at_home, sex, age))
    (home_ticket, away_ticket) =
      (ticket_of(:fate(:at_home), sex, age), ticket_of(:fate(:away), sex, age))
    counts_draws(cohort, :dies, lane, turn.key, home_ticket, home, 0, fate.dies)
    counts_draws(cohort, :leaves, lane, turn.key, home_ticket, home, fate.dies, leaves)
    counts_draws(cohort, :stays, lane, turn.key, home_ticket, home, leaves, dice.certain)
    counts_draws(cohort, :returns, lane, turn.key, away_ticket, away, fate.dies, fate.returns)
    counts_draws(cohort, :stays_away, lane, turn.key, away_ticket, away, fate.returns, dice.certain)
  }
}

proof fn cohort_can_settle(
  folk: Folk,
  throws: [Throw],
  next: Folk,
  events: EventSets,
  sex: Int,
  age: Age,
  turns: [Turn],
) {
  require is_whole(folk), ranks_in(folk) <= max_ranks, has_aged(folk, next, sex, age, turns)
  require is_decided(folk.cohort(age, throws), sex, age, turns)
  require folk.home.start(age_count) + overrun <= min(events.died.size, events.left.size)
  require folk.away.start(age_count) + overrun <= events.returned.size
  claim folk.can_settle(age, throws, next, events)
}

proof fn cohort_has_aged(
  folk: Folk,
  throws: [Throw],
  was: Folk,
  next: Folk,
  fates: Fates,
  sex: Int,
  age: Age,
  turns: [Turn],
) {
  spec cohort = folk.cohort(age, throws)
  spec stay_followed = can_return(fates, min(age + 1, oldest))

  require is_whole(folk), have_fates(turns, sex, fates), has_aged(folk, was, sex, age, turns)
  require is_decided(cohort, sex, age, turns), cohort.has_aged(stay_followed, was, next)

  claim has_aged(folk, next, sex, age + 1, turns)

  unfold has_aged(folk, was, sex, age, turns)
  unfold is_decided(cohort, sex, age, turns)
}

proof fn oldest_are_merged(folk: Folk, was: Folk, next: Folk, sex: Int, turns: [Turn]) {
  require has_aged(folk, was, sex, age_count, turns), is_whole(next), have_no_families(turns)
  require every age in 0..oldest {
    next.home.cohorts.get(age) == was.home.cohorts.get(age)
      and next.away.cohorts.get(age) == was.away.cohorts.get(age)
  }

  require every lane in 0..width {
    next.home.people(oldest, lane)
        == was.home.people(oldest, lane) + was.home.people(age_count, lane)
      and next.away.people(oldest, lane)
        == was.away.people(oldest, lane) + was.away.people(age_count, lane)
  }

  claim holds_next(next, sex, turns)

  unfold has_aged(folk, was, sex, age_count, turns)
  unfold holds_next(next, sex, turns)
}

proof fn band_is_a_part(folk: Folk, ages: Ages) {
  claim every lane in 0..width {
    0 <= aged(folk, ages, lane) <= folk.home.under(age_count, lane)
  }
}

proof fn sums_match(folk: Folk, sex: Int, turns: [Turn]) {
  require holds(folk, sex, turns)
  claim every lane in 0..width {
    every end in 0..age_count + 1 {
      folk.home.under(end, lane) == turns[lane].under(:home, sex, end)
    }
  }
}

// A lane has no more people than there are ranks, and only those who are followed can return.
proof fn ranks_bound_people(folk: Folk, sex: Int, turns: [Turn], lane: Int, end: Int) {
  require holds(folk, sex, turns), 0 <= lane < width, 0 <= end <= age_count, 0 <= sex < 2
  require have_no_families(turns)
  decreases end
  claim turns[lane].under(:home, sex, end) <= folk.home.start(end)
  claim turns[lane].under(:returned, sex, end) <= folk.away.start(end)

  if end > 0 { ranks_bound_people(folk, sex, turns, lane, end - 1) }
}

proof fn few_ranks_hold_few_people(folk: [Folk; 2], turns: [Turn]) {
  require holds(folk[women], women, turns), holds(folk[men], men, turns), have_no_families(turns)
  require ranks_in(folk[women]) + ranks_in(folk[men]) <= max_ranks
  claim every turn in turns { is_few(turn) }

  prove every lane in 0..width { is_few(turns[lane]) } by {
    ranks_bound_people(folk[women], women, turns, lane, age_count)
    ranks_bound_people(folk[men], men, turns, lane, age_count)
    model.one_baby_each(turns[lane], age_count)
    model.fates_need_people(turns[lane], women, age_count)
    model.fates_need_people(turns[lane], men, age_count)
  }
}

spec fn is_few(turn: Turn) -> Bool {
  turn.total(:home) + turn.total(:returned) <= max_ranks
    and turn.total(:born) <= turn.total(:home)
    and turn.total(:died) + turn.total(:left) <= turn.total(:home)
}

// What the model says of a year, before a batch lives it.
proof fn year_can_start(world: World, first: Int, count: Int, year: Int) {
  spec turns = world.turns(first, count, year, width)
  spec next = world.turns(first, count, year + 1, width)

  require year >= 0, not world.odds.has_families()

  claim have_no_families(turns) and have_odds(turns, world.odds) and have_odds(next, world.odds)
  claim are_within_census(turns, world.village, year)
  claim every lane in 0..width { is_next(turns[lane], next[lane]) }

  model.stays_deserted(world.odds)
  prove every sex in 0..2 {
    every age in year..oldest {
      every lane in 0..width {
        turns[lane].home(sex, age) + turns[lane].away(sex, age)
          <= world.village.home[sex][age - year] + world.village.away[sex][age - year]
      }
    }
  } by {
    model.cohorts_only_shrink(world, first + lane, year, sex, age)
  }

  prove every lane in 0..width { is_next(turns[lane], next[lane]) } by {
    model.accounts_balance(world, first + lane, year)
    model.only_births_add(turns[lane], next[lane])
  }
}

spec fn is_next(turn: Turn, next: Turn) -> Bool {
  turn.leads_to(next)
    and next.odds == turn.odds
    and next.total(:home) + turn.total(:died) + turn.total(:left)
      == turn.total(:home) + turn.total(:born) + turn.total(:returned)
    and next.total(:home) + next.total(:away)
      <= turn.total(:home) + turn.total(:away) + turn.total(:born)
}

proof fn year_has_ended(folk: [Folk; 2], turns: [Turn], next: [Turn]) {
  require turns.size == width, next.size == width
  require holds_next(folk[women], women, turns), holds_next(folk[men], men, turns)
  require every lane in 0..width { is_next(turns[lane], next[lane]) and is_few(turns[lane]) }
  claim holds(folk[women], women, next) and holds(folk[men], men, next) and is_countable(folk)
  claim every lane in 0..width {
    aged(folk[women], all_ages, lane) + aged(folk[men], all_ages, lane) == next[lane].total(:home)
  }

  sums_match(folk[women], women, next)
  sums_match(folk[men], men, next)
}

proof fn lanes_add_up(
  events: Counter,
  what: Measure,
  world: World,
  first: Int,
  count: Int,
  year: Int,
) {
  require 0 <= count <= width, not world.odds.has_families()
  require every lane in 0..width {
    events.at(lane) == world.turns(first, count, year, width)[lane].total(what)
  }

  claim range_list(0, width).sum(lane => events.at(lane)) == world.in_year(what, first, count, year)

  model.stays_deserted(world.odds)
  prove every end in 0..width + 1 {
    range_list(0, end).sum(lane => events.at(lane))
      == world.in_year(what, first, min(end, count), year)
  }
}

proof fn census_is_followed(batch: Batch, village: Village, odds: Odds) {
  require batch.year == 0,
    is_countable(batch.folk),
    is_at(batch.dice, batch.seed, batch.first, batch.lanes, 0)
  require batch.ever_lived == headcount(village.home) + headcount(village.away) <= max_people
  require every lane in 0..width {
    batch.population.at(lane)
      == aged(batch.folk[women], all_ages, lane) + aged(batch.folk[men], all_ages, lane)
  }

  require every sex in 0..2 {
    every age in 0..age_count {
      every lane in 0..width {
        batch.folk[sex].home.people(age, lane)
            == (if lane < batch.lanes { village.home[sex][age] } else { 0 })
          and batch.folk[sex].away.people(age, lane)
            == if lane < batch.lanes { village.away[sex][age] } else { 0 }
      }
    }
  }

  claim batch.follows(village, odds)

  world = World { village, odds, seed: batch.seed }
  turns = batch.turns(village, odds)
  model.stays_deserted(odds)
  prove every lane in 0..batch.lanes {
    turns[lane].starts_with(village.home, village.away)
      and turns[lane].total(:home) + turns[lane].total(:away) == batch.ever_lived
  } by {
    model.starts_at_census(world, batch.first + lane)
    model.counts_match(world, batch.first + lane, 0, village.home, village.away)
  }

  sums_match(batch.folk[women], women, turns)
  sums_match(batch.folk[men], men, turns)
}

// What a batch that follows its futures tells those who count its lanes.
pub proof fn counts_are_the_models(batch: Batch, village: Village, odds: Odds) {
  spec world = World { village, odds, seed: batch.seed }

  require batch.follows(village, odds)

  claim batch.is_countable()
  claim every lane in 0..batch.lanes {
    turn = world.turn(batch.first + lane, batch.year)
    turn.is_within_limit() and batch.population.at(lane) == turn.count(all_ages)
  }

  claim every lane in 0..batch.lanes {
    every sex in 0..2 {
      every ages: Ages {
        batch.aged(sex, ages, lane) == world.turn(batch.first + lane, batch.year).aged(sex, ages)
      }
    }
  }

  sums_match(batch.folk[women], women, batch.turns(village, odds))
  sums_match(batch.folk[men], men, batch.turns(village, odds))
}
