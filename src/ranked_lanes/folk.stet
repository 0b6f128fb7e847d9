// The people of one sex in every lane, and what a year's throws make of each of their cohorts.
part proofs/folk

import ../village { Age, Cohorts, age_count }
import ./lane_dice { Throw, can_share }
import ./lane_set { LaneSet, both, either, is_in, no_lanes, times_in, width, without }
import ./ranks { Pass, Ranks, are_ranks, rank_limit }

pub data Folk { home: Ranks, away: Ranks }

pub fn Folk.new(home: Cohorts, away: Cohorts, lanes: LaneSet) -> Folk {
  proved require max(home.sum(), away.sum()) <= rank_limit
  claim never panics
  claim result.home.cohorts.size == age_count and result.away.cohorts.size == age_count
  claim result.home.start(age_count) <= home.sum()
  claim every age in 0..age_count {
    every lane in 0..width {
      result.home.people(age, lane) == (if is_in(lane, lanes) { home[age] } else { 0 })
        and result.away.people(age, lane) == if is_in(lane, lanes) { away[age] } else { 0 }
    }
  }

  Folk { home: Ranks(home, lanes), away: Ranks(away, lanes) }
}

// For each rank of one sex, the lanes in which that person met each fate this year.
pub data EventSets { died: List<LaneSet>, left: List<LaneSet>, returned: List<LaneSet> }

// `settle_few` writes this far past the last rank.
pub const overrun = 3

// What a throw can mean for someone at home, or else for someone who's away.
pub type Outcome = has_boy | has_girl | dies | leaves | stays | returns | stays_away

// The ranks of one age, and the throws that were made for them.
pub spec data Cohort { home: List<LaneSet>, away: List<LaneSet>, throws: List<Throw> }

pub spec fn Folk.cohort(self, age: Int, throws: [Throw]) -> Cohort {
  Cohort { home: @home.cohorts.get(age) else [], away: @away.cohorts.get(age) else [], throws }
}

// Whether the lane has the person, and their throw has this outcome.
pub spec fn Cohort.meets(self, outcome: Outcome, person: Int, lane: Int) -> Bool {
  is_away = outcome is :returns | :stays_away
  lanes = (if is_away { @away } else { @home }).get(person) else return false
  throw = @throws.get(if is_away { @throws.size - 1 - person } else { person }) else return false
  is_in(lane, lanes) and match outcome {
    :has_boy | :dies => is_in(lane, throw.dies)
    :leaves => is_in(lane, throw.leaves) and not is_in(lane, throw.dies)
    :stays => not is_in(lane, throw.leaves)
    :has_girl | :returns => is_in(lane, throw.returns) and not is_in(lane, throw.dies)
    :stays_away => not is_in(lane, throw.returns)
  }
}

// How many of a lane's first people have the outcome.
pub spec fn Cohort.count(self, outcome: Outcome, end: Int, lane: Int) -> Int {
  claim 0 <= result <= max(end, 0)

  if end <= 0 {
    0
  } else {
    @count(outcome, end - 1, lane) + Int(@meets(outcome, end - 1, lane))
  }
}

pub spec fn Cohort.all(self, outcome: Outcome, lane: Int) -> Int {
  @count(outcome, @throws.size, lane)
}

// Everyone has a throw of their own.
pub spec fn Cohort.is_thrown(self) -> Bool {
  max(@home.size, @away.size) <= @throws.size <= @home.size + @away.size
    and can_share(@home, @away, @throws.size)
}

// The sets from `start` are the lanes in which each of the first people had the outcome.
pub spec fn Cohort.is_written(
  self,
  outcome: Outcome,
  sets: [LaneSet],
  start: Int,
  end: Int,
) -> Bool {
  0 <= start and start + end <= sets.size and every person in 0..end {
    every lane in 0..width {
      is_in(lane, sets[start + person]) == @meets(outcome, person, lane)
    }
  }
}

// The sets of the ranks from `start` to `end` count the outcome, and the earlier ones are kept.
pub spec fn Cohort.is_recorded(
  self,
  outcome: Outcome,
  was: [LaneSet],
  now: [LaneSet],
  start: Int,
  end: Int,
) -> Bool {
  opaque
  0 <= start <= end <= now.size == was.size and every lane in 0..width {
    times_in(lane, now[..end]) == times_in(lane, was[..start]) + @all(outcome, lane)
  }
}

// This cohort is the next to be added, and there's room for it and its events.
pub spec fn Folk.can_settle(
  self,
  age: Age,
  throws: [Throw],
  next: Folk,
  events: EventSets,
) -> Bool {
  ranks = @home.cohorts.size == age_count and @away.cohorts.size == age_count
  ranks
    and @cohort(age, throws).is_thrown()
    and next.home.cohorts.size == age + 1
    and next.away.cohorts.size == age + 1
    and max(next.home.start(age + 1), next.away.start(age + 1)) + @cohort(age, throws).size()
      <= rank_limit
    and @home.start(age + 1) + overrun <= min(events.died.size, events.left.size)
    and @away.start(age + 1) + overrun <= events.returned.size
}

pub spec fn Cohort.size(self) -> Int { @home.size + @away.size }

// `next` has the cohort, a year older. Those who are away are dropped once they can't return.
pub spec fn Cohort.has_aged(self, can_return: Bool, was: Folk, next: Folk) -> Bool {
  age = was.home.cohorts.size
  next.home.adds_to(was.home, @size())
    and next.away.adds_to(was.away, @size())
    and every lane in 0..width {
      next.home.people(age, lane) == @all(:stays, lane) + @all(:returns, lane)
        and next.away.people(age, lane)
          == if can_return { @all(:leaves, lane) + @all(:stays_away, lane) } else { 0 }
    }
}

pub spec fn Folk.has_recorded(
  self,
  age: Int,
  throws: [Throw],
  was: EventSets,
  now: EventSets,
) -> Bool {
  cohort = @cohort(age, throws)
  cohort.is_recorded(:dies, was.died, now.died, @home.start(age), @home.start(age + 1))
    and cohort.is_recorded(:leaves, was.left, now.left, @home.start(age), @home.start(age + 1))
    and cohort.is_recorded(
      :returns,
      was.returned,
      now.returned,
      @away.start(age),
      @away.start(age + 1),
    )
}

// Gives a cohort the fates that were thrown for it, and adds it to `next`.
pub inline fn Folk.settle(
  self,
  age: Age,
  throws: [Throw],
  can_return: Bool,
  edit next: Folk,
  edit events: EventSets,
) {
  proved require @can_settle(age, throws, next, events)
  claim never panics
  claim @cohort(age, throws).has_aged(can_return, old next, next)
  claim @has_recorded(age, throws, old events, events)

  match throws.size {
    0 => {
      next.home.add_nobody(age + 1)
      next.away.add_nobody(age + 1)
    }
    1 => settle_few<1>(self, age, throws, can_return, edit next, edit events)
    2 => settle_few<2>(self, age, throws, can_return, edit next, edit events)
    3 => settle_few<3>(self, age, throws, can_return, edit next, edit events)
    else => settle_many(self, age, throws, can_return, edit next, edit events)
  }
}

inline fn settle_many(
  folk: Folk,
  age: Age,
  throws: [Throw],
  can_return: Bool,
  edit next: Folk,
  edit events: EventSets,
) {
  proved require folk.can_settle(age, throws, next, events)
  spec cohort = folk.cohort(age, throws)
  claim never panics
  claim cohort.has_aged(can_return, old next, next)
  claim folk.has_recorded(age, throws, old events, events)

  (home, away) = (folk.home.at(age), folk.away.at(age))
  (home_start, away_start) = (folk.home.start_of(age), folk.away.start_of(age))
  count = home.size + away.size
  next.home.make_room(age + 1, count)
  next.away.make_room(age + 1, count)
  var at_home = Pass(), gone = Pass()
  spec roomy = next
  for person, lanes in home {
    invariant next.home.is_sorting(roomy.home, at_home, person)
      and next.away.is_sorting(roomy.away, gone, person)
    invariant events.keeps(old events, home_start, away_start)
    invariant cohort.is_written(:dies, events.died, home_start, person)
    invariant cohort.is_written(:leaves, events.left, home_start, person)
    invariant every lane in 0..width {
      at_home.people(lane) == cohort.count(:stays, person, lane)
        and gone.people(lane) == cohort.count(:leaves, person, lane)
    }

    throw = throws[person]
    left = both(lanes, without(throw.leaves, throw.dies))
    events.died[home_start + person] = both(lanes, throw.dies)
    events.left[home_start + person] = left
    next.home.insert(age + 1, person, edit at_home, without(lanes, throw.leaves))
    next.away.insert(age + 1, person, edit gone, left)
  }

  prove every lane in 0..width {
    at_home.people(lane) == cohort.all(:stays, lane)
      and gone.people(lane) == cohort.all(:leaves, lane)
  } by {
    nobody_is_past_the_end(cohort, :stays, home.size, throws.size, lane)
    nobody_is_past_the_end(cohort, :leaves, home.size, throws.size, lane)
  }

  for person, lanes in away {
    invariant next.home.is_sorting(roomy.home, at_home, home.size + person)
    invariant next.away.is_sorting(roomy.away, gone, home.size + person)
    invariant events.keeps(old events, home_start, away_start)
    invariant cohort.is_written(:returns, events.returned, away_start, person)
    invariant every lane in 0..width {
      at_home.people(lane) == cohort.all(:stays, lane) + cohort.count(:returns, person, lane)
        and gone.people(lane) == cohort.all(:leaves, lane) + cohort.count(:stays_away, person, lane)
    }

    throw = throws[throws.size - 1 - person]
    returned = both(lanes, without(throw.returns, throw.dies))
    events.returned[away_start + person] = returned
    next.home.insert(age + 1, home.size + person, edit at_home, returned)
    next.away.insert(age + 1, home.size + person, edit gone, without(lanes, throw.returns))
  }

  prove every lane in 0..width {
    at_home.people(lane) == cohort.all(:stays, lane) + cohort.all(:returns, lane)
      and gone.people(lane) == cohort.all(:leaves, lane) + cohort.all(:stays_away, lane)
  } by {
    nobody_is_past_the_end(cohort, :returns, away.size, throws.size, lane)
    nobody_is_past_the_end(cohort, :stays_away, away.size, throws.size, lane)
  }

  proof all_is_recorded(folk, age, throws, old events, events)
  next.home.add_cohort(age + 1, count, at_home)
  if can_return {
    next.away.add_cohort(age + 1, count, gone)
  } else {
    next.away.add_nobody(age + 1)
  }
}

// This does the same for a cohort with just n throws, as most have, with its loops unrolled. It
// writes n events of each kind, and any that are past its own ranks are empty.
inline fn settle_few<n>(
  folk: Folk,
  age: Age,
  throws: [Throw],
  can_return: Bool,
  edit next: Folk,
  edit events: EventSets,
) {
  require throws.size == n
  proved require n <= overrun
  proved require folk.can_settle(age, throws, next, events)
  spec cohort = folk.cohort(age, throws)
  claim never panics
  claim cohort.has_aged(can_return, old next, next)
  claim folk.has_recorded(age, throws, old events, events)

  (home, away) = (folk.home.at(age), folk.away.at(age))
  (home_start, away_start) = (folk.home.start_of(age), folk.away.start_of(age))
  (at_home, gone) = sort_few<n>(
    home,
    away,
    throws,
    edit events.died[home_start..home_start + n],
    edit events.left[home_start..home_start + n],
    edit events.returned[away_start..away_start + n],
  )

  proof all_is_recorded(folk, age, throws, old events, events)
  next.home.add_sorted(age + 1, at_home)
  if can_return { next.away.add_sorted(age + 1, gone) } else { next.away.add_nobody(age + 1) }
}

// Returns the ranks of those who end the year at home, and of those who end it away.
inline fn sort_few<n>(
  home: [LaneSet],
  away: [LaneSet],
  throws: [Throw],
  edit deaths: [LaneSet],
  edit departures: [LaneSet],
  edit arrivals: [LaneSet],
) -> ([LaneSet; n], [LaneSet; n]) {
  require throws.size == n, deaths.size == n, departures.size == n, arrivals.size == n
  spec cohort = Cohort { home, away, throws }
  proved require cohort.is_thrown()
  claim never panics
  claim cohort.is_written(:dies, deaths, 0, n) and cohort.is_written(:leaves, departures, 0, n)
  claim cohort.is_written(:returns, arrivals, 0, n)
  claim are_ranks(result.0) and are_ranks(result.1)
  claim every lane in 0..width {
    times_in(lane, result.0) == cohort.all(:stays, lane) + cohort.all(:returns, lane)
      and times_in(lane, result.1) == cohort.all(:leaves, lane) + cohort.all(:stays_away, lane)
  }

  var at_home = [no_lanes; n], gone = [no_lanes; n]
  for person in 0..n {
    invariant every lane in 0..width {
      times_in(lane, at_home) == cohort.from_both_ends(:stays, :returns, person, lane) <= person
        and times_in(lane, gone)
          == cohort.from_both_ends(:leaves, :stays_away, person, lane)
          <= person
    }

    other = n - 1 - person
    var was_home = no_lanes, was_away = no_lanes
    if person < home.size { was_home = home[person] }
    if other < away.size { was_away = away[other] }

    throw = throws[person]
    left = both(was_home, without(throw.leaves, throw.dies))
    returned = both(was_away, without(throw.returns, throw.dies))
    deaths[person] = both(was_home, throw.dies)
    departures[person] = left
    arrivals[other] = returned
    ends_home = either(returned, without(was_home, throw.leaves))
    ends_away = either(left, without(was_away, throw.returns))

    // The two people who share this throw are never in one lane, so one set can stand for both.
    prove every lane in 0..width { not (is_in(lane, was_home) and is_in(lane, was_away)) }
    prove every lane in 0..width {
      cohort.from_both_ends(:stays, :returns, person + 1, lane)
          == cohort.from_both_ends(:stays, :returns, person, lane) + Int(is_in(lane, ends_home))
        and cohort.from_both_ends(:leaves, :stays_away, person + 1, lane)
          == cohort.from_both_ends(:leaves, :stays_away, person, lane) + Int(is_in(lane, ends_away))
    }

    ranks.add_person(edit at_home, ends_home)
    ranks.add_person(edit gone, ends_away)
  }

  (at_home, gone)
}
