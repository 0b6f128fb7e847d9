// The lemmas about settling a cohort.
part of folk

pub proof fn written_is_recorded(
  cohort: Cohort,
  outcome: Outcome,
  was: [LaneSet],
  now: [LaneSet],
  start: Int,
  size: Int,
) {
  require size == (if outcome is :returns | :stays_away { cohort.away } else { cohort.home }).size
  require size <= cohort.throws.size, cohort.is_written(outcome, now, start, size)
  require now.size == was.size, every at in 0..start { now[at] == was[at] }
  claim cohort.is_recorded(outcome, was, now, start, start + size)

  prove every lane in 0..width {
    times_in(lane, now[..start + size]) == times_in(lane, was[..start]) + cohort.all(outcome, lane)
  } by {
    prove every end in 0..size + 1 {
      times_in(lane, now[..start + end])
        == times_in(lane, now[..start]) + cohort.count(outcome, end, lane)
    }

    nobody_is_past_the_end(cohort, outcome, size, cohort.throws.size, lane)
  }
}

proof fn nobody_is_past_the_end(cohort: Cohort, outcome: Outcome, size: Int, end: Int, lane: Int) {
  require size == (if outcome is :returns | :stays_away { cohort.away } else { cohort.home }).size,
    size <= end
  decreases end
  claim cohort.count(outcome, end, lane) == cohort.count(outcome, size, lane)

  if size < end { nobody_is_past_the_end(cohort, outcome, size, end - 1, lane) }
}

spec fn EventSets.keeps(self, was: EventSets, home_start: Int, away_start: Int) -> Bool {
  @died.size == was.died.size
    and @left.size == was.left.size
    and @returned.size == was.returned.size
    and home_start <= min(@died.size, @left.size)
    and away_start <= @returned.size
    and (every at in 0..home_start { @died[at] == was.died[at] and @left[at] == was.left[at] })
    and every at in 0..away_start { @returned[at] == was.returned[at] }
}

proof fn all_is_recorded(folk: Folk, age: Age, throws: [Throw], was: EventSets, now: EventSets) {
  spec cohort = folk.cohort(age, throws)

  require folk.home.cohorts.size == age_count,
    folk.away.cohorts.size == age_count,
    cohort.is_thrown()
  require now.keeps(was, folk.home.start(age), folk.away.start(age))
  require cohort.is_written(:dies, now.died, folk.home.start(age), cohort.home.size)
  require cohort.is_written(:leaves, now.left, folk.home.start(age), cohort.home.size)
  require cohort.is_written(:returns, now.returned, folk.away.start(age), cohort.away.size)

  claim folk.has_recorded(age, throws, was, now)

  written_is_recorded(cohort, :dies, was.died, now.died, folk.home.start(age), cohort.home.size)
  written_is_recorded(cohort, :leaves, was.left, now.left, folk.home.start(age), cohort.home.size)
  written_is_recorded(
    cohort,
    :returns,
    was.returned,
    now.returned,
    folk.away.start(age),
    cohort.away.size,
  )
}

// The outcomes of the first throws, which are for the first at home and the last who are away.
spec fn Cohort.from_both_ends(
  self,
  at_home: Outcome,
  away: Outcome,
  throws: Int,
  lane: Int,
) -> Int {
  @count(at_home, throws, lane) + @all(away, lane) - @count(away, @throws.size - throws, lane)
}
