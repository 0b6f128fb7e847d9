// What the numbers in a report mean, for an outlook that `project` has returned.
part of outlook

// How many of the plan's futures have fewer of a group than the limit, in one year.
spec fn futures_below(world: World, plan: Plan, year: Int, group: Group, limit: Int) -> Int {
  range_list(0, plan.futures).count(future => world.people(future, year, group) < limit)
}

// At most 1 future in 10 is on either side of the range, and at most half on either side of its
// middle. No narrower range would do.
spec fn is_likely(range: Range, futures: Int, below: fn(Int) -> Int) -> Bool {
  10 * below(range.low) <= futures < 10 * below(range.low + 1)
    and 10 * (futures - below(range.high + 1)) <= futures < 10 * (futures - below(range.high))
    and 2 * below(range.middle) < futures <= 2 * below(range.middle + 1)
}

pub proof fn ranges_hold_the_futures(
  outlook: Outlook,
  world: World,
  plan: Plan,
  year: Int,
  group: Group,
) {
  require outlook.sums_up(world, plan, 0, plan.futures),
    not world.any_outgrows(0, plan.futures, plan.years)
  require world.village.is_within_limit(), 0 <= year <= plan.years, plan.has_row(year)
  claim if outlook.range(year, group) returns range {
    is_likely(range, plan.futures, limit => futures_below(world, plan, year, group, limit))
  }

  tallied = outlook.tallies[plan.row_of(year) * group_count + Int(group)]
  prove every limit: Int {
    tallied.fewer_than(limit) == futures_below(world, plan, year, group, limit)
  } by {
    question = Question.fewer(plan.row_of(year), group, limit)
    answers_count_lanes(
      question,
      world,
      plan,
      0,
      plan.futures,
      future => world.people(future, year, group) < limit,
    )
  }

  prove every future in 0..plan.futures {
    world.people(future, year, group) <= village.max_people
  } by {
    bands_are_within_limit(world, future, year, world.village.ages_of(group))
  }

  prove every end in 0..plan.futures + 1 {
    range_list(0, end).count(future => world.people(future, year, group) < village.max_people + 1)
      == end
  }
}

// However a likely range is rounded, it still has at most 1 future in 10 on either side of it.
pub proof fn rounded_ranges_hold_the_futures(
  outlook: Outlook,
  world: World,
  plan: Plan,
  year: Int,
  group: Group,
  unit: Rounding,
) {
  require outlook.sums_up(world, plan, 0, plan.futures),
    not world.any_outgrows(0, plan.futures, plan.years)
  require world.village.is_within_limit(), 0 <= year <= plan.years, plan.has_row(year)
  claim if outlook.range(year, group).rounded(unit) returns shown {
    10 * futures_below(world, plan, year, group, shown.low) <= plan.futures
      and 10 * (plan.futures - futures_below(world, plan, year, group, shown.high + 1))
        <= plan.futures
  }

  ranges_hold_the_futures(outlook, world, plan, year, group)
  prove every lower: Int, higher: Int {
    if lower <= higher {
      futures_below(world, plan, year, group, lower)
        <= futures_below(world, plan, year, group, higher)
    }
  }
}

pub proof fn charts_hold_the_futures(
  outlook: Outlook,
  world: World,
  plan: Plan,
  band: Size,
  sex: Size,
  ages: Ages,
) {
  require outlook.sums_up(world, plan, 0, plan.futures),
    not world.any_outgrows(0, plan.futures, plan.years)
  require world.village.is_within_limit(),
    band < band_count,
    sex < 2,
    ages == age_chart.ages_of(band)
  claim if outlook.last_pyramid() returns pyramid {
    is_likely(pyramid[band][sex], plan.futures, limit => {
      range_list(0, plan.futures)
        .count(future => world.turn(future, plan.years).aged(sex, ages) < limit)
    })
  }

  tallied = outlook.bands[band][sex]
  prove every limit: Int {
    tallied.fewer_than(limit) == range_list(0, plan.futures)
      .count(future => world.turn(future, plan.years).aged(sex, ages) < limit)
  } by {
    question = Question.fewer_in_band(band, sex, limit)
    answers_count_lanes(
      question,
      world,
      plan,
      0,
      plan.futures,
      future => world.turn(future, plan.years).aged(sex, ages) < limit,
    )
  }

  prove every future in 0..plan.futures {
    world.turn(future, plan.years).aged(sex, ages) <= village.max_people
  } by {
    bands_are_within_limit(world, future, plan.years, ages)
  }

  prove every end in 0..plan.futures + 1 {
    range_list(0, end)
        .count(future => world.turn(future, plan.years).aged(sex, ages) < village.max_people + 1)
      == end
  }
}

// A warning is due just when the share of the futures that cross the threshold reaches its level.
pub proof fn warnings_follow_the_futures(
  outlook: Outlook,
  world: World,
  plan: Plan,
  at: Size,
  threshold: Threshold,
) {
  spec crossed =
    range_list(0, plan.futures).count(future => world.has_crossed(future, threshold, plan.years))

  require outlook.sums_up(world, plan, 0, plan.futures),
    world.village.thresholds.get(at) == threshold

  claim outlook.risks[at].threshold == threshold and outlook.risks[at].crossed() == crossed
  claim (outlook.risks[at].warning() is not none)
    == (1000 * crossed >= threshold.level.units * plan.futures)

  question = Question.crossed(at, plan.years)
  answers_count_lanes(
    question,
    world,
    plan,
    0,
    plan.futures,
    future => world.has_crossed(future, threshold, plan.years),
  )
  prove outlook.says(question) == crossed
}
