// The terms and lemmas that tie an outlook to the model's futures.
part of outlook

spec fn has_one_more(tally: Tally, was: Tally, people: Int) -> Bool {
  every limit: Int {
    tally.fewer_than(limit) == was.fewer_than(limit) + Int(people < limit)
  }
}

spec fn is_sum(tally: Tally, a: Tally, b: Tally) -> Bool {
  every limit: Int {
    tally.fewer_than(limit) == a.fewer_than(limit) + b.fewer_than(limit)
  }
}

// The tallies have had the counts of the earlier years, and of this year's first groups.
spec fn has_added(
  tallies: [Tally],
  was: [Tally],
  plan: Plan,
  years: [Year],
  year: Int,
  groups: Int,
) -> Bool {
  tallies.size == was.size == plan.row_count() * group_count and every row in 0..plan.row_count() {
    every group: Group {
      (place, shown) = (row * group_count + Int(group), plan.year_of(row))
      if shown < year or (shown == year and Int(group) < groups) {
        years.get(shown) is some(record)
          and has_one_more(tallies[place], was[place], record.counts.get(group))
      } else {
        identical(tallies[place], was[place])
      }
    }
  }
}

spec fn has_counted(risk: Risk, was: Risk, world: World, future: Int) -> Bool {
  risk.threshold == was.threshold
    and risk.futures == was.futures + 1
    and risk.crossed_by.size == was.crossed_by.size
    and every by, crossed in risk.crossed_by {
      crossed == was.crossed_by[by] + Int(world.has_crossed(future, risk.threshold, by))
    }
}

spec fn has_merged(risk: Risk, was: Risk, other: Risk) -> Bool {
  risk.threshold == was.threshold
    and risk.futures == was.futures + other.futures
    and risk.crossed_by.size == was.crossed_by.size == other.crossed_by.size
    and every by, crossed in risk.crossed_by {
      crossed == was.crossed_by[by] + other.crossed_by[by]
    }
}

spec fn are_totals(flows: Flows, years: [Year]) -> Bool {
  flows.births == years.sum(year => year.flows.births)
    and flows.arrivals == years.sum(year => year.flows.arrivals)
    and flows.deaths == years.sum(year => year.flows.deaths)
    and flows.departures == years.sum(year => year.flows.departures)
}

proof fn flows_are_the_models(history: History, world: World, future: Int, years: Int) {
  require world.has_history(future, years, history), years >= 0
  claim have_totals(history.years, world, future, years)

  prove every end in 0..years + 1 { have_totals(history.years[..end + 1], world, future, end) }
}

spec fn have_totals(records: [Year], world: World, future: Int, years: Int) -> Bool {
  records.sum(year => year.flows.births) == world.over_years(:born, future, years)
    and records.sum(year => year.flows.arrivals) == world.over_years(:returned, future, years)
    and records.sum(year => year.flows.deaths) == world.over_years(:died, future, years)
    and records.sum(year => year.flows.departures) == world.over_years(:left, future, years)
}

spec fn is_following(futures: Batch, world: World, first: Int, count: Int, year: Int) -> Bool {
  futures.seed == world.seed
    and futures.first == first
    and futures.lanes == count
    and futures.year == year
    and futures.follows(world.village, world.odds)
}

spec fn is_row(
  tally: Tally,
  world: World,
  first: Int,
  count: Int,
  year: Int,
  group: Group,
) -> Bool {
  opaque
  every limit: Int {
    tally.fewer_than(limit)
      == range_list(0, count).count(lane => world.people(first + lane, year, group) < limit)
  }
}

// The tallies of the earlier years are done, and so are those of this year's first groups.
spec fn has_rows(
  tallies: [Tally],
  world: World,
  plan: Plan,
  first: Int,
  count: Int,
  year: Int,
  groups: Int,
) -> Bool {
  tallies.size == plan.row_count() * group_count and every row in 0..plan.row_count() {
    every group: Group {
      shown = plan.year_of(row)
      if shown < year or (shown == year and Int(group) < groups) {
        is_row(tallies[row * group_count + Int(group)], world, first, count, shown, group)
      }
    }
  }
}

spec fn is_band(
  tally: Tally,
  world: World,
  first: Int,
  count: Int,
  year: Int,
  sex: Int,
  ages: Ages,
) -> Bool {
  opaque
  every limit: Int {
    tally.fewer_than(limit)
      == range_list(0, count).count(lane => world.turn(first + lane, year).aged(sex, ages) < limit)
  }
}

spec fn has_bands(
  bands: [[Tally; 2]],
  world: World,
  first: Int,
  count: Int,
  year: Int,
  end: Int,
) -> Bool {
  bands.size == end <= band_count and every band in 0..end {
    every sex in 0..2 {
      is_band(bands[band][sex], world, first, count, year, sex, age_chart.ages_of(band))
    }
  }
}

// The watch has had the earlier years, and this one too if it's for one of the first groups.
spec fn is_watching(
  watch: Watch,
  world: World,
  first: Int,
  count: Int,
  year: Int,
  groups: Int,
) -> Bool {
  watch.lanes == count
    and watch.years.size == year + Int(Int(watch.threshold.group) < groups)
    and every at, people in watch.years {
      every lane in 0..count {
        people.at(lane) == world.people(first + lane, at, watch.threshold.group)
      }
    }
}

spec fn are_watching(
  watches: [Watch],
  world: World,
  first: Int,
  count: Int,
  year: Int,
  groups: Int,
) -> Bool {
  watches.size == world.village.thresholds.size and every at, watch in watches {
    watch.threshold == world.village.thresholds[at]
      and is_watching(watch, world, first, count, year, groups)
  }
}

spec fn all_years(world: World, what: Measure, first: Int, count: Int, years: Int) -> Int {
  range_list(0, count).sum(lane => world.over_years(what, first + lane, years))
}

spec fn has_flows(flows: Flows, world: World, first: Int, count: Int, years: Int) -> Bool {
  flows.births == all_years(world, :born, first, count, years)
    and flows.arrivals == all_years(world, :returned, first, count, years)
    and flows.deaths == all_years(world, :died, first, count, years)
    and flows.departures == all_years(world, :left, first, count, years)
}

proof fn years_add_up(world: World, first: Int, count: Int, year: Int) {
  require year >= 0, count >= 0
  claim every what: Measure {
    all_years(world, what, first, count, year + 1)
      == all_years(world, what, first, count, year) + world.in_year(what, first, count, year)
  }
}

proof fn stays_within_limit(futures: Batch, world: World, first: Int, count: Int, year: Int) {
  require is_following(futures, world, first, count, year),
    not world.any_outgrows(first, count, max(year - 1, 0))
  claim not world.any_outgrows(first, count, year)

  prove every future in first..first + count { world.turn(future, year).is_within_limit() } by {
    lane_is_within_limit(futures, world, future - first)
  }
}

proof fn lane_is_within_limit(futures: Batch, world: World, lane: Int) {
  require futures.seed == world.seed,
    futures.follows(world.village, world.odds),
    0 <= lane < futures.lanes
  claim world.turn(futures.first + lane, futures.year).is_within_limit()

  batch.counts_are_the_models(futures, world.village, world.odds)
  prove futures.population.at(lane)
    == world.turn(futures.first + lane, futures.year).count(village.all_ages)
}

proof fn answers_count_lanes(
  question: Question,
  world: World,
  plan: Plan,
  first: Int,
  count: Int,
  is_counted: fn(Int) -> Bool,
) {
  require count >= 0,
    every lane in 0..count {
      score(question, world, plan, first + lane) == Int(is_counted(lane))
    }

  claim answer(question, world, plan, first, count) == range_list(0, count).count(is_counted)
}

proof fn lanes_are_summed_up(
  outlook: Outlook,
  watches: [Watch],
  world: World,
  first: Int,
  count: Int,
) {
  spec plan = outlook.plan

  require count >= 0, has_rows(outlook.tallies, world, plan, first, count, plan.years + 1, 0)
  require has_bands(outlook.bands, world, first, count, plan.years, band_count)
  require has_flows(outlook.flows, world, first, count, plan.years)
  require are_watching(watches, world, first, count, plan.years + 1, 0),
    outlook.risks.size == watches.size
  require every at, watch in watches { watch.has_risk(outlook.risks[at]) }

  claim outlook.sums_up(world, plan, first, count)

  prove every question: Question {
    if is_asked(question, world.village, plan) {
      outlook.says(question) == answer(question, world, plan, first, count)
    }
  } by {
    if question is :fewer(row, group, limit) {
      unfold is_row(
        outlook.tallies[row * group_count + Int(group)],
        world,
        first,
        count,
        plan.year_of(row),
        group,
      )
      answers_count_lanes(
        question,
        world,
        plan,
        first,
        count,
        lane => world.people(first + lane, plan.year_of(row), group) < limit,
      )
    }

    if question is :fewer_in_band(band, sex, limit) {
      ages = age_chart.ages_of(band)
      answers_count_lanes(
        question,
        world,
        plan,
        first,
        count,
        lane => world.turn(first + lane, plan.years).aged(sex, ages) < limit,
      )
    }

    if question is :crossed(at, by) {
      (years, limit) = (watches[at].years[..by + 1], watches[at].threshold.people)
      prove every lane in 0..count {
        risk.is_ever_below(years, limit, lane)
          == world.has_crossed(first + lane, watches[at].threshold, by)
      } by {
        prove every year in 0..by + 1 {
          years[year].at(lane) == world.people(first + lane, year, watches[at].threshold.group)
        }
      }
    }

    if question is :events(what) {
      prove every end in 0..count + 1 {
        answer(question, world, plan, first, end) == all_years(world, what, first, end, plan.years)
      }
    }
  }
}

// The answers leave nothing in an outlook open.
proof fn has_one_outlook(a: Outlook, b: Outlook, world: World, plan: Plan, first: Int, count: Int) {
  require a.sums_up(world, plan, first, count), b.sums_up(world, plan, first, count)
  claim identical(a, b)

  prove every place in 0..a.tallies.size { identical(a.tallies[place], b.tallies[place]) } by {
    (row, group) = (place / group_count, Group.all[place % group_count])
    prove every limit: Int {
      a.tallies[place].fewer_than(limit) == b.tallies[place].fewer_than(limit)
    } by {
      prove a.says(:fewer(row, group, limit)) == b.says(:fewer(row, group, limit))
    }

    tally.same_counts_are_equal(a.tallies[place], b.tallies[place])
  }

  prove every band in 0..band_count {
    every sex in 0..2 { identical(a.bands[band][sex], b.bands[band][sex]) }
  } by {
    prove every limit: Int {
      a.bands[band][sex].fewer_than(limit) == b.bands[band][sex].fewer_than(limit)
    } by {
      prove a.says(:fewer_in_band(band, sex, limit)) == b.says(:fewer_in_band(band, sex, limit))
    }

    tally.same_counts_are_equal(a.bands[band][sex], b.bands[band][sex])
  }

  prove every at in 0..a.risks.size { identical(a.risks[at], b.risks[at]) } by {
    prove every by in 0..plan.years + 1 {
      a.risks[at].crossed_by[by] == b.risks[at].crossed_by[by]
    } by {
      prove a.says(:crossed(at, by)) == b.says(:crossed(at, by))
    }
  }

  prove a.says(:events(:born)) == b.says(:events(:born))
    and a.says(:events(:returned)) == b.says(:events(:returned))
  prove a.says(:events(:died)) == b.says(:events(:died))
    and a.says(:events(:left)) == b.says(:events(:left))
}

proof fn job_is_taken(setup: Setup, outlook: Outlook, running: [Job], job: Job) {
  require is_accounted_for(setup, outlook, job.first, running)
  claim is_accounted_for(setup, outlook, job.first + job.count, running + [job])

  (world, plan) = (setup.world(), setup.plan)
  prove every question: Question {
    answer(question, world, plan, 0, job.first + job.count)
      == answer(question, world, plan, 0, job.first)
        + answer(question, world, plan, job.first, job.count)
  }
}

proof fn job_is_merged(was: Agenda, finished: FinishedJob, at: Int, merged: Outlook) {
  require not was.has_outgrown, finished.setup == was.setup, was.running.get(at) == finished.job
  require finished.outlook is some(part) and merged.has_merged(was.outlook, part)
  claim is_accounted_for(was.setup, merged, was.taken, was.running.without(at))
}

spec fn Outlook.has_merged(self, was: Outlook, other: Outlook) -> Bool {
  @plan == was.plan
    and @tallies.size == was.tallies.size
    and @bands.size == was.bands.size
    and @risks.size == was.risks.size == other.risks.size
    and (every at, risk in @risks { has_merged(risk, was.risks[at], other.risks[at]) })
    and every question: Question { @says(question) == was.says(question) + other.says(question) }
}

proof fn bands_are_within_limit(world: World, future: Int, year: Int, ages: Ages) {
  spec turn = world.turn(future, year)

  require world.village.is_within_limit(), year >= 0, not world.outgrows(future, year)

  claim turn.aged(women, ages) >= 0
    and turn.aged(men, ages) >= 0
    and turn.count(ages) <= village.max_people

  model.starts_at_census(world, future)
  model.counts_match(world, future, 0, world.village.home, world.village.away)
  model.sums_grow(turn, :home, women, ages.last + 1, village.age_count)
  model.sums_grow(turn, :home, men, ages.last + 1, village.age_count)
}
