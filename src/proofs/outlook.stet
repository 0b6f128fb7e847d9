// The terms and lemmas that tie an outlook to the model's futures.
part of outlook

spec fn has_one_more(tally: Tally, was: Tally, people: Int) -> Bool {
  every limit: Int {
    tally.fewer_than(limit) == was.fewer_than(limit) + Int(people < limit)
  }
}

spec fn is_sum(tally: Tally, a: Tally, b: Tally) -> Bool {
  every limit: Int {
    tally.fewer_than(limit) == a.fewer_than(limit) + b.fewer_than(limit)
  }
}

// The tallies have had the counts of the earlier years, and of this year's first groups.
spec fn has_added(
  tallies: [Tally],
  was: [Tally],
  plan: Plan,
  years: [Year],
  year: Int,
  groups: Int,
) -> Bool {
  tallies.size == was.size == plan.row_count() * group_count and every row in 0..plan.row_count() {
    every group: Group {
      (place, shown) = (row * group_count + Int(group), plan.year_of(row))
      if shown < year or (shown == year and Int(group) < groups) {
        years.get(shown) is some(record)
          and has_one_more(tallies[place], was[place], record.counts.get(group))
      } else {
        identical(tallies[place], was[place])
      }
    }
  }
}

spec fn has_counted(risk: Risk, was: Risk, world: World, future: Int) -> Bool {
  risk.threshold == was.threshold
    and risk.futures == was.futures + 1
    and risk.crossed_by.size == was.crossed_by.size
    and every by, crossed in risk.crossed_by {
      crossed == was.crossed_by[by] + Int(world.has_crossed(future, risk.threshold, by))
    }
}

spec fn has_merged(risk: Risk, was: Risk, other: Risk) -> Bool {
  risk.threshold == was.threshold
    and risk.futures == was.futures + other.futures
    and risk.crossed_by.size == was.crossed_by.size == other.crossed_by.size
    and every by, crossed in risk.crossed_by {
      crossed == was.crossed_by[by] + other.crossed_by[by]
    }
}

spec fn are_totals(flows: Flows, years: [Year]) -> Bool {
  flows.births == years.sum(year => year.flows.births)
    and flows.arrivals == years.sum(year => year.flows.arrivals)
    and flows.deaths == years.sum(year => year.flows.deaths)
    and flows.departures == years.sum(year => year.flows.departures)
}

proof fn flows_are_the_models(history: History, world: World, future: Int, years: Int) {
  require world.has_history(future, years, history), years >= 0
  claim have_totals(history.years, world, future, years)

  prove every end in 0..years + 1 { have_totals(history.years[..end + 1], world, future, end) } by {
    unfold world.has_year(future, end, history.years[end])
  }
}

spec fn have_totals(records: [Year], world: World, future: Int, years: Int) -> Bool {
  records.sum(year => year.flows.births) == world.over_years(:born, future, years)
    and records.sum(year => year.flows.arrivals) == world.over_years(:returned, future, years)
    and records.sum(year => year.flows.deaths) == world.over_years(:died, future, years)
    and records.sum(year => year.flows.departures) == world.over_years(:left, future, years)
}
