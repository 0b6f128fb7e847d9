// The chance of falling below a threshold, and whether it calls for a warning.
import ./history { Year }
import ./ranked_lanes/counter { Counter }
import ./ranked_lanes/lane_set { LaneCount, LaneSet, both, first_lanes, is_in, size_of, width }
import ./village { Share, Threshold }

pub type Risk {
  pub readonly threshold: Threshold,
  pub readonly futures: Size,
  // For each year, the futures that have been below it by then.
  pub readonly crossed_by: List<Size>,
} where crossed_by.size > 0
  // No chance is above 100%, and a future that has crossed stays counted.
  claim is_running_count(@crossed_by, @futures)

spec fn is_running_count(crossed_by: [Size], futures: Int) -> Bool {
  (every crossed in crossed_by { crossed <= futures })
    and every by in 1..crossed_by.size { crossed_by[by - 1] <= crossed_by[by] }
}

pub fn Risk.new(threshold: Threshold, years: u16) -> Risk {
  claim result.threshold == threshold and result.crossed_by.size == years + 1
  claim result.futures == 0 and every crossed in result.crossed_by { crossed == 0 }

  Risk { threshold, futures: 0, crossed_by: List.filled(Int(years) + 1, 0) }
}

// Counts one future.
pub fn Risk.add(edit self, years: [Year]) {
  require years.size == @crossed_by.size
  claim @threshold == old @threshold
  claim @futures == old @futures + 1 and @crossed_by.size == years.size
  claim every by in 0..years.size {
    @crossed_by[by]
      == (old @crossed_by)[by]
        + Int(any at in 0..by + 1 { years[at].counts.get(@threshold.group) < @threshold.people })
  }

  @futures += 1
  first =
    years.find_where(year => year.counts.get(@threshold.group) < @threshold.people) else return
  for by in first..years.size { @crossed_by[by] += 1 }
}

// Watches a threshold in many futures at once, with one in each of the first lanes.
pub type Watch {
  pub readonly threshold: Threshold,
  pub readonly lanes: LaneCount,
  pub readonly years: ProofOnly<List<Counter>> = proof_only([]),  // The group's size in each year.
  never_below: LaneSet,
  crossed_by: List<Size> = [],
}
  claim @crossed_by.size == @years.size
  claim every by, crossed in @crossed_by {
    crossed == lanes_crossed(@years[..by + 1], @threshold.people, @lanes)
  }
  claim every lane in 0..width {
    is_in(lane, @never_below)
      == (lane < @lanes and not is_ever_below(@years, @threshold.people, lane))
  }

pub spec fn is_ever_below(years: [Counter], limit: Int, lane: Int) -> Bool {
  any people in years { people.at(lane) < limit }
}

pub spec fn lanes_crossed(years: [Counter], limit: Int, lanes: Int) -> Int {
  range_list(0, lanes).count(lane => is_ever_below(years, limit, lane))
}

pub fn Watch.new(threshold: Threshold, lanes: LaneCount) -> Watch {
  claim result.threshold == threshold and result.lanes == lanes and result.years.size == 0

  Watch { threshold, lanes, never_below: first_lanes(lanes) }
}

pub fn Watch.add_year(edit self, people: Counter) {
  claim never panics
  claim @threshold == old @threshold and @lanes == old @lanes and @years == old @years + [people]

  never_below = both(@never_below, people.at_least(@threshold.people))
  spec years = @years + [people]

  prove every end in 0..width + 1 {
    range_list(0, end).count(lane => is_in(lane, never_below))
        + lanes_crossed(years, @threshold.people, min(end, @lanes))
      == min(end, @lanes)
  }

  @crossed_by.push(@lanes - size_of(never_below))
  (@never_below, @years) = (never_below, proof_only(years))
}

// As in `Risk.add`, each future counts once, from the first year in which it's below.
pub spec fn Watch.has_risk(self, risk: Risk) -> Bool {
  risk.threshold == @threshold
    and risk.futures == @lanes
    and risk.crossed_by.size == @years.size
    and every by, crossed in risk.crossed_by {
      crossed == lanes_crossed(@years[..by + 1], @threshold.people, @lanes)
    }
}

pub fn Watch.risk(self) -> Risk {
  proved require @years.size > 0
  claim never panics
  claim @has_risk(result)

  prove every by in 1..@years.size { @crossed_by[by - 1] <= @crossed_by[by] }

  Risk { threshold: @threshold, futures: @lanes, crossed_by: @crossed_by }
}

pub fn Risk.merge(edit self, other: Risk) {
  require other.crossed_by.size == @crossed_by.size
  claim @threshold == old @threshold
  claim @futures == old @futures + other.futures and @crossed_by.size == other.crossed_by.size
  claim every by in 0..@crossed_by.size {
    @crossed_by[by] == (old @crossed_by)[by] + other.crossed_by[by]
  }

  @futures += other.futures
  for by, edit crossed in @crossed_by { crossed += other.crossed_by[by] }
}

// Returns how many futures are ever below the threshold.
pub fn Risk.crossed(self) -> Size {
  claim @crossed_by.last() == result

  @crossed_by[@crossed_by.size - 1]
}

pub spec fn Risk.is_due(self) -> Bool {
  reaches(@crossed_by.last() else 0, @futures, @threshold.level)
}

// If a warning is due, returns how many years after the census the level is first reached.
pub fn Risk.warning(self) -> Int? {
  require @futures > 0
  claim (result is not none) == @is_due()
  claim if result is some(year) {
    0 <= year < @crossed_by.size
      and reaches(@crossed_by[year], @futures, @threshold.level)
      and every earlier in 0..year {
        not reaches(@crossed_by[earlier], @futures, @threshold.level)
      }
  }

  // The assembly is never alarmed by what no future shows, or left unwarned of what all do.
  claim if @crossed() == 0 { result is none }
  claim if @crossed() == @futures { result is not none }

  if @share(@crossed()) < @threshold.level { return none }
  @crossed_by.find_where(crossed => @share(crossed) >= @threshold.level)
}

// It's rounded down, so that the share that's printed reaches a level just when the exact one does.
pub fn Risk.share(self, crossed: Size) -> Share {
  require @futures > 0
  claim every level: Share { (result >= level) == reaches(crossed, @futures, level) }

  Share.units(crossed * Share(100).units / @futures)
}

// A level's units are tenths of a percent.
spec fn reaches(crossed: Int, futures: Int, level: Share) -> Bool {
  1000 * crossed >= level.units * futures
}
