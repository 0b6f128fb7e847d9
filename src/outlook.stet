// What many futures of a village have in common.
import parallel
import ./age_chart { Pyramid, band_count }
import ./history { Flows, History }
import ./lanes
import ./odds { Odds }
import ./plan { Futures, Plan }
import ./risk { Risk }
import ./tally { Range, Tally }
import ./village { Group, Village, group_count, men, women }

// The cores share out this many parts of the futures, and each part has its own tallies.
const parts = 16

pub type Outlook {
  plan: Plan,
  tallies: List<Tally>,  // There's one for each group in each year that has a row.
  bands: List<[Tally; 2]>,  // These are the women and men of each age band, in the last year.
  pub readonly flows: Flows = Flows {},  // These are the totals of all years in all futures.
  pub readonly risks: List<Risk>,
}

pub fn project(village: Village, plan: Plan) -> Outlook {
  odds = Odds(village)
  parallel.fold(
    Int(plan.futures).ceil_div(lanes.width),
    parts,
    Outlook(village, plan),
    (edit outlook, batch) => {
      first = u32(batch * lanes.width)
      count = u8(min(lanes.width, plan.futures - first))
      for history in follow(village, odds, plan, first, count) { outlook.add(history) }
    },
    (edit outlook, take later) => outlook.merge(later),
  )
}

// Returns one of the futures that `project` follows. They're numbered from 1.
pub fn single_future(village: Village, plan: Plan, number: Futures) -> History {
  follow(village, Odds(village), plan, number - 1, 1)[0]
}

fn follow(village: Village, odds: Odds, plan: Plan, first: u32, count: u8) -> List<History> {
  if plan.is_plain {
    return lanes.follow_plainly(village, odds, plan.seed, first, count, plan.years)
  }

  lanes.follow(village, odds, plan.seed, first, count, plan.years)
}

fn Outlook.new(village: Village, plan: Plan) -> Outlook {
  Outlook {
    plan,
    tallies: List.filled(plan.row_count() * group_count, Tally()),
    bands: List.filled(band_count, [Tally(), Tally()]),
    risks: village.thresholds.map(threshold => Risk(threshold, plan.years)),
  }
}

fn place_of(row: Int, group: Group) -> Int { row * group_count + Int(group) }

fn Outlook.add(edit self, history: History) {
  for at, year in history.years {
    @flows = @flows.plus(year.flows)
    if not @plan.has_row(at) { continue }
    row = @plan.row_of(at)
    for group in Group.all { @tallies[place_of(row, group)].add(year.counts.get(group)) }
  }

  for band, edit tallies in @bands {
    for sex in [women, men] {
      tallies[sex].add(age_chart.count_in(history.home_at_end, sex, band))
    }
  }

  for edit risk in @risks { risk.add(history.years) }
}

fn Outlook.merge(edit self, other: Outlook) {
  for at, edit tally in @tallies { tally.merge(other.tallies[at]) }
  for band, edit tallies in @bands {
    for sex in [women, men] { tallies[sex].merge(other.bands[band][sex]) }
  }

  for at, edit risk in @risks { risk.merge(other.risks[at]) }
  @flows = @flows.plus(other.flows)
}

// Returns a group's likely range, this many years after the census.
pub fn Outlook.range(self, year: Int, group: Group) -> Range {
  require @plan.has_row(year)

  @tallies[place_of(@plan.row_of(year), group)].likely_range()
}

pub fn Outlook.last_pyramid(self) -> Pyramid {
  @bands.map(tallies => [tallies[women].likely_range(), tallies[men].likely_range()])
}
