// What many futures of a village have in common.
import cores
import parallel
import ./age_chart { Pyramid, band_count }
import ./batch { Batch }
import ./history { Flows, History, Outgrown }
import ./lane_set { LaneCount }
import ./lanes
import ./odds { Odds }
import ./plan { Futures, Plan }
import ./risk { Risk, Watch }
import ./tally { Range, Tally }
import ./village { Group, Village, group_count, men, women }

pub type Outlook {
  plan: Plan,
  tallies: List<Tally>,  // There's one for each group in each year that has a row.
  bands: List<[Tally; 2]>,  // These are the women and men of each age band, in the last year.
  pub readonly flows: Flows = Flows {},  // These are the totals of all years in all futures.
  pub readonly risks: List<Risk>,
}

// The work that the cores share. Every sum is of whole numbers, so the jobs can end in any order.
type Agenda { outlook: Outlook, taken: Int = 0, has_outgrown: Bool = false }

data Job { first: u32, count: u16 }

pub fn project(village: Village, plan: Plan) -> Outlook { project_on(cores.count(), village, plan) }

fn project_on(core_count: Int, village: Village, plan: Plan) -> Outlook {
  require core_count > 0

  (odds, size) = (Odds(village), job_size(plan.futures, core_count))
  agenda = parallel.work_through(
    Agenda { outlook: Outlook(village, plan) },
    // Any more would be queued, and still be run after a future has outgrown.
    at_once: core_count,
    next: (edit agenda) => agenda.take_job(plan.futures, size),
    run: (take job) => some(sum_up(village, odds, plan, job.first, job.count)) catch Outgrown {} {
      none
    },
    finish: (edit agenda, take part) => {
      if part is some(outlook) { agenda.outlook.merge(outlook) } else { agenda.has_outgrown = true }
    },
  )

  if agenda.has_outgrown { fail Outgrown {} }
  agenda.outlook
}

// Shares the futures evenly among the cores, in as few rounds of one batch each as will hold them.
fn job_size(futures: Futures, core_count: Int) -> Int {
  require core_count > 0

  rounds = Int(futures).ceil_div(core_count * lane_set.width)
  Int(futures).ceil_div(core_count * rounds).round_up(lanes.width)
}

fn Agenda.take_job(edit self, futures: Futures, size: Int) -> Job? {
  if @taken == futures or @has_outgrown { return none }
  job = Job { first: u32(@taken), count: u16(min(size, futures - @taken)) }
  @taken += job.count
  job
}

// Returns the outlook of `count` futures, starting with the one numbered `first`.
fn sum_up(village: Village, odds: Odds, plan: Plan, first: u32, count: u16) -> Outlook {
  require count <= lane_set.width, village.is_within_limit()
  tested claim same as sum_up_histories

  if plan.is_plain { return sum_up_histories(village, odds, plan, first, count) }
  sum_up_batch(village, odds, plan, first, count) catch batch.Crowded {} {
    sum_up_histories(village, odds, plan, first, count)
  }
}

fn sum_up_histories(village: Village, odds: Odds, plan: Plan, first: u32, count: u16) -> Outlook {
  require count <= lane_set.width, village.is_within_limit()

  var outlook = Outlook(village, plan)
  for done in 0..Int(count) by lanes.width {
    group = u8(min(lanes.width, count - done))
    for history in follow(village, odds, plan, u32(first + done), group) { outlook.add(history) }
  }

  outlook
}

// This keeps no histories, but sums up all the lanes as each year ends.
fn sum_up_batch(village: Village, odds: Odds, plan: Plan, first: u32, count: LaneCount) -> Outlook {
  var futures = Batch(village, plan.seed, first, count), outlook = Outlook(village, plan)
  var watches = village.thresholds.map(threshold => Watch(threshold, count))
  for year in 0..=Int(plan.years) {
    if year > 0 {
      outlook.flows = outlook.flows.plus(futures.live_year(village, odds))
    }

    for group in Group.all {
      if not plan.has_row(year) and village.thresholds.all(each => each.group != group) { continue }
      people = if group is :population {
        futures.population
      } else {
        futures.count(village.ages_of(group))
      }

      if plan.has_row(year) {
        outlook.tallies[place_of(plan.row_of(year), group)] = Tally.of(people.numbers()[..count])
      }

      for edit watch in watches {
        if watch.threshold.group == group { watch.add_year(people) }
      }
    }
  }

  for band, edit tallies in outlook.bands {
    for sex in [women, men] {
      tallies[sex] = Tally.of(futures.count_sex(sex, age_chart.ages_of(band)).numbers()[..count])
    }
  }

  outlook.risks = watches.map(watch => watch.risk())
  outlook
}

// Returns one of the futures that `project` follows. They're numbered from 1.
pub fn single_future(village: Village, plan: Plan, number: Futures) -> History {
  follow(village, Odds(village), plan, number - 1, 1)[0]
}

fn follow(village: Village, odds: Odds, plan: Plan, first: u32, count: u8) -> List<History> {
  require count <= lanes.width, village.is_within_limit()

  if plan.is_plain {
    return lanes.follow_plainly(village, odds, plan.seed, first, count, plan.years)
  }

  lanes.follow(village, odds, plan.seed, first, count, plan.years)
}

fn Outlook.new(village: Village, plan: Plan) -> Outlook {
  Outlook {
    plan,
    tallies: List.filled(plan.row_count() * group_count, Tally()),
    bands: List.filled(band_count, [Tally(), Tally()]),
    risks: village.thresholds.map(threshold => Risk(threshold, plan.years)),
  }
}

fn place_of(row: Int, group: Group) -> Int { row * group_count + Int(group) }

fn Outlook.add(edit self, history: History) {
  for at, year in history.years {
    @flows = @flows.plus(year.flows)
    if not @plan.has_row(at) { continue }
    row = @plan.row_of(at)
    for group in Group.all { @tallies[place_of(row, group)].add(year.counts.get(group)) }
  }

  for band, edit tallies in @bands {
    for sex in [women, men] {
      tallies[sex].add(age_chart.count_in(history.home_at_end, sex, band))
    }
  }

  for edit risk in @risks { risk.add(history.years) }
}

fn Outlook.merge(edit self, other: Outlook) {
  for at, edit tally in @tallies { tally.merge(other.tallies[at]) }
  for band, edit tallies in @bands {
    for sex in [women, men] { tallies[sex].merge(other.bands[band][sex]) }
  }

  for at, edit risk in @risks { risk.merge(other.risks[at]) }
  @flows = @flows.plus(other.flows)
}

// Returns a group's likely range, this many years after the census.
pub fn Outlook.range(self, year: Int, group: Group) -> Range {
  require @plan.has_row(year)

  @tallies[place_of(@plan.row_of(year), group)].likely_range()
}

pub fn Outlook.last_pyramid(self) -> Pyramid {
  @bands.map(tallies => [tallies[women].likely_range(), tallies[men].likely_range()])
}
