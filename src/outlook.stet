// What many futures of a village have in common.
part agenda, promises, proofs/outlook

import cores
import parallel
import ./age_chart { Pyramid, band_count }
import ./counted_lanes/counted_lanes
import ./history { Flows, History, Outgrown, Year }
import ./model { Measure, World }
import ./odds { Odds }
import ./plan as plans { Futures, Plan }
import ./ranked_lanes/batch { Batch }
import ./ranked_lanes/counter { Counter }
import ./ranked_lanes/lane_set { LaneCount }
import ./risk { Risk, Watch }
import ./survey { Question, answer, is_asked, score }
import ./tally { Range, Rounding, Tally }
import ./village { Ages, Group, People, Threshold, Village, group_count, men, women }

pub type Outlook {
  pub readonly plan: Plan,
  tallies: List<Tally>,  // There's one for each group in each year that has a row.
  bands: List<[Tally; 2]>,  // These are the women and men of each age band, in the last year.
  pub readonly flows: Flows = Flows {},  // These are the totals of all years in all futures.
  pub readonly risks: List<Risk>,
}

// The outlook has each of `count` futures in it once, from the one numbered `first`, and no other.
pub spec fn Outlook.sums_up(self, world: World, plan: Plan, first: Int, count: Int) -> Bool {
  @is_for(world.village, plan, count) and every question: Question {
    if is_asked(question, world.village, plan) {
      @says(question) == answer(question, world, plan, first, count)
    }
  }
}

pub spec fn Outlook.is_for(self, village: Village, plan: Plan, futures: Int) -> Bool {
  @plan == plan
    and @tallies.size == plan.row_count() * group_count
    and @bands.size == band_count
    and @risks.size == village.thresholds.size
    and every at, risk in @risks {
      risk.threshold == village.thresholds[at]
        and risk.futures == futures
        and risk.crossed_by.size == plan.years + 1
    }
}

pub spec fn Outlook.without_risks(self) -> Outlook { Outlook { ..self, risks: [] } }

pub spec fn Outlook.says(self, question: Question) -> Int {
  match question {
    :fewer(row, group, limit) => if @tallies.get(row * group_count + Int(group)) is some(tally) {
      tally.fewer_than(limit)
    } else {
      0
    }
    :fewer_in_band(band, sex, limit) => if band < @bands.size and sex < 2 {
      @bands[band][sex].fewer_than(limit)
    } else {
      0
    }
    :crossed(at, by) => if @risks.get(at) is some(risk) {
      risk.crossed_by.get(by) else 0
    } else {
      0
    }
    :events(:born) => @flows.births
    :events(:returned) => @flows.arrivals
    :events(:died) => @flows.deaths
    :events(:left) => @flows.departures
    :events(_) => 0
  }
}

// Returns the outlook of `count` futures, starting with the one numbered `first`.
fn sum_up(village: Village, odds: Odds, plan: Plan, first: u32, count: u16) -> Outlook {
  require count <= lane_set.width, village.is_within_limit()
  spec world = World { village, odds, seed: plan.seed }
  claim same as sum_up_histories
  claim fails == world.any_outgrows(first, count, plan.years)
  claim if succeeds { result.sums_up(world, plan, first, count) }

  // Comparing a report with the plain one would show nothing if both came from the lanes.
  claim if plan.is_plain {
    sum_up_batch never called and counted_lanes.follow never called
  }

  // Any other run is in lanes, even where a batch can't be used.
  claim if not plan.is_plain { counted_lanes.follow_plainly never called }

  if plan.is_plain or odds.has_families() {
    return sum_up_histories(village, odds, plan, first, count)
  }

  outlook = sum_up_batch(village, odds, plan, first, count) catch batch.Crowded {} {
    return sum_up_histories(village, odds, plan, first, count)
  }

  prove every other: Outlook {
    if other.sums_up(world, plan, first, count) { identical(outlook, other) }
  } by {
    has_one_outlook(outlook, other, world, plan, first, count)
  }

  outlook
}

fn sum_up_histories(village: Village, odds: Odds, plan: Plan, first: u32, count: u16) -> Outlook {
  require count <= lane_set.width, village.is_within_limit()
  spec world = World { village, odds, seed: plan.seed }
  claim fails == world.any_outgrows(first, count, plan.years)
  claim if succeeds { result.sums_up(world, plan, first, count) }

  var outlook = Outlook(village, plan), done: Size = 0
  while done < count {
    // The futures so far are each in the outlook once, and none of them has outgrown the limit.
    invariant done <= count and outlook.sums_up(world, plan, first, done)
    invariant not world.any_outgrows(first, done, plan.years)

    group = u8(min(counted_lanes.row_size, count - done))
    for lane, history in follow(village, odds, plan, u32(first + done), group) {
      invariant outlook.sums_up(world, plan, first, done + lane)

      outlook.add(
        history,
        proof_only(world),
        proof_only(first + done + lane),
        proof_only(done + lane),
      )
    }

    done += group
  }

  outlook
}

// This keeps no histories, but sums up all the lanes as each year ends.
fn sum_up_batch(village: Village, odds: Odds, plan: Plan, first: u32, count: LaneCount) -> Outlook {
  proved require village.is_within_limit() and not odds.has_families()
  spec world = World { village, odds, seed: plan.seed }
  claim never panics
  claim if succeeds {
    result.sums_up(world, plan, first, count) and not world.any_outgrows(first, count, plan.years)
  }

  var futures = Batch(village, plan.seed, first, count), flows = Flows {}
  var tallies = List.filled(plan.row_count() * group_count, Tally())
  var watches = village.thresholds.map(threshold => Watch(threshold, count))
  proof plans.rows_are_years(plan, 0)
  for year in 0..Int(plan.years) + 1 {
    spec lived = max(year - 1, 0)

    invariant is_following(futures, world, first, count, lived)
    invariant has_rows(tallies, world, plan, first, count, year, 0)
    invariant are_watching(watches, world, first, count, year, 0)
    invariant has_flows(flows, world, first, count, lived) and flows.are_at_most(lived << 25)
    invariant not world.any_outgrows(first, count, lived)

    if year > 0 {
      flows = flows.plus(futures.live_year(village, odds))
      proof years_add_up(world, first, count, year - 1)
    }

    proof stays_within_limit(futures, world, first, count, year)
    count_groups(futures, village, plan, edit tallies, edit watches, proof_only(world))
  }

  risks = watches.map(watch => watch.risk())
  bands = count_bands(futures, proof_only(world))
  outlook = Outlook { plan, tallies, bands, flows, risks }
  proof lanes_are_summed_up(outlook, watches, world, first, count)
  outlook
}

// Gives this year's count of each group to the tallies and the watches that want it.
fn count_groups(
  futures: Batch,
  village: Village,
  plan: Plan,
  edit tallies: List<Tally>,
  edit watches: List<Watch>,
  world: ProofOnly<World>,
) {
  spec first = futures.first
  spec count = futures.lanes
  proved require world.village == village
    and is_following(futures, world, first, count, futures.year)
  proved require futures.year <= plan.years
    and has_rows(tallies, world, plan, first, count, futures.year, 0)
  proved require are_watching(watches, world, first, count, futures.year, 0)
  claim never panics
  claim has_rows(tallies, world, plan, first, count, futures.year + 1, 0)
  claim are_watching(watches, world, first, count, futures.year + 1, 0)

  year = futures.year
  proof plans.rows_are_years(plan, year)
  proof batch.counts_are_the_models(futures, world.village, world.odds)
  for done, group in Group.all {
    invariant has_rows(tallies, world, plan, first, count, year, done)
    invariant are_watching(watches, world, first, count, year, done)

    prove Int(group) == done
    if not plan.has_row(year) and village.thresholds.all(each => each.group != group) { continue }
    people = if group is :population {
      futures.population
    } else {
      futures.count(village.ages_of(group))
    }

    prove every lane in 0..count { people.at(lane) == world.people(first + lane, year, group) }
    if plan.has_row(year) {
      tally = tally_lanes(people, futures.lanes)
      prove is_row(tally, world, first, count, year, group)
      tallies[place_of(plan.row_of(year), group)] = tally
    }

    spec before = watches
    for at, edit watch in watches {
      invariant watches.size == before.size
      invariant every later in at..watches.size { identical(watches[later], before[later]) }
      invariant every each in 0..at {
        is_watching(watches[each], world, first, count, year, done + 1)
          and watches[each].threshold == before[each].threshold
      }

      if watch.threshold.group == group { watch.add_year(people) }
    }
  }
}

fn count_bands(futures: Batch, world: ProofOnly<World>) -> List<[Tally; 2]> {
  proved require is_following(futures, world, futures.first, futures.lanes, futures.year)
  claim never panics
  claim has_bands(result, world, futures.first, futures.lanes, futures.year, band_count)

  var bands = List<[Tally; 2]>()
  for band in 0..band_count {
    ages = age_chart.ages_of(band)
    bands.push([count_band(futures, women, ages, world), count_band(futures, men, ages, world)])
  }

  bands
}

fn count_band(futures: Batch, sex: Int, ages: Ages, world: ProofOnly<World>) -> Tally {
  spec first = futures.first
  proved require is_following(futures, world, first, futures.lanes, futures.year) and 0 <= sex < 2
  claim never panics
  claim is_band(result, world, first, futures.lanes, futures.year, sex, ages)

  proof batch.counts_are_the_models(futures, world.village, world.odds)
  people = futures.count_sex(sex, ages)
  prove every lane in 0..futures.lanes {
    people.at(lane) == world.turn(first + lane, futures.year).aged(sex, ages)
  }

  tally_lanes(people, futures.lanes)
}

fn tally_lanes(people: Counter, count: LaneCount) -> Tally {
  claim never panics
  claim every limit: Int {
    result.fewer_than(limit) == range_list(0, count).count(lane => people.at(lane) < limit)
  }

  numbers = people.numbers()

  Tally.of(numbers[..count])
}

// Returns one of the futures that `project` follows. They're numbered from 1.
pub fn single_future(village: Village, plan: Plan, number: Futures) -> History {
  spec world = World { village, odds: Odds(village), seed: plan.seed }
  claim fails == world.outgrows(number - 1, plan.years)
  claim if succeeds { world.has_history(number - 1, plan.years, result) }

  follow(village, Odds(village), plan, number - 1, 1)[0]
}

fn follow(village: Village, odds: Odds, plan: Plan, first: u32, count: u8) -> List<History> {
  require count <= counted_lanes.row_size, village.is_within_limit()
  spec world = World { village, odds, seed: plan.seed }
  claim fails == world.any_outgrows(first, count, plan.years)
  claim if succeeds {
    counted_lanes.are_histories(result, world, first, count, plan.years)
  }

  if plan.is_plain {
    return counted_lanes.follow_plainly(village, odds, plan.seed, first, count, plan.years)
  }

  counted_lanes.follow(village, odds, plan.seed, first, count, plan.years)
}

fn Outlook.new(village: Village, plan: Plan) -> Outlook {
  claim never panics
  claim result.is_for(village, plan, 0) and every question: Question { result.says(question) == 0 }

  Outlook {
    plan,
    tallies: List.filled(plan.row_count() * group_count, Tally()),
    bands: List.filled(band_count, [Tally(), Tally()]),
    risks: village.thresholds.map(threshold => Risk(threshold, plan.years)),
  }
}

fn place_of(row: Int, group: Group) -> Int { row * group_count + Int(group) }

// Adds the history of the next future.
fn Outlook.add(
  edit self,
  history: History,
  world: ProofOnly<World>,
  future: ProofOnly<Int>,
  futures: ProofOnly<Int>,
) {
  proved require @is_for(world.village, @plan, futures)
    and world.has_history(future, @plan.years, history)
  claim @is_for(world.village, old @plan, futures + 1)
  claim every question: Question {
    if is_asked(question, world.village, @plan) {
      @says(question) == (old self).says(question) + score(question, world, @plan, future)
    }
  }

  prove every at, year in history.years {
    every group: Group { year.counts.get(group) == world.people(future, at, group) }
  } by {
    unfold world.has_year(future, at, year)
  }

  add_rows(edit @tallies, @plan, history.years)
  add_bands(edit @bands, history.home_at_end)
  @flows = @flows.plus(total_flows(history.years))
  for at, edit risk in @risks {
    invariant every done in 0..at { has_counted(@risks[done], (old @risks)[done], world, future) }

    risk.add(history.years)
  }

  proof flows_are_the_models(history, world, future, @plan.years)
  prove every band in 0..band_count {
    every sex in 0..2 {
      age_chart.count_in(history.home_at_end, sex, band)
        == world.turn(future, @plan.years).aged(sex, age_chart.ages_of(band))
    }
  }

  proof plans.rows_are_years(@plan, 0)
}

fn add_rows(edit tallies: List<Tally>, plan: Plan, years: [Year]) {
  proved require tallies.size == plan.row_count() * group_count and years.size == plan.years + 1
  claim has_added(tallies, old tallies, plan, years, years.size, 0)

  for at, year in years {
    proof plans.rows_are_years(plan, at)
    if not plan.has_row(at) { continue }
    row = plan.row_of(at)
    for done, group in Group.all {
      invariant has_added(tallies, old tallies, plan, years, at, done)

      tallies[place_of(row, group)].add(year.counts.get(group))
    }
  }
}

fn add_bands(edit bands: List<[Tally; 2]>, people: People) {
  proved require bands.size == band_count
  claim bands.size == band_count and every band in 0..band_count {
    every sex in 0..2 {
      has_one_more(bands[band][sex], (old bands)[band][sex], age_chart.count_in(people, sex, band))
    }
  }

  for band, edit tallies in bands {
    invariant every done in 0..band {
      every sex in 0..2 {
        has_one_more(
          bands[done][sex],
          (old bands)[done][sex],
          age_chart.count_in(people, sex, done),
        )
      }
    }

    tallies[women].add(age_chart.count_in(people, women, band))
    tallies[men].add(age_chart.count_in(people, men, band))
  }
}

fn total_flows(years: [Year]) -> Flows {
  claim are_totals(result, years)

  var flows = Flows {}
  for year in years { flows = flows.plus(year.flows) }

  flows
}

fn Outlook.merge(edit self, other: Outlook) {
  require other.tallies.size == @tallies.size,
    other.bands.size == @bands.size,
    other.risks.size == @risks.size
  claim @has_merged(old self, other)

  for at, edit tally in @tallies {
    invariant every done in 0..at {
      is_sum(@tallies[done], (old @tallies)[done], other.tallies[done])
    }

    tally.merge(other.tallies[at])
  }

  for band, edit tallies in @bands {
    invariant every done in 0..band {
      every sex in 0..2 {
        is_sum(@bands[done][sex], (old @bands)[done][sex], other.bands[done][sex])
      }
    }

    tallies[women].merge(other.bands[band][women])
    tallies[men].merge(other.bands[band][men])
  }

  for at, edit risk in @risks {
    invariant every done in 0..at {
      has_merged(@risks[done], (old @risks)[done], other.risks[done])
    }

    risk.merge(other.risks[at])
  }

  @flows = @flows.plus(other.flows)
}

// Returns a group's likely range, this many years after the census.
pub fn Outlook.range(self, year: Int, group: Group) -> Range {
  require @plan.has_row(year)

  @tallies[place_of(@plan.row_of(year), group)].likely_range()
}

pub fn Outlook.last_pyramid(self) -> Pyramid {
  @bands.map(tallies => [tallies[women].likely_range(), tallies[men].likely_range()])
}
