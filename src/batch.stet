// Follows up to 512 futures of a village whose cohorts are small, one in each lane. The people are
// kept as ranks, so all but the draws takes one instruction for every lane at once.
import ./counter { Counter }
import ./folk { Events, Folk, overrun }
import ./history { Flows }
import ./lane_dice { LaneDice, Throw, no_throw }
import ./lane_set { LaneCount, LaneSet, both, either, first_lanes, new_list, no_lanes, without }
import ./odds { Fates, Odds }
import ./village {
  Age, Ages, Cohorts, Village, age_count, all_ages, headcount, max_people, men, nobody, oldest,
  women,
}

// These futures have too many people for ranks, so they need src/lanes.stet.
pub data Crowded {}

// Sorting a cohort into ranks takes time by the square of its size, however few lanes there are.
// This is about where that stops paying.
fn largest_cohort(lanes: LaneCount) -> Size { 6 + lanes / 6 }

// A year can at most double the people, and they have to fit a Counter.
const max_ranks = 32_767

pub type Batch {
  dice: LaneDice,
  lanes: LaneCount,
  year: Size = 0,
  folk: [Folk; 2],
  pub readonly population: Counter = Counter(),
  ever_lived: Size,  // No lane has had more people than this in all.

  // These are scratch space.
  next: Folk,
  throws: [List<Throw>; 2] = [[], []],
  events: Events,
}

// Starts `count` futures at the census, from the one numbered `first`.
pub fn Batch.new(village: Village, seed: Int, first: u32, count: LaneCount) -> Batch {
  for cohorts in [village.home[women], village.home[men], village.away[women], village.away[men]] {
    if cohorts.any(people => people > largest_cohort(count)) { fail Crowded {} }
  }

  lanes = first_lanes(count)
  var batch = Batch {
    dice: LaneDice(seed, first, count),
    lanes: count,
    folk: [
      Folk(village.home[women], village.away[women], lanes),
      Folk(village.home[men], village.away[men], lanes),
    ],
    ever_lived: headcount(village.home) + headcount(village.away),
    next: Folk(nobody, nobody, lanes),
    events: Events { died: new_list(), left: new_list(), returned: new_list() },
  }

  batch.population = batch.count(all_ages)
  batch
}

// Counts those at home.
pub fn Batch.count(self, ages: Ages) -> Counter {
  var counter = Counter()
  for folk in @folk { counter.add_each(folk.home.aged(ages)) }
  counter
}

pub fn Batch.count_sex(self, sex: Int, ages: Ages) -> Counter {
  var counter = Counter()
  counter.add_each(@folk[sex].home.aged(ages))
  counter
}

// Returns the year's flows, summed over the lanes.
pub fn Batch.live_year(edit self, village: Village, odds: Odds) -> Flows {
  @make_room()
  @dice.next_year(odds.bad_harvest)
  babies = @have_babies(odds)
  var arrivals = Counter(), deaths = Counter(), departures = Counter()
  for sex in [women, men] {
    @next.home.restart(babies[sex])
    @next.away.clear()
    @next.away.add_nobody(0)
    @ever_lived += @next.home.at(0).size
    @grow_older(village, odds.fates[sex], sex)
    deaths.add_each(@events.died[..@folk[sex].home.size()])
    departures.add_each(@events.left[..@folk[sex].home.size()])
    arrivals.add_each(@events.returned[..@folk[sex].away.size()])
    swap(edit @folk[sex], edit @next)
  }

  // Those who can't return aren't followed, so this can't tell whether a lane has outgrown.
  if @ever_lived > max_people { fail Crowded {} }

  // The population is counted afresh, and the flows were counted as they happened.
  (births, population) = (babies[women].plus(babies[men]), @count(all_ages))
  if population.plus(deaths).plus(departures) != @population.plus(births).plus(arrivals) {
    panic("someone appeared or vanished in a lane")
  }

  @population = population
  @year += 1
  Flows {
    births: births.total(),
    arrivals: arrivals.total(),
    deaths: deaths.total(),
    departures: departures.total(),
  }
}

fn Batch.make_room(edit self) {
  var height: Size = 0, all_ranks: Size = 0, longest: Size = 0
  for folk in @folk {
    height = max(height, max(folk.home.height(), folk.away.height()))
    longest = max(longest, max(folk.home.size(), folk.away.size()))
    all_ranks += folk.home.size() + folk.away.size()
  }

  // Giving up wastes the years so far, so a cohort may grow well past the size that pays.
  if height > 2 * largest_cohort(@lanes) or all_ranks > max_ranks { fail Crowded {} }
  for edit throws in @throws { throws.grow_to(2 * height, no_throw) }
  @events.died.grow_to(longest + overrun, no_lanes)
  @events.left.grow_to(longest + overrun, no_lanes)
  @events.returned.grow_to(longest + overrun, no_lanes)
}

// Returns the girls and the boys.
simd fn Batch.have_babies(edit self, odds: Odds) -> [Counter; 2] {
  // These lists are long enough, and aren't needed until later in the year.
  edit girls = @events.died
  edit boys = @events.left
  var count: Size = 0
  for age, cutoffs in odds.babies {
    if cutoffs.either == 0 { continue }
    for person, lanes in @folk[women].home.at(age) {
      @dice.throw_baby(age, person, cutoffs, lanes, edit @throws[0][person])
    }

    // Reading each throw just after making it would stall the processor.
    for person, lanes in @folk[women].home.at(age) {
      (boy, baby) = (@throws[0][person].boy(), @throws[0][person].baby())
      girls[count] = both(lanes, without(baby, boy))
      boys[count] = both(lanes, boy)
      count += 1
    }
  }

  var babies = [Counter(); 2]
  babies[women].add_each(girls[..count])
  babies[men].add_each(boys[..count])
  babies
}

// Takes one sex through the year, into `next`. Each cohort's throws are only read after the next
// one's are made, since reading a whole set just after writing its parts would stall the processor.
simd fn Batch.grow_older(edit self, village: Village, fates: Fates, sex: Int) {
  require 0 <= sex < 2

  folk = @folk[sex]
  last_return = fates.find_last_where(fate => fate.returns > fate.dies) else -1
  var thrown: Size = 0
  for age in 0..=age_count {
    last_thrown = thrown
    if age <= oldest {
      (home, away) = (folk.home.at(age), folk.away.at(age))
      thrown = home.size + away.size
      if @year <= age < oldest {
        // Nobody joins a cohort, so no lane has more of it than the census did.
        thrown = min(thrown, Int(village.home[sex][age - @year]) + village.away[sex][age - @year])
      }

      if thrown > 0 {
        @dice.throw_fates(sex, age, fates[age], home, away, edit @throws[age % 2][..thrown])
      }
    }

    if age == 0 { continue }
    (throws, can_return) = (@throws[(age - 1) % 2][..last_thrown], min(age, oldest) <= last_return)
    folk.settle(age - 1, throws, can_return, edit @next, edit @events)
  }

  @next.home.merge_oldest()
  @next.away.merge_oldest()
}
