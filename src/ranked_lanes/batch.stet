// The ranked lanes follow a batch of up to 512 futures of a village whose cohorts are small, one in
// each lane. The people are kept as ranks, so all but the draws takes one instruction for every
// lane at once. They don't follow families.
part proofs/batch

import ../dice { Cutoffs, Key, drawn, keys_after, ticket_of }
import ../history { Flows }
import ../model { Measure, Turn, World, draws_below }
import ../odds { Fate, Fates, Odds }
import ../village {
  Age, Ages, People, Village, age_count, all_ages, headcount, max_people, men, nobody, oldest,
  women,
}
import ./counter { Counter, max_number }
import ./folk { Cohort, EventSets, Folk, Outcome, overrun }
import ./lane_dice { LaneDice, Throw, no_throw }
import ./lane_set {
  LaneCount, LaneSet, both, first_lanes, is_in, new_list, no_lanes, times_in, width, without,
}
import ./ranks { Ranks, is_cohort }

// These futures have too many people for ranks, so they need the counted lanes.
pub data Crowded {}

// Sorting a cohort into ranks takes time by the square of its size, however few lanes there are.
// This is about where that stops paying.
fn largest_cohort(lanes: LaneCount) -> Size { 6 + lanes / 6 }

// A year can at most double the people, and they have to fit a Counter.
const max_ranks = 32_767

pub type Batch {
  dice: LaneDice,
  pub readonly lanes: LaneCount,
  pub readonly year: Size = 0,
  folk: [Folk; 2],
  pub readonly population: Counter = Counter(),
  ever_lived: Size,  // No lane has had more people than this in all.

  // These are scratch space.
  next: Folk,
  throws: [List<Throw>; 2] = [[], []],
  events: EventSets,

  // These say which futures it follows.
  pub readonly seed: ProofOnly<Int>,
  pub readonly first: ProofOnly<Int>,
}

// Each lane has the people that its future has in this year, and is within the limit.
pub spec fn Batch.follows(self, village: Village, odds: Odds) -> Bool {
  opaque
  turns = @turns(village, odds)
  @holds(turns)
    and is_at(@dice, @seed, @first, @lanes, @year)
    and @ever_lived <= max_people
    and every lane in 0..width {
      @population.at(lane) == turns[lane].total(:home)
        and turns[lane].total(:home) + turns[lane].total(:away) <= @ever_lived
    }
}

pub spec fn Batch.turns(self, village: Village, odds: Odds) -> List<Turn> {
  World { village, odds, seed: @seed }.turns(@first, @lanes, @year, width)
}

// Starts `count` futures at the census, from the one numbered `first`.
pub fn Batch.new(village: Village, seed: Int, first: u32, count: LaneCount) -> Batch {
  proved require village.is_within_limit()
  claim never panics
  claim if succeeds {
    result.seed == seed
      and result.first == first
      and result.lanes == count
      and result.year == 0
      and every odds: Odds { result.follows(village, odds) }
  }

  largest = largest_cohort(count)
  if not (fits(village.home, largest) and fits(village.away, largest)) { fail Crowded {} }

  lanes = first_lanes(count)
  folk = [
    Folk(village.home[women], village.away[women], lanes),
    Folk(village.home[men], village.away[men], lanes),
  ]

  population = count_at_home(folk, all_ages)
  batch = Batch {
    dice: LaneDice(seed, first, count),
    lanes: count,
    folk,
    population,
    ever_lived: headcount(village.home) + headcount(village.away),
    next: Folk(nobody, nobody, lanes),
    events: EventSets { died: new_list(), left: new_list(), returned: new_list() },
    seed: proof_only(seed),
    first: proof_only(first),
  }

  prove every odds: Odds { batch.follows(village, odds) } by {
    census_is_followed(batch, village, odds)
  }

  batch
}

fn fits(people: People, largest: Size) -> Bool {
  claim never panics
  claim if result {
    max(people[women].sum(), people[men].sum()) <= largest * age_count
  }

  people.all(cohorts => cohorts.all(count => count <= largest))
}

// How many of one sex are at home in a lane, in a band of ages.
pub spec fn Batch.aged(self, sex: Int, ages: Ages, lane: Int) -> Int {
  aged(@folk[sex.clamp(women, men)], ages, lane)
}

pub spec fn Batch.is_countable(self) -> Bool { is_countable(@folk) }

// Counts those at home.
pub fn Batch.count(self, ages: Ages) -> Counter {
  proved require @is_countable()
  claim never panics
  claim every lane in 0..width {
    result.at(lane) == @aged(women, ages, lane) + @aged(men, ages, lane)
  }

  count_at_home(@folk, ages)
}

pub fn Batch.count_sex(self, sex: Int, ages: Ages) -> Counter {
  proved require @is_countable() and 0 <= sex < 2
  claim never panics
  claim every lane in 0..width { result.at(lane) == @aged(sex, ages, lane) }

  proof band_is_a_part(@folk[sex], ages)
  var counter = Counter()
  counter.add_each(@folk[sex].home.aged(ages))
  counter
}

fn count_at_home(folk: [Folk; 2], ages: Ages) -> Counter {
  proved require is_countable(folk)
  claim never panics
  claim every lane in 0..width {
    result.at(lane) == aged(folk[women], ages, lane) + aged(folk[men], ages, lane)
  }

  proof band_is_a_part(folk[women], ages)
  proof band_is_a_part(folk[men], ages)
  var counter = Counter()
  counter.add_each(folk[women].home.aged(ages))
  counter.add_each(folk[men].home.aged(ages))
  counter
}

// Returns the year's flows, summed over the lanes.
pub fn Batch.live_year(edit self, village: Village, odds: Odds) -> Flows {
  proved require @follows(village, odds) and @year < u16.max_value() and not odds.has_families()
  spec world = World { village, odds, seed: old @seed }
  claim never panics
  claim if succeeds {
    @seed == old @seed
      and @first == old @first
      and @lanes == old @lanes
      and @year == old @year + 1
      and @follows(village, odds)
  }

  claim if succeeds {
    result.births == world.in_year(:born, @first, @lanes, old @year)
      and result.arrivals == world.in_year(:returned, @first, @lanes, old @year)
      and result.deaths == world.in_year(:died, @first, @lanes, old @year)
      and result.departures == world.in_year(:left, @first, @lanes, old @year)
  }

  claim if succeeds { result.are_at_most(width * max_number) }

  turns: ProofOnly<List<Turn>> = proof_only(@turns(village, odds))
  spec next = world.turns(@first, @lanes, @year + 1, width)
  proof unfold @follows(village, odds)
  proof year_can_start(world, @first, @lanes, @year)
  @make_room()
  proof few_ranks_hold_few_people(@folk, turns)
  @dice.next_year(odds.bad_harvest)
  prove is_at(@dice, @seed, @first, @lanes, @year + 1) and rolls(@dice, turns)

  babies = have_babies(@folk[women], @dice, odds, edit @throws[0], edit @events, turns)
  var tolls = Tolls {}
  @renew(village, odds, women, babies[women], edit tolls, turns)
  @renew(village, odds, men, babies[men], edit tolls, turns)
  proof year_has_ended(@folk, turns, next)

  // Those who can't return aren't followed, so this can't tell whether a lane has outgrown.
  if @ever_lived > max_people { fail Crowded {} }

  (births, population) = (babies[women].plus(babies[men]), count_at_home(@folk, all_ages))
  prove every lane in 0..width { population.at(lane) == next[lane].total(:home) }

  proof {
    lanes_add_up(births, :born, world, @first, @lanes, @year)
    lanes_add_up(tolls.arrivals, :returned, world, @first, @lanes, @year)
    lanes_add_up(tolls.deaths, :died, world, @first, @lanes, @year)
    lanes_add_up(tolls.departures, :left, world, @first, @lanes, @year)
  }

  @population = population
  @year += 1
  proof unfold @follows(village, odds)
  Flows {
    births: births.total(),
    arrivals: tolls.arrivals.total(),
    deaths: tolls.deaths.total(),
    departures: tolls.departures.total(),
  }
}

// A year's events in each lane, apart from births.
data Tolls {
  arrivals: Counter = Counter(),
  deaths: Counter = Counter(),
  departures: Counter = Counter(),
}

fn Batch.make_room(edit self) {
  proved require every folk in @folk { is_whole(folk) }
  claim never panics
  claim identical(self, Batch { ..old self, throws: @throws, events: @events })
  claim if succeeds {
    every folk in @folk { has_room(folk, @throws, @events) }
  }

  claim if succeeds { ranks_in(@folk[women]) + ranks_in(@folk[men]) <= max_ranks }

  var height: Size = 0, all_ranks: Size = 0, longest: Size = 0
  for done, folk in @folk {
    invariant all_ranks
      == (if done > women { ranks_in(@folk[women]) } else { 0 })
        + if done > men { ranks_in(@folk[men]) } else { 0 }
    invariant longest <= all_ranks and every sex in 0..done {
      max(@folk[sex].home.start(age_count), @folk[sex].away.start(age_count)) <= longest
        and every age in 0..age_count {
          max(@folk[sex].home.cohorts[age].size, @folk[sex].away.cohorts[age].size) <= height
        }
    }

    height = max(height, max(folk.home.height(), folk.away.height()))
    longest = max(longest, max(folk.home.size(), folk.away.size()))
    all_ranks += folk.home.size() + folk.away.size()
  }

  // Giving up wastes the years so far, so a cohort may grow well past the size that pays.
  if height > 2 * largest_cohort(@lanes) or all_ranks > max_ranks { fail Crowded {} }
  for edit throws in @throws { throws.grow_to(2 * height, no_throw) }
  @events.died.grow_to(longest + overrun, no_lanes)
  @events.left.grow_to(longest + overrun, no_lanes)
  @events.returned.grow_to(longest + overrun, no_lanes)
}

// Returns the girls and the boys.
simd fn have_babies(
  mothers: Folk,
  lane_dice: LaneDice,
  odds: Odds,
  edit throws: List<Throw>,
  edit events: EventSets,
  turns: ProofOnly<List<Turn>>,
) -> [Counter; 2] {
  proved require holds(mothers, women, turns) and rolls(lane_dice, turns) and have_odds(turns, odds)
  proved require ranks_in(mothers) <= max_ranks and has_room(mothers, [throws, throws], events)
  claim never panics
  claim throws.size == old throws.size and have_same_sizes(events, old events)
  claim every lane in 0..width {
    result[women].at(lane) == turns[lane].under(:born, women, age_count)
      and result[men].at(lane) == turns[lane].under(:born, men, age_count)
  }

  // These lists are long enough, and aren't needed until later in the year.
  edit girls = events.died
  edit boys = events.left
  var count: Size = 0
  for age, cutoffs in odds.babies {
    invariant count <= mothers.home.start(age) and throws.size == old throws.size
    invariant every lane in 0..width {
      times_in(lane, girls[..count]) == turns[lane].under(:born, women, age)
        and times_in(lane, boys[..count]) == turns[lane].under(:born, men, age)
    }

    prove if cutoffs.either == 0 {
      every turn in turns {
        turn.born(:at_home, women, age) == 0 and turn.born(:at_home, men, age) == 0
      }
    }

    if cutoffs.either == 0 { continue }
    ranks = mothers.home.at(age)
    for person, lanes in ranks {
      lane_dice.throw_baby(age, person, cutoffs, lanes, edit throws[person])
    }

    // Reading each throw just after making it would stall the processor.
    spec cohort = Cohort { home: ranks, away: [], throws: throws[..ranks.size] }
    proof babies_are_the_models(cohort, lane_dice, age, cutoffs, turns)
    record_babies(ranks, throws[..ranks.size], count, edit girls, edit boys)
    count += ranks.size
  }

  var babies = [Counter(); 2]
  babies[women].add_each(girls[..count])
  babies[men].add_each(boys[..count])
  babies
}

inline fn record_babies(
  mothers: [LaneSet],
  throws: [Throw],
  start: Size,
  edit girls: List<LaneSet>,
  edit boys: List<LaneSet>,
) {
  proved require throws.size == mothers.size and start + mothers.size <= min(girls.size, boys.size)
  spec cohort = Cohort { home: mothers, away: [], throws }
  claim never panics
  claim girls.size == old girls.size and boys.size == old boys.size
  claim every lane in 0..width {
    times_in(lane, girls[..start + mothers.size])
        == times_in(lane, (old girls)[..start]) + cohort.all(:has_girl, lane)
      and times_in(lane, boys[..start + mothers.size])
        == times_in(lane, (old boys)[..start]) + cohort.all(:has_boy, lane)
  }

  for person, lanes in mothers {
    (boy, baby) = (throws[person].boy(), throws[person].baby())
    girls[start + person] = both(lanes, without(baby, boy))
    boys[start + person] = both(lanes, boy)
  }

  proof {
    folk.written_is_recorded(cohort, :has_girl, old girls, girls, start, mothers.size)
    folk.written_is_recorded(cohort, :has_boy, old boys, boys, start, mothers.size)
  }
}

// Replaces one sex with those that it has at the end of the year, and adds its events to the tolls.
fn Batch.renew(
  edit self,
  village: Village,
  odds: Odds,
  sex: Int,
  babies: Counter,
  edit tolls: Tolls,
  turns: ProofOnly<List<Turn>>,
) {
  require 0 <= sex < 2
  proved require holds(@folk[sex], sex, turns) and rolls(@dice, turns) and have_odds(turns, odds)
  proved require are_within_census(turns, village, @year) and @ever_lived <= 2 * max_people
  proved require ranks_in(@folk[sex]) <= max_ranks and has_room(@folk[sex], @throws, @events)
  proved require every lane in 0..width {
    babies.at(lane) == turns[lane].under(:born, sex, age_count)
      and max(tolls.arrivals.at(lane), max(tolls.deaths.at(lane), tolls.departures.at(lane)))
        <= max_ranks
  }

  claim never panics
  claim @lanes == old @lanes and @year == old @year and @seed == old @seed and @first == old @first
  claim identical(@population, old @population) and identical(@folk[1 - sex], (old @folk)[1 - sex])
  claim @dice.is_ready() and @dice.is_like(old @dice) and have_same_sizes(@events, old @events)
  claim @throws[0].size == (old @throws)[0].size and @throws[1].size == (old @throws)[1].size
  claim holds_next(@folk[sex], sex, turns) and @ever_lived <= old @ever_lived + max_number
  claim every lane in 0..width {
    @ever_lived >= old @ever_lived + babies.at(lane)
      and tolls.arrivals.at(lane)
        == (old tolls).arrivals.at(lane) + turns[lane].under(:returned, sex, age_count)
      and tolls.deaths.at(lane)
        == (old tolls).deaths.at(lane) + turns[lane].under(:died, sex, age_count)
      and tolls.departures.at(lane)
        == (old tolls).departures.at(lane) + turns[lane].under(:left, sex, age_count)
  }

  @next.home.restart(babies)
  @next.away.clear()
  @next.away.add_nobody(0)
  @ever_lived += @next.home.at(0).size
  @grow_older(village, odds.fates[sex], sex, turns)
  tolls.deaths.add_each(@events.died[..@folk[sex].home.size()])
  tolls.departures.add_each(@events.left[..@folk[sex].home.size()])
  tolls.arrivals.add_each(@events.returned[..@folk[sex].away.size()])
  swap(edit @folk[sex], edit @next)
}

// Takes one sex through the year, into `next`. Each cohort's throws are only read after the next
// one's are made, since reading a whole set just after writing its parts would stall the processor.
simd fn Batch.grow_older(
  edit self,
  village: Village,
  fates: Fates,
  sex: Int,
  turns: ProofOnly<List<Turn>>,
) {
  require 0 <= sex < 2
  proved require holds(@folk[sex], sex, turns)
    and rolls(@dice, turns)
    and have_fates(turns, sex, fates)
  proved require are_within_census(turns, village, @year)
  proved require ranks_in(@folk[sex]) <= max_ranks and has_room(@folk[sex], @throws, @events)
  proved require has_aged(@folk[sex], @next, sex, 0, turns)
  claim never panics
  claim identical(self, Batch {
    ..old self,
    dice: @dice,
    next: @next,
    throws: @throws,
    events: @events,
  })

  claim @dice.is_ready() and @dice.is_like(old @dice) and have_same_sizes(@events, old @events)
  claim @throws[0].size == (old @throws)[0].size and @throws[1].size == (old @throws)[1].size
  claim holds_next(@next, sex, turns) and has_counted(@folk[sex], @events, sex, age_count, turns)

  folk = @folk[sex]
  last_return = fates.find_last_where(fate => fate.returns > fate.dies) else -1

  // Past this age, those who are away can't change the village, so they needn't be followed.
  prove every age in 0..age_count { can_return(fates, age) == (age <= last_return) }
  var thrown: Size = 0
  for age in 0..age_count + 1 {
    invariant has_aged(folk, @next, sex, max(age - 1, 0), turns)
    invariant has_counted(folk, @events, sex, max(age - 1, 0), turns)
    invariant if 0 < age <= age_count {
      thrown <= @throws[(age - 1) % 2].size
        and is_decided(folk.cohort(age - 1, @throws[(age - 1) % 2][..thrown]), sex, age - 1, turns)
    }

    last_thrown = thrown
    if age <= oldest {
      // Nobody joins a cohort, so no lane has more of it than the census did.
      most = if @year <= age < oldest {
        Int(village.home[sex][age - @year]) + village.away[sex][age - @year]
      } else {
        max_people
      }

      thrown = throw_for(folk, sex, age, fates[age], most, edit @dice, edit @throws[age % 2], turns)
    }

    if age == 0 { continue }
    throws = @throws[(age - 1) % 2][..last_thrown]
    spec before = @next
    proof cohort_can_settle(folk, throws, @next, @events, sex, age - 1, turns)
    folk.settle(age - 1, throws, min(age, oldest) <= last_return, edit @next, edit @events)
    proof cohort_has_aged(folk, throws, before, @next, fates, sex, age - 1, turns)
  }

  spec unmerged = @next
  @next.home.merge_oldest()
  @next.away.merge_oldest()
  proof oldest_are_merged(folk, unmerged, @next, sex, turns)
}

// Throws for a cohort, of which no lane has more than `most`. Returns how many throws that took.
inline fn throw_for(
  folk: Folk,
  sex: Int,
  age: Age,
  fate: Fate,
  most: Size,
  edit lane_dice: LaneDice,
  edit throws: List<Throw>,
  turns: ProofOnly<List<Turn>>,
) -> Size {
  require 0 <= sex < 2
  proved require holds(folk, sex, turns) and rolls(lane_dice, turns) and ranks_in(folk) <= max_ranks
  proved require folk.cohort(age, []).size() <= throws.size
    and every turn in turns { turn.fate(sex, age) == fate }
  proved require most >= max_ranks
    or every turn in turns { turn.home(sex, age) + turn.away(sex, age) <= most }
  claim never panics
  claim lane_dice.is_ready()
    and lane_dice.is_like(old lane_dice)
    and result <= throws.size == old throws.size
  claim is_decided(folk.cohort(age, throws[..result]), sex, age, turns)

  (home, away) = (folk.home.at(age), folk.away.at(age))
  thrown = min(home.size + away.size, most)
  prove every lane in 0..width { times_in(lane, home) + times_in(lane, away) <= thrown }
  proof everyone_gets_a_throw(home, away, thrown)
  if thrown > 0 {
    lane_dice.throw_fates(sex, age, fate, home, away, edit throws[..thrown])
  }

  proof fates_are_the_models(folk.cohort(age, throws[..thrown]), lane_dice, sex, age, fate, turns)
  thrown
}
