// What a future is, in exact numbers. None of this is built. The plain run and both kinds of lanes
// each claim to follow it, which is how they're proved to agree.
part families, proofs/model

import ./dice { Key, Place, drawn, key_of, ticket_of }
import ./history { Counts, Flows, History, Year }
import ./odds { Fate, Odds, max_weight }
import ./village {
  Age, Ages, Chance, Cohorts, Group, People, Threshold, Village, age_count, count_aged, headcount,
  max_people, men, oldest, women,
}

// One year of one future: the people at its start, and the dice that decide what becomes of them.
// The lists have the women by age, and then the men.
pub spec type Turn {
  at_home: List<Int>,
  gone: List<Int>,
  pub readonly odds: Odds,
  pub readonly key: Key,
}
  // No age group is negative.
  claim every people in @at_home { people >= 0 }
  claim every people in @gone { people >= 0 }

pub spec fn Turn.home(self, sex: Int, age: Int) -> Int {
  opaque

  claim result >= 0

  @at_home.get(sex * age_count + age) else 0
}

pub spec fn Turn.away(self, sex: Int, age: Int) -> Int {
  opaque

  claim result >= 0

  @gone.get(sex * age_count + age) else 0
}

pub spec fn Turn.living(self, place: Place, sex: Int, age: Int) -> Int {
  if place is :at_home { @home(sex, age) } else { @away(sex, age) }
}

// How many of the people with tickets from this one up draw below the cutoff.
pub spec fn draws_below(key: Key, ticket: Int, people: Int, cutoff: Int) -> Int {
  claim 0 <= result <= max(people, 0)
  claim if cutoff <= 0 { result == 0 }
  claim if cutoff >= dice.certain { result == max(people, 0) }

  if people <= 0 { return 0 }
  draws_below(key, ticket, people - 1, cutoff) + Int(drawn(key, ticket + people - 1) < cutoff)
}

// How many of those also draw from `low` up to `high`, by their other tickets.
pub spec fn draws_both(
  key: Key,
  ticket: Int,
  people: Int,
  cutoff: Int,
  other: Int,
  low: Int,
  high: Int,
) -> Int {
  claim 0 <= result <= draws_below(key, ticket, people, cutoff)

  if people <= 0 { return 0 }
  last = people - 1
  draws_both(key, ticket, last, cutoff, other, low, high)
    + Int(drawn(key, ticket + last) < cutoff and low <= drawn(key, other + last) < high)
}

pub spec fn Turn.has_bad_harvest(self) -> Bool {
  drawn(@key, ticket_of(:harvest, 0, 0)) < @odds.bad_harvest
}

pub spec fn Turn.fate(self, sex: Int, age: Int) -> Fate {
  @odds.fates[sex.clamp(women, men)][age.clamp(0, oldest)]
}

// The cutoff for dying or moving, by the file's own rates. Only leaving goes by the harvest.
pub spec fn Turn.moves_alone(self, place: Place, sex: Int, age: Int) -> Int {
  if place is :away { return @fate(sex, age).returns }
  if @has_bad_harvest() { @fate(sex, age).leaves_in_bad_year } else { @fate(sex, age).leaves }
}

// How many of a cohort draw below the cutoff for their fate.
pub spec fn Turn.below(self, place: Place, sex: Int, age: Int, cutoff: Int) -> Int {
  draws_below(@key, ticket_of(:fate(place), sex, age), @living(place, sex, age), cutoff)
}

// How many women of this age survive the year, and how many of those move. Only adults can be
// mothers, so these go by the file's own rates.
pub spec fn Turn.women_surviving(self, place: Place, age: Int) -> Int {
  @living(place, women, age) - @below(place, women, age, @fate(women, age).dies)
}

pub spec fn Turn.women_moving(self, place: Place, age: Int) -> Int {
  opaque

  claim 0 <= result <= @women_surviving(place, age) by {
    higher_cutoff_takes_more(
      @key,
      ticket_of(:fate(place), women, age),
      @living(place, women, age),
      @fate(women, age).dies,
      @moves_alone(place, women, age),
    )
  }

  @below(place, women, age, @moves_alone(place, women, age))
    - @below(place, women, age, @fate(women, age).dies)
}

// What a woman of one age weighs, as the possible mother of a child of another.
pub spec fn Turn.weight(self, woman: Int, child: Int) -> Int {
  claim 0 <= result <= max_weight

  @odds.weights.get(woman - child - 1) else 0
}

pub spec data Weights { all: Int, moving: Int }

// The weight of a child's possible mothers who are younger than `end`, and of those who move.
pub spec fn Turn.mothers(self, place: Place, child: Int, end: Int) -> Weights {
  claim 0 <= result.moving <= result.all

  if end <= 0 { return Weights { all: 0, moving: 0 } }
  (younger, weight) = (@mothers(place, child, end - 1), @weight(end - 1, child))
  Weights {
    all: younger.all + weight * @women_surviving(place, end - 1),
    moving: younger.moving + weight * @women_moving(place, end - 1),
  }
}

// The chance that a survivor goes with its possible mothers, to the nearest millionth. It's none
// for an adult, and for a child who has no possible mother.
pub spec fn Turn.follows(self, place: Place, age: Int) -> Int? {
  opaque

  claim if age >= @odds.adult_age { result is none }
  claim if result is some(millionths) { 0 <= millionths <= 1_000_000 }

  mothers = @mothers(place, age, age_count)
  if age >= @odds.adult_age or mothers.all == 0 { return none }
  (1_000_000 * mothers.moving + mothers.all / 2) / mothers.all
}

// The cutoff for dying or moving.
pub spec fn Turn.moves(self, place: Place, sex: Int, age: Int) -> Int {
  opaque

  claim @fate(sex, age).dies <= result <= dice.certain
  claim if age >= @odds.adult_age { result == @moves_alone(place, sex, age) }

  millionths = @follows(place, age) else return @moves_alone(place, sex, age)
  dies = @fate(sex, age).dies
  dies + ((dice.certain - dies) * millionths + 500_000) / 1_000_000
}

// How many of a cohort die, and how many leave or return.
pub spec fn Turn.died(self, place: Place, sex: Int, age: Int) -> Int {
  opaque

  claim 0 <= result <= @living(place, sex, age)

  @below(place, sex, age, @fate(sex, age).dies)
}

pub spec fn Turn.moved(self, place: Place, sex: Int, age: Int) -> Int {
  opaque

  claim 0 <= result <= @survivors(place, sex, age) by {
    higher_cutoff_takes_more(
      @key,
      ticket_of(:fate(place), sex, age),
      @living(place, sex, age),
      @fate(sex, age).dies,
      @moves(place, sex, age),
    )
  }

  @below(place, sex, age, @moves(place, sex, age)) - @died(place, sex, age)
}

pub spec fn Turn.survivors(self, place: Place, sex: Int, age: Int) -> Int {
  @living(place, sex, age) - @died(place, sex, age)
}

// How many women of this age can have a baby. Those who are away can only with families.
pub spec fn Turn.childbearers(self, place: Place, age: Int) -> Int {
  if place is :away and not @odds.has_families() { 0 } else { @living(place, women, age) }
}

// The babies of one sex whose mothers are in this place, and this old.
pub spec fn Turn.born(self, place: Place, sex: Int, age: Int) -> Int {
  opaque

  claim 0 <= result <= @childbearers(place, age) by {
    cutoffs = @odds.babies[age.clamp(0, oldest)]
    higher_cutoff_takes_more(
      @key,
      ticket_of(:baby(place), women, age),
      @childbearers(place, age),
      cutoffs.first,
      cutoffs.either,
    )
  }

  (cutoffs, ticket) = (@odds.babies[age.clamp(0, oldest)], ticket_of(:baby(place), women, age))
  boys = draws_below(@key, ticket, @childbearers(place, age), cutoffs.first)
  babies = draws_below(@key, ticket, @childbearers(place, age), cutoffs.either)
  if sex == men { boys } else { babies - boys }
}

// With families, how many of those babies leave or return, because their own mothers do.
pub spec fn Turn.carried(self, place: Place, sex: Int, age: Int) -> Int {
  opaque

  claim 0 <= result <= @born(place, sex, age)
  claim if not @odds.has_families() { result == 0 }

  if not @odds.has_families() { return 0 }
  cutoffs = @odds.babies[age.clamp(0, oldest)]
  boys = @moving_below(place, age, cutoffs.first)
  if sex == men { boys } else { @moving_below(place, age, cutoffs.either) - boys }
}

// How many women of this age move, and draw below the cutoff for a baby.
pub spec fn Turn.moving_below(self, place: Place, age: Int, cutoff: Int) -> Int {
  draws_both(
    @key,
    ticket_of(:baby(place), women, age),
    @living(place, women, age),
    cutoff,
    ticket_of(:fate(place), women, age),
    @fate(women, age).dies,
    @moves_alone(place, women, age),
  )
}

// Those of this sex and age who are in this place when the year ends.
pub spec fn Turn.living_after(self, place: Place, sex: Int, age: Int) -> Int {
  @survivors(place, sex, age) - @moved(place, sex, age) + @moved(place.other(), sex, age)
}

// What can be counted in each cohort. Babies are counted at their mothers' age.
pub type Measure = home | away | born | died | left | returned | born_away | carried(Place)

pub spec fn births_in(place: Place) -> Measure {
  if place is :at_home { :born } else { :born_away }
}

pub spec fn Turn.measure(self, what: Measure, sex: Int, age: Int) -> Int {
  match what {
    :home => @home(sex, age)
    :away => @away(sex, age)
    :born => @born(:at_home, sex, age)
    :died => @died(:at_home, sex, age)
    :left => @moved(:at_home, sex, age)
    :returned => @moved(:away, sex, age)
    :born_away => @born(:away, sex, age)
    :carried(place) => @carried(place, sex, age)
  }
}

// Adds up the ages below `end`.
pub spec fn Turn.under(self, what: Measure, sex: Int, end: Int) -> Int {
  claim result >= 0
  claim if not @odds.has_families() and what is :born_away | :carried(_) { result == 0 }

  if end <= 0 { 0 } else { @under(what, sex, end - 1) + @measure(what, sex, end - 1) }
}

pub spec fn Turn.total(self, what: Measure) -> Int {
  @under(what, women, age_count) + @under(what, men, age_count)
}

// A total as the accounts have it, where those who move include the newborns.
pub spec fn Turn.accounted(self, what: Measure) -> Int {
  match what {
    :left => @total(:left) + @total(:carried(:at_home))
    :returned => @total(:returned) + @total(:carried(:away))
    else => @total(what)
  }
}

pub spec fn Turn.is_within_limit(self) -> Bool { @total(:home) + @total(:away) <= max_people }

pub spec fn Turn.between(self, what: Measure, sex: Int, first: Int, end: Int) -> Int {
  @under(what, sex, end) - @under(what, sex, first)
}

// Those at home of one sex, in a band of ages.
pub spec fn Turn.aged(self, sex: Int, ages: Ages) -> Int {
  @between(:home, sex, ages.first, ages.last + 1)
}

pub spec fn Turn.count(self, ages: Ages) -> Int { @aged(women, ages) + @aged(men, ages) }

// The year's babies of one sex who are in this place when it ends.
pub spec fn Turn.newborns(self, place: Place, sex: Int) -> Int {
  claim result >= 0 by { babies_need_mothers(self, place, sex, age_count) }

  @under(births_in(place), sex, age_count)
    - @under(:carried(place), sex, age_count)
    + @under(:carried(place.other()), sex, age_count)
}

// The next year's cohorts. Anyone who outlives the oldest age stays at it.
pub spec fn Turn.next_cohort(self, place: Place, sex: Int, age: Int) -> Int {
  if age == 0 { return @newborns(place, sex) }
  @living_after(place, sex, age - 1)
    + if age == oldest { @living_after(place, sex, age) } else { 0 }
}

pub spec fn Turn.leads_to(self, next: Turn) -> Bool {
  every sex in 0..2 {
    every age in 0..age_count {
      next.home(sex, age) == @next_cohort(:at_home, sex, age)
        and next.away(sex, age) == @next_cohort(:away, sex, age)
    }
  }
}

pub spec fn Turn.starts_with(self, home: People, away: People) -> Bool {
  every sex in 0..2 {
    every age in 0..age_count {
      @home(sex, age) == home[sex][age] and @away(sex, age) == away[sex][age]
    }
  }
}

pub spec fn Turn.ends_with(self, sex: Int, home: Cohorts, away: Cohorts) -> Bool {
  every age in 0..age_count {
    home[age] == @next_cohort(:at_home, sex, age) and away[age] == @next_cohort(:away, sex, age)
  }
}

pub spec fn Turn.has_flows(self, flows: Flows) -> Bool {
  flows.births == @total(:born)
    and flows.arrivals == @accounted(:returned)
    and flows.deaths == @total(:died)
    and flows.departures == @accounted(:left)
}

// The turn of a lane that has no future to follow.
pub spec fn deserted(odds: Odds) -> Turn {
  opaque

  claim result.odds == odds and result.key == Key { low: 0, high: 0 }
  claim every sex in 0..2 {
    every age in 0..age_count { result.home(sex, age) == 0 and result.away(sex, age) == 0 }
  }

  Turn { at_home: [], gone: [], odds, key: Key { low: 0, high: 0 } }
}

// All that decides the futures, which are numbered from 0.
pub spec data World { village: Village, odds: Odds, seed: Int }

// The turn that starts this many years after the census.
pub spec fn World.turn(self, future: Int, year: Int) -> Turn {
  opaque

  decreases year
  claim result.odds == @odds and result.key == key_of(@seed, future, year)

  (cohorts, key) = (range_list(0, 2 * age_count), key_of(@seed, future, year))
  if year <= 0 {
    return Turn {
      at_home: cohorts.map(at => Int(@village.home[at / age_count][at % age_count])),
      gone: cohorts.map(at => Int(@village.away[at / age_count][at % age_count])),
      odds: @odds,
      key,
    }
  }

  last = @turn(future, year - 1)
  Turn {
    at_home: cohorts.map(at => last.next_cohort(:at_home, at / age_count, at % age_count)),
    gone: cohorts.map(at => last.next_cohort(:away, at / age_count, at % age_count)),
    odds: @odds,
    key,
  }
}

// The turns of `count` futures in one year, in the first of `width` lanes.
pub spec fn World.turns(self, first: Int, count: Int, year: Int, width: Int) -> List<Turn> {
  opaque

  claim result.size == max(width, 0) and every lane in 0..width {
    result[lane] == if lane < count { @turn(first + lane, year) } else { deserted(@odds) }
  }

  range_list(0, width)
    .map(lane => if lane < count { @turn(first + lane, year) } else { deserted(@odds) })
}

pub proof fn starts_at_census(world: World, future: Int) {
  claim world.turn(future, 0).starts_with(world.village.home, world.village.away)
}

pub proof fn turns_follow(world: World, future: Int, year: Int) {
  require year >= 0
  claim world.turn(future, year).leads_to(world.turn(future, year + 1))
}

// Each year's population is the last one's, plus births and arrivals, minus deaths and departures.
pub proof fn accounts_balance(world: World, future: Int, year: Int) {
  require year >= 0

  spec turn = world.turn(future, year)
  claim world.turn(future, year + 1).total(:home)
    == turn.total(:home)
      + turn.total(:born)
      + turn.accounted(:returned)
      - turn.total(:died)
      - turn.accounted(:left)

  turns_follow(world, future, year)
  one_sex_balances(turn, world.turn(future, year + 1), women)
}

// A year's total over `count` futures, from the one numbered `first`.
pub spec fn World.in_year(self, what: Measure, first: Int, count: Int, year: Int) -> Int {
  range_list(0, count).sum(lane => @turn(first + lane, year).accounted(what))
}

// How many of a group live in the village.
pub spec fn World.people(self, future: Int, year: Int, group: Group) -> Int {
  @turn(future, year).count(@village.ages_of(group))
}

// Whether the future has been below the threshold by this year, counting the census.
pub spec fn World.has_crossed(self, future: Int, threshold: Threshold, by: Int) -> Bool {
  any year in 0..by + 1 { @people(future, year, threshold.group) < threshold.people }
}

// A total over a future's first years.
pub spec fn World.over_years(self, what: Measure, future: Int, years: Int) -> Int {
  if years <= 0 { return 0 }
  @over_years(what, future, years - 1) + @turn(future, years - 1).accounted(what)
}

pub spec fn World.any_outgrows(self, first: Int, count: Int, years: Int) -> Bool {
  any future in first..first + count { @outgrows(future, years) }
}

pub spec fn World.outgrows(self, future: Int, years: Int) -> Bool {
  any year in 1..years + 1 { not @turn(future, year).is_within_limit() }
}

pub spec fn World.has_counts(self, future: Int, year: Int, counts: Counts) -> Bool {
  counts.population == @people(future, year, :population)
    and counts.schoolchildren == @people(future, year, :schoolchildren)
    and counts.workers == @people(future, year, :workers)
    and counts.elders == @people(future, year, :elders)
}

pub spec fn World.has_year(self, future: Int, year: Int, record: Year) -> Bool {
  opaque
  @has_counts(future, year, record.counts)
    and if year == 0 {
      record.flows == Flows {} and not record.had_bad_harvest
    } else {
      @turn(future, year - 1).has_flows(record.flows)
        and record.had_bad_harvest == @turn(future, year - 1).has_bad_harvest()
    }
}

// This leaves nothing in a history open.
pub spec fn World.has_history(self, future: Int, years: Int, history: History) -> Bool {
  history.years.size == years + 1
    and (every year, record in history.years { @has_year(future, year, record) })
    and every sex in 0..2 {
      every age in 0..age_count {
        history.home_at_end[sex][age] == @turn(future, years).home(sex, age)
      }
    }
}
