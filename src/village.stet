// What the census taker knows about a village.

// Ages run from 0 to 119. Anyone who outlives that stays at 119.
pub const age_count = 120
pub const oldest = age_count - 1

// The most people that a future can follow, at home and away together.
pub const max_people = 1_000_000

pub type Age = Int where 0 <= it <= oldest

// The first age that's past a band.
pub type AgeEnd = Int where 0 <= it <= age_count

// A band of ages, which includes both ends.
pub data Ages { first: Age, last: Age } where first <= last

pub const all_ages = Ages { first: 0, last: oldest }

pub Ages is Shown {
  fn text(self) -> Text {
    if @first == @last {
      "{@first}"
    } else if @last == oldest {
      "{@first}+"
    } else {
      "{@first}-{@last}"
    }
  }
}

// How many people of one sex there are at each age.
pub type Cohorts = [u32; age_count]

pub const nobody: Cohorts = [0; age_count]

// Whatever is kept by sex is a pair, with these indexes.
pub const women = 0
pub const men = 1

pub type People = [Cohorts; 2]

pub fn headcount(people: People) -> Int {
  claim result == people[women].sum() + people[men].sum()

  people[women].sum(n => Int(n)) + people[men].sum(n => Int(n))
}

pub fn count_aged(people: People, ages: Ages) -> Int {
  claim result
    == people[women][ages.first..ages.last + 1].sum() + people[men][ages.first..ages.last + 1].sum()

  people[women][ages.first..ages.last + 1].sum(n => Int(n))
    + people[men][ages.first..ages.last + 1].sum(n => Int(n))
}

// Shares a band's people among its ages as evenly as whole people allow. Those who are left over
// are spaced across the band, and a tie between two ages goes to the younger.
pub fn spread(edit cohorts: Cohorts, ages: Ages, count: u32) {
  claim cohorts[ages.first..ages.last + 1].sum() == count
  claim every age in 0..age_count {
    ages.first <= age <= ages.last or cohorts[age] == (old cohorts)[age]
  }

  width = ages.last - ages.first + 1
  for step in 0..width {
    invariant cohorts[ages.first..ages.first + step].sum() == (count * step + width / 2) / width

    before = (count * step + width / 2) / width
    through = (count * (step + 1) + width / 2) / width
    cohorts[ages.first + step] = u32(through - before)
  }
}

pub type Percent = Decimal(4)
pub type Chance = Percent where 0 <= it <= 100

// The chance that something happens to a person in a year, at each age.
pub type Rates = [Chance; age_count]

const never_happens: Rates = [0; age_count]

pub type Multiple = Decimal(2)
pub type Factor = Multiple where 1 <= it <= 1_000_000

// In a year with a bad harvest, everyone's chance of leaving is multiplied by the factor.
pub data BadHarvest { chance: Chance, factor: Factor }

// Returns whether a chance of leaving is still at most 100% in a bad year.
pub fn BadHarvest.can_raise(self, departure: Chance) -> Bool {
  departure.units * @factor.units <= Percent(100).units * Multiple(1).units
}

pub data Village {
  name: Text = "",
  census_year: u16 = 0,
  home: People = [nobody; 2],
  away: People = [nobody; 2],     // They have left, and may return.
  births: Rates = never_happens,  // These are by the mother's age.
  boys: Chance = 51.2,            // The share of babies who are boys.
  deaths: [Rates; 2] = [never_happens; 2],
  departures: [Rates; 2] = [never_happens; 2],
  returns: [Rates; 2] = [never_happens; 2],
  bad_harvest: BadHarvest = BadHarvest { chance: 0, factor: 1 },
  schoolchildren: Ages = Ages { first: 6, last: 14 },
  workers: Ages = Ages { first: 15, last: 64 },
  elders: Ages = Ages { first: 65, last: oldest },
  thresholds: List<Threshold> = [],
  families: Ages? = none,  // The ages of the children who move with their mothers.
}

// Those who are younger than this move with their mothers. It's 0 if families aren't followed.
pub fn Village.adult_age(self) -> AgeEnd {
  if @families is some(ages) { ages.last + 1 } else { 0 }
}

pub spec fn Village.has_only_adult_mothers(self) -> Bool {
  every age in 0..@adult_age() { @births[age] == 0 }
}

// Nobody under 10 or over 59 can have a baby.
pub spec fn Village.has_plausible_births(self) -> Bool {
  every age in 0..age_count { 10 <= age <= 59 or @births[age] == 0 }
}

pub fn Village.is_within_limit(self) -> Bool { headcount(@home) + headcount(@away) <= max_people }

pub spec fn Village.without_thresholds(self) -> Village { Village { ..self, thresholds: [] } }

// The parts of the village that the assembly asks about.
pub table Group  | title: Str {
  population     | "Population"
  schoolchildren | "Schoolchildren"
  workers        | "Workers"
  elders         | "Elders"
}

pub const group_count = 4

pub fn Village.ages_of(self, group: Group) -> Ages {
  match group {
    :population => all_ages
    :schoolchildren => @schoolchildren
    :workers => @workers
    :elders => @elders
  }
}

// A percentage of the futures.
pub type Share = Decimal(1)
pub type Level = Share where 0 < it <= 100

// The assembly wants a warning if the chance that a group falls below this many people reaches the
// level.
pub data Threshold { group: Group, people: Int, level: Level, meaning: Text }
