// A village's rates, as the cutoffs that draws are compared with.
import ./dice { Cutoff, Cutoffs, Place, certain, is_portion, portion }
import ./village {
  Age, AgeEnd, BadHarvest, Chance, Multiple, Percent, Village, age_count, men, women,
}

// The cutoffs for one cohort. A draw below `dies` is a death, wherever the person is and whatever
// the harvest, and any other draw below the cutoff that applies is a move.
pub data Fate { dies: Cutoff, leaves: Cutoff, leaves_in_bad_year: Cutoff, returns: Cutoff }
  where dies <= leaves and dies <= leaves_in_bad_year and dies <= returns

// The cutoffs for someone who moves by the file's own rates.
pub fn Fate.alone(self, place: Place, had_bad_harvest: Bool) -> Cutoffs {
  moves = match place {
    :at_home if had_bad_harvest => @leaves_in_bad_year
    :at_home => @leaves
    :away => @returns
  }

  Cutoffs { first: @dies, either: moves }
}

// The cutoffs for a child whose mothers give it this chance of moving, in place of its own.
pub inline fn Fate.with_mothers(self, chance: Chance) -> Cutoffs {
  Cutoffs { first: @dies, either: @dies + portion(certain - @dies, chance) }
}

// A woman's weight as a child's possible mother is a birth rate, in millionths.
pub const max_weight = 1_000_000

pub type Weight = u32 where it <= max_weight

// Returns a child's chance of moving, from the weight of its possible mothers who move and of them
// all. It's none if there are no such women.
pub inline fn chance_of_following(moving: Int, all: Int) -> Chance? {
  require 0 <= moving <= all <= max_weight * village.max_people
  claim never panics

  if all == 0 { return none }
  Percent.units((moving * Percent(100).units + all / 2) / all)
}

pub type Fates = [Fate; age_count]

const stays = Fate { dies: 0, leaves: 0, leaves_in_bad_year: 0, returns: 0 }
const no_baby = Cutoffs { first: 0, either: 0 }

pub data Odds {
  bad_harvest: Cutoff,
  babies: [Cutoffs; age_count] = [no_baby; age_count],  // A woman has a boy, or a girl.
  fates: [Fates; 2] = [[stays; age_count]; 2],
  adult_age: AgeEnd = 0,                          // Those who are younger move with their mothers.
  weights: [Weight; age_count] = [0; age_count],  // These go by a woman's age at the child's birth.
}

pub fn Odds.has_families(self) -> Bool { @adult_age > 0 }

pub fn Odds.has_births(self, place: Place) -> Bool { place is :at_home or @has_families() }

pub fn Odds.new(village: Village) -> Odds {
  claim is_portion(result.bad_harvest, certain, village.bad_harvest.chance.units)
  claim every age in 0..age_count { result.has_rates(village, age) }
  claim result.has_families_of(village)

  var odds = Odds {
    bad_harvest: portion(certain, village.bad_harvest.chance),
    adult_age: village.adult_age(),
  }

  for age in 0..age_count {
    baby = portion(certain, village.births[age])
    odds.babies[age] = Cutoffs { first: portion(baby, village.boys), either: baby }
    odds.weights[age] = u32(village.births[age].units)
    odds.fates[women][age] = Fate(village, women, age)
    odds.fates[men][age] = Fate(village, men, age)
  }

  odds
}

// The children are those of the village's ages, and the weights are its birth rates.
pub spec fn Odds.has_families_of(self, village: Village) -> Bool {
  @adult_age == (if village.families is some(ages) { ages.last + 1 } else { 0 })
    and every age in 0..age_count { @weights[age] == village.births[age].units }
}

// Each event has its rate's share of the draws, at this age.
spec fn Odds.has_rates(self, village: Village, age: Age) -> Bool {
  is_portion(@babies[age].either, certain, village.births[age].units)
    and is_portion(@babies[age].first, @babies[age].either, village.boys.units)
    and @fates[women][age].has_rates(village, women, age)
    and @fates[men][age].has_rates(village, men, age)
}

// A factor's units are hundredths, and a raised chance is rounded up to a millionth.
spec fn Fate.has_rates(self, village: Village, sex: Int, age: Age) -> Bool {
  opaque

  require 0 <= sex < 2

  (survives, departure) = (certain - @dies, village.departures[sex][age].units)
  is_portion(@dies, certain, village.deaths[sex][age].units)
    and is_portion(@leaves - @dies, survives, departure)
    and is_portion(
      @leaves_in_bad_year - @dies,
      survives,
      (departure * village.bad_harvest.factor.units + 99) / 100,
    )
    and is_portion(@returns - @dies, survives, village.returns[sex][age].units)
}

// Only those who survive the year can move, so any two chances fit together.
fn Fate.new(village: Village, sex: Int, age: Age) -> Fate {
  require 0 <= sex < 2
  claim result.has_rates(village, sex, age)

  dies = portion(certain, village.deaths[sex][age])
  (survives, departure) = (certain - dies, village.departures[sex][age])
  Fate {
    dies,
    leaves: dies + portion(survives, departure),
    leaves_in_bad_year: dies + portion(survives, raised(departure, village.bad_harvest)),
    returns: dies + portion(survives, village.returns[sex][age]),
  }
}

fn raised(departure: Chance, harvest: BadHarvest) -> Chance {
  require harvest.can_raise(departure)
  claim result.units == (departure.units * harvest.factor.units + 99) / 100
  claim result >= departure

  Percent.units((departure.units * harvest.factor.units).ceil_div(Multiple(1).units))
}
