// A village's rates, as the cutoffs that draws are compared with.
import ./dice { Cutoff, Cutoffs, certain, is_portion, portion }
import ./village { Age, BadHarvest, Chance, Multiple, Percent, Village, age_count, men, women }

// The cutoffs for one cohort. A draw below `dies` is a death, wherever the person is and whatever
// the harvest, and any other draw below the cutoff that applies is a move.
pub data Fate { dies: Cutoff, leaves: Cutoff, leaves_in_bad_year: Cutoff, returns: Cutoff }
  where dies <= leaves and dies <= leaves_in_bad_year and dies <= returns

pub fn Fate.at_home(self, had_bad_harvest: Bool) -> Cutoffs {
  Cutoffs { first: @dies, either: if had_bad_harvest { @leaves_in_bad_year } else { @leaves } }
}

pub fn Fate.away(self) -> Cutoffs { Cutoffs { first: @dies, either: @returns } }

pub type Fates = [Fate; age_count]

const stays = Fate { dies: 0, leaves: 0, leaves_in_bad_year: 0, returns: 0 }
const no_baby = Cutoffs { first: 0, either: 0 }

pub data Odds {
  bad_harvest: Cutoff,
  babies: [Cutoffs; age_count] = [no_baby; age_count],  // A woman has a boy, or a girl.
  fates: [Fates; 2] = [[stays; age_count]; 2],
}

pub fn Odds.new(village: Village) -> Odds {
  claim is_portion(result.bad_harvest, certain, village.bad_harvest.chance.units)
  claim every age in 0..age_count { result.has_rates(village, age) }

  var odds = Odds { bad_harvest: portion(certain, village.bad_harvest.chance) }
  for age in 0..age_count {
    baby = portion(certain, village.births[age])
    odds.babies[age] = Cutoffs { first: portion(baby, village.boys), either: baby }
    odds.fates[women][age] = Fate(village, women, age)
    odds.fates[men][age] = Fate(village, men, age)
  }

  odds
}

// Each event has its rate's share of the draws, at this age.
spec fn Odds.has_rates(self, village: Village, age: Age) -> Bool {
  is_portion(@babies[age].either, certain, village.births[age].units)
    and is_portion(@babies[age].first, @babies[age].either, village.boys.units)
    and @fates[women][age].has_rates(village, women, age)
    and @fates[men][age].has_rates(village, men, age)
}

// A factor's units are hundredths, and a raised chance is rounded up to a millionth.
spec fn Fate.has_rates(self, village: Village, sex: Int, age: Age) -> Bool {
  opaque

  require 0 <= sex < 2

  (survives, departure) = (certain - @dies, village.departures[sex][age].units)
  is_portion(@dies, certain, village.deaths[sex][age].units)
    and is_portion(@leaves - @dies, survives, departure)
    and is_portion(
      @leaves_in_bad_year - @dies,
      survives,
      (departure * village.bad_harvest.factor.units + 99) / 100,
    )
    and is_portion(@returns - @dies, survives, village.returns[sex][age].units)
}

// Only those who survive the year can move, so any two chances fit together.
fn Fate.new(village: Village, sex: Int, age: Age) -> Fate {
  require 0 <= sex < 2
  claim result.has_rates(village, sex, age)

  dies = portion(certain, village.deaths[sex][age])
  (survives, departure) = (certain - dies, village.departures[sex][age])
  Fate {
    dies,
    leaves: dies + portion(survives, departure),
    leaves_in_bad_year: dies + portion(survives, raised(departure, village.bad_harvest)),
    returns: dies + portion(survives, village.returns[sex][age]),
  }
}

fn raised(departure: Chance, harvest: BadHarvest) -> Chance {
  require harvest.can_raise(departure)
  claim result.units == (departure.units * harvest.factor.units + 99) / 100
  claim result >= departure

  Percent.units((departure.units * harvest.factor.units).ceil_div(Multiple(1).units))
}
