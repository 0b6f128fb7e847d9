// A village's rates, as the cutoffs that draws are compared with.
import ./dice { Cutoff, Cutoffs, certain, portion }
import ./village { BadHarvest, Chance, Multiple, Percent, Village, age_count, men, oldest, women }

// The cutoffs for one cohort. A draw below `dies` is a death, wherever the person is and whatever
// the harvest, and any other draw below the cutoff that applies is a move.
pub data Fate { dies: Cutoff, leaves: Cutoff, leaves_in_bad_year: Cutoff, returns: Cutoff }
  where dies <= leaves and dies <= leaves_in_bad_year and dies <= returns

pub fn Fate.at_home(self, had_bad_harvest: Bool) -> Cutoffs {
  Cutoffs { first: @dies, either: if had_bad_harvest { @leaves_in_bad_year } else { @leaves } }
}

pub fn Fate.away(self) -> Cutoffs { Cutoffs { first: @dies, either: @returns } }

pub type Fates = [Fate; age_count]

const stays = Fate { dies: 0, leaves: 0, leaves_in_bad_year: 0, returns: 0 }
const no_baby = Cutoffs { first: 0, either: 0 }

pub data Odds {
  bad_harvest: Cutoff,
  babies: [Cutoffs; age_count] = [no_baby; age_count],  // A woman has a boy, or a girl.
  fates: [Fates; 2] = [[stays; age_count]; 2],
}

pub fn Odds.new(village: Village) -> Odds {
  var odds = Odds { bad_harvest: portion(certain, village.bad_harvest.chance) }
  for age in 0..=oldest {
    baby = portion(certain, village.births[age])
    odds.babies[age] = Cutoffs { first: portion(baby, village.boys), either: baby }
    for sex in [women, men] {
      // Only those who survive the year can move, so any two chances fit together.
      dies = portion(certain, village.deaths[sex][age])
      (survives, departure) = (certain - dies, village.departures[sex][age])
      odds.fates[sex][age] = Fate {
        dies,
        leaves: dies + portion(survives, departure),
        leaves_in_bad_year: dies + portion(survives, raised(departure, village.bad_harvest)),
        returns: dies + portion(survives, village.returns[sex][age]),
      }
    }
  }

  odds
}

fn raised(departure: Chance, harvest: BadHarvest) -> Chance {
  require harvest.can_raise(departure)

  Percent.units((departure.units * harvest.factor.units).ceil_div(Multiple(1).units))
}
