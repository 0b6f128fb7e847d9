// A village's rates, as the cutoffs that draws are compared with.
import ./dice { Cutoff, Cutoffs, certain, portion }
import ./village { BadHarvest, Chance, Multiple, Percent, Village, age_count, men, oldest, women }

pub type ByAge = [Cutoffs; age_count]

const no_chance: ByAge = [Cutoffs { first: 0, either: 0 }; age_count]

pub data Odds {
  bad_harvest: Cutoff,
  babies: ByAge = no_chance,                  // A woman has a boy, or a girl.
  in_good_year: [ByAge; 2] = [no_chance; 2],  // Someone at home dies, or leaves.
  in_bad_year: [ByAge; 2] = [no_chance; 2],
  away: [ByAge; 2] = [no_chance; 2],  // Someone who is away dies, or returns.
}

pub fn Odds.new(village: Village) -> Odds {
  var odds = Odds { bad_harvest: portion(certain, village.bad_harvest.chance) }
  for age in 0..=oldest {
    baby = portion(certain, village.births[age])
    odds.babies[age] = Cutoffs { first: portion(baby, village.boys), either: baby }
    for sex in [women, men] {
      (death, departure) = (village.deaths[sex][age], village.departures[sex][age])
      odds.in_good_year[sex][age] = dies_or_moves(death, departure)
      odds.in_bad_year[sex][age] = dies_or_moves(death, raised(departure, village.bad_harvest))
      odds.away[sex][age] = dies_or_moves(death, village.returns[sex][age])
    }
  }

  odds
}

// Only those who survive the year can move, so any two chances fit together.
fn dies_or_moves(death: Chance, move: Chance) -> Cutoffs {
  dies = portion(certain, death)
  Cutoffs { first: dies, either: dies + portion(certain - dies, move) }
}

fn raised(departure: Chance, harvest: BadHarvest) -> Chance {
  require harvest.can_raise(departure)

  Percent.units((departure.units * harvest.factor.units).ceil_div(Multiple(1).units))
}
