// The lines under a report's title. They say what the futures were made from, so that the census
// taker can notice a line that's missing from the file, or that doesn't do what was meant.
import ./village { Age, Ages, Rates, Village, age_count, headcount, women }

pub fn text(village: Village) -> Text {
  families_line(village)
    + families_advice(village)
    + census_line(village)
    + rates_line(village)
    + harvest_line(village)
    + "\n"
}

fn families_line(village: Village) -> Text {
  ages = village.families else return "Everyone moves alone, and no child is born away.\n"
  "Children aged {ages} move with their mothers, and those born away may come home.\n"
}

fn families_advice(village: Village) -> Text {
  age = youngest_outpacing_mothers(village) else return ""
  "The rate of leaving at age {age} is above every mother's, so check the families line.\n"
}

// Girls or boys of this age have a rate of leaving, and it's above that of every adult woman.
spec fn outpaces_mothers(village: Village, child: Age) -> Bool {
  any sex in 0..2 {
    village.departures[sex][child] > 0 and every woman in village.adult_age()..age_count {
      village.departures[sex][child] > village.departures[women][woman]
    }
  }
}

// Children who go with their mothers can't leave at such a rate, so it was probably meant for those
// who leave alone, as for boarding school.
fn youngest_outpacing_mothers(village: Village) -> Age? {
  claim if result is some(age) { age < village.adult_age() and outpaces_mothers(village, age) }
  claim every age in 0..(result else village.adult_age()) { not outpaces_mothers(village, age) }

  // With families 0+, there's no adult.
  highest = village.departures[women][village.adult_age()..].max() else 0
  for age in 0..village.adult_age() {
    if village.departures.any(rates => rates[age] > highest) { return age }
  }

  none
}

fn census_line(village: Village) -> Text {
  (home, away) = (headcount(village.home), headcount(village.away))
  "The census has {home.with_commas()} at home and {away.with_commas()} away.\n"
}

fn rates_line(village: Village) -> Text {
  births = span_text([village.births])
  (departures, returns) = (span_text(village.departures), span_text(village.returns))
  "Ages with rates above 0%: births {births}, departures {departures}, returns {returns}.\n"
}

fn span_text(tables: [Rates]) -> Text {
  if span_of(tables) is some(ages) { "{ages}" } else { "none" }
}

spec fn has_rate(tables: [Rates], age: Age) -> Bool {
  any rates in tables { rates[age] > 0 }
}

// Returns the ages from the youngest to the oldest at which any of the tables has a rate above 0%.
fn span_of(tables: [Rates]) -> Ages? {
  claim if result is some(span) { has_rate(tables, span.first) and has_rate(tables, span.last) }
  claim every age in 0..age_count {
    if has_rate(tables, age) { result is some(span) and span.first <= age <= span.last }
  }

  is_above_zero = List.filled_by(age_count, age => tables.any(rates => rates[age] > 0))
  Ages {
    first: try is_above_zero.find(true),
    last: try is_above_zero.find_last_where(is_above => is_above),
  }
}

fn harvest_line(village: Village) -> Text {
  if village.bad_harvest.chance == 0 { "There are no bad harvests.\n" } else { "" }
}
