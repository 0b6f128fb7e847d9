// The questions that a report answers, and what the model's futures say to each. An outlook claims
// to give these answers, so each future is in each of its numbers exactly once.
import ./age_chart { band_count }
import ./model { Measure, World }
import ./plan { Plan }
import ./village { Group, Village }

pub type Question =
  // How many futures have fewer people than the limit, in the year that a row shows?
  | fewer(row: Size, group: Group, limit: Int)
  // The same, for one sex and band of the last year's age chart.
  | fewer_in_band(band: Size, sex: Size, limit: Int)
  // How many have been below one of the village's thresholds by this year?
  | crossed(threshold: Size, by: Size)
  // How many of these events do all of their years have?
  | events(Measure)

pub spec fn is_asked(question: Question, village: Village, plan: Plan) -> Bool {
  match question {
    :fewer(row, _, _) => row < plan.row_count()
    :fewer_in_band(band, sex, _) => band < band_count and sex < 2
    :crossed(threshold, by) => threshold < village.thresholds.size and by <= plan.years
    :events(what) => what is :born | :returned | :died | :left
  }
}

// What one future adds to the answer.
pub spec fn score(question: Question, world: World, plan: Plan, future: Int) -> Int {
  match question {
    :fewer(row, group, limit) => Int(world.people(future, plan.year_of(row), group) < limit)
    :fewer_in_band(band, sex, limit) => Int(
      band < band_count
        and world.turn(future, plan.years).aged(sex, age_chart.ages_of(band)) < limit
    )
    :crossed(at, by) => Int(
      world.village.thresholds.get(at) is some(threshold)
        and world.has_crossed(future, threshold, by)
    )
    :events(what) => world.over_years(what, future, plan.years)
  }
}

// The answer for `count` futures, from the one numbered `first`.
pub spec fn answer(question: Question, world: World, plan: Plan, first: Int, count: Int) -> Int {
  if count <= 0 { return 0 }
  answer(question, world, plan, first, count - 1) + score(question, world, plan, first + count - 1)
}

pub proof fn answers_add_up(
  question: Question,
  world: World,
  plan: Plan,
  first: Int,
  count: Int,
  more: Int,
) {
  require count >= 0, more >= 0
  decreases more
  claim answer(question, world, plan, first, count + more)
    == answer(question, world, plan, first, count)
      + answer(question, world, plan, first + count, more)

  if more > 0 {
    answers_add_up(question, world, plan, first, count, more - 1)
  }
}
