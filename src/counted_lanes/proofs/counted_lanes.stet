// The terms and lemmas that tie the counted lanes to the model.
part of counted_lanes

// The rows hold the people of one turn in each lane.
spec fn Villagers.holds(self, turns: [Turn]) -> Bool {
  turns.size == row_size and every sex in 0..2 {
    every age in 0..age_count {
      has_cohort(@home[sex][age], @away[sex][age], turns, sex, age)
    }
  }
}

spec fn has_cohort(home: Row, away: Row, turns: [Turn], sex: Int, age: Int) -> Bool {
  require turns.size == row_size

  every lane in 0..row_size {
    home[lane] == turns[lane].home(sex, age) and away[lane] == turns[lane].away(sex, age)
  }
}

spec fn has_survivors(home: Row, away: Row, turns: [Turn], sex: Int, age: Int) -> Bool {
  require turns.size == row_size

  every lane in 0..row_size {
    home[lane] == turns[lane].living_after(:at_home, sex, age)
      and away[lane] == turns[lane].living_after(:away, sex, age)
  }
}

spec fn has_next_cohort(home: Row, away: Row, turns: [Turn], sex: Int, age: Int) -> Bool {
  require turns.size == row_size

  every lane in 0..row_size {
    home[lane] == turns[lane].next_cohort(:at_home, sex, age)
      and away[lane] == turns[lane].next_cohort(:away, sex, age)
  }
}

spec fn are_ready(turns: [Turn], odds: Odds, keys: KeyRows) -> Bool {
  turns.size == row_size and every lane, turn in turns {
    turn.odds == odds and turn.key == keys.at(lane) and turn.is_small()
  }
}

spec fn has_harvests(bad_harvest: Row, turns: [Turn]) -> Bool {
  require turns.size == row_size

  every lane, turn in turns { (bad_harvest[lane] != 0) == turn.has_bad_harvest() }
}

spec fn has_women(rows: [Row; age_count], place: Place, turns: [Turn]) -> Bool {
  require turns.size == row_size

  every age in 0..age_count {
    every lane, turn in turns { rows[age][lane] == turn.living(place, women, age) }
  }
}

// The babies are those of the mothers who are younger than `end`.
spec fn Babies.are_of(self, turns: [Turn], place: Place, sex: Int, end: Int) -> Bool {
  require turns.size == row_size

  every lane, turn in turns {
    @born[lane] == turn.under(births_in(place), sex, end)
      and @carried[lane] == turn.under(:carried(place), sex, end)
      and @carried[lane] <= @born[lane]
  }
}

// The rows have the women who are younger than `end`, at each age where they can be mothers.
spec fn are_drawn(
  surviving: [Row; age_count],
  moving: [Row; age_count],
  odds: Odds,
  turns: [Turn],
  place: Place,
  end: Int,
) -> Bool {
  require turns.size == row_size, end <= age_count

  every age in 0..end {
    (every younger in max(age - odds.adult_age, 0)..age { odds.weights[younger] == 0 })
      or every lane, turn in turns {
        surviving[age][lane] == turn.women_surviving(place, age)
          and moving[age][lane] == turn.women_moving(place, age)
      }
  }
}

spec fn are_chances(chances: [ChanceRow], turns: [Turn], place: Place, end: Int) -> Bool {
  require turns.size == row_size

  chances.size == end and every age, row in chances {
    every lane, turn in turns { turn.gives(place, age, row[lane]) }
  }
}

spec fn KeyRows.at(self, lane: Int) -> Key {
  require 0 <= lane < row_size

  Key { low: @low[lane], high: @high[lane] }
}

// The events that have been counted are those of the earlier sex, and of this one from `age` up.
spec fn EventRows.are_counted(self, turns: [Turn], sex: Int, age: Int) -> Bool {
  require turns.size == row_size

  every lane, turn in turns {
    (@bad_harvest[lane] != 0) == turn.has_bad_harvest()
      and @births[lane] == counted(turn, :born, sex, age_count)
      and @arrivals[lane]
        == counted(turn, :returned, sex, age) + counted(turn, :carried(:away), sex, age_count)
      and @deaths[lane] == counted(turn, :died, sex, age)
      and @departures[lane]
        == counted(turn, :left, sex, age) + counted(turn, :carried(:at_home), sex, age_count)
  }
}

spec fn counted(turn: Turn, what: Measure, sex: Int, age: Int) -> Int {
  (if sex > women { turn.under(what, women, age_count) } else { 0 })
    + (if sex > men { turn.under(what, men, age_count) } else { 0 })
    + turn.under(what, sex, age_count)
    - turn.under(what, sex, age)
}

spec fn is_record(record: [Year], world: World, future: Int, years: Int) -> Bool {
  record.size == years + 1
    and (every at, year in record { world.has_year(future, at, year) })
    and not world.outgrows(future, years)
}

proof fn row_is_small(row: Row, turns: [Turn], place: Place, sex: Int, age: Age) {
  require turns.size == row_size, 0 <= sex < 2
  require every lane, turn in turns {
    turn.is_small() and row[lane] == turn.living(place, sex, age)
  }

  claim every lane in 0..row_size { row[lane] <= max_people } by {
    model.cohorts_are_small(turns[lane], place, sex, age)
  }
}

proof fn have_one_list(
  a: [History],
  b: [History],
  world: World,
  first: Int,
  count: Int,
  years: Int,
) {
  require are_histories(a, world, first, count, years), are_histories(b, world, first, count, years)
  claim identical(a, b)
}
