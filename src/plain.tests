import ./samples { village_with }

fn future_of(lines: Str, years: u16) -> History {
  place = village_with(lines)
  follow(place, Odds(place), 1, 0, years)
}

test "everyone grows a year older, and the oldest stay in the last cohort" {
  end = future_of("people 5 2 3\npeople 116-119 4 0", 2).home_at_end
  expect end[women][5..9] == [0, 0, 2, 0] and end[men][7] == 3
  expect end[women][116..] == [0, 0, 1, 3]
}

test "only women at home have babies, who start at age 0" {
  future = future_of("people 20 3 5\naway 20 7 7\nbirths 20 100%\nboys 100%", 2)
  expect future.years.map(year => year.flows.births) == [0, 3, 0]
  expect future.home_at_end[men][..3] == [0, 3, 0] and future.home_at_end[women][1] == 0
}

test "those who leave grow older while they're away, and can return" {
  future = future_of("people 20 3 5\ndepartures 20 100% 0%\nreturns 22 100% 100%", 4)
  expect future.years.map(year => year.counts.population) == [8, 5, 5, 8, 8]
  expect future.years[1].flows == Flows { departures: 3 }
  expect future.years[3].flows == Flows { arrivals: 3 }
  expect future.home_at_end[women][24] == 3
}

test "the dead neither leave nor return, and a death away isn't the village's" {
  future = future_of(
    "people 20 3 5\naway 20 1 1\ndeaths 0+ 100% 100%\ndepartures 0+ 100% 100%\nreturns 0+ 100% 100%",
    2,
  )
  expect future.years.map(year => year.flows) == [Flows {}, Flows { deaths: 8 }, Flows {}]
}

test "a bad harvest drives more away" {
  year = future_of("people 20 50 50\ndepartures 0+ 1% 1%\nharvest 100% x100", 1).years[1]
  expect year.had_bad_harvest and year.flows == Flows { departures: 100 }
}

test "a future that outgrows the limit fails" {
  lines = "people 20 1 0\nbirths 20-21 100%\naway 50 999998 0"
  expect future_of(lines, 1).years[1].counts.population == 2
  expect future_of(lines, 2) fails Outgrown {}
}

test "each group is counted by its own ages, at home only" {
  future = future_of("people 5 1 0\npeople 14 0 2\npeople 64 4 4\naway 0-99 100 100", 1)
  expect future.years[0].counts
    == Counts { population: 11, schoolchildren: 2, workers: 8, elders: 0 }
  expect future.years[1].counts
    == Counts { population: 11, schoolchildren: 1, workers: 2, elders: 8 }
}

test "with families, a baby born away isn't one of the village's births, and arrives with its mother" {
  future = future_of("families 0\naway 20 3 5\nbirths 20 100%\nboys 0%\nreturns 20 100% 0%", 1)
  expect future.years[1].flows == Flows { arrivals: 6 }
  expect future.home_at_end[women][0] == 3 and future.home_at_end[men][0] == 0
}

test "a baby whose mother dies stays where it was born" {
  future = future_of(
    "families 0\npeople 20 2 0\naway 20 3 0\nbirths 20 100%\ndeaths 0-19 0% 0%\ndeaths 20+ 100% 100%\ndepartures 20 100% 100%\nreturns 0+ 100% 100%",
    2,
  )
  expect future.years[1].flows == Flows { births: 2, deaths: 2 }
  expect future.years[2].flows == Flows { arrivals: 3 }
}

test "a mother whom a bad harvest drives away takes her baby" {
  lines = "people 20 4 0\nbirths 20 100%\ndepartures 20 1% 0%\nharvest 100% x100"
  expect future_of("families 0\n{lines}", 1).years[1].flows == Flows { births: 4, departures: 8 }
  expect future_of(lines, 1).years[1].flows == Flows { births: 4, departures: 4 }
}

test "a woman is a possible mother only if she had a birth rate in the year before age 0" {
  age = each(0..=oldest)
  lines = "families 0-9\npeople 9 0 1\npeople {age} 1 0\nbirths 20-21 1%\ndepartures 0+ 100% 0%"
  if age != 9 {
    expect future_of(lines, 1).years[1].flows.departures == if age is 30 | 31 { 2 } else { 1 }
  }
}

test "a child whose possible mothers all die moves by its own rate" {
  lines = "families 0-9\npeople 9 2 3\naway 9 4 5\npeople 30 1 0\naway 30 1 0\nbirths 20 1%\ndeaths 0-29 0% 0%\ndeaths 30+ 100% 0%\ndepartures 9 100% 0%\nreturns 9 0% 100%"
  expect future_of(lines, 1).years[1].flows == Flows { arrivals: 5, deaths: 1, departures: 2 }
}
