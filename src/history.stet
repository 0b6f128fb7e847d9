// What happened in one future.
import ./village { Group, People, Village, count_aged, headcount }

// The changes in one year among those who live in the village.
pub data Flows { births: Int = 0, arrivals: Int = 0, deaths: Int = 0, departures: Int = 0 }

pub fn Flows.plus(self, other: Flows) -> Flows {
  Flows {
    births: @births + other.births,
    arrivals: @arrivals + other.arrivals,
    deaths: @deaths + other.deaths,
    departures: @departures + other.departures,
  }
}

pub spec fn Flows.are_at_most(self, most: Int) -> Bool {
  0 <= @births <= most
    and 0 <= @arrivals <= most
    and 0 <= @deaths <= most
    and 0 <= @departures <= most
}

// How many of each group live in the village.
pub data Counts { population: Int, schoolchildren: Int, workers: Int, elders: Int }

pub fn Counts.new(village: Village, home: People) -> Counts {
  Counts {
    population: headcount(home),
    schoolchildren: count_aged(home, village.schoolchildren),
    workers: count_aged(home, village.workers),
    elders: count_aged(home, village.elders),
  }
}

pub fn Counts.get(self, group: Group) -> Int {
  match group {
    :population => @population
    :schoolchildren => @schoolchildren
    :workers => @workers
    :elders => @elders
  }
}

// A year's events, and the village at the end of it.
pub data Year { counts: Counts, flows: Flows = Flows {}, had_bad_harvest: Bool = false }

// The first of the years is the census itself.
pub data History { years: List<Year>, home_at_end: People }

// A future had more than village.max_people at the end of a year.
pub data Outgrown {}
