// What happened in one future.
import ./village { People }

// The changes in one year among those who live in the village.
pub data Flows { births: Int = 0, arrivals: Int = 0, deaths: Int = 0, departures: Int = 0 }

// A year's events, and the village at the end of it.
pub data Year { population: Int, flows: Flows = Flows {}, had_bad_harvest: Bool = false }

// The first of the years is the census itself.
pub data History { years: List<Year>, home_at_end: People }

// A future had more than village.max_people at the end of a year.
pub data Outgrown {}

pub spec fn is_balanced(years: [Year]) -> Bool {
  every at in 1..years.size {
    years[at].population
      == years[at - 1].population
        + years[at].flows.births
        + years[at].flows.arrivals
        - years[at].flows.deaths
        - years[at].flows.departures
  }
}
