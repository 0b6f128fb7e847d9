// What the user asks for.

pub type Years = u16 where it >= 1
pub const years_limits: (Int, Int) = (1, u16.max_value())

pub type Futures = u32 where it >= 1
pub const futures_limits: (Int, Int) = (1, u32.max_value())

// Which futures to follow, and whether to do so without the lanes.
pub data Plan { futures: Futures, years: Years, step: Years = 1, seed: Int, is_plain: Bool = false }

// The table of ranges has a row for the census, for each `step` years after it, and for the last.
pub fn Plan.has_row(self, year: Int) -> Bool { year % @step == 0 or year == @years }

pub fn Plan.row_of(self, year: Int) -> Int {
  require @has_row(year)

  year.ceil_div(@step)
}

pub fn Plan.row_count(self) -> Int {
  claim never panics
  claim 2 <= result <= @years + 1

  @row_of(@years) + 1
}

// The year that a row shows.
pub spec fn Plan.year_of(self, row: Int) -> Int {
  opaque
  min(row * @step, Int(@years))
}

// Each year that has a row has one to itself, and no row is left empty.
pub proof fn rows_are_years(plan: Plan, year: Int) {
  require 0 <= year <= plan.years
  claim if plan.has_row(year) { 0 <= plan.row_of(year) < plan.row_count() }
  claim every row in 0..plan.row_count() {
    0 <= plan.year_of(row) <= plan.years
      and (plan.year_of(row) == year) == (plan.has_row(year) and plan.row_of(year) == row)
  }
}
