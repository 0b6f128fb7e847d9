// What the user asks for.

pub type Years = u16 where it >= 1
pub type Futures = u32 where it >= 1

// Which futures to follow, and whether to do so without the lanes.
pub data Plan { futures: Futures, years: Years, step: Years = 1, seed: Int, is_plain: Bool = false }

// The table of ranges has a row for the census, for each `step` years after it, and for the last.
pub fn Plan.has_row(self, year: Int) -> Bool { year % @step == 0 or year == @years }

pub fn Plan.row_of(self, year: Int) -> Int {
  require @has_row(year)

  year.ceil_div(@step)
}

pub fn Plan.row_count(self) -> Int { @row_of(@years) + 1 }
