// The chance of falling below a threshold, and whether it calls for a warning.
import ./history { Year }
import ./village { Share, Threshold }

pub type Risk {
  pub readonly threshold: Threshold,
  pub readonly futures: Size,
  // For each year, the futures that have been below it by then.
  pub readonly crossed_by: List<Size>,
} where crossed_by.size > 0

pub fn Risk.new(threshold: Threshold, years: u16) -> Risk {
  claim result.futures == 0 and every crossed in result.crossed_by { crossed == 0 }

  Risk { threshold, futures: 0, crossed_by: List.filled(Int(years) + 1, 0) }
}

// Counts one future.
pub fn Risk.add(edit self, years: [Year]) {
  require years.size == @crossed_by.size
  claim @threshold == old @threshold
  claim @futures == old @futures + 1 and @crossed_by.size == years.size
  claim every by in 0..years.size {
    @crossed_by[by]
      == (old @crossed_by)[by]
        + Int(any at in 0..by + 1 { years[at].counts.get(@threshold.group) < @threshold.people })
  }

  @futures += 1
  first =
    years.find_where(year => year.counts.get(@threshold.group) < @threshold.people) else return
  for by in first..years.size { @crossed_by[by] += 1 }
}

// Counts futures whose crossings have been found already.
pub fn Risk.add_counted(edit self, futures: Size, take crossed_by: List<Size>) {
  require crossed_by.size == @crossed_by.size

  @merge(Risk { threshold: @threshold, futures, crossed_by })
}

pub fn Risk.merge(edit self, other: Risk) {
  require other.crossed_by.size == @crossed_by.size
  claim @futures == old @futures + other.futures and @crossed_by.size == other.crossed_by.size
  claim every by in 0..@crossed_by.size {
    @crossed_by[by] == (old @crossed_by)[by] + other.crossed_by[by]
  }

  @futures += other.futures
  for by, edit crossed in @crossed_by { crossed += other.crossed_by[by] }
}

// Returns how many futures are ever below the threshold.
pub fn Risk.crossed(self) -> Size { @crossed_by[@crossed_by.size - 1] }

// If a warning is due, returns how many years after the census the level is first reached.
pub fn Risk.warning(self) -> Int? {
  require @futures > 0
  claim (result is not none) == reaches(@crossed(), @futures, @threshold.level)
  claim if result is some(year) {
    0 <= year < @crossed_by.size
      and reaches(@crossed_by[year], @futures, @threshold.level)
      and every earlier in 0..year {
        not reaches(@crossed_by[earlier], @futures, @threshold.level)
      }
  }

  // The assembly is never alarmed by what no future shows, or left unwarned of what all do.
  claim if @crossed() == 0 { result is none }
  claim if @crossed() == @futures { result is not none }

  if @share(@crossed()) < @threshold.level { return none }
  @crossed_by.find_where(crossed => @share(crossed) >= @threshold.level)
}

// It's rounded down, so that the share that's printed reaches a level just when the exact one does.
pub fn Risk.share(self, crossed: Size) -> Share {
  require @futures > 0
  claim every level: Share { (result >= level) == reaches(crossed, @futures, level) }

  Share.units(crossed * Share(100).units / @futures)
}

// A level's units are tenths of a percent.
spec fn reaches(crossed: Int, futures: Int, level: Share) -> Bool {
  1000 * crossed >= level.units * futures
}
