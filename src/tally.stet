// Counts how many futures gave each number of people, and finds the likely range.
part proofs/tally

import ./village { max_people }

pub type Headcount = Int where 0 <= it <= max_people

// How many futures gave this number of people.
data Entry { people: Headcount, futures: Size }

// Its size goes by how widely the futures differ, and not by how many there are.
pub type Tally { entries: List<Entry> = [] }
  // The entries are in order, with one for each number of people that has come up.
  claim is_rising(@entries) and every entry in @entries { entry.futures > 0 }

spec fn is_rising(entries: [Entry]) -> Bool {
  every later in 0..entries.size {
    every at in 0..later { entries[at].people < entries[later].people }
  }
}

// How many futures had fewer people than this. It tells all that a tally knows.
pub spec fn Tally.fewer_than(self, limit: Int) -> Int { futures_below(@entries, limit) }

spec fn futures_below(entries: [Entry], limit: Int) -> Int {
  entries.sum(entry => if entry.people < limit { entry.futures } else { 0 })
}

pub fn Tally.new() -> Tally {
  claim every limit: Int { result.fewer_than(limit) == 0 }

  Tally {}
}

pub fn Tally.add(edit self, people: Headcount) {
  claim every limit: Int {
    @fewer_than(limit) == (old self).fewer_than(limit) + Int(people < limit)
  }

  at = @entries.partition_point(entry => entry.people < people)
  if at < @entries.size and @entries[at].people == people {
    @entries[at].futures += 1
  } else {
    @entries.insert(at, Entry { people, futures: 1 })
  }
}

// Tallies a future for each of the numbers.
pub simd fn Tally.of(numbers: [u16]) -> Tally {
  claim never panics
  claim every limit: Int {
    result.fewer_than(limit) == numbers.count(people => people < limit)
  }

  var low = u16.max_value(), high: u16 = 0, entries = List<Entry>()
  for done, people in numbers {
    invariant every at in 0..done { low <= numbers[at] <= high }

    (low, high) = (min(low, people), max(high, people))
  }

  if numbers.is_empty() { return Tally() }

  var seen = List<Size>.filled(Int(high) - low + 1, 0)
  for done, people in numbers {
    invariant every at, futures in seen {
      futures == numbers[..done].count(each => each == low + at)
    }

    seen[Int(people) - low] += 1
  }

  entries.reserve(min(seen.size, numbers.size))
  for at, futures in seen {
    invariant every entry in entries { entry.futures > 0 and entry.people < low + at }
    invariant every limit: Int {
      futures_below(entries, limit) == count_below(numbers, min(limit, low + at))
    }

    if futures > 0 { entries.push(Entry { people: low + at, futures }) }
  }

  Tally { entries }
}

pub fn Tally.merge(edit self, other: Tally) {
  claim every limit: Int {
    @fewer_than(limit) == (old self).fewer_than(limit) + other.fewer_than(limit)
  }

  first_new = @entries.size
  var at: Size = 0
  for done, entry in other.entries {
    invariant every i in 0..@entries.size {
      if (i < at or i >= first_new) and done < other.entries.size {
        @entries[i].people < other.entries[done].people
      }
    }

    invariant has_no_repeats(@entries)
    invariant every limit: Int {
      futures_below(@entries, limit)
        == futures_below(old @entries, limit) + futures_below(other.entries[..done], limit)
    }

    while at < first_new and @entries[at].people < entry.people {
      invariant at <= first_new and every i in 0..at { @entries[i].people < entry.people }

      at += 1
    }

    if at < first_new and @entries[at].people == entry.people {
      @entries[at].futures += entry.futures
    } else {
      @entries.push(entry)
    }
  }

  if @entries.size > first_new { @entries.sort_by(entry => entry.people) }
}

// Returns how many futures had fewer people than this.
fn Tally.below(self, limit: Int) -> Int {
  claim result == @fewer_than(limit)
  claim if limit <= 0 { result == 0 }

  var found = 0
  for entry in @entries {
    if entry.people < limit { found += entry.futures }
  }

  found
}

pub fn Tally.size(self) -> Int {
  claim result == @fewer_than(max_people + 1)

  @below(max_people + 1)
}

// Once it's rounded, a range can reach past `max_people`.
pub data Range { low: Size, middle: Size, high: Size }

// Figures are rounded to multiples of this.
pub type Rounding = Int where 1 <= it <= 1000

pub fn Range.exactly(people: Headcount) -> Range {
  Range { low: people, middle: people, high: people }
}

// Each figure is a multiple that's less than `unit` away. The middle is the nearest one, with a
// half going up, and the ends take in all that the exact range does.
pub spec fn Range.is_rounding_of(self, exact: Range, unit: Rounding) -> Bool {
  @low % unit == 0
    and @middle % unit == 0
    and @high % unit == 0
    and 0 <= exact.low - @low < unit
    and -unit < 2 * (@middle - exact.middle) <= unit
    and 0 <= @high - exact.high < unit
}

// The ends go outward, since a likely range that was any narrower would leave out too many futures.
pub fn Range.rounded(self, unit: Rounding) -> Range {
  claim result.is_rounding_of(self, unit)
  claim if unit == 1 { result == self }
  claim if @low <= @middle <= @high { result.low <= result.middle <= result.high }

  Range {
    low: @low / unit * unit,
    middle: (@middle + unit / 2) / unit * unit,
    high: @high.round_up(unit),
  }
}

pub Range is Shown {
  fn text(self) -> Text {
    if @low == @high { "{@middle}" } else { "{@middle} ({@low}-{@high})" }
  }
}

pub fn Tally.likely_range(self) -> Range {
  require @size() > 0

  spec size = @fewer_than(max_people + 1)

  // At most 1 future in 10 is on either side of the range, and it couldn't be any narrower.
  claim 10 * @fewer_than(result.low) <= size < 10 * @fewer_than(result.low + 1)
  claim 10 * (size - @fewer_than(result.high + 1)) <= size < 10 * (size - @fewer_than(result.high))

  // At most half are on either side of the middle, which is the lower one if there are two.
  claim 2 * @fewer_than(result.middle) < size <= 2 * @fewer_than(result.middle + 1)

  (last, tail) = (@size() - 1, @size() / 10)
  Range { low: @at_rank(tail), middle: @at_rank(last / 2), high: @at_rank(last - tail) }
}

// Returns what would be at this index, if all the futures' numbers were sorted.
fn Tally.at_rank(self, rank: Int) -> Headcount {
  require 0 <= rank < @size()
  claim @fewer_than(result) <= rank < @fewer_than(result + 1)

  var low = 0, high = max_people + 1
  while high - low > 1 {
    // The answer is at least `low`, and less than `high`.
    invariant 0 <= low < high <= max_people + 1 and @fewer_than(low) <= rank < @fewer_than(high)

    middle = (low + high) / 2
    if @below(middle) <= rank { low = middle } else { high = middle }
  }

  low
}
