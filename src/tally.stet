// Counts how many futures gave each number of people, and finds the likely range.
import ./village { max_people }

pub type Headcount = Int where 0 <= it <= max_people

// How many futures gave this number of people.
data Entry { people: Headcount, futures: Size }

// Its size goes by how widely the futures differ, and not by how many there are. The entries are
// in order, with one for each number of people that has come up.
pub type Tally { entries: List<Entry> = [] }

pub fn Tally.new() -> Tally { Tally {} }

pub fn Tally.add(edit self, people: Headcount) {
  at = @entries.partition_point(entry => entry.people < people)
  if at < @entries.size and @entries[at].people == people {
    @entries[at].futures += 1
  } else {
    @entries.insert(at, Entry { people, futures: 1 })
  }
}

// Tallies a future for each of the numbers.
pub simd fn Tally.of(numbers: [u16]) -> Tally {
  var low = u16.max_value(), high: u16 = 0, tally = Tally()
  for people in numbers { (low, high) = (min(low, people), max(high, people)) }
  if numbers.is_empty() { return tally }

  var seen = List<Size>.filled(Int(high) - low + 1, 0)
  for people in numbers { seen[Int(people) - low] += 1 }
  tally.entries.reserve(min(seen.size, numbers.size))
  for at, futures in seen {
    if futures > 0 { tally.entries.push(Entry { people: low + at, futures }) }
  }

  tally
}

pub fn Tally.merge(edit self, other: Tally) {
  first_new = @entries.size
  var at: Size = 0
  for entry in other.entries {
    while at < first_new and @entries[at].people < entry.people { at += 1 }
    if at < first_new and @entries[at].people == entry.people {
      @entries[at].futures += entry.futures
    } else {
      @entries.push(entry)
    }
  }

  if @entries.size > first_new { @entries.sort_by(entry => entry.people) }
}

// Returns how many futures had fewer people than this.
fn Tally.below(self, limit: Int) -> Int {
  claim result == @entries.sum(entry => if entry.people < limit { entry.futures } else { 0 })
  claim if limit <= 0 { result == 0 }

  var found = 0
  for entry in @entries {
    if entry.people < limit { found += entry.futures }
  }

  found
}

pub fn Tally.size(self) -> Int { @below(max_people + 1) }

pub data Range { low: Headcount, middle: Headcount, high: Headcount }

pub fn Range.exactly(people: Headcount) -> Range {
  Range { low: people, middle: people, high: people }
}

pub Range is Shown {
  fn text(self) -> Text {
    if @low == @high { "{@middle}" } else { "{@middle} ({@low}-{@high})" }
  }
}

pub fn Tally.likely_range(self) -> Range {
  require @size() > 0

  // At most 1 future in 10 is on either side of the range, and it couldn't be any narrower.
  claim 10 * @below(result.low) <= @size() < 10 * @below(result.low + 1)
  claim 10 * (@size() - @below(result.high + 1)) <= @size() < 10 * (@size() - @below(result.high))

  // At most half are on either side of the middle.
  claim 2 * @below(result.middle) <= @size() <= 2 * @below(result.middle + 1)

  (last, tail) = (@size() - 1, @size() / 10)
  Range { low: @at_rank(tail), middle: @at_rank(last / 2), high: @at_rank(last - tail) }
}

// Returns what would be at this index, if all the futures' numbers were sorted.
fn Tally.at_rank(self, rank: Int) -> Headcount {
  require 0 <= rank < @size()
  claim @below(result) <= rank < @below(result + 1)

  var low = 0, high = max_people + 1
  while high - low > 1 {
    // The answer is at least `low`, and less than `high`.
    invariant 0 <= low < high <= max_people + 1 and @below(low) <= rank < @below(high)

    middle = (low + high) / 2
    if @below(middle) <= rank { low = middle } else { high = middle }
  }

  low
}
