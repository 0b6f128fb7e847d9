// The random numbers. Each draw is a hash of its year's key and a ticket that says whom it's for,
// so it doesn't depend on which draws came before it. That lets a lane skip or reorder draws, and
// still get the ones that a plain run does.
import random
import ./village { Age, Chance, Percent, age_count }

// Every draw is below this, so a cutoff of `certain` always happens and one of 0 never does.
pub const certain: u32 = 1 << 30

pub type Cutoff = u32 where it <= certain

// Two outcomes that exclude each other. A draw below `first` is the first of them, and any other
// draw below `either` is the second.
pub data Cutoffs { first: Cutoff, either: Cutoff } where first <= either

// Returns a part of a span of draws, to the nearest draw.
pub fn portion(span: Cutoff, chance: Chance) -> Cutoff {
  claim result <= span
  claim is_portion(result, span, chance.units)

  // What never happens gets no draw, and what always does gets them all.
  claim if chance == 0 { result == 0 }
  claim if chance == 100 { result == span }

  whole = Percent(100).units
  u32((Int(span) * chance.units + whole / 2) / whole)
}

// The part is within half a draw of its share of the span. A chance's units are millionths.
pub spec fn is_portion(part: Int, span: Int, millionths: Int) -> Bool {
  -500_000 <= 1_000_000 * part - span * millionths <= 500_000
}

// Chooses all the draws of one year in one future.
pub data Key { low: u32, high: u32 }

// Gives one future's keys, year after year.
pub type Keys { source: random.Rng }

pub fn Keys.new(seed: Int, future: Int) -> Keys { Keys { source: random.stream(seed, future) } }

pub fn Keys.next_year(edit self) -> Key {
  claim identical(self, (old self).advanced().0) and result == (old self).advanced().1

  bits = @source.next()
  Key { low: u32.wrap(bits), high: u32(bits >> 32) }
}

pub spec fn Keys.advanced(self) -> (Keys, Key) {
  opaque
  var source = @source
  bits = source.next()
  (Keys { source }, Key { low: u32.wrap(bits), high: u32(bits >> 32) })
}

pub spec fn keys_after(seed: Int, future: Int, years: Int) -> Keys {
  (low, high) = (Int.min_value(), Int.max_value())
  if years <= 0 {
    return Keys.new(seed.clamp(low, high), future.clamp(low, high))
  }

  keys_after(seed, future, years - 1).advanced().0
}

// The key of the year that starts this long after the census.
pub spec fn key_of(seed: Int, future: Int, year: Int) -> Key {
  keys_after(seed, future, year).advanced().1
}

// Where someone is at the start of a year.
pub type Place = at_home | away

// Where someone ends the year if they move.
pub spec fn Place.other(self) -> Place {
  if self is :at_home { :away } else { :at_home }
}

// What a draw decides.
pub type Decision = harvest | baby(Place) | fate(Place)

// Each decision has its own block of tickets. Renumbering them would change every seed's futures.
table block_of(decision: Decision) -> Int {
  :harvest        => 0
  :baby(:at_home) => 1
  :fate(:at_home) => 2
  :fate(:away)    => 3
  :baby(:away)    => 4
}

// This leaves room for village.max_people in a single cohort.
const person_bits = 20

// Returns the ticket of a cohort's first person. The others follow it.
pub fn first_ticket(decision: Decision, sex: Int, age: Age) -> u32 {
  require 0 <= sex < 2
  claim result == ticket_of(decision, sex, age)

  u32(((block_of(decision) * 2 + sex) * age_count + age) << person_bits)
}

pub spec fn ticket_of(decision: Decision, sex: Int, age: Int) -> Int {
  ((block_of(decision) * 2 + sex) * age_count + age) << person_bits
}

// No two people share a draw, and nor do two decisions about one person.
pub proof fn tickets_differ(a: (Decision, Size, Age, Size), b: (Decision, Size, Age, Size)) {
  require a != b, max(a.1, b.1) < 2, max(a.3, b.3) < village.max_people
  claim u32.wrap(ticket_of(a.0, a.1, a.2) + a.3) != u32.wrap(ticket_of(b.0, b.1, b.2) + b.3)
}

// What a ticket draws. Proofs seldom need to look inside the hash.
pub spec fn drawn(key: Key, ticket: Int) -> Int {
  opaque

  claim 0 <= result < certain

  draw(key, u32.wrap(ticket))
}

// Two rounds of xor, shift and multiply, with half of the key going into each. It has only 32-bit
// operations, which every kind of vector has.
pub inline fn draw(key: Key, ticket: u32) -> u32 {
  claim result < certain

  start = (ticket *% 0x9e37_79b9) +% key.low
  stirred = (start ^ (start >> 16)) *% 0x21f0_aaad
  ((stirred ^ (stirred >> 15) ^ key.high) *% 0x735a_2d97) >> 2
}
