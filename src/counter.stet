// A number for each lane, kept as one set of lanes for each of its binary digits.
import ./lane_set {
  LaneSet, both, either, gang_count, gang_size, has_any, just_one, no_lanes, size_of, width,
  without,
}

const digit_count = 16

pub type Counter { digits: [LaneSet; digit_count] = [no_lanes; digit_count] }

pub fn Counter.new() -> Counter { Counter {} }

// Adds 1 to a lane for each of the sets that it's in. No lane may go past 65,535.
pub simd fn Counter.add_each(edit self, sets: [LaneSet]) {
  var ones = copy @digits[0], twos = copy @digits[1], fours = copy @digits[2]
  var eights = copy @digits[3], at: Size = 0

  // Sixteen sets at a time make only one carry for the higher digits (Harley and Seal's method).
  while at + 16 <= sets.size {
    first = add_eight(edit ones, edit twos, edit fours, sets[at..at + 8])
    second = add_eight(edit ones, edit twos, edit fours, sets[at + 8..at + 16])
    @carry_into(4, add_two(edit eights, first, second))
    at += 16
  }

  for set in sets[at..] {
    carry = add_one(edit fours, add_one(edit twos, add_one(edit ones, set)))
    @carry_into(4, add_one(edit eights, carry))
  }

  @digits[0] = ones
  @digits[1] = twos
  @digits[2] = fours
  @digits[3] = eights
}

inline fn Counter.carry_into(edit self, first_digit: Size, first_carry: LaneSet) {
  var carry = first_carry, digit = first_digit
  while has_any(carry) {
    carry = add_one(edit @digits[digit], carry)
    digit += 1
  }
}

// Each of these three adds sets to some digits, and returns the carry for the next digit.
inline fn add_one(edit digit: LaneSet, a: LaneSet) -> LaneSet {
  carry = both(digit, a)
  digit = just_one(digit, a)
  carry
}

inline fn add_two(edit digit: LaneSet, a: LaneSet, b: LaneSet) -> LaneSet {
  carry = either(both(a, b), both(digit, either(a, b)))
  digit = just_one(digit, just_one(a, b))
  carry
}

inline fn add_eight(
  edit ones: LaneSet,
  edit twos: LaneSet,
  edit fours: LaneSet,
  sets: [LaneSet],
) -> LaneSet {
  require sets.size == 8

  (a, b) = (add_two(edit ones, sets[0], sets[1]), add_two(edit ones, sets[2], sets[3]))
  first = add_two(edit twos, a, b)
  (c, d) = (add_two(edit ones, sets[4], sets[5]), add_two(edit ones, sets[6], sets[7]))
  second = add_two(edit twos, c, d)
  add_two(edit fours, first, second)
}

pub simd fn Counter.plus(self, other: Counter) -> Counter {
  var sum = copy self, carry = no_lanes
  for digit in 0..digit_count {
    carry = add_two(edit sum.digits[digit], other.digits[digit], carry)
  }

  if has_any(carry) { panic("a lane's counter overflowed") }
  sum
}

// Returns the lanes whose number is this large or larger.
pub simd fn Counter.at_least(self, limit: Int) -> LaneSet {
  if limit <= 0 { return lane_set.all_lanes }
  if limit >= 1 << digit_count { return no_lanes }
  var lanes = lane_set.all_lanes
  for digit in 0..digit_count {
    set = @digits[digit]
    lanes = if (limit >> digit) & 1 == 1 { both(lanes, set) } else { either(lanes, set) }
  }

  lanes
}

// Returns the sum of all lanes.
pub simd fn Counter.total(self) -> Int {
  var total = 0
  for digit, set in @digits {
    if has_any(set) { total += size_of(set) << digit }
  }

  total
}

// Returns each lane's number.
pub simd fn Counter.numbers(self) -> [u16; width] {
  var numbers = [u16(0); width]
  for digit, set in @digits {
    if not has_any(set) { continue }
    value = u16(1 << digit)
    for gang in 0..gang_count {
      for lane in 0..gang_size {
        numbers[gang * gang_size + lane] |= if set[gang] & (u16(1) << lane) != 0 {
          value
        } else {
          0
        }
      }
    }
  }

  numbers
}
