// A number for each lane, kept as one set of lanes for each of its binary digits.
part proofs/counter

import ./lane_set {
  LaneSet, both, either, gang_count, gang_size, has_any, is_in, just_one, no_lanes, size_of,
  times_in, width, without,
}

const digit_count = 16
pub const max_number = (1 << digit_count) - 1

type Digits = [LaneSet; digit_count]

pub type Counter { digits: Digits = [no_lanes; digit_count] }

// A lane's number.
pub spec fn Counter.at(self, lane: Int) -> Int {
  opaque

  claim 0 <= result < 1 << digit_count

  low_part(@digits, digit_count, lane)
}

pub fn Counter.new() -> Counter {
  claim every lane in 0..width { result.at(lane) == 0 }

  Counter {}
}

// Adds 1 to a lane for each of the sets that it's in.
pub simd fn Counter.add_each(edit self, sets: [LaneSet]) {
  proved require every lane in 0..width { @at(lane) + times_in(lane, sets) <= max_number }
  claim never panics
  claim every lane in 0..width { @at(lane) == (old self).at(lane) + times_in(lane, sets) }

  var ones = copy @digits[0], twos = copy @digits[1], fours = copy @digits[2]
  var eights = copy @digits[3], at: Size = 0

  // Sixteen sets at a time make only one carry for the higher digits (Harley and Seal's method).
  while at + 16 <= sets.size {
    invariant every lane in 0..width {
      so_far(@digits, ones, twos, fours, eights, lane)
        == (old self).at(lane) + times_in(lane, sets[..at])
    }

    prove every lane in 0..width {
      times_in(lane, sets[..at + 16])
        == times_in(lane, sets[..at])
          + times_in(lane, sets[at..at + 8])
          + times_in(lane, sets[at + 8..at + 16])
    }

    prove every lane in 0..width { times_in(lane, sets[..at + 16]) <= times_in(lane, sets) }
    first = add_eight(edit ones, edit twos, edit fours, sets[at..at + 8])
    second = add_eight(edit ones, edit twos, edit fours, sets[at + 8..at + 16])
    @add_sixteen(add_two(edit eights, first, second))
    at += 16
  }

  for done, set in sets[at..] {
    invariant every lane in 0..width {
      so_far(@digits, ones, twos, fours, eights, lane)
        == (old self).at(lane) + times_in(lane, sets[..at + done])
    }

    prove every lane in 0..width {
      times_in(lane, sets[..at + done + 1]) == times_in(lane, sets[..at + done]) + bit(set, lane)
    }

    prove every lane in 0..width {
      times_in(lane, sets[..at + done + 1]) <= times_in(lane, sets)
    }

    carry = add_one(edit fours, add_one(edit twos, add_one(edit ones, set)))
    @add_sixteen(add_one(edit eights, carry))
  }

  spec before = @digits
  @digits[0] = ones
  @digits[1] = twos
  @digits[2] = fours
  @digits[3] = eights
  prove every lane in 0..width { @at(lane) == so_far(before, ones, twos, fours, eights, lane) }
}

// Adds 16 to each of the lanes.
inline fn Counter.add_sixteen(edit self, first_carry: LaneSet) {
  proved require every lane in 0..width {
    high_part(@digits, lane) + 16 * bit(first_carry, lane) <= max_number
  }

  claim never panics
  claim every lane in 0..width {
    high_part(@digits, lane) == high_part(old @digits, lane) + 16 * bit(first_carry, lane)
  }

  var carry = first_carry, digit: Size = 4
  while has_any(carry) {
    invariant every lane in 0..width {
      high_part(@digits, lane) + worth(carry, digit, lane)
        == high_part(old @digits, lane) + 16 * bit(first_carry, lane)
    }

    decreases digit_count - digit

    spec before = @digits
    spec added = carry
    carry = add_one(edit @digits[digit], carry)
    prove every lane in 0..width {
      high_part(@digits, lane) + worth(carry, digit + 1, lane)
        == high_part(before, lane) + worth(added, digit, lane)
    } by {
      one_digit_changes(before, @digits, digit, digit_count, lane)
      one_digit_changes(before, @digits, digit, 4, lane)
    }

    digit += 1
  }
}

// Each of these three adds sets to some digits, and returns the carry for the next digit.
inline fn add_one(edit digit: LaneSet, a: LaneSet) -> LaneSet {
  claim every lane in 0..width {
    bit(digit, lane) + 2 * bit(result, lane) == bit(old digit, lane) + bit(a, lane)
  }

  carry = both(digit, a)
  digit = just_one(digit, a)
  carry
}

inline fn add_two(edit digit: LaneSet, a: LaneSet, b: LaneSet) -> LaneSet {
  claim every lane in 0..width {
    bit(digit, lane) + 2 * bit(result, lane) == bit(old digit, lane) + bit(a, lane) + bit(b, lane)
  }

  carry = either(both(a, b), both(digit, either(a, b)))
  digit = just_one(digit, just_one(a, b))
  carry
}

inline fn add_eight(
  edit ones: LaneSet,
  edit twos: LaneSet,
  edit fours: LaneSet,
  sets: [LaneSet],
) -> LaneSet {
  require sets.size == 8
  claim every lane in 0..width {
    bit(ones, lane) + 2 * bit(twos, lane) + 4 * bit(fours, lane) + 8 * bit(result, lane)
      == bit(old ones, lane)
        + 2 * bit(old twos, lane)
        + 4 * bit(old fours, lane)
        + times_in(lane, sets)
  }

  prove every lane in 0..width {
    times_in(lane, sets)
      == bit(sets[0], lane)
        + bit(sets[1], lane)
        + bit(sets[2], lane)
        + bit(sets[3], lane)
        + bit(sets[4], lane)
        + bit(sets[5], lane)
        + bit(sets[6], lane)
        + bit(sets[7], lane)
  }

  (a, b) = (add_two(edit ones, sets[0], sets[1]), add_two(edit ones, sets[2], sets[3]))
  first = add_two(edit twos, a, b)
  (c, d) = (add_two(edit ones, sets[4], sets[5]), add_two(edit ones, sets[6], sets[7]))
  second = add_two(edit twos, c, d)
  add_two(edit fours, first, second)
}

pub simd fn Counter.plus(self, other: Counter) -> Counter {
  proved require every lane in 0..width { @at(lane) + other.at(lane) <= max_number }
  claim never panics
  claim every lane in 0..width { result.at(lane) == @at(lane) + other.at(lane) }

  var sum = copy self, carry = no_lanes
  for digit in 0..digit_count {
    invariant every lane in 0..width {
      low_part(sum.digits, digit, lane) + worth(carry, digit, lane)
        == low_part(@digits, digit, lane) + low_part(other.digits, digit, lane)
    }

    spec before = sum.digits
    carry = add_two(edit sum.digits[digit], other.digits[digit], carry)
    prove every lane in 0..width {
      low_part(sum.digits, digit, lane) == low_part(before, digit, lane)
    } by {
      same_low_digits(sum.digits, before, digit, lane)
    }
  }

  sum
}

// Returns the lanes whose number is this large or larger.
pub simd fn Counter.at_least(self, limit: Int) -> LaneSet {
  claim every lane in 0..width { is_in(lane, result) == (@at(lane) >= limit) }

  if limit <= 0 { return lane_set.all_lanes }
  if limit >= 1 << digit_count { return no_lanes }
  var lanes = lane_set.all_lanes
  for digit in 0..digit_count {
    invariant every lane in 0..width {
      is_in(lane, lanes) == (low_part(@digits, digit, lane) >= limit % (1 << digit))
    }

    prove limit % (1 << (digit + 1))
      == limit % (1 << digit) + if (limit >> digit) & 1 == 1 { 1 << digit } else { 0 }

    set = @digits[digit]
    lanes = if (limit >> digit) & 1 == 1 { both(lanes, set) } else { either(lanes, set) }
  }

  lanes
}

// Returns the sum of all lanes.
pub simd fn Counter.total(self) -> Int {
  claim never panics
  claim result == range_list(0, width).sum(lane => @at(lane))
  claim 0 <= result <= width * max_number

  var total = 0
  for digit, set in @digits {
    invariant total == range_list(0, width).sum(lane => low_part(@digits, digit, lane))

    proof one_more_digit(@digits, digit, width)
    if has_any(set) { total += size_of(set) << digit }
  }

  total
}

// Returns each lane's number.
pub simd fn Counter.numbers(self) -> [u16; width] {
  claim every lane in 0..width { result[lane] == @at(lane) }

  var numbers = [u16(0); width]
  for digit, set in @digits {
    if not has_any(set) { continue }
    value = u16(1 << digit)
    for gang in 0..gang_count {
      for lane in 0..gang_size {
        invariant every each in 0..width {
          numbers[each] == low_part(@digits, digit + Int(each < gang * gang_size + lane), each)
        }

        spec at = gang * gang_size + lane
        prove is_in(at, set) == (set[gang] & (u16(1) << lane) != 0)
        prove numbers[at] | value == numbers[at] + value
        numbers[gang * gang_size + lane] |= if set[gang] & (u16(1) << lane) != 0 {
          value
        } else {
          0
        }
      }
    }
  }

  numbers
}
