// The terms and lemmas that a counter's proofs use.
part of counter

// The number that a lane's lowest `count` digits make.
spec fn low_part(digits: Digits, count: Int, lane: Int) -> Int {
  require 0 <= count <= digit_count
  claim 0 <= result < 1 << count

  if count == 0 { return 0 }
  low_part(digits, count - 1, lane) + worth(digits[count - 1], count - 1, lane)
}

spec fn worth(set: LaneSet, digit: Int, lane: Int) -> Int {
  require digit >= 0

  if is_in(lane, set) { 1 << digit } else { 0 }
}

spec fn bit(set: LaneSet, lane: Int) -> Int { Int(is_in(lane, set)) }

// The number that a lane's digits make, apart from the lowest four.
spec fn high_part(digits: Digits, lane: Int) -> Int {
  claim result >= 0 by { parts_grow(digits, 4, digit_count, lane) }

  low_part(digits, digit_count, lane) - low_part(digits, 4, lane)
}

proof fn one_digit_changes(digits: Digits, changed: Digits, digit: Int, count: Int, lane: Int) {
  require 0 <= digit < digit_count, 0 <= count <= digit_count
  require every other in 0..digit_count { other == digit or changed[other] == digits[other] }
  claim low_part(changed, count, lane) - low_part(digits, count, lane)
    == if digit < count {
      worth(changed[digit], digit, lane) - worth(digits[digit], digit, lane)
    } else {
      0
    }
}

proof fn same_low_digits(a: Digits, b: Digits, count: Int, lane: Int) {
  require 0 <= count <= digit_count, every digit in 0..count { a[digit] == b[digit] }
  claim low_part(a, count, lane) == low_part(b, count, lane)
}

proof fn parts_grow(digits: Digits, low: Int, high: Int, lane: Int) {
  require 0 <= low <= high <= digit_count
  claim low_part(digits, low, lane) <= low_part(digits, high, lane)
}

// A lane's number, while its lowest four digits are kept apart.
spec fn so_far(
  digits: Digits,
  ones: LaneSet,
  twos: LaneSet,
  fours: LaneSet,
  eights: LaneSet,
  lane: Int,
) -> Int {
  high_part(digits, lane)
    + bit(ones, lane)
    + 2 * bit(twos, lane)
    + 4 * bit(fours, lane)
    + 8 * bit(eights, lane)
}

proof fn one_more_digit(digits: Digits, digit: Int, end: Int) {
  require 0 <= digit < digit_count
  claim range_list(0, end).sum(lane => low_part(digits, digit + 1, lane))
    == range_list(0, end).sum(lane => low_part(digits, digit, lane))
      + (range_list(0, end).count(lane => is_in(lane, digits[digit])) << digit)
}
