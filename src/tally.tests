fn tally_of(numbers: [Headcount]) -> Tally {
  var tally = Tally()
  for number in numbers { tally.add(number) }
  tally
}

test "a range is read off the sorted futures, however they were shared out" (
  first: Headcount,
  ours: List<Headcount>,
  theirs: List<Headcount>,
) {
  var tally = tally_of(ours)
  tally.add(first)
  tally.merge(tally_of(theirs))
  sorted = (ours + theirs + [first]).sorted()
  (last, tail) = (sorted.size - 1, sorted.size / 10)
  expect tally.size() == sorted.size
  expect tally.likely_range()
    == Range { low: sorted[tail], middle: sorted[last / 2], high: sorted[last - tail] }
}

test "adding many futures at once is adding each" (earlier: List<Headcount>, numbers: List<u16>) {
  var tally = tally_of(earlier)
  tally.merge(Tally.of(numbers))
  expect tally == tally_of(earlier + numbers.map(people => Headcount(people)))
}

test "a range leaves out a tenth at each end" {
  expect tally_of(List.filled_by(100, at => Headcount(at + 1))).likely_range()
    == Range { low: 11, middle: 50, high: 90 }
}

test "with fewer than ten futures, a range leaves out none" {
  expect tally_of([max_people, 0, 7]).likely_range()
    == Range { low: 0, middle: 7, high: max_people }
}

test "ties are kept together" {
  expect tally_of([0, 5, 5, 5, 5, 5, 5, 5, 5, 9]).likely_range()
    == Range { low: 5, middle: 5, high: 5 }
}

fn rounded_text(low: Size, middle: Size, high: Size, unit: Rounding) -> Text {
  "{Range { low, middle, high }.rounded(unit)}"
}

test "the middle is rounded to the nearest multiple, with a half going up" {
  expect rounded_text(262, 282, 304, 5) == "280 (260-305)"
  expect rounded_text(260, 283, 305, 5) == "285 (260-305)"
  expect rounded_text(30, 35, 45, 10) == "40 (30-50)"
  expect rounded_text(30, 34, 45, 10) == "30 (30-50)"
  expect rounded_text(262, 282, 304, 1) == "282 (262-304)"
}

test "an end goes outward where the nearest multiple would leave futures out" {
  expect rounded_text(39, 43, 46, 10) == "40 (30-50)"
  expect rounded_text(36, 40, 44, 10) == "40 (30-50)"
  expect rounded_text(35, 35, 35, 10) == "40 (30-40)"
  expect rounded_text(272, 288, 302, 1000) == "0 (0-1000)"
}

test "a rounded range has no brackets if its ends are the same" {
  expect rounded_text(30, 30, 30, 10) == "30" and rounded_text(0, 0, 0, 1000) == "0"
}

test "the largest village can be rounded past the million" {
  expect rounded_text(max_people, max_people, max_people, 999) == "999999 (999999-1000998)"
  expect rounded_text(max_people, max_people, max_people, 600) == "1000200 (999600-1000200)"
}

test "a rounded range still has at most a tenth of the futures on either side" (
  first: Headcount,
  others: List<Headcount>,
  unit: Rounding,
) {
  futures = others + [first]
  shown = tally_of(futures).likely_range().rounded(unit)
  expect 10 * futures.count(people => people < shown.low) <= futures.size
  expect 10 * futures.count(people => people > shown.high) <= futures.size
  expect shown.low <= shown.middle <= shown.high
}
