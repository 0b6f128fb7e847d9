fn tally_of(numbers: [Headcount]) -> Tally {
  var tally = Tally()
  for number in numbers { tally.add(number) }
  tally
}

test "a range is read off the sorted futures, however they were shared out" (
  first: Headcount,
  ours: List<Headcount>,
  theirs: List<Headcount>,
) {
  var tally = tally_of(ours)
  tally.add(first)
  tally.merge(tally_of(theirs))
  sorted = (ours + theirs + [first]).sorted()
  (last, tail) = (sorted.size - 1, sorted.size / 10)
  expect tally.size() == sorted.size
  expect tally.likely_range()
    == Range { low: sorted[tail], middle: sorted[last / 2], high: sorted[last - tail] }
}

test "adding many futures at once is adding each" (earlier: List<Headcount>, numbers: List<u16>) {
  var tally = tally_of(earlier)
  tally.merge(Tally.of(numbers))
  expect tally == tally_of(earlier + numbers.map(people => Headcount(people)))
}

test "a range leaves out a tenth at each end" {
  expect tally_of(List.filled_by(100, at => Headcount(at + 1))).likely_range()
    == Range { low: 11, middle: 50, high: 90 }
}

test "with fewer than ten futures, a range leaves out none" {
  expect tally_of([max_people, 0, 7]).likely_range()
    == Range { low: 0, middle: 7, high: max_people }
}

test "ties are kept together" {
  expect tally_of([0, 5, 5, 5, 5, 5, 5, 5, 5, 9]).likely_range()
    == Range { low: 5, middle: 5, high: 5 }
}
