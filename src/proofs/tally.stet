// The terms and lemmas that a tally's proofs use.
part of tally

spec fn count_below(numbers: [u16], limit: Int) -> Int { numbers.count(people => people < limit) }

spec fn has_no_repeats(entries: [Entry]) -> Bool {
  every later in 0..entries.size {
    every at in 0..later { entries[at].people != entries[later].people }
  }
}

// There's only one way to keep a given tally.
pub proof fn same_counts_are_equal(a: Tally, b: Tally) {
  require every limit: Int { a.fewer_than(limit) == b.fewer_than(limit) }
  claim identical(a, b)

  same_entries(a.entries, b.entries)
}

proof fn same_entries(a: [Entry], b: [Entry]) {
  require is_rising(a),
    is_rising(b),
    every entry in a { entry.futures > 0 },
    every entry in b { entry.futures > 0 }
  require every limit: Int { futures_below(a, limit) == futures_below(b, limit) }
  decreases a.size
  claim a == b

  if a.size > 0 { last_entry_is_last_rise(a, b) }
  if b.size > 0 { last_entry_is_last_rise(b, a) }
  if a.size > 0 {
    (rest_of_a, rest_of_b) = (a[..a.size - 1], b[..b.size - 1])

    same_entries(rest_of_a, rest_of_b)
  }
}

proof fn last_entry_is_last_rise(a: [Entry], b: [Entry]) {
  require a.size > 0, is_rising(a), is_rising(b), a[a.size - 1].futures > 0
  require every limit: Int { futures_below(a, limit) == futures_below(b, limit) }
  claim b.size > 0 and b[b.size - 1].people >= a[a.size - 1].people
  claim if b[b.size - 1].people == a[a.size - 1].people { b[b.size - 1] == a[a.size - 1] }

  people = a[a.size - 1].people
  rise_at_top(a, people)
}

proof fn rise_at_top(entries: [Entry], people: Int) {
  require is_rising(entries), entries.size == 0 or entries[entries.size - 1].people <= people
  claim futures_below(entries, people + 1) - futures_below(entries, people)
    == if entries.last() is some(top) and top.people == people { top.futures } else { 0 }
}
