// The lemmas that the proofs about ranks use.
part of ranks

proof fn counts_in_unary(lane: Int, sets: [LaneSet], people: Int) {
  require 0 <= people <= sets.size, every rank, set in sets { is_in(lane, set) == (rank < people) }
  claim times_in(lane, sets) == people
}

proof fn make_a_cohort(sets: [LaneSet], people: fn(Int) -> Int) {
  require every lane in 0..width {
    0 <= people(lane) <= sets.size
      and every rank, set in sets { is_in(lane, set) == (rank < people(lane)) }
  }

  require sets.size == 0 or any lane in 0..width { is_in(lane, sets[sets.size - 1]) }
  claim is_cohort(sets) and every lane in 0..width { times_in(lane, sets) == people(lane) }

  prove every lane in 0..width { times_in(lane, sets) == people(lane) } by {
    counts_in_unary(lane, sets, people(lane))
  }

  prove if sets.size == 0 { times_in(0, sets) == sets.size }
}

proof fn ages_add_up(ranks: Ranks, first: Int, end: Int, lane: Int) {
  require 0 <= first <= end <= ranks.cohorts.size
  decreases end
  claim times_in(lane, ranks.sets[ranks.starts[first]..ranks.starts[end]])
    == ranks.under(end, lane) - ranks.under(first, lane)

  if first < end { ages_add_up(ranks, first, end - 1, lane) }
}

spec fn begins_cohort(sets: [LaneSet], pass: Pass) -> Bool {
  (every lane in 0..width {
    every rank, set in sets { is_in(lane, set) == (rank < pass.people(lane)) }
  }) and (sets.size == 0 or any lane in 0..width { pass.people(lane) >= sets.size })
}

proof fn rest_is_left_over(pass: Pass) {
  require pass.left_over.size >= ranks_per_pass
  claim every lane in 0..width {
    times_in(lane, pass.left_over[ranks_per_pass..]) == max(pass.people(lane) - ranks_per_pass, 0)
  }
}
