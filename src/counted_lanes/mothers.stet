// The women in the counted lanes, as mothers: the babies that they have, and whom they take along.
part of counted_lanes

// The babies of one sex who are born in one place, and how many of them move with their mothers.
type Babies { born: Row = zeros, carried: Row = zeros }

// Returns those who stay where they were born, with those who are carried in from the other place.
inline fn Babies.joined_by(self, others: Babies) -> Row {
  proved require every lane in 0..row_size {
    @carried[lane] <= @born[lane] <= max_people and others.carried[lane] <= max_people
  }

  claim never panics
  claim every lane in 0..row_size {
    result[lane] == @born[lane] - @carried[lane] + others.carried[lane]
  }

  var row = zeros
  for lane in 0..row_size {
    row[lane] = @born[lane] - @carried[lane] + others.carried[lane]
  }

  row
}

// Returns the girls and the boys.
simd fn have_babies(
  mothers: [Row; age_count],
  place: Place,
  odds: Odds,
  keys: KeyRows,
  bad_harvest: Row,
  turns: ProofOnly<List<Turn>>,
) -> [Babies; 2] {
  proved require are_ready(turns, odds, keys) and has_harvests(bad_harvest, turns)
  proved require has_women(mothers, place, turns)
  claim never panics
  claim result[women].are_of(turns, place, women, age_count)
    and result[men].are_of(turns, place, men, age_count)

  var girls = Babies {}, boys = Babies {}
  if not odds.has_births(place) { return [girls, boys] }
  for age in 0..age_count {
    invariant girls.are_of(turns, place, women, age) and boys.are_of(turns, place, men, age)

    cutoffs = odds.babies[age]
    if cutoffs.either == 0 { continue }
    proof row_is_small(mothers[age], turns, place, women, age)
    ticket = first_ticket(:baby(place), women, age)
    (sons, daughters) = split(mothers[age], cutoffs.first, [cutoffs.either; row_size], keys, ticket)
    prove every lane, turn in turns {
      sons[lane] == turn.born(place, men, age) and daughters[lane] == turn.born(place, women, age)
    }

    add(edit boys.born, sons)
    add(edit girls.born, daughters)
    if not odds.has_families() { continue }

    fate = odds.fates[women][age]
    moves = moves_alone(fate, place, bad_harvest)
    fate_ticket = first_ticket(:fate(place), women, age)
    (carried_sons, carried_daughters) =
      split_movers(mothers[age], cutoffs, keys, ticket, fate.dies, moves, fate_ticket)
    prove every lane, turn in turns {
      carried_sons[lane] == turn.carried(place, men, age)
        and carried_daughters[lane] == turn.carried(place, women, age)
    }

    add(edit boys.carried, carried_sons)
    add(edit girls.carried, carried_daughters)
  }

  [girls, boys]
}

// Splits a cohort as `split` does, but counts only those whose fate is to move.
inline fn split_movers(
  counts: Row,
  cutoffs: Cutoffs,
  keys: KeyRows,
  ticket: u32,
  dies: u32,
  moves: Row,
  fate_ticket: u32,
) -> (Row, Row) {
  proved require max(ticket, fate_ticket) <= 1 << 31
  proved require every lane in 0..row_size { counts[lane] <= max_people }
  claim never panics
  claim every lane in 0..row_size {
    (key, people) = (keys.at(lane), counts[lane])
    result.0[lane] == draws_both(key, ticket, people, cutoffs.first, fate_ticket, dies, moves[lane])
      and result.0[lane] + result.1[lane]
        == draws_both(key, ticket, people, cutoffs.either, fate_ticket, dies, moves[lane])
  }

  var firsts = zeros, eithers = zeros
  for person in 0..largest(counts) {
    invariant every lane in 0..row_size {
      (key, done) = (keys.at(lane), min(person, counts[lane]))
      firsts[lane] == draws_both(key, ticket, done, cutoffs.first, fate_ticket, dies, moves[lane])
        and eithers[lane]
          == draws_both(key, ticket, done, cutoffs.either, fate_ticket, dies, moves[lane])
        and firsts[lane] <= eithers[lane] <= person
    }

    (own_ticket, own_fate_ticket) = (ticket + person, fate_ticket + person)
    for lane in 0..row_size {
      is_mover = person < counts[lane] and dies <= keys.draw(lane, own_fate_ticket) < moves[lane]
      drawn = if is_mover { keys.draw(lane, own_ticket) } else { certain }
      firsts[lane] += if drawn < cutoffs.first { 1 } else { 0 }
      eithers[lane] += if drawn < cutoffs.either { 1 } else { 0 }
    }
  }

  var seconds = zeros
  for lane in 0..row_size { seconds[lane] = eithers[lane] - firsts[lane] }
  (firsts, seconds)
}

// The chance that a child goes with its possible mothers, in each lane where it has any.
type ChanceRow = [Chance?; row_size]

// Returns a row for each age that counts as a child's.
simd fn chances_of_following(
  cohorts: [Row; age_count],
  place: Place,
  odds: Odds,
  keys: KeyRows,
  bad_harvest: Row,
  turns: ProofOnly<List<Turn>>,
) -> List<ChanceRow> {
  proved require are_ready(turns, odds, keys) and has_harvests(bad_harvest, turns)
  proved require has_women(cohorts, place, turns)
  claim never panics
  claim are_chances(result, turns, place, odds.adult_age)

  if not odds.has_families() { return [] }

  // Women of `end` or older can't have a child by any of the birth rates so far, so they get no
  // draws.
  var surviving = [zeros; age_count], moving = [zeros; age_count], end = 0
  for age in 0..age_count {
    invariant are_drawn(surviving, moving, odds, turns, place, age)
    invariant every younger in 0..age {
      odds.weights[younger] == 0 or younger + odds.adult_age < end
    }

    if age < end {
      proof row_is_small(cohorts[age], turns, place, women, age)
      fate = odds.fates[women][age]
      moves = moves_alone(fate, place, bad_harvest)
      (died, moved) =
        split(cohorts[age], fate.dies, moves, keys, first_ticket(:fate(place), women, age))
      surviving[age] = less(cohorts[age], died)
      moving[age] = moved
    }

    if odds.weights[age] > 0 { end = age + odds.adult_age + 1 }
  }

  var chances = List<ChanceRow>()
  for child in 0..odds.adult_age {
    chances.push(weigh_mothers(surviving, moving, child, odds, proof_only(place), turns))
  }

  chances
}

// A sum of weights for each lane.
type WeightRow = [u64; row_size]

inline fn weigh_mothers(
  surviving: [Row; age_count],
  moving: [Row; age_count],
  child: Age,
  odds: Odds,
  place: ProofOnly<Place>,
  turns: ProofOnly<List<Turn>>,
) -> ChanceRow {
  proved require turns.size == row_size
    and every turn in turns { turn.odds == odds and turn.is_small() }
  proved require child < odds.adult_age
    and are_drawn(surviving, moving, odds, turns, place, age_count)
  claim never panics
  claim every lane, turn in turns { turn.gives(place, child, result[lane]) }

  // Birth rates come in bands, so women of the same weight are pooled before it's multiplied in.
  var all: WeightRow = [0; row_size], movers: WeightRow = [0; row_size]
  var pooled = zeros, pooled_movers = zeros
  for woman in child + 1..age_count {
    invariant every lane, turn in turns {
      (weight, so_far) = (turn.weight(woman, child), turn.mothers(place, child, woman))
      all[lane] + weight * pooled[lane] == so_far.all
        and movers[lane] + weight * pooled_movers[lane] == so_far.moving
        and pooled_movers[lane] <= pooled[lane] <= woman * max_people
        and (pooled[lane] == 0 or (woman < age_count and weight > 0))
    }

    weight = odds.weights[woman - child - 1]
    if weight == 0 { continue }

    prove every lane, turn in turns {
      moving[woman][lane] <= surviving[woman][lane] <= max_people
    } by {
      model.cohorts_are_small(turn, place, women, woman)
    }

    add(edit pooled, surviving[woman])
    add(edit pooled_movers, moving[woman])
    if woman < oldest and odds.weights[woman - child] == weight { continue }
    prove every lane, turn in turns {
      all[lane] + weight * pooled[lane] <= max_weight * max_people
    } by {
      model.mothers_are_light(turn, place, child, woman + 1)
    }

    add_weight(edit all, weight, pooled)
    add_weight(edit movers, weight, pooled_movers)
    (pooled, pooled_movers) = (zeros, zeros)
  }

  var chances: ChanceRow = [none; row_size]
  for lane in 0..row_size {
    chances[lane] = chance_of_following(Int(movers[lane]), Int(all[lane]))
  }

  chances
}

inline fn add_weight(edit sum: WeightRow, weight: u32, women_weighed: Row) {
  proved require every lane in 0..row_size {
    sum[lane] + weight * women_weighed[lane] <= u64.max_value()
  }

  claim never panics
  claim every lane in 0..row_size { sum[lane] == (old sum)[lane] + weight * women_weighed[lane] }

  for lane in 0..row_size { sum[lane] += u64(weight) * u64(women_weighed[lane]) }
}

// Returns each lane's cutoff for a child's dying or moving.
inline fn moves_with_mothers(fate: Fate, chances: ChanceRow, alone: Row) -> Row {
  claim never panics
  claim every lane in 0..row_size {
    result[lane]
      == if chances[lane] is some(chance) { fate.with_mothers(chance).either } else { alone[lane] }
  }

  var cutoffs = alone
  for lane in 0..row_size {
    if chances[lane] is some(chance) { cutoffs[lane] = fate.with_mothers(chance).either }
  }

  cutoffs
}
