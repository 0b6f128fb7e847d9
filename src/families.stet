// What the model's rules for families mean for a mother and a child. These go by the village's own
// birth rates and by who really moves, and not by the model's sums of weights.
part of model

// Some women of this age survive in the child's place, and had a birth rate when it was born.
pub spec fn Turn.may_be_mothers(
  self,
  village: Village,
  place: Place,
  woman: Age,
  child: Age,
) -> Bool {
  woman > child and village.births[woman - child - 1] > 0 and @survivors(place, women, woman) > 0
}

// `village_file.parse` claims the first of these, and `Odds.new` the second.
pub spec fn Turn.is_in(self, village: Village) -> Bool {
  village.has_only_adult_mothers() and @odds.has_families_of(village)
}

// A surviving child who has possible mothers moves if they all move, and stays if they all stay.
pub proof fn children_go_with_their_mothers(
  turn: Turn,
  village: Village,
  place: Place,
  sex: Int,
  child: Age,
) {
  spec all_move = every woman in 0..age_count {
    if turn.may_be_mothers(village, place, woman, child) {
      turn.moved(place, women, woman) == turn.survivors(place, women, woman)
    }
  }

  spec all_stay = every woman in 0..age_count {
    if turn.may_be_mothers(village, place, woman, child) { turn.moved(place, women, woman) == 0 }
  }

  require turn.is_in(village), child < village.adult_age()
  require any woman in 0..age_count { turn.may_be_mothers(village, place, woman, child) }

  claim if all_move {
    turn.moved(place, sex, child) == turn.survivors(place, sex, child)
  }

  claim if all_stay { turn.moved(place, sex, child) == 0 }

  weights_are_the_mothers(turn, village, place, child, age_count)

  // Rounding leaves 100% as it is.
  prove if all_move { turn.follows(place, child) == 1_000_000 }

  // Nor does it change 0%.
  prove if all_stay { turn.follows(place, child) == 0 }
}

// An adult, and a child with no possible mother, go by the file's own rates and the harvest.
pub proof fn others_move_alone(turn: Turn, village: Village, place: Place, sex: Int, age: Age) {
  require turn.is_in(village)
  require age >= village.adult_age()
    or every woman in 0..age_count { not turn.may_be_mothers(village, place, woman, age) }
  claim turn.moves(place, sex, age) == turn.moves_alone(place, sex, age)

  weights_are_the_mothers(turn, village, place, age, age_count)
}

// A child's chance is within half a millionth of its mothers' share, and gets that part of the
// draws that it survives, to the nearest draw.
pub proof fn chances_are_close(turn: Turn, place: Place, sex: Int, child: Age) {
  spec mothers = turn.mothers(place, child, age_count)
  spec dies = turn.fate(sex, child).dies

  claim if turn.follows(place, child) is some(millionths) {
    -mothers.all <= 2 * (millionths * mothers.all - 1_000_000 * mothers.moving) <= mothers.all
      and dice.is_portion(turn.moves(place, sex, child) - dies, dice.certain - dies, millionths)
  }
}

// A newborn neither moves without a mother of its own, nor is left behind by one. Among the women
// of one age, there's one who moves for each baby who does, and one who doesn't for each other
// baby.
pub proof fn newborns_keep_their_mothers(turn: Turn, place: Place, age: Age) {
  spec born = turn.born(place, women, age) + turn.born(place, men, age)
  spec carried = turn.carried(place, women, age) + turn.carried(place, men, age)

  require turn.odds.has_families(), age >= turn.odds.adult_age

  claim carried <= turn.moved(place, women, age)
  claim born - carried <= turn.living(place, women, age) - turn.moved(place, women, age)

  both_is_within_each(
    turn.key,
    ticket_of(:baby(place), women, age),
    turn.living(place, women, age),
    turn.odds.babies[age].either,
    ticket_of(:fate(place), women, age),
    turn.fate(women, age).dies,
    turn.moves_alone(place, women, age),
  )
}
