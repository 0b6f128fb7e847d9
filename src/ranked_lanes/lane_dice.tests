import random
import ./lane_set { both, first_lanes, has_lane, width }

fn second_key(seed: Int, future: Int) -> Key {
  var keys = Keys.new(seed, future)
  _ = keys.next_year()
  keys.next_year()
}

// Returns dice in their second year, when half of the harvests are bad.
fn dice_for(seed: Int, first: u32) -> LaneDice {
  var lane_dice = LaneDice(seed, first, width)
  for _ in 0..2 { lane_dice.next_year(certain / 2) }
  lane_dice
}

// Returns a set that has either some of nearly every gang, or some of just a few.
fn any_set(edit rng: random.Rng) -> LaneSet {
  var set = no_lanes
  skipped = if rng.chance(0.5) { 0.05 } else { 0.8 }
  for edit gang in set {
    if not rng.chance(skipped) { gang = u16.wrap(rng.next()) }
  }

  set
}

fn any_cutoff(edit rng: random.Rng, least: Cutoff) -> Cutoff {
  match rng.below(5) {
    0 => least
    1 => certain
    else => u32(rng.between(least, certain))
  }
}

test "each lane's fates are the plain draws, shared or not" (seed: Int, first: u32, age: Age) {
  var rng = random.new(seed), lane_dice = dice_for(seed, first)
  (sex, dies) = (rng.below(2), any_cutoff(edit rng, 0))
  (leaves, raised) = (any_cutoff(edit rng, dies), any_cutoff(edit rng, dies))
  fate = Fate { dies, leaves, leaves_in_bad_year: raised, returns: any_cutoff(edit rng, dies) }

  var home = List<LaneSet>(), away = List<LaneSet>()
  for _ in 0..5 { home.push(any_set(edit rng)) }
  var throws = List.filled(5 + rng.below(6), no_throw)
  for person in 0..5 {
    away.push(without(any_set(edit rng), home.get(throws.size - 1 - person) else no_lanes))
  }

  lane_dice.throw_fates(sex, age, fate, home, away, edit throws)
  for lane in 0..width {
    key = second_key(seed, first + lane)
    cutoffs = fate.alone(:at_home, dice.draw(key, first_ticket(:harvest, 0, 0)) < certain / 2)
    for person in 0..5 {
      if has_lane(home[person], lane) {
        drawn = dice.draw(key, first_ticket(:fate(:at_home), sex, age) + u32(person))
        expect has_lane(throws[person].dies, lane) == (drawn < dies)
        expect has_lane(throws[person].leaves, lane) == (drawn < cutoffs.either)
      }

      if has_lane(away[person], lane) {
        drawn = dice.draw(key, first_ticket(:fate(:away), sex, age) + u32(person))
        throw = throws[throws.size - 1 - person]
        expect has_lane(throw.dies, lane) == (drawn < dies)
        expect has_lane(throw.returns, lane) == (drawn < fate.returns)
      }
    }
  }
}

test "each lane's babies are the plain draws" (seed: Int, first: u32, age: Age) {
  var rng = random.new(seed)
  (lanes, person, boys) = (any_set(edit rng), rng.below(5), any_cutoff(edit rng, 0))
  cutoffs = Cutoffs { first: boys, either: any_cutoff(edit rng, boys) }
  var throw = no_throw
  dice_for(seed, first).throw_baby(age, person, cutoffs, lanes, edit throw)
  for lane in 0..width {
    if not has_lane(lanes, lane) { continue }
    drawn = dice.draw(
      second_key(seed, first + lane),
      first_ticket(:baby(:at_home), women, age) + u32(person),
    )
    expect has_lane(throw.boy(), lane) == (drawn < boys)
    expect has_lane(throw.baby(), lane) == (drawn < cutoffs.either)
  }
}

test "a draw that equals its cutoff isn't below it" {
  drawn = dice.draw(second_key(1, 0), first_ticket(:baby(:at_home), women, 20))
  cutoffs = Cutoffs { first: drawn, either: drawn + 1 }
  var throw = no_throw
  dice_for(1, 0).throw_baby(20, 0, cutoffs, each(first_lanes(1), all_lanes), edit throw)
  expect both(throw.boy(), first_lanes(1)) == no_lanes and has_lane(throw.baby(), 0)
}
