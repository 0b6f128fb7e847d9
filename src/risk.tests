import ./history { Counts }
import ./ranked_lanes/lane_set { no_lanes }
import ./village { Level }

// Returns the risk that a school falls below 10, in futures with these numbers of children.
fn school_risk(level: Level, futures: [[Int; 3]]) -> Risk {
  var risk = Risk(Threshold { group: :schoolchildren, people: 10, level, meaning: "" }, 2)
  for future in futures {
    risk.add(future.map(children => Year {
      counts: Counts { population: 0, schoolchildren: children, workers: 0, elders: 0 },
    }))
  }

  risk
}

test "being at the threshold isn't being below it" {
  expect school_risk(0.1, [[10, 10, 10]]).warning() is none
  expect school_risk(100, [[10, 10, 9]]).warning() == 2
}

test "a future that recovers has still crossed, and one that stays below counts once" {
  expect school_risk(50, [[12, 9, 12], [9, 9, 9], [12, 12, 12]]).crossed_by == [1, 2, 2]
}

test "a share that equals the level gives a warning" {
  futures = [[12, 9, 9], [12, 12, 12], [12, 12, 12], [12, 12, 12]]
  expect school_risk(25, futures).warning() == 1
  expect school_risk(25.1, futures).warning() is none
}

test "a share isn't rounded up to the level" {
  risk = school_risk(66.7, [[9, 9, 9], [9, 9, 9], [12, 12, 12]])
  expect risk.share(risk.crossed()) == 66.6 and risk.warning() is none
}

type Children = Int where 8 <= it <= 11
type FewFutures = List<[Children; 3]> where it.size <= 16

test "watching futures in lanes is counting each of them" (futures: FewFutures) {
  expected =
    school_risk(50, futures.map(future => [Int(future[0]), Int(future[1]), Int(future[2])]))
  var watch = Watch(expected.threshold, futures.size)
  for year in 0..3 {
    var people = Counter()
    for lane, future in futures {
      var just_this = no_lanes
      just_this[0] = u16(1 << lane)
      people.add_each(List.filled(future[year], just_this))
    }

    watch.add_year(people)
  }

  expect watch.risk() == expected
}
