import ./history { Counts, Year }
import ./samples { village_with }

fn year_with(people: Int) -> Year {
  Year { counts: Counts { population: people, schoolchildren: 0, workers: 0, elders: 0 } }
}

test "a tiny chance isn't printed as none, or a near certainty as certain" {
  threshold = village_with("people 1 1 1\nthreshold population 2 50%").thresholds[0]
  var rare = Risk(threshold, 0), common = Risk(threshold, 0)
  for future in 0..2001 {
    rare.add([year_with(if future == 0 { 1 } else { 2 })])
    common.add([year_with(if future == 0 { 2 } else { 1 })])
  }

  expect chance_text(rare) == "<0.1%" and chance_text(common) == "99.9%"
}

test "a file's words can't send commands to the terminal" {
  place = village_with("people 1 1 1\nthreshold workers 1 50% \u{1b}[2J")
  plan = Plan { futures: 1, years: 1, seed: 1 }
  named = Village { ..place, name: "\u{1b}[2J" }
  text = for_assembly(named, plan, outlook.project(named, plan))
  expect text.contains("WARNING") and not text.contains("\u{1b}")
}
