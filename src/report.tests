import ./history { Counts, Year }
import ./samples { village_with }

fn year_with(people: Int) -> Year {
  Year { counts: Counts { population: people, schoolchildren: 0, workers: 0, elders: 0 } }
}

test "a tiny chance isn't printed as none, or a near certainty as certain" {
  threshold = village_with("people 1 1 1\nthreshold population 2 50%").thresholds[0]
  var rare = Risk(threshold, 0), common = Risk(threshold, 0)
  for future in 0..2001 {
    rare.add([year_with(if future == 0 { 1 } else { 2 })])
    common.add([year_with(if future == 0 { 2 } else { 1 })])
  }

  expect chance_text(rare) == "<0.1%" and chance_text(common) == "99.9%"
}

test "a file's words can't send commands to the terminal" {
  place = village_with("people 1 1 1\nthreshold workers 1 50% \u{1b}[2J")
  plan = Plan { futures: 1, years: 1, seed: 1 }
  named = Village { ..place, name: "\u{1b}[2J" }
  text = for_assembly(named, plan, outlook.project(named, plan))
  expect text.contains("WARNING") and not text.contains("\u{1b}")
}

test "each warning that's due has a line, in the file's order" {
  place = village_with(
    "people 64 1 1\nthreshold workers 1 50% A\nthreshold elders 0 1%\nthreshold elders 1 100%"
  )
  plan = Plan { futures: 2, years: 1, seed: 1 }
  text = for_assembly(place, plan, outlook.project(place, plan))
  expect text.lines().filter(line => line.contains("WARNING")) == [
    "WARNING: Workers below 1 (A): the chance reaches 50.0% by 2001.",
    "WARNING: Elders below 1: the chance reaches 100.0% by 2000.",
  ]
}

test "a village with no thresholds is told so" {
  (place, plan) = (village_with("people 1 1 1"), Plan { futures: 1, years: 1, seed: 1 })
  expect for_assembly(place, plan, outlook.project(place, plan)).starts_with("""
    Test, 2000 to 2001: 1 future from seed 1

    The file sets no thresholds, so there can be no warnings.

    LIKELY RANGES
    """)
}
