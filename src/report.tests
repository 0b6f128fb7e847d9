import random
import ./history { Counts, Year }
import ./samples { odd_families, odd_village, upper_tarn_without_families, village_with }
import ./village { Ages, Percent, Rates, Share, age_count, men, women }

// Projects the village for one year, and returns its report with nothing rounded.
fn report_of(place: Village, futures: u32 = 1, is_plain: Bool = false) -> Text {
  plan = Plan { futures, years: 1, seed: 1, is_plain }
  for_assembly(place, plan, outlook.project(place, plan), unit: 1)
}

fn year_with(people: Int) -> Year {
  Year { counts: Counts { population: people, schoolchildren: 0, workers: 0, elders: 0 } }
}

test "a tiny chance isn't printed as none, or a near certainty as certain" {
  threshold = village_with("people 1 1 1\nthreshold population 2 50%").thresholds[0]
  var rare = Risk(threshold, 0), common = Risk(threshold, 0)
  for future in 0..2001 {
    rare.add([year_with(if future == 0 { 1 } else { 2 })])
    common.add([year_with(if future == 0 { 2 } else { 1 })])
  }

  expect chance_text(rare) == "<0.1%" and chance_text(common) == "99.9%"
}

test "a file's words can't send commands to the terminal" {
  place = village_with("people 1 1 1\nthreshold workers 1 50% \u{1b}[2J")
  named = Village { ..place, name: "\u{1b}[2J" }
  text = report_of(named)
  expect text.contains("WARNING") and not text.contains("\u{1b}")
}

// What a name or a threshold's words may hold, and how a report shows it.
table Piece          | typed: Str         | shown: Str {
  arabic_mark        | "\u{61c}"          | ""
  left_to_right_mark | "\u{200e}"         | ""
  right_to_left_mark | "\u{200f}"         | ""
  hebrew             | "\u{5d0}"          | "\u{5d0}"
  arabic             | "\u{628}"          | "\u{628}"
  joiners            | "\u{200c}\u{200d}" | "\u{200c}\u{200d}"
  spaced             | "a b"              | "a b"
  escape             | "\u{1b}"           | "\u{fffd}"
  direction_override | "\u{202e}"         | "\u{fffd}"
  direction_isolate  | "\u{2067}"         | "\u{fffd}"
  replacement        | "\u{fffd}"         | "\u{fffd}"
}

test "the file's words are shown in the same way throughout a report" (pieces: List<Piece>) {
  typed = pieces.map(piece => piece.typed).join("")
  shown = pieces.map(piece => piece.shown).join("")
  reports = [typed, shown].map(words => {
    threshold = Threshold { group: :elders, people: 1, level: 50, meaning: words }
    place = Village { name: words, census_year: 2000, thresholds: [threshold] }
    report_of(place, is_plain: true)
  })

  expect reports[0] == reports[1]
  expect reports[0].starts_with("{shown}, 2000 to 2001")
  expect reports[0].contains(
    "WARNING: Elders below 1{if shown == "" { "" } else { " ({shown})" }}: "
  )
}

test "each warning that's due has a line, in the file's order" {
  place = village_with(
    "people 64 1 1\nthreshold workers 1 50% A\nthreshold elders 0 1%\nthreshold elders 1 100%"
  )
  text = report_of(place, futures: 2)
  expect text.lines().filter(line => line.contains("WARNING")) == [
    "WARNING: Workers below 1 (A): the chance reaches 50.0% by 2001.",
    "WARNING: Elders below 1: the chance reaches 100.0% by 2000.",
  ]
}

test "a village with no thresholds is told so" {
  expect report_of(village_with("people 1 1 1")).starts_with("""
    Test, 2000 to 2001: 1 future from seed 1
    Everyone moves alone, and no child is born away.
    The census has 2 at home and 0 away.
    Ages with rates above 0%: births none, departures none, returns none.
    There are no bad harvests.

    The file sets no thresholds, so there can be no warnings.

    LIKELY RANGES
    """)
}

test "a report says under its title which children move with their mothers" {
  (line, ages) = each(("0-14", "0-14"), ("0-0", "0"), ("0-119", "0+"))
  expect report_of(village_with("families {line}")).starts_with("""
    Test, 2000 to 2001: 1 future from seed 1
    Children aged {ages} move with their mothers, and those born away may come home.
    The census has 0 at home and 0 away.
    Ages with rates above 0%: births none, departures none, returns none.
    There are no bad harvests.

    The file sets no thresholds
    """)
}

fn lines_under_title(place: Village) -> List<Text> {
  text = report_of(place, is_plain: true)
  text.cut_text("\n\n").0.lines()[1..].map(line => "{line}")
}

// There are few of these, so that bands often meet, or reach an end of life.
const edge_ages = [0, 1, 13, 14, 15, 16, 118, 119]

fn draw_age(edit rng: random.Rng) -> Int { edge_ages[rng.below(edge_ages.size)] }

// Returns rates that are 0% outside a few bands, and that often tie or nearly do.
fn draw_rates(edit rng: random.Rng) -> Rates {
  var rates: Rates = [0; age_count]
  for _ in 0..rng.below(4) {
    first = draw_age(edit rng)
    last = max(first, draw_age(edit rng))
    rates[first..last + 1].fill(Percent.units([1, 40_000, 40_001][rng.below(3)]))
  }

  rates
}

fn expected_on_families(place: Village) -> List<Text> {
  ages = place.families else return []
  usual = "Children aged {ages} move with their mothers, and those born away may come home."
  mothers = place.departures[women][ages.last + 1..]
  for age in 0..=ages.last {
    for rate in [place.departures[women][age], place.departures[men][age]] {
      if rate > 0 and mothers.all(hers => rate > hers) {
        return [
          usual,
          "The rate of leaving at age {age} is above every mother's, so check the families line.",
        ]
      }
    }
  }

  [usual]
}

fn expected_span(female: Rates, male: Rates) -> Text {
  ages = List.filled_by(age_count, age => age).filter(age => female[age] > 0 or male[age] > 0)
  if ages.is_empty() { "none" } else { "{Ages { first: ages[0], last: ages[ages.size - 1] }}" }
}

fn expected_under_title(place: Village) -> List<Text> {
  var lines = expected_on_families(place)
  if lines.is_empty() {
    lines.push("Everyone moves alone, and no child is born away.")
  }

  counts = [place.home, place.away].map(people => village.count_aged(people, village.all_ages))
  lines.push("The census has {counts[0].with_commas()} at home and {counts[1].with_commas()} away.")

  births = expected_span(place.births, place.births)
  departures = expected_span(place.departures[women], place.departures[men])
  returns = expected_span(place.returns[women], place.returns[men])
  lines.push(
    "Ages with rates above 0%: births {births}, departures {departures}, returns {returns}."
  )

  if place.bad_harvest.chance == 0 { lines.push("There are no bad harvests.") }
  lines
}

test "the lines under the title are true of the village, and are just those that are due" {
  var rng = random.new(each(0..200)), place = Village {}
  for sex in [women, men] {
    place.home[sex][draw_age(edit rng)] = u32(rng.below(3) * rng.below(600))
    place.away[sex][draw_age(edit rng)] = u32(rng.below(3) * rng.below(600))
    place.departures[sex] = draw_rates(edit rng)
    place.returns[sex] = draw_rates(edit rng)
  }

  if rng.chance(0.8) { place.families = Ages { first: 0, last: draw_age(edit rng) } }
  place.births = draw_rates(edit rng)
  place.births[..place.adult_age()].fill(0)
  place.bad_harvest.chance = Percent.units([0, 1, 1_000_000][rng.below(3)])
  if rng.chance(0.5) { place.bad_harvest.factor = 3 }
  expect lines_under_title(place) == expected_under_title(place)
}

// Returns what's left of a text without its numbers, bars, spacing and plurals.
pub fn wording_of(text: Str) -> Text {
  var plain = ""
  for char in text.replace("futures", "future").replace("people", "person").chars {
    is_figure = char is '0'..='9' | ',' | '.' | '%' | '<' | '(' | ')' | '-' | '+' | '█' | '▒' | '░'
    plain.push_char(if is_figure { ' ' } else { char })
  }

  plain.words().list().join(" ")
}

// All that a report may say about its thresholds, with the numbers left out.
fn expected_on_thresholds(risks: [Risk]) -> Text {
  if risks.is_empty() {
    return "The file sets no thresholds, so there can be no warnings."
  }

  var rows = "", due = ""
  for risk in risks {
    (name, words) = ("{risk.threshold.group.title} below", risk.threshold.meaning)
    rows.add("{name} {words}\n")
    if 1000 * risk.crossed() >= risk.threshold.level.units * risk.futures {
      due.add("WARNING: {name} ({words}): the chance reaches by\n")
    }
  }

  """
    THRESHOLDS
    The futures that fall below each threshold in any year up to
    Threshold Futures Chance Warn at
    {rows}
    {if due.is_empty() { "No chance reaches its level, so there are no warnings." } else { due }}
    """
}

// A warning needn't say WARNING, so every word of the report has to be accounted for.
fn expect_no_other_words(place: Village, plan: Plan) {
  projected = outlook.project(place, plan)
  expect wording_of(for_assembly(place, plan, projected, unit: 1)) == wording_of("""
    {place.name}, to : futures from seed
    {expected_under_title(place).join(" ")}
    {expected_on_thresholds(projected.risks)}
    LIKELY RANGES
    The middle future, and in brackets the range that holds futures in
    Year Population Schoolchildren Workers Elders
    all ages, aged, aged, aged
    An average year has births, arrivals, deaths and departures.
    AGES IN
    Women Age Men
    AGES IN
    Women Age Men
    A block is people. The bar is up to the low end of the likely range,
    up to the middle future, and up to the high end.
    """)
}

const file_words: List<Text> = [
  "",
  "The school closes",
  "WARNING",
  "WARNING: Elders below 1: the chance reaches 1.0% by 2001.",
]

test "a report has the warnings that are due, and no others anywhere" (shape: Int, seed: Int) {
  var rng = random.new(shape)
  var place = if rng.chance(0.5) { upper_tarn_without_families() } else { odd_village(shape) }
  place.name = file_words[rng.below(file_words.size)]

  // These are near the census, so that often some futures cross and others don't.
  place.thresholds = List.filled_by(rng.below(5), _ => {
    group = Group.all[rng.below(Group.all.size)]
    Threshold {
      group,
      people: village.count_aged(place.home, place.ages_of(group)) + rng.between(-4, 1),
      level: Share.units(
        if rng.chance(0.5) { rng.between(1, 1000) } else { 250 * rng.between(1, 4) }
      ),
      meaning: file_words[rng.below(file_words.size)],
    }
  })

  (futures, years) = (u32(rng.between(1, 20)), u16(rng.between(1, 3)))
  expect_no_other_words(place, Plan { futures, years, step: u16(rng.between(1, 3)), seed })
}

test "families add their own line to a report, and no warning" {
  expect_no_other_words(odd_families(each(0..8)), Plan { futures: 5, years: 3, seed: 1 })
}

test "a village that empties, booms or is large gets no warning that it didn't ask for" {
  lines = each(
    "people 0 0 0",
    "people 0-99 50 50\ndepartures 0+ 50% 50%\nharvest 100% x2",
    "people 20 2 0\nbirths 10-59 100%",
    "people 0-99 10000 10000",
  )
  place = village_with("{lines}\nthreshold population 0 0.1%")
  expect_no_other_words(place, Plan { futures: 2, years: 20, step: 5, seed: 1 })
}

// Returns the middle, low and high figures of each group in a row of the table of ranges.
fn figures_in(row: Str) -> List<(Int, Int, Int)> {
  cells = row.split_text("  ").list().filter(cell => not cell.is_blank())
  cells[1..].map(cell => {
    words = cell.replace("(", "").replace(")", "").replace("-", " ")
    match words.words().map(word => word.to_int() else panic("it's a figure")) {
      [only] => (only, only, only)
      [middle, low, high] if low != high => (middle, low, high)
      else => panic("brackets hold two different ends")
    }
  })
}

test "rounding changes only the table, to the closest multiples that keep each range" (
  shape: Int,
  seed: Int,
) {
  var rng = random.new(shape)
  place = if rng.chance(0.5) { upper_tarn_without_families() } else { odd_families(shape) }
  unit = Rounding(rng.between(2, if rng.chance(0.8) { 12 } else { 1000 }))
  plan = Plan { futures: u32(rng.between(1, 12)), years: 3, step: u16(rng.between(1, 3)), seed }
  projected = outlook.project(place, plan)
  exact_report = for_assembly(place, plan, projected, unit: 1)
  rounded_report = for_assembly(place, plan, projected, unit)
  var exact = exact_report.lines(), rounded = rounded_report.lines()

  added = (exact.find("LIKELY RANGES") else panic("there's a table")) + 2
  expect rounded.remove(added)
    == "After {place.census_year}, the figures are rounded to multiples of {unit}."

  // The table's two lines of headings and the census's row may only be spaced differently.
  (headings, projections, end) = (added + 1, added + 4, added + 3 + plan.row_count())
  expect rounded[..headings] == exact[..headings] and rounded[end..] == exact[end..]
  for at in headings..projections {
    expect rounded[at].words().list() == exact[at].words().list()
  }

  for at in projections..end {
    expect rounded[at].cut(' ').0 == exact[at].cut(' ').0
    expect figures_in(rounded[at]) == figures_in(exact[at]).map(((middle, low, high)) => {
      multiples = List.filled_by(high / unit + 2, times => times * unit)
      (
        multiples.min_by(near => ((near - middle).abs(), -near)) else panic("there are some"),
        multiples.last_where(below => below <= low) else panic("0 is one"),
        multiples.first_where(above => above >= high) else panic("the last is one"),
      )
    })
  }
}
