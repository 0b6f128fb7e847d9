// The text that the village assembly reads.
import printf
import unicode
import ./age_chart
import ./outlook { Outlook }
import ./plan { Plan }
import ./preamble
import ./risk { Risk }
import ./tally { Rounding }
import ./village { Group, Threshold, Village }

pub fn for_assembly(village: Village, plan: Plan, outlook: Outlook, unit: Rounding) -> Text {
  // Apart from their table and their warnings, the report is the same as with no thresholds at all,
  // so it can't warn of one anywhere else.
  claim result
    == title(village.without_thresholds(), plan)
      + preamble.text(village.without_thresholds())
      + thresholds(village, plan, outlook.risks)
      + warnings(village, outlook.risks)
      + figures(village.without_thresholds(), plan, outlook.without_risks(), unit)

  title(village, plan)
    + preamble.text(village)
    + thresholds(village, plan, outlook.risks)
    + warnings(village, outlook.risks)
    + figures(village, plan, outlook, unit)
}

fn title(village: Village, plan: Plan) -> Text {
  futures =
    "{Int(plan.futures).with_commas()} {if plan.futures == 1 { "future" } else { "futures" }}"
  "{printable(village.name)}, {village.census_year} to {last_year(village, plan)}: {futures} from seed {plan.seed}\n"
}

const table_heading = "THRESHOLDS\nThe futures that fall below each threshold in any year up to"
const column_names: List<Text> = ["Threshold", "Futures", "Chance", "Warn at"]

fn thresholds(village: Village, plan: Plan, risks: [Risk]) -> Text {
  // The table gives no verdict on any threshold, and nothing follows it.
  claim before unicode.format_table(cells, _) {
    cells.size == risks.size + 1
      and cells[0] == column_names
      and every at, risk in risks { is_neutral(cells[at + 1], risk.threshold) }
  }

  claim if risks.is_empty() {
    result == ""
  } else {
    last unicode.format_table returned laid_out
      and result == "{table_heading} {village.census_year + plan.years}.\n\n{laid_out}\n"
  }

  if risks.is_empty() { return "" }

  var rows: List<List<Text>> = [column_names]
  for risk in risks {
    rows.push([
      name_of(risk.threshold),
      risk.crossed().with_commas(),
      chance_text(risk),
      "{risk.threshold.level}%",
      risk.threshold.meaning,
    ])
  }

  laid_out = unicode.format_table(rows, [:left, :right, :right, :right])
  "{table_heading} {last_year(village, plan)}.\n\n{laid_out}\n"
}

// The row has the threshold's name, three numbers and the file's own words, and nothing else.
spec fn is_neutral(row: [Text], threshold: Threshold) -> Bool {
  row.size == 5
    and row[0] == "{threshold.group.title} below {threshold.people}"
    and is_number(row[1])
    and is_number(row[2])
    and is_number(row[3])
    and row[4] == threshold.meaning
}

spec fn is_number(cell: Str) -> Bool {
  every byte in cell.bytes { byte is '0'..='9' | ',' | '.' | '%' | '<' }
}

const no_thresholds = "The file sets no thresholds, so there can be no warnings.\n"
const no_warnings = "No chance reaches its level, so there are no warnings.\n"

fn warnings(village: Village, risks: [Risk]) -> Text {
  claim if risks.is_empty() {
    result == no_thresholds
  } else if risks.any(risk => risk.is_due()) {
    result == warning_lines(village, risks).join("")
  } else {
    result == no_warnings
  }

  if risks.is_empty() { return no_thresholds }
  lines = warning_lines(village, risks)
  if lines.is_empty() { no_warnings } else { lines.join("") }
}

fn warning_lines(village: Village, risks: [Risk]) -> List<Text> {
  // Each warning that's due has its line, in the order of the thresholds, and there are no others.
  claim result.size == risks.count(risk => risk.is_due())
  claim every at, risk in risks {
    if risk.warning() is some(year) {
      result.get(risks[..at].count(earlier => earlier.is_due()))
        == warning_line(village.without_thresholds(), risk.threshold, year)
    }
  }

  var lines = List<Text>()
  for done, risk in risks {
    invariant lines.size == risks[..done].count(each => each.is_due())

    if risk.warning() is some(year) { lines.push(warning_line(village, risk.threshold, year)) }
  }

  lines
}

fn warning_line(village: Village, threshold: Threshold, year: Int) -> Text {
  claim result.starts_with("WARNING: {name_of(threshold)}")
  claim result.ends_with("{threshold.level}% by {village.census_year + year}.\n")

  words = printable(threshold.meaning)
  meaning = if words.is_empty() { "" } else { " ({words})" }
  "WARNING: {name_of(threshold)}{meaning}: the chance reaches {threshold.level}% by {village.census_year + year}.\n"
}

fn name_of(threshold: Threshold) -> Text { "{threshold.group.title} below {threshold.people}" }

fn chance_text(risk: Risk) -> Text {
  share = risk.share(risk.crossed())
  if share == 0 and risk.crossed() > 0 { "<0.1%" } else { "{share}%" }
}

fn figures(village: Village, plan: Plan, outlook: Outlook, unit: Rounding) -> Text {
  "\n{ranges(village, plan, outlook, unit)}\n{average_year(plan, outlook)}\n{age_charts(village, plan, outlook)}"
}

fn ranges(village: Village, plan: Plan, outlook: Outlook, unit: Rounding) -> Text {
  // Below its headings, the table has the row of each year that's shown, and no other.
  claim before unicode.format_table(cells, _) {
    cells.size == 2 + plan.row_count() and every row in 0..plan.row_count() {
      cells[2 + row] == ranges_row(village, outlook, plan.year_of(row), unit)
    }
  }

  var titles: List<Text> = ["Year"], ages: List<Text> = [""]
  for group in Group.all {
    titles.push(group.title)
    ages.push(if group is :population { "all ages" } else { "aged {village.ages_of(group)}" })
  }

  var rows: List<List<Text>> = [titles, ages]
  for year in 0..Int(plan.years) + 1 {
    invariant rows.size
      == 2 + if year > plan.years { plan.row_count() } else { year.ceil_div(plan.step) }
    invariant every row in 0..rows.size - 2 {
      rows[2 + row] == ranges_row(village, outlook, plan.year_of(row), unit)
    }

    if not plan.has_row(year) { continue }
    rows.push(ranges_row(village, outlook, year, unit))
  }

  """
    LIKELY RANGES
    The middle future, and in brackets the range that holds 8 futures in 10.
    {rounding_line(village, unit)}
    {unicode.format_table(rows, [])}
    """
}

// The census is a count, so its row stays exact.
fn ranges_row(village: Village, outlook: Outlook, year: Int, unit: Rounding) -> List<Text> {
  claim result.size == 1 + Group.all.size and result[0] == "{village.census_year + year}"
  claim every group: Group {
    exact = outlook.range(year, group)
    result[1 + Int(group)] == if year == 0 { "{exact}" } else { "{exact.rounded(unit)}" }
  }

  var row: List<Text> = ["{village.census_year + year}"]
  for group in Group.all {
    exact = outlook.range(year, group)
    row.push("{if year == 0 { exact } else { exact.rounded(unit) }}")
  }

  row
}

fn rounding_line(village: Village, unit: Rounding) -> Text {
  if unit == 1 { return "" }
  "After {village.census_year}, the figures are rounded to multiples of {unit}.\n"
}

fn average_year(plan: Plan, outlook: Outlook) -> Text {
  totals = [
    outlook.flows.births,
    outlook.flows.arrivals,
    outlook.flows.deaths,
    outlook.flows.departures,
  ]
  each_year = totals.map(total => (F64(total) / F64(Int(plan.futures) * plan.years)).to_fixed(1))
  "An average year has {each_year[0]} births, {each_year[1]} arrivals, {each_year[2]} deaths and {each_year[3]} departures.\n"
}

fn age_charts(village: Village, plan: Plan, outlook: Outlook) -> Text {
  (census, last) = (age_chart.exactly(village.home), outlook.last_pyramid())
  per_block = age_chart.people_per_block([census, last])
  [
    "AGES IN {village.census_year}\n{age_chart.draw(census, per_block)}",
    "AGES IN {last_year(village, plan)}\n{age_chart.draw(last, per_block)}",
    age_chart.legend(per_block),
  ].join("\n")
}

fn last_year(village: Village, plan: Plan) -> Int { village.census_year + plan.years }

// Shows the file's own words as a table does. Direction marks are left out, and anything else that
// could upset a terminal is replaced.
fn printable(words: Str) -> Text {
  unmarked = words.replace("\u{61c}", "").replace("\u{200e}", "").replace("\u{200f}", "")
  printf.replace_control_chars(unmarked)
}
