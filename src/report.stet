// The text that the village assembly reads.
import printf
import unicode
import ./age_chart
import ./history { History }
import ./outlook { Outlook }
import ./plan { Plan }
import ./risk { Risk }
import ./village { Group, Village }

pub fn for_assembly(village: Village, plan: Plan, outlook: Outlook) -> Text {
  futures =
    "{Int(plan.futures).with_commas()} {if plan.futures == 1 { "future" } else { "futures" }}"
  [
    "{printf.replace_control_chars(village.name)}, {village.census_year} to {last_year(village, plan)}: {futures} from seed {plan.seed}\n",
    thresholds(village, plan, outlook.risks),
    ranges(village, plan, outlook),
    average_year(plan, outlook),
    age_charts(village, plan, outlook),
  ].join("\n")
}

fn thresholds(village: Village, plan: Plan, risks: [Risk]) -> Text {
  if risks.is_empty() {
    return "The file sets no thresholds, so there can be no warnings.\n"
  }

  var rows: List<List<Text>> = [["Threshold", "Futures", "Chance", "Warn at"]], warnings = ""
  for risk in risks {
    (threshold, crossed) = (risk.threshold, risk.crossed())
    name = "{threshold.group.title} below {threshold.people}"
    rows.push([
      name,
      crossed.with_commas(),
      chance_text(risk),
      "{threshold.level}%",
      threshold.meaning,
    ])
    if risk.warning() is some(year) {
      meaning = if threshold.meaning.is_empty() {
        ""
      } else {
        " ({printf.replace_control_chars(threshold.meaning)})"
      }

      warnings.add(
        "WARNING: {name}{meaning}: the chance reaches {threshold.level}% by {village.census_year + year}.\n"
      )
    }
  }

  if warnings.is_empty() {
    warnings = "No chance reaches its level, so there are no warnings.\n"
  }

  """
    THRESHOLDS
    The futures that fall below each threshold in any year up to {last_year(village, plan)}.

    {unicode.format_table(rows, [:left, :right, :right, :right])}
    {warnings}
    """
}

fn chance_text(risk: Risk) -> Text {
  share = risk.share(risk.crossed())
  if share == 0 and risk.crossed() > 0 { "<0.1%" } else { "{share}%" }
}

fn ranges(village: Village, plan: Plan, outlook: Outlook) -> Text {
  var titles: List<Text> = ["Year"], ages: List<Text> = [""]
  for group in Group.all {
    titles.push(group.title)
    ages.push(if group is :population { "all ages" } else { "aged {village.ages_of(group)}" })
  }

  var rows: List<List<Text>> = [titles, ages]
  for year in 0..=Int(plan.years) {
    if not plan.has_row(year) { continue }
    var row: List<Text> = ["{village.census_year + year}"]
    for group in Group.all { row.push("{outlook.range(year, group)}") }
    rows.push(row)
  }

  """
    LIKELY RANGES
    The middle future, and in brackets the range that holds 8 futures in 10.

    {unicode.format_table(rows, [])}
    """
}

fn average_year(plan: Plan, outlook: Outlook) -> Text {
  totals = [
    outlook.flows.births,
    outlook.flows.arrivals,
    outlook.flows.deaths,
    outlook.flows.departures,
  ]
  each_year = totals.map(total => (F64(total) / F64(Int(plan.futures) * plan.years)).to_fixed(1))
  "An average year has {each_year[0]} births, {each_year[1]} arrivals, {each_year[2]} deaths and {each_year[3]} departures.\n"
}

fn age_charts(village: Village, plan: Plan, outlook: Outlook) -> Text {
  (census, last) = (age_chart.exactly(village.home), outlook.last_pyramid())
  per_block = age_chart.people_per_block([census, last])
  [
    "AGES IN {village.census_year}\n{age_chart.draw(census, per_block)}",
    "AGES IN {last_year(village, plan)}\n{age_chart.draw(last, per_block)}",
    age_chart.legend(per_block),
  ].join("\n")
}

fn last_year(village: Village, plan: Plan) -> Int { village.census_year + plan.years }

// Returns one future's accounts, with a row for each year.
pub fn ledger(village: Village, history: History) -> Text {
  var rows: List<List<Text>> = [
    ["Year", "Births", "Arrivals", "Deaths", "Departures", "Population", "Harvest"],
  ]
  for at, year in history.years {
    flows = [year.flows.births, year.flows.arrivals, year.flows.deaths, year.flows.departures]
    var row: List<Text> = ["{village.census_year + at}"]
    for flow in flows {
      row.push(if at == 0 { "" } else { "{flow}" })
    }

    row.push("{year.counts.population}")
    if year.had_bad_harvest { row.push("bad") }
    rows.push(row)
  }

  unicode.format_table(rows, [:left, :right, :right, :right, :right, :right])
}
