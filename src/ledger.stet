// One future's accounts, with a row for each year.
import unicode
import ./history { History }
import ./village { Village }

pub fn text(village: Village, history: History) -> Text {
  var rows: List<List<Text>> = [
    ["Year", "Births", "Arrivals", "Deaths", "Departures", "Population", "Harvest"],
  ]
  for at, year in history.years {
    flows = [year.flows.births, year.flows.arrivals, year.flows.deaths, year.flows.departures]
    var row: List<Text> = ["{village.census_year + at}"]
    for flow in flows {
      row.push(if at == 0 { "" } else { "{flow}" })
    }

    row.push("{year.counts.population}")
    if year.had_bad_harvest { row.push("bad") }
    rows.push(row)
  }

  unicode.format_table(rows, [:left, :right, :right, :right, :right, :right])
}
