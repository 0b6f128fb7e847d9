// What the command prints in a report.
import server/scenarios { CommandResult, run_command, write_file }
import ../main { hamlet, rows_with_people, with_tool }
import ../samples { example_file_replacing, example_file_without }

test "a village where nothing is left to chance" with scenarios {
  with_tool(() => {
    outcome = run_command("hamlet --futures 3 --years 12")
    expect outcome.exit_code == 0 and outcome.stderr == ""
    [tables, census_chart, last_chart] =
      outcome.stdout.split_text("\nAGES IN ").list() else panic("there are two charts")
    expect tables == """
      Two Chimneys, 2027 to 2039: 3 futures from seed 1
      Everyone moves alone, and no child is born away.
      The census has 5 at home and 0 away.
      Ages with rates above 0%: births none, departures none, returns none.
      There are no bad harvests.

      THRESHOLDS
      The futures that fall below each threshold in any year up to 2039.

      Threshold           Futures  Chance  Warn at
      Workers below 1           3  100.0%   100.0%  The fields lie fallow
      Population below 5        0    0.0%     0.1%

      WARNING: Workers below 1 (The fields lie fallow): the chance reaches 100.0% by 2029.

      LIKELY RANGES
      The middle future, and in brackets the range that holds 8 futures in 10.

      Year  Population  Schoolchildren  Workers     Elders
            all ages    aged 6-14       aged 15-64  aged 65+
      2027  5           0               2           0
      2032  5           3               0           2
      2037  5           0               3           2
      2039  5           0               3           2

      An average year has 0.0 births, 0.0 arrivals, 0.0 deaths and 0.0 departures.

      """
    expect census_chart.starts_with("2027\n") and last_chart.starts_with("2039\n")
    expect rows_with_people(census_chart) == ["1 █ 60-64 █ 1", "2 ██ 5-9 █ 1"]
    expect rows_with_people(last_chart) == ["1 █ 75-79 █ 1", "2 ██ 15-19 █ 1"]
  })
}

test "there's no warning of what lies beyond the last year" with scenarios {
  with_tool(() => {
    report = run_command("hamlet --futures 3 --years 1").stdout
    expect report.contains("there are no warnings") and not report.contains("WARNING")
  })
}

test "a threshold that follows a lone CR still gives its warning" with scenarios {
  with_tool(() => {
    before = each("# From the spreadsheet", "threshold elders 0 50% The clinic closes")
    write_file("pasted", "{hamlet}\n{before}\rthreshold population 6 50% The bus stops\r")
    expect run_command("pasted --futures 1 --years 1").stdout
      .contains("WARNING: Population below 6 (The bus stops)")
  })
}

test "pasted direction marks are left out of the title and the warning" with scenarios {
  with_tool(() => {
    pasted = hamlet
      .replace("Two Chimneys", "\u{200f}Two Chimneys\u{200f}")
      .replace("The fields lie fallow", "The\u{61c} fields\u{200e} lie fallow\u{200f}")
    report = run_command("- --futures 1 --years 2", input: pasted).stdout
    expect report.starts_with("Two Chimneys, 2027 to 2029")
    expect report.contains("WARNING: Workers below 1 (The fields lie fallow): ")
  })
}

fn under_title(file: Str) -> Text {
  outcome = run_command("- --futures 1 --years 1", input: file)
  expect outcome.exit_code == 0 and outcome.stderr == ""
  outcome.stdout.cut_text("\n\n").0.lines()[1..].join("\n")
}

test "a report points out children who leave more often than any mother" with scenarios {
  with_tool(() => {
    boarding = "departures 0-11 1% 1%\ndepartures 12-14 {each("30% 30%", "1% 4.5%")}"
    file = example_file_replacing("departures 0-14", boarding)
    expect under_title(file).starts_with("""
      Children aged 0-14 move with their mothers, and those born away may come home.
      The rate of leaving at age 12 is above every mother's, so check the families line.
      """)
    expect not under_title(file.replace("families 0-14", "families 0-11")).contains("leaving")
  })
}

test "a report shows what a file with forgotten lines went without" with scenarios {
  with_tool(() => {
    file = example_file_without(["harvest 12%", "away 20-29", "returns 40-69", "departures 0-14"])

    // The children's rate only equals the highest of the women's, so it gets no line.
    expect under_title("{file}\ndepartures 0-14 4% 4%") == """
      Children aged 0-14 move with their mothers, and those born away may come home.
      The census has 300 at home and 26 away.
      Ages with rates above 0%: births 15-44, departures 0+, returns 0-39.
      There are no bad harvests.
      """
  })
}

test "under the title, a line of zeros counts as no line" with scenarios {
  with_tool(() => {
    file = """
      village Test
      year 2027
      people 0-59 600 600
      births 0-9 0%
      births 10-59 4%
      births 60+ 0%
      deaths 0+ 1% 1%
      departures 0-17 0% 0%
      departures 18 0% 20%
      returns 0+ 0% 0%
      harvest 0% x3
      """
    expect under_title(file) == """
      Everyone moves alone, and no child is born away.
      The census has 1,200 at home and 0 away.
      Ages with rates above 0%: births 10-59, departures 18, returns none.
      There are no bad harvests.
      """
  })
}

const chosen_groups_report: [u8] = embed "reports/chosen-groups.txt"
const close_call_report: [u8] = embed "reports/close-call.txt"
const crowded_report: [u8] = embed "reports/crowded.txt"

fn expect_report(file: Str, options: Str, expected: [u8]) {
  with_tool(() => {
    expect run_command("- {options}", input: file)
      == CommandResult { exit_code: 0, stdout: expected.utf8_lossy() }
  })
}

test "the whole report, for a file with mixed line breaks and its own groups" with scenarios {
  file = """
    \u{feff}village Two Chimneys # spring count\r
    year 2027\rpeople 0-4 0 0
    people 5 2 1\r
    people 6-29 0 0
    people 30 2 0
    people 31-117 0 0
    people 118 1 0
    births 30 100%
    boys 100%
    deaths 0+ 0% 0%
    departures 0+ 0% 0%
    returns 0+ 0% 0%
    schoolchildren 7-8
    workers 8-31
    elders 119
    threshold schoolchildren 3 100% The school#house closes\rthreshold workers 2 100%

    """
  expect_report(file, "--futures 3 --years 3 --step 1 --seed 1", chosen_groups_report)
}

test "the whole report, with a level that's just reached and one that's just missed"
    with scenarios {
  census = example_file_without([
    "families 0-14",
    "threshold schoolchildren",
    "threshold workers",
    "threshold population",
  ])
  file = """
    {census}
    threshold population 269 17.3% Just reached
    threshold population 269 17.4% Just missed
    threshold workers 140 0.1% Very rare
    """
  expect_report(file, "--futures 2000 --years 10 --step 4 --seed 1", close_call_report)
}

test "the whole report, for a village that gets crowded, from a negative seed" with scenarios {
  file = """
    village Boom
    year 2027
    people 0-19 0 0
    people 20-39 100 0
    births 20-59 90%
    deaths 0+ 1% 1%
    departures 0+ 2% 2%
    returns 0+ 10% 10%
    threshold workers 90 10%
    """
  expect_report(file, "--futures 33 --years 5 --step 5 --seed -7", crowded_report)
}
