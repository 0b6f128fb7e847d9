// What the command prints for a file with a families line.
import server/scenarios { CommandResult, run_command }
import ../main { rows_with_people, with_tool }

fn family_file(lines: Str) -> Text { "village Test\nyear 2027\nfamilies 0-14\n{lines}" }

// The lanes and the plain run both have to print these rows.
fn expect_ledger(lines: Str, rows: Str) {
  with_tool(() => {
    command = "- --ledger 1 --years {rows.lines().size - 1}{each("", " --plain")}"
    expect run_command(command, input: family_file(lines)) == CommandResult {
      exit_code: 0,
      stdout: "Year  Births  Arrivals  Deaths  Departures  Population  Harvest\n{rows}\n",
    }
  })
}

test "children leave and return with their mothers, until they're too old" with scenarios {
  lines = """
    people 0-9 0 0
    people 10-15 6 6
    people 16-39 0 0
    people 40 3 3
    births 20-29 10%
    deaths 0+ 0% 0%
    departures 40 100% 0%
    returns 42 100% 0%
    """
  expect_ledger(lines, """
    2027                                                18
    2028       0         0       0          13           5
    2029       0         0       0           0           5
    2030       0         9       0           0          14
    2031       0         0       0           0          14
    """)
}

test "a child stays with its mother through a bad harvest, unless it has none" with scenarios {
  lines = """
    people 0 0 1
    people 1-13 0 0
    people 14 1 1
    people 15-39 0 0
    people 40 1 1
    births 20-29 10%
    deaths 0+ 0% 0%
    departures 0-19 50% 50%
    returns 0+ 0% 0%
    harvest 100% x2
    """
  expect_ledger(lines, """
    2027                                                 5
    2028       0         0       0           1           4  bad
    2029       0         0       0           2           2  bad
    2030       0         0       0           0           2  bad
    """)
}

test "children who were born away come home with their mothers" with scenarios {
  lines = """
    people 0-59 0 0
    people 60 1 1
    away 25 2 0
    births 25-28 100%
    deaths 0+ 0% 0%
    departures 0+ 0% 0%
    returns 27 100% 0%
    """
  expect_ledger(lines, """
    2027                                                 2
    2028       0         0       0           0           2
    2029       0         0       0           0           2
    2030       0         8       0           0          10
    2031       2         0       0           0          12
    2032       0         0       0           0          12
    """)
}

test "a newborn leaves with its mother, and stays if she dies" with scenarios {
  lines = """
    people 0-24 0 0
    people 25 3 0
    people 26 1 0
    births 25-26 100%
    deaths 0-25 0% 0%
    deaths 26 100% 0%
    deaths 27+ 0% 0%
    departures 25 100% 0%
    returns 0 100% 100%
    """
  expect_ledger(lines, """
    2027                                                 4
    2028       4         0       1           6           1
    2029       0         3       0           0           4
    2030       0         3       0           0           7
    """)
}

// Of his possible mothers, one weighing 40% leaves and two weighing 5% stay. Another woman dies.
test "a report counts a boy who leaves in 8 futures of 10" with scenarios {
  with_tool(() => {
    lines = """
      people 0-8 0 0
      people 9 0 1
      people 10-34 0 0
      people 35 1 0
      people 36 2 0
      people 37 1 0
      births 25 40%
      births 26 5%
      births 27 50%
      deaths 0-36 0% 0%
      deaths 37+ 100% 100%
      departures 35 100% 0%
      returns 0+ 0% 0%
      """
    outcome = run_command("- --years 1", input: family_file(lines))
    expect outcome.exit_code == 0 and outcome.stderr == ""
    [tables, census_chart, last_chart] =
      outcome.stdout.split_text("\nAGES IN ").list() else panic("there are two charts")
    expect tables == """
      Test, 2027 to 2028: 10,000 futures from seed 1
      Children aged 0-14 move with their mothers, and those born away may come home.
      The census has 5 at home and 0 away.
      Ages with rates above 0%: births 25-27, departures 35, returns none.
      There are no bad harvests.

      The file sets no thresholds, so there can be no warnings.

      LIKELY RANGES
      The middle future, and in brackets the range that holds 8 futures in 10.

      Year  Population  Schoolchildren  Workers     Elders
            all ages    aged 6-14       aged 15-64  aged 65+
      2027  5           1               4           0
      2028  2 (2-3)     0 (0-1)         2           0

      An average year has 0.0 births, 0.0 arrivals, 1.0 deaths and 1.8 departures.

      """
    expect rows_with_people(census_chart) == ["4 ████ 35-39 0", "0 5-9 █ 1"]
    expect rows_with_people(last_chart) == ["2 ██ 35-39 0"]
    expect last_chart.lines().any(row => row.words().list().join(" ") == "0 10-14 ░ 0 (0-1)")
  })
}

// Returns the lines between a report's title and its first blank line.
test "babies born away count toward the limit" with scenarios {
  with_tool(() => {
    lines = """
      people 0-59 0 0
      people 60 1 0
      away 25 500000 0
      births 25 100%
      deaths 0+ 0% 0%
      departures 0+ 0% 0%
      returns 0+ 0% 0%
      """
    outcome = run_command("- --years 1 --futures 2", input: family_file(lines))
    expect outcome.exit_code == 1 and outcome.stdout == ""
    expect outcome.stderr.contains("grew past 1,000,000 people")
  })
}
