// These tests run the real main on a simulated machine.
import server/scenarios { CommandResult, run_command, start_command, write_file }
import ./samples { example_file, example_file_replacing, example_file_without }

const hamlet = """
  village Two Chimneys
  year 2027
  people 0-4 0 0
  people 5 2 1
  people 6-62 0 0
  people 63 1 1
  births 0+ 0%
  deaths 0+ 0% 0%
  departures 0+ 0% 0%
  returns 0+ 0% 0%
  threshold workers 1 100% The fields lie fallow
  threshold population 5 0.1%
  """

fn with_tool(scene: fn()) {
  scenarios.run(main, autostart: false, files: [("hamlet", hamlet)], scene)
}

fn refused(message: Str) -> CommandResult {
  CommandResult { exit_code: 2, stderr: "village-futures: {message}\n" }
}

test "a village where nothing is left to chance" with scenarios {
  with_tool(() => {
    outcome = run_command("hamlet --futures 3 --years 12")
    expect outcome.exit_code == 0 and outcome.stderr == ""
    [tables, census_chart, last_chart] =
      outcome.stdout.split_text("\nAGES IN ").list() else panic("there are two charts")
    expect tables == """
      Two Chimneys, 2027 to 2039: 3 futures from seed 1
      Everyone moves alone, and no child is born away.
      The census has 5 at home and 0 away.
      Ages with rates above 0%: births none, departures none, returns none.
      There are no bad harvests.

      THRESHOLDS
      The futures that fall below each threshold in any year up to 2039.

      Threshold           Futures  Chance  Warn at
      Workers below 1           3  100.0%   100.0%  The fields lie fallow
      Population below 5        0    0.0%     0.1%

      WARNING: Workers below 1 (The fields lie fallow): the chance reaches 100.0% by 2029.

      LIKELY RANGES
      The middle future, and in brackets the range that holds 8 futures in 10.

      Year  Population  Schoolchildren  Workers     Elders
            all ages    aged 6-14       aged 15-64  aged 65+
      2027  5           0               2           0
      2032  5           3               0           2
      2037  5           0               3           2
      2039  5           0               3           2

      An average year has 0.0 births, 0.0 arrivals, 0.0 deaths and 0.0 departures.

      """
    expect census_chart.starts_with("2027\n") and last_chart.starts_with("2039\n")
    expect rows_with_people(census_chart) == ["1 █ 60-64 █ 1", "2 ██ 5-9 █ 1"]
    expect rows_with_people(last_chart) == ["1 █ 75-79 █ 1", "2 ██ 15-19 █ 1"]
  })
}

fn rows_with_people(chart: Str) -> List<Text> {
  chart.lines().filter(line => line.contains("█  ")).map(line => line.words().list().join(" "))
}

test "there's no warning of what lies beyond the last year" with scenarios {
  with_tool(() => {
    report = run_command("hamlet --futures 3 --years 1").stdout
    expect report.contains("there are no warnings") and not report.contains("WARNING")
  })
}

test "a threshold that follows a lone CR still gives its warning" with scenarios {
  with_tool(() => {
    before = each("# From the spreadsheet", "threshold elders 0 50% The clinic closes")
    write_file("pasted", "{hamlet}\n{before}\rthreshold population 6 50% The bus stops\r")
    expect run_command("pasted --futures 1 --years 1").stdout
      .contains("WARNING: Population below 6 (The bus stops)")
  })
}

test "pasted direction marks are left out of the title and the warning" with scenarios {
  with_tool(() => {
    pasted = hamlet
      .replace("Two Chimneys", "\u{200f}Two Chimneys\u{200f}")
      .replace("The fields lie fallow", "The\u{61c} fields\u{200e} lie fallow\u{200f}")
    report = run_command("- --futures 1 --years 2", input: pasted).stdout
    expect report.starts_with("Two Chimneys, 2027 to 2029")
    expect report.contains("WARNING: Workers below 1 (The fields lie fallow): ")
  })
}

test "standard input and a plain run give the same report, and another seed doesn't"
    with scenarios {
  with_tool(() => {
    risky = hamlet.replace("deaths 0+ 0% 0%", "deaths 0+ 20% 20%")
    write_file("risky", risky)
    usual = run_command("risky --futures 5 --years 6 --step 1")
    expect run_command("- --futures 5 --years 6 --step 1", input: risky) == usual
    expect run_command("risky --futures 5 --years 6 --step 1 --plain") == usual
    expect run_command("risky --futures 5 --years 6 --step 1 --seed 2").stdout.lines()[1..]
      != usual.stdout.lines()[1..]
  })
}

test "a number that's out of range is refused with the limits, and both limits are accepted"
    with scenarios {
  with_tool(() => {
    (option, most) = each(
      ("--years", 65_535),
      ("--step", 65_535),
      ("--futures", 4_294_967_295),
      ("--ledger", 4_294_967_295),
    )
    huge = "9".repeat(40)
    for number in ["0", "-1", "-{huge}", "{most + 1}", "{Int.max_value()}", huge] {
      expect run_command("hamlet {option} {number}")
        == refused("{option} must be 1 to {most} (see --help)")
    }

    // The file is only looked for once the options have been accepted.
    for number in [1, most] {
      expect run_command("x {option} {number}") == refused("\"x\": no such file or folder")
    }

    expect run_command("hamlet {option} 2.5")
      == refused("{option} has to be an integer (see --help)")
  })
}

test "a refusal of too many years, or of no futures, gives the true limits" with scenarios {
  with_tool(() => {
    expect run_command("hamlet --years 65536") == refused("--years must be 1 to 65535 (see --help)")
    expect run_command("hamlet --futures 0")
      == refused("--futures must be 1 to 4294967295 (see --help)")
  })
}

// The rounded report is the exact one, but for these lines in place of its table.
fn expect_rounded(file: Str, options: Str, unit: Int, lines: Str) {
  exact = run_command("- {options}", input: file).stdout
  (before, some(rest)) = exact.cut_text("8 futures in 10.\n") else panic("there's a table")
  (_, some(after)) = rest.cut_text("\n\nAn average") else panic("there's an average year")
  expect run_command("- {options} --round {unit}", input: file) == CommandResult {
    exit_code: 0,
    stdout: "{before}8 futures in 10.\n{lines}\n\nAn average{after}",
  }
}

test "--round rounds the table after the census year, and says so" with scenarios {
  with_tool(() => {
    (families, alone) = (example_file(), example_file_without(["families 0-14"]))
    expect_rounded(families, "--futures 50 --years 30 --step 30 --seed 156", 5, """
      After 2027, the figures are rounded to multiples of 5.

      Year  Population     Schoolchildren  Workers        Elders
            all ages       aged 6-14       aged 15-64     aged 65+
      2027  300            48              179            42
      2057  280 (245-305)  35 (25-45)      170 (150-195)  45 (40-55)
      """)
    expect_rounded(alone, "--futures 40 --years 20 --step 20 --seed 4826", 10, """
      After 2027, the figures are rounded to multiples of 10.

      Year  Population     Schoolchildren  Workers        Elders
            all ages       aged 6-14       aged 15-64     aged 65+
      2027  300            48              179            42
      2047  270 (260-290)  40 (30-50)      170 (160-180)  40 (40-50)
      """)
    expect_rounded(families, "--futures 20 --years 3 --step 2 --seed 36 --plain", 2, """
      After 2027, the figures are rounded to multiples of 2.

      Year  Population     Schoolchildren  Workers        Elders
            all ages       aged 6-14       aged 15-64     aged 65+
      2027  300            48              179            42
      2029  294 (284-304)  46 (44-48)      180 (172-184)  42 (40-44)
      2030  290 (282-300)  46 (42-48)      178 (172-184)  42 (40-46)
      """)
  })
}

test "a warning goes by the exact figures, and multiples need no brackets" with scenarios {
  with_tool(() => {
    file = """
      village Test
      year 2027
      people 0-9 0 0
      people 10 5 5
      people 11-29 0 0
      people 30 10 10
      people 31-89 0 0
      people 90 2 1
      births 20-29 0%
      deaths 0-89 0% 0%
      deaths 90+ 100% 100%
      departures 0+ 0% 0%
      returns 0+ 0% 0%
      threshold population 32 50% The shop closes
      """
    expect_rounded(file, "--futures 10 --years 6 --step 3", 10, """
      After 2027, the figures are rounded to multiples of 10.

      Year  Population  Schoolchildren  Workers     Elders
            all ages    aged 6-14       aged 15-64  aged 65+
      2027  33          10              20          3
      2030  30          10              20          0
      2033  30          0               30          0
      """)
  })
}

test "a certain figure between two multiples is kept inside its brackets" with scenarios {
  with_tool(() => {
    expect_rounded(hamlet, "--futures 3 --years 5", 1000, """
      After 2027, the figures are rounded to multiples of 1000.

      Year  Population  Schoolchildren  Workers     Elders
            all ages    aged 6-14       aged 15-64  aged 65+
      2027  5           0               2           0
      2032  0 (0-1000)  0 (0-1000)      0           0 (0-1000)
      """)
  })
}

test "--round 1 changes nothing, and a ledger ignores --round" with scenarios {
  with_tool(() => {
    (command, unit) = each(("- --futures 20 --years 5", 1), ("- --ledger 7 --years 4", 10))
    exact = run_command(command, input: example_file())
    expect exact.exit_code == 0
    expect run_command("{command} --round {unit}", input: example_file()) == exact
  })
}

test "--round only takes a whole number from 1 to 1,000" with scenarios {
  with_tool(() => {
    for unit in ["0", "1001", "-5", "2.5", "five", "", "0 --ledger 1"] {
      outcome = run_command("hamlet --round {unit}")
      expect outcome.exit_code == 2 and outcome.stdout == "" and outcome.stderr.contains("--round")
    }

    expect run_command("--help").stdout.contains("--round N")
  })
}

test "a bad file is refused" with scenarios {
  with_tool(() => {
    write_file("binary", [u8(0xff)])
    expect run_command("x") == refused("\"x\": no such file or folder")
    expect run_command("binary") == refused("the file isn't UTF-8 text")
    expect run_command("-", input: "\npeople 9-5 1 1")
      == refused("line 2: the ages 9-5 run backwards")
  })
}

test "ages for families are refused if they start late or end late" with scenarios {
  with_tool(() => {
    file = """
      village Test
      year 2027
      families 0-17
      people 0-39 20 20
      births 10-14 0%
      births 15-39 5%
      deaths 0+ 1% 1%
      departures 0+ 1% 1%
      returns 0+ 1% 1%
      """
    expect run_command("-", input: file.replace("0-17", "6-14"))
      == refused("line 3: the ages for families must start at 0")
    expect run_command("-", input: file)
      == refused("a child aged 15 could have a baby, so the ages for families must end before that")
  })
}

test "a file that gives babies to infants or the very old gets no report and no ledger"
    with scenarios {
  with_tool(() => {
    command = "- --futures 1 --years 1{each("", " --ledger 1")}"
    expect run_command(command, input: example_file_replacing("births 40-44", "births 40+ 1.5%"))
      == refused("line 39: a birth rate above 0% must be within ages 10-59")

    too_young = example_file_replacing("births 15-19", "births {each(0, 9)}-19 3%")
    expect run_command(command, input: too_young.replace("families 0-14", ""))
      == refused("line 35: a birth rate above 0% must be within ages 10-59")
  })
}

fn refused_for_skipping(kind: Str, age: Int) -> CommandResult {
  refused("no {kind} line covers age {age}; a line of zeros will do if there are none")
}

test "a file with a forgotten line gets no report and no ledger" with scenarios {
  with_tool(() => {
    command = "- --futures 1 --years 1{each("", " --ledger 1")}"
    expect run_command(command, input: example_file_without(["people 20-24"]))
      == refused_for_skipping("people", 20)
    expect run_command(command, input: example_file_without(["departures 15-24"]))
      == refused_for_skipping("departures", 15)
    expect run_command(command, input: example_file_without(["people 0-4", "people 40-44"]))
      == refused_for_skipping("people", 0)
    expect run_command(command, input: example_file_without(["returns 20-39"]))
      == refused_for_skipping("returns", 20)
  })
}

test "a skipped age of births is named before one of returns, whatever the file's order"
    with scenarios {
  with_tool(() => {
    file = """
      village Two Chimneys
      year 2027
      returns 0-4 1% 1%
      returns 10-60 1% 1%
      births 31-39 5%
      births 20-29 10%
      people 0-39 8 8
      deaths 0+ 1% 1%
      departures 0+ 1% 1%
      """
    expect run_command("- --futures 1", input: file) == refused_for_skipping("births", 30)
  })
}

test "any other mistake is named before a skipped age" with scenarios {
  with_tool(() => {
    expect run_command("-", input: example_file_without(["people 20-24", "deaths 95+"]))
      == refused("no deaths line covers age 95")
    expect run_command("-", input: example_file_without(["people 0-4", "year 2027"]))
      == refused("there's no year line, such as \"year 2027\"")
    expect run_command("-", input: example_file_without(["people 0-4"]).replace("x3", "x21"))
      == refused("a bad harvest would raise the chance of leaving at age 15 above 100%")
  })
}

test "a line of zeros covers its ages, and those who are away may skip some" with scenarios {
  with_tool(() => {
    file = """
      village Two Chimneys
      year 2027
      people 24 2 1
      people 0-23 0 0
      away 30 1 0
      away 40 0 1
      births 26 100%
      births 24 100%
      births 25 0%
      deaths 0+ 0% 0%
      departures 25 0% 100%
      returns 31-40 100% 100%
      """
    ledger = """
      Year  Births  Arrivals  Deaths  Departures  Population  Harvest
      2027                                                 3
      2028       2         1       0           0           6
      2029       0         1       0           1           6
      2030       2         0       0           0           8

      """
    expect run_command("- --ledger 1 --years 3", input: file)
      == CommandResult { exit_code: 0, stdout: ledger }
  })
}

fn family_file(lines: Str) -> Text { "village Test\nyear 2027\nfamilies 0-14\n{lines}" }

// The lanes and the plain run both have to print these rows.
fn expect_ledger(lines: Str, rows: Str) {
  with_tool(() => {
    command = "- --ledger 1 --years {rows.lines().size - 1}{each("", " --plain")}"
    expect run_command(command, input: family_file(lines)) == CommandResult {
      exit_code: 0,
      stdout: "Year  Births  Arrivals  Deaths  Departures  Population  Harvest\n{rows}\n",
    }
  })
}

test "children leave and return with their mothers, until they're too old" with scenarios {
  lines = """
    people 0-9 0 0
    people 10-15 6 6
    people 16-39 0 0
    people 40 3 3
    births 20-29 10%
    deaths 0+ 0% 0%
    departures 40 100% 0%
    returns 42 100% 0%
    """
  expect_ledger(lines, """
    2027                                                18
    2028       0         0       0          13           5
    2029       0         0       0           0           5
    2030       0         9       0           0          14
    2031       0         0       0           0          14
    """)
}

test "a child stays with its mother through a bad harvest, unless it has none" with scenarios {
  lines = """
    people 0 0 1
    people 1-13 0 0
    people 14 1 1
    people 15-39 0 0
    people 40 1 1
    births 20-29 10%
    deaths 0+ 0% 0%
    departures 0-19 50% 50%
    returns 0+ 0% 0%
    harvest 100% x2
    """
  expect_ledger(lines, """
    2027                                                 5
    2028       0         0       0           1           4  bad
    2029       0         0       0           2           2  bad
    2030       0         0       0           0           2  bad
    """)
}

test "children who were born away come home with their mothers" with scenarios {
  lines = """
    people 0-59 0 0
    people 60 1 1
    away 25 2 0
    births 25-28 100%
    deaths 0+ 0% 0%
    departures 0+ 0% 0%
    returns 27 100% 0%
    """
  expect_ledger(lines, """
    2027                                                 2
    2028       0         0       0           0           2
    2029       0         0       0           0           2
    2030       0         8       0           0          10
    2031       2         0       0           0          12
    2032       0         0       0           0          12
    """)
}

test "a newborn leaves with its mother, and stays if she dies" with scenarios {
  lines = """
    people 0-24 0 0
    people 25 3 0
    people 26 1 0
    births 25-26 100%
    deaths 0-25 0% 0%
    deaths 26 100% 0%
    deaths 27+ 0% 0%
    departures 25 100% 0%
    returns 0 100% 100%
    """
  expect_ledger(lines, """
    2027                                                 4
    2028       4         0       1           6           1
    2029       0         3       0           0           4
    2030       0         3       0           0           7
    """)
}

// Of his possible mothers, one weighing 40% leaves and two weighing 5% stay. Another woman dies.
test "a report counts a boy who leaves in 8 futures of 10" with scenarios {
  with_tool(() => {
    lines = """
      people 0-8 0 0
      people 9 0 1
      people 10-34 0 0
      people 35 1 0
      people 36 2 0
      people 37 1 0
      births 25 40%
      births 26 5%
      births 27 50%
      deaths 0-36 0% 0%
      deaths 37+ 100% 100%
      departures 35 100% 0%
      returns 0+ 0% 0%
      """
    outcome = run_command("- --years 1", input: family_file(lines))
    expect outcome.exit_code == 0 and outcome.stderr == ""
    [tables, census_chart, last_chart] =
      outcome.stdout.split_text("\nAGES IN ").list() else panic("there are two charts")
    expect tables == """
      Test, 2027 to 2028: 10,000 futures from seed 1
      Children aged 0-14 move with their mothers, and those born away may come home.
      The census has 5 at home and 0 away.
      Ages with rates above 0%: births 25-27, departures 35, returns none.
      There are no bad harvests.

      The file sets no thresholds, so there can be no warnings.

      LIKELY RANGES
      The middle future, and in brackets the range that holds 8 futures in 10.

      Year  Population  Schoolchildren  Workers     Elders
            all ages    aged 6-14       aged 15-64  aged 65+
      2027  5           1               4           0
      2028  2 (2-3)     0 (0-1)         2           0

      An average year has 0.0 births, 0.0 arrivals, 1.0 deaths and 1.8 departures.

      """
    expect rows_with_people(census_chart) == ["4 ████ 35-39 0", "0 5-9 █ 1"]
    expect rows_with_people(last_chart) == ["2 ██ 35-39 0"]
    expect last_chart.lines().any(row => row.words().list().join(" ") == "0 10-14 ░ 0 (0-1)")
  })
}

// Returns the lines between a report's title and its first blank line.
fn under_title(file: Str) -> Text {
  outcome = run_command("- --futures 1 --years 1", input: file)
  expect outcome.exit_code == 0 and outcome.stderr == ""
  outcome.stdout.cut_text("\n\n").0.lines()[1..].join("\n")
}

test "a report points out children who leave more often than any mother" with scenarios {
  with_tool(() => {
    boarding = "departures 0-11 1% 1%\ndepartures 12-14 {each("30% 30%", "1% 4.5%")}"
    file = example_file_replacing("departures 0-14", boarding)
    expect under_title(file).starts_with("""
      Children aged 0-14 move with their mothers, and those born away may come home.
      The rate of leaving at age 12 is above every mother's, so check the families line.
      """)
    expect not under_title(file.replace("families 0-14", "families 0-11")).contains("leaving")
  })
}

test "a report shows what a file with forgotten lines went without" with scenarios {
  with_tool(() => {
    file = example_file_without(["harvest 12%", "away 20-29", "returns 40-69", "departures 0-14"])

    // The children's rate only equals the highest of the women's, so it gets no line.
    expect under_title("{file}\ndepartures 0-14 4% 4%") == """
      Children aged 0-14 move with their mothers, and those born away may come home.
      The census has 300 at home and 26 away.
      Ages with rates above 0%: births 15-44, departures 0+, returns 0-39.
      There are no bad harvests.
      """
  })
}

test "under the title, a line of zeros counts as no line" with scenarios {
  with_tool(() => {
    file = """
      village Test
      year 2027
      people 0-59 600 600
      births 0-9 0%
      births 10-59 4%
      births 60+ 0%
      deaths 0+ 1% 1%
      departures 0-17 0% 0%
      departures 18 0% 20%
      returns 0+ 0% 0%
      harvest 0% x3
      """
    expect under_title(file) == """
      Everyone moves alone, and no child is born away.
      The census has 1,200 at home and 0 away.
      Ages with rates above 0%: births 10-59, departures 18, returns none.
      There are no bad harvests.
      """
  })
}

test "babies born away count toward the limit" with scenarios {
  with_tool(() => {
    lines = """
      people 0-59 0 0
      people 60 1 0
      away 25 500000 0
      births 25 100%
      deaths 0+ 0% 0%
      departures 0+ 0% 0%
      returns 0+ 0% 0%
      """
    outcome = run_command("- --years 1 --futures 2", input: family_file(lines))
    expect outcome.exit_code == 1 and outcome.stdout == ""
    expect outcome.stderr.contains("grew past 1,000,000 people")
  })
}

test "a ledger has one future's accounts" with scenarios {
  with_tool(() => {
    write_file(
      "lean",
      "{hamlet.replace("departures 0+ 0% 0%", "departures 6 50% 0%")}\nharvest 100% x2",
    )
    expect run_command("lean --ledger 1 --years 2").stdout == """
      Year  Births  Arrivals  Deaths  Departures  Population  Harvest
      2027                                                 5
      2028       0         0       0           0           5  bad
      2029       0         0       0           2           3  bad

      """
  })
}

const chosen_groups_report: [u8] = embed "../test/chosen-groups.txt"
const close_call_report: [u8] = embed "../test/close-call.txt"
const crowded_report: [u8] = embed "../test/crowded.txt"

fn expect_report(file: Str, options: Str, expected: [u8]) {
  with_tool(() => {
    expect run_command("- {options}", input: file)
      == CommandResult { exit_code: 0, stdout: expected.utf8_lossy() }
  })
}

test "the whole report, for a file with mixed line breaks and its own groups" with scenarios {
  file = """
    \u{feff}village Two Chimneys # spring count\r
    year 2027\rpeople 0-4 0 0
    people 5 2 1\r
    people 6-29 0 0
    people 30 2 0
    people 31-117 0 0
    people 118 1 0
    births 30 100%
    boys 100%
    deaths 0+ 0% 0%
    departures 0+ 0% 0%
    returns 0+ 0% 0%
    schoolchildren 7-8
    workers 8-31
    elders 119
    threshold schoolchildren 3 100% The school#house closes\rthreshold workers 2 100%

    """
  expect_report(file, "--futures 3 --years 3 --step 1 --seed 1", chosen_groups_report)
}

test "the whole report, with a level that's just reached and one that's just missed"
    with scenarios {
  census = example_file_without([
    "families 0-14",
    "threshold schoolchildren",
    "threshold workers",
    "threshold population",
  ])
  file = """
    {census}
    threshold population 269 17.3% Just reached
    threshold population 269 17.4% Just missed
    threshold workers 140 0.1% Very rare
    """
  expect_report(file, "--futures 2000 --years 10 --step 4 --seed 1", close_call_report)
}

test "the whole report, for a village that gets crowded, from a negative seed" with scenarios {
  file = """
    village Boom
    year 2027
    people 0-19 0 0
    people 20-39 100 0
    births 20-59 90%
    deaths 0+ 1% 1%
    departures 0+ 2% 2%
    returns 0+ 10% 10%
    threshold workers 90 10%
    """
  expect_report(file, "--futures 33 --years 5 --step 5 --seed -7", crowded_report)
}

test "a ledger can be of a future beyond --futures" with scenarios {
  with_tool(() => {
    accounts = """
      Year  Births  Arrivals  Deaths  Departures  Population  Harvest
      2027                                               300
      2028       4         3       2           0         305
      2029       8         2       3           3         309
      2030       7         4       3           7         310  bad
      2031      10         1       2          12         307  bad
      2032       5         5       1           4         312
      2033       6         3       2           8         311

      """
    expect run_command("- --futures 3 --ledger 9 --years 6 --seed -7", input: example_file())
      == CommandResult { exit_code: 0, stdout: accounts }
  })
}

test "of a missing death rate and a harvest that's too bad, the one at the younger age is named"
    with scenarios {
  with_tool(() => {
    (forgotten, message) = each(
      ("deaths 95+", "a bad harvest would raise the chance of leaving at age 15 above 100%"),
      ("deaths 1-4", "no deaths line covers age 1"),
      ("deaths 15-39", "no deaths line covers age 15"),
    )
    expect run_command("-", input: example_file_without([forgotten]).replace("x3", "x21"))
      == refused(message)
  })
}

test "a line that overlaps another, or a count with no oldest age, is refused by its number"
    with scenarios {
  with_tool(() => {
    expect run_command("-", input: example_file() + "returns 60-79 2% 2%")
      == refused("line 69: an earlier returns line already covers age 60")
    expect run_command("-", input: example_file_replacing("people 90-94", "people 90+ 1 1"))
      == refused("line 26: a count needs the band's oldest age too, as in 80-89")
  })
}

test "a reader that goes away ends the tool with 141" with scenarios {
  with_tool(() => {
    process = start_command("hamlet --futures 1")
    process.close_output()
    expect process.wait_for_exit(1m) == 141
  })
}
