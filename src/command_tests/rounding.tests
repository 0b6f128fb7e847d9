// What --round changes, and what it leaves alone.
import server/scenarios { CommandResult, run_command }
import ../main { hamlet, with_tool }
import ../samples { example_file, example_file_without }

fn expect_rounded(file: Str, options: Str, unit: Int, lines: Str) {
  exact = run_command("- {options}", input: file).stdout
  (before, some(rest)) = exact.cut_text("8 futures in 10.\n") else panic("there's a table")
  (_, some(after)) = rest.cut_text("\n\nAn average") else panic("there's an average year")
  expect run_command("- {options} --round {unit}", input: file) == CommandResult {
    exit_code: 0,
    stdout: "{before}8 futures in 10.\n{lines}\n\nAn average{after}",
  }
}

test "--round rounds the table after the census year, and says so" with scenarios {
  with_tool(() => {
    (families, alone) = (example_file(), example_file_without(["families 0-14"]))
    expect_rounded(families, "--futures 50 --years 30 --step 30 --seed 156", 5, """
      After 2027, the figures are rounded to multiples of 5.

      Year  Population     Schoolchildren  Workers        Elders
            all ages       aged 6-14       aged 15-64     aged 65+
      2027  300            48              179            42
      2057  280 (245-305)  35 (25-45)      170 (150-195)  45 (40-55)
      """)
    expect_rounded(alone, "--futures 40 --years 20 --step 20 --seed 4826", 10, """
      After 2027, the figures are rounded to multiples of 10.

      Year  Population     Schoolchildren  Workers        Elders
            all ages       aged 6-14       aged 15-64     aged 65+
      2027  300            48              179            42
      2047  270 (260-290)  40 (30-50)      170 (160-180)  40 (40-50)
      """)
    expect_rounded(families, "--futures 20 --years 3 --step 2 --seed 36 --plain", 2, """
      After 2027, the figures are rounded to multiples of 2.

      Year  Population     Schoolchildren  Workers        Elders
            all ages       aged 6-14       aged 15-64     aged 65+
      2027  300            48              179            42
      2029  294 (284-304)  46 (44-48)      180 (172-184)  42 (40-44)
      2030  290 (282-300)  46 (42-48)      178 (172-184)  42 (40-46)
      """)
  })
}

test "a warning goes by the exact figures, and multiples need no brackets" with scenarios {
  with_tool(() => {
    file = """
      village Test
      year 2027
      people 0-9 0 0
      people 10 5 5
      people 11-29 0 0
      people 30 10 10
      people 31-89 0 0
      people 90 2 1
      births 20-29 0%
      deaths 0-89 0% 0%
      deaths 90+ 100% 100%
      departures 0+ 0% 0%
      returns 0+ 0% 0%
      threshold population 32 50% The shop closes
      """
    expect_rounded(file, "--futures 10 --years 6 --step 3", 10, """
      After 2027, the figures are rounded to multiples of 10.

      Year  Population  Schoolchildren  Workers     Elders
            all ages    aged 6-14       aged 15-64  aged 65+
      2027  33          10              20          3
      2030  30          10              20          0
      2033  30          0               30          0
      """)
  })
}

test "a certain figure between two multiples is kept inside its brackets" with scenarios {
  with_tool(() => {
    expect_rounded(hamlet, "--futures 3 --years 5", 1000, """
      After 2027, the figures are rounded to multiples of 1000.

      Year  Population  Schoolchildren  Workers     Elders
            all ages    aged 6-14       aged 15-64  aged 65+
      2027  5           0               2           0
      2032  0 (0-1000)  0 (0-1000)      0           0 (0-1000)
      """)
  })
}

test "--round 1 changes nothing, and a ledger ignores --round" with scenarios {
  with_tool(() => {
    (command, unit) = each(("- --futures 20 --years 5", 1), ("- --ledger 7 --years 4", 10))
    exact = run_command(command, input: example_file())
    expect exact.exit_code == 0
    expect run_command("{command} --round {unit}", input: example_file()) == exact
  })
}

test "--round only takes a whole number from 1 to 1,000" with scenarios {
  with_tool(() => {
    for unit in ["0", "1001", "-5", "2.5", "five", "", "0 --ledger 1"] {
      outcome = run_command("hamlet --round {unit}")
      expect outcome.exit_code == 2 and outcome.stdout == "" and outcome.stderr.contains("--round")
    }

    expect run_command("--help").stdout.contains("--round N")
  })
}
