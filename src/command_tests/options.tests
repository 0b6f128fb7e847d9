// The command's options and their limits, apart from --round.
import server/scenarios { CommandResult, run_command, write_file }
import ../main { hamlet, refused, with_tool }
import ../samples { example_file }

test "standard input and a plain run give the same report, and another seed doesn't"
    with scenarios {
  with_tool(() => {
    risky = hamlet.replace("deaths 0+ 0% 0%", "deaths 0+ 20% 20%")
    write_file("risky", risky)
    usual = run_command("risky --futures 5 --years 6 --step 1")
    expect run_command("- --futures 5 --years 6 --step 1", input: risky) == usual
    expect run_command("risky --futures 5 --years 6 --step 1 --plain") == usual
    expect run_command("risky --futures 5 --years 6 --step 1 --seed 2").stdout.lines()[1..]
      != usual.stdout.lines()[1..]
  })
}

test "a number that's out of range is refused with the limits, and both limits are accepted"
    with scenarios {
  with_tool(() => {
    (option, most) = each(
      ("--years", 65_535),
      ("--step", 65_535),
      ("--futures", 4_294_967_295),
      ("--ledger", 4_294_967_295),
    )
    huge = "9".repeat(40)
    for number in ["0", "-1", "-{huge}", "{most + 1}", "{Int.max_value()}", huge] {
      expect run_command("hamlet {option} {number}")
        == refused("{option} must be 1 to {most} (see --help)")
    }

    // The file is only looked for once the options have been accepted.
    for number in [1, most] {
      expect run_command("x {option} {number}") == refused("\"x\": no such file or folder")
    }

    expect run_command("hamlet {option} 2.5")
      == refused("{option} has to be an integer (see --help)")
  })
}

test "a ledger has one future's accounts" with scenarios {
  with_tool(() => {
    write_file(
      "lean",
      "{hamlet.replace("departures 0+ 0% 0%", "departures 6 50% 0%")}\nharvest 100% x2",
    )
    expect run_command("lean --ledger 1 --years 2").stdout == """
      Year  Births  Arrivals  Deaths  Departures  Population  Harvest
      2027                                                 5
      2028       0         0       0           0           5  bad
      2029       0         0       0           2           3  bad

      """
  })
}

test "a ledger can be of a future beyond --futures" with scenarios {
  with_tool(() => {
    accounts = """
      Year  Births  Arrivals  Deaths  Departures  Population  Harvest
      2027                                               300
      2028       4         3       2           0         305
      2029       8         2       3           3         309
      2030       7         4       3           7         310  bad
      2031      10         1       2          12         307  bad
      2032       5         5       1           4         312
      2033       6         3       2           8         311

      """
    expect run_command("- --futures 3 --ledger 9 --years 6 --seed -7", input: example_file())
      == CommandResult { exit_code: 0, stdout: accounts }
  })
}
