// These tests run the real main on a simulated machine.
import server/scenarios { CommandResult, run_command, start_command, write_file }

const hamlet = """
  village Two Chimneys
  year 2027
  people 5 2 1
  people 63 1 1
  births 0+ 0%
  deaths 0+ 0% 0%
  departures 0+ 0% 0%
  returns 0+ 0% 0%
  """

fn with_tool(scene: fn()) {
  scenarios.run(main, autostart: false, files: [("hamlet", hamlet)], scene)
}

fn refused(message: Str) -> CommandResult {
  CommandResult { exit_code: 2, stderr: "village-futures: {message}\n" }
}

test "a village is read from a file or from standard input" with scenarios {
  with_tool(() => {
    expect run_command("hamlet") == CommandResult { stdout: "Two Chimneys has 5 people\n" }
    expect run_command("-", input: hamlet) == run_command("hamlet")
  })
}

test "a bad file is refused" with scenarios {
  with_tool(() => {
    write_file("binary", [u8(0xff)])
    expect run_command("x") == refused("\"x\": no such file or folder")
    expect run_command("binary") == refused("the file isn't UTF-8 text")
    expect run_command("-", input: "\npeople 9-5 1 1")
      == refused("line 2: the ages 9-5 run backwards")
  })
}

test "a ledger has one future's accounts" with scenarios {
  with_tool(() => {
    write_file(
      "lean",
      "{hamlet.replace("departures 0+ 0% 0%", "departures 6 50% 0%")}\nharvest 100% x2",
    )
    expect run_command("lean --ledger 1 --years 2").stdout == """
      Year  Births  Arrivals  Deaths  Departures  Population  Harvest
      2027                                                 5
      2028       0         0       0           0           5  bad
      2029       0         0       0           2           3  bad

      """
  })
}

test "a reader that goes away ends the tool with 141" with scenarios {
  with_tool(() => {
    process = start_command("hamlet")
    process.close_output()
    expect process.wait_for_exit(1m) == 141
  })
}
