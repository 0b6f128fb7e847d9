// The tests in command_tests/ share these helpers, to run the real main on a simulated machine.
import server/scenarios { CommandResult, start_command }

pub const hamlet = """
  village Two Chimneys
  year 2027
  people 0-4 0 0
  people 5 2 1
  people 6-62 0 0
  people 63 1 1
  births 0+ 0%
  deaths 0+ 0% 0%
  departures 0+ 0% 0%
  returns 0+ 0% 0%
  threshold workers 1 100% The fields lie fallow
  threshold population 5 0.1%
  """

pub fn with_tool(scene: fn()) {
  scenarios.run(main, autostart: false, files: [("hamlet", hamlet)], scene)
}

pub fn refused(message: Str) -> CommandResult {
  CommandResult { exit_code: 2, stderr: "village-futures: {message}\n" }
}

pub fn rows_with_people(chart: Str) -> List<Text> {
  chart.lines().filter(line => line.contains("█  ")).map(line => line.words().list().join(" "))
}

test "a reader that goes away ends the tool with 141" with scenarios {
  with_tool(() => {
    process = start_command("hamlet --futures 1")
    process.close_output()
    expect process.wait_for_exit(1m) == 141
  })
}
