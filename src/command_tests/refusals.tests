// Which files the command refuses, and which mistake it names.
import server/scenarios { CommandResult, run_command, write_file }
import ../main { refused, with_tool }
import ../samples { example_file, example_file_replacing, example_file_without }

test "a bad file is refused" with scenarios {
  with_tool(() => {
    write_file("binary", [u8(0xff)])
    expect run_command("x") == refused("\"x\": no such file or folder")
    expect run_command("binary") == refused("the file isn't UTF-8 text")
    expect run_command("-", input: "\npeople 9-5 1 1")
      == refused("line 2: the ages 9-5 run backwards")
  })
}

test "a line that overlaps another, or a count with no oldest age, is refused by its number"
    with scenarios {
  with_tool(() => {
    expect run_command("-", input: example_file() + "returns 60-79 2% 2%")
      == refused("line 69: an earlier returns line already covers age 60")
    expect run_command("-", input: example_file_replacing("people 90-94", "people 90+ 1 1"))
      == refused("line 26: a count needs the band's oldest age too, as in 80-89")
  })
}

test "ages for families are refused if they start late or end late" with scenarios {
  with_tool(() => {
    file = """
      village Test
      year 2027
      families 0-17
      people 0-39 20 20
      births 10-14 0%
      births 15-39 5%
      deaths 0+ 1% 1%
      departures 0+ 1% 1%
      returns 0+ 1% 1%
      """
    expect run_command("-", input: file.replace("0-17", "6-14"))
      == refused("line 3: the ages for families must start at 0")
    expect run_command("-", input: file)
      == refused("a child aged 15 could have a baby, so the ages for families must end before that")
  })
}

test "a file that gives babies to infants or the very old gets no report and no ledger"
    with scenarios {
  with_tool(() => {
    command = "- --futures 1 --years 1{each("", " --ledger 1")}"
    expect run_command(command, input: example_file_replacing("births 40-44", "births 40+ 1.5%"))
      == refused("line 39: a birth rate above 0% must be within ages 10-59")

    too_young = example_file_replacing("births 15-19", "births {each(0, 9)}-19 3%")
    expect run_command(command, input: too_young.replace("families 0-14", ""))
      == refused("line 35: a birth rate above 0% must be within ages 10-59")
  })
}

fn refused_for_skipping(kind: Str, age: Int) -> CommandResult {
  refused("no {kind} line covers age {age}; a line of zeros will do if there are none")
}

test "a file with a forgotten line gets no report and no ledger" with scenarios {
  with_tool(() => {
    command = "- --futures 1 --years 1{each("", " --ledger 1")}"
    expect run_command(command, input: example_file_without(["people 20-24"]))
      == refused_for_skipping("people", 20)
    expect run_command(command, input: example_file_without(["departures 15-24"]))
      == refused_for_skipping("departures", 15)
    expect run_command(command, input: example_file_without(["people 0-4", "people 40-44"]))
      == refused_for_skipping("people", 0)
    expect run_command(command, input: example_file_without(["returns 20-39"]))
      == refused_for_skipping("returns", 20)
  })
}

test "a skipped age of births is named before one of returns, whatever the file's order"
    with scenarios {
  with_tool(() => {
    file = """
      village Two Chimneys
      year 2027
      returns 0-4 1% 1%
      returns 10-60 1% 1%
      births 31-39 5%
      births 20-29 10%
      people 0-39 8 8
      deaths 0+ 1% 1%
      departures 0+ 1% 1%
      """
    expect run_command("- --futures 1", input: file) == refused_for_skipping("births", 30)
  })
}

test "any other mistake is named before a skipped age" with scenarios {
  with_tool(() => {
    expect run_command("-", input: example_file_without(["people 20-24", "deaths 95+"]))
      == refused("no deaths line covers age 95")
    expect run_command("-", input: example_file_without(["people 0-4", "year 2027"]))
      == refused("there's no year line, such as \"year 2027\"")
    expect run_command("-", input: example_file_without(["people 0-4"]).replace("x3", "x21"))
      == refused("a bad harvest would raise the chance of leaving at age 15 above 100%")
  })
}

test "of a missing death rate and a harvest that's too bad, the one at the younger age is named"
    with scenarios {
  with_tool(() => {
    (forgotten, message) = each(
      ("deaths 95+", "a bad harvest would raise the chance of leaving at age 15 above 100%"),
      ("deaths 1-4", "no deaths line covers age 1"),
      ("deaths 15-39", "no deaths line covers age 15"),
    )
    expect run_command("-", input: example_file_without([forgotten]).replace("x3", "x21"))
      == refused(message)
  })
}

test "a line of zeros covers its ages, and those who are away may skip some" with scenarios {
  with_tool(() => {
    file = """
      village Two Chimneys
      year 2027
      people 24 2 1
      people 0-23 0 0
      away 30 1 0
      away 40 0 1
      births 26 100%
      births 24 100%
      births 25 0%
      deaths 0+ 0% 0%
      departures 25 0% 100%
      returns 31-40 100% 100%
      """
    ledger = """
      Year  Births  Arrivals  Deaths  Departures  Population  Harvest
      2027                                                 3
      2028       2         1       0           0           6
      2029       0         1       0           1           6
      2030       2         0       0           0           8

      """
    expect run_command("- --ledger 1 --years 3", input: file)
      == CommandResult { exit_code: 0, stdout: ledger }
  })
}
