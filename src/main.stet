// village-futures FILE
//
// Reads a village's census and rates, and prints what its futures are likely to hold.
import cli
import io
import system
import ./ledger
import ./outlook
import ./plan { Futures, Plan, Years, futures_limits, years_limits }
import ./report
import ./tally { Rounding }
import ./village
import ./village_file

// Projects a village's census through thousands of random futures.
data Options {
  file: cli.FileOrDash,  // the village's census, rates and thresholds
  years: Years = 30,  // how many years to look ahead
  futures: Futures = 10_000,  // how many futures to follow
  step: Years = 5,  // how many years apart the rows of likely ranges are
  round: Rounding = 1,  // round the table of likely ranges to multiples of N
  seed: Int = 1,  // another seed gives other futures
  ledger: Futures?,  // print only the yearly accounts of future N, counting from 1
  plain: Bool,  // follow one future at a time, which is slower and gives the same answers
}

Options is cli.Cli { file as "FILE" }

spec fn Options.asks_for(self, plan: Plan) -> Bool {
  plan.futures == @futures
    and plan.years == @years
    and plan.step == @step
    and plan.seed == @seed
    and plan.is_plain == @plain
}

// The ways that a run can fail. Each one holds the message for the user.
type Failure = outgrown | bad_input(Text) | write_failed(Text)

fn read_village(file: cli.FileOrDash) -> village.Village {
  claim if succeeds { last village_file.parse returned parsed and parsed == result }
  claim if succeeds { result.has_plausible_births() }

  bytes = io.reader_or_stdin(file.path()).read_all() catch e { fail Failure.bad_input("{e}") }
  text = bytes.utf8() else fail Failure.bad_input("the file isn't UTF-8 text")
  village_file.parse(text) catch mistake { fail Failure.bad_input("{mistake}") }
}

fn project(place: village.Village, options: Options) -> Text {
  // A report is only ever of this village's own projection, as the options ask for it.
  claim before report.for_assembly(shown, plan, summary, unit) {
    shown == place
      and options.asks_for(plan)
      and unit == options.round
      and any outlook.project(projected, planned) returned made {
        projected == place and planned == plan and identical(made, summary)
      }
  }

  claim if succeeds and options.ledger is none {
    last report.for_assembly returned text and text == result
  }

  // A ledger is only ever of the future whose number was given.
  claim before ledger.text(shown, accounts) {
    shown == place and any outlook.single_future(followed, plan, number) returned made {
      followed == place and options.asks_for(plan) and options.ledger == number and made == accounts
    }
  }

  claim if succeeds and options.ledger is not none {
    last ledger.text returned text and text == result
  }

  // It only fails if a future outgrew the limit.
  claim if fails { outlook.project failed _ or outlook.single_future failed _ }

  plan = Plan {
    futures: options.futures,
    years: options.years,
    step: options.step,
    seed: options.seed,
    is_plain: options.plain,
  }

  if options.ledger is some(number) {
    return ledger.text(place, outlook.single_future(place, plan, number))
  }

  report.for_assembly(place, plan, outlook.project(place, plan), options.round)
}

fn run(options: Options) {
  claim before project(projected, asked) {
    asked == options and last read_village(options.file) returned parsed and parsed == projected
  }

  claim before project(projected, _) { projected.has_plausible_births() }

  claim if succeeds {
    any project returned text { io.printed() == text }
  }

  place = read_village(options.file)
  output = project(place, options) catch _outgrown { fail Failure.outgrown }
  io.with_stdout(printer => printer(output)) catch e {
    fail Failure.write_failed("the output is incomplete: {e.text()}")
  }
}

// Prints the message on standard error, with any control characters escaped, and returns the code.
fn report_error(exit_code: u8, message: Str) -> u8 {
  io.report(exit_code, "village-futures: {system.unquoted_line(message)}")
}

// Rewords the refusal of a number that's out of range, so that it gives both of the option's
// limits. Left to itself, cli would say that --years 65536 "must be from 0 to 65535", though 0 is
// refused too.
fn with_true_limits(take error: cli.Error) -> cli.Error {
  if error.reason is not :invalid { return error }
  (least, most) = match "{error.name}" {
    "--years" | "--step" => years_limits
    "--futures" | "--ledger" => futures_limits
    else => return error
  }

  cli.invalid("village-futures", "{error.name} must be {least} to {most}")
}

fn main() -> u8 {
  options = cli.read<Options>("village-futures") catch e { return cli.report(with_true_limits(e)) }
  run(options) catch failure {
    return match failure {
      :outgrown => report_error(
        1,
        "a future grew past {village.max_people.with_commas()} people, so check the birth rates or look fewer years ahead",
      )
      :bad_input(message) => report_error(2, message)
      :write_failed(message) => report_error(3, message)
    }
  }

  0
}
