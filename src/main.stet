// The command. Only this module reads or prints anything.
import cli
import io
import system
import ./millis
import ./parser
import ./plan { Count, Plan, Scenario }
import ./report
import ./simulation

// Runs the scenarios in FILE, or in standard input, and shows how their calls multiply.
data Options {
  file: cli.FileOrDash?,
  scenario: Text?,  // run only this scenario
  summary: Bool,    // leave out the call tree
  depth: Count?,    // draw only N levels of the call tree
  // stop with an error if a scenario makes more than N calls
  max_calls: Count = simulation.default_max_calls,
}

Options is cli.Cli {
  file as "FILE", scenario as "-s --scenario NAME", depth as "-d --depth"
}

data Failure { exit_code: u8, message: Text }

const bad_plan: u8 = 1
const bad_usage: u8 = 2
const lost_output: u8 = 3

fn read_text(file: cli.FileOrDash?) -> Text {
  bytes = io.reader_or_stdin(file?.path()).read_all() catch e {
    fail Failure { exit_code: bad_usage, message: "{e}" }
  }

  bytes.into_text() else fail Failure { exit_code: bad_plan, message: "the input isn't UTF-8" }
}

fn run(options: Options) {
  text = read_text(options.file)
  plan = parser.parse(text) catch e {
    source = options.file?.text() else "-"
    fail Failure { exit_code: bad_plan, message: "{source}:{e.line}:{e.column}: {e.message}" }
  }

  settings = report.Settings {
    has_tree: not options.summary,
    max_depth: options.depth,
    max_calls: options.max_calls,
  }

  for index, scenario in chosen_scenarios(plan, options.scenario) {
    output = report.evaluate(plan, scenario, settings) catch e {
      problem = match e {
        millis.Overflow(_) => "takes more milliseconds than can be counted"
        simulation.TooManyCalls(excess) =>
          "makes more calls than the limit of {excess.limit.with_commas()}; --max-calls raises it"
      }

      fail Failure { exit_code: bad_plan, message: "scenario `{scenario.name}` {problem}" }
    }

    print(if index == 0 { output } else { "\n" + output })
  }
}

fn chosen_scenarios(plan: Plan, wanted: Text?) -> List<Scenario> {
  name = wanted else return plan.scenarios
  if plan.scenarios.first_where(scenario => scenario.name == name) is some(found) { return [found] }

  names = plan.scenarios.map(scenario => scenario.name).join(", ")
  fail Failure { exit_code: bad_usage, message: "there's no scenario `{name}`, only {names}" }
}

fn print(text: Str) {
  io.with_stdout(add => add(text)) catch e {
    fail Failure { exit_code: lost_output, message: "the output is incomplete: {e}" }
  }
}

fn main() -> u8 {
  options = cli.read<Options>("retries") catch e { return cli.report(e) }
  run(options) catch failure {
    return io.report(failure.exit_code, "retries: {system.unquoted_line(failure.message)}")
  }

  0
}
