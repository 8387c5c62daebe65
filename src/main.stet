// The command. Only this module reads or prints anything.
import cli
import io
import system
import ./millis
import ./parser
import ./report

// Runs the scenarios in FILE, or in standard input, and shows how their calls multiply.
data Options { file: cli.FileOrDash? }

Options is cli.Cli { file as "FILE" }

data Failure { exit_code: u8, message: Text }

const bad_plan: u8 = 1
const bad_usage: u8 = 2
const lost_output: u8 = 3

fn read_text(file: cli.FileOrDash?) -> Text {
  bytes = io.reader_or_stdin(file?.path()).read_all() catch e {
    fail Failure { exit_code: bad_usage, message: "{e}" }
  }

  bytes.into_text() else fail Failure { exit_code: bad_plan, message: "the input isn't UTF-8" }
}

fn run(options: Options) {
  text = read_text(options.file)
  plan = parser.parse(text.trim_prefix("\u{feff}")) catch e {
    source = options.file?.text() else "-"
    fail Failure { exit_code: bad_plan, message: "{source}:{e.line}:{e.column}: {e.message}" }
  }

  for index, scenario in plan.scenarios {
    output = report.evaluate(plan, scenario) catch millis.Overflow {} {
      fail Failure {
        exit_code: bad_plan,
        message: "scenario `{scenario.name}` takes more milliseconds than can be counted",
      }
    }

    print(if index == 0 { output } else { "\n" + output })
  }
}

fn print(text: Str) {
  io.with_stdout(add => add(text)) catch e {
    fail Failure { exit_code: lost_output, message: "the output is incomplete: {e}" }
  }
}

fn main() -> u8 {
  options = cli.read<Options>("retries") catch e { return cli.report(e) }
  run(options) catch failure {
    return io.report(failure.exit_code, "retries: {system.unquoted_line(failure.message)}")
  }

  0
}
