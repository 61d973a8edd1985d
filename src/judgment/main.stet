// The command, which reads a case and prints its statement.
import cli
import io
import system
import time
import /judgment
import /src/report

// Recomputes a partly paid judgment after an appeal, from a case in JSON.
data Options {
  case: cli.FileOrDash,  // the case, or - for standard input
  as_of: time.Date,      // the day to work out what's due on, as in 2027-01-07
  workings: Bool,        // also show how each debt was paid
}

Options is cli.Cli { case as "CASE", as_of as "--as-of DATE" }

const refused: u8 = 1
const unreadable: u8 = 2
const output_lost: u8 = 3

fn statement_text(input: [u8], as_of: time.Date, has_workings: Bool) -> Text {
  case = judgment.read_case(input)
  statement = judgment.recompute(case, as_of)
  summary = report.summary(case, statement)
  if has_workings { summary + report.workings(statement) } else { summary }
}

fn report_error(exit_code: u8, message: Str) -> u8 {
  io.report(exit_code, "judgment: {system.unquoted_line(message)}")
}

fn main() -> u8 {
  options = cli.read<Options>("judgment") catch e { return cli.report(e) }
  input = io.reader_or_stdin(options.case.path()).read_all() catch e {
    return report_error(unreadable, "{e}")
  }

  text = statement_text(input, options.as_of, options.workings) catch e {
    return report_error(refused, "{e}")
  }

  io.with_stdout(add => add(text)) catch e {
    return report_error(output_lost, "the output is incomplete: {e}")
  }

  0
}
