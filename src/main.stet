// photo-order [--effort N] [FILE]
//
// Reads the committee's file, and prints the announcer's call sheet and each guest's release time.
import cli
import io
import system
import ./reader
import ./report
import ./search
import ./sheet

const program = "photo-order"

// Orders a wedding's group photos, and prints the call sheet and each guest's release time.
data Options {
  file: cli.File?,  // the guests, outfits and photos, which are otherwise read from standard input
  effort: search.Effort = search.usual_effort,  // how long to search for a better order
}

Options is cli.Cli { file as "FILE", effort as "--effort N" }

fn main() -> u8 {
  options = cli.read<Options>(program) catch e { return cli.report(e) }
  input = io.reader_or_stdin(options.file?.path()).read_all() catch e {
    return report_failure(2, "{e}")
  }

  wedding = reader.read(input) catch mistakes {
    for message in mistakes.messages { io.print_error("{program}: {message}") }
    return 1
  }

  for warning in wedding.warnings { io.print_error("{program}: {warning}") }

  // The wedding has all that's needed, so the file's bytes are freed before the search takes
  // memory.
  _ = take input
  order = search.best_order(wedding, options.effort)
  calls = sheet.build(wedding, order)
  io.with_stdout(add => report.write(wedding, calls, add)) catch e {
    return report_failure(3, "the output is incomplete: {e}")
  }

  0
}

// Left to itself, `io.report` would put quotes around the program's name, for its hyphen.
fn report_failure(exit_code: u8, message: LogLine) -> u8 {
  io.report(exit_code, "{system.unquoted_line(program)}: {message}")
}
