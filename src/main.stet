// heap-detective [TRACE]
import cli
import io
import system
import ./trace

// Checks the syntax of an allocation trace.
data Options {
  trace: cli.FileOrDash?,  // the trace, or standard input if there's none
}

Options is cli.Cli { trace as "TRACE" }

const bad_input = 2

fn report_error(exit_code: u8, message: Str) -> u8 {
  io.report(exit_code, "heap-detective: {system.unquoted_line(message)}")
}

fn main() -> u8 {
  options = cli.read<Options>("heap-detective") catch e { return cli.report(e) }
  var line_number = 0
  io.reader_or_stdin(options.trace?.path()).each_line(line => {
    line_number += 1
    _ = trace.parse(line)
  }) catch failure {
    return match failure {
      trace.SyntaxError(e) => report_error(bad_input, "line {line_number}: {e.message}")
      io.Error(e) => report_error(bad_input, "{e}")
    }
  }

  0
}
