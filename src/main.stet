// heap-detective [--summaries] [TRACE]
import cli
import io
import system
import ./heap { HeapError }
import ./replay { Replay }
import ./report
import ./schema { NameError }
import ./trace { SyntaxError }

// Replays an allocation trace on a simulated heap.
data Options {
  trace: cli.FileOrDash?,  // the trace, or standard input if there's none
  summaries: Bool,         // print each collection's totals as it happens
}

Options is cli.Cli { trace as "TRACE", summaries as "-s --summaries" }

type BadLine { number: Int, message: Text }

const trouble = 2

fn run(options: Options) -> u8 {
  var replay = Replay.new(), line_number = 0, collections = 0
  io.reader_or_stdin(options.trace?.path()).each_line(line => {
    line_number += 1
    collected = replay.run_line(line) catch mistake {
      message: Text = match mistake {
        SyntaxError(e) => e.message
        NameError(e) => e.message()
        HeapError(e) => e.message()
      }

      fail BadLine { number: line_number, message }
    }

    if collected is some(summary) {
      collections += 1
      if options.summaries {
        io.write_stdout(report.summary_text(replay.schema, collections, summary))
      }
    }
  })

  0
}

fn main() -> u8 {
  options = cli.read<Options>("heap-detective") catch e { return cli.report(e) }
  run(options) catch failure {
    message = match failure {
      BadLine(bad) => "line {bad.number}: {bad.message}"
      io.Error(e) => "{e}"
    }

    io.report(trouble, "heap-detective: {system.unquoted_line(message)}")
  }
}
