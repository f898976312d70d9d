// heap-detective [--summaries] [TRACE]
import cli
import cores
import io
import system
import ./heap { HeapError }
import ./history { History }
import ./replay { Replay }
import ./report
import ./schema { NameError }
import ./trace { SyntaxError }

// Replays an allocation trace, and reports the types that keep growing and what holds them.
// Exits with 1 if it finds a steady leak, and with 2 if it can't finish.
data Options {
  trace: cli.FileOrDash?,  // the trace, or standard input if there's none
  summaries: Bool,         // print each collection's totals as it happens
}

Options is cli.Cli { trace as "TRACE", summaries as "-s --summaries" }

type BadLine { number: Int, message: Text }

const no_leak = 0
const leak_found = 1
const trouble = 2

fn run(options: Options) -> u8 {
  var replay = Replay.new(), history = History.new(), line_number = 0
  io.reader_or_stdin(options.trace?.path()).each_line(line => {
    line_number += 1
    collected = replay.run_line(line) catch mistake {
      message: Text = match mistake {
        SyntaxError(e) => e.message
        NameError(e) => e.message()
        HeapError(e) => e.message()
      }

      fail BadLine { number: line_number, message }
    }

    if collected is some(summary) {
      if options.summaries {
        io.write_stdout(report.summary_text(replay.schema, history.collections + 1, summary))
      }

      history.record(summary)
    }
  })

  findings = history.findings()
  io.write_stdout(report.findings_text(replay.schema, history, findings))
  if findings.any(finding => finding.trend.verdict == :steady) { leak_found } else { no_leak }
}

fn main() -> u8 {
  // Each collection takes its working lists afresh, and faulting those in by small pages is slow.
  cores.use_huge_pages()

  options = cli.read<Options>("heap-detective") catch e { return cli.report(e) }
  run(options) catch failure {
    message = match failure {
      BadLine(bad) => "line {bad.number}: {bad.message}"
      io.Error(e) => "{e}"
    }

    io.report(trouble, "heap-detective: {system.unquoted_line(message)}")
  }
}
