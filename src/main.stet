// heap-detective [--summaries] [--holders] [--library NAME]... [--until N] [TRACE]
import cli
import cores
import io
import system
import ./growth
import ./heap { HeapError }
import ./history { History, history_stays_rooted, totals_of }
import ./leak { Leak }
import ./ledger { series_of }
import ./library { Library }
import ./replay { Replay }
import ./report
import ./schema { FieldId, NameError, TypeId }
import ./trace { SyntaxError }

// Replays an allocation trace, and reports the types that keep growing and what holds them.
// Exits with 1 if it finds a steady leak or a leaking holder, and with 2 if it can't finish.
data Options {
  trace: cli.FileOrDash?,  // the trace, or standard input if there's none
  summaries: Bool,         // print each collection's totals as it happens
  holders: Bool,           // judge growth by the field or root that holds it, too
  library: List<Text>,     // a type in a collection class, or NAME* for several; implies --holders
  until: PositiveDigits?,  // judge the trace as if it had ended with its Nth gc line
}

// It's kept as digits, since it may be too large for any integer type.
type PositiveDigits = Text
  where it.bytes.all(c => c.is_digit()) and it.bytes.any(c => c != '0'),
    "has to be a whole number, 1 or more"

// No trace gets as far as a number that's too large for a Size, so that's as good as none.
fn Options.last_collection(self) -> Size? { Size.of(try (try @until).to_u64()) }

Options is cli.Cli {
  trace as "TRACE", summaries as "-s --summaries", library as "--library NAME", until as "--until N"
}

type BadLine { number: Int, message: Text }
type UnknownLibrary { names: List<Text> }

const no_leak = 0
const leak_found = 1
const trouble = 2

// Whether every collection was recorded, once and in order, and the last one's graph as it was.
spec fn is_in_step(history: History, replay: Replay) -> Bool {
  history.totals == replay.totals
    and identical(history.ledger.rows, replay.holdings)
    and if replay.latest is some(graph) {
      identical(history.latest, graph)
    } else {
      history.collections == 0
    }
}

fn run(options: Options) -> u8 {
  // There's no report once a line has been refused, and no success without a report.
  claim before conclude(_, _) { Replay.run_line never failed and conclude never called }
  claim if succeeds { last conclude returned code and result == code }

  // The report goes by every collection up to `--until`'s, and by no later one.
  claim before conclude(ended, judged) {
    judged.collections == min(ended.collections, options.last_collection() else ended.collections)
  }

  wants_holders = options.holders or not options.library.is_empty()
  var replay = Replay.new(
    if wants_holders { Library.new(options.library) } else { none },
    options.last_collection(),
  )
  var history = History.new(), line_number = 0
  io.reader_or_stdin(options.trace?.path()).each_line(line => {
    invariant is_in_step(history, replay) and history.is_rooted(replay.schema)
    invariant replay.until == options.last_collection()

    line_number += 1
    follow(edit replay, edit history, line, line_number, options.summaries)
  })

  // A trace that ended at `--until`'s collection would have just the types that it has totals for.
  types = replay.schema.types
  type_count = if replay.has_reached_until() {
    history.latest.bytes_by_type.size
  } else {
    types.size
  }

  unknown = library.unmatched(options.library, types[..type_count])
  if not unknown.is_empty() { fail UnknownLibrary { names: unknown } }
  conclude(replay, history)
}

// Runs a line, and records its summary if it has one.
fn follow(
  edit replay: Replay,
  edit history: History,
  line: [u8],
  line_number: Int,
  is_printed: Bool,
) {
  proved require is_in_step(history, replay) and history.is_rooted(replay.schema)
  claim if succeeds {
    is_in_step(history, replay) and history.is_rooted(replay.schema)
  }

  claim replay.until == old replay.until

  collected = replay.run_line(line) catch mistake {
    message: Text = match mistake {
      SyntaxError(e) => e.message
      NameError(e) => e.message()
      HeapError(e) => e.message()
    }

    fail BadLine { number: line_number, message }
  }

  proof history_stays_rooted(history, old replay.schema, replay.schema)
  summary = collected else return
  if is_printed {
    io.write_stdout(report.summary_text(replay.schema, history.collections + 1, summary))
  }

  history.record(summary)
}

// Prints the report, and returns the exit code.
fn conclude(replay: Replay, history: History) -> u8 {
  proved require is_in_step(history, replay)
  proved require history.is_rooted(replay.schema)

  // What's printed is the report of the history's findings and of any leaking holders, and the exit
  // code agrees with it.
  claim if succeeds {
    leaks = leak.find(replay.schema, history, history.findings())
    holders: [Leak]? = if replay.library is none { none } else { leaks }
    io.printed() == report.findings_text(replay.schema, history, history.findings(), holders).bytes
  }

  claim if succeeds {
    has_steady_type = history.findings().any(finding => finding.trend.verdict == :steady)
    has_leaking_holder = leak.find(replay.schema, history, history.findings()).size > 0
    result == if has_steady_type or has_leaking_holder { 1 } else { 0 }
  }

  // So an even leak always raises the alarm, and types that have stopped growing never do.
  claim every type_id: TypeId {
    if succeeds and growth.is_even_leak(totals_of(replay.totals, type_id)) { result == 1 }
  }

  claim if succeeds
      and every type_id: TypeId { growth.has_stopped(totals_of(replay.totals, type_id)) } {
    result == 0
  }

  // The same goes for an even leak in a holder, unless all of its types have stopped.
  claim every holder, held in history.latest.holders.by_field {
    if succeeds
        and growth.is_even_leak(series_of(replay.holdings, holder))
        and leak.has_changing_type(held, replay.totals) {
      result == 1
    }
  }

  findings = history.findings()
  leaks = leak.find(replay.schema, history, findings)
  holders: [Leak]? = if replay.library is none { none } else { leaks }
  io.write_stdout(report.findings_text(replay.schema, history, findings, holders))
  if findings.any(finding => finding.is_steady()) or not leaks.is_empty() {
    leak_found
  } else {
    no_leak
  }
}

fn main() -> u8 {
  // The exit code is the report's, or else 2.
  claim if not cli.read<Options> failed _ {
    (last run returned code and result == code) or (run failed _ and result == 2)
  }

  // Each collection takes its working lists afresh, and faulting those in by small pages is slow.
  cores.use_huge_pages()

  options = cli.read<Options>("heap-detective") catch e { return cli.report(e) }
  run(options) catch failure {
    message = match failure {
      BadLine(bad) => "line {bad.number}: {bad.message}"
      UnknownLibrary(unknown) =>
        "no declared type matches {unknown.names.map(name => "--library {name}").join(" or ")}"
      io.Error(e) => "{e}"
    }

    io.report(trouble, "heap-detective: {system.unquoted_line(message)}")
  }
}
