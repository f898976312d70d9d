// Runs a trace for a test. A trace's lines may be separated by commas as well as newlines.
import ../history { History }
import ../library { Library }
import ../replay { Replay }
import ../schema { Schema }
import ../summary { Summary }

// Returns a trace of `setup` and then rounds 1 to `count`, each of which ends in a collection. It
// has only newlines, so the command can read it too.
pub fn with_rounds(setup: Str, count: Size, round: fn(Int) -> Text) -> Text {
  "{setup},{List.filled_by(count, i => "{round(i + 1)}, gc").join(",")}".replace(",", "\n")
}

pub fn lines_of(trace: Str) -> List<Text> {
  trace.replace("\n", ",").split(',').map(line => "{line.trim()}")
}

// Runs more of a trace, and returns the summary of each collection in it.
pub fn summaries_of(edit replay: Replay, trace: Str) -> List<Summary> {
  var summaries = List<Summary>()
  for line in lines_of(trace) {
    if replay.run_line(line) is some(summary) { summaries.push(summary) }
  }

  summaries
}

pub data Replayed { schema: Schema, history: History }

// Holders are only worked out if there's a `library`, which may be empty.
pub fn replayed(trace: Str, library: [Text]? = none) -> Replayed {
  var replay = Replay.new(library.map(names => Library.new(names))), history = History.new()
  for summary in take summaries_of(edit replay, trace) { history.record(summary) }
  Replayed { schema: replay.schema, history }
}
