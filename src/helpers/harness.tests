// Runs a trace for a test. A trace's lines may be separated by commas as well as newlines.
import ../history { History }
import ../library { Library }
import ../passing { Chains }
import ../replay { Replay }
import ../schema { FieldId, Schema }
import ../summary { Summary }

// Returns a trace of `setup` and then rounds 1 to `count`, each of which ends in a collection. It
// has only newlines, so the command can read it too.
pub fn with_rounds(setup: Str, count: Size, round: fn(Int) -> Text) -> Text {
  "{setup},{List.filled_by(count, i => "{round(i + 1)}, gc").join(",")}".replace(",", "\n")
}

pub fn lines_of(trace: Str) -> List<Text> {
  trace.replace("\n", ",").split(',').map(line => "{line.trim()}")
}

// Runs more of a trace, and returns the summary of each collection in it.
pub fn summaries_of(edit replay: Replay, trace: Str) -> List<Summary> {
  var summaries = List<Summary>()
  for line in lines_of(trace) {
    if replay.run_line(line) is some(summary) { summaries.push(summary) }
  }

  summaries
}

pub data Replayed { schema: Schema, history: History }

// Holders are only worked out if there's a `library`, which may be empty.
pub fn replayed(trace: Str, library: [Text]? = none) -> Replayed {
  var replay = Replay.new(library.map(names => Library.new(names))), history = History.new()
  for summary in take summaries_of(edit replay, trace) { history.record(summary) }
  Replayed { schema: replay.schema, history }
}

// Runs `setup` and 24 rounds, which make a last twelfth of two collections.
pub fn scene(setup: Str, round: fn(Int) -> Text) -> Replayed {
  replayed(with_rounds(setup, 24, round))
}

// Gives a leaking type's chain on one line, with a * after the container and any rivals in ( ).
pub fn Replayed.chain_of(self, type_name: Str) -> Text {
  type_id = @schema.find_type(type_name)
  finding = @history.findings().first_where(each => each.type_id == type_id) else return "no growth"
  chain = Chains.new(@schema, @history, [finding]).of_type(finding)
  var labels = List<Text>()
  container = chain.find_where(step => step.holds_container) else chain.size - 1
  for position, step in chain {
    var label = copy @schema.fields[step.edge.link.field].label
    if position == container { label.add("*") }
    for rival in step.rivals { label.add(" ({@schema.fields[rival.field].label})") }
    labels.push(label)
  }

  labels.join(" < ")
}

// With holders on, and no library types.
pub fn with_holders(trace: Str) -> Replayed { replayed(trace, library: []) }

pub fn Replayed.holder_labels(self, holder: Str) -> List<Text> {
  number = @schema.fields.find_where(field => field.label == holder) else panic("no such field")
  Chains.new(@schema, @history, [])
    .of_holder(FieldId(number))
    .map(link => @schema.fields[link.field].label)
}

pub fn Replayed.holder_chain(self, holder: Str) -> Text { @holder_labels(holder).join(" < ") }
