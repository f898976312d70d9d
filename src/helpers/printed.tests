// Prints a trace's report, and reads it back.
import ../report { findings_text }
import ./harness { Replayed, replayed, with_rounds }

pub fn report_of(trace: Str) -> Text {
  Replayed { schema, history } = replayed(trace)
  findings_text(schema, history, history.findings())
}

// Six rounds are the fewest that get a verdict.
pub fn report_after(setup: Str, round: fn(Int) -> Text) -> Text {
  report_of(with_rounds(setup, 6, round))
}

// The lines of a type's chain in a report, with no arrows or padding.
pub fn chain_in(report: Str, type_name: Str) -> List<Text> {
  (_, some(rest)) = report.cut_text("\n{type_name}: ") else return []
  rest.cut_text("\n\n").0.lines()[1..].map(line => line.words().list()[1..].join(" "))
}

// The field that each chain blames.
pub fn containers_in(report: Str) -> List<Str> {
  report.lines().filter(line => line.contains("CONTAINER")).map(line => line[5..].cut_text("  ").0)
}

// The number of lines in a report's longest chain.
pub fn longest_chain(report: Str) -> Int {
  report.split_text("\n\n").map(part => part.count("  <- ")).max() else 0
}
