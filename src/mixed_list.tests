import random
import ./helpers/printed { containers_in, longest_chain, report_of }

// App.next leads to a list that grows for 20 collections, and whose nodes' types are drawn at
// random. Each node has a Text if `has_items`.
fn mixed_list_report(types: Size, nodes: Size, has_items: Bool, seed: u64) -> Text {
  var rng = random.new(seed)
  var trace = "type App next, type Text, new 0 App 16, root app 0,"
  for number in 0..types { trace.add("type E{number} next item,") }
  for id in 1..=nodes {
    trace.add("new {id} E{rng.below(types)} 40, set {id - 1} next {id},")
    if has_items {
      trace.add("new {nodes + id} Text 8, set {id} item {nodes + id},")
    }

    if id % (nodes / 20) == 0 { trace.add("gc,") }
  }

  report_of(trace)
}

fn expect_short_chains(report: Str, most_lines: Int = 12) {
  expect Set.of(containers_in(report)) == Set.of(["App.next"])
  expect longest_chain(report) <= most_lines
  for part in report.split_text("\n\n") {
    fields =
      part.lines().filter(line => line.starts_with("  <- ")).map(line => line[5..].cut(' ').0)
    expect Set.of(fields).size == fields.size
  }
}

test "a linked list of forty types gets short chains" {
  expect_short_chains(mixed_list_report(40, 2000, false, 1))
}

test "a linked list of any number of types gets short chains, however seldom each follows another" (
  seed: u64,
  has_items: Bool,
) {
  var rng = random.new(seed)
  types = 9 + rng.below(each(10, 100))
  is_sparse = each(false, true)
  nodes = 20 * (types / 2 + rng.below(types)) + if is_sparse { 0 } else { 40 * types }

  // In a sparse list, a type's only node may be the 20th, with no shorter way that holds it.
  most_lines = if is_sparse { max(types / 2, 12) } else { 12 }
  expect_short_chains(mixed_list_report(types, nodes, has_items, seed), most_lines)
}
