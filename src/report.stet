// The text that the command prints.
import ./growth { Onset, Rate }
import ./history { Finding, History }
import ./leak { Leak }
import ./passing { Chains }
import ./schema { Schema, TypeId }
import ./summary { Summary }
import ./type_chain { Step }

// Lists each live type, in the order of declaration, with the fields that point at it, and then
// any holders by name.
pub fn summary_text(schema: Schema, collection: Int, summary: Summary) -> Text {
  var text = "Collection {collection}: {summary.live_bytes} live bytes\n"
  totals = summary.links()
  links = totals.keys().sorted_by(link => (Int(link.target), Int(link.field)))
  var current: TypeId? = none
  for link in links {
    if current != link.target {
      current = link.target
      text.add("  {schema.types[link.target].name}: {summary.bytes_by_type[Int(link.target)]}\n")
    }

    total = totals[link]
    objects = total.objects.with_noun("object", "objects")
    text.add("    <- {schema.fields[link.field].label}: {total.bytes} in {objects}\n")
  }

  holders = summary.holders.by_field
  for holder in holders.keys().sorted_by(field => schema.fields[field].label[..]) {
    bytes = holders[holder].bytes
    if bytes > 0 {
      text.add("  holder {schema.fields[holder].label}: {bytes}\n")
    }
  }

  text
}

// `holders` has those that leak, if they were asked for.
pub fn findings_text(
  schema: Schema,
  history: History,
  findings: [Finding],
  holders: [Leak]? = none,
) -> Text {
  proved require history.is_rooted(schema)
  proved require every finding in findings {
    history.is_live(finding.type_id) and finding.trend.verdict != :no_growth
  }

  // Each finding is printed once, and under STEADY LEAKS just if that's its verdict.
  claim if history.collections >= 6 {
    if Chains.new(schema, history, findings) returns chains {
      leaks = findings.filter(finding => finding.trend.verdict == :steady)
      others = findings.filter(finding => finding.trend.verdict != :steady)
      result.bytes
        == opening_text(history).bytes
          + ".\n".bytes
          + holders_text(schema, chains, holders).bytes
          + (if leaks.is_empty() { no_leaks_text(holders) } else { "\nSTEADY LEAKS\n" }).bytes
          + section_text(schema, history, chains, leaks).bytes
          + (if others.is_empty() { "" } else { "\nGREW, BUT NOT STEADILY\n" }).bytes
          + section_text(schema, history, chains, others).bytes
    }
  }

  var text = opening_text(history)
  if history.collections < growth.min_collections {
    return "{text}. It takes at least {growth.min_collections} to judge growth.\n"
  }

  chains = Chains.new(schema, history, findings)
  leaks = findings.filter(finding => finding.is_steady())
  others = findings.filter(finding => not finding.is_steady())
  text.add(".\n")
  text.add(holders_text(schema, chains, holders))
  text.add(if leaks.is_empty() { no_leaks_text(holders) } else { "\nSTEADY LEAKS\n" })
  text.add(section_text(schema, history, chains, leaks))
  if not others.is_empty() { text.add("\nGREW, BUT NOT STEADILY\n") }
  text.add(section_text(schema, history, chains, others))
  text
}

fn opening_text(history: History) -> Text {
  count = history.collections.with_noun("collection", "collections")
  if history.collections == 0 { return count }
  "{count}, ending with {history.latest.live_bytes.with_commas()} live bytes"
}

fn no_leaks_text(holders: [Leak]?) -> Str {
  claim result
    == if (holders?.size else 0) == 0 {
      "\nNo steady leaks.\n"
    } else {
      "\nNo type leaks steadily.\n"
    }

  has_leak = holders is some(leaks) and not leaks.is_empty()
  if has_leak { "\nNo type leaks steadily.\n" } else { "\nNo steady leaks.\n" }
}

fn holders_text(schema: Schema, chains: Chains, holders: [Leak]?) -> Text {
  // Each leak is printed once and in order, and there's nothing unless holders were asked for.
  claim result.is_empty() == (holders is none)
  claim if holders is some(all) and not all.is_empty() {
    result.bytes
      == "\nLEAKING HOLDERS\n".bytes + all.flat_map(each => leak_text(schema, chains, each).bytes)
  }

  leaks = holders else return ""
  if leaks.is_empty() { return "\nNo leaking holders.\n" }
  var text = "\nLEAKING HOLDERS\n"
  for each in leaks { text.add(leak_text(schema, chains, each)) }
  text
}

fn leak_text(schema: Schema, chains: Chains, leak: Leak) -> Text {
  Leak { holder, held, trend, portions, leaking_owner } = leak
  var text = "\n{schema.fields[holder].label}: {held.bytes.with_commas()} bytes, "
  text.add("{onset_text(trend.onset)} (score {trend.climb.score})")
  if leaking_owner is some(owner) { text.add(", as {schema.types[owner].name} leaks") }
  text.add("\n")
  for portion in portions {
    note = if portion.is_growing { ", growing" } else { "" }
    text.add("  {schema.types[portion.type_id].name}: {portion.bytes.with_commas()}{note}\n")
  }

  if held.all_bytes > held.bytes {
    text.add("  with the holders inside it: {held.all_bytes.with_commas()}\n")
  }

  for link in chains.of_holder(holder) { text.add("  <- {schema.fields[link.field].label}\n") }
  text
}

fn section_text(schema: Schema, history: History, chains: Chains, findings: [Finding]) -> Text {
  proved require every finding in findings {
    chains.knows(finding.type_id) and finding.trend.verdict != :no_growth
  }

  claim result.bytes
    == findings.flat_map(finding => finding_text(schema, history, chains, finding).bytes)

  var text = ""
  for finding in findings { text.add(finding_text(schema, history, chains, finding)) }
  text
}

fn finding_text(schema: Schema, history: History, chains: Chains, finding: Finding) -> Text {
  proved require chains.knows(finding.type_id) and finding.trend.verdict != :no_growth

  // It names its own type, and gives that type's chain.
  claim result.bytes.starts_with("\n{schema.types[finding.type_id].name}: ")
  claim result.bytes.ends_with(chain_text(schema, chains.of_type(finding)))

  climb = finding.trend.climb
  bytes = history.latest.bytes_by_type[Int(finding.type_id)]
  shape = match finding.trend.verdict {
    :steady => onset_text(finding.trend.onset)
    :leveled_off => "level since collection {history.collections - finding.trend.level_for}"
    :uneven => "its floor up by {climb.gain().with_commas()} in all"
    :no_growth => panic("a finding has grown")
  }

  name = schema.types[finding.type_id].name
  heading = "{name}: {bytes.with_commas()} bytes, {shape} (score {climb.score})"
  "\n{heading}\n{chain_text(schema, chains.of_type(finding))}"
}

fn chain_text(schema: Schema, steps: [Step]) -> Text {
  is_root_to_blame = not steps.any(step => step.holds_container)
  width = steps.map(step => schema.fields[step.edge.link.field].label.char_count()).max() else 0
  var text = ""
  for position, step in steps {
    field = schema.fields[step.edge.link.field]
    var notes = List<Text>()
    if step.is_growing { notes.push("growing") }
    if step.holds_container {
      notes.push("CONTAINER: the {schema.types[step.edge.link.target].name} here")
    } else if is_root_to_blame and position == steps.size - 1 {
      notes.push("CONTAINER: this root")
    }

    for rival in step.rivals { notes.push("see also {schema.fields[rival.field].label}") }
    line = "  <- {field.label.pad_end(width)}  {notes.join("; ")}"
    text.add("{line.trim_end()}\n")
  }

  text
}

fn onset_text(onset: Onset) -> Text {
  hedge = if onset.may_be_earlier { " or earlier" } else { "" }
  "gaining {rate_text(onset.rate)} a collection from collection {onset.start + 1}{hedge}"
}

fn rate_text(rate: Rate) -> Text {
  if rate.per_collection() < 10.0 {
    digits = rate.per_collection().to_fixed(2)
    return if digits == "0.00" { "under 0.01" } else { digits }
  }

  // A float can't hold all the digits of the largest.
  whole = rate.gain.mul_div(1, rate.collections, :half_up) else panic("a rate has collections")
  whole.with_commas()
}
