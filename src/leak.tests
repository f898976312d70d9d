import ./helpers/harness { Replayed, replayed, with_rounds }

// Gives each leak after 12 rounds on one line, with a + after each type that's growing.
fn leaks_after(setup: Str, round: fn(Int) -> Text) -> List<Text> {
  Replayed { schema, history } = replayed(with_rounds(setup, 12, round), library: [])
  find(schema, history, history.findings()).map(leak => {
    types = leak.portions.map(portion => {
      "{schema.types[portion.type_id].name}{if portion.is_growing { "+" } else { "" }}"
    })

    cause = if leak.leaking_owner is some(owner) { " as {schema.types[owner].name}" } else { "" }

    "{schema.fields[leak.holder].label} {types.join(" ")}{cause}"
  })
}

test "a holder leaks if just one of its types hasn't stopped, and only that one is growing" {
  jobs = List.filled_by(12, i => "new {i + 1} Job 100, root waiting[{i + 1}] {i + 1}").join(",")
  leaks = leaks_after("type Job log, type Log, {jobs}", i => {
    "root waiting[{i}] null, root done[{i}] {i}, new 2{i} Log 1, set {i} log 2{i}"
  })

  expect leaks == ["root done[] Job Log+"]
}

test "types go by size and then by name, and one with no bytes left is left out" {
  setup = "type b, type a, type Z, type Empty, type Gone, new 1 b 120, new 2 Z 120, new 3 Empty 0,"
    + "new 4 Gone 1, root all[1] 1, root all[2] 2, root all[3] 3, root all[4] 4"
  leaks = leaks_after(setup, i => {
    "new 1{i} a 10, root all[1{i}] 1{i}, {if i == 3 { "root all[4] null" } else { "" }}"
  })

  expect leaks == ["root all[] Z a+ b"]
}

test "the fields of a leaking type come last, however fast they are" {
  leaks = leaks_after("type Session b[] a[] c[], type Text", i => {
    "new {i} Session 1, root sessions[{i}] {i}, new 5{i} Text 50, set {i} b[0] 5{i},"
      + "new 2{i} Text 50, set {i} a[0] 2{i}, new 3{i} Text 60, set {i} c[0] 3{i},"
      + "new 4{i} Text 2, root texts[{i}] 4{i}"
  })

  expect leaks == [
    "root texts[] Text+",
    "root sessions[] Session+",
    "Session.c[] Text+ as Session",
    "Session.a[] Text+ as Session",
    "Session.b[] Text+ as Session",
  ]
}

test "a field of a type that grew, but isn't a steady leak, keeps its place" {
  leaks = leaks_after("type Session a[], type Text", i => {
    session = if i < 5 { "new {i} Session 1, root sessions[{i}] {i}" } else { "" }
    "{session}, new 1{i} Text 50, set 1 a[{i}] 1{i}, new 4{i} Text 2, root texts[{i}] 4{i}"
  })

  expect leaks == ["Session.a[] Text+", "root texts[] Text+"]
}

test "a holder that's emptied at the end isn't reported" {
  leaks = leaks_after("type Text", i => {
    "new {i} Text {if i < 12 { 9 + i } else { 0 }}, root buffer {i}"
  })

  expect leaks == []
}
