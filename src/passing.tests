// Pointers that take the credit for a leak for a while, in types' chains and then in holders'.
import random
import ./growth
import ./helpers/harness { scene, with_holders, with_rounds }
import ./helpers/nest { Layer, Nest }
import ./helpers/printed { chain_in, report_after, report_of }
import ./helpers/setups { add_order, add_session, one_session, server, service_log, two_tenants }
import ./helpers/visits { Visit }

fn surge_in(spares: [Int]) -> Surge? {
  runs = List.filled_by(spares.size, i => Run { start: i, end: i + 1, value: spares[i] })
  surge(runs, growth.last_stretch_start(spares.size), spares.size)
}

test "spares that are level or multiply all along are no surge, but more on top of those are" {
  pace = each(0, 1, 5)
  usual = List.filled_by(each(6, 24, 100), i => 1000 + pace * i)
  expect surge_in(usual) is none
  expect surge_in(usual + [2000]) == :ongoing
  expect surge_in(usual + List.filled(12, 1000) + [9000, 1000]) == :over
}

// Svc.log gains an Event at each of 24 collections, and `ending` comes just before the last.
fn log_report(ending: Str) -> Text {
  rounds = List.filled_by(24, i => "new {100 + i} Event 100, set 3 items[{i}] {100 + i}")
  report_of("{service_log}, {rounds.join(", gc,")}, {ending}, gc")
}

const log_chain: List<Text> = [
  "List.items[] growing",
  "Svc.log CONTAINER: the List here",
  "App.svc",
  "root app",
]

fn copy_of_log() -> Text {
  items = List.filled_by(24, i => "set 5 items[{i}] {100 + i}")
  "new 4 Request 16, root req 4, new 5 List 16, set 4 copy 5, {items.join(",")}"
}

test "a request's copy of a leaking list isn't blamed at the last collection" {
  expect chain_in(log_report(copy_of_log()), "Event") == log_chain
}

test "a stack root that's on a leaking list isn't blamed at the last collection" {
  expect chain_in(log_report("root stack[0] 3"), "Event") == log_chain
}

test "a stack root that's a leak's only holder is named" {
  rounds = List.filled_by(24, i => "new 1{i} Event 100, set 1 items[{i}] 1{i}, gc").join(",")
  always = report_of("type List items[], type Event, new 1 List 16, root stack[0] 1, {rounds}")
  emptied = each("set 2 log null", "new 6 List 16, set 2 log 6", "root app null")
  for report in [always, log_report("root stack[0] 3, {emptied}")] {
    expect chain_in(report, "Event")
      == ["List.items[] growing", "root stack[] CONTAINER: the List here"]
  }
}

test "a root on one of two lists that keep the same objects isn't blamed at the last collection" {
  setup = """
    type App index svc, type Svc log, type List items[], type Event, new 1 App 16, root app 1
    new 2 Svc 16, set 1 svc 2, new 3 List 16, set 2 log 3, new 4 List 16, set 1 index 4
    """

  report = report_after(setup, i => {
    "new 1{i} Event 100, set 3 items[{i}] 1{i}, set 4 items[{i}] 1{i},"
      + if i == 6 { "root stack {each(3, 4)}" } else { "" }
  })

  expect chain_in(report, "Event")
    == ["List.items[] growing", "App.index CONTAINER: the List here", "root app"]
}

test "a root that lifts lists out of their level at the end doesn't make them seem to multiply" {
  setup = "{server}, {add_session(2, 1)}, {add_session(2, 2)}, root server null,"
    + "new 3 List 32, set 3 items[0] 1, root servers 3"
  is_moved = each(false, true)
  ending = "root current 1, {if is_moved { "set 3 items[0] null" } else { "" }}"
  report = report_after(setup, i => {
    "new 4{i} Event 100, set 21 items[{i}] 4{i}, {if i == 6 { ending } else { "" }}"
  })

  chain = chain_in(report, "Event")
  expect chain[..4] == [
    "List.items[] growing",
    "Session.history CONTAINER: the List here",
    "List.items[]",
    "Server.sessions",
  ]
  expect chain[4..].join(" < ")
    == if is_moved { "root current" } else { "List.items[] < root servers" }
}

test "a root that lifts a map out of its level at the end doesn't make it seem to grow" {
  setup = "{two_tenants}, type Host tenants, new 12 Host 8, set 12 tenants 1, root app null,"
    + "new 13 Entry 32, set 13 value 12, new 14 Buckets 8, set 14 slots[0] 13,"
    + "new 15 HashMap 8, set 15 table 14, root hosts 15"
  is_moved = each(false, true)
  ending = ", root current 12, {if is_moved { "set 13 value null" } else { "" }}"
  report = report_after(setup, i => add_order(11, i) + if i == 6 { ending } else { "" })
  chain = chain_in(report, "Order")
  expect chain[..9] == [
    "Entry.value growing",
    "Buckets.slots[] growing",
    "HashMap.table CONTAINER: the Buckets here",
    "Tenant.orders",
    "Entry.value",
    "Buckets.slots[]",
    "HashMap.table",
    "App.tenants",
    "Host.tenants",
  ]
  expect chain[9..].join(" < ")
    == if is_moved {
      "root current"
    } else {
      "Entry.value < Buckets.slots[] < HashMap.table < root hosts"
    }
}

test "a root that now and then points at the leaking session doesn't hide its growth" {
  // The other session's events stay in the inner level while the leak's are credited to the root.
  setup = "{one_session}, new 5 Session 8, set 2 items[1] 5, new 6 List 8, set 5 history 6,"
    + "new 7 Event 8, set 6 items[0] 7, new 8 Event 8, set 6 items[1] 8"
  period = each(2, 3, 7)
  found = scene(setup, i => {
    current = if (99 + i) % period == 0 and i < 24 { "3" } else { "null" }
    "new 1{i} Event 8, set 4 items[{i}] 1{i}, root current {current}"
  })

  expect found.chain_of("Event")
    == "List.items[] < Session.history* < List.items[] < Server.sessions < root server"
}

test "a root that's on the leaking session only at the last collection doesn't hide its growth" {
  (ending, rest) = each(
    ("root current 3", "List.items[] < Server.sessions < root server"),
    ("root current 3, set 2 items[0] null", "root current"),
  )
  found = scene(one_session, i => {
    "new 1{i} Event 8, set 4 items[{i}] 1{i}, {if i == 24 { ending } else { "" }}"
  })

  expect found.chain_of("Event") == "List.items[] < Session.history* < {rest}"
}

test "a root that comes and goes doesn't get the outer list blamed, beside a much larger session" {
  events = List.filled_by(300, i => "new {1000 + i} Event 8, set 6 items[{i}] {1000 + i}").join(",")
  setup =
    "{one_session}, new 5 Session 8, set 2 items[1] 5, new 6 List 8, set 5 history 6, {events}"
  period = each(2, 3, 5, 7)
  until = each(5, 13, 24)
  found = scene(setup, i => {
    current = if (i < 3 or (99 + i) % period == 0) and i < until { "3" } else { "null" }
    "new 1{i} Event 8, set 4 items[{i}] 1{i}, root current {current}"
  })

  expect found.chain_of("Event")
    == "List.items[] < Session.history* < List.items[] < Server.sessions < root server"
}

test "a type isn't blamed on a passing object that happens to have its latest one" {
  setup = """
    type App other kept, type List items[], type A note, type B note, type Note
    new 1 App 8, root app 1, new 2 List 8, set 1 kept 2
    """

  found = scene(setup, i => {
    note = if i < 24 { "set 3{i} note 4{i}" } else { "new 3 A 8, set 1 other 3, set 3 note 4{i}" }
    "new 2{i} A 8, set 2 items[2{i}] 2{i}, new 3{i} B 8, set 2 items[3{i}] 3{i},"
      + "new 4{i} Note 8, {note}"
  })

  expect found.chain_of("Note") == "B.note < List.items[] < App.kept* < root app"
}

type FewLayers = List<Layer> where 1 <= it.size <= 3

test "no pointer that comes in the last twelfth changes a leak's chain" (
  layers: FewLayers,
  choice: u8,
  extra: u8,
  visit: Visit,
) {
  nest = Nest { layers, leaking: Int(choice) % layers.size }
  trace = visit.added_to(nest.trace(6 + extra % 45))
  expect chain_in(report_of(trace), "Event") == nest.chain()
}

// Shop.log leaks beside a larger App.pages. `on_stack` gives a root's target at each collection.
fn shop_chain(collections: Size, on_stack: fn(Int) -> Int?) -> Text {
  setup = """
    type App shop pages, type Shop log, type List items[], type Event, type Page
    new 1 App 16, root app 1, new 2 Shop 16, set 1 shop 2, new 3 List 16, set 2 log 3
    new 4 List 16, set 1 pages 4, new 5 Page 50000, set 4 items[0] 5
    """

  trace = with_rounds(setup, collections, i => {
    target = if on_stack(i) is some(id) { "{id}" } else { "null" }
    "new 1{i} Event 100, set 3 items[{i}] 1{i}, root stack {target}"
  })

  with_holders(trace).holder_chain("List.items[]")
}

test "a root that passes over a leaking list's owner doesn't send the chain to a level list" {
  expect shop_chain(100, i => if i == 95 { 2 } else { none }) == "Shop.log < App.shop < root app"
}

test "no root above a holder's leak changes its chain, whether it comes once or every so often" (
  seed: u64,
) {
  var rng = random.new(seed)
  count = 36 + rng.below(80)
  period = each(2 + rng.below(10), count)
  turn = each(1 + rng.below(count), count - rng.below(count / 12))
  target = 1 + rng.below(4)
  expect shop_chain(count, i => if i % period == turn % period { target } else { none })
    == "Shop.log < App.shop < root app"
}

type OuterLayers = List<Layer> where it.size <= 3

test "no pointer that comes in the last twelfth changes a leaking holder's chain" (
  outer: OuterLayers,
  extra: u8,
  visit: Visit,
) {
  nest = Nest { layers: outer + [Layer { kind: :list, holder: :own }], leaking: outer.size }
  found = with_holders(visit.added_to(nest.trace(6 + extra % 45)))
  expect found.holder_labels("List.items[]")
    == nest.chain()[1..].map(line => "{line.cut_text(" CONTAINER").0}")
}
