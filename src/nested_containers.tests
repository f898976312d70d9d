// Which of several containers that sit inside one another is named, and how its chain is marked.
import ./helpers/nest { Kind, Layer, Nest }
import ./helpers/printed { chain_in, report_after, report_of }
import ./helpers/setups { add_order, add_session, server, two_tenants }

test "a list that grows inside a list" {
  setup = "{server}, new 3 Session 40, set 2 items[0] 3, new 4 List 32, set 3 history 4"
  expect report_after(setup, i => "new 1{i} Event 100, set 4 items[{i}] 1{i}") == """
    6 collections, ending with 720 live bytes.

    STEADY LEAKS

    Event: 600 bytes, gaining 100 a collection from collection 1 (score 100)
      <- List.items[]     growing
      <- Session.history  CONTAINER: the List here
      <- List.items[]
      <- Server.sessions
      <- root server

    """
}

test "a list that gains ever more lists" {
  expect report_after(server, i => add_session(2, i)) == """
    6 collections, ending with 1,080 live bytes.

    STEADY LEAKS

    Event: 600 bytes, gaining 100 a collection from collection 1 (score 100)
      <- List.items[]     growing
      <- Session.history  growing
      <- List.items[]     growing
      <- Server.sessions  CONTAINER: the List here
      <- root server

    Session: 240 bytes, gaining 40 a collection from collection 1 (score 100)
      <- List.items[]     growing
      <- Server.sessions  CONTAINER: the List here
      <- root server

    List: 224 bytes, gaining 32 a collection from collection 1 (score 100)
      <- Session.history  growing
      <- List.items[]     growing
      <- Server.sessions  CONTAINER: the List here
      <- root server

    """
}

test "a map that grows inside a map" {
  expect report_after(two_tenants, i => add_order(11, i)) == """
    6 collections, ending with 1,984 live bytes.

    STEADY LEAKS

    Order: 720 bytes, gaining 120 a collection from collection 1 (score 100)
      <- Entry.value      growing
      <- Buckets.slots[]  growing
      <- HashMap.table    CONTAINER: the Buckets here
      <- Tenant.orders
      <- Entry.value
      <- Buckets.slots[]
      <- HashMap.table
      <- App.tenants
      <- root app

    Entry: 256 bytes, gaining 32 a collection from collection 1 (score 100)
      <- Buckets.slots[]  growing
      <- HashMap.table    CONTAINER: the Buckets here
      <- Tenant.orders
      <- Entry.value
      <- Buckets.slots[]
      <- HashMap.table
      <- App.tenants
      <- root app

    """
}

test "a list that grows directly inside a list" {
  setup = """
    type Sheet rows, type List items[], type Cell
    new 1 Sheet 16, root sheet 1, new 2 List 32, set 1 rows 2
    new 3 List 32, set 2 items[0] 3, new 4 List 32, set 2 items[1] 4
    """

  expect report_after(setup, i => "new 1{i} Cell 50, set 3 items[{i}] 1{i}") == """
    6 collections, ending with 412 live bytes.

    STEADY LEAKS

    Cell: 300 bytes, gaining 50 a collection from collection 1 (score 100)
      <- List.items[]  growing
      <- List.items[]  CONTAINER: the List here
      <- Sheet.rows
      <- root sheet

    """
}

test "the middle one of three lists grows" {
  setup = """
    type App tenants, type Tenant sessions, type Session history, type List items[], type Event
    new 1 App 16, root app 1, new 2 List 32, set 1 tenants 2
    new 3 Tenant 24, set 2 items[0] 3, new 4 List 32, set 3 sessions 4
    """

  expect report_after(setup, i => add_session(4, i)) == """
    6 collections, ending with 1,136 live bytes.

    STEADY LEAKS

    Event: 600 bytes, gaining 100 a collection from collection 1 (score 100)
      <- List.items[]     growing
      <- Session.history  growing
      <- List.items[]     growing
      <- Tenant.sessions  CONTAINER: the List here
      <- List.items[]
      <- App.tenants
      <- root app

    Session: 240 bytes, gaining 40 a collection from collection 1 (score 100)
      <- List.items[]     growing
      <- Tenant.sessions  CONTAINER: the List here
      <- List.items[]
      <- App.tenants
      <- root app

    List: 256 bytes, gaining 32 a collection from collection 1 (score 100)
      <- Session.history  growing
      <- List.items[]     growing
      <- Tenant.sessions  CONTAINER: the List here
      <- List.items[]
      <- App.tenants
      <- root app

    """
}

type Layers = List<Layer> where 1 <= it.size <= 9

test "the container that leaks is named, with each field on the way, however containers nest" (
  layers: Layers,
  choice: u8,
) {
  nest = Nest { layers, leaking: Int(choice) % layers.size }
  expect chain_in(report_of(nest.trace()), "Event") == nest.chain()
}

test "any of nine containers that sit directly in one another can be the one" {
  layer = Layer { kind: each(Kind.all), holder: each(:direct, :boxed), before: 1 }
  nest = Nest { layers: List.filled(9, layer), leaking: each(0..9) }
  expect chain_in(report_of(nest.trace()), "Event") == nest.chain()
}

test "containers with holders of their own can nest to any depth" {
  layer = Layer { kind: each(Kind.all), holder: :own, before: 1 }
  nest = Nest { layers: List.filled(40, layer), leaking: each(0, 20, 39) }
  expect chain_in(report_of(nest.trace()), "Event") == nest.chain()
}

test "an outer map isn't marked as growing because the map beside it grows" {
  setup = "{two_tenants}, type User, new 12 HashMap 48, root users 12,"
    + "new 13 Buckets 256, set 12 table 13"
  report = report_after(setup, i => {
    "{add_order(11, i)}, new 30{i} User 8, new 40{i} Entry 32, set 40{i} value 30{i},"
      + "set 13 slots[{i}] 40{i}"
  })

  expect chain_in(report, "Order")
    == chain_in(report_after(two_tenants, i => add_order(11, i)), "Order")
}

test "when a list grows and so does the one that it's in, the inner one is named" {
  report = report_after(
    "{server}, {add_session(2, 0)}",
    i => "{add_session(2, i)}, new 4{i} Event 100, set 20 items[{i}] 4{i}",
  )

  expect chain_in(report, "Event") == [
    "List.items[] growing",
    "Session.history growing; CONTAINER: the List here",
    "List.items[] growing",
    "Server.sessions",
    "root server",
  ]
  expect chain_in(report, "Session")
    == ["List.items[] growing", "Server.sessions CONTAINER: the List here", "root server"]
}

test "a list that grows doesn't get its neighbors named for what they hold" {
  report = report_after(
    "{server}, type Note, {add_session(2, 0)}, new 5 Session 40, set 2 items[9] 5,"
      + "new 6 List 32, set 5 history 6",
    i => "{add_session(2, i)}, new 4{i} Note 100, set 6 items[{i}] 4{i}",
  )

  expect chain_in(report, "Event")[3] == "Server.sessions CONTAINER: the List here"
  expect chain_in(report, "Note")[1] == "Session.history growing; CONTAINER: the List here"
}

test "of any two containers that grow, one inside the other, the inner one is named" (
  layers: Layers,
  choice: u8,
  outer: u8,
) {
  leaking = Int(choice) % layers.size
  nest = Nest { layers, leaking, also_growing: Int(outer) % (leaking + 1) }
  found = chain_in(report_of(nest.trace()), "Event")
  container = nest.chain().find_where(line => line.contains("CONTAINER")) else panic("it has one")
  expect found[..=container].map(line => line.replace("growing; ", ""))
    == nest.chain()[..=container]
}

test "an array of roots that grows is named only if nothing in it grows" {
  types = "type List items[], type Event, new 1 List 8, root lists[0] 1"
  add_list = "new 1# List 8, root lists[#] 1#, new 2# Event 8, set 1# items[0] 2#"
  outer = report_after(types, i => add_list.replace("#", "{i}"))
  expect chain_in(outer, "Event")
    == ["List.items[] growing", "root lists[] growing; CONTAINER: this root"]

  both =
    report_after(types, i => "{add_list}, new 3# Event 8, set 1 items[#] 3#".replace("#", "{i}"))
  expect chain_in(both, "Event")
    == ["List.items[] growing", "root lists[] growing; CONTAINER: the List here"]
}

test "a leak that nearly fills the heap can be deep in maps" {
  nest = Nest { layers: List.filled(300, Layer { kind: :map, holder: :own }), leaking: 299 }
  huge = nest.trace().replace("Event 16", "Event {1 << 51}")
  expect chain_in(report_of(huge), "Event") == nest.chain()
}

test "lists that all grow are named, though the list that they're in grows too" {
  setup = """
    type App sessions, type List items[], type Session history, type Event
    new 1 App 16, root app 1, new 2 List 32, set 1 sessions 2
    """

  report = report_after(setup, i => {
    events = List.filled_by(i, j => "new 3{i}{j} Event 100, set 2{j + 1} items[{i}] 3{i}{j}")
    "new 1{i} Session 40, set 2 items[{i}] 1{i}, new 2{i} List 32, set 1{i} history 2{i},"
      + events.join(",")
  })

  expect report == """
    6 collections, ending with 2,580 live bytes.

    STEADY LEAKS

    Event: 2,100 bytes, gaining 400 a collection from collection 1 (score 100)
      <- List.items[]     growing
      <- Session.history  growing; CONTAINER: the List here
      <- List.items[]     growing
      <- App.sessions
      <- root app

    Session: 240 bytes, gaining 40 a collection from collection 1 (score 100)
      <- List.items[]  growing
      <- App.sessions  CONTAINER: the List here
      <- root app

    List: 224 bytes, gaining 32 a collection from collection 1 (score 100)
      <- Session.history  growing
      <- List.items[]     growing
      <- App.sessions     CONTAINER: the List here
      <- root app

    """
}

test "ever longer new lists look the same as lists that grow, and are named too" {
  report = report_after(server, i => {
    events = List.filled_by(i - 1, j => "new 4{i}{j} Event 100, set 2{i} items[{j + 1}] 4{i}{j}")
    "{add_session(2, i)}, {events.join(",")}"
  })

  expect chain_in(report, "Event")[1] == "Session.history growing; CONTAINER: the List here"
}

test "a list that gains many types is named, though the list that it's in grows too" {
  types = List.filled_by(6, i => "type Order{i + 1}").join(",")
  report = report_after("{server}, {types}, {add_session(2, 0)}", i => {
    "{add_session(2, i)}, new 4{i} Order{i} 40, set 20 items[{i}] 4{i}"
  })

  expect chain_in(report, "Order3")[1] == "Session.history growing; CONTAINER: the List here"
}
