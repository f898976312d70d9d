// Which step of a chain is called the container.
import random
import ./helpers/keyed
import ./helpers/printed { chain_in, containers_in, report_after, report_of }
import ./helpers/services { Crowd }
import ./helpers/setups { add_entry }

test "a buffer that grows is named, though the list that it's in grows too" {
  setup = """
    type App sessions, type List items[], type Session buffer, type Buffer
    new 1 App 16, root app 1, new 2 List 32, set 1 sessions 2
    """

  report = report_after(setup, i => {
    "new 1{i} Session 40, set 2 items[{i}] 1{i}, new 2{i} Buffer {500 * i}, set 11 buffer 2{i}"
  })

  expect report == """
    6 collections, ending with 3,288 live bytes.

    STEADY LEAKS

    Buffer: 3,000 bytes, gaining 500 a collection from collection 1 (score 100)
      <- Session.buffer  CONTAINER: the Buffer here
      <- List.items[]    growing
      <- App.sessions
      <- root app

    Session: 240 bytes, gaining 40 a collection from collection 1 (score 100)
      <- List.items[]  growing
      <- App.sessions  CONTAINER: the List here
      <- root app

    """
}

test "a buffer that grows is named, though new sessions came with buffers for a while" {
  setup = """
    type App sessions, type List items[], type Session buffer, type Buffer
    new 1 App 16, root app 1, new 2 List 32, set 1 sessions 2
    """

  sessions = each(1..5)
  report = report_after(setup, i => {
    session =
      "new 1{i} Session 40, set 2 items[{i}] 1{i}, new 3{i} Buffer 600, set 1{i} buffer 3{i},"
    "{if i <= sessions { session } else { "" }} new 2{i} Buffer {500 * i}, set 11 buffer 2{i}"
  })

  expect containers_in(report.cut_text("GREW").0) == ["Session.buffer"]
}

test "something that's stored once is named, though a list beside it leaks" {
  setup = """
    type App sessions log, type List items[], type Session cache, type Cache, type Event
    new 1 App 16, root app 1, new 2 List 32, set 1 sessions 2, new 3 List 32, set 1 log 3
    new 4 Session 40, set 2 items[0] 4
    """

  report = report_after(setup, i => {
    "new 1{i} Event 8, set 3 items[{i}] 1{i}"
      + if i == 3 { ", new 5 Cache 900, set 4 cache 5" } else { "" }
  })

  expect containers_in(report) == ["App.log", "Session.cache"]
}

test "a search tree is named, though its latest nodes have all gone to the right" {
  report = report_of(keyed.trace(:tree, [50, 10, 5, 20, 30, 40]))
  expect containers_in(report) == ["Map.top", "Map.top"]
}

test "a hash table is named, though its latest entries share buckets" {
  report = report_of(keyed.trace(:hashed, List.filled_by(40, i => i) + [64, 65]))
  expect Set.of(containers_in(report)) == Set.of(["Map.top"])
}

type Keys = List<u8> where 6 <= it.size <= 100

test "a search tree is named, in whatever order its keys come" (keys: Keys) {
  report = report_of(keyed.trace(:tree, keys.map(key => Int(key))))
  expect containers_in(report) == ["Map.top", "Map.top"]
}

// The seeds are fixed, since by chance one bucket may get so many keys that it's rightly named.
test "a map of random keys is named, whichever of its links they go to" {
  set_time_limit(120s)
  var rng = random.new(u64(each(0..100)))
  per_collection = each(1, 3)
  keys = List.filled_by(each(12, 24, 60) * per_collection, _ => rng.below(1 << 30))
  report = report_of(keyed.trace(each(keyed.Layout.all), keys, per_collection))
  expect Set.of(containers_in(report)) == Set.of(["Map.top"])
}

test "a bucket that gets all of a hash table's new keys is named" {
  keys = List.filled_by(each(1, 6), i => i) + List.filled_by(24, i => (i + 1) << 10)
  expect containers_in(report_of(keyed.trace(:hashed, keys)).cut_text("GREW").0)
    == ["Buckets.slots[]", "Buckets.slots[]"]
}

const sessions_with_maps = """
  type App log sessions, type List items[], type Session attributes, type HashMap table
  type Buckets slots[], type Entry key value, type String, type Text, type User
  new 1 App 16, root app 1, new 2 List 32, set 1 sessions 2
  new 3 HashMap 48, new 4 Buckets 256, set 3 table 4
  """

test "each session's small map isn't blamed for its User because another map leaks Texts" {
  holder = each("set 1 log 3", "new 5 Session 8, set 2 items[0] 5, set 5 attributes 3")
  report = report_after("{sessions_with_maps}, {holder}, {add_entry(4, 50, "User 40")}", i => {
    "{add_entry(4, 60 + i, "Text 100")}, new 1{i} Session 8, set 2 items[{i}] 1{i},"
      + "new 2{i} HashMap 48, set 1{i} attributes 2{i}, new 3{i} Buckets 16, set 2{i} table 3{i},"
      + add_entry(30 + i, 70 + i, "User 40")
  })

  expect chain_in(report, "User")[2..] == [
    "HashMap.table growing",
    "Session.attributes growing",
    "List.items[] growing",
    "App.sessions CONTAINER: the List here",
    "root app",
  ]
}

test "a container inside a growing list is blamed for a type just if that type grows in one" (
  crowd: Crowd,
) {
  chain = chain_in(report_of(crowd.trace()), "User")
  container = chain.find_where(line => line.contains("CONTAINER")) else panic("it has one")
  session = chain.find_where(line => line.starts_with("Session.content"))
    else panic("most Users are in sessions")
  if crowd.is_in_session and crowd.gains_users {
    expect container <= session
  } else {
    expect chain[container].starts_with("App.f0")
  }
}
