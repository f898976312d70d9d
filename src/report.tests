import random
import ./helpers/harness { lines_of }
import ./helpers/keyed
import ./helpers/model { Model }
import ./helpers/printed { chain_in, containers_in, report_after, report_of }
import ./helpers/queries { Queries, Shape }
import ./helpers/services { Crowd, Service }
import ./helpers/setups { add_entry }

test "a linked list shows its next field once" {
  setup = "type Log first, type Node next item, type Line, new 1 Log 16, root log 1"
  report = report_after(setup, i => {
    next = if i == 1 { "null" } else { "1{i - 1}" }
    "new 1{i} Node 24, new 2{i} Line 80, set 1{i} item 2{i}, set 1{i} next {next}, set 1 first 1{i}"
  })

  expect report == """
    6 collections, ending with 640 live bytes.

    STEADY LEAKS

    Line: 480 bytes, gaining 80 a collection from collection 1 (score 100)
      <- Node.item  growing
      <- Node.next  growing
      <- Log.first  CONTAINER: the Node here
      <- root log

    Node: 144 bytes, gaining 24 a collection from collection 1 (score 100)
      <- Node.next  growing
      <- Log.first  CONTAINER: the Node here
      <- root log

    """
}

// Runs `setup`, and then adds an order to list 4 at each collection, with a Payment in each of the
// fields in turn. `finish` gives any more lines for the Payment that has the given id.
fn report_of_orders(setup: Str, fields: [Text], finish: fn(Int) -> Text) -> Text {
  rounds = List.filled_by(fields.size, i => {
    order = 100 + i
    payment = 1000 + i
    "new {order} Order 40, set 4 items[{i}] {order}, new {payment} Payment 100,"
      + "set {order} {fields[i]} {payment}, {finish(payment)}, gc"
  })

  report_of("{setup}, {rounds.join(", ")}")
}

fn fields_of(words: Str) -> List<Text> { words.words().map(word => "{word}") }

const orders = """
  type App orders, type List items[], type Order card invoice, type Payment receipt, type Receipt
  new 1 App 16, root app 1, new 4 List 32, set 1 orders 4
  """

fn add_receipt(payment: Int) -> Text {
  "new 1{payment} Receipt 200, set {payment} receipt 1{payment}"
}

test "payments that move from one field to another" {
  fields = fields_of("card ".repeat(8) + "invoice ".repeat(4))
  expect report_of_orders(orders, fields, _ => "") == """
    12 collections, ending with 1,728 live bytes.

    STEADY LEAKS

    Payment: 1,200 bytes, gaining 100 a collection from collection 1 (score 100)
      <- Order.invoice  growing
      <- List.items[]   growing
      <- App.orders     CONTAINER: the List here
      <- root app

    Order: 480 bytes, gaining 40 a collection from collection 1 (score 100)
      <- List.items[]  growing
      <- App.orders    CONTAINER: the List here
      <- root app

    """
}

test "payments that are in either of two fields, of which the commoner has stopped" {
  fields = fields_of("card card invoice ".repeat(2) + "card ".repeat(3) + "invoice ".repeat(3))
  expect report_of_orders(orders, fields, add_receipt) == """
    12 collections, ending with 4,128 live bytes.

    STEADY LEAKS

    Receipt: 2,400 bytes, gaining 200 a collection from collection 1 (score 100)
      <- Payment.receipt  growing
      <- Order.invoice    growing
      <- List.items[]     growing
      <- App.orders       CONTAINER: the List here
      <- root app

    Payment: 1,200 bytes, gaining 100 a collection from collection 1 (score 100)
      <- Order.invoice  growing
      <- List.items[]   growing
      <- App.orders     CONTAINER: the List here
      <- root app

    Order: 480 bytes, gaining 40 a collection from collection 1 (score 100)
      <- List.items[]  growing
      <- App.orders    CONTAINER: the List here
      <- root app

    """
}

test "payments that move from one field to another, in a list inside a list" {
  setup = """
    type App tenants, type List items[], type Tenant orders, type Order card invoice, type Payment
    new 1 App 16, root app 1, new 2 List 32, set 1 tenants 2
    new 3 Tenant 24, set 2 items[0] 3, new 4 List 32, set 3 orders 4
    """

  fields = fields_of("invoice ".repeat(8) + "card ".repeat(4))
  expect report_of_orders(setup, fields, _ => "") == """
    12 collections, ending with 1,784 live bytes.

    STEADY LEAKS

    Payment: 1,200 bytes, gaining 100 a collection from collection 1 (score 100)
      <- Order.card     growing
      <- List.items[]   growing
      <- Tenant.orders  CONTAINER: the List here
      <- List.items[]
      <- App.tenants
      <- root app

    Order: 480 bytes, gaining 40 a collection from collection 1 (score 100)
      <- List.items[]   growing
      <- Tenant.orders  CONTAINER: the List here
      <- List.items[]
      <- App.tenants
      <- root app

    """
}

test "a buffer that grows is named, though the list that it's in grows too" {
  setup = """
    type App sessions, type List items[], type Session buffer, type Buffer
    new 1 App 16, root app 1, new 2 List 32, set 1 sessions 2
    """

  report = report_after(setup, i => {
    "new 1{i} Session 40, set 2 items[{i}] 1{i}, new 2{i} Buffer {500 * i}, set 11 buffer 2{i}"
  })

  expect report == """
    6 collections, ending with 3,288 live bytes.

    STEADY LEAKS

    Buffer: 3,000 bytes, gaining 500 a collection from collection 1 (score 100)
      <- Session.buffer  CONTAINER: the Buffer here
      <- List.items[]    growing
      <- App.sessions
      <- root app

    Session: 240 bytes, gaining 40 a collection from collection 1 (score 100)
      <- List.items[]  growing
      <- App.sessions  CONTAINER: the List here
      <- root app

    """
}

type Choice = Int where 0 <= it <= 11
type Turns = List<Choice> where 6 <= it.size <= 50

// Whether a choice has gone unused at the end for longer than it ever did between two uses.
fn has_stopped(choice: Int, turns: [Choice]) -> Bool {
  used = List.filled_by(turns.size, i => i).filter(i => turns[i] == choice)
  wait = turns.size - used[used.size - 1]
  wait > 1 and not List.filled_by(used.size - 1, i => used[i + 1] - used[i]).any(gap => gap >= wait)
}

test "however payments are spread over fields, the chain takes a gaining one to the list" (
  turns: Turns,
) {
  names = List.filled_by(12, i => "f{i}")
  setup = orders.replace("card invoice", names.join(" "))
  report = report_of_orders(setup, turns.map(turn => names[turn]), add_receipt)
  gaining = turns.filter(turn => not has_stopped(turn, turns)).map(turn => "Order.f{turn} growing")
  for (type_name, position) in [("Payment", 0), ("Receipt", 1)] {
    chain = chain_in(report, type_name).map(line => "{line.cut(';').0}")
    expect gaining.has(chain[position])
    expect chain[position + 1..]
      == ["List.items[] growing", "App.orders CONTAINER: the List here", "root app"]
  }
}

test "however orders are spread over types, the list is named for each of them" (turns: Turns) {
  types = List.filled_by(12, i => "type Order{i} payment").join(",")
  rounds = List.filled_by(turns.size, i => {
    "new 1{i} Order{turns[i]} 40, set 4 items[{i}] 1{i}, new 2{i} Payment 100,"
      + "set 1{i} payment 2{i}, gc"
  })

  report = report_of("{orders}, {types}, {rounds.join(",")}")
  expect Set.of(containers_in(report)) == Set.of(["App.orders"])
}

test "a leak that moves from one list to another is followed to the later one" {
  setup = """
    type App before after, type List items[], type Event, new 1 App 16, root app 1
    new 2 List 32, set 1 before 2, new 3 List 32, set 1 after 3
    """

  collections = each(12, 48)
  later = each(1, 2, 4)
  rounds = List.filled_by(collections, i => {
    "new 1{i} Event 100, set {if i < collections - later { 2 } else { 3 }} items[{i}] 1{i}, gc"
  })

  expect chain_in(report_of("{setup}, {rounds.join(",")}"), "Event")
    == ["List.items[] growing", "App.after CONTAINER: the List here", "root app"]
}

test "a buffer that grows is named, though new sessions came with buffers for a while" {
  setup = """
    type App sessions, type List items[], type Session buffer, type Buffer
    new 1 App 16, root app 1, new 2 List 32, set 1 sessions 2
    """

  sessions = each(1..5)
  report = report_after(setup, i => {
    session =
      "new 1{i} Session 40, set 2 items[{i}] 1{i}, new 3{i} Buffer 600, set 1{i} buffer 3{i},"
    "{if i <= sessions { session } else { "" }} new 2{i} Buffer {500 * i}, set 11 buffer 2{i}"
  })

  expect containers_in(report.cut_text("GREW").0) == ["Session.buffer"]
}

test "something that's stored once is named, though a list beside it leaks" {
  setup = """
    type App sessions log, type List items[], type Session cache, type Cache, type Event
    new 1 App 16, root app 1, new 2 List 32, set 1 sessions 2, new 3 List 32, set 1 log 3
    new 4 Session 40, set 2 items[0] 4
    """

  report = report_after(setup, i => {
    "new 1{i} Event 8, set 3 items[{i}] 1{i}"
      + if i == 3 { ", new 5 Cache 900, set 4 cache 5" } else { "" }
  })

  expect containers_in(report) == ["App.log", "Session.cache"]
}

// Checks one finding, as it's printed, against the plain heap. `earlier` is that heap just before
// the last twelfth, where a chain may be taken from.
fn expect_true_of(plain: Model, earlier: Model, finding: Str) {
  lines = finding.lines()
  (name, some(amounts)) = lines[0].cut(':') else panic("a finding has a heading")
  expect amounts.starts_with(" {plain.bytes_of(name).with_commas()} bytes, ")
  expect lines.size - 1 <= max(plain.depth_of(name), earlier.depth_of(name))
  expect finding.count("CONTAINER") == 1

  edges = plain.pointers.map(pointer => plain.edge(pointer))
  var held: Text? = name
  for line in lines[1..] {
    target = held else panic("the chain goes on past a root")
    (label, _) = line.trim_prefix("  <- ").cut_text("  ")
    edge = edges.first_where(each => each.label == label and each.target == target)
      else panic("no {label} points at a {target}")
    held = edge.owner
  }

  expect held is none
}

test "a random heap's report has its real totals and pointers, even with huge objects and many types" (
  seed: u64,
  pace: u8,
  is_huge: Bool,
  is_crowded: Bool,
) {
  var rng = random.new(seed), plain = Model { size_unit: if is_huge { 1 << 41 } else { 1 } }

  // Types whose numbers differ by 64 have the same bit in different blocks of a TypeSet.
  if is_crowded {
    for number in reverse 1..plain.lines.size {
      for filler in 0..63 { plain.lines.insert(number, "type Unused{number}_{filler}") }
    }
  }

  // This one always leaks, so that there's a finding, and more for the random steps to hang on.
  var earlier = Model {}
  for collection in 0..14 {
    if collection == 12 { earlier = plain }
    plain.point(none, "kept", collection, plain.allocate("Bag", 1000 * plain.size_unit))
    for _ in 0..pace % 30 { plain.random_step(edit rng) }
    plain.collect()
  }

  findings =
    report_of(plain.lines.join(",")).split_text("\n\n").filter(part => part.contains("<- "))
  expect findings.any(finding => finding.starts_with("Bag: "))
  for finding in findings { expect_true_of(plain, earlier, finding) }
}

test "a search tree is named, though its latest nodes have all gone to the right" {
  report = report_of(keyed.trace(:tree, [50, 10, 5, 20, 30, 40]))
  expect containers_in(report) == ["Map.top", "Map.top"]
}

test "a hash table is named, though its latest entries share buckets" {
  report = report_of(keyed.trace(:hashed, List.filled_by(40, i => i) + [64, 65]))
  expect Set.of(containers_in(report)) == Set.of(["Map.top"])
}

type Keys = List<u8> where 6 <= it.size <= 100

test "a search tree is named, in whatever order its keys come" (keys: Keys) {
  report = report_of(keyed.trace(:tree, keys.map(key => Int(key))))
  expect containers_in(report) == ["Map.top", "Map.top"]
}

// The seeds are fixed, since by chance one bucket may get so many keys that it's rightly named.
test "a map of random keys is named, whichever of its links they go to" {
  set_time_limit(120s)
  var rng = random.new(u64(each(0..100)))
  per_collection = each(1, 3)
  keys = List.filled_by(each(12, 24, 60) * per_collection, _ => rng.below(1 << 30))
  report = report_of(keyed.trace(each(keyed.Layout.all), keys, per_collection))
  expect Set.of(containers_in(report)) == Set.of(["Map.top"])
}

test "a bucket that gets all of a hash table's new keys is named" {
  keys = List.filled_by(each(1, 6), i => i) + List.filled_by(24, i => (i + 1) << 10)
  expect containers_in(report_of(keyed.trace(:hashed, keys)).cut_text("GREW").0)
    == ["Buckets.slots[]", "Buckets.slots[]"]
}

// Declares `gap` types that are never used before each of the trace's own.
fn with_unused_types(trace: Str, gap: Size) -> Text {
  var text = ""
  for number, line in lines_of(trace) {
    if line.starts_with("type ") {
      for filler in 0..gap { text.add("type Unused{number}_{filler},") }
    }

    text.add("{line},")
  }

  text
}

test "types that are never used change nothing in the report of a random heap" (seed: u64) {
  var rng = random.new(seed), plain = Model {}
  for collection in 0..14 {
    plain.point(none, "kept", collection, plain.allocate("Bag", 1000))
    for _ in 0..20 { plain.random_step(edit rng) }
    plain.collect()
  }

  trace = plain.lines.join(",")
  expect report_of(with_unused_types(trace, each(31, 63, 1023))) == report_of(trace)
}

test "nor in that of a cache of mixed trees" {
  set_time_limit(120s)
  queries = Queries { shape: each(Shape.all), neighbor: :passing, collections: 12 }
  trace = queries.build(u64(each(0..5))).trace
  expect report_of(with_unused_types(trace, each(7, 63, 127))) == report_of(trace)
}

test "a type isn't blamed on a list that leaks something else, and holds a level stock of it" {
  stock = List.filled_by(each(1, 20), i => "new 3{i} User 40, set 2 items[10{i}] 3{i}")
  rounds = List.filled_by(12, i => {
    "new 1{i} Text 100, set 2 items[{i}] 1{i}, new 2{i} User 40, set 3 items[{i}] 2{i}, gc"
  })

  setup = """
    type App log users, type List items[], type Text, type User
    new 1 App 16, root app 1, new 2 List 32, set 1 log 2, new 3 List 32, set 1 users 3
    """

  report = report_of("{setup}, {stock.join(",")}, {rounds.join(",")}")
  expect chain_in(report, "Text")
    == ["List.items[] growing", "App.log CONTAINER: the List here", "root app"]
  expect chain_in(report, "User")
    == ["List.items[] growing", "App.users CONTAINER: the List here", "root app"]
}

test "a type that leaks in two maps is blamed on the one where it gains most" {
  setup = """
    type App images names, type HashMap table, type Buckets slots[], type Entry key value
    type String, type Image, new 1 App 16, root app 1
    new 2 HashMap 48, set 1 images 2, new 3 Buckets 256, set 2 table 3
    new 4 HashMap 48, set 1 names 4, new 5 Buckets 256, set 4 table 5
    """

  rounds = List.filled_by(12, i => {
    "{add_entry(3, 100 + i, "Image 5000")}, {add_entry(5, 200 + i, "String 900")},"
      + "{add_entry(5, 300 + i, "String 900")}, gc"
  })

  expect report_of("{setup}, {rounds.join(",")}") == """
    12 collections, ending with 84,096 live bytes.

    STEADY LEAKS

    Image: 60,000 bytes, gaining 5,000 a collection from collection 1 (score 100)
      <- Entry.value      growing
      <- Buckets.slots[]  growing
      <- HashMap.table    CONTAINER: the Buckets here
      <- App.images
      <- root app

    String: 22,320 bytes, gaining 1,860 a collection from collection 1 (score 100)
      <- Entry.value      growing; see also Entry.key
      <- Buckets.slots[]  growing
      <- HashMap.table    CONTAINER: the Buckets here
      <- App.names        see also App.images
      <- root app

    Entry: 1,152 bytes, gaining 96 a collection from collection 1 (score 100)
      <- Buckets.slots[]  growing
      <- HashMap.table    CONTAINER: the Buckets here
      <- App.names        see also App.images
      <- root app

    """
}

fn expect_rightly_blamed(service: Service, report: Str, type_number: Int) {
  chain = chain_in(report.cut_text("GREW").0, services.type_names[type_number])
  gains = service.containers.map(container => container.gain(type_number))
  if chain.is_empty() or gains.sum() == 0 { return }

  // It takes the field below which the type gains most, and then the holder.
  gain_below = services.Kind.all.map(kind => {
    service.containers.sum(each => if each.kind == kind { each.gain(type_number) } else { 0 })
  })

  blamed = List
      .filled_by(gains.size, i => i)
      .first_where(number => chain.any(line => line.starts_with("App.f{number}")))
    else panic("a chain goes through the App")
  kind = service.containers[blamed].kind
  expect gains[blamed] > 0 and chain[0].starts_with(kind.link)
  expect gain_below[Int(kind)] == gain_below.max()

  // The others in which it leaks are named as well, and none in which it doesn't.
  text = chain.join("\n")
  for number, container in service.containers {
    if container.kind == kind { expect gains[number] <= gains[blamed] }
    expect text.contains("App.f{number}") == (container.kind == kind and gains[number] > 0)
  }

  for other in services.Kind.all {
    // Only steady growth makes a `see also`, and a short trace can't show that after a warm-up.
    may_be_hidden = service.collections < 24 and service.containers.any(each => {
      each.kind == other and each.uses[type_number].habit is :cache | :busy
    })

    leaks = gain_below[Int(other)] > 0
    if not (leaks and may_be_hidden) { expect text.contains(other.link) == leaks }
  }
}

fn expect_service_rightly_blamed(seed: u64) {
  service = Service.draw(seed)
  report = report_of(service.trace(seed))
  for type_number in 0..services.type_names.size {
    expect_rightly_blamed(service, report, type_number)
  }
}

test "whatever else containers hold or leak, a type is blamed where it gains most" (seed: u64) {
  expect_service_rightly_blamed(seed)
}

test "it is even if a lesser leak shares its field with a large cache, in a short trace" {
  expect_service_rightly_blamed(9975758013730097854)
}

const sessions_with_maps = """
  type App log sessions, type List items[], type Session attributes, type HashMap table
  type Buckets slots[], type Entry key value, type String, type Text, type User
  new 1 App 16, root app 1, new 2 List 32, set 1 sessions 2
  new 3 HashMap 48, new 4 Buckets 256, set 3 table 4
  """

test "each session's small map isn't blamed for its User because another map leaks Texts" {
  holder = each("set 1 log 3", "new 5 Session 8, set 2 items[0] 5, set 5 attributes 3")
  report = report_after("{sessions_with_maps}, {holder}, {add_entry(4, 50, "User 40")}", i => {
    "{add_entry(4, 60 + i, "Text 100")}, new 1{i} Session 8, set 2 items[{i}] 1{i},"
      + "new 2{i} HashMap 48, set 1{i} attributes 2{i}, new 3{i} Buckets 16, set 2{i} table 3{i},"
      + add_entry(30 + i, 70 + i, "User 40")
  })

  expect chain_in(report, "User")[2..] == [
    "HashMap.table growing",
    "Session.attributes growing",
    "List.items[] growing",
    "App.sessions CONTAINER: the List here",
    "root app",
  ]
}

test "a container inside a growing list is blamed for a type just if that type grows in one" (
  crowd: Crowd,
) {
  chain = chain_in(report_of(crowd.trace()), "User")
  container = chain.find_where(line => line.contains("CONTAINER")) else panic("it has one")
  session = chain.find_where(line => line.starts_with("Session.content"))
    else panic("most Users are in sessions")
  if crowd.is_in_session and crowd.gains_users {
    expect container <= session
  } else {
    expect chain[container].starts_with("App.f0")
  }
}
