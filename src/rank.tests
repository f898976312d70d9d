// Which field a chain takes where a type hangs from several.
import ./helpers/printed { chain_in, containers_in, report_of }
import ./helpers/services { Service }
import ./helpers/setups { add_entry }

// Runs `setup`, and then adds an order to list 4 at each collection, with a Payment in each of the
// fields in turn. `finish` gives any more lines for the Payment that has the given id.
fn report_of_orders(setup: Str, fields: [Text], finish: fn(Int) -> Text) -> Text {
  rounds = List.filled_by(fields.size, i => {
    order = 100 + i
    payment = 1000 + i
    "new {order} Order 40, set 4 items[{i}] {order}, new {payment} Payment 100,"
      + "set {order} {fields[i]} {payment}, {finish(payment)}, gc"
  })

  report_of("{setup}, {rounds.join(", ")}")
}

fn fields_of(words: Str) -> List<Text> { words.words().map(word => "{word}") }

const orders = """
  type App orders, type List items[], type Order card invoice, type Payment receipt, type Receipt
  new 1 App 16, root app 1, new 4 List 32, set 1 orders 4
  """

fn add_receipt(payment: Int) -> Text {
  "new 1{payment} Receipt 200, set {payment} receipt 1{payment}"
}

test "payments that move from one field to another are followed by the later one" {
  fields = fields_of("card ".repeat(8) + "invoice ".repeat(4))
  expect report_of_orders(orders, fields, _ => "") == """
    12 collections, ending with 1,728 live bytes.

    STEADY LEAKS

    Payment: 1,200 bytes, gaining 100 a collection from collection 1 (score 100)
      <- Order.invoice  growing
      <- List.items[]   growing
      <- App.orders     CONTAINER: the List here
      <- root app

    Order: 480 bytes, gaining 40 a collection from collection 1 (score 100)
      <- List.items[]  growing
      <- App.orders    CONTAINER: the List here
      <- root app

    """
}

test "payments in either of two fields are followed by the rarer, if the commoner has stopped" {
  fields = fields_of("card card invoice ".repeat(2) + "card ".repeat(3) + "invoice ".repeat(3))
  expect report_of_orders(orders, fields, add_receipt) == """
    12 collections, ending with 4,128 live bytes.

    STEADY LEAKS

    Receipt: 2,400 bytes, gaining 200 a collection from collection 1 (score 100)
      <- Payment.receipt  growing
      <- Order.invoice    growing
      <- List.items[]     growing
      <- App.orders       CONTAINER: the List here
      <- root app

    Payment: 1,200 bytes, gaining 100 a collection from collection 1 (score 100)
      <- Order.invoice  growing
      <- List.items[]   growing
      <- App.orders     CONTAINER: the List here
      <- root app

    Order: 480 bytes, gaining 40 a collection from collection 1 (score 100)
      <- List.items[]  growing
      <- App.orders    CONTAINER: the List here
      <- root app

    """
}

test "payments that move to another field are followed by it, in a list inside a list" {
  setup = """
    type App tenants, type List items[], type Tenant orders, type Order card invoice, type Payment
    new 1 App 16, root app 1, new 2 List 32, set 1 tenants 2
    new 3 Tenant 24, set 2 items[0] 3, new 4 List 32, set 3 orders 4
    """

  fields = fields_of("invoice ".repeat(8) + "card ".repeat(4))
  expect report_of_orders(setup, fields, _ => "") == """
    12 collections, ending with 1,784 live bytes.

    STEADY LEAKS

    Payment: 1,200 bytes, gaining 100 a collection from collection 1 (score 100)
      <- Order.card     growing
      <- List.items[]   growing
      <- Tenant.orders  CONTAINER: the List here
      <- List.items[]
      <- App.tenants
      <- root app

    Order: 480 bytes, gaining 40 a collection from collection 1 (score 100)
      <- List.items[]   growing
      <- Tenant.orders  CONTAINER: the List here
      <- List.items[]
      <- App.tenants
      <- root app

    """
}

type Choice = Int where 0 <= it <= 11
type Turns = List<Choice> where 6 <= it.size <= 50

// Whether a choice has gone unused at the end for longer than it ever did between two uses.
fn has_stopped(choice: Int, turns: [Choice]) -> Bool {
  used = List.filled_by(turns.size, i => i).filter(i => turns[i] == choice)
  wait = turns.size - used[used.size - 1]
  wait > 1 and not List.filled_by(used.size - 1, i => used[i + 1] - used[i]).any(gap => gap >= wait)
}

test "however payments are spread over fields, the chain takes a gaining one to the list" (
  turns: Turns,
) {
  names = List.filled_by(12, i => "f{i}")
  setup = orders.replace("card invoice", names.join(" "))
  report = report_of_orders(setup, turns.map(turn => names[turn]), add_receipt)
  gaining = turns.filter(turn => not has_stopped(turn, turns)).map(turn => "Order.f{turn} growing")
  for (type_name, position) in [("Payment", 0), ("Receipt", 1)] {
    chain = chain_in(report, type_name).map(line => "{line.cut(';').0}")
    expect gaining.has(chain[position])
    expect chain[position + 1..]
      == ["List.items[] growing", "App.orders CONTAINER: the List here", "root app"]
  }
}

test "however orders are spread over types, the list is named for each of them" (turns: Turns) {
  types = List.filled_by(12, i => "type Order{i} payment").join(",")
  rounds = List.filled_by(turns.size, i => {
    "new 1{i} Order{turns[i]} 40, set 4 items[{i}] 1{i}, new 2{i} Payment 100,"
      + "set 1{i} payment 2{i}, gc"
  })

  report = report_of("{orders}, {types}, {rounds.join(",")}")
  expect Set.of(containers_in(report)) == Set.of(["App.orders"])
}

test "a leak that moves from one list to another is followed to the later one" {
  setup = """
    type App before after, type List items[], type Event, new 1 App 16, root app 1
    new 2 List 32, set 1 before 2, new 3 List 32, set 1 after 3
    """

  collections = each(12, 48)
  later = each(1, 2, 4)
  rounds = List.filled_by(collections, i => {
    "new 1{i} Event 100, set {if i < collections - later { 2 } else { 3 }} items[{i}] 1{i}, gc"
  })

  expect chain_in(report_of("{setup}, {rounds.join(",")}"), "Event")
    == ["List.items[] growing", "App.after CONTAINER: the List here", "root app"]
}

test "a type isn't blamed on a list that leaks something else, and holds a level stock of it" {
  stock = List.filled_by(each(1, 20), i => "new 3{i} User 40, set 2 items[10{i}] 3{i}")
  rounds = List.filled_by(12, i => {
    "new 1{i} Text 100, set 2 items[{i}] 1{i}, new 2{i} User 40, set 3 items[{i}] 2{i}, gc"
  })

  setup = """
    type App log users, type List items[], type Text, type User
    new 1 App 16, root app 1, new 2 List 32, set 1 log 2, new 3 List 32, set 1 users 3
    """

  report = report_of("{setup}, {stock.join(",")}, {rounds.join(",")}")
  expect chain_in(report, "Text")
    == ["List.items[] growing", "App.log CONTAINER: the List here", "root app"]
  expect chain_in(report, "User")
    == ["List.items[] growing", "App.users CONTAINER: the List here", "root app"]
}

test "a type that leaks in two maps is blamed on the one where it gains most" {
  setup = """
    type App images names, type HashMap table, type Buckets slots[], type Entry key value
    type String, type Image, new 1 App 16, root app 1
    new 2 HashMap 48, set 1 images 2, new 3 Buckets 256, set 2 table 3
    new 4 HashMap 48, set 1 names 4, new 5 Buckets 256, set 4 table 5
    """

  rounds = List.filled_by(12, i => {
    "{add_entry(3, 100 + i, "Image 5000")}, {add_entry(5, 200 + i, "String 900")},"
      + "{add_entry(5, 300 + i, "String 900")}, gc"
  })

  expect report_of("{setup}, {rounds.join(",")}") == """
    12 collections, ending with 84,096 live bytes.

    STEADY LEAKS

    Image: 60,000 bytes, gaining 5,000 a collection from collection 1 (score 100)
      <- Entry.value      growing
      <- Buckets.slots[]  growing
      <- HashMap.table    CONTAINER: the Buckets here
      <- App.images
      <- root app

    String: 22,320 bytes, gaining 1,860 a collection from collection 1 (score 100)
      <- Entry.value      growing; see also Entry.key
      <- Buckets.slots[]  growing
      <- HashMap.table    CONTAINER: the Buckets here
      <- App.names        see also App.images
      <- root app

    Entry: 1,152 bytes, gaining 96 a collection from collection 1 (score 100)
      <- Buckets.slots[]  growing
      <- HashMap.table    CONTAINER: the Buckets here
      <- App.names        see also App.images
      <- root app

    """
}

fn expect_rightly_blamed(service: Service, report: Str, type_number: Int) {
  chain = chain_in(report.cut_text("GREW").0, services.type_names[type_number])
  gains = service.containers.map(container => container.gain(type_number))
  if chain.is_empty() or gains.sum() == 0 { return }

  // It takes the field below which the type gains most, and then the holder.
  gain_below = services.Kind.all.map(kind => {
    service.containers.sum(each => if each.kind == kind { each.gain(type_number) } else { 0 })
  })

  blamed = List
      .filled_by(gains.size, i => i)
      .first_where(number => chain.any(line => line.starts_with("App.f{number}")))
    else panic("a chain goes through the App")
  kind = service.containers[blamed].kind
  expect gains[blamed] > 0 and chain[0].starts_with(kind.link)
  expect gain_below[Int(kind)] == gain_below.max()

  // The others in which it leaks are named as well, and none in which it doesn't.
  text = chain.join("\n")
  for number, container in service.containers {
    if container.kind == kind { expect gains[number] <= gains[blamed] }
    expect text.contains("App.f{number}") == (container.kind == kind and gains[number] > 0)
  }

  for other in services.Kind.all {
    // Only steady growth makes a `see also`, and a short trace can't show that after a warm-up.
    may_be_hidden = service.collections < 24 and service.containers.any(each => {
      each.kind == other and each.uses[type_number].habit is :cache | :busy
    })

    leaks = gain_below[Int(other)] > 0
    if not (leaks and may_be_hidden) { expect text.contains(other.link) == leaks }
  }
}

fn expect_service_rightly_blamed(seed: u64) {
  service = Service.draw(seed)
  report = report_of(service.trace(seed))
  for type_number in 0..services.type_names.size {
    expect_rightly_blamed(service, report, type_number)
  }
}

test "whatever else containers hold or leak, a type is blamed where it gains most" (seed: u64) {
  expect_service_rightly_blamed(seed)
}

test "a type is blamed where it gains most in a short trace, though a lesser leak is beside a large cache" {
  expect_service_rightly_blamed(9975758013730097854)
}
