// These tests run the real main on a simulated machine.
import random
import server/scenarios { CommandResult, run_command }
import ./helpers/harness { with_rounds }
import ./helpers/model { Model }
import ./helpers/setups { service_log }

fn with_tool(scene: fn()) {
  scenarios.run(main, autostart: false, files: [("empty.trace", "")], scene)
}

fn refusal(message: Str) -> CommandResult {
  CommandResult { exit_code: 2, stderr: "heap-detective: {message}\n" }
}

test "a mistake in the trace is refused with its line number" with scenarios {
  with_tool(() => {
    expect run_command("", input: "gc\n\n# a note\nfree 1\n")
      == refusal("line 4: expected type, new, set, root or gc")
    expect run_command("", input: "new 1 A 8") == refusal("line 1: type A hasn't been declared")
    expect run_command("", input: "type A\nnew 1 A 8\ngc\nroot a 1")
      == refusal("line 4: object 1 was never allocated, or has been collected")
  })
}

test "the command reads a named file, refuses a missing one and prints its help" with scenarios {
  with_tool(() => {
    expect run_command("empty.trace")
      == CommandResult { stdout: "0 collections. It takes at least 6 to judge growth.\n" }
    expect run_command("x") == refusal("\"x\": no such file or folder")
    expect run_command("--help").stdout.contains("usage")
  })
}

const small_trace = """
  type List items[]
  type Item
  new 1 List 100
  root list 1
  new 2 Item 20
  new 3 Item 30
  new 4 Item 40
  set 1 items[0] 2
  set 1 items[1] 3
  root current 3
  gc
  root list null
  root current null
  gc
  """

test "--summaries prints each collection's graph" with scenarios {
  with_tool(() => {
    expect run_command("--summaries -", input: small_trace).stdout == """
      Collection 1: 150 live bytes
        List: 100
          <- root list: 100 in 1 object
        Item: 50
          <- List.items[]: 20 in 1 object
          <- root current: 30 in 1 object
      Collection 2: 0 live bytes
      2 collections, ending with 0 live bytes. It takes at least 6 to judge growth.

      """
  })
}

// Adds an Event to a log at each of the first `leaking` collections, and fills a cache at the 4th.
fn service_trace(leaking: Int) -> Text {
  var lines: List<Text> = [
    "type App log cache", "type Log events[]", "type Event", "type Cache",
    "new 1 App 16", "root app 1", "new 2 Log 24", "set 1 log 2",
  ]

  for i in 0..12 {
    if i < leaking {
      lines.extend(["new {10 + i} Event 1000", "set 2 events[{i}] {10 + i}"])
    }

    if i == 3 { lines.extend(["new 3 Cache 50000", "set 1 cache 3"]) }
    lines.push("gc")
  }

  lines.join("\n")
}

test "a steady leak is reported apart from a cache, and exits with 1" with scenarios {
  with_tool(() => {
    expect run_command("", input: service_trace(12)) == CommandResult {
      exit_code: 1,
      stdout: """
        12 collections, ending with 62,040 live bytes.

        STEADY LEAKS

        Event: 12,000 bytes, gaining 1,000 a collection from collection 1 (score 100)
          <- Log.events[]  growing
          <- App.log       CONTAINER: the Log here
          <- root app

        GREW, BUT NOT STEADILY

        Cache: 50,000 bytes, level since collection 4 (score 40)
          <- App.cache  CONTAINER: the Cache here
          <- root app

        """,
    }
  })
}

test "growth that has stopped exits with 0" with scenarios {
  with_tool(() => {
    outcome = run_command("", input: service_trace(each(1..12)))
    expect outcome.exit_code == 0 and outcome.stdout.contains("No steady leaks.")
  })
}

test "a mistake on the last line leaves no report" with scenarios {
  with_tool(() => {
    expect run_command("", input: service_trace(12) + "\nset 1 logs 2")
      == refusal("line 47: App has no field logs")
  })
}

type Course = even | one_jump | one_ramp | level | gone_at_the_end
data Plan { course: Course, base: u16, step: u8, turn: u8 }
type Plans = List<Plan> where it.size <= 5

fn Plan.bytes_at(self, collection: Int, count: Int) -> Int {
  turn = Int(@turn) % (count - 2)
  step = Int(@step) + 1
  match @course {
    :even => @base + step * collection
    :one_jump => if collection > turn { @base + step } else { @base }
    :one_ramp => @base + step * min(collection, turn + 1)
    :level => @base
    :gone_at_the_end => if collection < count - 1 { @base + step * collection } else { 0 }
  }
}

// Each type is one buffer, and isn't declared until it first has bytes.
fn planned_trace(plans: [Plan], count: Int) -> Text {
  var trace = "", declared = Set<Int>()
  for collection in 0..count {
    for number, plan in plans {
      bytes = plan.bytes_at(collection, count)
      id = collection * plans.size + number
      if bytes > 0 and declared.add(number) { trace.add("type T{number}\n") }
      if bytes > 0 { trace.add("new {id} T{number} {bytes}\n") }
      trace.add("root r{number} {if bytes > 0 { "{id}" } else { "null" }}\n")
    }

    trace.add("gc\n")
  }

  trace
}

test "just the types that gain evenly are under STEADY LEAKS, whatever is beside them" (
  plans: Plans,
  extra: u8,
) with scenarios {
  with_tool(() => {
    outcome = run_command("", input: planned_trace(plans, 6 + extra % 30))
    (leaks, others) = outcome.stdout.cut_text("GREW, BUT NOT STEADILY")
    for number, plan in plans {
      expect leaks.count("\nT{number}: ") == Int(plan.course == :even)
      is_other =
        plan.course is :one_jump | :one_ramp and others is some(text) and text.contains("T{number}")
      expect outcome.stdout.contains("<- root r{number} ") == (plan.course == :even or is_other)
    }

    has_leak = plans.any(plan => plan.course == :even)
    expect leaks.contains("STEADY LEAKS") == has_leak
    expect outcome.exit_code == Int(has_leak) and outcome.stderr == ""
  })
}

// Each of these is wrong wherever it comes, once object 900 is a Bag and `held` is a plain root.
table Mistake   | line: Str              | message: Str {
  bad_word      | "free 900"             | "expected type, new, set, root or gc"
  second_type   | "type Bag"             | "type Bag is already declared"
  second_field  | "type Two a a[]"       | "field a is declared twice"
  unknown_type  | "new 901 Sack 8"       | "type Sack hasn't been declared"
  second_id     | "new 900 Leaf 8"       | "object 900 already exists"
  no_source     | "set 901 left 900"     | "object 901 was never allocated, or has been collected"
  no_target     | "set 900 left 901"     | "object 901 was never allocated, or has been collected"
  others_field  | "set 900 right null"   | "Bag has no field right"
  missing_index | "set 900 items null"   | "Bag.items[] is an array, so it needs an index"
  extra_index   | "set 900 left[0] null" | "Bag.left isn't an array, so it takes no index"
  indexed_root  | "root held[0] null"    | "root held isn't an array, so it takes no index"
}

test "any mistake, anywhere in a trace, is refused with its own line number" (
  seed: u64,
  mistake: Mistake,
  has_cr: Bool,
) with scenarios {
  var rng = random.new(seed), plain = Model {}
  plain.lines.extend(["new 900 Bag 8", "root held 900"])
  setup_size = plain.lines.size
  for _ in 0..8 {
    for _ in 0..5 { plain.random_step(edit rng) }
    plain.collect()
    plain.lines.push(if rng.below(2) == 0 { "" } else { "  # a note" })
  }

  position = setup_size + rng.below(plain.lines.size - setup_size + 1)
  plain.lines.insert(position, mistake.line)
  with_tool(() => {
    expect run_command("", input: plain.lines.join(if has_cr { "\r\n" } else { "\n" }))
      == refusal("line {position + 1}: {mistake.message}")
  })
}

test "a cache that has filled up is no leak, though it then moves by a byte or drains"
    with scenarios {
  // What it has lost at each collection since it was full.
  losses =
    each(List.filled(20, 0) + [1], List.filled_by(21, i => i % 2), List.filled_by(21, i => 100 * i))

  totals = List.filled_by(99, i => 1000 * i) + losses.map(lost => 99_000 - lost)
  rounds = List.filled_by(totals.size, i => "new {i} Cache {totals[i]}\nroot cache {i}\ngc\n")
  with_tool(() => {
    outcome = run_command("", input: "type Cache\n{rounds.join("")}")
    expect outcome.stdout.contains("No steady leaks.\n\nGREW, BUT NOT STEADILY\n\nCache: ")
    expect outcome.exit_code == 0
  })
}

const shared_string = """
  type App rows name tags[]
  type util.List items[]
  type util.Set list
  type String
  new 1 App 16
  root app 1
  new 2 util.List 32
  set 1 rows 2
  new 3 util.Set 8
  set 2 items[0] 3
  new 4 util.List 32
  set 3 list 4
  new 5 String 100
  set 4 items[0] 5
  new 6 String 5
  set 1 name 6
  gc
  set 1 tags[3] 5
  gc
  """

test "--summaries ends each collection with its holders" with scenarios {
  with_tool(() => {
    expect run_command("--summaries --library util.*", input: shared_string) == CommandResult {
      stdout: """
        Collection 1: 193 live bytes
          App: 16
            <- root app: 16 in 1 object
          util.List: 64
            <- App.rows: 32 in 1 object
            <- util.Set.list: 32 in 1 object
          util.Set: 8
            <- util.List.items[]: 8 in 1 object
          String: 105
            <- App.name: 5 in 1 object
            <- util.List.items[]: 100 in 1 object
          holder App.rows: 172
          holder root app: 21
        Collection 2: 193 live bytes
          App: 16
            <- root app: 16 in 1 object
          util.List: 64
            <- App.rows: 32 in 1 object
            <- util.Set.list: 32 in 1 object
          util.Set: 8
            <- util.List.items[]: 8 in 1 object
          String: 105
            <- App.name: 5 in 1 object
            <- App.tags[]: 100 in 1 object
          holder App.rows: 72
          holder App.tags[]: 100
          holder root app: 21
        2 collections, ending with 193 live bytes. It takes at least 6 to judge growth.

        """,
    }

    // With no library types, a list's own array is the holder.
    expect run_command("-s --holders", input: shared_string).stdout
      .contains("  holder root app: 53\n  holder util.List.items[]: 140\nCollection 2")
  })
}

test "a library name that matches no type is refused" with scenarios {
  trace = "type HashMap table\n" + "gc\n".repeat(each(0, 6))
  with_tool(() => {
    for name in ["Hashmap", "Hash", "HashMaps*", "*Map", "H*p"] {
      expect run_command("--library {name}", input: trace)
        == refusal("no declared type matches --library {name}")
    }

    expect run_command("--library A --library HashMap --library B*", input: trace)
      == refusal("no declared type matches --library A or --library B*")
    expect run_command("--library *") == refusal("no declared type matches --library *")
  })
}

test "a library type may be declared as late as the last line" with scenarios {
  name = each("HashMap", "HashMap*", "H*", "*")
  with_tool(() => {
    expect run_command("--library {name}", input: "gc\ntype HashMap table").exit_code == 0
  })
}

test "a holder that objects only move into doesn't leak" with scenarios {
  jobs = List.filled_by(20, i => "new {i + 2} Job 100, set 1 waiting[{i}] {i + 2}").join(",")
  trace = with_rounds(
    "type Worker waiting[] done[], type Job, new 1 Worker 16, root worker 1, {jobs}",
    12,
    i => "set 1 done[{i - 1}] {i + 1}, set 1 waiting[{i - 1}] null",
  )

  with_tool(() => {
    expect run_command("--holders", input: trace) == CommandResult {
      stdout: """
        12 collections, ending with 2,016 live bytes.

        No leaking holders.

        No steady leaks.

        """,
    }
  })
}

test "leaking holders go by their pace since they began, and then by name" with scenarios {
  setup = "type Cache blob, type Audit lines[], type String, new 1 Cache 16, root cache 1,"
    + "new 2 Audit 16, root audit 2"
  trace = with_rounds(setup, 100, i => {
    blob = 200_000 - 10_000 * (i / 10) + 10_000 * (i % 3)
    audit = if i > 60 { "new {3000 + i} String 50, set 2 lines[{i}] {3000 + i}" } else { "" }
    "new {1000 + i} String {blob}, set 1 blob {1000 + i},"
      + "new {2000 + i} String 50, root handles[{i}] {2000 + i}, {audit}"
  })

  with_tool(() => {
    expect run_command("--holders", input: trace) == CommandResult {
      exit_code: 1,
      stdout: """
        100 collections, ending with 117,032 live bytes.

        LEAKING HOLDERS

        Audit.lines[]: 2,000 bytes, gaining 50 a collection from collection 60 (score 95)
          String: 2,000, growing
          <- root audit

        root handles[]: 5,000 bytes, gaining 50 a collection from collection 1 (score 100)
          String: 5,000, growing

        No type leaks steadily.

        """,
    }
  })
}

test "under 6 collections, --holders changes nothing in the report" with scenarios {
  trace = with_rounds("type A", each(0..6), i => "new {i} A 8, root all[{i}] {i}")
  with_tool(() => {
    expect run_command("--holders", input: trace) == run_command("", input: trace)
  })
}

test "just the holders that gain evenly are reported, whatever else has their type" (
  plans: Plans,
  extra: u8,
) with scenarios {
  // Every root has a T0, and one that swings keeps that type from ever stopping.
  count = 6 + extra % 30
  trace = with_rounds("type T0", count, i => {
    var lines: List<Text> = ["new {i} T0 {(i % 2) << 30}, root noise {i}"]
    for number, plan in plans {
      id = 100 * (number + 1) + i
      lines.push("new {id} T0 {plan.bytes_at(i - 1, count)}, root r{number} {id}")
    }

    lines.join(",")
  })

  with_tool(() => {
    outcome = run_command("--holders", input: trace)
    for number, plan in plans {
      expect outcome.stdout.count("\nroot r{number}: ") == Int(plan.course == :even)
    }

    type_leaks = run_command("", input: trace).exit_code == 1
    expect outcome.exit_code == Int(type_leaks or plans.any(plan => plan.course == :even))
  })
}

test "a leaking holder gives the total with those inside it, which come later" with scenarios {
  setup = "type Server sessions, type Session attrs, type List items[], type String,"
    + "new 1 Server 16, root server 1, new 2 List 32, set 1 sessions 2"
  trace = with_rounds(setup, 12, i => {
    "new 1{i} Session 40, set 2 items[{i}] 1{i}, new 2{i} List 32, set 1{i} attrs 2{i},"
      + "new 3{i} String 500, set 2{i} items[0] 3{i}"
  })

  with_tool(() => {
    (_, some(as_today)) =
      run_command("", input: trace).stdout.cut_text("bytes.\n") else panic("there's a first line")
    expect run_command("--holders --library List", input: trace) == CommandResult {
      exit_code: 1,
      stdout: """
        12 collections, ending with 6,912 live bytes.

        LEAKING HOLDERS

        Server.sessions: 512 bytes, gaining 40 a collection from collection 1 (score 100)
          Session: 480, growing
          List: 32
          with the holders inside it: 6,896
          <- root server

        Session.attrs: 6,384 bytes, gaining 532 a collection from collection 1 (score 100), as Session leaks
          String: 6,000, growing
          List: 384, growing
          <- List.items[]
          <- Server.sessions
          <- root server
        {as_today}
        """,
    }
  })
}

test "a holder's leak is found though a cache frees more of its type" with scenarios {
  setup = "type App cache[] lines[], type String, new 1 App 16, root app 1,"
    + "new 2 String 100000, set 1 cache[0] 2"
  trace = with_rounds(setup, 100, i => {
    flush = if i == 70 { "set 1 cache[0] null" } else { "" }
    "{flush}, new {i + 2} String 100, set 1 lines[{i}] {i + 2}"
  })

  with_tool(() => {
    expect run_command("", input: trace).exit_code == 0
    expect run_command("--holders", input: trace) == CommandResult {
      exit_code: 1,
      stdout: """
        100 collections, ending with 10,016 live bytes.

        LEAKING HOLDERS

        App.lines[]: 10,000 bytes, gaining 100 a collection from collection 1 (score 100)
          String: 10,000, growing
          <- root app

        No type leaks steadily.

        """,
    }
  })
}

// Its Buckets have the id after its own.
fn new_map(id: Int, place: Str) -> Text {
  "new {id} HashMap 48, set {place} {id}, new {id + 1} Buckets 256, set {id} table {id + 1}"
}

fn put(map: Int, key: Int, id: Int, value: Str) -> Text {
  "new {id} {value}, new 9{id} Entry 32, set {map + 1} slots[{key}] 9{id}, set 9{id} value {id}"
}

fn put_order(map: Int, key: Int) -> Text {
  id = 100 * map + key
  "{put(map, key, id, "Order 120")}, new 8{id} String 20, set {id} name 8{id}"
}

test "a field is one holder in all of its objects, with its maps and what's in them"
    with scenarios {
  setup = [
    "type App tenants cache, type Tenant orders, type HashMap table, type Buckets slots[]",
    "type Entry value, type Order name, type String, type Image, new 1 App 16, root app 1",
  ].join(",")
    + ",{new_map(2, "1 tenants")}, {new_map(4, "1 cache")},"
    + "{put(2, 0, 6, "Tenant 40")}, {new_map(8, "6 orders")},"
    + "{put(2, 1, 10, "Tenant 40")}, {new_map(12, "10 orders")}"
  trace = with_rounds(setup, 12, i => {
    image = if i <= 4 { put(4, i, 400 + i, "Image 5000") } else { "" }
    "{image}, {put_order(8, i)}, {put_order(12, i)}"
  })

  with_tool(() => {
    expect run_command("--library HashMap --library Buckets --library Entry", input: trace)
      == CommandResult {
        exit_code: 1,
        stdout: """
          12 collections, ending with 25,632 live bytes.

          LEAKING HOLDERS

          Tenant.orders: 4,736 bytes, gaining 344 a collection from collection 1 (score 100)
            Order: 2,880, growing
            Entry: 768, growing
            Buckets: 512
            String: 480, growing
            HashMap: 96
            <- Entry.value
            <- Buckets.slots[]
            <- HashMap.table
            <- App.tenants
            <- root app

          STEADY LEAKS

          Order: 2,880 bytes, gaining 240 a collection from collection 1 (score 100)
            <- Entry.value      growing
            <- Buckets.slots[]  growing
            <- HashMap.table    CONTAINER: the Buckets here
            <- Tenant.orders
            <- Entry.value
            <- Buckets.slots[]
            <- HashMap.table
            <- App.tenants
            <- root app

          Entry: 960 bytes, gaining 73 a collection from collection 1 (score 100)
            <- Buckets.slots[]  growing
            <- HashMap.table    CONTAINER: the Buckets here
            <- Tenant.orders
            <- Entry.value
            <- Buckets.slots[]
            <- HashMap.table
            <- App.tenants
            <- root app

          String: 480 bytes, gaining 40 a collection from collection 1 (score 100)
            <- Order.name       growing
            <- Entry.value      growing
            <- Buckets.slots[]  growing
            <- HashMap.table    CONTAINER: the Buckets here
            <- Tenant.orders
            <- Entry.value
            <- Buckets.slots[]
            <- HashMap.table
            <- App.tenants
            <- root app

          GREW, BUT NOT STEADILY

          Image: 20,000 bytes, level since collection 4 (score 45)
            <- Entry.value      growing
            <- Buckets.slots[]  growing
            <- HashMap.table    CONTAINER: the Buckets here
            <- App.cache
            <- root app

          """,
      }
  })
}

// A Bus gains a Listener at each of 12 collections, and then the trace goes on with `ending`.
fn bus_trace(ending: Str) -> Text {
  setup = "type Bus listeners retired,type List items[],type Listener,new 1 Bus 16,root bus 1,"
    + "new 2 List 32,set 1 listeners 2"
  rounds = with_rounds(setup, 12, i => "new {i + 2} Listener 100,set 2 items[{i - 1}] {i + 2}")
  "{rounds}\n{ending.replace(",", "\n")}"
}

const listener_chain = """
    <- List.items[]   growing
    <- Bus.listeners  CONTAINER: the List here
    <- root bus
  """

test "--until finds a leak that one last collection hides" with scenarios {
  with_tool(() => {
    expect run_command("--until 12", input: bus_trace("gc")) == CommandResult {
      exit_code: 1,
      stdout: """
        12 collections, ending with 1,248 live bytes.

        STEADY LEAKS

        Listener: 1,200 bytes, gaining 100 a collection from collection 1 (score 100)
        {listener_chain}

        """,
    }
  })
}

test "--until finds a leak and its holder before a shutdown" with scenarios {
  with_tool(() => {
    expect run_command("--until 12 --library List", input: bus_trace("root bus null,gc,gc"))
      == CommandResult {
        exit_code: 1,
        stdout: """
          12 collections, ending with 1,248 live bytes.

          LEAKING HOLDERS

          Bus.listeners: 1,232 bytes, gaining 100 a collection from collection 1 (score 100)
            Listener: 1,200, growing
            List: 32
            <- root bus

          STEADY LEAKS

          Listener: 1,200 bytes, gaining 100 a collection from collection 1 (score 100)
          {listener_chain}

          """,
      }
  })
}

test "--until takes no notice of a later move or a later leak" with scenarios {
  notes = with_rounds("type Note,set 1 retired 2,set 1 listeners null", 18, i => {
    "new {i + 14} Note 500,set 2 items[{i + 11}] {i + 14}"
  })

  with_tool(() => {
    expect run_command("--until 8", input: bus_trace(notes)) == CommandResult {
      exit_code: 1,
      stdout: """
        8 collections, ending with 848 live bytes.

        STEADY LEAKS

        Listener: 800 bytes, gaining 100 a collection from collection 1 (score 100)
        {listener_chain}

        """,
    }
  })
}

test "--until ends the summaries, and can't judge under 6 collections" with scenarios {
  with_tool(() => {
    expect run_command("--until 2 --summaries --holders", input: bus_trace("")) == CommandResult {
      stdout: """
        Collection 1: 148 live bytes
          Bus: 16
            <- root bus: 16 in 1 object
          List: 32
            <- Bus.listeners: 32 in 1 object
          Listener: 100
            <- List.items[]: 100 in 1 object
          holder List.items[]: 100
          holder root bus: 48
        Collection 2: 248 live bytes
          Bus: 16
            <- root bus: 16 in 1 object
          List: 32
            <- Bus.listeners: 32 in 1 object
          Listener: 200
            <- List.items[]: 200 in 2 objects
          holder List.items[]: 200
          holder root bus: 48
        2 collections, ending with 248 live bytes. It takes at least 6 to judge growth.

        """,
    }
  })
}

test "--until changes nothing from the trace's last collection on, however large it is"
    with scenarios {
  last = each("13", "14", "9223372036854775807", "9223372036854775808", "9".repeat(40))
  with_tool(() => {
    expect run_command("--until {last}", input: bus_trace("gc")) == CommandResult {
      stdout: """
        13 collections, ending with 1,248 live bytes.

        No steady leaks.

        GREW, BUT NOT STEADILY

        Listener: 1,200 bytes, level since collection 12 (score 100)
        {listener_chain}

        """,
    }
  })
}

test "--until takes only a whole number, 1 or more" with scenarios {
  with_tool(() => {
    for value in [" 0", " 00", " last", " -1", " +1", " 1.5", " 1e3", " 0x10", " 1,000", "=", ""] {
      outcome = run_command("--until{value}", input: bus_trace(""))
      expect outcome.exit_code == 2 and outcome.stdout == "" and outcome.stderr.contains("--until")
    }

    expect run_command("--until {"0".repeat(40)}7", input: bus_trace("")).stdout
      .starts_with("7 collections,")
    expect run_command("--help").stdout.contains("--until N")
  })
}

test "a mistake after --until's collection is still refused" (mistake: Mistake) with scenarios {
  trace = "type Leaf\ntype Bag left items[]\ngc\nnew 900 Bag 8\nroot held 900\ngc\n{mistake.line}"
  with_tool(() => {
    expect run_command("--until 1", input: trace) == refusal("line 7: {mistake.message}")
  })
}

test "collections after --until's still free their garbage" with scenarios {
  shutdown = "root bus null,gc"
  with_tool(() => {
    expect run_command("--until 12", input: bus_trace("{shutdown},new 1 Bus 16")).exit_code == 1
    expect run_command("--until 12", input: bus_trace("{shutdown},root bus 1"))
      == refusal("line 46: object 1 was never allocated, or has been collected")
  })
}

const other_options = ["", "--summaries", "--holders", "--summaries --library Bag --library P*"]

test "--until gives the answer for a trace that's cut there by hand" (seed: u64, pace: u8)
    with scenarios {
  var rng = random.new(seed), plain = Model {}, cuts = List<Text>()
  for round in 0..16 {
    for _ in 0..pace % 12 { plain.random_step(edit rng) }
    plain.point(none, "log", round, plain.allocate("Pair", rng.below(50)))
    plain.collect()
    cuts.push(plain.lines.join("\n"))
    plain.lines.extend(["type Late{round} next", "root late{round} null"])
  }

  last = 1 + rng.below(cuts.size)
  with_tool(() => {
    scenarios.write_file("whole.trace", plain.lines.join("\n"))
    for options in other_options {
      by_hand = run_command(options, input: cuts[last - 1])
      expect by_hand.stdout.contains("{last.with_noun("collection", "collections")}, ending with")
      expect run_command("--until {last} {options}", input: plain.lines.join("\n")) == by_hand
      expect run_command("whole.trace --until {last} {options}") == by_hand
    }
  })
}

test "a library type has to be declared by --until's collection, if there is one" with scenarios {
  trace = "gc\ntype List\ngc\ntype Map"
  with_tool(() => {
    expect run_command("--until 1 --library List", input: trace)
      == refusal("no declared type matches --library List")
    expect run_command("--until 2 --library List", input: trace).exit_code == 0
    expect run_command("--until 2 --library Map", input: trace)
      == refusal("no declared type matches --library Map")
    expect run_command("--until 3 --library Map", input: trace).exit_code == 0
  })
}

// The list gains 100 bytes at each collection, and a cache's fall hides that from Text's total.
fn shared_list_trace(setup: Str, list: Int, cache: Str, loader: Str) -> Text {
  with_rounds(setup, 24, i => {
    event = match i {
      17 => "new 99 Text 1000, {cache} 99"
      20 => "{loader} null"
      else => ""
    }

    "new {100 + i} Text 100, set {list} items[{i}] {100 + i}, {event}"
  })
}

test "clearing another root doesn't hide the leak in a list that two roots share" with scenarios {
  setup = "type List items[], type Text, type Loader, new 1 Loader 16, root loader 1,"
    + "new 2 Text 1000000, root cache 2, new 3 List 16, root producer 3, root consumer 3"
  trace = shared_list_trace(setup, 3, "root cache", "root loader")
  with_tool(() => {
    expect run_command("--library List", input: trace) == CommandResult {
      exit_code: 1,
      stdout: """
        24 collections, ending with 3,416 live bytes.

        LEAKING HOLDERS

        root producer: 2,416 bytes, gaining 100 a collection from collection 1 (score 100)
          Text: 2,400, growing
          List: 16

        No type leaks steadily.

        """,
    }
  })
}

test "clearing another element of an array doesn't hide the leak in a list that two fields share"
    with scenarios {
  setup = "type App parts[] cache, type Loader, type Producer queue, type Consumer queue,"
    + "type List items[], type Text, new 1 App 16, root app 1, new 2 Text 1000000, set 1 cache 2,"
    + "new 3 Loader 16, set 1 parts[0] 3, new 4 Producer 16, set 1 parts[1] 4,"
    + "new 5 Consumer 16, set 1 parts[2] 5, new 6 List 16, set 4 queue 6, set 5 queue 6"
  trace = shared_list_trace(setup, 6, "set 1 cache", "set 1 parts[0]")
  with_tool(() => {
    expect run_command("--library List", input: trace) == CommandResult {
      exit_code: 1,
      stdout: """
        24 collections, ending with 3,464 live bytes.

        LEAKING HOLDERS

        Producer.queue: 2,416 bytes, gaining 100 a collection from collection 1 (score 100)
          Text: 2,400, growing
          List: 16
          <- App.parts[]
          <- root app

        No type leaks steadily.

        """,
    }
  })
}

test "a file may have comments and hex numbers, and use a dead object's id again" with scenarios {
  rounds = List.filled_by(6, i => {
    id = 10 + i
    "new 0xff Scratch 9000\nnew 0x{id.hex(1)} Handle 100\nroot handles[0x{i + 1}] {id}\ngc\n"
  })

  types = "# handles that are never closed\ntype Handle  # no fields\ntype Scratch\n\n"
  with_tool(() => {
    scenarios.write_file("day.trace", types + rounds.join(""))
    expect run_command("day.trace") == CommandResult {
      exit_code: 1,
      stdout: """
        6 collections, ending with 600 live bytes.

        STEADY LEAKS

        Handle: 600 bytes, gaining 100 a collection from collection 1 (score 100)
          <- root handles[]  growing; CONTAINER: this root

        """,
    }
  })
}

test "a type that grew unevenly is headed with its floor's rise" with scenarios {
  sizes = [100, 500, 300, 900, 700, 800]
  trace = with_rounds("type Buffer", 6, i => "new {i} Buffer {sizes[i - 1]}, root buffer {i}")
  with_tool(() => {
    expect run_command("", input: trace) == CommandResult {
      stdout: """
        6 collections, ending with 800 live bytes.

        No steady leaks.

        GREW, BUT NOT STEADILY

        Buffer: 800 bytes, its floor up by 700 in all (score 80)
          <- root buffer  CONTAINER: the Buffer here

        """,
    }
  })
}

test "an object that's made and collected after --until's collection can't be used" with scenarios {
  trace = "type A\nnew 1 A 8\nroot a 1\ngc\nnew 2 A 8\ngc\nroot b 2\n"
  with_tool(() => {
    expect run_command("--until 1", input: trace)
      == refusal("line 7: object 2 was never allocated, or has been collected")
  })
}

test "a tie goes to a plain field before an array, and to the root that has been set longest"
    with scenarios {
  trace = "type App all[] main, type Text, type Blob, new 1 App 16, root app 1,"
    + "new 2 Text 100, set 1 all[0] 2, set 1 main 2, new 3 Blob 40, root a 3, root b 3, gc,"
    + "root a null, root a 3, gc"
  with_tool(() => {
    expect run_command("--summaries --holders", input: trace.replace(",", "\n")) == CommandResult {
      stdout: """
        Collection 1: 156 live bytes
          App: 16
            <- root app: 16 in 1 object
          Text: 100
            <- App.main: 100 in 1 object
          Blob: 40
            <- root a: 40 in 1 object
          holder root a: 40
          holder root app: 116
        Collection 2: 156 live bytes
          App: 16
            <- root app: 16 in 1 object
          Text: 100
            <- App.main: 100 in 1 object
          Blob: 40
            <- root b: 40 in 1 object
          holder root app: 116
          holder root b: 40
        2 collections, ending with 156 live bytes. It takes at least 6 to judge growth.

        """,
    }
  })
}

// Svc.log gains an Event at each collection, and `change` comes just before the one numbered `at`.
fn log_trace(count: Size, at: Int, change: Str) -> Text {
  with_rounds(service_log, count, i => {
    "new {i + 3} Event 100, set 3 items[{i}] {i + 3}, {if i == at { change } else { "" }}"
  })
}

test "a root that comes at the last of 6 collections is in no chain" with scenarios {
  with_tool(() => {
    expect run_command("--holders", input: log_trace(6, 6, "root stack[0] 2")) == CommandResult {
      exit_code: 1,
      stdout: """
        6 collections, ending with 648 live bytes.

        LEAKING HOLDERS

        List.items[]: 600 bytes, gaining 100 a collection from collection 1 (score 100)
          Event: 600, growing
          <- Svc.log
          <- App.svc
          <- root app

        STEADY LEAKS

        Event: 600 bytes, gaining 100 a collection from collection 1 (score 100)
          <- List.items[]  growing
          <- Svc.log       CONTAINER: the List here
          <- App.svc
          <- root app

        """,
    }
  })
}

test "a root is named if the leak has moved to it, or if it has been there since halfway"
    with scenarios {
  (at, change) = each((24, "root stack[0] 3, set 2 log null"), (12, "root stack[0] 3"))
  with_tool(() => {
    expect run_command("", input: log_trace(24, at, change)) == CommandResult {
      exit_code: 1,
      stdout: """
        24 collections, ending with 2,448 live bytes.

        STEADY LEAKS

        Event: 2,400 bytes, gaining 100 a collection from collection 1 (score 100)
          <- List.items[]  growing
          <- root stack[]  CONTAINER: the List here

        """,
    }
  })
}

test "a tree's faster branch is in the chain, and the other is a see also" with scenarios {
  setup = "type Tree top, type Node left right, new 1 Tree 16, root tree 1,"
    + "new 2 Node 40, set 1 top 2"
  trace = with_rounds(setup, 6, i => {
    id = 3 * i
    (left_end, right_end) = if i == 1 { (2, 2) } else { (id - 2, id - 1) }
    "new {id} Node 40, set {left_end} left {id}, new {id + 1} Node 40, set {id} left {id + 1},"
      + "new {id + 2} Node 40, set {right_end} right {id + 2}"
  })

  with_tool(() => {
    expect run_command("", input: trace) == CommandResult {
      exit_code: 1,
      stdout: """
        6 collections, ending with 776 live bytes.

        STEADY LEAKS

        Node: 760 bytes, gaining 120 a collection from collection 1 (score 100)
          <- Node.left  growing
          <- Tree.top   CONTAINER: the Node here; see also Node.right
          <- root tree

        """,
    }
  })
}
