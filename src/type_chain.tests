import random
import ./growth { Trend }
import ./helpers/harness { replayed, scene }
import ./helpers/model { Model }
import ./helpers/setups { one_session }

const two_maps = """
  type App config sessions, type Map table, type Array items[], type Text, type User
  new 1 App 8, root app 1
  new 2 Map 8, set 1 config 2, new 3 Array 8, set 2 table 3
  new 4 Map 8, set 1 sessions 4, new 5 Array 8, set 4 table 5
  new 6 Text 99999, set 3 items[0] 6
  """

test "of two maps that look alike, the chain leads to the one that swells" {
  found = scene(two_maps, i => "new 1{i} Text 10, set 5 items[{i}] 1{i}")
  expect found.chain_of("Text") == "Array.items[] < Map.table* < App.sessions < root app"
}

test "two leaks through the same kind of map each lead to their own" {
  found = scene(
    two_maps,
    i => "new 1{i} Text 500, set 3 items[{i}] 1{i}, new 2{i} User 10, set 5 items[{i}] 2{i}",
  )
  expect found.chain_of("Text") == "Array.items[] < Map.table* < App.config < root app"
  expect found.chain_of("User") == "Array.items[] < Map.table* < App.sessions < root app"
}

test "a second holder of the same leak is named too" {
  found = scene(
    two_maps,
    i => "new 1{i} Text 10, set 3 items[{i}] 1{i}, new 2{i} Text 50, set 5 items[{i}] 2{i}",
  )
  expect found.chain_of("Text")
    == "Array.items[] < Map.table* < App.sessions (App.config) < root app"
}

test "a linked list's loop is taken once" {
  found = scene(
    "type List head, type Node next value, type Text, new 1 List 8, root queue 1, new 10 Node 8, set 1 head 10",
    i => "new 1{i} Node 8, set 1{i} next 1{i - 1}, set 1 head 1{i}, new 2{i} Text 8, set 1{i} value 2{i}",
  )
  expect found.chain_of("Text") == "Node.value < Node.next < List.head* < root queue"
}

test "a list whose nodes are of two types by turns shows its loop once" {
  found = scene(
    "type A b, type B a, new 10 A 8, root first 10",
    i => "new 1{i} A 8, new 2{i} B 8, set 1{i - 1} b 2{i}, set 2{i} a 1{i}",
  )
  expect found.chain_of("A") == "B.a < A.b < root first*"
  expect found.chain_of("B") == "A.b < B.a < A.b < root first*"
}

test "a back pointer isn't taken for an owner" {
  found = scene(
    "type Bus listeners[], type Listener bus, new 1 Bus 8, root bus 1",
    i => "new 1{i} Listener 8, set 1{i} bus 1, set 1 listeners[{i}] 1{i}",
  )
  expect found.chain_of("Listener") == "Bus.listeners[] < root bus*"
  expect found.chain_of("Bus") == "no growth"
}

test "one buffer that keeps growing is its own container" {
  found = scene(
    "type Log buffer, type Bytes, new 1 Log 8, root log 1",
    i => "new 1{i} Bytes {99 + i}, set 1 buffer 1{i}",
  )
  expect found.chain_of("Bytes") == "Log.buffer* < root log"
}

test "an array of roots can be the container" {
  found = scene("type Handle", i => "new 1{i} Handle 8, root handles[{i}] 1{i}")
  expect found.chain_of("Handle") == "root handles[]*"
}

test "in any heap, each live type's chain is unbroken, made of real pointers, and no longer than its objects are deep" (
  seed: u64,
  pace: u8,
) {
  var rng = random.new(seed), plain = Model {}
  for _ in 0..14 {
    for _ in 0..pace % 30 { plain.random_step(edit rng) }
    plain.collect()
  }

  found = replayed(plain.lines.join(","))
  leads = Leads.new(found.schema, Era.whole(found.history), found.history.findings())
  edges = plain.pointers.map(pointer => plain.edge(pointer))
  for name in Set.of(plain.things.values().map(thing => thing.type_name)) {
    finding = Finding { type_id: found.schema.find_type(name), trend: Trend { verdict: :uneven } }
    var held: Text? = name
    chain = leads.chain(finding)
    expect chain.size <= plain.depth_of(name)
    for step in chain {
      target = held else panic("the chain goes on past a root")
      label = found.schema.fields[step.edge.link.field].label
      edge = edges.first_where(each => each.label == label and each.target == target)
        else panic("no {label} points at a {target}")
      held = edge.owner
    }

    expect held is none
  }
}

test "a tree that keeps getting deeper shows its repeating fields once" {
  binary = scene(
    "type Tree top, type Node left right, new 1 Tree 8, root tree 1, new 10 Node 8, set 1 top 10",
    i => "new 1{i} Node 8, set 1{(i - 1) / 2} {if i % 2 == 1 { "left" } else { "right" }} 1{i}",
  )
  expect binary.chain_of("Node") == "Node.left < Tree.top* (Node.right) < root tree"

  width = each(1, 2, 3)
  wide = scene(
    "type Tree top, type Node children[], new 1 Tree 8, root tree 1, new 10 Node 8, set 1 top 10",
    i => "new 1{i} Node 8, set 1{(i - 1) / width} children[{i}] 1{i}",
  )
  expect wide.chain_of("Node") == "Node.children[] < Tree.top* < root tree"
}

test "a tree that's made of lists isn't taken for the list that it's in" {
  found = scene(
    "{one_session}, type Dir children, new 10 Dir 8, set 3 home 10",
    i => "new 2{i} List 8, set 1{i - 1} children 2{i}, new 1{i} Dir 8, set 2{i} items[0] 1{i}",
  )
  expect found.chain_of("Dir")
    == "List.items[] < Dir.children < List.items[] < Dir.children*"
      + " < Session.home < List.items[] < Server.sessions < root server"
}

test "a list that grows far down a linked list that doesn't" {
  nodes = List.filled_by(50, i => "new {i + 11} Node 8, set {i + 10} next {i + 11}").join(",")
  found = scene(
    "type Node next log, type Log lines[], type Line, new 10 Node 8, root first 10, {nodes},"
      + "new 2 Log 8, set 40 log 2",
    i => "new 7{i} Line 8, set 2 lines[{i}] 7{i}",
  )
  expect found.chain_of("Line") == "Log.lines[] < Node.log* < Node.next < root first"
}

test "a second holder of the same leak is named even if it's in another level" {
  found = scene(
    "{one_session}, new 5 List 8, set 1 spare 5",
    i => "new 1{i} Event 50, set 4 items[{i}] 1{i}, new 2{i} Event 10, set 5 items[{i}] 2{i}",
  )
  expect found.chain_of("Event")
    == "List.items[] < Session.history* < List.items[] < Server.sessions (Server.spare) < root server"
}

test "a tree whose nodes hold other things too is one container, even if it gets no deeper" {
  found = scene(
    "type Node children[] item, type Text, new 1 Node 8, root tree 1, new 2 Node 8, new 3 Node 8,"
      + "set 1 children[0] 2, set 1 children[1] 3",
    i => "new 1{i} Node 8, set {3 - i % 2} children[{i}] 1{i}, new 2{i} Text 8, set 1{i} item 2{i}",
  )
  expect found.chain_of("Text") == "Node.item < Node.children[] < root tree*"
}

test "a list that holds nothing but lists is told apart from them" {
  found = scene(
    "type List items[], new 1 List 8, root rows 1, new 2 List 8, set 1 items[0] 2",
    i => "new 1{i} List 8, set 2 items[{i}] 1{i}",
  )
  expect found.chain_of("List") == "List.items[] < List.items[]* < root rows"
}

test "a tree of several types that keeps growing is one container" {
  types = List.filled_by(5, i => "type Node{i} left right").join(",")
  found = scene(
    "{types}, type Tree top, new 1 Tree 8, root tree 1, new 10 Node0 8, set 1 top 10",
    i => {
      "new 1{i} Node{(i - 1) % 5} 8, set 1{(i - 1) / 2} {if i % 2 == 1 { "left" } else { "right" }} 1{i}"
    },
  )

  expect found.chain_of("Node{each(0..5)}").contains("Tree.top*")
}

test "a list that grows in one node of a tree of several types is named" {
  found = scene(
    "type A b log, type B a, type Log lines[], type Line, new 1 A 8, root tree 1, new 2 B 8,"
      + "set 1 b 2, new 3 A 8, set 2 a 3, new 4 Log 8, set 3 log 4",
    i => "new 1{i} Line 8, set 4 lines[{i}] 1{i}",
  )
  expect found.chain_of("Line") == "Log.lines[] < A.log* < B.a < A.b < root tree"
}

test "a linked list's loop is taken, though something steadier hangs from its head" {
  found = scene("type Node next value, type Text, type Bytes, new 10 Node 8, root first 10", i => {
    node = "new 1{i} Node 8, set 1{max(i - 8, 0)} next 1{i}, new 3{i} Text 8, set 1{i} value 3{i},"
    "{if i % 8 == 1 { node } else { "" }} new 2{i} Bytes {99 + i}, set 10 value 2{i}"
  })

  expect found.chain_of("Text").starts_with("Node.value < Node.next < root first")
}

test "a node of a linked list is named if its own array grows" {
  found = scene(
    "type Node next lines[], type Line, new 1 Node 8, root first 1, new 2 Node 8, set 1 next 2",
    i => "new 1{i} Line 8, set 2 lines[{i}] 1{i}",
  )
  expect found.chain_of("Line") == "Node.lines[] < Node.next* < root first"
}

test "a map that never held the type isn't blamed, in a trace of more than 64 types" {
  unused = List.filled_by(62, i => "type Unused{i}").join(",")
  found = scene(
    "{two_maps}, {unused}, type Guest",
    i => "new 1{i} Text 500, set 3 items[{i}] 1{i}, new 2{i} Guest 10, set 5 items[{i}] 2{i}",
  )
  expect found.chain_of("Guest") == "Array.items[] < Map.table* < App.sessions < root app"
}

// Adds objects, each given as its type and bytes, to one of the two maps' arrays.
fn add_to(array: Int, i: Int, objects: [Str]) -> Text {
  List
    .filled_by(objects.size, number => {
      id = "{array}{number}{i}"
      "new {id} {objects[number]}, set {array} items[{id}] {id}"
    })
    .join(",")
}

test "between equal leaks of a type, the chain goes where all types together gain most" {
  (busier, other, holders) =
    each((3, 5, "App.config (App.sessions)"), (5, 3, "App.sessions (App.config)"))
  found = scene(
    two_maps,
    i => "{add_to(busier, i, ["User 10", "Text 9"])}, {add_to(other, i, ["User 10"])}",
  )
  expect found.chain_of("User") == "Array.items[] < Map.table* < {holders} < root app"
}

test "a leak in large batches comes before a small steady one" {
  found = scene(two_maps, i => {
    "{add_to(3, i, ["User 10"])}, {if i % 7 == 2 { add_to(5, i, ["User 200"]) } else { "" }}"
  })

  expect found.chain_of("User")
    == "Array.items[] < Map.table* < App.sessions (App.config) < root app"
}

test "a type that has left a leaking map for another is followed there" {
  moved = each(13, 21, 24)
  found = scene(two_maps, i => {
    "{add_to(3, i + 100, ["Text 500"])}, {add_to(if i < moved { 3 } else { 5 }, i, ["User 10"])}"
  })

  expect found.chain_of("User") == "Array.items[] < Map.table* < App.sessions < root app"
}

test "a cache that has filled up isn't blamed on a leaking map that got one of its type" {
  found = scene(two_maps, i => {
    leak = add_to(3, i, if i == 6 { ["Text 500", "User 10"] } else { ["Text 500"] })
    "{leak}, {if i < 11 { add_to(5, i, ["User 10"]) } else { "" }}"
  })

  expect found.chain_of("User").contains("Map.table* < App.sessions")
}

test "a linked list's loop isn't taken for a type that only grows at its head" {
  found = scene(
    "type Node next item, type List items[], type User, new 1 Node 8, root first 1, new 2 List 8,"
      + "set 1 item 2, new 10 Node 8, set 1 next 10, new 3 User 8, set 10 item 3",
    i => "new 1{i} Node 8, set 1{i - 1} next 1{i}, new 2{i} User 8, set 2 items[{i}] 2{i}",
  )
  expect found.chain_of("User") == "List.items[] < Node.item* < root first"
}

test "each of a hundred types is followed to its own map, though the other holds one too" {
  types = List.filled_by(100, number => {
    "type T{number}, new 9{number}000 T{number} 8, set {5 - number % 2 * 2} items[{number + 1}] 9{number}000"
  })

  found = scene("{two_maps}, {types.join(",")}", i => {
    List
      .filled_by(100, number => {
        id = 1000 * (number + 1) + i
        "new {id} T{number} 8, set {3 + number % 2 * 2} items[{id}] {id}"
      })
      .join(",")
  })

  for number in [0, 1, 64, 99] {
    holder = if number % 2 == 0 { "App.config" } else { "App.sessions" }
    expect found.chain_of("T{number}") == "Array.items[] < Map.table* < {holder} < root app"
  }
}
