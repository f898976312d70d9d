import ./heap { Address }
import ./schema { FieldId, TypeId }
import ./trace { FieldName, Place }

type Placer { schema: Schema, nesting: Nesting }

fn placer() -> Placer {
  var schema = Schema.new()
  schema.declare("List", [FieldName { name: "items", is_array: true }])
  schema.declare("Node", [FieldName { name: "next" }, FieldName { name: "item" }])
  schema.declare("Dir", [FieldName { name: "children" }])
  schema.declare("Leaf", [])
  for number in 0..9 {
    schema.declare("Op{number}", [FieldName { name: "left" }, FieldName { name: "right" }])
  }

  _ = schema.find_or_add_root(Place { name: "top" })
  Placer { schema, nesting: Nesting.new() }
}

// Collects a heap that's one path from the root, such as "List items Leaf". It gives each object's
// level, with a * for a loop.
fn Placer.levels(edit self, path: Str) -> Text {
  var reached = List<Reached>(), field = FieldId(@schema.fields.size - 1)
  for position, words in path.words().list().chunks(2).list() {
    type_id = @schema.find_type(words[0])
    parent: u32? = if position == 0 { none } else { u32(position - 1) }
    reached.push(Reached { address: Address(position), type_id, bytes: 8, field, parent })
    if words.size == 2 { field = @schema.types[type_id].fields_by_name[words[1]] }
  }

  placements = @nesting.place(@schema, reached)

  // The short cut for a heap with no nesting changes nothing.
  expect placements == @nesting.place_nested(@schema, reached)
  placements.map(each => "{each.level}{if each.is_loop { "*" } else { "" }}").join(" ")
}

test "a level begins where a type comes up again" {
  var heap = placer()
  expect heap.levels("List items Dir children List items Dir children List") == "0 0 1 1 2"
  expect heap.levels("List items List items List items Leaf") == "0 1 2 2"
}

test "a linked list stays in its level, even inside another" {
  var heap = placer()
  expect heap.levels("Node next Node next Node item Leaf") == "0 0* 0* 0"
  expect heap.levels("Node next Node item Node next Node item Leaf") == "0 0* 1 1* 1"
}

test "a link that leads more than 9 deep is a loop" {
  var heap = placer()
  expect heap.levels("List items ".repeat(8) + "List") == "0 1 2 3 4 5 6 7 8"
  heap = placer()
  expect heap.levels("List items ".repeat(9) + "List") == "0" + " 0*".repeat(9)
}

test "a link that leads 3 deep and then deeper is a loop from then on" {
  var heap = placer()
  expect heap.levels("List items List") == "0 1"
  expect heap.levels("List items List items List") == "0 1 2"
  expect heap.levels("List items List items List") == "0 1 2"
  expect heap.levels("List items List items List items List") == "0 0* 0* 0*"
  expect heap.levels("List items List") == "0 0*"
}

test "a tree that's made of lists isn't confused with a list that it's in" {
  var heap = placer()
  tree = "Dir children List items ".repeat(10) + "Dir"
  expect heap.levels(tree) == "0 0" + " 0*".repeat(19)
  expect heap.levels("List items Node item {tree}") == "0 0 0 1 1" + " 1*".repeat(18)
}

test "a type is a tree's node once two of its fields have each pointed at more than 8 types" {
  var heap = placer()
  for number in 0..9 { _ = heap.levels("Op0 left Op{number}") }
  for number in 0..8 { _ = heap.levels("Op0 right Op{number}") }
  expect heap.levels("Op0 left Op0 right Op1") == "0 1 1"
  _ = heap.levels("Op0 right Leaf")
  expect heap.levels("Op0 left Op0 right Op0 left Leaf") == "0 0* 0* 0"

  // A container inside the tree still has a level of its own.
  expect heap.levels("List items Op0 left Op0 left List items Op0 left Op0") == "0 0 0* 1 1 1*"
}

test "a field's name is a list's once a run of it has changed type more than 12 times" {
  var heap = placer()
  turn = List.filled_by(7, i => "Op{i} left ").join("")
  expect heap.levels("{turn}{turn}".trim_suffix("left ")) == "0 0 0 0 0 0 0 1 1 1 1 1 1 1"
  heap = placer()
  expect heap.levels("{turn}{turn}Op0") == "0 0 0 0 0 0 0" + " 0*".repeat(8)

  // That goes for links that weren't in the run, but not for another name.
  expect heap.levels("Op8 left Op7 left Op8 right Op7") == "0 0 0* 1"
}

test "the nearest object of the same type is the one found by climbing" (choices: List<(u8, u8)>) {
  var reached = List<Reached>()
  for position, (choice, kind) in choices {
    back = Int(choice) % 5
    parent: u32? = if back < position and choice < 240 { u32(position - 1 - back) } else { none }
    type_id = TypeId(Int(kind) % 3)
    reached.push(Reached { address: Address(0), type_id, bytes: 8, field: FieldId(0), parent })
  }

  for position, found in nearest_alike(reached, 3, at => Int(reached[at].type_id)) {
    var above = reached[position].parent
    while above is some(other) and reached[other].type_id != reached[position].type_id {
      above = reached[other].parent
    }

    expect found == above
  }
}
