import ./trace { FieldName, Place }

// A heap of one type, Node, which has a field `next`, an array `items` and as many bytes as its id.
type Nodes { heap: Heap, schema: Schema, root: FieldId }

const node = TypeId(0)
const next = FieldId(0)
const items = FieldId(1)

fn nodes(count: Size) -> Nodes {
  var schema = Schema.new()
  schema.declare("Node", [FieldName { name: "next" }, FieldName { name: "items", is_array: true }])
  root = schema.find_or_add_root(Place { name: "first" })
  var made = Nodes { heap: Heap.new(), schema, root }
  for id in 1..=count { made.add(u64(id)) }
  made.heap.set_root(root, 0, made.heap.find(1))
  made
}

fn Nodes.add(edit self, id: u64) { @heap.allocate(@schema, id, node, Size(id)) }

fn Nodes.link(edit self, source: u64, field: FieldId, target: u64?, index: u64 = 0) {
  address: Address? = if target is some(id) { @heap.find(id) } else { none }
  @heap.store(@schema, @heap.find(source), field, index, address)
}

fn Nodes.collect(edit self) -> List<Int> {
  @heap.collect(@schema).reached.map(each => Int(each.bytes))
}

test "what a root leads to survives, and a cycle of garbage doesn't" {
  var world = nodes(5)
  world.link(1, next, 2)
  world.link(2, items, 3, index: u64.max_value())
  world.link(3, next, 1)
  world.link(4, next, 5)
  world.link(5, next, 4)
  expect world.heap.bytes_in_use == 15
  expect world.collect() == [1, 2, 3] and world.heap.bytes_in_use == 6
  expect world.heap.find(4) fails :no_such_object(4)

  world.link(2, items, none, index: u64.max_value())
  expect world.collect() == [1, 2]
  world.heap.set_root(world.root, 0, none)
  expect world.collect() == [] and world.heap.bytes_in_use == 0
}

test "an object is credited to the pointer nearest a root" {
  var world = nodes(3)
  world.link(1, next, 2)
  world.link(2, next, 3)
  world.link(1, items, 3)
  expect world.heap.collect(world.schema).reached.map(each => (each.field, each.parent))
    == [(world.root, none), (next, 0), (items, 0)]
}

test "a new object has none of the pointers of the dead one whose id it takes" {
  var world = nodes(3)
  world.link(1, next, 3)
  world.link(2, next, 3)
  world.link(2, items, 3)
  expect world.collect() == [1, 3]
  world.add(2)
  world.link(1, next, 2)
  expect world.collect() == [1, 2] and world.heap.objects.size == 2 and world.heap.slots.size == 2
}

test "an id can't be used twice, and the bytes can't overflow" {
  var world = nodes(1)
  expect world.add(1) fails :id_in_use(1)
  expect world.add(1 << 56) fails :too_large
}

test "an array's elements are marked by how long they've gone without being null" {
  var world = nodes(6)
  for id in 2..=5 { world.link(1, items, u64(id), index: u64(10 - id)) }
  world.link(1, items, none, index: 8)
  world.link(1, items, 6, index: 7)
  world.link(1, items, 2, index: 8)
  expect world.collect() == [1, 6, 4, 5, 2]
}
