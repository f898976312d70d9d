// A simulated heap with a mark-and-sweep collector. An object's bytes are only counted, so it takes
// up no more room here than its pointers need.
import ./schema { FieldId, Schema, TypeId }
import ./trace { ObjectId }

pub type Address = index of Heap.objects

// The pointers that have no slot, by their field and index. It has no entry for a null, so an array
// needs no length, and may be as sparse as a hash table.
type Table = Map<(FieldId, u64), Address>

type Object {
  id: ObjectId,
  bytes: Size,
  type_id: TypeId,
  first_slot: u32,
  elements: Box<Table>? = none,
}

pub type Heap {
  objects: List<Object> = [],
  slots: List<Address?> = [],  // Each object's plain fields, side by side.
  roots: Table = Map(),
  addresses: Map<ObjectId, Address> = Map(),
  in_use: List<Address> = [],
  free_by_slot_count: List<List<Address>> = [],  // A dead object is reused along with its slots.
  pub readonly bytes_in_use: Size = 0,
}

// A live object, and the pointer by which the marking first came to it.
pub data Reached {
  address: Address,
  type_id: TypeId,
  bytes: Size,
  field: FieldId,
  parent: u32?,  // The position of the object that has this pointer, or none for a root.
}

pub type HeapError = id_in_use(ObjectId) | no_such_object(ObjectId) | too_large

pub fn HeapError.message(self) -> Text {
  match self {
    :id_in_use(id) => "object {id} already exists"
    :no_such_object(id) => "object {id} was never allocated, or has been collected"
    :too_large => "the heap can't hold more than 2^56 bytes, or 2^32 objects or fields"
  }
}

pub fn Heap.new() -> Heap { Heap {} }

pub fn Heap.find(self, id: ObjectId) -> Address {
  @addresses.get(id) else fail HeapError.no_such_object(id)
}

pub fn Heap.type_of(self, address: Address) -> TypeId { @objects[address].type_id }

// Adds an object whose pointers are all null.
pub fn Heap.allocate(edit self, schema: Schema, id: ObjectId, type_id: TypeId, bytes: Size) {
  if @addresses.has(id) { fail HeapError.id_in_use(id) }
  bytes_in_use = Size.of(@bytes_in_use + bytes) else fail HeapError.too_large
  slot_count = schema.types[type_id].slot_fields.size
  @free_by_slot_count.grow_to(slot_count + 1, [])
  address = if @free_by_slot_count[slot_count].pop() is some(dead) {
    first_slot = @objects[dead].first_slot
    @slots[first_slot..Int(first_slot) + slot_count].fill(none)
    @objects[dead] = Object { id, bytes, type_id, first_slot }
    dead
  } else {
    fresh = Address(u32.of(@objects.size) else fail HeapError.too_large)
    first_slot = u32.of(@slots.size) else fail HeapError.too_large
    @slots.grow_by(slot_count, none)
    @objects.push(Object { id, bytes, type_id, first_slot })
    fresh
  }

  @addresses[id] = address
  @in_use.push(address)
  @bytes_in_use = bytes_in_use
}

// Sets a field of an object. The index only matters if the field is an array.
pub fn Heap.store(
  edit self,
  schema: Schema,
  source: Address,
  field: FieldId,
  index: u64,
  target: Address?,
) {
  require schema.fields[field].owner == @objects[source].type_id

  edit object = @objects[source]
  if schema.fields[field].slot is some(slot) {
    @slots[object.first_slot + slot] = target
    return
  }

  if object.elements is none { object.elements = Box.of(Table()) }
  if edit object.elements is some(elements) { set_entry(edit elements, field, index, target) }
}

pub fn Heap.set_root(edit self, root: FieldId, index: u64, target: Address?) {
  set_entry(edit @roots, root, index, target)
}

fn set_entry(edit table: Table, field: FieldId, index: u64, target: Address?) {
  if target is some(address) {
    table[(field, index)] = address
  } else {
    table.swap_remove((field, index))
  }
}

// Frees every object that no root leads to, and returns the others in breadth-first order.
pub fn Heap.collect(edit self, schema: Schema) -> List<Reached> {
  var marking = @mark(schema)
  @sweep(schema, marking.is_marked)
  take marking.reached
}

type Marking { is_marked: List<Bool>, reached: List<Reached> }

// `reached` is the queue as well as the result, so a long list of objects needs no deep stack.
fn Heap.mark(self, schema: Schema) -> Marking {
  var marking = Marking { is_marked: List.filled(@objects.size, false), reached: [] }
  marking.reached.reserve(@in_use.size)
  for (root, _), target in @roots { marking.reach(@objects, target, root, none) }

  var position = 0
  while position < marking.reached.size {
    parent = u32(position)
    object = @objects[marking.reached[position].address]
    for slot, field in schema.types[object.type_id].slot_fields {
      if @slots[object.first_slot + slot] is some(target) {
        marking.reach(@objects, target, field, parent)
      }
    }

    if object.elements is some(elements) {
      for (field, _), target in elements { marking.reach(@objects, target, field, parent) }
    }

    position += 1
  }

  marking
}

inline fn Marking.reach(
  edit self,
  objects: [Object],
  address: Address,
  field: FieldId,
  parent: u32?,
) {
  if @is_marked[Int(address)] { return }
  @is_marked[Int(address)] = true
  object = objects[Int(address)]
  @reached.push(Reached { address, type_id: object.type_id, bytes: object.bytes, field, parent })
}

fn Heap.sweep(edit self, schema: Schema, is_marked: [Bool]) {
  for address in @in_use {
    if is_marked[Int(address)] { continue }
    edit object = @objects[address]
    object.elements = none
    @addresses.swap_remove(object.id)
    @bytes_in_use -= object.bytes
    @free_by_slot_count[schema.types[object.type_id].slot_fields.size].push(address)
  }

  @in_use.retain(address => is_marked[Int(address)])
}
