// A simulated heap with a mark-and-compact collector. An object's bytes are only counted, so it
// takes up no more room here than its pointers need.
import ./schema { FieldId, Schema, TypeId }
import ./trace { ObjectId }

// An object's position in the heap, which is good until the next collection.
pub type Address = index of Heap.objects

// The pointers that have no slot, by their field and index. It has no entry for a null, so an array
// needs no length, and may be as sparse as a hash table.
type Table = Map<(FieldId, u64), Address>

type Object { bytes: Size, type_id: TypeId, first_slot: u32, elements: Box<Table>? = none }

pub type Heap {
  objects: List<Object> = [],  // From the oldest to the newest.
  ids: Set<ObjectId> = Set(),  // In the same order, so an id's position is its object's address.
  slots: List<Address?> = [],  // Each object's plain fields, side by side.
  roots: Table = Map(),
  pub readonly bytes_in_use: Size = 0,
}

// A live object, and the pointer by which the marking first came to it.
pub data Reached {
  address: Address,
  type_id: TypeId,
  bytes: Size,
  field: FieldId,
  parent: u32?,  // The position of the object that has this pointer, or none for a root.
}

pub type HeapError = id_in_use(ObjectId) | no_such_object(ObjectId) | too_large

pub fn HeapError.message(self) -> Text {
  match self {
    :id_in_use(id) => "object {id} already exists"
    :no_such_object(id) => "object {id} was never allocated, or has been collected"
    :too_large => "the heap can't hold more than 2^56 bytes, or 2^32 objects or fields"
  }
}

pub fn Heap.new() -> Heap { Heap {} }

pub fn Heap.find(self, id: ObjectId) -> Address {
  Address(@ids.position(id) else fail HeapError.no_such_object(id))
}

pub fn Heap.type_of(self, address: Address) -> TypeId { @objects[address].type_id }

// Adds an object whose pointers are all null.
pub fn Heap.allocate(edit self, schema: Schema, id: ObjectId, type_id: TypeId, bytes: Size) {
  bytes_in_use = Size.of(@bytes_in_use + bytes) else fail HeapError.too_large
  first_slot = u32.of(@slots.size) else fail HeapError.too_large
  if @objects.size > u32.max_value() { fail HeapError.too_large }
  if not @ids.add(id) { fail HeapError.id_in_use(id) }
  @slots.grow_by(schema.types[type_id].slot_fields.size, none)
  @objects.push(Object { bytes, type_id, first_slot })
  @bytes_in_use = bytes_in_use
}

// Sets a field of an object. The index only matters if the field is an array.
pub fn Heap.store(
  edit self,
  schema: Schema,
  source: Address,
  field: FieldId,
  index: u64,
  target: Address?,
) {
  require schema.fields[field].owner == @objects[source].type_id

  edit object = @objects[source]
  if schema.fields[field].slot is some(slot) {
    @slots[object.first_slot + slot] = target
    return
  }

  if object.elements is none { object.elements = Box.of(Table()) }
  if edit object.elements is some(elements) { set_entry(edit elements, field, index, target) }
}

pub fn Heap.set_root(edit self, root: FieldId, index: u64, target: Address?) {
  set_entry(edit @roots, root, index, target)
}

fn set_entry(edit table: Table, field: FieldId, index: u64, target: Address?) {
  if target is some(address) {
    table[(field, index)] = address
  } else {
    table.swap_remove((field, index))
  }
}

// Frees every object that no root leads to, and returns the others in breadth-first order.
pub fn Heap.collect(edit self, schema: Schema) -> List<Reached> {
  // Nothing is listed that a root doesn't lead to, nothing twice, and nothing is missed.
  claim (old self).bears_out(schema, result)
  claim has_no_repeats(result)
  claim (old self).stays_within(schema, result)

  var marking = @mark(schema)
  if marking.reached.size < @objects.size { @compact(schema, marking.is_marked) }
  take marking.reached
}

// Whether that root, or that field of the source, points at the target.
spec fn Heap.points(
  self,
  schema: Schema,
  source: Address?,
  field: FieldId,
  target: Address,
) -> Bool {
  address = source else return has_entry(@roots, field, target)
  object = @objects.get(Int(address)) else return false
  info = schema.types.get(Int(object.type_id)) else return false
  if object.elements is some(elements) and has_entry(elements, field, target) { return true }
  any slot, slot_field in info.slot_fields {
    slot_field == field and @slots.get(object.first_slot + slot) is some(held) and held == target
  }
}

pub spec fn Heap.has_pointer(self, schema: Schema, field: FieldId, target_type: TypeId) -> Bool {
  any source: Address?, target: Address {
    @points(schema, source, field, target)
      and @objects.get(Int(target)) is some(object)
      and object.type_id == target_type
  }
}

spec fn has_entry(table: Table, field: FieldId, target: Address) -> Bool {
  any key, held in table { key.0 == field and held == target }
}

// Whether each entry describes its object, and a pointer to it from a root or an earlier entry.
pub spec fn Heap.bears_out(self, schema: Schema, reached: [Reached]) -> Bool {
  every position, each in reached {
    @objects.get(Int(each.address)) is some(object)
      and object.type_id == each.type_id
      and object.bytes == each.bytes
      and match each.parent {
        none => @points(schema, none, each.field, each.address)
        some(parent) =>
          parent < position and @points(schema, reached[parent].address, each.field, each.address)
      }
  }
}

pub spec fn has_no_repeats(reached: [Reached]) -> Bool {
  every later, each in reached {
    every earlier in 0..later { reached[earlier].address != each.address }
  }
}

spec fn lists(reached: [Reached], address: Address) -> Bool {
  any each in reached { each.address == address }
}

// Whether every pointer from a root or from a listed object leads to a listed object.
pub spec fn Heap.stays_within(self, schema: Schema, reached: [Reached]) -> Bool {
  every field: FieldId, target: Address {
    (if @points(schema, none, field, target) { lists(reached, target) }) and every each in reached {
      if @points(schema, each.address, field, target) { lists(reached, target) }
    }
  }
}

spec fn Marking.has(self, address: Address) -> Bool { @is_marked.get(Int(address)) == true }

spec fn Marking.covers(self, heap: Heap, schema: Schema, source: Address?) -> Bool {
  every field: FieldId, target: Address {
    if heap.points(schema, source, field, target) { @has(target) }
  }
}

type Marking { is_marked: List<Bool>, reached: List<Reached> }
  claim has_no_repeats(@reached)
  claim every address: Address { @has(address) == lists(@reached, address) }

// `reached` is the queue as well as the result, so a long list of objects needs no deep stack.
fn Heap.mark(self, schema: Schema) -> Marking {
  claim @bears_out(schema, result.reached)
  claim @stays_within(schema, result.reached)

  var marking = Marking { is_marked: List.filled(@objects.size, false), reached: [] }
  marking.reached.reserve(@objects.size)
  marking.scan_roots(self, schema)

  var position = 0
  while position < marking.reached.size {
    // All that an object points at is marked by the time that the queue has passed it.
    invariant every done in 0..position {
      marking.covers(self, schema, marking.reached[done].address)
    }

    marking.scan_object(self, schema, u32(position))
    position += 1
  }

  marking
}

fn Marking.scan_roots(edit self, heap: Heap, schema: Schema) {
  proved require heap.bears_out(schema, @reached)
  claim heap.bears_out(schema, @reached)
  claim @covers(heap, schema, none)

  for (root, _), target in heap.roots { @reach(heap.objects, target, root, none) }
}

inline fn Marking.scan_object(edit self, heap: Heap, schema: Schema, position: u32) {
  proved require position < @reached.size and heap.bears_out(schema, @reached)
  claim heap.bears_out(schema, @reached)
  claim @covers(heap, schema, (old @reached)[position].address)
  claim @reached.size >= (old @reached).size
  claim every earlier, each in old @reached { @reached[earlier] == each }
  claim every address: Address {
    if (old self).has(address) { @has(address) }
  }

  object = heap.objects[@reached[position].address]
  for slot, field in schema.types[object.type_id].slot_fields {
    invariant every done in 0..slot {
      if heap.slots.get(object.first_slot + done) is some(some(target)) { @has(target) }
    }

    if heap.slots[object.first_slot + slot] is some(target) {
      @reach(heap.objects, target, field, position)
    }
  }

  if object.elements is some(elements) {
    for (field, _), target in elements { @reach(heap.objects, target, field, position) }
  }
}

inline fn Marking.reach(
  edit self,
  objects: [Object],
  address: Address,
  field: FieldId,
  parent: u32?,
) {
  if @is_marked[Int(address)] { return }
  @is_marked[Int(address)] = true
  object = objects[Int(address)]
  @reached.push(Reached { address, type_id: object.type_id, bytes: object.bytes, field, parent })
}

// Slides the live objects together, in the same order. If they were left scattered among the newer
// garbage, each later marking would miss the cache at nearly every one.
fn Heap.compact(edit self, schema: Schema, is_marked: [Bool]) {
  var live_count = 0
  var moved_to = List.filled(is_marked.size, Address(0))
  for position, is_live in is_marked {
    moved_to[position] = Address(live_count)
    live_count += Int(is_live)
  }

  var slot_count = 0
  for position, is_live in is_marked {
    edit object = @objects[Address(position)]
    if not is_live {
      @bytes_in_use -= object.bytes
      continue
    }

    old_first_slot = Int(object.first_slot)
    object.first_slot = u32(slot_count)
    for slot in 0..schema.types[object.type_id].slot_fields.size {
      @slots[slot_count] = @slots[old_first_slot + slot].map(target => moved_to[Int(target)])
      slot_count += 1
    }

    if edit object.elements is some(elements) { redirect(edit elements, moved_to) }
    @objects.swap(Int(moved_to[position]), position)
  }

  @objects.truncate(live_count)
  @slots.truncate(slot_count)
  redirect(edit @roots, moved_to)
  var position = 0
  @ids.retain(_ => {
    position += 1
    is_marked[position - 1]
  })
}

fn redirect(edit table: Table, moved_to: [Address]) {
  for entry in 0..table.size { table.value_at(entry) = moved_to[Int(table.value_at(entry))] }
}
