// A simulated heap with a mark-and-compact collector. An object's bytes are only counted, so it
// takes up no more room here than its pointers need.
part proofs/heap

import ./schema { FieldId, Schema, TypeId }
import ./summary { Link }
import ./trace { ObjectId }

// An object's position in the heap, which is good until the next collection.
pub type Address = index of Heap.objects

// The pointers that have no slot, by their field and index. It has no entry for a null, so an array
// needs no length, and may be as sparse as a hash table.
type Table = Map<(FieldId, u64), Entry>

// `since` tells the order in which entries stopped being null. The table's own order can't, since
// clearing one entry moves another.
type Entry { target: Address, since: Size }

type Object { bytes: Size, type_id: TypeId, first_slot: u32, elements: Box<Table>? = none }

pub type Heap {
  objects: List<Object> = [],           // From the oldest to the newest.
  ids: Map<ObjectId, Address> = Map(),  // In the same order.
  slots: List<Address?> = [],           // Each object's plain fields, side by side.
  roots: Table = Map(),
  entries_made: Size = 0,
  pub readonly bytes_in_use: Size = 0,
}
  claim @ids.size == @objects.size
  claim every position in 0..@ids.size { Int(@ids.value_at(position)) == position }
  claim @bytes_in_use == @objects.sum(object => object.bytes)
  // No pointer dangles.
  claim is_below(@roots, @objects.size)
  claim every held in @slots {
    if held is some(target) { Int(target) < @objects.size }
  }
  claim every object in @objects {
    if object.elements is some(elements) { is_below(elements, @objects.size) }
  }

spec fn is_below(table: Table, count: Int) -> Bool {
  every _, entry in table { Int(entry.target) < count }
}

spec fn Object.end_slot(self, schema: Schema) -> Int {
  @first_slot + schema.slots_of(@type_id).size
}

spec fn Object.fits(self, schema: Schema) -> Bool {
  Int(@type_id) < schema.types.size
    and if @elements is some(elements) { is_owned(elements, schema, @type_id) }
}

spec fn is_owned(table: Table, schema: Schema, owner: TypeId?) -> Bool {
  every key, _ in table {
    schema.owns(owner, key.0) and (owner is none or schema.fields[key.0].slot is none)
  }
}

// Whether each object has the first `slot_count` slots that it needs to itself.
spec fn are_apart(objects: [Object], schema: Schema, slot_count: Int) -> Bool {
  every later, object in objects {
    object.end_slot(schema) <= slot_count
      and every earlier in 0..later { objects[earlier].end_slot(schema) <= object.first_slot }
  }
}

// Whether each object has just its type's fields, and shares no slot with another.
pub spec fn Heap.fits(self, schema: Schema) -> Bool {
  is_owned(@roots, schema, none)
    and (every object in @objects { object.fits(schema) })
    and are_apart(@objects, schema, @slots.size)
}

// The next few terms are the heap as a trace sees it, by ids, which a collection doesn't change.

pub spec fn Heap.address(self, id: ObjectId?) -> Address? { @ids.get(try id) }

pub spec fn Heap.id_at(self, address: Address?) -> ObjectId? {
  position = Int(try address)
  if position < @ids.size { @ids.key_at(position) } else { none }
}

// An object's type and bytes, or none if there's no such object.
pub spec fn Heap.object(self, id: ObjectId) -> (TypeId, Size)? {
  object = try @objects.get(Int(try @address(id)))
  (object.type_id, object.bytes)
}

// What a field of an object points at, or with no source, a root. A plain field's index is 0.
pub spec fn Heap.target(
  self,
  schema: Schema,
  source: ObjectId?,
  field: FieldId,
  index: u64,
) -> ObjectId? {
  if source is none { return @id_at(@roots.get((field, index))?.target) }
  @id_at(@pointer(schema, try @address(source), field, index))
}

spec fn Heap.pointer(
  self,
  schema: Schema,
  source: Address,
  field: FieldId,
  index: u64,
) -> Address? {
  object = try @objects.get(Int(source))
  slot = schema.slots_of(object.type_id).find(field) else return object.element((field, index))
  if index == 0 { slot_at(@slots, object, slot) } else { none }
}

// A live object, and the pointer by which the marking first came to it.
pub data Reached {
  address: Address,
  type_id: TypeId,
  bytes: Size,
  field: FieldId,
  parent: u32?,  // The position of the object that has this pointer, or none for a root.
}

// The live objects in breadth-first order, and each link's number of spare pointers. Those point at
// an object that the marking had already come to.
pub data Survivors { reached: List<Reached>, spares: Map<Link, Int> }

pub type HeapError = id_in_use(ObjectId) | no_such_object(ObjectId) | too_large

pub fn HeapError.message(self) -> Text {
  match self {
    :id_in_use(id) => "object {id} already exists"
    :no_such_object(id) => "object {id} was never allocated, or has been collected"
    :too_large => "the heap can't hold more than 2^56 bytes, or 2^32 objects or fields"
  }
}

pub fn Heap.new() -> Heap {
  claim every schema: Schema { result.fits(schema) }

  Heap {}
}

pub spec fn Heap.has(self, address: Address?) -> Bool {
  if address is some(at) { Int(at) < @objects.size }
}

pub fn Heap.find(self, id: ObjectId) -> Address {
  claim if succeeds { @address(id) == result and @id_at(result) == id } else { @object(id) is none }
  claim if succeeds { @has(result) }

  @ids.get(id) else fail HeapError.no_such_object(id)
}

pub fn Heap.type_of(self, address: Address) -> TypeId { @objects[address].type_id }

// Whether it's an earlier heap with one more object, which has no pointers.
pub spec fn Heap.is_after_new(
  self,
  earlier: Heap,
  schema: Schema,
  id: ObjectId,
  type_id: TypeId,
  bytes: Size,
) -> Bool {
  earlier.object(id) is none
    and (every each: ObjectId {
      @object(each) == if each == id { (type_id, bytes) } else { earlier.object(each) }
    })
    and @has_pointers_of(earlier, schema)
}

// Adds an object whose pointers are all null.
pub fn Heap.allocate(edit self, schema: Schema, id: ObjectId, type_id: TypeId, bytes: Size) {
  proved require @fits(schema)
  claim @fits(schema)
  claim if succeeds { @is_after_new(old self, schema, id, type_id, bytes) }

  bytes_in_use = Size.of(@bytes_in_use + bytes) else fail HeapError.too_large
  first_slot = u32.of(@slots.size) else fail HeapError.too_large
  if @objects.size > u32.max_value() { fail HeapError.too_large }
  address = Address(@objects.size)
  if @ids.get_or_insert(id, address) != address { fail HeapError.id_in_use(id) }
  @slots.grow_by(schema.types[type_id].slot_fields.size, none)
  @objects.push(Object { bytes, type_id, first_slot })
  @bytes_in_use = bytes_in_use
}

// Whether it's an earlier heap with one pointer set, and nothing else changed.
pub spec fn Heap.is_after_store(
  self,
  earlier: Heap,
  schema: Schema,
  source: ObjectId?,
  field: FieldId,
  index: u64,
  target: ObjectId?,
) -> Bool {
  (every id: ObjectId { @object(id) == earlier.object(id) })
    and every holder: ObjectId?, other: FieldId, at: u64 {
      is_that_one = holder == source and other == field and at == index
      @target(schema, holder, other, at)
        == if is_that_one { target } else { earlier.target(schema, holder, other, at) }
    }
}

// Sets a field of an object. The index is 0 unless the field is an array.
pub fn Heap.store(
  edit self,
  schema: Schema,
  source: Address,
  field: FieldId,
  index: u64,
  target: Address?,
) {
  require schema.fields[field].owner == @objects[source].type_id
  proved require @fits(schema) and schema.owns(@objects[source].type_id, field) and @has(target)
  proved require schema.fields[field].slot is none or index == 0
  claim @fits(schema)
  claim @is_after_store(
    old self,
    schema,
    (old self).id_at(source),
    field,
    index,
    (old self).id_at(target),
  )

  edit object = @objects[source]
  if schema.fields[field].slot is some(slot) {
    @slots[object.first_slot + slot] = target
    return
  }

  if object.elements is none { object.elements = Box.of(Table()) }
  if edit object.elements is some(elements) {
    set_entry(edit elements, edit @entries_made, (field, index), target)
  }
}

pub fn Heap.set_root(edit self, root: FieldId, index: u64, target: Address?) {
  proved require @has(target)
  claim every schema: Schema {
    if (old self).fits(schema) and schema.owns(none, root) {
      @fits(schema)
        and @is_after_store(old self, schema, none, root, index, (old self).id_at(target))
    }
  }

  set_entry(edit @roots, edit @entries_made, (root, index), target)
}

fn set_entry(edit table: Table, edit entries_made: Size, place: (FieldId, u64), target: Address?) {
  claim table.get(place)?.target == target
  claim every key: (FieldId, u64) { key == place or table.get(key) == (old table).get(key) }

  if target is some(address) {
    edit entry = table.get_or_insert(place, Entry { target: address, since: entries_made })
    entry.target = address
    if entry.since == entries_made { entries_made += 1 }
  } else {
    table.swap_remove(place)
  }
}

// Whether it has just the live objects of an earlier heap, and they and the roots are unchanged.
pub spec fn Heap.is_after_collection(self, earlier: Heap, schema: Schema) -> Bool {
  @has_pointers_of(earlier, schema) and every id: ObjectId {
    @object(id) == if earlier.is_live(schema, id) { earlier.object(id) } else { none }
  }
}

// Whether a root leads to the object.
pub spec fn Heap.is_live(self, schema: Schema, id: ObjectId) -> Bool {
  any steps: Size { @is_within(schema, id, steps) }
}

spec fn Heap.is_within(self, schema: Schema, id: ObjectId, steps: Int) -> Bool {
  decreases max(steps, 0)

  any source: ObjectId?, field: FieldId, index: u64 {
    @target(schema, source, field, index) == id
      and if source is some(holder) { steps > 0 and @is_within(schema, holder, steps - 1) }
  }
}

// Frees every object that no root leads to, and returns the others.
pub fn Heap.collect(edit self, schema: Schema) -> Survivors {
  proved require @fits(schema)
  claim @fits(schema)
  claim @is_after_collection(old self, schema)

  // Nothing is listed that a root doesn't lead to, nothing twice, and nothing is missed.
  claim (old self).bears_out(schema, result.reached)
  claim has_no_repeats(result.reached)
  claim (old self).stays_within(schema, result.reached)
  claim is_forest(schema, result.reached)
  claim every each in result.reached {
    (old self).has_live_pointer(schema, each.field, each.type_id)
  }

  // The list accounts for every byte that's left, under its own type.
  claim result.reached.sum(each => each.bytes) == @bytes_in_use
  claim every number: Int {
    result.reached.sum(each => if Int(each.type_id) == number { each.bytes } else { 0 })
      == @bytes_of(number)
  }

  var marking = @mark(schema)
  proof listed_are_the_live(self, schema, marking.reached)
  proof listed_pointers_are_live(self, schema, marking.reached)
  if marking.reached.size < @objects.size {
    proof marking_is_closed(self, schema, marking)
    moves = @compact(schema, marking.is_marked)
    proof compaction_is_invisible(old self, self, schema, marking.is_marked, moves)
    proof same_bytes((old self).objects, @objects, marking.reached, moves.from)
  } else {
    prove every is_live in marking.is_marked { is_live }
    prove every each in marking.reached {
      range_list(0, @objects.size).get(Int(each.address)) == Int(each.address)
    }

    proof same_bytes(@objects, @objects, marking.reached, range_list(0, @objects.size))
  }

  Survivors { reached: take marking.reached, spares: take marking.spares.by_link }
}

// Whether each of its roots and objects points at what it did in an earlier heap.
pub spec fn Heap.has_pointers_of(self, earlier: Heap, schema: Schema) -> Bool {
  every source: ObjectId?, field: FieldId, index: u64 {
    if source is none or @address(source) is not none {
      @target(schema, source, field, index) == earlier.target(schema, source, field, index)
    }
  }
}

// Whether that root, or that field of the source, points at the target.
spec fn Heap.points(
  self,
  schema: Schema,
  source: Address?,
  field: FieldId,
  target: Address,
) -> Bool {
  address = source else return has_entry(@roots, field, target)
  object = @objects.get(Int(address)) else return false
  info = schema.types.get(Int(object.type_id)) else return false
  if object.elements is some(elements) and has_entry(elements, field, target) { return true }
  any slot, slot_field in info.slot_fields {
    slot_field == field and @slots.get(object.first_slot + slot) is some(held) and held == target
  }
}

// Whether that root, or that field of some live object, points at an object of the type.
pub spec fn Heap.has_live_pointer(
  self,
  schema: Schema,
  field: FieldId,
  target_type: TypeId,
) -> Bool {
  any source: ObjectId?, index: u64 {
    (if source is some(id) { @is_live(schema, id) })
      and @target(schema, source, field, index) is some(target)
      and @object(target) is some((type_id, _))
      and type_id == target_type
  }
}

pub spec fn Heap.bytes_of(self, type_number: Int) -> Int {
  @objects.sum(object => if Int(object.type_id) == type_number { object.bytes } else { 0 })
}

spec fn has_entry(table: Table, field: FieldId, target: Address) -> Bool {
  any key, entry in table { key.0 == field and entry.target == target }
}

// Whether each entry describes its object, and a pointer to it from a root or an earlier entry.
pub spec fn Heap.bears_out(self, schema: Schema, reached: [Reached]) -> Bool {
  every position, each in reached {
    @objects.get(Int(each.address)) is some(object)
      and object.type_id == each.type_id
      and object.bytes == each.bytes
      and match each.parent {
        none => @points(schema, none, each.field, each.address)
        some(parent) =>
          parent < position and @points(schema, reached[parent].address, each.field, each.address)
      }
  }
}

// Whether each entry comes after its parent, and by one of that parent's own fields.
pub spec fn is_forest(schema: Schema, reached: [Reached]) -> Bool {
  every position, each in reached {
    match each.parent {
      none => schema.owns(none, each.field)
      some(parent) => parent < position and schema.owns(reached[parent].type_id, each.field)
    }
  }
}

pub spec fn has_no_repeats(reached: [Reached]) -> Bool {
  every later, each in reached {
    every earlier in 0..later { reached[earlier].address != each.address }
  }
}

spec fn lists(reached: [Reached], address: Address) -> Bool {
  any each in reached { each.address == address }
}

// Whether every pointer from a root or from a listed object leads to a listed object.
pub spec fn Heap.stays_within(self, schema: Schema, reached: [Reached]) -> Bool {
  every field: FieldId, target: Address {
    (if @points(schema, none, field, target) { lists(reached, target) }) and every each in reached {
      if @points(schema, each.address, field, target) { lists(reached, target) }
    }
  }
}

spec fn Marking.has(self, address: Address) -> Bool { @is_marked.get(Int(address)) == true }

spec fn Marking.covers(self, heap: Heap, schema: Schema, source: Address?) -> Bool {
  every field: FieldId, target: Address {
    if heap.points(schema, source, field, target) { @has(target) }
  }
}

type Marking { is_marked: List<Bool>, reached: List<Reached>, spares: Spares = Spares {} }
  claim has_no_repeats(@reached)
  claim @reached.size == @is_marked.count(is_live => is_live)
  claim every address: Address { @has(address) == lists(@reached, address) }

// Looking up each spare's link would double the marking of a doubly linked list. So its position is
// first guessed to be that of the last one with a like field.
type Spares { by_link: Map<Link, Int> = Map(), guesses: [u32; 64] = [0; 64] }

inline fn Spares.add(edit self, link: Link) {
  edit guess = @guesses[Int(link.field) % 64]
  if guess >= @by_link.size or @by_link.key_at(guess) != link {
    guess = u32(@by_link.position_or_insert(link, 0))
  }

  @by_link.value_at(guess) += 1
}

// `reached` is the queue as well as the result, so a long list of objects needs no deep stack.
fn Heap.mark(self, schema: Schema) -> Marking {
  claim @bears_out(schema, result.reached)
  claim @stays_within(schema, result.reached)
  claim result.is_marked.size == @objects.size

  var marking = Marking { is_marked: List.filled(@objects.size, false), reached: [] }
  marking.reached.reserve(@objects.size)
  marking.scan_roots(self, schema)

  var position = 0
  while position < marking.reached.size {
    // All that an object points at is marked by the time that the queue has passed it.
    invariant every done in 0..position {
      marking.covers(self, schema, marking.reached[done].address)
    }

    marking.scan_object(self, schema, u32(position))
    position += 1
  }

  marking
}

fn Marking.scan_roots(edit self, heap: Heap, schema: Schema) {
  proved require heap.bears_out(schema, @reached)
  claim heap.bears_out(schema, @reached)
  claim @covers(heap, schema, none)

  @scan_table(heap, schema, heap.roots, none)
}

inline fn Marking.scan_object(edit self, heap: Heap, schema: Schema, position: u32) {
  proved require position < @reached.size and heap.bears_out(schema, @reached)
  claim heap.bears_out(schema, @reached)
  claim @covers(heap, schema, (old @reached)[position].address)
  claim @reached.size >= (old @reached).size
  claim every earlier, each in old @reached { @reached[earlier] == each }
  claim every address: Address {
    if (old self).has(address) { @has(address) }
  }

  object = heap.objects[@reached[position].address]
  for slot, field in schema.types[object.type_id].slot_fields {
    invariant every done in 0..slot {
      if heap.slots.get(object.first_slot + done) is some(some(target)) { @has(target) }
    }

    if heap.slots[object.first_slot + slot] is some(target) {
      @reach(heap.objects, target, field, position)
    }
  }

  if object.elements is some(elements) { @scan_table(heap, schema, elements, position) }
}

// The oldest entry comes first, so a tie between two pointers is never decided by a third.
fn Marking.scan_table(edit self, heap: Heap, schema: Schema, table: Table, parent: u32?) {
  proved require heap.bears_out(schema, @reached)
  proved require if parent is some(position) { position < @reached.size }
  proved require every key, entry in table {
    heap.points(schema, parent.map(position => @reached[position].address), key.0, entry.target)
  }

  claim heap.bears_out(schema, @reached)
  claim every _, entry in table { @has(entry.target) }
  claim @reached.size >= (old @reached).size
  claim every earlier, each in old @reached { @reached[earlier] == each }
  claim every address: Address {
    if (old self).has(address) { @has(address) }
  }

  if is_oldest_first(table) {
    for (field, _), entry in table { @reach(heap.objects, entry.target, field, parent) }
    return
  }

  var order = List.filled_by(table.size, at => u32(at))
  order.sort_by_int(at => table.value_at(at).since)
  for at in order {
    @reach(heap.objects, table.value_at(at).target, table.key_at(at).0, parent)
  }
}

fn is_oldest_first(table: Table) -> Bool {
  for at in 1..table.size {
    if table.value_at(at).since < table.value_at(at - 1).since { return false }
  }

  true
}

inline fn Marking.reach(
  edit self,
  objects: [Object],
  address: Address,
  field: FieldId,
  parent: u32?,
) {
  object = objects[Int(address)]
  if @is_marked[Int(address)] {
    @spares.add(Link { field, target: object.type_id })
    return
  }

  @is_marked[Int(address)] = true
  @reached.push(Reached { address, type_id: object.type_id, bytes: object.bytes, field, parent })
}

// Where the live objects go. They keep their order.
type Moves { to: List<Address>, live_count: Size, from: ProofOnly<List<Int>> }

fn Moves.new(is_marked: [Bool]) -> Moves {
  claim result.keeps(is_marked)

  var live_count = 0
  var to = List.filled(is_marked.size, Address(0))
  spec var from: [Int] = []
  for position, is_live in is_marked {
    // Each live object so far has the next address, and `from` leads back to it.
    invariant from.size == live_count and pairs_up(to, from, is_marked, position)

    to[position] = Address(live_count)
    live_count += Int(is_live)
    spec from = if is_live { from + [position] } else { from }
  }

  Moves { to, live_count, from: proof_only(from) }
}

// Slides the live objects together, in the same order. If they were left scattered among the newer
// garbage, each later marking would miss the cache at nearly every one.
fn Heap.compact(edit self, schema: Schema, is_marked: [Bool]) -> ProofOnly<Moves> {
  proved require @fits(schema) and @is_closed(schema, is_marked)
  claim @fits(schema)
  claim result.keeps(is_marked) and @is_compacted(old self, schema, result)

  moves = Moves.new(is_marked)
  var slot_count = 0
  spec var done = 0
  spec was = old self
  for position, is_live in is_marked {
    invariant 0 <= done <= position and done <= moves.live_count
    invariant every address, from in moves.from { (address < done) == (from < position) }

    // What's still to come hasn't been overwritten.
    invariant every later in position..@objects.size {
      identical(@objects[later], was.objects[later]) and slot_count <= was.objects[later].first_slot
    }

    invariant every later in slot_count..@slots.size { @slots[later] == was.slots[later] }

    // What's done is as it was, but for its addresses.
    invariant every address in 0..done {
      @objects[address].is_moved(was.objects[moves.from[address]], moves.to)
    }

    invariant every address in 0..done {
      has_moved_slots(
        @objects[address],
        @slots,
        was.objects[moves.from[address]],
        was.slots,
        schema,
        moves.to,
      )
    }

    invariant are_apart(@objects[..done], schema, slot_count)
    invariant every held in @slots[..slot_count] {
      if held is some(target) { Int(target) < moves.live_count }
    }

    invariant @bytes_in_use
      == @objects[..done].sum(each => each.bytes) + was.objects[position..].sum(each => each.bytes)

    edit object = @objects[Address(position)]
    if not is_live {
      @bytes_in_use -= object.bytes
      continue
    }

    prove Int(moves.to[position]) == done and moves.from[done] == position
    width = schema.types[object.type_id].slot_fields.size
    slide(edit @slots, Int(object.first_slot), slot_count, width, moves.to)
    object.first_slot = u32(slot_count)
    slot_count += width
    if edit object.elements is some(elements) { redirect(edit elements, moves.to) }
    if moves.to[position] != Address(position) { @objects.swap(Int(moves.to[position]), position) }
    spec done += 1
  }

  prove done == moves.live_count
  @objects.truncate(moves.live_count)
  @slots.truncate(slot_count)
  redirect(edit @roots, moves.to)
  retain_marked(edit @ids, is_marked, moves)
  proof_only(moves)
}

// Moves one object's slots down, and redirects them.
inline fn slide(edit slots: List<Address?>, from: Int, to: Int, count: Int, moved_to: [Address]) {
  proved require 0 <= to <= from and count >= 0 and from + count <= slots.size
  claim slots.size == (old slots).size
  claim every at, held in slots {
    held
      == if to <= at < to + count {
        moved((old slots)[at - to + from], moved_to)
      } else {
        (old slots)[at]
      }
  }

  for slot in 0..count {
    slots[to + slot] = slots[from + slot].map(target => moved_to[Int(target)])
  }
}

fn retain_marked(edit ids: Map<ObjectId, Address>, is_marked: [Bool], moves: Moves) {
  proved require moves.keeps(is_marked) and ids.size == is_marked.size
  proved require every position in 0..ids.size { Int(ids.value_at(position)) == position }
  claim ids.size == moves.live_count
  claim every position in 0..ids.size { Int(ids.value_at(position)) == position }
  claim every address, was in moves.from {
    ids.entry_list()[address].key == (old ids).entry_list()[was].key
  }

  proof filter_follows_moves(ids.entry_list(), is_marked, moves.to, moves.from)
  ids.retain((_, address) => is_marked[Int(address)])
  for position in 0..ids.size { ids.value_at(position) = Address(position) }
}

fn redirect(edit table: Table, moved_to: [Address]) {
  claim is_redirected(table, old table, moved_to)

  for at in 0..table.size {
    table.value_at(at).target = moved_to[Int(table.value_at(at).target)]
  }
}
