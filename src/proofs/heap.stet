// Why a collection leaves just the live objects, and changes nothing else that a trace could see.
part of heap

// Whether `to` and `from` match the live objects before `end` with their new addresses, in order.
spec fn pairs_up(to: [Address], from: [Int], is_marked: [Bool], end: Int) -> Bool {
  (every address, was in from {
    address <= was < end
      and is_marked.get(was) == true
      and to.get(was) is some(moved)
      and Int(moved) == address
      and every earlier in 0..address { from[earlier] < was }
  })
    and every was in 0..end {
      if is_marked.get(was) == true { to.get(was) is some(moved) and from.get(Int(moved)) == was }
    }
}

spec fn Moves.keeps(self, is_marked: [Bool]) -> Bool {
  @to.size == is_marked.size
    and @from.size == @live_count
    and pairs_up(@to, @from, is_marked, is_marked.size)
}

spec fn moved(target: Address?, to: [Address]) -> Address? { to.get(Int(try target)) }

spec fn is_redirected(table: Table, was: Table, to: [Address]) -> Bool {
  every key: (FieldId, u64) { table.get(key)?.target == moved(was.get(key)?.target, to) }
}

spec fn Object.element(self, key: (FieldId, u64)) -> Address? { (try @elements).get(key)?.target }

spec fn is_kept(target: Address?, is_marked: [Bool]) -> Bool {
  if target is some(address) { is_marked.get(Int(address)) == true }
}

// Whether the roots and the marked objects point only at marked objects.
spec fn Heap.is_closed(self, schema: Schema, is_marked: [Bool]) -> Bool {
  is_marked.size == @objects.size
    and (every _, entry in @roots { is_kept(entry.target, is_marked) })
    and every position, object in @objects {
      if is_marked[position] {
        (every key: (FieldId, u64) { is_kept(object.element(key), is_marked) })
          and every at in Int(object.first_slot)..object.end_slot(schema) {
            if @slots.get(at) is some(held) { is_kept(held, is_marked) }
          }
      }
    }
}

spec fn Object.is_moved(self, was: Object, to: [Address]) -> Bool {
  @bytes == was.bytes
    and @type_id == was.type_id
    and every key: (FieldId, u64) { @element(key) == moved(was.element(key), to) }
}

spec fn slot_at(slots: [Address?], object: Object, slot: Int) -> Address? {
  try slots.get(object.first_slot + slot)
}

spec fn has_moved_slots(
  object: Object,
  slots: [Address?],
  was: Object,
  old_slots: [Address?],
  schema: Schema,
  to: [Address],
) -> Bool {
  every slot in 0..schema.slots_of(was.type_id).size {
    slot_at(slots, object, slot) == moved(slot_at(old_slots, was, slot), to)
  }
}

spec fn Heap.is_compacted(self, was: Heap, schema: Schema, moves: Moves) -> Bool {
  @objects.size == moves.from.size
    and is_redirected(@roots, was.roots, moves.to)
    and every address, from in moves.from {
      0 <= from < was.objects.size
        and @ids.key_at(address) == was.ids.key_at(from)
        and @objects[address].is_moved(was.objects[from], moves.to)
        and has_moved_slots(
          @objects[address],
          @slots,
          was.objects[from],
          was.slots,
          schema,
          moves.to,
        )
    }
}

proof fn filter_follows_moves(
  entries: [MapEntry<ObjectId, Address>],
  is_marked: [Bool],
  to: [Address],
  from: [Int],
) {
  require entries.size <= is_marked.size and pairs_up(to, from, is_marked, entries.size)
  require every position, entry in entries { Int(entry.value) == position }
  decreases entries.size

  spec kept = entries.filter(entry => is_marked[Int(entry.value)])
  claim kept.size == from.size and every address, was in from { kept[address] == entries[was] }

  if entries.size > 0 {
    last = entries.size - 1
    filter_follows_moves(
      entries[..last],
      is_marked,
      to,
      if is_marked[last] { from[..from.size - 1] } else { from },
    )
  }
}

proof fn marking_is_closed(heap: Heap, schema: Schema, marking: Marking) {
  require heap.fits(schema) and heap.stays_within(schema, marking.reached)
  require marking.is_marked.size == heap.objects.size
  claim heap.is_closed(schema, marking.is_marked)

  prove every key, entry in heap.roots { heap.points(schema, none, key.0, entry.target) }
  prove every position, object in heap.objects {
    every key: (FieldId, u64) {
      if object.element(key) is some(target) {
        heap.points(schema, Address(position), key.0, target)
      }
    }
  }

  prove every position, object in heap.objects {
    every at in Int(object.first_slot)..object.end_slot(schema) {
      if heap.slots.get(at) is some(some(target)) {
        heap.points(
          schema,
          Address(position),
          schema.slots_of(object.type_id)[at - object.first_slot],
          target,
        )
      }
    }
  }
}

proof fn compaction_is_invisible(
  was: Heap,
  now: Heap,
  schema: Schema,
  is_marked: [Bool],
  moves: Moves,
) {
  require was.fits(schema) and was.is_closed(schema, is_marked)
  require moves.keeps(is_marked) and now.is_compacted(was, schema, moves)
  claim every id: ObjectId {
    now.object(id)
      == if was.address(id) is some(address) and is_kept(address, is_marked) {
        was.object(id)
      } else {
        none
      }
  }

  claim now.has_pointers_of(was, schema)

  // An id moves with its object, so a redirected pointer has the id that it had.
  prove every id: ObjectId {
    now.address(id)
      == if is_kept(was.address(id), is_marked) { moved(was.address(id), moves.to) } else { none }
  }

  prove every target: Address? {
    if is_kept(target, is_marked) { now.id_at(moved(target, moves.to)) == was.id_at(target) }
  }
}

// The marking's pointers, by address, are the trace's, by id.
proof fn points_by_ids(
  heap: Heap,
  schema: Schema,
  source: Address?,
  field: FieldId,
  target: Address,
) {
  require heap.fits(schema) and heap.has(source) and heap.has(target)
  claim heap.points(schema, source, field, target) == any index: u64 {
    heap.target(schema, heap.id_at(source), field, index) == heap.id_at(target)
  }

  if source is some(address) {
    object = heap.objects[address]
    slots = schema.slots_of(object.type_id)
    prove every slot, own in slots {
      heap.target(schema, heap.id_at(source), own, 0)
        == heap.id_at(slot_at(heap.slots, object, slot))
    }
  }
}

proof fn listed_is_live(heap: Heap, schema: Schema, reached: [Reached], position: Int, steps: Int) {
  require heap.fits(schema)
    and heap.bears_out(schema, reached)
    and 0 <= position < reached.size
    and position <= steps
  decreases position
  claim heap.id_at(reached[position].address) is some(id) and heap.is_within(schema, id, steps)

  each = reached[position]
  if each.parent is some(parent) {
    listed_is_live(heap, schema, reached, Int(parent), steps - 1)
    points_by_ids(heap, schema, reached[parent].address, each.field, each.address)
  }
}

proof fn live_is_listed(heap: Heap, schema: Schema, reached: [Reached], id: ObjectId, steps: Int) {
  require heap.fits(schema) and heap.stays_within(schema, reached)
  decreases max(steps, 0)
  claim if heap.is_within(schema, id, steps) {
    heap.address(id) is some(address) and lists(reached, address)
  }

  prove every source: ObjectId?, field: FieldId, index: u64 {
    if heap.target(schema, source, field, index) == id
        and if source is some(holder) { steps > 0 and heap.is_within(schema, holder, steps - 1) } {
      heap.address(id) is some(address) and lists(reached, address)
    }
  } by {
    if source is some(holder) { live_is_listed(heap, schema, reached, holder, steps - 1) }
  }
}

proof fn listed_are_the_live(heap: Heap, schema: Schema, reached: [Reached]) {
  require heap.fits(schema)
    and heap.bears_out(schema, reached)
    and heap.stays_within(schema, reached)
  require reached.size <= 1 << 56
  claim every id: ObjectId {
    heap.is_live(schema, id) == (heap.address(id) is some(address) and lists(reached, address))
  }

  prove every position, each in reached {
    heap.id_at(each.address) is some(id) and heap.is_within(schema, id, Size(position))
  } by {
    listed_is_live(heap, schema, reached, position, position)
  }

  prove every id: ObjectId, steps: Size {
    if heap.is_within(schema, id, steps) {
      heap.address(id) is some(address) and lists(reached, address)
    }
  } by {
    live_is_listed(heap, schema, reached, id, steps)
  }
}

proof fn listed_pointers_are_live(heap: Heap, schema: Schema, reached: [Reached]) {
  require heap.fits(schema)
    and heap.bears_out(schema, reached)
    and heap.stays_within(schema, reached)
  require reached.size <= 1 << 56
  claim every each in reached { heap.has_live_pointer(schema, each.field, each.type_id) }

  listed_are_the_live(heap, schema, reached)
  prove every each in reached { heap.has_live_pointer(schema, each.field, each.type_id) } by {
    source: Address? = if each.parent is some(parent) { reached[parent].address } else { none }
    points_by_ids(heap, schema, source, each.field, each.address)
  }
}

spec fn are_distinct(numbers: [Int]) -> Bool {
  every later, number in numbers {
    every earlier in 0..later { numbers[earlier] != number }
  }
}

proof fn same_members_same_sum(a: [Int], b: [Int], weights: [Int]) {
  require are_distinct(a) and are_distinct(b)
  require (every number in a { b.has(number) }) and every number in b { a.has(number) }
  decreases a.size
  claim a.sum(number => weights.get(number) else 0) == b.sum(number => weights.get(number) else 0)

  if a.last() is some(last) and b.find(last) is some(at) {
    same_members_same_sum(a[..a.size - 1], b.without(at), weights)
  }
}

// The marking's list and the objects that are left have the same bytes, in another order.
proof fn same_bytes(was: [Object], now: [Object], reached: [Reached], from: [Int]) {
  require has_no_repeats(reached) and are_distinct(from) and from.size == now.size
  require every each in reached {
    was.get(Int(each.address)) is some(object)
      and object.type_id == each.type_id
      and object.bytes == each.bytes
      and from.has(Int(each.address))
  }

  require every address, number in from {
    was.get(number) is some(object)
      and object.type_id == now[address].type_id
      and object.bytes == now[address].bytes
      and any each in reached { Int(each.address) == number }
  }

  claim reached.sum(each => each.bytes) == now.sum(object => object.bytes)
  claim every number: Int {
    reached.sum(each => if Int(each.type_id) == number { each.bytes } else { 0 })
      == now.sum(object => if Int(object.type_id) == number { object.bytes } else { 0 })
  }

  addresses = reached.map(each => Int(each.address))
  all_bytes = was.map(object => Int(object.bytes))
  same_members_same_sum(addresses, from, all_bytes)
  prove reached.map(each => Int(each.bytes)) == addresses.map(at => all_bytes.get(at) else 0)
  prove every number: Int {
    reached.sum(each => if Int(each.type_id) == number { each.bytes } else { 0 })
      == now.sum(object => if Int(object.type_id) == number { object.bytes } else { 0 })
  } by {
    own = was.map(object => if Int(object.type_id) == number { Int(object.bytes) } else { 0 })
    same_members_same_sum(addresses, from, own)
  }
}
