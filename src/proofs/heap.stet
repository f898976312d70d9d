// Why compaction changes nothing that a trace could see.
part of heap

// Whether `to` and `from` match the live objects before `end` with their new addresses, in order.
spec fn pairs_up(to: [Address], from: [Int], is_marked: [Bool], end: Int) -> Bool {
  (every address, was in from {
    address <= was < end
      and is_marked.get(was) == true
      and to.get(was) is some(moved)
      and Int(moved) == address
      and every earlier in 0..address { from[earlier] < was }
  })
    and every was in 0..end {
      if is_marked.get(was) == true { to.get(was) is some(moved) and from.get(Int(moved)) == was }
    }
}

spec fn Moves.keeps(self, is_marked: [Bool]) -> Bool {
  @to.size == is_marked.size
    and @from.size == @live_count
    and pairs_up(@to, @from, is_marked, is_marked.size)
}

spec fn moved(target: Address?, to: [Address]) -> Address? { to.get(Int(try target)) }

spec fn is_redirected(table: Table, was: Table, to: [Address]) -> Bool {
  every key: (FieldId, u64) { table.get(key) == moved(was.get(key), to) }
}

spec fn Object.element(self, key: (FieldId, u64)) -> Address? { (try @elements).get(key) }

spec fn is_kept(target: Address?, is_marked: [Bool]) -> Bool {
  if target is some(address) { is_marked.get(Int(address)) == true }
}

// Whether the roots and the marked objects point only at marked objects.
spec fn Heap.is_closed(self, schema: Schema, is_marked: [Bool]) -> Bool {
  is_marked.size == @objects.size
    and (every _, target in @roots { is_kept(target, is_marked) })
    and every position, object in @objects {
      if is_marked[position] {
        (every key: (FieldId, u64) { is_kept(object.element(key), is_marked) })
          and every at in Int(object.first_slot)..object.end_slot(schema) {
            if @slots.get(at) is some(held) { is_kept(held, is_marked) }
          }
      }
    }
}

spec fn Object.is_moved(self, was: Object, to: [Address]) -> Bool {
  @bytes == was.bytes
    and @type_id == was.type_id
    and every key: (FieldId, u64) { @element(key) == moved(was.element(key), to) }
}

spec fn slot_at(slots: [Address?], object: Object, slot: Int) -> Address? {
  try slots.get(object.first_slot + slot)
}

spec fn has_moved_slots(
  object: Object,
  slots: [Address?],
  was: Object,
  old_slots: [Address?],
  schema: Schema,
  to: [Address],
) -> Bool {
  every slot in 0..schema.slots_of(was.type_id).size {
    slot_at(slots, object, slot) == moved(slot_at(old_slots, was, slot), to)
  }
}

spec fn Heap.is_compacted(self, was: Heap, schema: Schema, moves: Moves) -> Bool {
  @objects.size == moves.from.size
    and is_redirected(@roots, was.roots, moves.to)
    and every address, from in moves.from {
      0 <= from < was.objects.size
        and @ids.key_at(address) == was.ids.key_at(from)
        and @objects[address].is_moved(was.objects[from], moves.to)
        and has_moved_slots(
          @objects[address],
          @slots,
          was.objects[from],
          was.slots,
          schema,
          moves.to,
        )
    }
}

proof fn filter_follows_moves(
  entries: [MapEntry<ObjectId, Address>],
  is_marked: [Bool],
  to: [Address],
  from: [Int],
) {
  require entries.size <= is_marked.size and pairs_up(to, from, is_marked, entries.size)
  require every position, entry in entries { Int(entry.value) == position }
  decreases entries.size

  spec kept = entries.filter(entry => is_marked[Int(entry.value)])
  claim kept.size == from.size and every address, was in from { kept[address] == entries[was] }

  if entries.size > 0 {
    last = entries.size - 1
    prove if is_marked[last] { from.last() == last }
    filter_follows_moves(
      entries[..last],
      is_marked,
      to,
      if is_marked[last] { from[..from.size - 1] } else { from },
    )
  }
}

proof fn marking_is_closed(heap: Heap, schema: Schema, marking: Marking) {
  require heap.fits(schema) and heap.stays_within(schema, marking.reached)
  require marking.is_marked.size == heap.objects.size
  claim heap.is_closed(schema, marking.is_marked)

  prove every key, target in heap.roots { heap.points(schema, none, key.0, target) }
  prove every position, object in heap.objects {
    every key: (FieldId, u64) {
      if object.element(key) is some(target) {
        heap.points(schema, Address(position), key.0, target)
      }
    }
  }

  prove every position, object in heap.objects {
    every at in Int(object.first_slot)..object.end_slot(schema) {
      if heap.slots.get(at) is some(some(target)) {
        heap.points(
          schema,
          Address(position),
          schema.slots_of(object.type_id)[at - object.first_slot],
          target,
        )
      }
    }
  }

  prove every position in 0..heap.objects.size {
    if marking.is_marked[position] {
      marking.has(Address(position)) and marking.covers(heap, schema, Address(position))
    }
  }
}

proof fn compaction_is_invisible(
  was: Heap,
  now: Heap,
  schema: Schema,
  is_marked: [Bool],
  moves: Moves,
) {
  require was.fits(schema) and was.is_closed(schema, is_marked)
  require moves.keeps(is_marked) and now.is_compacted(was, schema, moves)
  claim every id: ObjectId {
    now.object(id)
      == if was.address(id) is some(address) and is_kept(address, is_marked) {
        was.object(id)
      } else {
        none
      }
  }

  claim now.has_pointers_of(was, schema)

  prove every id: ObjectId {
    now.address(id)
      == if is_kept(was.address(id), is_marked) { moved(was.address(id), moves.to) } else { none }
  }

  prove every target: Address? {
    if is_kept(target, is_marked) { now.id_at(moved(target, moves.to)) == was.id_at(target) }
  }

  prove every source: Address, field: FieldId, index: u64 {
    if is_kept(source, is_marked) {
      is_kept(was.pointer(schema, source, field, index), is_marked)
        and now.pointer(schema, moves.to[Int(source)], field, index)
          == moved(was.pointer(schema, source, field, index), moves.to)
    }
  }
}
