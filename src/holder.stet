// Divides one collection's live objects among their holders, which are roots and fields.
import ./heap { Reached }
import ./library { Library }
import ./nesting
import ./schema { FieldId, Schema, TypeId }

// What one holder has at one collection.
pub data Held {
  bytes: Int = 0,
  by_type: Map<TypeId, Int> = Map(),
  all_bytes: Int = 0,  // With those of the holders inside it.
}

pub data Holders { by_field: Map<FieldId, Held> = Map() }

pub fn Holders.of(schema: Schema, library: Library, reached: [Reached]) -> Holders {
  var by_field = Map<FieldId, Held>(), numbers = List.filled(reached.size, u32(0))
  for position, each in reached {
    number = if each.parent is some(parent)
        and not takes_hold(schema, library, reached[parent], each) {
      Int(numbers[parent])
    } else {
      by_field.position_or_insert(each.field, Held {})
    }

    numbers[position] = u32(number)
    edit held = by_field.value_at(number)
    held.bytes += each.bytes
    if each.bytes > 0 { held.by_type.get_or_insert(each.type_id, 0) += each.bytes }
  }

  add_trees(edit by_field, reached, numbers)
  Holders { by_field }
}

// Adds up all that hangs from each holder. `numbers` has each object's holder.
fn add_trees(edit by_field: Map<FieldId, Held>, reached: [Reached], numbers: [u32]) {
  same_holder = nesting.nearest_alike(reached, by_field.size, position => Int(numbers[position]))
  var below = List.filled(reached.size, 0)
  for position, each in reverse reached {
    tree = below[position] + each.bytes
    if each.parent is some(parent) { below[parent] += tree }

    // A holder may be inside itself, and then its outermost object's tree has the others.
    if same_holder[position] is none { by_field.value_at(numbers[position]).all_bytes += tree }
  }
}

// Whether the field by which the owner points at the object is that object's holder.
inline fn takes_hold(schema: Schema, library: Library, owner: Reached, object: Reached) -> Bool {
  not library.has(owner.type_id)
    and (schema.fields[object.field].is_array or library.has(object.type_id))
}
