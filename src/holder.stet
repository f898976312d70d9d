// Divides one collection's live objects among their holders, which are roots and fields.
import ./heap { Reached }
import ./library { Library }
import ./schema { FieldId, Schema, TypeId }

// What one holder has at one collection.
pub data Held { bytes: Int = 0, by_type: Map<TypeId, Int> = Map() }

pub data Holders { by_field: Map<FieldId, Held> = Map() }

pub fn Holders.of(schema: Schema, library: Library, reached: [Reached]) -> Holders {
  var by_field = Map<FieldId, Held>(), numbers = List.filled(reached.size, u32(0))
  for position, each in reached {
    number = if each.parent is some(parent)
        and not takes_hold(schema, library, reached[parent], each) {
      Int(numbers[parent])
    } else {
      by_field.position_or_insert(each.field, Held {})
    }

    numbers[position] = u32(number)
    edit held = by_field.value_at(number)
    held.bytes += each.bytes
    if each.bytes > 0 { held.by_type.get_or_insert(each.type_id, 0) += each.bytes }
  }

  Holders { by_field }
}

// Whether the field by which the owner points at the object is that object's holder.
inline fn takes_hold(schema: Schema, library: Library, owner: Reached, object: Reached) -> Bool {
  not library.has(owner.type_id)
    and (schema.fields[object.field].is_array or library.has(object.type_id))
}
