// Divides one collection's live objects among their holders, which are roots and fields.
import ./heap { Reached }
import ./library { Library }
import ./nesting { Placement }
import ./schema { FieldId, Schema, TypeId }
import ./trail { Trails }

// What one holder has at one collection.
pub data Held {
  bytes: Int = 0,
  by_type: Map<TypeId, Int> = Map(),
  all_bytes: Int = 0,  // With those of the holders inside it.
}

pub data Holders { by_field: Map<FieldId, Held> = Map(), trails: Trails = Trails.new() }

// An object's holder, by its position among the holders, and whether that points at it directly.
type Hold { number: u32 = 0, is_direct: Bool = false }

pub fn Holders.of(
  schema: Schema,
  library: Library,
  reached: [Reached],
  placements: [Placement],
) -> Holders {
  var by_field = Map<FieldId, Held>(), holds = List.filled(reached.size, Hold {})
  for position, each in reached {
    hold = if each.parent is some(parent)
        and not takes_hold(schema, library, reached[parent], each) {
      Hold { number: holds[parent].number }
    } else {
      Hold { number: u32(by_field.position_or_insert(each.field, Held {})), is_direct: true }
    }

    holds[position] = hold
    edit held = by_field.value_at(hold.number)
    held.bytes += each.bytes
    if each.bytes > 0 { held.by_type.get_or_insert(each.type_id, 0) += each.bytes }
  }

  var owners = Map<FieldId, u32>()
  for number, trees in total_trees(reached, placements, holds, by_field.size) {
    by_field.value_at(number).all_bytes = trees.bytes
    if trees.fullest.owner is some(owner) { owners[by_field.key_at(number)] = owner }
  }

  Holders { by_field, trails: Trails.of(reached, placements, schema.types.size, owners) }
}

// Whether the field by which the owner points at the object is that object's holder.
inline fn takes_hold(schema: Schema, library: Library, owner: Reached, object: Reached) -> Bool {
  not library.has(owner.type_id)
    and (schema.fields[object.field].is_array or library.has(object.type_id))
}

// All that hangs from a holder in one object. A root has no owner.
type Load { owner: u32? = none, bytes: Int = 0 }

// All that hangs from a holder's pointers.
type Trees { bytes: Int = 0, current: Load = Load {}, fullest: Load = Load {} }

fn total_trees(
  reached: [Reached],
  placements: [Placement],
  holds: [Hold],
  holder_count: Size,
) -> List<Trees> {
  // A field can't come up twice unless its type does, and it's slow to look.
  may_repeat = nesting.may_repeat(placements)
  same_holder: List<u32?> = if may_repeat {
    nesting.nearest_alike(reached, holder_count, at => Int(holds[at].number))
  } else {
    []
  }

  var totals = List.filled(holder_count, Trees {}), below = List.filled(reached.size, 0)
  for position, each in reverse reached {
    tree = below[position] + each.bytes
    if each.parent is some(parent) { below[parent] += tree }
    if not holds[position].is_direct { continue }
    edit trees = totals[holds[position].number]

    // A holder may be inside itself, and then its outermost object's tree has the others.
    if not may_repeat or same_holder[position] is none { trees.bytes += tree }

    // The marking keeps each owner's objects together.
    if trees.current.owner != each.parent { trees.current = Load { owner: each.parent } }
    trees.current.bytes += tree
    if trees.fullest.owner is none or trees.current.bytes > trees.fullest.bytes {
      trees.fullest = trees.current
    }
  }

  totals
}
