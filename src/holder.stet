// Divides one collection's live objects among their holders, which are roots and fields.
import ./heap { Reached, is_forest }
import ./library { Library }
import ./nesting { Placement }
import ./route { Grip, Route }
import ./route_chain { RouteChains }
import ./schema { FieldId, Schema, TypeId }
import ./summary { Edge, EdgeTotal }

// What one holder has at one collection.
pub data Held {
  bytes: Int = 0,
  by_type: Map<TypeId, Int> = Map(),
  all_bytes: Int = 0,               // With those of the holders inside it.
  routes: List<(Route, Int)> = [],  // The largest, with their bytes.
}

pub data Holders { by_field: Map<FieldId, Held> = Map(), chains: RouteChains = RouteChains.new() }

// An object's holder, by its position among the holders, and whether that points at it directly.
type Hold { number: u32 = 0, is_direct: Bool = false }

// The holder of the object at that position of the marking, by the rule in README.md.
spec fn holder_at(schema: Schema, library: Library, reached: [Reached], position: Int) -> FieldId? {
  decreases max(position, 0)

  object = try reached.get(position)
  parent = object.parent else return object.field
  if parent >= position { return none }
  is_array = schema.fields.get(Int(object.field))?.is_array == true
  if not library.marks(reached[parent].type_id) and (is_array or library.marks(object.type_id)) {
    object.field
  } else {
    holder_at(schema, library, reached, Int(parent))
  }
}

pub spec fn bytes_in(by_field: Map<FieldId, Held>, holder: FieldId) -> Int {
  by_field.get(holder)?.bytes else 0
}

pub spec fn share_in(by_field: Map<FieldId, Held>, holder: FieldId, type_id: TypeId) -> Int {
  by_field.get(holder)?.by_type.get(type_id) else 0
}

// Whether each holder has just the bytes of its own objects before `end`, in all and by type.
spec fn is_divided(
  by_field: Map<FieldId, Held>,
  schema: Schema,
  library: Library,
  reached: [Reached],
  end: Int,
) -> Bool {
  0 <= end <= reached.size
    and (every holder: FieldId {
      bytes_in(by_field, holder) == range_list(0, end).sum(at => {
        if holder_at(schema, library, reached, at) == holder {
          reached.get(at)?.bytes else 0
        } else {
          0
        }
      })
    })
    and every holder: FieldId, type_id: TypeId {
      share_in(by_field, holder, type_id) == range_list(0, end).sum(at => {
        is_own =
          holder_at(schema, library, reached, at) == holder and reached.get(at)?.type_id == type_id
        if is_own { reached.get(at)?.bytes else 0 } else { 0 }
      })
    }
}

pub fn Holders.of(
  schema: Schema,
  library: Library,
  reached: [Reached],
  placements: [Placement],
  edges: Map<Edge, EdgeTotal>,
) -> Holders {
  proved require is_forest(schema, reached)
  claim result.by_field.values().sum(held => held.bytes) == reached.sum(each => each.bytes)
  claim is_divided(result.by_field, schema, library, reached, reached.size)
  claim result.chains.come_from(schema, reached)

  var by_field = Map<FieldId, Held>(), holds = List.filled(reached.size, Hold {})
  for position, each in reached {
    invariant is_divided(by_field, schema, library, reached, position)
    invariant every done in 0..position {
      holds[done].number < by_field.size
        and holder_at(schema, library, reached, done) == by_field.key_at(holds[done].number)
    }

    hold = if each.parent is some(parent)
        and not takes_hold(schema, library, reached[parent], each) {
      Hold { number: holds[parent].number }
    } else {
      Hold { number: u32(by_field.position_or_insert(each.field, Held {})), is_direct: true }
    }

    holds[position] = hold
    add_object(edit by_field, hold.number, each)
  }

  outer = outer_objects(reached, placements, holds, by_field.size)
  loads = route.loads(reached, placements, at => grip_at(holds, outer, at))
  for number, bytes in total_trees(reached, holds, outer, by_field.size) {
    invariant is_divided(by_field, schema, library, reached, reached.size)

    own = loads.get(by_field.key_at(number)) else []
    by_field.value_at(number).all_bytes = bytes
    by_field.value_at(number).routes = own.map(load => (load.route, load.bytes))
  }

  owners = Map.of(loads.values().flat_map(own => own), load => (load.route, load.owner))
  Holders { by_field, chains: RouteChains.of(schema, reached, placements, edges, owners) }
}

inline fn add_object(edit by_field: Map<FieldId, Held>, number: u32, object: Reached) {
  proved require number < by_field.size
  claim by_field.keys() == (old by_field).keys()
  claim by_field.values().sum(held => held.bytes)
    == (old by_field).values().sum(held => held.bytes) + object.bytes
  claim every holder: FieldId {
    bytes_in(by_field, holder)
      == bytes_in(old by_field, holder)
        + if holder == by_field.key_at(number) { object.bytes } else { 0 }
  }

  claim every holder: FieldId, type_id: TypeId {
    is_own = holder == by_field.key_at(number) and type_id == object.type_id
    share_in(by_field, holder, type_id)
      == share_in(old by_field, holder, type_id) + if is_own { object.bytes } else { 0 }
  }

  edit held = by_field.value_at(number)
  held.bytes += object.bytes
  if object.bytes > 0 {
    held.by_type.get_or_insert(object.type_id, 0) += object.bytes
  }
}

// Whether the field by which the owner points at the object is that object's holder.
inline fn takes_hold(schema: Schema, library: Library, owner: Reached, object: Reached) -> Bool {
  not library.has(owner.type_id)
    and (schema.fields[object.field].is_array or library.has(object.type_id))
}

// For each object, the nearest one above it that has the same holder. A field can't come up twice
// unless its type does, and it's slow to look, so it's empty if none does.
fn outer_objects(
  reached: [Reached],
  placements: [Placement],
  holds: [Hold],
  holder_count: Size,
) -> List<u32?> {
  if not nesting.may_repeat(placements) { return [] }
  nesting.nearest_alike(reached, holder_count, at => Int(holds[at].number))
}

inline fn grip_at(holds: [Hold], outer: [u32?], position: Int) -> Grip {
  if not holds[position].is_direct { return :inherited }
  if outer.get(position) is some(some(above)) { :inside(above) } else { :outermost }
}

// All that hangs from each holder. If it's inside itself, its outermost trees have the others.
fn total_trees(reached: [Reached], holds: [Hold], outer: [u32?], holder_count: Size) -> List<Int> {
  var totals = List.filled(holder_count, 0), below = List.filled(reached.size, 0)
  for position, each in reverse reached {
    tree = below[position] + each.bytes
    if each.parent is some(parent) { below[parent] += tree }
    if grip_at(holds, outer, position) == :outermost { totals[holds[position].number] += tree }
  }

  totals
}
