// Divides a holder's bytes by the way from a root to the objects that have the field, so that its
// chain can go where they grow. One field may be in every map of a service.
import ./heap { Reached }
import ./nesting { Placement }
import ./schema { FieldId }

// Trees of many types have a route for nearly every node, so only a holder's largest are followed.
const max_routes = 32

// A field, and a hash of the links that lead to its owner. If two collide, that can only lead a
// chain to another of the field's owners.
pub data Route { holder: FieldId, hash: u64 }

// The bytes that are held on a route, and the position of its first owner.
pub data Load { route: Route, bytes: Int = 0, owner: u32 }

// What's known of an object's holder.
pub type Grip =
  | inherited    // It's that of the object that points at it.
  | outermost    // It points at the object, and has nothing above it.
  | inside(u32)  // It points at the object, and has this one above it.

// Returns each field's largest loads. A root has none.
pub fn loads(
  reached: [Reached],
  placements: [Placement],
  grip_at: fn(Int) -> Grip,
) -> Map<FieldId, List<Load>> {
  var found = Map<Route, Load>(), numbers = List<u32?>.filled(reached.size, none)
  var hashes = List.filled(reached.size, u64(0))
  for position, each in reached {
    parent = each.parent else {
      hashes[position] = mix(0, each)
      continue
    }

    // All of a list or a tree is one place, but for its first node.
    is_in_loop = placements[parent].is_loop
    hashes[position] = if not placements[position].is_loop {
      mix(hashes[parent], each)
    } else if is_in_loop {
      hashes[parent]
    } else {
      ~hashes[parent]
    }

    numbers[position] = match grip_at(position) {
      :inherited => numbers[parent]
      :inside(outer) if is_in_loop => numbers[outer]
      :inside(_) | :outermost => {
        route = Route { holder: each.field, hash: hashes[parent] }
        u32(found.position_or_insert(route, Load { route, owner: parent }))
      }
    }

    if numbers[position] is some(number) { found.value_at(number).bytes += each.bytes }
  }

  var by_holder = found.values().group_by(load => load.route.holder)
  for _, edit own in by_holder {
    own.sort_by_int(load => -load.bytes)
    own.truncate(max_routes)
  }

  by_holder
}

inline fn mix(hash: u64, object: Reached) -> u64 {
  link = (u64(Int(object.field)) << 32) ^ u64(Int(object.type_id))
  (hash ^ (hash >> 29) ^ link) *% 0x9e37_79b9_7f4a_7c15 +% 1
}
