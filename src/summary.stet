// Boils one marking pass down to a graph of which types point at which.
import ./heap { Reached }
import ./schema { FieldId, TypeId }

// An edge of the graph: a field that points at objects of one type.
pub data Link { field: FieldId, target: TypeId }

// What the marking reached through one link. Each object belongs to just one link.
pub data LinkTotal {
  objects: Int = 0,
  bytes: Int = 0,
  // The most bytes that hung from a single one of these pointers, at any depth. It's what tells a
  // pointer to a swelling map from one to a quiet map, since the maps themselves are alike.
  largest_tree: Int = 0,
  types_below: TypeFilter = TypeFilter {},
}

// A set of types in one word. It has every type that was added, and may seem to have others if a
// trace has more than 64.
pub data TypeFilter { bits: u64 = 0 }

pub fn TypeFilter.may_have(self, type_id: TypeId) -> Bool { @bits & filter_bit(type_id) != 0 }

fn filter_bit(type_id: TypeId) -> u64 { u64(1) << (Int(type_id) % 64) }

pub data Summary { live_bytes: Int, bytes_by_type: List<Int>, links: Map<Link, LinkTotal> }

// An object, and all that was first reached through it.
type Tree { bytes: Int = 0, type_bits: u64 = 0 }

pub spec fn was_followed(link: Link, reached: [Reached]) -> Bool {
  any each in reached { each.field == link.field and each.type_id == link.target }
}

pub fn summarize(reached: [Reached], type_count: Size) -> Summary {
  claim result.live_bytes == reached.sum(each => each.bytes)
  claim result.bytes_by_type.sum() == result.live_bytes
  claim result.links.values().sum(total => total.bytes) == result.live_bytes

  // Each type gets the bytes of its own objects, and no link is made up.
  claim result.bytes_by_type.size == type_count
  claim every number, bytes in result.bytes_by_type {
    bytes == reached.sum(each => if Int(each.type_id) == number { each.bytes } else { 0 })
  }

  claim every link, _ in result.links { was_followed(link, reached) }

  var live_bytes = 0, bytes_by_type = List.filled(type_count, 0)
  for each in reached {
    live_bytes += each.bytes
    bytes_by_type[Int(each.type_id)] += each.bytes
  }

  Summary { live_bytes, bytes_by_type, links: total_links(reached) }
}

fn total_links(reached: [Reached]) -> Map<Link, LinkTotal> {
  var links = Map<Link, LinkTotal>(), trees = List.filled(reached.size, Tree {})

  // Children come after their parents, so going backward finishes each tree before it's needed.
  for position, each in reverse reached {
    tree = Tree {
      bytes: trees[position].bytes + each.bytes,
      type_bits: trees[position].type_bits | filter_bit(each.type_id),
    }

    if each.parent is some(parent) {
      trees[parent].bytes += tree.bytes
      trees[parent].type_bits |= tree.type_bits
    }

    edit total = links.get_or_insert(Link { field: each.field, target: each.type_id }, LinkTotal {})
    total.objects += 1
    total.bytes += each.bytes
    total.largest_tree = max(total.largest_tree, tree.bytes)
    total.types_below.bits |= tree.type_bits
  }

  links
}
