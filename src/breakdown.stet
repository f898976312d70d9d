// Splits the bytes that hang from each edge by their type.
import ./heap { Reached }
import ./schema { TypeId }

// An object counts for each different edge on its way from a root. With no limit, a deep heap of
// many types would take their square in time and memory.
const max_edges = 32

// Few enough to stay in the processor's cache.
const max_open_lots = 4096

pub data Share { type_id: TypeId, bytes: Int }

// An edge's shares, in the order of their types: below all of its pointers, and below those in its
// fullest container.
pub data Split { all: List<Share> = [], fullest: List<Share> = [] }

// An edge to split, and the positions in the marking of its fullest container's elements, if any.
pub data Wanted { first: Int = 0, last: Int = -1 }

// A way down from a root, as its last edge and the path to that. No edge is in it twice, so all of
// a linked list has one path. The first is the empty path, where the roots are.
type EdgePath { edge: u32 = 0, above: u32 = 0, length: u8 = 0, is_in_fullest: Bool = false }

// `latest` has the path that last ended in each edge.
type EdgePaths { paths: List<EdgePath> = [EdgePath {}], latest: List<u32>, wanted: List<Wanted?> }

// The bytes of some objects that have the same type and the same path.
type Lot { type_id: TypeId = TypeId(0), path: u32 = 0, bytes: Int = 0 }

// Returns each edge's split, which is empty if it isn't wanted, or is too deep. `edge_numbers` has
// the edge of each object.
pub fn by_type(
  reached: [Reached],
  edge_numbers: [u32],
  wanted: [Wanted?],
  type_count: Size,
) -> List<Split> {
  var paths = EdgePaths { latest: List.filled(wanted.size, u32(0)), wanted }
  var path_of = List.filled(reached.size, u32(0))

  // Most heaps have few lots, so each stays open until another needs its slot.
  var open = List.filled(min(1 << reached.size.bit_width(), max_open_lots), Lot {})
  var closed = List<Lot>()
  for position, each in reached {
    var path = if each.parent is some(parent) { path_of[parent] } else { 0 }
    edge = edge_numbers[position]
    if paths.wanted[edge] is some(fullest) {
      path = paths.extend(path, edge, fullest.first <= position <= fullest.last)
    }

    path_of[position] = path

    edit lot = open[(Int(path) * type_count + Int(each.type_id)) & (open.size - 1)]
    if lot.path != path or lot.type_id != each.type_id {
      if lot.bytes > 0 { closed.push(lot) }
      lot = Lot { type_id: each.type_id, path }
    }

    lot.bytes += each.bytes
  }

  paths.add_up(closed + open.filter(lot => lot.bytes > 0))
}

// The path that goes on from `above` by an edge. The marking keeps a container's elements together,
// so it's usually the same as last time, and otherwise a repeat does no harm.
inline fn EdgePaths.extend(edit self, above: u32, edge: u32, is_in_fullest: Bool) -> u32 {
  latest = @latest[edge]
  if latest != 0
      and @paths[latest].above == above
      and @paths[latest].is_in_fullest == is_in_fullest {
    return latest
  }

  var at = above
  while at != 0 {
    if @paths[at].edge == edge { return above }
    at = @paths[at].above
  }

  if @paths[above].length == max_edges {
    @wanted[edge] = none
    return above
  }

  @latest[edge] = u32(@paths.size)
  @paths.push(EdgePath { edge, above, length: @paths[above].length + 1, is_in_fullest })
  @latest[edge]
}

type Sum { all: Int = 0, fullest: Int = 0 }

fn EdgePaths.add_up(self, take lots: List<Lot>) -> List<Split> {
  var splits = List.filled(@wanted.size, Split {})
  var sums = List.filled(@wanted.size, Sum {}), touched = List<u32>()
  lots.sort_by_int(lot => Int(lot.type_id))
  for of_type in lots.chunks_by(lot => lot.type_id) {
    for lot in of_type {
      var at = lot.path
      while at != 0 {
        path = @paths[at]
        edit sum = sums[path.edge]
        if sum.all == 0 { touched.push(path.edge) }
        sum.all += lot.bytes
        if path.is_in_fullest { sum.fullest += lot.bytes }
        at = path.above
      }
    }

    type_id = of_type[0].type_id
    for edge in touched {
      sum = replace(edit sums[edge], Sum {})
      if @wanted[edge] is none { continue }
      splits[edge].all.push(Share { type_id, bytes: sum.all })
      if sum.fullest > 0 {
        splits[edge].fullest.push(Share { type_id, bytes: sum.fullest })
      }
    }

    touched.clear()
  }

  splits
}
