// Splits the bytes that hang from each edge by their type.
import ./heap { Reached }
import ./schema { TypeId }

// An object counts for each different edge on its way from a root. With no limit, a deep heap of
// many types would take their square in time and memory.
const max_edges = 32

// Few enough to stay in the processor's cache.
const max_open_lots = 4096

pub data Share { type_id: TypeId, bytes: Int }

// A way down from a root, as its last edge and the way to that. No edge is in it twice, so all of a
// linked list has one way. The first is the empty way, where the roots are.
type Way { edge: u32 = 0, above: u32 = 0, length: u32 = 0 }

// `latest` has the way that last ended in each edge.
type Ways { ways: List<Way> = [Way {}], latest: List<u32>, is_split: List<Bool> }

// The bytes of some objects that have the same type and the same way.
type Lot { type_id: TypeId = TypeId(0), way: u32 = 0, bytes: Int = 0 }

// Returns each edge's shares in the order of their types. It has none if it isn't wanted, or is too
// deep. `edge_numbers` has the edge of each object.
pub fn by_type(
  reached: [Reached],
  edge_numbers: [u32],
  is_wanted: [Bool],
  type_count: Size,
) -> List<List<Share>> {
  var ways = Ways { latest: List.filled(is_wanted.size, u32(0)), is_split: is_wanted }
  var way_of = List.filled(reached.size, u32(0))

  // Most heaps have few lots, so each stays open until another needs its slot.
  var open = List.filled(min(1 << reached.size.bit_width(), max_open_lots), Lot {})
  var closed = List<Lot>()
  for position, each in reached {
    var way = if each.parent is some(parent) { way_of[parent] } else { 0 }
    edge = edge_numbers[position]
    if ways.is_split[edge] { way = ways.extend(way, edge) }
    way_of[position] = way

    edit lot = open[(Int(way) * type_count + Int(each.type_id)) & (open.size - 1)]
    if lot.way != way or lot.type_id != each.type_id {
      if lot.bytes > 0 { closed.push(lot) }
      lot = Lot { type_id: each.type_id, way }
    }

    lot.bytes += each.bytes
  }

  ways.add_up(closed + open.filter(lot => lot.bytes > 0))
}

// The way that goes on from `above` by an edge. The marking keeps a container's elements together,
// so it's usually the same as last time, and otherwise a repeat does no harm.
inline fn Ways.extend(edit self, above: u32, edge: u32) -> u32 {
  latest = @latest[edge]
  if latest != 0 and @ways[latest].above == above { return latest }
  var at = above
  while at != 0 {
    if @ways[at].edge == edge { return above }
    at = @ways[at].above
  }

  if @ways[above].length == max_edges {
    @is_split[edge] = false
    return above
  }

  @latest[edge] = u32(@ways.size)
  @ways.push(Way { edge, above, length: @ways[above].length + 1 })
  @latest[edge]
}

fn Ways.add_up(self, take lots: List<Lot>) -> List<List<Share>> {
  var shares = List.filled(@is_split.size, List<Share>())
  var sums = List.filled(@is_split.size, 0), touched = List<u32>()
  lots.sort_by_int(lot => Int(lot.type_id))
  for of_type in lots.chunks_by(lot => lot.type_id) {
    for lot in of_type {
      var at = lot.way
      while at != 0 {
        way = @ways[at]
        if sums[way.edge] == 0 { touched.push(way.edge) }
        sums[way.edge] += lot.bytes
        at = way.above
      }
    }

    for edge in touched {
      bytes = replace(edit sums[edge], 0)
      if @is_split[edge] {
        shares[edge].push(Share { type_id: of_type[0].type_id, bytes })
      }
    }

    touched.clear()
  }

  shares
}
