// Why every edge of a summary has a way to a root.
part of summary

spec fn bit_of(type_id: TypeId) -> u64 { u64(1 << (Int(type_id) % 64)) }

spec fn has_bit(bits: u64, type_id: TypeId) -> Bool {
  opaque
  bits & bit_of(type_id) != 0
}

proof fn union_has_both(a: u64, b: u64, type_id: TypeId) {
  about has_bit(a | b, type_id)
  claim has_bit(a | b, type_id) == (has_bit(a, type_id) or has_bit(b, type_id))
}

// Whether an object is of the type, or has one of that type below it.
spec fn holds(reached: [Reached], position: Int, held: TypeId) -> Bool {
  decreases max(reached.size - position, 0)

  reached.get(position)?.type_id == held or any child in position + 1..reached.size {
    reached.get(child)?.parent is some(parent)
      and parent == position
      and holds(reached, child, held)
  }
}

spec fn depth_of(reached: [Reached], position: Int) -> Int {
  decreases max(position, 0)
  claim result >= 1

  if reached.get(position)?.parent is some(parent) and parent < position {
    depth_of(reached, Int(parent)) + 1
  } else {
    1
  }
}

spec fn are_deep_enough(depth_by_type: [Int], reached: [Reached], end: Int) -> Bool {
  every position, each in reached {
    if position < end {
      depth_by_type.get(Int(each.type_id)) is some(depth) and depth_of(reached, position) <= depth
    }
  }
}

spec fn edge_of(reached: [Reached], placements: [Placement], position: Int) -> Edge? {
  each = try reached.get(position)
  owner_level = if each.parent is some(parent) {
    (try placements.get(Int(parent))).level
  } else {
    0
  }

  Edge {
    link: Link { field: each.field, target: each.type_id },
    owner_level,
    level: (try placements.get(position)).level,
  }
}

// Whether the edges are those of the objects from `start` on, with the types below each.
spec fn has_edges_from(
  edges: Map<Edge, EdgeTotal>,
  reached: [Reached],
  placements: [Placement],
  start: Int,
) -> Bool {
  (every edge, _ in edges {
    any position in start..reached.size { edge_of(reached, placements, position) == edge }
  })
    and every position in start..reached.size {
      edge_of(reached, placements, position) is some(edge)
        and edges.get(edge) is some(total)
        and every held: TypeId {
          if holds(reached, position, held) { has_bit(total.types_below.bits, held) }
        }
    }
}

// Whether each object from `start` on has passed the types below it up to its parent.
spec fn have_types_from(trees: [Tree], reached: [Reached], start: Int) -> Bool {
  every child in start..reached.size {
    if reached.get(child)?.parent is some(parent) and trees.get(Int(parent)) is some(tree) {
      every held: TypeId {
        if holds(reached, child, held) { has_bit(tree.type_bits, held) }
      }
    }
  }
}

proof fn object_is_near_root(
  graph: Summary,
  schema: Schema,
  reached: [Reached],
  placements: [Placement],
  position: Int,
  held: TypeId,
  steps: Int,
) {
  require is_forest(schema, reached) and has_edges_from(graph.edges, reached, placements, 0)
  require 0 <= position < reached.size
    and holds(reached, position, held)
    and depth_of(reached, position) <= steps
  decreases position
  claim edge_of(reached, placements, position) is some(edge)
    and graph.is_near_root(schema, held, edge.link.target, edge.level, steps)

  if reached[position].parent is some(parent) {
    object_is_near_root(graph, schema, reached, placements, Int(parent), held, steps - 1)
  }
}

proof fn forest_is_rooted(
  graph: Summary,
  schema: Schema,
  reached: [Reached],
  placements: [Placement],
) {
  require is_forest(schema, reached) and has_edges_from(graph.edges, reached, placements, 0)
  require are_deep_enough(graph.depth_by_type, reached, reached.size)
  require every number, bytes in graph.bytes_by_type {
    if bytes != 0 {
      any each in reached { Int(each.type_id) == number }
    }
  }

  claim graph.is_rooted(schema)

  prove every position, each in reached {
    edge_of(reached, placements, position) is some(edge)
      and graph.edges.has(edge)
      and graph.is_near_root(
        schema,
        each.type_id,
        each.type_id,
        edge.level,
        graph.depth_by_type[Int(each.type_id)],
      )
  } by {
    object_is_near_root(
      graph,
      schema,
      reached,
      placements,
      position,
      each.type_id,
      graph.depth_by_type[Int(each.type_id)],
    )
  }
}

// Names that are added after a collection don't matter to its summary.
pub proof fn stays_rooted(graph: Summary, earlier: Schema, schema: Schema) {
  require schema.extends(earlier) and graph.is_rooted(earlier)
  claim graph.is_rooted(schema)
}
