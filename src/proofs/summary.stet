// Why every edge of a summary has a way to a root.
part of summary

// Whether an object is of the type, or has one of that type below it.
spec fn holds(reached: [Reached], position: Int, held: TypeId) -> Bool {
  decreases max(reached.size - position, 0)
  claim if result {
    any each in reached { each.type_id == held }
  }

  reached.get(position)?.type_id == held or any child in position + 1..reached.size {
    reached.get(child)?.parent is some(parent)
      and parent == position
      and holds(reached, child, held)
  }
}

spec fn depth_of(reached: [Reached], position: Int) -> Int {
  decreases max(position, 0)
  claim result >= 1

  if reached.get(position)?.parent is some(parent) and parent < position {
    depth_of(reached, Int(parent)) + 1
  } else {
    1
  }
}

spec fn are_deep_enough(depth_by_type: [Int], reached: [Reached], end: Int) -> Bool {
  every position, each in reached {
    if position < end {
      depth_by_type.get(Int(each.type_id)) is some(depth) and depth_of(reached, position) <= depth
    }
  }
}

spec fn edge_of(reached: [Reached], placements: [Placement], position: Int) -> Edge? {
  each = try reached.get(position)
  owner_level = if each.parent is some(parent) {
    (try placements.get(Int(parent))).level
  } else {
    0
  }

  Edge {
    link: Link { field: each.field, target: each.type_id },
    owner_level,
    level: (try placements.get(position)).level,
  }
}

// Whether the edges are those of the objects from `start` on.
spec fn has_edges_from(
  edges: Map<Edge, EdgeTotal>,
  reached: [Reached],
  placements: [Placement],
  start: Int,
) -> Bool {
  (every edge, _ in edges {
    any position in start..reached.size { edge_of(reached, placements, position) == edge }
  })
    and every position in start..reached.size {
      edge_of(reached, placements, position) is some(edge) and edges.has(edge)
    }
}

// Whether each object from `start` on has the number of its edge.
spec fn are_numbered_from(
  numbers: [u32],
  edges: Map<Edge, EdgeTotal>,
  reached: [Reached],
  placements: [Placement],
  start: Int,
) -> Bool {
  numbers.size == reached.size and every position, number in numbers {
    if position >= start {
      number < edges.size and edge_of(reached, placements, position) == edges.key_at(number)
    }
  }
}

// Whether each object's edge has the types below that object.
spec fn has_types(
  edges: Map<Edge, EdgeTotal>,
  reached: [Reached],
  placements: [Placement],
) -> Bool {
  every position in 0..reached.size {
    edge_of(reached, placements, position) is some(edge)
      and edges.get(edge) is some(total)
      and every held: TypeId {
        if holds(reached, position, held) { total.types_below.may_have(held) }
      }
  }
}

// The same for one type, by the edges' numbers, and for the objects from `start` on.
spec fn is_noted_from(
  found: [TypesBelow],
  reached: [Reached],
  numbers: [u32],
  held: TypeId,
  start: Int,
) -> Bool {
  every position in start..reached.size {
    if holds(reached, position, held) {
      numbers.get(position) is some(number)
        and found.get(number) is some(below)
        and below.all.may_have(held)
    }
  }
}

// Whether each object from `start` on has passed the block's types below it up to its parent.
spec fn have_types_from(below: [u64], reached: [Reached], block: Int, start: Int) -> Bool {
  every child in start..reached.size {
    if reached.get(child)?.parent is some(parent) and below.get(Int(parent)) is some(bits) {
      every held: TypeId {
        if block_of(held) == block and holds(reached, child, held) { has_bit(bits, held) }
      }
    }
  }
}

proof fn object_is_near_root(
  graph: Summary,
  schema: Schema,
  reached: [Reached],
  placements: [Placement],
  position: Int,
  held: TypeId,
  steps: Int,
) {
  require is_forest(schema, reached) and has_edges_from(graph.edges, reached, placements, 0)
  require has_types(graph.edges, reached, placements)
  require 0 <= position < reached.size
    and holds(reached, position, held)
    and depth_of(reached, position) <= steps
  decreases position
  claim edge_of(reached, placements, position) is some(edge)
    and graph.is_near_root(schema, held, edge.link.target, edge.level, steps)

  if reached[position].parent is some(parent) {
    object_is_near_root(graph, schema, reached, placements, Int(parent), held, steps - 1)
  }
}

proof fn forest_is_rooted(
  graph: Summary,
  schema: Schema,
  reached: [Reached],
  placements: [Placement],
) {
  require is_forest(schema, reached) and has_edges_from(graph.edges, reached, placements, 0)
  require has_types(graph.edges, reached, placements)
  require are_deep_enough(graph.depth_by_type, reached, reached.size)
  require every number, bytes in graph.bytes_by_type {
    if bytes != 0 {
      any each in reached { Int(each.type_id) == number }
    }
  }

  claim graph.is_rooted(schema)

  prove every position, each in reached {
    edge_of(reached, placements, position) is some(edge)
      and graph.edges.has(edge)
      and graph.is_near_root(
        schema,
        each.type_id,
        each.type_id,
        edge.level,
        graph.depth_by_type[Int(each.type_id)],
      )
  } by {
    object_is_near_root(
      graph,
      schema,
      reached,
      placements,
      position,
      each.type_id,
      graph.depth_by_type[Int(each.type_id)],
    )
  }
}

// Names that are added after a collection don't matter to its summary.
pub proof fn stays_rooted(graph: Summary, earlier: Schema, schema: Schema) {
  require schema.extends(earlier) and graph.is_rooted(earlier)
  claim graph.is_rooted(schema)
}
