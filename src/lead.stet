// What the history shows about each edge of the last collection's graph.
import ./growth { Trend, Verdict }
import ./history { Finding, History }
import ./nesting { Level }
import ./schema { Schema, TypeId }
import ./summary { Edge, EdgeTotal, TypeFilter }

// A node of the graph: the objects of one type in one level of nesting.
pub data Site { type_id: TypeId, level: Level }

// How an amount of bytes has grown.
pub data Swelling { is_steady: Bool, gain: Int }

// An edge, with the evidence for following it.
pub data Lead {
  edge: Edge,
  owner: Site?,
  is_loop: Bool,
  types_below: TypeFilter,
  pointer_growth: Verdict,
  direct: Swelling,  // Of the objects that it points at.
  deep: Swelling,    // Of those, or of all that hangs from them.
  largest_tree: Int,
  piling_up: TypeFilter,  // What's in a single container that steadily gains these pointers.
}

// The trends of each edge's amounts.
pub type Evidence {
  objects: Map<Edge, Trend>,
  bytes: Map<Edge, Trend>,
  all_trees: Map<Edge, Trend>,
  largest_tree: Map<Edge, Trend>,
  fullest: Map<Edge, Trend>,
}

pub fn Evidence.new(history: History) -> Evidence {
  Evidence {
    objects: history.trends(sample => sample.objects, (a, b) => a + b),
    bytes: history.trends(sample => sample.bytes, (a, b) => a + b),

    // An outer level's trees include the inner ones, so those don't add up.
    all_trees: history.trends(sample => sample.all_trees, max),
    largest_tree: history.trends(sample => sample.largest_tree, max),
    fullest: history.trends(sample => sample.fullest, max),
  }
}

pub spec fn owner_of(schema: Schema, edge: Edge) -> Site? {
  type_id = try schema.fields.get(Int(edge.link.field))?.owner
  Site { type_id, level: edge.owner_level }
}

pub fn Evidence.lead(self, schema: Schema, edge: Edge, total: EdgeTotal) -> Lead {
  claim result.edge == edge and result.owner == owner_of(schema, edge)

  field = schema.fields[edge.link.field]
  owner = field.owner.map(type_id => Site { type_id, level: edge.owner_level })
  Lead {
    edge,
    owner,
    is_loop: total.is_loop,
    types_below: total.types_below,
    pointer_growth: if total.objects > 1 { @objects[edge].verdict } else { :no_growth },
    direct: Swelling.of([@bytes[edge]]),
    deep: Swelling.of([@bytes[edge], @all_trees[edge], @largest_tree[edge]]),
    largest_tree: total.largest_tree,
    piling_up: if @fullest[edge].verdict == :steady {
      total.fullest.types_below
    } else {
      TypeFilter {}
    },
  }
}

fn Swelling.of(trends: [Trend]) -> Swelling {
  Swelling {
    is_steady: trends.any(trend => trend.verdict == :steady),
    gain: trends.map(trend => trend.climb.gain()).max() else panic("there's at least one trend"),
  }
}

pub fn Lead.target(self) -> Site { Site { type_id: @edge.link.target, level: @edge.level } }

pub fn Lead.may_hold(self, finding: Finding) -> Bool { @types_below.may_have(finding.type_id) }

// Pointers that have leveled off can't explain a type that's still growing.
pub fn Lead.is_growing(self, finding: Finding) -> Bool {
  match @pointer_growth {
    :steady | :uneven => true
    :leveled_off => finding.trend.verdict != :steady
    :no_growth => false
  }
}

// A loop comes first, since the search doesn't return to a site that it has left.
pub fn Lead.strength(self, finding: Finding, is_first: Bool) -> (Bool, Bool, Int, Int) {
  swelling = @swelling(is_first)
  (@is_loop_to_take(finding, is_first), swelling.is_steady, swelling.gain, @largest_tree)
}

// A chain's first step has to point at the growing objects themselves.
fn Lead.swelling(self, is_first: Bool) -> Swelling {
  if is_first { @direct } else { @deep }
}

pub fn Lead.is_loop_to_take(self, finding: Finding, is_first: Bool) -> Bool {
  @is_loop and (@is_growing(finding) or @swelling(is_first).is_steady)
}
