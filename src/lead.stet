// What the history shows about each edge of one collection's graph.
import ./era { Era, Source }
import ./growth { Trend, Verdict }
import ./history { Finding, Part }
import ./nesting { Level }
import ./schema { Schema, TypeId }
import ./summary { Contents, Edge, EdgeTotal, Link }
import ./tangle { Kind }
import ./type_set { TypeSet }

// A node of the graph: the objects of one type in one level of nesting.
pub data Site { type_id: TypeId, level: Level }

// How an amount of bytes has grown.
pub data Swelling {
  is_steady: Bool = false,
  is_climbing: Bool = false,
  is_gaining: Bool = false,
  has_grown: Bool = false,
  gain: Int = 0,
  lasting_gain: Int = 0,
}

// How each reported type's bytes have grown below an edge, in the order of the types.
type Shares { by_type: Frozen<List<(TypeId, Swelling)>> }

fn Shares.of_type(self, type_id: TypeId) -> Swelling {
  at = @by_type.partition_point(((each, _)) => Int(each) < Int(type_id))
  if @by_type.get(at) is some((found, swelling)) and found == type_id {
    swelling
  } else {
    Swelling {}
  }
}

// How a number of pointers has grown.
pub data PointerGrowth { verdict: Verdict, is_gaining: Bool, has_risen: Bool }

// An edge, with the evidence for following it.
pub data Lead {
  edge: Edge,
  owner: Site?,
  kind: Kind,
  is_loop: Bool,
  types_below: TypeSet,
  pointers: PointerGrowth,
  // With those to other types, which may each be too rare to show a trend.
  field_pointers: PointerGrowth,
  direct: Swelling,  // Of the objects that it points at.
  deep: Swelling,    // Of those, or of all that hangs from them.
  shares: Shares?,   // It has none if the summary doesn't split its bytes by type.
  changes_in_place: Int,
  largest_tree: Int,
  largest_tree_growth: Verdict,
  fullest: Contents,
  fullest_bytes: Int,  // Of what hangs from it, if that's split by type.
  fullest_growth: Verdict,
  fullest_shares: Shares?,
  most_pointers: Int,
  most_pointers_growth: Verdict,
}

// The trends of each edge's amounts, and what's known of the edges around it.
pub type Evidence {
  objects: Map<Edge, Trend>,
  bytes: Map<Edge, Trend>,
  all_trees: Map<Edge, Trend>,
  largest_tree: Map<Edge, Trend>,
  fullest: Map<Edge, Trend>,
  most_pointers: Map<Edge, Trend>,
  shares: Map<Edge, Shares>,
  fullest_shares: Map<Edge, Shares>,
  sources: Map<Source, Trend>,
  source_sizes: Map<Source, Int>,
  site_sizes: Map<Site, Int>,
  kinds: Map<Link, Kind>,
}

pub fn Evidence.new(schema: Schema, era: Era, findings: [Finding]) -> Evidence {
  var source_sizes = Map<Source, Int>(), site_sizes = Map<Site, Int>()
  for edge, total in era.graph.edges {
    source_sizes.get_or_insert(Source.of(edge), 0) += total.objects
    site_sizes.get_or_insert(target_of(edge), 0) += total.objects
  }

  Evidence {
    objects: pointer_trends(schema, era),
    bytes: era.trends(sample => sample.bytes, (a, b) => a + b),

    // An outer level's trees include the inner ones, so those don't add up.
    all_trees: era.trends(sample => sample.all_trees, max),
    largest_tree: era.trends(sample => sample.largest_tree, max),
    fullest: era.trends(sample => sample.fullest, max),
    most_pointers: era.trends(sample => sample.most_pointers, max),
    shares: share_swellings(era, :all, findings),
    fullest_shares: share_swellings(era, :fullest, findings),
    sources: era.source_trends(),
    source_sizes,
    site_sizes,
    kinds: tangle.kinds(schema, era.graph.links().keys()),
  }
}

fn share_swellings(era: Era, part: Part, findings: [Finding]) -> Map<Edge, Shares> {
  var by_edge = Map<Edge, List<(TypeId, Swelling)>>()
  for edge, total in era.graph.edges {
    shares = if part == :all { total.shares[..] } else { total.fullest.shares[..] }
    if not shares.is_empty() { by_edge[edge] = [] }
  }

  wanted = Set.of(findings.map(finding => finding.type_id))
  era.each_share_trend(part, wanted, (edge, type_id, trend) => {
    by_edge[edge].push((type_id, Swelling.of([trend])))
  })

  Map.of_pairs(by_edge.map((edge, swellings) => {
    (edge, Shares { by_type: Frozen.of(swellings.sorted_by(((type_id, _)) => Int(type_id))) })
  }))
}

// A hash table's slots pause whenever a few entries in a row go onto its buckets' lists. So an
// array that has only just leveled off is counted with the lists that hang from it, as long as most
// of their gain is its own.
fn pointer_trends(schema: Schema, era: Era) -> Map<Edge, Trend> {
  var trends = era.trends(sample => sample.objects, (a, b) => a + b)
  loops = era.graph.edges.filter((_, total) => total.is_loop).keys().group_by(target_of)
  for edge, total in era.graph.edges {
    own = trends[edge]
    is_pausing = own.verdict == :leveled_off and own.level_for < growth.min_collections
    if not is_pausing or total.is_loop or not schema.fields[edge.link.field].is_array { continue }
    lists = loops.get(target_of(edge)) else continue
    whole = era.pointer_trend([edge] + lists)
    if whole.verdict == :steady and 2 * own.climb.gain() >= whole.climb.gain() {
      trends[edge] = whole
    }
  }

  trends
}

fn target_of(edge: Edge) -> Site { Site { type_id: edge.link.target, level: edge.level } }

pub spec fn owner_of(schema: Schema, edge: Edge) -> Site? {
  type_id = try schema.fields.get(Int(edge.link.field))?.owner
  Site { type_id, level: edge.owner_level }
}

pub fn Evidence.lead(self, schema: Schema, era: Era, edge: Edge, total: EdgeTotal) -> Lead {
  claim result.edge == edge and result.owner == owner_of(schema, edge)
  claim result.types_below == total.types_below

  field = schema.fields[edge.link.field]
  owner = field.owner.map(type_id => Site { type_id, level: edge.owner_level })
  source = Source.of(edge)

  // The only pointer of its kind that there can be, such as a root, may appear but never
  // multiplies.
  is_unique = @source_sizes[source] == 1 and not (owner is some(site) and @site_sizes[site] > 1)
  Lead {
    edge,
    owner,
    kind: @kinds[edge.link],
    is_loop: total.is_loop,
    types_below: total.types_below,
    pointers: PointerGrowth.of(@objects[edge], total.objects, is_unique),
    field_pointers: PointerGrowth.of(@sources[source], @source_sizes[source], is_unique),
    direct: Swelling.of([@bytes[edge]]),
    deep: Swelling.of([@bytes[edge], @all_trees[edge], @largest_tree[edge]]),
    shares: @shares.get(edge),
    changes_in_place: era.changes_in_place(edge),
    largest_tree: total.largest_tree,
    largest_tree_growth: @largest_tree[edge].verdict,
    fullest: total.fullest,
    fullest_bytes: total.fullest.shares.sum(share => share.bytes),
    fullest_growth: @fullest[edge].verdict,
    fullest_shares: @fullest_shares.get(edge),
    most_pointers: total.most_pointers,
    most_pointers_growth: @most_pointers[edge].verdict,
  }
}

fn PointerGrowth.of(trend: Trend, pointers: Int, is_unique: Bool) -> PointerGrowth {
  PointerGrowth {
    verdict: if pointers > 1 { trend.verdict } else { :no_growth },
    is_gaining: trend.is_gaining and not is_unique,
    has_risen: trend.is_gaining or trend.climb.gain() > 0,
  }
}

fn Swelling.of(trends: [Trend]) -> Swelling {
  Swelling {
    is_steady: trends.any(trend => trend.verdict == :steady),
    is_climbing: trends.any(trend => trend.is_climbing),
    is_gaining: trends.any(trend => trend.is_gaining),
    has_grown: trends.any(trend => trend.verdict != :no_growth),
    gain: trends.map(trend => trend.climb.gain()).max() else panic("there's at least one trend"),
    lasting_gain: trends.map(trend => trend.lasting_gain).max()
      else panic("there's at least one trend"),
  }
}

pub fn Lead.target(self) -> Site { target_of(@edge) }

pub fn Lead.may_hold(self, finding: Finding) -> Bool { @types_below.may_have(finding.type_id) }

pub fn Lead.is_growing(self, finding: Finding) -> Bool { @pointers.explains(finding) }

// Pointers that have leveled off can't explain a type that's still growing.
pub fn PointerGrowth.explains(self, finding: Finding) -> Bool {
  match @verdict {
    :steady | :uneven => true
    :leveled_off => finding.trend.verdict != :steady
    :no_growth => false
  }
}

// How the finding's own bytes have grown below it, if they're split by type.
pub fn Lead.share_of(self, finding: Finding) -> Swelling? { (try @shares).of_type(finding.type_id) }

// Whether the finding's type grows in the fullest container, as far as the summaries can tell.
pub fn Lead.piles_up(self, finding: Finding) -> Bool {
  shares = @fullest_shares else return @fullest.types_below.may_have(finding.type_id)
  shares.of_type(finding.type_id).explains(finding)
}

// Whether it's worth a mention beside a chain: steady growth hangs from it, and the finding's own
// type is known to grow there. If its bytes aren't split, that's only known of the type it points
// at.
pub fn Lead.is_rival(self, finding: Finding) -> Bool {
  if @shares is none and @edge.link.target != finding.type_id { return false }
  own = @share_of(finding) else @direct
  own.is_steady or (own.explains(finding) and @deep.is_steady)
}

// Bytes that have stopped climbing can't explain a type that's still growing.
pub fn Swelling.explains(self, finding: Finding) -> Bool {
  if finding.is_steady() { @is_climbing } else { @has_grown }
}
