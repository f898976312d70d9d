// All that's kept from one collection to the next: a few numbers for each type and each edge.
import ./growth { Trend, Verdict }
import ./nesting { Level }
import ./schema { FieldId, TypeId }
import ./summary { Edge, Summary }
import ./track { Run, Sample, Track }

// An amount for each collection. The zeros before the first aren't stored, since a long trace may
// keep bringing in new types and roots.
pub type Series { leading_zeros: Size, amounts: List<Int> = [] }

pub fn Series.list(self) -> List<Int> { List.filled(@leading_zeros, 0) + @amounts }

pub type History {
  pub readonly collections: Size = 0,
  pub readonly latest: Summary = Summary { live_bytes: 0, bytes_by_type: [], edges: Map() },
  edges: Map<Edge, Track> = Map(),
  bytes_by_type: Map<TypeId, Series> = Map(),
  reshuffles: Set<Int> = Set(),  // The collections at which objects may have changed levels.
}

pub data Finding { type_id: TypeId, trend: Trend }

pub fn History.new() -> History { History {} }

pub fn History.record(edit self, take summary: Summary) {
  claim identical(@latest, old summary)

  for type_number, bytes in summary.bytes_by_type {
    if bytes == 0 { continue }
    edit series =
      @bytes_by_type.get_or_insert(TypeId(type_number), Series { leading_zeros: @collections })
    series.amounts.grow_to(@collections - series.leading_zeros, 0)
    series.amounts.push(bytes)
  }

  for edge, total in summary.edges {
    sample = Sample {
      objects: total.objects,
      bytes: total.bytes,
      all_trees: total.all_trees,
      largest_tree: total.largest_tree,
      fullest: total.fullest.count,
      most_pointers: total.most_pointers,
    }

    if edit @edges.get(edge) is some(known) {
      known.add(@collections, sample)
    } else {
      @edges[edge] = Track.new(@collections, sample)
    }
  }

  if summary.loops_learned != @latest.loops_learned { @reshuffles.add(@collections) }
  @latest = summary
  @collections += 1
}

// Returns the types that have grown, the fastest first.
pub fn History.findings(self) -> List<Finding> {
  var findings = List<Finding>()
  for type_id, series in @bytes_by_type {
    if @latest.bytes_by_type[Int(type_id)] == 0 { continue }
    trend = growth.assess(series.list())
    if trend.verdict != :no_growth { findings.push(Finding { type_id, trend }) }
  }

  findings.sorted_by(finding => -finding.trend.climb.per_collection)
}

// How an amount has grown on each edge of the latest summary. `combine` gives it for two levels of
// a link together.
//
// A passing pointer can lift an inner container into an outer level for a collection, and then no
// level shows the growth that the link does as a whole. That goes to the link's innermost edge.
// The lift can also look like a rise, so if the link hasn't grown, only steady growth is believed.
// If no level has ever lost a pointer then nothing was lifted, and each speaks for itself.
pub fn History.trends(
  self,
  amount: fn(Sample) -> Int,
  combine: fn(Int, Int) -> Int,
) -> Map<Edge, Trend> {
  var trends = Map<Edge, Trend>()
  for edge, _ in @latest.edges {
    trends[edge] = growth.assess(@series([edge], amount, combine))
  }

  for _, edges in @edges.keys().group_by(edge => edge.link) {
    if edges.size == 1 or not edges.any(edge => @has_lost_pointers(edge)) { continue }
    current = edges.filter(edge => trends.has(edge))
    innermost = current.max_by(edge => (edge.level, edge.owner_level)) else continue
    whole = growth.assess(@series(edges, amount, combine))
    if current.all(edge => strength(trends[edge].verdict) < strength(whole.verdict)) {
      trends[innermost] = whole
    }

    for edge in current {
      if whole.verdict == :no_growth and trends[edge].verdict != :steady { trends[edge] = whole }
    }
  }

  trends
}

fn History.has_lost_pointers(self, edge: Edge) -> Bool {
  var has_lost = false, previous: Run? = none
  @edges[edge].each_run(run => {
    if previous is some(before) {
      if before.end < run.start or before.sample.objects > run.sample.objects { has_lost = true }
    }

    previous = run
  })

  has_lost or not @latest.edges.has(edge)
}

// A field of the objects in one level, whatever it points at.
pub data Source { field: FieldId, level: Level }

pub fn Source.of(edge: Edge) -> Source {
  Source { field: edge.link.field, level: edge.owner_level }
}

// How the number of pointers has grown in each source of the latest summary. A link that's now
// only in other levels is left out, since a passing pointer may have lifted it into this one.
pub fn History.source_trends(self) -> Map<Source, Trend> {
  links = @latest.links()
  places = Set.of(@latest.edges.keys().map(edge => (edge.link, edge.owner_level)))
  counted = @edges.keys()
    .filter(edge => places.has((edge.link, edge.owner_level)) or not links.has(edge.link))

  var trends = Map<Source, Trend>()
  for source, edges in counted.group_by(edge => Source.of(edge)) {
    if not edges.any(edge => @latest.edges.has(edge)) { continue }
    trends[source] = growth.assess(@series(edges, sample => sample.objects, (a, b) => a + b))
  }

  trends
}

// How many times the bytes that hang from an edge changed while its pointers stayed as many. That
// never happens to things that are finished when they're stored, unless they change levels.
pub fn History.changes_in_place(self, edge: Edge) -> Int {
  var changes = 0, previous: Run? = none
  @edges[edge].each_run(run => {
    if previous is some(before) and before.end == run.start and not @reshuffles.has(run.start) {
      is_in_place = before.sample.objects == run.sample.objects
      if is_in_place and before.sample.all_trees != run.sample.all_trees { changes += 1 }
    }

    previous = run
  })

  changes
}

table strength(verdict: Verdict) -> Int {
  :steady                 => 2
  :leveled_off or :uneven => 1
  :no_growth              => 0
}

// The edges' amount at each collection. Once one of them has appeared, collections that lack them
// all are left out, since a passing pointer nearer to a root may have taken the credit in those.
fn History.series(
  self,
  edges: [Edge],
  amount: fn(Sample) -> Int,
  combine: fn(Int, Int) -> Int,
) -> List<Int> {
  var amounts = List<Int?>.filled(@collections, none)
  for edge in edges {
    @edges[edge].each_run(run => {
      own = amount(run.sample)
      for edit slot in amounts[run.start..run.end] {
        slot = if slot is some(others) { combine(others, own) } else { own }
      }
    })
  }

  first = amounts.find_where(each => each is not none) else panic("an edge has a sample")
  List.filled(first, 0) + amounts.filter_map(each => each)
}
