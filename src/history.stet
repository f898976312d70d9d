// All that's kept from one collection to the next: a few numbers for each type and each edge.
import ./growth { Trend }
import ./schema { TypeId }
import ./summary { Edge, Summary }

// An amount for each collection. The zeros before the first aren't stored, since a long trace may
// keep bringing in new types and roots.
pub type Series { leading_zeros: Size, amounts: List<Int> = [] }

pub fn Series.list(self) -> List<Int> { List.filled(@leading_zeros, 0) + @amounts }

// Once an edge has appeared, collections that lack it are left out, since a passing pointer nearer
// to a root may have taken the credit in those.
pub data EdgeSeries { objects: Series, bytes: Series, all_trees: Series, largest_tree: Series }

pub type History {
  pub readonly collections: Size = 0,
  pub readonly latest: Summary = Summary { live_bytes: 0, bytes_by_type: [], edges: Map() },
  pub readonly edges: Map<Edge, EdgeSeries> = Map(),
  bytes_by_type: Map<TypeId, Series> = Map(),
}

pub data Finding { type_id: TypeId, trend: Trend }

pub fn History.new() -> History { History {} }

pub fn History.record(edit self, take summary: Summary) {
  claim identical(@latest, old summary)

  empty = Series { leading_zeros: @collections }
  for type_number, bytes in summary.bytes_by_type {
    if bytes == 0 { continue }
    edit series = @bytes_by_type.get_or_insert(TypeId(type_number), empty)
    series.amounts.grow_to(@collections - series.leading_zeros, 0)
    series.amounts.push(bytes)
  }

  for edge, total in summary.edges {
    edit series = @edges.get_or_insert(edge, EdgeSeries {
      objects: empty,
      bytes: empty,
      all_trees: empty,
      largest_tree: empty,
    })

    series.objects.amounts.push(total.objects)
    series.bytes.amounts.push(total.bytes)
    series.all_trees.amounts.push(total.all_trees)
    series.largest_tree.amounts.push(total.largest_tree)
  }

  @latest = summary
  @collections += 1
}

// Returns the types that have grown, the fastest first.
pub fn History.findings(self) -> List<Finding> {
  var findings = List<Finding>()
  for type_id, series in @bytes_by_type {
    if @latest.bytes_by_type[Int(type_id)] == 0 { continue }
    trend = growth.assess(series.list())
    if trend.verdict != :no_growth { findings.push(Finding { type_id, trend }) }
  }

  findings.sorted_by(finding => -finding.trend.climb.per_collection)
}
