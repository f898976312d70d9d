// All that's kept from one collection to the next: a few numbers for each type and each link.
import ./growth { Trend }
import ./schema { TypeId }
import ./summary { Link, Summary }

// A link's totals at each collection. They're 0 until it first appears. Later collections that lack
// it are left out, since a passing pointer nearer to a root may have taken the credit in those.
pub data LinkSeries { objects: List<Int>, bytes: List<Int>, largest_tree: List<Int> }

pub type History {
  pub readonly collections: Size = 0,
  pub readonly latest: Summary = Summary { live_bytes: 0, bytes_by_type: [], links: Map() },
  pub readonly links: Map<Link, LinkSeries> = Map(),
  bytes_by_type: List<List<Int>> = [],  // Each ends at the last collection where the type had any.
}

pub data Finding { type_id: TypeId, trend: Trend }

pub fn History.new() -> History { History {} }

pub fn History.record(edit self, take summary: Summary) {
  @bytes_by_type.grow_to(summary.bytes_by_type.size, [])
  for type_number, bytes in summary.bytes_by_type {
    if bytes == 0 { continue }
    @bytes_by_type[type_number].grow_to(@collections, 0)
    @bytes_by_type[type_number].push(bytes)
  }

  for link, total in summary.links {
    edit series = @links.get_or_insert_by(link, () => {
      zeros = List.filled(@collections, 0)
      LinkSeries { objects: zeros, bytes: zeros, largest_tree: zeros }
    })

    series.objects.push(total.objects)
    series.bytes.push(total.bytes)
    series.largest_tree.push(total.largest_tree)
  }

  @latest = summary
  @collections += 1
}

// Returns the types that have grown, the fastest first.
pub fn History.findings(self) -> List<Finding> {
  var findings = List<Finding>()
  for type_number, series in @bytes_by_type {
    if series.size < @collections { continue }  // It had no bytes left at the last collection.
    trend = growth.assess(series)
    if trend.verdict != :no_growth {
      findings.push(Finding { type_id: TypeId(type_number), trend })
    }
  }

  findings.sorted_by(finding => -finding.trend.climb.per_collection)
}
