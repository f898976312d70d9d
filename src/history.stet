// All that's kept from one collection to the next: a few numbers for each type and each edge,
// the changes in each type's bytes below an edge or in a holder, and a few recent summaries.
// era.stet reads the edges' trends from it.
import ./breakdown { Share }
import ./edge_runs { Sample, EdgeRuns }
import ./growth { Trend }
import ./ledger { Ledger }
import ./lookback { Lookback, Snapshot }
import ./schema { Schema, TypeId }
import ./series { Series }
import ./share_runs { ShareRuns }
import ./summary { Edge, Summary, stays_rooted }

// Which of an edge's pointers a share is below: all of them, or those in its fullest container.
pub type Part = all | fullest

pub type History {
  pub readonly collections: Size = 0,
  pub readonly latest: Summary = Summary { live_bytes: 0, bytes_by_type: [], edges: Map() },
  pub readonly edges: Map<Edge, EdgeRuns> = Map(),
  pub readonly shares: Map<(Edge, Part), ShareRuns> = Map(),
  pub readonly bytes_by_type: Map<TypeId, Series> = Map(),
  pub readonly ledger: Ledger = Ledger.new(),
  pub readonly lookback: Lookback = Lookback.new(),
  pub readonly reshuffles: Set<Int> = Set(),  // When objects may have changed levels.
  pub readonly totals: ProofOnly<List<List<Int>>> = proof_only([]),  // By collection, then type.
}
  claim @totals.size == @collections
  claim @latest.bytes_by_type == (@totals.last() else [])
  claim @ledger.rows.size == @collections
  claim if @ledger.rows.last() is some(row) {
    identical(@latest.holders.by_field, row)
  } else {
    @latest.holders.by_field.is_empty()
  }
  // A type's series has its total at each collection, and nothing else.
  claim every _, series in @bytes_by_type {
    series.leading_zeros + series.amounts.size <= @collections
  }
  claim every type_id: TypeId {
    every collection, row in @totals {
      amount_at(@bytes_by_type, type_id, collection) == (row.get(Int(type_id)) else 0)
    }
  }

spec fn amount_at(by_type: Map<TypeId, Series>, type_id: TypeId, collection: Int) -> Int {
  series = by_type.get(type_id) else return 0
  series.at(collection)
}

// A type's total at each collection, which is 0 before it's declared.
pub spec fn totals_of(totals: [List<Int>], type_id: TypeId) -> [Int] {
  totals.map(row => row.get(Int(type_id)) else 0)
}

// Whether the findings keep the promises about leaks, given each collection's totals by type.
pub spec fn judges_fairly(findings: [Finding], totals: [List<Int>]) -> Bool {
  every type_id: TypeId {
    series = totals_of(totals, type_id)
    is_accused = any finding in findings { finding.type_id == type_id and finding.is_steady() }
    (if growth.has_stopped(series) { not is_accused })
      and (if growth.is_even_leak(series) { is_accused })
  }
}

pub data Finding { type_id: TypeId, trend: Trend }

pub fn Finding.is_steady(self) -> Bool { @trend.verdict == :steady }

pub fn History.new() -> History {
  claim result.totals.is_empty()
  claim result.latest.edges.is_empty() and result.lookback.snapshots.is_empty()

  History {}
}

pub fn History.record(edit self, take summary: Summary) {
  claim identical(@latest, old summary)
  claim @totals == old @totals + [old summary.bytes_by_type]
  claim identical(@ledger.rows, old @ledger.rows + [old summary.holders.by_field])
  claim every snapshot in @lookback.snapshots {
    identical(snapshot.graph, old @latest)
      or any earlier in old @lookback.snapshots { identical(snapshot, earlier) }
  }

  claim every schema: Schema {
    if (old self).is_rooted(schema) and (old summary).is_rooted(schema) { @is_rooted(schema) }
  }

  for type_number, bytes in summary.bytes_by_type {
    invariant every type_id, series in @bytes_by_type {
      series.leading_zeros + series.amounts.size <= @collections + Int(Int(type_id) < type_number)
    }

    invariant every type_id: TypeId {
      every collection, row in @totals {
        amount_at(@bytes_by_type, type_id, collection) == (row.get(Int(type_id)) else 0)
      }
    }

    invariant every type_id: TypeId {
      amount_at(@bytes_by_type, type_id, @collections)
        == (summary.bytes_by_type[..type_number].get(Int(type_id)) else 0)
    }

    if bytes == 0 { continue }
    edit series =
      @bytes_by_type.get_or_insert(TypeId(type_number), Series { leading_zeros: @collections })
    series.amounts.grow_to(@collections - series.leading_zeros, 0)
    series.amounts.push(bytes)
  }

  for edge, total in summary.edges {
    sample = Sample {
      objects: total.objects,
      bytes: total.bytes,
      all_trees: total.all_trees,
      largest_tree: total.largest_tree,
      fullest: total.fullest.count,
      most_pointers: total.most_pointers,
    }

    if edit @edges.get(edge) is some(known) {
      known.add(@collections, sample)
    } else {
      @edges[edge] = EdgeRuns.new(@collections, sample)
    }

    add_shares(edit @shares, (edge, :all), @collections, total.shares)
    add_shares(edit @shares, (edge, :fullest), @collections, total.fullest.shares)
  }

  @ledger.record(summary.holders.by_field)
  if summary.loops_learned != @latest.loops_learned { @reshuffles.add(@collections) }
  @totals = proof_only(@totals + [summary.bytes_by_type])
  graph = replace(edit @latest, summary)
  @lookback.add(Snapshot { collections: @collections, graph }, @latest)
  @collections += 1
}

fn add_shares(
  edit by_edge: Map<(Edge, Part), ShareRuns>,
  key: (Edge, Part),
  collection: Size,
  shares: [Share],
) {
  if shares.is_empty() { return }
  by_edge.get_or_insert_by(key, () => ShareRuns.new()).add(collection, shares)
}

pub spec fn History.is_rooted(self, schema: Schema) -> Bool {
  @latest.is_rooted(schema) and @lookback.is_rooted(schema)
}

pub proof fn history_stays_rooted(history: History, earlier: Schema, schema: Schema) {
  require schema.extends(earlier) and history.is_rooted(earlier)
  claim history.is_rooted(schema)

  stays_rooted(history.latest, earlier, schema)
}

pub spec fn History.is_live(self, type_id: TypeId) -> Bool { @latest.is_live(type_id) }

spec fn History.is_finding(self, finding: Finding) -> Bool {
  @is_live(finding.type_id)
    and finding.trend.verdict != :no_growth
    and growth.assess(totals_of(@totals, finding.type_id)) returns _
    and identical(finding.trend, growth.assess(totals_of(@totals, finding.type_id)))
}

// Returns the types that have grown, the fastest first.
pub fn History.findings(self) -> List<Finding> {
  // A live type is listed just when its totals have grown, and then once, with their trend.
  claim result.all_distinct(finding => finding.type_id)
  claim every finding in result { @is_finding(finding) }
  claim every type_id: TypeId {
    if @is_live(type_id) and growth.assess(totals_of(@totals, type_id)).verdict != :no_growth {
      any finding in result { finding.type_id == type_id }
    }
  }

  claim judges_fairly(result, @totals)

  var findings = List<Finding>()
  for type_id, series in @bytes_by_type {
    invariant findings.all_distinct(finding => finding.type_id)
    invariant every finding in findings { not _rest.has(finding.type_id) }
    invariant every finding in findings { @is_finding(finding) }
    invariant every done, _ in @bytes_by_type {
      if not _rest.has(done)
          and @is_live(done)
          and growth.assess(totals_of(@totals, done)).verdict != :no_growth {
        any finding in findings { finding.type_id == done }
      }
    }

    invariant every done, _ in @bytes_by_type {
      if not _rest.has(done) and @is_live(done) and growth.is_even_leak(totals_of(@totals, done)) {
        any finding in findings { finding.type_id == done and finding.is_steady() }
      }
    }

    if @latest.bytes_by_type[Int(type_id)] == 0 { continue }
    amounts = series.list()
    prove series.at(@collections - 1) != 0
    prove amounts == totals_of(@totals, type_id)
    trend = growth.assess(amounts)
    if trend.verdict != :no_growth { findings.push(Finding { type_id, trend }) }
  }

  prove every type_id: TypeId {
    if growth.is_even_leak(totals_of(@totals, type_id)) {
      @is_live(type_id) and @bytes_by_type.has(type_id)
    }
  }

  findings.sorted_by(finding => -finding.trend.pace())
}

// Whether a live type's total over the whole heap has stopped changing.
pub fn History.has_stopped(self, type_id: TypeId) -> Bool {
  require @latest.bytes_by_type[Int(type_id)] != 0
  claim result == growth.ends_in_record_pause(totals_of(@totals, type_id))
  claim if growth.has_stopped(totals_of(@totals, type_id)) { result }

  amounts = @bytes_by_type[type_id].list()
  prove amounts == totals_of(@totals, type_id)
  growth.ends_level(amounts)
}
