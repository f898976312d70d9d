// All that's kept from one collection to the next: a few numbers for each type and each edge,
// the changes in each type's bytes below an edge or in a holder, and a few recent summaries.
import ./breakdown { Share }
import ./gaps
import ./growth { Trend, Verdict }
import ./ledger { Ledger }
import ./lookback { Hindsight, Lookback, Snapshot }
import ./nesting { Level }
import ./schema { FieldId, Schema, TypeId }
import ./share_track { Change, ShareTrack }
import ./summary { Edge, Summary, stays_rooted }
import ./track { Run, Sample, Track }

// An amount for each collection. The zeros before the first aren't stored, since a long trace may
// keep bringing in new types and roots.
pub type Series { leading_zeros: Size, amounts: List<Int> = [] }

pub fn Series.list(self) -> List<Int> { List.filled(@leading_zeros, 0) + @amounts }

spec fn Series.at(self, collection: Int) -> Int { @amounts.get(collection - @leading_zeros) else 0 }

// Which of an edge's pointers a share is below: all of them, or those in its fullest container.
pub type Part = all | fullest

pub type History {
  pub readonly collections: Size = 0,
  pub readonly latest: Summary = Summary { live_bytes: 0, bytes_by_type: [], edges: Map() },
  edges: Map<Edge, Track> = Map(),
  shares: Map<(Edge, Part), ShareTrack> = Map(),
  bytes_by_type: Map<TypeId, Series> = Map(),
  pub readonly ledger: Ledger = Ledger.new(),
  pub readonly lookback: Lookback = Lookback.new(),
  reshuffles: Set<Int> = Set(),  // The collections at which objects may have changed levels.
  pub readonly totals: ProofOnly<List<List<Int>>> = proof_only([]),  // By collection, then type.
}
  claim @totals.size == @collections
  claim @latest.bytes_by_type == (@totals.last() else [])
  claim @ledger.rows.size == @collections
  claim if @ledger.rows.last() is some(row) {
    identical(@latest.holders.by_field, row)
  } else {
    @latest.holders.by_field.is_empty()
  }
  // A type's series has its total at each collection, and nothing else.
  claim every _, series in @bytes_by_type {
    series.leading_zeros + series.amounts.size <= @collections
  }
  claim every type_id: TypeId {
    every collection, row in @totals {
      amount_at(@bytes_by_type, type_id, collection) == (row.get(Int(type_id)) else 0)
    }
  }

spec fn amount_at(by_type: Map<TypeId, Series>, type_id: TypeId, collection: Int) -> Int {
  series = by_type.get(type_id) else return 0
  series.at(collection)
}

// A type's total at each collection, which is 0 before it's declared.
pub spec fn totals_of(totals: [List<Int>], type_id: TypeId) -> [Int] {
  totals.map(row => row.get(Int(type_id)) else 0)
}

// Whether the findings keep the promises about leaks, given each collection's totals by type.
pub spec fn judges_fairly(findings: [Finding], totals: [List<Int>]) -> Bool {
  every type_id: TypeId {
    series = totals_of(totals, type_id)
    is_accused = any finding in findings { finding.type_id == type_id and finding.is_steady() }
    (if growth.has_stopped(series) { not is_accused })
      and (if growth.is_even_leak(series) { is_accused })
  }
}

pub data Finding { type_id: TypeId, trend: Trend }

pub fn Finding.is_steady(self) -> Bool { @trend.verdict == :steady }

pub fn History.new() -> History {
  claim result.totals.is_empty()
  claim result.latest.edges.is_empty() and result.lookback.snapshots.is_empty()

  History {}
}

pub fn History.record(edit self, take summary: Summary) {
  claim identical(@latest, old summary)
  claim @totals == old @totals + [old summary.bytes_by_type]
  claim identical(@ledger.rows, old @ledger.rows + [old summary.holders.by_field])
  claim every snapshot in @lookback.snapshots {
    identical(snapshot.graph, old @latest)
      or any earlier in old @lookback.snapshots { identical(snapshot, earlier) }
  }

  claim every schema: Schema {
    if (old self).is_rooted(schema) and (old summary).is_rooted(schema) { @is_rooted(schema) }
  }

  for type_number, bytes in summary.bytes_by_type {
    invariant every type_id, series in @bytes_by_type {
      series.leading_zeros + series.amounts.size <= @collections + Int(Int(type_id) < type_number)
    }

    invariant every type_id: TypeId {
      every collection, row in @totals {
        amount_at(@bytes_by_type, type_id, collection) == (row.get(Int(type_id)) else 0)
      }
    }

    invariant every type_id: TypeId {
      amount_at(@bytes_by_type, type_id, @collections)
        == (summary.bytes_by_type[..type_number].get(Int(type_id)) else 0)
    }

    if bytes == 0 { continue }
    edit series =
      @bytes_by_type.get_or_insert(TypeId(type_number), Series { leading_zeros: @collections })
    series.amounts.grow_to(@collections - series.leading_zeros, 0)
    series.amounts.push(bytes)
  }

  for edge, total in summary.edges {
    sample = Sample {
      objects: total.objects,
      bytes: total.bytes,
      all_trees: total.all_trees,
      largest_tree: total.largest_tree,
      fullest: total.fullest.count,
      most_pointers: total.most_pointers,
    }

    if edit @edges.get(edge) is some(known) {
      known.add(@collections, sample)
    } else {
      @edges[edge] = Track.new(@collections, sample)
    }

    add_shares(edit @shares, (edge, :all), @collections, total.shares)
    add_shares(edit @shares, (edge, :fullest), @collections, total.fullest.shares)
  }

  @ledger.record(summary.holders.by_field)
  if summary.loops_learned != @latest.loops_learned { @reshuffles.add(@collections) }
  @totals = proof_only(@totals + [summary.bytes_by_type])
  graph = replace(edit @latest, summary)
  @lookback.add(Snapshot { collections: @collections, graph }, @latest)
  @collections += 1
}

fn add_shares(
  edit tracks: Map<(Edge, Part), ShareTrack>,
  key: (Edge, Part),
  collection: Size,
  shares: [Share],
) {
  if shares.is_empty() { return }
  tracks.get_or_insert_by(key, () => ShareTrack.new()).add(collection, shares)
}

pub spec fn History.is_rooted(self, schema: Schema) -> Bool {
  @latest.is_rooted(schema) and @lookback.is_rooted(schema)
}

pub proof fn history_stays_rooted(history: History, earlier: Schema, schema: Schema) {
  require schema.extends(earlier) and history.is_rooted(earlier)
  claim history.is_rooted(schema)

  stays_rooted(history.latest, earlier, schema)
}

pub fn History.hindsight(self) -> Hindsight? { @lookback.hindsight(@collections, @latest) }

pub spec fn History.is_live(self, type_id: TypeId) -> Bool { @latest.is_live(type_id) }

spec fn History.is_finding(self, finding: Finding) -> Bool {
  @is_live(finding.type_id)
    and finding.trend.verdict != :no_growth
    and growth.assess(totals_of(@totals, finding.type_id)) returns _
    and identical(finding.trend, growth.assess(totals_of(@totals, finding.type_id)))
}

// Returns the types that have grown, the fastest first.
pub fn History.findings(self) -> List<Finding> {
  // A live type is listed just when its totals have grown, and then once, with their trend.
  claim result.all_distinct(finding => finding.type_id)
  claim every finding in result { @is_finding(finding) }
  claim every type_id: TypeId {
    if @is_live(type_id) and growth.assess(totals_of(@totals, type_id)).verdict != :no_growth {
      any finding in result { finding.type_id == type_id }
    }
  }

  claim judges_fairly(result, @totals)

  var findings = List<Finding>()
  for type_id, series in @bytes_by_type {
    invariant findings.all_distinct(finding => finding.type_id)
    invariant every finding in findings { not _rest.has(finding.type_id) }
    invariant every finding in findings { @is_finding(finding) }
    invariant every done, _ in @bytes_by_type {
      if not _rest.has(done)
          and @is_live(done)
          and growth.assess(totals_of(@totals, done)).verdict != :no_growth {
        any finding in findings { finding.type_id == done }
      }
    }

    invariant every done, _ in @bytes_by_type {
      if not _rest.has(done) and @is_live(done) and growth.is_even_leak(totals_of(@totals, done)) {
        any finding in findings { finding.type_id == done and finding.is_steady() }
      }
    }

    if @latest.bytes_by_type[Int(type_id)] == 0 { continue }
    amounts = series.list()
    prove series.at(@collections - 1) != 0
    prove amounts == totals_of(@totals, type_id)
    trend = growth.assess(amounts)
    if trend.verdict != :no_growth { findings.push(Finding { type_id, trend }) }
  }

  prove every type_id: TypeId {
    if growth.is_even_leak(totals_of(@totals, type_id)) {
      @is_live(type_id) and @bytes_by_type.has(type_id)
    }
  }

  findings.sorted_by(finding => -finding.trend.pace())
}

// Whether a live type's total over the whole heap has stopped changing.
pub fn History.has_stopped(self, type_id: TypeId) -> Bool {
  require @latest.bytes_by_type[Int(type_id)] != 0
  claim result == growth.ends_in_record_pause(totals_of(@totals, type_id))
  claim if growth.has_stopped(totals_of(@totals, type_id)) { result }

  amounts = @bytes_by_type[type_id].list()
  prove amounts == totals_of(@totals, type_id)
  growth.ends_level(amounts)
}

// The edges' history up to some collection, and that collection's graph.
pub type Era { history: read History, pub readonly graph: read Summary, collections: Size }

pub fn History.up_to(self, collections: Size, graph: Summary) -> Era {
  claim identical(result.graph, graph)

  Era { history: self, graph, collections }
}

pub fn History.whole(self) -> Era {
  claim identical(result.graph, @latest)

  @up_to(@collections, @latest)
}

// If the whole trace is just long enough to judge, so is the part before its last collection.
fn Era.assess(self, series: [Int]) -> Trend {
  growth.assess(series, is_cut_short: series.size == @collections < @history.collections)
}

// Whether a type that's live at the end of the trace was then too, and had grown.
pub fn Era.has_grown(self, type_id: TypeId) -> Bool {
  claim if result { @graph.is_live(type_id) }

  (@graph.bytes_by_type.get(Int(type_id)) else 0) != 0
    and @assess(@history.bytes_by_type[type_id].list()[..@collections]).verdict != :no_growth
}

fn Era.edges(self) -> List<Edge> {
  @history.edges.filter_map((edge, track) => if track.start < @collections { edge } else { none })
}

fn Era.each_run(self, edge: Edge, visit: fn(Run)) {
  @history.edges[edge].each_run(run => {
    if run.start < @collections { visit(Run { ..run, end: min(run.end, @collections) }) }
  })
}

// How an amount has grown on each edge of the graph. `combine` gives it for two levels of
// a link together.
pub fn Era.trends(
  self,
  amount: fn(Sample) -> Int,
  combine: fn(Int, Int) -> Int,
) -> Map<Edge, Trend> {
  var trends = Map<Edge, Trend>()
  for edge, _ in @graph.edges { trends[edge] = @assess(@series([edge], amount, combine)) }

  for _, edges in @edges().group_by(edge => edge.link) {
    if @may_have_lifts(edges) {
      @allow_for_lifts(edit trends, edges, () => @series(edges, amount, combine))
    }
  }

  trends
}

// How each wanted type's bytes have grown below each edge that has a share of it in the graph.
pub fn Era.each_share_trend(self, part: Part, wanted: Set<TypeId>, visit: fn(Edge, TypeId, Trend)) {
  for _, edges in @edges().group_by(edge => edge.link) {
    if not edges.any(edge => @graph.edges.has(edge)) { continue }
    var by_type = Map<TypeId, Map<Edge, List<Change>>>()
    for edge in edges {
      track = @history.shares.get((edge, part)) else continue
      for (type_id, changes) in take track.changes(wanted, @collections).into_list() {
        by_type.get_or_insert(type_id, Map())[edge] = changes
      }
    }

    may_have_lifts = @may_have_lifts(edges)
    for type_id, levels in by_type {
      var trends = Map<Edge, Trend>()
      for edge, changes in levels {
        if changes.last()?.collection == @collections {
          trends[edge] = @assess(@share_series([changes]))
        }
      }

      if may_have_lifts {
        @allow_for_lifts(edit trends, levels.keys(), () => @share_series(levels.values()))
      }

      for edge, trend in trends { visit(edge, type_id, trend) }
    }
  }
}

// If none of a link's levels has ever lost a pointer then nothing was lifted, and each speaks for
// itself.
fn Era.may_have_lifts(self, edges: [Edge]) -> Bool {
  edges.size > 1 and edges.any(edge => @has_lost_pointers(edge))
}

// A passing pointer can lift an inner container into an outer level for a collection, and then no
// level shows the growth that the link does as a whole. That goes to the link's innermost edge.
// The lift can also look like a rise, so if the link hasn't grown, only steady growth is believed.
fn Era.allow_for_lifts(
  self,
  edit trends: Map<Edge, Trend>,
  edges: [Edge],
  together: fn() -> List<Int>,
) {
  current = edges.filter(edge => trends.has(edge))
  innermost = current.max_by(edge => (edge.level, edge.owner_level)) else return
  whole = @assess(together())
  if current.all(edge => strength(trends[edge].verdict) < strength(whole.verdict)) {
    trends[innermost] = whole
  }

  for edge in current {
    if whole.verdict == :no_growth and trends[edge].verdict != :steady { trends[edge] = whole }
  }
}

fn Era.has_lost_pointers(self, edge: Edge) -> Bool {
  var has_lost = false, previous: Run? = none
  @each_run(edge, run => {
    if previous is some(before) {
      if before.end < run.start or before.sample.objects > run.sample.objects { has_lost = true }
    }

    previous = run
  })

  has_lost or not @graph.edges.has(edge)
}

// A field of the objects in one level, whatever it points at.
pub data Source { field: FieldId, level: Level }

pub fn Source.of(edge: Edge) -> Source {
  Source { field: edge.link.field, level: edge.owner_level }
}

// How the number of pointers has grown in each source of the graph. A link that's now
// only in other levels is left out, since a passing pointer may have lifted it into this one.
pub fn Era.source_trends(self) -> Map<Source, Trend> {
  links = @graph.links()
  places = Set.of(@graph.edges.keys().map(edge => (edge.link, edge.owner_level)))
  counted =
    @edges().filter(edge => places.has((edge.link, edge.owner_level)) or not links.has(edge.link))

  var trends = Map<Source, Trend>()
  for source, edges in counted.group_by(edge => Source.of(edge)) {
    if not edges.any(edge => @graph.edges.has(edge)) { continue }
    trends[source] = @pointer_trend(edges)
  }

  trends
}

// How the number of the edges' pointers has grown, all together.
pub fn Era.pointer_trend(self, edges: [Edge]) -> Trend {
  @assess(@series(edges, sample => sample.objects, (a, b) => a + b))
}

// How many times the bytes that hang from an edge changed while its pointers stayed as many. That
// never happens to things that are finished when they're stored, unless they change levels.
pub fn Era.changes_in_place(self, edge: Edge) -> Int {
  var changes = 0, previous: Run? = none
  @each_run(edge, run => {
    if previous is some(before)
        and before.end == run.start
        and not @history.reshuffles.has(run.start) {
      is_in_place = before.sample.objects == run.sample.objects
      if is_in_place and before.sample.all_trees != run.sample.all_trees { changes += 1 }
    }

    previous = run
  })

  changes
}

table strength(verdict: Verdict) -> Int {
  :steady                 => 2
  :leveled_off or :uneven => 1
  :no_growth              => 0
}

// The edges' amount at each collection.
fn Era.series(
  self,
  edges: [Edge],
  amount: fn(Sample) -> Int,
  combine: fn(Int, Int) -> Int,
) -> List<Int> {
  var amounts = List<Int?>.filled(@collections, none)
  for edge in edges {
    @each_run(edge, run => {
      own = amount(run.sample)
      for edit slot in amounts[run.start..run.end] {
        slot = if slot is some(others) { combine(others, own) } else { own }
      }
    })
  }

  gaps.series(amounts)
}

// A type's share at each collection, in whichever level had the largest. An outer level's includes
// the inner ones.
fn Era.share_series(self, levels: [List<Change>]) -> List<Int> {
  var amounts = List<Int?>.filled(@collections, none)
  for changes in levels {
    for number in 1..changes.size {
      Change { collection, bytes } = changes[number - 1]
      if bytes == 0 { continue }
      for edit slot in amounts[collection..changes[number].collection] {
        slot = max(slot else 0, bytes)
      }
    }
  }

  gaps.series(amounts)
}
