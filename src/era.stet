// Works out how the amounts on each edge have grown, from the history up to some collection.
import ./edge_runs { Sample }
import ./gaps
import ./growth { Trend, Verdict }
import ./history { History, Part }
import ./lookback { Snapshot }
import ./nesting { Level }
import ./schema { FieldId, TypeId }
import ./series { Run, largest, overlay }
import ./summary { Edge, Summary }

// The first so many collections of a history, and the graph at the last of those.
pub type Era { history: read History, pub readonly graph: read Summary, collections: Size }

pub fn Era.whole(history: History) -> Era {
  claim identical(result.graph, history.latest)

  Era { history, graph: history.latest, collections: history.collections }
}

pub fn Era.up_to(history: History, snapshot: Snapshot) -> Era {
  claim identical(result.graph, snapshot.graph)

  Era { history, graph: snapshot.graph, collections: snapshot.collections }
}

// Looking back from a trace of 6 collections leaves an era of 5, which is judged all the same. But
// a series that's only too short because its gaps were left out isn't.
fn Era.assess(self, series: [Int]) -> Trend {
  is_earlier = @collections < @history.collections
  has_no_gaps = series.size == @collections
  if is_earlier and has_no_gaps { growth.assess_one_short(series) } else { growth.assess(series) }
}

// Whether a type that's live at the end of the trace was then too, and had grown.
pub fn Era.has_grown(self, type_id: TypeId) -> Bool {
  claim if result { @graph.is_live(type_id) }

  (@graph.bytes_by_type.get(Int(type_id)) else 0) != 0
    and @assess(@history.bytes_by_type[type_id].list()[..@collections]).verdict != :no_growth
}

fn Era.edges(self) -> List<Edge> {
  @history.edges.filter_map((edge, runs) => if runs.start < @collections { edge } else { none })
}

fn Era.each_run(self, edge: Edge, visit: fn(Run<Sample>)) {
  @history.edges[edge].each_run(run => {
    if run.cut_to(@collections) is some(part) { visit(part) }
  })
}

// How an amount has grown on each edge of the graph. `combine` gives it for two levels of
// a link together.
pub fn Era.trends(
  self,
  amount: fn(Sample) -> Int,
  combine: fn(Int, Int) -> Int,
) -> Map<Edge, Trend> {
  var trends = Map<Edge, Trend>()
  for edge, _ in @graph.edges { trends[edge] = @assess(@series([edge], amount, combine)) }

  for _, edges in @edges().group_by(edge => edge.link) {
    if @may_have_lifts(edges) {
      @allow_for_lifts(edit trends, edges, () => @series(edges, amount, combine))
    }
  }

  trends
}

// How each wanted type's bytes have grown below each edge that has a share of it in the graph.
pub fn Era.each_share_trend(self, part: Part, wanted: Set<TypeId>, visit: fn(Edge, TypeId, Trend)) {
  for _, edges in @edges().group_by(edge => edge.link) {
    if not edges.any(edge => @graph.edges.has(edge)) { continue }
    var by_type = Map<TypeId, Map<Edge, List<Run<Int>>>>()
    for edge in edges {
      packed = @history.shares.get((edge, part)) else continue
      for (type_id, runs) in take packed.runs(wanted, @collections).into_list() {
        by_type.get_or_insert(type_id, Map())[edge] = runs
      }
    }

    may_have_lifts = @may_have_lifts(edges)
    for type_id, levels in by_type {
      var trends = Map<Edge, Trend>()
      for edge, runs in levels {
        if runs.last()?.end == @collections { trends[edge] = @assess(@share_series([runs])) }
      }

      if may_have_lifts {
        @allow_for_lifts(edit trends, levels.keys(), () => @share_series(levels.values()))
      }

      for edge, trend in trends { visit(edge, type_id, trend) }
    }
  }
}

// If none of a link's levels has ever lost a pointer then nothing was lifted, and each speaks for
// itself.
fn Era.may_have_lifts(self, edges: [Edge]) -> Bool {
  edges.size > 1 and edges.any(edge => @has_lost_pointers(edge))
}

// A passing pointer can lift an inner container into an outer level for a collection, and then no
// level shows the growth that the link does as a whole. That goes to the link's innermost edge.
// The lift can also look like a rise, so if the link hasn't grown, only steady growth is believed.
fn Era.allow_for_lifts(
  self,
  edit trends: Map<Edge, Trend>,
  edges: [Edge],
  together: fn() -> List<Int>,
) {
  current = edges.filter(edge => trends.has(edge))
  innermost = current.max_by(edge => (edge.level, edge.owner_level)) else return
  whole = @assess(together())
  if current.all(edge => strength(trends[edge].verdict) < strength(whole.verdict)) {
    trends[innermost] = whole
  }

  for edge in current {
    if whole.verdict == :no_growth and trends[edge].verdict != :steady { trends[edge] = whole }
  }
}

fn Era.has_lost_pointers(self, edge: Edge) -> Bool {
  var has_lost = false, previous: Run<Sample>? = none
  @each_run(edge, run => {
    if previous is some(before) {
      if before.end < run.start or before.value.objects > run.value.objects { has_lost = true }
    }

    previous = run
  })

  has_lost or not @graph.edges.has(edge)
}

// A field of the objects in one level, whatever it points at.
pub data Source { field: FieldId, level: Level }

pub fn Source.of(edge: Edge) -> Source {
  Source { field: edge.link.field, level: edge.owner_level }
}

// How the number of pointers has grown in each source of the graph. A link that's now
// only in other levels is left out, since a passing pointer may have lifted it into this one.
pub fn Era.source_trends(self) -> Map<Source, Trend> {
  links = @graph.links()
  places = Set.of(@graph.edges.keys().map(edge => (edge.link, edge.owner_level)))
  counted =
    @edges().filter(edge => places.has((edge.link, edge.owner_level)) or not links.has(edge.link))

  var trends = Map<Source, Trend>()
  for source, edges in counted.group_by(edge => Source.of(edge)) {
    if not edges.any(edge => @graph.edges.has(edge)) { continue }
    trends[source] = @pointer_trend(edges)
  }

  trends
}

// How the number of the edges' pointers has grown, all together.
pub fn Era.pointer_trend(self, edges: [Edge]) -> Trend {
  @assess(@series(edges, sample => sample.objects, (a, b) => a + b))
}

// How many times the bytes that hang from an edge changed while its pointers stayed as many. That
// never happens to things that are finished when they're stored, unless they change levels.
pub fn Era.changes_in_place(self, edge: Edge) -> Int {
  var changes = 0, previous: Run<Sample>? = none
  @each_run(edge, run => {
    if previous is some(before)
        and before.end == run.start
        and not @history.reshuffles.has(run.start) {
      is_in_place = before.value.objects == run.value.objects
      if is_in_place and before.value.all_trees != run.value.all_trees { changes += 1 }
    }

    previous = run
  })

  changes
}

table strength(verdict: Verdict) -> Int {
  :steady                 => 2
  :leveled_off or :uneven => 1
  :no_growth              => 0
}

// The edges' amount at each collection.
fn Era.series(
  self,
  edges: [Edge],
  amount: fn(Sample) -> Int,
  combine: fn(Int, Int) -> Int,
) -> List<Int> {
  var amounts = List<Int?>.filled(@collections, none)
  for edge in edges {
    @each_run(edge, run => {
      overlay(
        edit amounts,
        Run { start: run.start, end: run.end, value: amount(run.value) },
        combine,
      )
    })
  }

  gaps.series(amounts)
}

// A type's share at each collection, in whichever level had the largest. An outer level's includes
// the inner ones.
fn Era.share_series(self, levels: [List<Run<Int>>]) -> List<Int> {
  gaps.series(largest(levels, @collections))
}
