// Carries out the lines of a trace on a heap.
import ./heap { Address, Heap, Survivors }
import ./holder { Held, Holders }
import ./library { Library }
import ./nesting { Nesting }
import ./schema { FieldId, Schema }
import ./summary { Summary }
import ./trace { Event, ObjectId }

pub type Replay {
  pub readonly schema: Schema,
  heap: Heap,
  nesting: Nesting,
  pub readonly library: Library?,  // Holders are only worked out if there's one.
  pub readonly until: Size?,       // No collection after this one gets a summary.
  pub readonly collections: Size = 0,
  pub readonly totals: ProofOnly<List<List<Int>>> = proof_only([]),  // By collection, then type.
  pub readonly holdings: ProofOnly<List<Map<FieldId, Held>>> = proof_only([]),  // By collection.
  pub readonly latest: ProofOnly<Summary?> = proof_only(none),
}
  claim @heap.fits(@schema)
  claim @totals.size == min(@collections, @until else @collections)

pub fn Replay.new(take library: Library? = none, until: Size? = none) -> Replay {
  claim result.totals.is_empty() and result.holdings.is_empty() and result.latest is none
  claim result.until == until and result.collections == 0

  Replay { schema: Schema.new(), heap: Heap.new(), nesting: Nesting.new(), library, until }
}

// Whether it has run the collection that it was to stop summing up at.
pub fn Replay.has_reached_until(self) -> Bool { @until is some(last) and @collections >= last }

// Whether it's an earlier replay after an event, as README.md describes those.
spec fn Replay.is_after(self, earlier: Replay, event: Event?) -> Bool {
  match event {
    none => identical(self, earlier)
    some(:declare(name, fields)) =>
      @schema.is_after_type(earlier.schema, name, fields) and identical(@heap, earlier.heap)
    some(:allocate(id, type_name, bytes)) => @schema.type_named(type_name) is some(type_id)
      and @heap.is_after_new(earlier.heap, @schema, id, type_id, bytes)
    some(:store(id, place, target)) => @heap.object(id) is some((owner, _))
      and @schema.field_named(owner, place.name) is some(field)
      and @schema.is_indexed_rightly(field, place)
      and @heap.is_after_store(earlier.heap, @schema, id, field, place.index else 0, target)
    some(:set_root(place, target)) => @schema.root_named(place.name) is some(root)
      and @schema.is_indexed_rightly(root, place)
      and @heap.is_after_store(earlier.heap, @schema, none, root, place.index else 0, target)
    some(:collect) => @heap.is_after_collection(earlier.heap, @schema)
  }
}

// Whether the summary is true of the collection that has just been run on an earlier replay.
spec fn Replay.is_summed_up(self, earlier: Replay, graph: Summary) -> Bool {
  // Each type's total is the bytes of its objects that are left, which are the live ones.
  graph.bytes_by_type.size == @schema.types.size
    and (every number, bytes in graph.bytes_by_type { bytes == @heap.bytes_of(number) })
    and graph.live_bytes == @heap.bytes_in_use
    and graph.bytes_by_type.sum() == graph.live_bytes
    and graph.edges.entry_list().sum(entry => entry.value.bytes) == graph.live_bytes
    and (if @library is none {
      graph.holders.by_field.is_empty()
    } else {
      graph.holders.by_field.values().sum(held => held.bytes) == graph.live_bytes
    })
    // No link is made up, or taken from garbage.
    and (every edge, _ in graph.edges {
      earlier.heap.has_live_pointer(@schema, edge.link.field, edge.link.target)
    })
    and graph.is_rooted(@schema)
    and @totals == earlier.totals + [graph.bytes_by_type]
    and identical(@holdings, earlier.holdings + [graph.holders.by_field])
    and @latest is some(noted)
    and identical(noted, graph)
}

// Whether no summary has been noted since an earlier replay.
spec fn Replay.has_notes_of(self, earlier: Replay) -> Bool {
  @totals == earlier.totals
    and identical(@holdings, earlier.holdings)
    and identical(@latest, earlier.latest)
}

// Returns a summary if the line is a collection, up to `until`. After a failure, the replay can't
// go on.
pub fn Replay.run_line(edit self, line: [u8]) -> Summary? {
  // A line does what it says, and nothing else. New names don't disturb the old ones.
  claim if succeeds { @is_after(old self, trace.parse(line)) }
  claim if succeeds {
    (result is not none)
      == (trace.parse(line) is some(:collect) and not (old self).has_reached_until())
  }

  // Each gc line is counted, and nothing after the `until`th is noted or gets a summary.
  claim @until == old @until
  claim if succeeds {
    @collections == old @collections + Int(trace.parse(line) is some(:collect))
  }

  claim if succeeds and old @totals.size == @until { result is none and @has_notes_of(old self) }

  claim @schema.extends(old @schema)
  claim every source: ObjectId?, field: FieldId, index: u64 {
    (old @heap).target(@schema, source, field, index)
      == (old @heap).target(old @schema, source, field, index)
  }

  // A collection's summary is true, and is noted for the claims in main.stet.
  claim if succeeds {
    if result is some(graph) { @is_summed_up(old self, graph) } else { @has_notes_of(old self) }
  }

  match try trace.parse(line) {
    :declare(name, fields) => @schema.declare(name, fields)
    :allocate(id, type_name, bytes) =>
      @heap.allocate(@schema, id, @schema.find_type(type_name), bytes)
    :store(id, place, target) => {
      source = @heap.find(id)
      field = @schema.find_field(@heap.type_of(source), place)
      @heap.store(@schema, source, field, place.index else 0, @address_of(target))
    }
    :set_root(place, target) => {
      root = @schema.find_or_add_root(place)
      @heap.set_root(root, place.index else 0, @address_of(target))
    }
    :collect => return @collect()
  }

  none
}

fn Replay.address_of(self, target: ObjectId?) -> Address? { @heap.find(try target) }

fn Replay.collect(edit self) -> Summary? {
  claim @heap.is_after_collection(old @heap, @schema) and identical(@schema, old @schema)
  claim @until == old @until and @collections == old @collections + 1
  claim (result is none) == (old self).has_reached_until()
  claim if result is some(graph) { @is_summed_up(old self, graph) } else { @has_notes_of(old self) }

  // A later collection still frees its garbage, since that decides which ids a line may use.
  Survivors { reached, spares } = take @heap.collect(@schema)
  is_too_late = @has_reached_until()
  @collections += 1
  if is_too_late { return none }

  placements = @nesting.place(@schema, reached)
  graph = summary.summarize(reached, placements, @schema.types.size)
  holders = if edit @library is some(library) {
    library.learn(@schema)
    Holders.of(@schema, library, reached, placements, graph.edges)
  } else {
    Holders {}
  }

  whole = Summary {
    ..graph,
    loops_learned: @nesting.loops_learned(),
    spares,
    list_families: @nesting.list_families,
    holders,
  }

  @totals = proof_only(@totals + [whole.bytes_by_type])
  @holdings = proof_only(@holdings + [whole.holders.by_field])
  @latest = proof_only(whole)
  whole
}
