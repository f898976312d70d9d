// A slow, plain heap for tests, which writes out the trace of what's done to it. It shares no code
// with the real one, and knows types and fields only by their names.
import random

pub data Thing { type_name: Text, bytes: Int }

// A root has no source.
pub data Pointer { source: Int?, field: Text, index: Int?, target: Int }

// A pointer as a summary or a report names it.
pub data Edge { label: Text, owner: Text?, target: Text }

pub data Model {
  things: Map<Int, Thing> = Map(),
  pointers: List<Pointer> = [],
  size_unit: Int = 1,  // Random objects have up to 50 times this many bytes.
  lines: List<Text> = [
    "type Leaf",
    "type Pair left right",
    "type Bag left items[]",
    "type Box right",
  ],
}

const fields: List<(Text, List<Text>)> = [
  ("Leaf", []),
  ("Pair", ["left", "right"]),
  ("Bag", ["left", "items"]),
  ("Box", ["right"]),
]

// Takes the lowest free id, so that those of collected objects are used again.
pub fn Model.allocate(edit self, type_name: Str, bytes: Int) -> Int {
  var id = 0
  while @things.has(id) { id += 1 }
  @things[id] = Thing { type_name, bytes }
  @lines.push("new {id} {type_name} {bytes}")
  id
}

pub fn Model.point(edit self, source: Int?, field: Str, index: Int?, target: Int?) {
  @pointers.retain(p => p.source != source or p.field != field or p.index != index)
  if target is some(id) { @pointers.push(Pointer { source, field, index, target: id }) }
  command = if source is some(id) { "set {id}" } else { "root" }
  subscript = if index is some(i) { "[{i}]" } else { "" }
  value = if target is some(id) { "{id}" } else { "null" }
  @lines.push("{command} {field}{subscript} {value}")
}

// Allocates an object, or changes a pointer, or both.
pub fn Model.random_step(edit self, edit rng: random.Rng) {
  source = rng.choice(@things.keys())
  target = match rng.below(6) {
    0 => none
    1 | 2 => rng.choice(@things.keys())
    else => @allocate(fields[rng.below(fields.size)].0, rng.below(50) * @size_unit)
  }

  if source is some(id) and rng.below(8) > 0 {
    names = fields.flat_map(((name, own)) => if name == @things[id].type_name { own } else { [] })
    field = rng.choice(names) else return
    @point(id, field, if field == "items" { rng.below(20) } else { none }, target)
  } else if rng.below(8) == 0 {
    @point(none, "app", none, target)
  } else {
    @point(none, "stack", rng.below(6), target)
  }
}

pub fn Model.collect(edit self) {
  var live = Set<Int>()
  loop {
    before = live.size
    for p in @pointers {
      if p.source is none or (p.source is some(id) and live.has(id)) { live.add(p.target) }
    }

    if live.size == before { break }
  }

  @things.retain((id, _) => live.has(id))
  @pointers.retain(p => p.source is none or (p.source is some(id) and live.has(id)))
  @lines.push("gc")
}

// The objects that a pointer to this one leads to.
pub fn Model.reachable(self, start: Int?) -> Set<Int> {
  var found = Set.of([start else return Set()])
  loop {
    before = found.size
    for p in @pointers {
      if p.source is some(id) and found.has(id) { found.add(p.target) }
    }

    if found.size == before { return found }
  }
}

pub fn Model.bytes_of(self, type_name: Str) -> Int {
  @things.values().sum(thing => if thing.type_name == type_name { thing.bytes } else { 0 })
}

pub fn Model.edge(self, pointer: Pointer) -> Edge {
  name = if pointer.index is none { pointer.field } else { "{pointer.field}[]" }
  target = @things[pointer.target].type_name
  source = pointer.source else return Edge { label: "root {name}", owner: none, target }
  owner = @things[source].type_name
  Edge { label: "{owner}.{name}", owner, target }
}

// The fewest links from a root to each live object.
pub fn Model.depths(self) -> Map<Int, Int> {
  var depths = Map<Int, Int>()
  for depth in 1..=@things.size {
    for p in @pointers {
      above = if p.source is some(id) { depths.get(id) else continue } else { 0 }
      if above == depth - 1 { _ = depths.get_or_insert(p.target, depth) }
    }
  }

  depths
}

// The most links from a root to a live object of the type, each by its shortest way.
pub fn Model.depth_of(self, type_name: Str) -> Int {
  @depths()
      .filter_map((id, depth) => if @things[id].type_name == type_name { depth } else { none })
      .max()
    else 0
}

// Some of the types' names, to be library types.
pub fn draw_library(edit rng: random.Rng) -> List<Text> {
  var names = List<Text>()
  for (name, _) in fields {
    if rng.below(3) == 0 { names.push(name) }
  }

  names
}

// The pointers to each live object that are nearest a root.
fn Model.nearest_pointers(self) -> Map<Int, List<Pointer>> {
  depths = @depths()
  nearest = @pointers.filter(p => {
    above = if p.source is some(id) { depths.get(id) else return false } else { 0 }
    depths[p.target] == above + 1
  })

  nearest.group_by(p => p.target)
}

// Collects, but first leaves each object just one pointer that's nearest a root, since it could be
// credited to any of those.
pub fn Model.collect_unshared(edit self) {
  for _, nearest in @nearest_pointers() {
    for p in nearest[1..] { @point(p.source, p.field, p.index, none) }
  }

  @collect()
}

// For each live object, the pointers from it back to a root.
pub fn Model.paths(self) -> Map<Int, List<Pointer>> {
  nearest = @nearest_pointers()
  Map.of(@things.keys(), id => {
    var path: List<Pointer> = [nearest[id][0]]
    while path[path.size - 1].source is some(source) { path.push(nearest[source][0]) }
    (id, path)
  })
}

// Whether the pointer's root or field is the holder of what it points at.
pub fn Model.is_holding(self, pointer: Pointer, library: [Text]) -> Bool {
  edge = @edge(pointer)
  owner = edge.owner else return true
  not library.has(owner) and (pointer.index is not none or library.has(edge.target))
}

// The bytes of each holder and type that has any.
pub fn Model.held_bytes(self, library: [Text]) -> Map<(Text, Text), Int> {
  var bytes = Map<(Text, Text), Int>()
  for id, path in @paths() {
    holding = path.first_where(p => @is_holding(p, library)) else panic("a root is a holder")
    thing = @things[id]
    bytes.get_or_insert((@edge(holding).label, thing.type_name), 0) += thing.bytes
  }

  bytes.filter((_, amount) => amount > 0)
}

// The bytes of the objects that are reached through a holder, at any depth.
pub fn Model.bytes_through(self, holder: Str, library: [Text]) -> Int {
  inside = @paths().filter((_, path) => {
    path.any(p => @is_holding(p, library) and @edge(p).label == holder)
  })

  inside.keys().sum(id => @things[id].bytes)
}
