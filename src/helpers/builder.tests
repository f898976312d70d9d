// Writes the trace of a heap in which each object is stored once.

// A field or an element of an object, or a root if there's no owner.
pub data Place { owner: Int?, field: Text }

pub fn root(name: Str) -> Place { Place { owner: none, field: name } }

pub fn field_of(owner: Int, field: Str) -> Place { Place { owner, field } }

pub type Builder {
  lines: List<Text>,
  default_bytes: Int,
  depths: Map<Int, Int> = Map(),
  pub readonly last_id: Int = 0,  // Ids count up from 1.
}

// `types` has the lines that declare them.
pub fn Builder.new(types: [Text], default_bytes: Int = 16) -> Builder {
  Builder { lines: types, default_bytes }
}

pub fn Builder.allocate(edit self, type_name: Str, bytes: Int? = none) -> Int {
  @last_id += 1
  @lines.push("new {@last_id} {type_name} {bytes else @default_bytes}")
  @last_id
}

pub fn Builder.store(edit self, place: Place, id: Int) {
  if place.owner is some(owner) {
    @lines.push("set {owner} {place.field} {id}")
  } else {
    @lines.push("root {place.field} {id}")
  }
}

// Makes an object in a root, or in an owner that was made this way too, and returns its id.
pub fn Builder.attach(edit self, place: Place, type_name: Str, bytes: Int? = none) -> Int {
  id = @allocate(type_name, bytes)
  @store(place, id)
  @depths[id] = if place.owner is some(owner) { @depths[owner] + 1 } else { 1 }
  id
}

// Makes an object whose field points at the target, and returns its id.
pub fn Builder.wrap(edit self, type_name: Str, field: Str, target: Int) -> Int {
  id = @allocate(type_name)
  @store(field_of(id, field), target)
  id
}

pub fn Builder.collect(edit self) { @lines.push("gc") }

pub fn Builder.trace(self) -> Text { @lines.join("\n") }

// The most links from a root to an object that was attached.
pub fn Builder.depth(self) -> Int { @depths.values().max() else panic("nothing was attached") }
