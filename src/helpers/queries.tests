// Builds traces in which one container keeps gaining trees that never change.
import random

// The container. `mixed` is a linked list whose nodes are of twelve types.
pub table Store | holder: Str {
  cache         | "App.parsed"
  map           | "HashMap.table"
  linked        | "App.parsed"
  mixed         | "App.parsed"
  roots         | "root parsed[]"
}

// How an Op holds its operands: in a left and a right, in an array, or in a Cache of its own.
pub type Shape = pair | array | cached

// Where else there are such trees: nowhere, in a table that never changes, or in a field that
// gets a new one at each collection.
pub type Neighbor = absent | quiet | passing

// A node is a leaf, a Name, with chance 0.3, and else is one of `types` types of Op.
pub data Queries {
  types: Int = 12,
  max_ops: Int = 6,
  collections: Int = 48,
  store: Store = :cache,
  shape: Shape = :pair,
  neighbor: Neighbor = :absent,
}

// `depth` is the most links from the root to an object.
pub data Built { trace: Text, depth: Int }

type Builder { queries: Queries, rng: random.Rng, lines: List<Text>, depths: List<Int> = [] }

pub fn Queries.build(self, seed: u64) -> Built {
  var builder = Builder {
    queries: self,
    rng: random.new(seed),
    lines: [
      "type App other parsed, type Cache items[], type Name, type Table rows[]",
      "type HashMap table, type Buckets slots[], type Entry value",
    ],
  }

  fields = match @shape {
    :pair => "left right"
    :array => "operands[]"
    :cached => "operands"
  }

  for number in 0..@types { builder.lines.push("type Op{number} {fields}") }
  for number in 0..12 { builder.lines.push("type Node{number} next item") }
  app = builder.attach(none, "app", "App")
  if @neighbor == :quiet {
    rows = builder.attach(app, "other", "Table")
    for i in 0..60 { builder.tree(rows, "rows[{i}]", @max_ops) }
  }

  var end = match @store {
    :cache => builder.attach(app, "parsed", "Cache")
    :map => builder.attach(builder.attach(app, "parsed", "HashMap"), "table", "Buckets")
    :linked | :mixed => builder.attach(app, "parsed", "Node0")
    :roots => app
  }

  for collection in 0..@collections {
    for i in 0..5 { builder.add_tree(edit end, 5 * collection + i) }
    if @neighbor == :passing { builder.tree(app, "other", @max_ops) }
    builder.lines.push("gc")
  }

  Built {
    trace: builder.lines.join("\n"),
    depth: builder.depths.max() else panic("there's an App"),
  }
}

// `end` is the container's array, or its last node.
fn Builder.add_tree(edit self, edit end: Int, index: Int) {
  max_ops = @queries.max_ops
  match @queries.store {
    :cache => @tree(end, "items[{index}]", max_ops)
    :map => @tree(@attach(end, "slots[{index}]", "Entry"), "value", max_ops)
    :linked | :mixed => {
      end = @attach(end, "next", "Node{if @queries.store == :mixed { @rng.below(12) } else { 0 }}")
      @tree(end, "item", max_ops)
    }
    :roots => @tree(none, "parsed[{index}]", max_ops)
  }
}

// Makes an object in a field, or in a root if there's no owner, and returns its id.
fn Builder.attach(edit self, owner: Int?, field: Str, type_name: Str) -> Int {
  id = @depths.size
  @depths.push(if owner is some(above) { @depths[above] + 1 } else { 1 })
  command = if owner is some(above) { "set {above}" } else { "root" }
  @lines.push("new {id} {type_name} 32, {command} {field} {id}")
  id
}

fn Builder.tree(edit self, owner: Int?, field: Str, max_ops: Int) {
  if max_ops == 0 or @rng.below(10) < 3 {
    _ = @attach(owner, field, "Name")
    return
  }

  op = @attach(owner, field, "Op{@rng.below(@queries.types)}")
  match @queries.shape {
    :pair => for branch in ["left", "right"] { @tree(op, branch, max_ops - 1) }
    :array => for i in 0..@rng.below(4) { @tree(op, "operands[{i}]", max_ops - 1) }
    :cached => {
      operands = @attach(op, "operands", "Cache")
      for i in 0..@rng.below(4) { @tree(operands, "items[{i}]", max_ops - 1) }
    }
  }
}
