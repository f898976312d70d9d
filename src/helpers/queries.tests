// Builds traces in which one container keeps gaining trees that never change.
import random
import ./builder { Builder, Place, field_of, root }

// The container. `mixed` is a linked list whose nodes are of twelve types.
pub table Store | holder: Str {
  cache         | "App.parsed"
  map           | "HashMap.table"
  linked        | "App.parsed"
  mixed         | "App.parsed"
  roots         | "root parsed[]"
}

// How an Op holds its operands: in a left and a right, in an array, or in a Cache of its own.
pub type Shape = pair | array | cached

// Where else there are such trees: nowhere, in a table that never changes, or in a field that
// gets a new one at each collection.
pub type Neighbor = absent | quiet | passing

// A node is a leaf, a Name, with chance 0.3, and else is one of `types` types of Op.
pub data Queries {
  types: Int = 12,
  max_ops: Int = 6,
  collections: Int = 48,
  store: Store = :cache,
  shape: Shape = :pair,
  neighbor: Neighbor = :absent,
}

// `depth` is the most links from the root to an object.
pub data Built { trace: Text, depth: Int }

pub fn Queries.build(self, seed: u64) -> Built {
  var heap = Builder.new(@declarations(), default_bytes: 32), rng = random.new(seed)
  app = heap.attach(root("app"), "App")
  if @neighbor == :quiet {
    rows = heap.attach(field_of(app, "other"), "Table")
    for i in 0..60 {
      @tree(edit heap, edit rng, field_of(rows, "rows[{i}]"), @max_ops)
    }
  }

  parsed = field_of(app, "parsed")
  var end = match @store {
    :cache => heap.attach(parsed, "Cache")
    :map => heap.attach(field_of(heap.attach(parsed, "HashMap"), "table"), "Buckets")
    :linked | :mixed => heap.attach(parsed, "Node0")
    :roots => app
  }

  for collection in 0..@collections {
    for i in 0..5 {
      place = @new_place(edit heap, edit rng, edit end, 5 * collection + i)
      @tree(edit heap, edit rng, place, @max_ops)
    }

    if @neighbor == :passing { @tree(edit heap, edit rng, field_of(app, "other"), @max_ops) }
    heap.collect()
  }

  Built { trace: heap.trace(), depth: heap.depth() }
}

fn Queries.declarations(self) -> List<Text> {
  fields = match @shape {
    :pair => "left right"
    :array => "operands[]"
    :cached => "operands"
  }

  fixed: List<Text> = [
    "type App other parsed, type Cache items[], type Name, type Table rows[]",
    "type HashMap table, type Buckets slots[], type Entry value",
  ]

  fixed
    + List.filled_by(@types, number => "type Op{number} {fields}")
    + List.filled_by(12, number => "type Node{number} next item")
}

// `end` is the container's array, or its last node.
fn Queries.new_place(
  self,
  edit heap: Builder,
  edit rng: random.Rng,
  edit end: Int,
  index: Int,
) -> Place {
  match @store {
    :cache => field_of(end, "items[{index}]")
    :map => field_of(heap.attach(field_of(end, "slots[{index}]"), "Entry"), "value")
    :linked | :mixed => {
      number = if @store == :mixed { rng.below(12) } else { 0 }
      end = heap.attach(field_of(end, "next"), "Node{number}")
      field_of(end, "item")
    }
    :roots => root("parsed[{index}]")
  }
}

fn Queries.tree(self, edit heap: Builder, edit rng: random.Rng, place: Place, max_ops: Int) {
  if max_ops == 0 or rng.below(10) < 3 {
    _ = heap.attach(place, "Name")
    return
  }

  op = heap.attach(place, "Op{rng.below(@types)}")
  operands: List<Place> = match @shape {
    :pair => [field_of(op, "left"), field_of(op, "right")]
    :array => List.filled_by(rng.below(4), i => field_of(op, "operands[{i}]"))
    :cached => {
      cache = heap.attach(field_of(op, "operands"), "Cache")
      List.filled_by(rng.below(4), i => field_of(cache, "items[{i}]"))
    }
  }

  for operand in operands { @tree(edit heap, edit rng, operand, max_ops - 1) }
}
