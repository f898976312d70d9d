// Builds traces in which one container, App.parsed, keeps gaining trees that never change.
import random

// A node is a leaf, a Name, with chance 0.3, and else is one of `types` types of Op.
pub data Queries { types: Int = 12, max_ops: Int = 6, collections: Int = 48 }

// `depth` is the most links from the root to an object.
pub data Built { trace: Text, depth: Int }

type Builder { queries: Queries, rng: random.Rng, lines: List<Text>, depths: List<Int> = [] }

pub fn Queries.build(self, seed: u64) -> Built {
  var builder = Builder {
    queries: self,
    rng: random.new(seed),
    lines: ["type App parsed, type Cache items[], type Name"],
  }

  for number in 0..@types { builder.lines.push("type Op{number} left right") }
  app = builder.attach(none, "app", "App")
  cache = builder.attach(app, "parsed", "Cache")
  for collection in 0..@collections {
    for i in 0..5 { builder.tree(cache, "items[{5 * collection + i}]", @max_ops) }
    builder.lines.push("gc")
  }

  Built { trace: builder.lines.join("\n"), depth: builder.depths.max() else panic("there's an App") }
}

// Makes an object in a field, or in a root if there's no owner, and returns its id.
fn Builder.attach(edit self, owner: Int?, field: Str, type_name: Str) -> Int {
  id = @depths.size
  @depths.push(if owner is some(above) { @depths[above] + 1 } else { 1 })
  command = if owner is some(above) { "set {above}" } else { "root" }
  @lines.push("new {id} {type_name} 32, {command} {field} {id}")
  id
}

fn Builder.tree(edit self, owner: Int?, field: Str, max_ops: Int) {
  if max_ops == 0 or @rng.below(10) < 3 {
    _ = @attach(owner, field, "Name")
    return
  }

  op = @attach(owner, field, "Op{@rng.below(@queries.types)}")
  for branch in ["left", "right"] { @tree(op, branch, max_ops - 1) }
}
