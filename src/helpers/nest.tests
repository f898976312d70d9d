// Builds traces in which containers sit inside one another and one of them leaks, and knows
// from how they were built what the chain has to say.
import ./builder { Builder, field_of, root }

// `linked` is a linked list with a header, and `bare` is one that's known by its first node.
pub type Kind = list | map | linked | bare

// What stands between a container and the one that it's in: nothing, an object of a type of its
// own, or a Box, as at other layers.
pub type Holder = direct | own | boxed

type Few = Int where 0 <= it <= 2

// The layer's container has quiet elements before and after the one on the way to the leak.
pub data Layer { kind: Kind, holder: Holder, before: Few = 0, after: Few = 0 }

// The layers go from the outermost to the one that holds Events. A layer outside the leaking one
// may gain elements too, though `chain` leaves that out.
pub data Nest { layers: List<Layer>, leaking: Size, also_growing: Size? = none }
  where leaking < layers.size

// New elements are attached to `end`, which is the array or the last node.
type Container { depth: Int, id: Int, end: Int, size: Int }

pub fn Nest.trace(self, collections: Size = 6) -> Text {
  types: List<Text> = [
    "type App quiet top, type Event, type Box content, type List items[]",
    "type HashMap table, type Buckets slots[], type Entry value",
    "type Linked head, type Node next item",
  ]

  var heap =
    Builder.new(types + List.filled_by(@layers.size, depth => "type Holder{depth} content"))

  // The quiet parts have more Events than the leak ever gets, except that a leak inside another
  // can only be seen in the fullest container of its level.
  quiet_events = if @also_growing is none { 9 } else { 1 }
  var second: Container? = none
  var leak = @container(edit heap, @leaking, @filled(edit heap, @leaking + 1, 1))
  var inner = @held(edit heap, @leaking, leak.id)
  for depth in reverse 0..@leaking {
    layer = @layers[depth]
    elements = List.filled_by(layer.before, _ => @filled(edit heap, depth + 1, quiet_events))
      + [inner]
      + List.filled_by(layer.after, _ => @filled(edit heap, depth + 1, quiet_events))
    var outer = @container(edit heap, depth, elements[0])
    for element in elements[1..] { @add(edit heap, edit outer, element) }
    inner = @held(edit heap, depth, outer.id)
    if @also_growing == depth { second = copy outer }
  }

  app = heap.allocate("App")
  quiet = @filled(edit heap, 0, quiet_events)
  heap.store(root("app"), app)
  heap.store(field_of(app, "quiet"), quiet)
  heap.store(field_of(app, "top"), inner)
  for _ in 0..collections {
    @add(edit heap, edit leak, @filled(edit heap, @leaking + 1, 1))
    if edit second is some(outer) {
      @add(edit heap, edit outer, @filled(edit heap, outer.depth + 1, 1))
    }

    heap.collect()
  }

  heap.trace()
}

// The lines of Event's chain, with no padding.
pub fn Nest.chain(self) -> List<Text> {
  var fields = List<Text>(), growing = 0
  for depth, layer in reverse @layers {
    fields.extend(match layer.kind {
      :list => ["List.items[]"]
      :map => ["Entry.value", "Buckets.slots[]"]
      :linked | :bare => ["Node.item"]
    })

    is_past_first = depth == @leaking or (depth < @leaking and layer.before > 0)
    if layer.kind is :linked | :bare and is_past_first { fields.push("Node.next") }
    if depth == @leaking { growing = fields.size }
    if layer.kind == :map { fields.push("HashMap.table") }
    if layer.kind == :linked { fields.push("Linked.head") }
    if layer.holder == :own { fields.push("Holder{depth}.content") }
    if layer.holder == :boxed { fields.push("Box.content") }
  }

  fields.extend(["App.top", "root app"])
  for edit field in fields[..growing] { field.add(" growing") }
  fields[growing].add(match @layers[@leaking].kind {
    :list => " CONTAINER: the List here"
    :map => " CONTAINER: the Buckets here"
    :linked | :bare => " CONTAINER: the Node here"
  })

  fields
}

fn Nest.held(self, edit heap: Builder, depth: Int, container: Int) -> Int {
  match @layers[depth].holder {
    :direct => container
    :own => heap.wrap("Holder{depth}", "content", container)
    :boxed => heap.wrap("Box", "content", container)
  }
}

// Makes the layers from `depth` inward, with one element each, but `events` in the last.
fn Nest.filled(self, edit heap: Builder, depth: Int, events: Int) -> Int {
  if depth == @layers.size { return heap.allocate("Event") }
  var container = @container(edit heap, depth, @filled(edit heap, depth + 1, events))
  if depth == @layers.size - 1 {
    for _ in 1..events { @add(edit heap, edit container, heap.allocate("Event")) }
  }

  @held(edit heap, depth, container.id)
}

fn Nest.container(self, edit heap: Builder, depth: Int, first: Int) -> Container {
  kind = @layers[depth].kind
  end = match kind {
    :list => heap.wrap("List", "items[0]", first)
    :map => heap.wrap("Buckets", "slots[0]", heap.wrap("Entry", "value", first))
    :linked | :bare => heap.wrap("Node", "item", first)
  }

  id = match kind {
    :list | :bare => end
    :map => heap.wrap("HashMap", "table", end)
    :linked => heap.wrap("Linked", "head", end)
  }

  Container { depth, id, end, size: 1 }
}

fn Nest.add(self, edit heap: Builder, edit container: Container, element: Int) {
  match @layers[container.depth].kind {
    :list => heap.store(field_of(container.end, "items[{container.size}]"), element)
    :map => {
      entry = heap.wrap("Entry", "value", element)
      heap.store(field_of(container.end, "slots[{container.size}]"), entry)
    }
    :linked | :bare => {
      node = heap.wrap("Node", "item", element)
      heap.store(field_of(container.end, "next"), node)
      container.end = node
    }
  }

  container.size += 1
}
