// Builds traces in which several containers each hold a mix of types, some of which leak, and knows
// from how they were built where each type gains.
import random
import ./builder { Builder, Place, field_of, root }

pub const type_names: List<Text> = ["Text", "User", "Image"]

// `link` is the field that points at what the container holds.
pub table Kind | link: Str {
  list         | "List.items[]"
  map          | "Entry.value"
  linked       | "Node.item"
}

// What a container does with one type. A `stock` is there from the start, a `cache` fills up in the
// first sixth of the trace, and a `busy` one then keeps replacing its last object by one of about
// that size.
pub type Habit = absent | stock | cache | busy | leak

pub data Use { habit: Habit, bytes: Int }

// It has a use for each type.
pub data Container { kind: Kind, uses: List<Use> }

// The containers are in App.f0, App.f1 and so on.
pub data Service { containers: List<Container>, collections: Int }

pub fn Service.draw(seed: u64) -> Service {
  var rng = random.new(seed)
  kinds = Kind.all.first_items(1 + rng.below(3))
  containers = List.filled_by(2 + rng.below(3), _ => Container {
    kind: kinds[rng.below(kinds.size)],
    uses: type_names.map(_ => {
      habit = Habit.all.get(rng.below(7)) else :leak
      Use { habit, bytes: 100 * (1 + rng.below(if habit == :leak { 100 } else { 1000 })) }
    }),
  })

  Service { containers, collections: 12 * (1 + rng.below(5)) }
}

// The bytes of a type that a container goes on gaining at each collection.
pub fn Container.gain(self, type_number: Int) -> Int {
  use = @uses[type_number]
  if use.habit == :leak { use.bytes } else { 0 }
}

fn new_heap() -> Builder {
  Builder.new([
    "type App f0 f1 f2 f3, type List items[], type Linked head, type Node next item",
    "type HashMap table, type Buckets slots[], type Entry value, type Session content",
    type_names.map(name => "type {name}").join(","),
  ])
}

pub fn Service.trace(self, seed: u64) -> Text {
  var heap = new_heap(), rng = random.new(seed)
  app = heap.attach(root("app"), "App")
  var ends = List.filled_by(@containers.size, number => {
    @containers[number].kind.new_container(edit heap, field_of(app, "f{number}"))
  })

  // Where each container last put each type.
  var places = Map<(Int, Int), Place>()
  for collection in 0..@collections {
    for number, container in @containers {
      for type_number, use in container.uses {
        is_adding = match use.habit {
          :absent => false
          :stock => collection == 0
          :cache | :busy => collection < @collections / 6
          :leak => true
        }

        if is_adding {
          places[(number, type_number)] = container.kind.new_place(edit heap, edit ends[number])
        } else if use.habit != :busy {
          continue
        }

        bytes = use.bytes - if is_adding { 0 } else { rng.below(30) }
        _ = heap.attach(places[(number, type_number)], type_names[type_number], bytes)
      }
    }

    heap.collect()
  }

  heap.trace()
}

// Returns its array, or its last node.
fn Kind.new_container(self, edit heap: Builder, place: Place) -> Int {
  match self {
    :list => heap.attach(place, "List")
    :map => heap.attach(field_of(heap.attach(place, "HashMap"), "table"), "Buckets")
    :linked => heap.attach(field_of(heap.attach(place, "Linked"), "head"), "Node")
  }
}

fn Kind.new_place(self, edit heap: Builder, edit end: Int) -> Place {
  match self {
    :list => field_of(end, "items[{heap.last_id}]")
    :map => field_of(heap.attach(field_of(end, "slots[{heap.last_id}]"), "Entry"), "value")
    :linked => {
      end = heap.attach(field_of(end, "next"), "Node")
      field_of(end, "item")
    }
  }
}

fn Kind.add(self, edit heap: Builder, edit end: Int, type_name: Str, bytes: Int) {
  _ = heap.attach(@new_place(edit heap, edit end), type_name, bytes)
}

// App.f0 is a list that gains a Session at each collection, each with a small container that has
// one User. One more container of that kind gains a Text at each. It's in App.f1, or an old
// Session.
pub data Crowd {
  kind: Kind,
  is_in_session: Bool,
  old_users: Few,
  gains_users: Bool,
  count: Collections,
}

type Few = Int where 0 <= it <= 20
type Collections = Int where 6 <= it <= 40

pub fn Crowd.trace(self) -> Text {
  var heap = new_heap()
  app = heap.attach(root("app"), "App")
  var sessions = Kind.list.new_container(edit heap, field_of(app, "f0"))
  place = if @is_in_session { new_session(edit heap, edit sessions) } else { field_of(app, "f1") }
  var pile = @kind.new_container(edit heap, place)
  for _ in 0..@old_users { @kind.add(edit heap, edit pile, "User", 40) }
  for _ in 0..@count {
    @kind.add(edit heap, edit pile, "Text", 100)
    if @gains_users { @kind.add(edit heap, edit pile, "User", 10) }
    var small = @kind.new_container(edit heap, new_session(edit heap, edit sessions))
    @kind.add(edit heap, edit small, "User", 40)
    heap.collect()
  }

  heap.trace()
}

fn new_session(edit heap: Builder, edit sessions: Int) -> Place {
  field_of(heap.attach(Kind.list.new_place(edit heap, edit sessions), "Session"), "content")
}
