// Builds traces in which several containers each hold a mix of types, some of which leak, and knows
// from how they were built where each type gains.
import random

pub const type_names: List<Text> = ["Text", "User", "Image"]

// `link` is the field that points at what the container holds.
pub table Kind | link: Str {
  list         | "List.items[]"
  map          | "Entry.value"
  linked       | "Node.item"
}

// What a container does with one type. A `stock` is there from the start, a `cache` fills up in the
// first sixth of the trace, and a `busy` one then keeps replacing its last object by one of about
// that size.
pub type Habit = absent | stock | cache | busy | leak

pub data Use { habit: Habit, bytes: Int }

// It has a use for each type.
pub data Container { kind: Kind, uses: List<Use> }

// The containers are in App.f0, App.f1 and so on.
pub data Service { containers: List<Container>, collections: Int }

pub fn Service.draw(seed: u64) -> Service {
  var rng = random.new(seed)
  kinds = Kind.all.first_items(1 + rng.below(3))
  containers = List.filled_by(2 + rng.below(3), _ => Container {
    kind: kinds[rng.below(kinds.size)],
    uses: type_names.map(_ => {
      habit = Habit.all.get(rng.below(7)) else :leak
      Use { habit, bytes: 100 * (1 + rng.below(if habit == :leak { 100 } else { 1000 })) }
    }),
  })

  Service { containers, collections: 12 * (1 + rng.below(5)) }
}

// The bytes of a type that a container goes on gaining at each collection.
pub fn Container.gain(self, type_number: Int) -> Int {
  use = @uses[type_number]
  if use.habit == :leak { use.bytes } else { 0 }
}

type Builder { rng: random.Rng, lines: List<Text>, last_id: Int = 0 }

fn Builder.new(seed: u64) -> Builder {
  Builder {
    rng: random.new(seed),
    lines: [
      "type App f0 f1 f2 f3, type List items[], type Linked head, type Node next item",
      "type HashMap table, type Buckets slots[], type Entry value, type Session content",
      type_names.map(name => "type {name}").join(","),
    ],
  }
}

pub fn Service.trace(self, seed: u64) -> Text {
  var builder = Builder.new(seed)
  app = builder.attach("root app", "App")
  var ends = List.filled_by(@containers.size, number => {
    builder.container(@containers[number].kind, "set {app} f{number}")
  })

  // Where each container last put each type.
  var places = Map<(Int, Int), Text>()
  for collection in 0..@collections {
    for number, container in @containers {
      for type_number, use in container.uses {
        is_adding = match use.habit {
          :absent => false
          :stock => collection == 0
          :cache | :busy => collection < @collections / 6
          :leak => true
        }

        if is_adding {
          places[(number, type_number)] = builder.new_place(container.kind, edit ends[number])
        } else if use.habit != :busy {
          continue
        }

        bytes = use.bytes - if is_adding { 0 } else { builder.rng.below(30) }
        _ = builder.attach(places[(number, type_number)], type_names[type_number], bytes)
      }
    }

    builder.lines.push("gc")
  }

  builder.lines.join("\n")
}

// `place` is the beginning of the line that stores the new object.
fn Builder.attach(edit self, place: Str, type_name: Str, bytes: Int = 16) -> Int {
  @last_id += 1
  @lines.push("new {@last_id} {type_name} {bytes}, {place} {@last_id}")
  @last_id
}

// Returns its array, or its last node.
fn Builder.container(edit self, kind: Kind, place: Str) -> Int {
  match kind {
    :list => @attach(place, "List")
    :map => @attach("set {@attach(place, "HashMap")} table", "Buckets")
    :linked => @attach("set {@attach(place, "Linked")} head", "Node")
  }
}

fn Builder.new_place(edit self, kind: Kind, edit end: Int) -> Text {
  match kind {
    :list => "set {end} items[{@last_id}]"
    :map => "set {@attach("set {end} slots[{@last_id}]", "Entry")} value"
    :linked => {
      end = @attach("set {end} next", "Node")
      "set {end} item"
    }
  }
}

// App.f0 is a list that gains a Session at each collection, each with a small container that has
// one User. One more container of that kind gains a Text at each. It's in App.f1, or an old
// Session.
pub data Crowd {
  kind: Kind,
  is_in_session: Bool,
  old_users: Few,
  gains_users: Bool,
  count: Collections,
}

type Few = Int where 0 <= it <= 20
type Collections = Int where 6 <= it <= 40

pub fn Crowd.trace(self) -> Text {
  var builder = Builder.new(0)
  app = builder.attach("root app", "App")
  var sessions = builder.container(:list, "set {app} f0")
  place = if @is_in_session { builder.new_session(edit sessions) } else { "set {app} f1" }
  var pile = builder.container(@kind, place)
  for _ in 0..@old_users { builder.add(@kind, edit pile, "User", 40) }
  for _ in 0..@count {
    builder.add(@kind, edit pile, "Text", 100)
    if @gains_users { builder.add(@kind, edit pile, "User", 10) }
    var small = builder.container(@kind, builder.new_session(edit sessions))
    builder.add(@kind, edit small, "User", 40)
    builder.lines.push("gc")
  }

  builder.lines.join("\n")
}

fn Builder.new_session(edit self, edit sessions: Int) -> Text {
  "set {@attach(@new_place(:list, edit sessions), "Session")} content"
}

fn Builder.add(edit self, kind: Kind, edit end: Int, type_name: Str, bytes: Int) {
  _ = @attach(@new_place(kind, edit end), type_name, bytes)
}
