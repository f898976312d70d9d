// Tells a container from the others of its type that it sits inside.
//
// Going down from a root, a new level begins at each object whose type is already on the way down
// through the current level. The exception is a loop of a linked list or a tree, which stays in its
// level, or else a summary would need a level for each element.
import ./heap { Reached }
import ./schema { Schema }
import ./summary { Link }

// A link that comes up more often than this on one path belongs to a list or a tree.
const max_repeats = 8

pub type Level = u32

pub data Placement {
  level: Level = 0,
  is_loop: Bool = false,  // Its pointer comes back around to a type in the same level.
}

// What earlier collections have shown about the links that repeat.
pub type Nesting { first_repeats: Map<Link, Int> = Map(), recursive: Set<Link> = Set() }

// The way down to an object, by positions in the marking. Those rise along any one path.
type Descent {
  level: Level = 0,
  level_start: u32,
  recursion_start: u32,  // Every link below this object is recursive.
}

pub fn Nesting.new() -> Nesting { Nesting {} }

// Returns a placement for each object of the marking.
pub fn Nesting.place(edit self, schema: Schema, reached: [Reached]) -> List<Placement> {
  var links = Map<Link, u32>()
  link_numbers = reached.map(each => {
    links.get_or_insert(Link { field: each.field, target: each.type_id }, u32(links.size))
  })

  tour = Tour.of(reached)
  is_recursive = @learn(schema, links.keys(), tour.most_repeats(link_numbers, links.size))
  same_type = tour.nearest_above(reached.map(each => u32(Int(each.type_id))), schema.types.size)

  var descents = List<Descent>(), placements = List<Placement>()
  for position, each in reached {
    here = u32(position)
    var descent = Descent { level_start: here, recursion_start: here }, is_loop = false
    if each.parent is some(parent) {
      descent = descents[parent]
      if not is_recursive[link_numbers[position]] { descent.recursion_start = here }
      if same_type[position] is some(earlier) and earlier >= descent.level_start {
        is_loop = earlier >= descent.recursion_start
        if not is_loop {
          descent.level += 1
          descent.level_start = here
        }
      }
    }

    descents.push(descent)
    placements.push(Placement { level: descent.level, is_loop })
  }

  placements
}

// Says which links belong to a list or a tree. Containers nest to a small, fixed depth, while lists
// and trees get deeper.
fn Nesting.learn(edit self, schema: Schema, links: [Link], repeats: [u32]) -> List<Bool> {
  for number, link in links {
    count = Int(repeats[number])
    if count < 2 { continue }
    earlier = @first_repeats.get_or_insert(link, count)
    if count > min(earlier, max_repeats) { @recursive.add(link) }
  }

  // A field like `next` needs no such evidence, unless it also holds elements of other types.
  holds_others = Set.of(links.filter_map(link => {
    if schema.fields[link.field].owner != link.target { link.field } else { none }
  }))

  links.map(link => {
    @recursive.has(link) or not (schema.fields[link.field].is_array or holds_others.has(link.field))
  })
}

// The marking in depth-first order, where all that's below an object comes straight after it.
type Tour { stops: List<Stop> }
type Stop { position: u32, objects_below: u32 }

fn Tour.of(reached: [Reached]) -> Tour {
  var objects_below = List.filled(reached.size, u32(0))
  for position, each in reverse reached {
    if each.parent is some(parent) { objects_below[parent] += objects_below[position] + 1 }
  }

  var stops = List.filled(reached.size, Stop { position: 0, objects_below: 0 })
  var next_for_root = 0, next_for_child = List.filled(reached.size, 0)
  for position, each in reached {
    edit next = if each.parent is some(parent) { next_for_child[parent] } else { next_for_root }
    number = next
    next += objects_below[position] + 1
    stops[number] = Stop { position: u32(position), objects_below: objects_below[position] }
    next_for_child[position] = number + 1
  }

  Tour { stops }
}

// For each object, the nearest one on the way down to it that has the same key.
fn Tour.nearest_above(self, keys: [u32], key_count: Size) -> List<u32?> {
  var nearest = List<u32?>.filled(keys.size, none)
  var last_below = List.filled(keys.size, u32(0))
  var latest = List<u32?>.filled(key_count, none)
  for number, stop in @stops {
    edit above = latest[keys[stop.position]]
    while above is some(other) and last_below[other] < number { above = nearest[other] }
    nearest[stop.position] = above
    last_below[stop.position] = u32(number + stop.objects_below)
    above = stop.position
  }

  nearest
}

// For each key, the most times that it comes up on one path.
fn Tour.most_repeats(self, keys: [u32], key_count: Size) -> List<u32> {
  var repeats = List.filled(keys.size, u32(1)), most = List.filled(key_count, u32(0))
  for position, nearest in @nearest_above(keys, key_count) {
    if nearest is some(above) { repeats[position] = repeats[above] + 1 }
    most[keys[position]] = max(most[keys[position]], repeats[position])
  }

  most
}
