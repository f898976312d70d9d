// Tells a container from the others of its type that it sits inside.
//
// Going down from a root, a new level begins at each object whose type is already on the way down
// through the current level. The exception is a loop of a linked list or a tree, which stays in its
// level, or else a summary would need a level for each element.
import ./heap { Reached }
import ./schema { FieldId, Schema, TypeId }
import ./summary { Link }
import ./type_set { TypeSet, bit_of, is_in_word }

// Containers nest to a small, fixed depth, while lists and trees get deeper. So a link belongs to a
// list or a tree once its depth is over the maximum, or has reached the settled one and then risen.
const max_depth = 9
const settled_depth = 3

// A type with two plain fields that have each pointed at more types than this is a tree's node.
// Such a tree has too many links to learn one by one, or to count in each level.
const max_targets = 8

// A list of mixed types has too many links as well. It's known by a run of pointers whose fields
// share a name, as when each type inherits a `next`, and which changes type more often than this.
const max_type_changes = 12

pub type Level = u32

pub data Placement {
  level: Level = 0,
  is_loop: Bool = false,  // Its pointer comes back around to a type in the same level.
}

// What the collections so far have shown about fields and links. A link's depth is the most times
// that its target's type comes up on a path that ends with it.
pub type Nesting {
  // By field: it has only ever pointed at its own type, so it's a list's or a tree's however short
  // that is, and adds nothing to a depth. A type that's nothing but an array is a container,
  // though.
  is_like_next: List<Bool> = [],
  targets: List<TypeSet> = [],    // By field.
  is_branch: List<Bool> = [],     // By field: it's one of a tree node's fields of many types.
  is_tree_node: List<Bool> = [],  // By type.
  first_depths: Map<Link, u32> = Map(),
  recursive: Set<Link> = Set(),
  pub readonly list_families: Set<FieldId> = Set(),  // All the links of these are recursive.
}

// The way down to an object, by positions in the marking. Those rise along any one path.
type Descent {
  level: Level = 0,
  level_start: u32,
  recursion_start: u32,  // Every link below this object is recursive.
}

pub fn Nesting.new() -> Nesting { Nesting {} }

// How many links, names and types have turned out to belong to lists or trees.
pub fn Nesting.loops_learned(self) -> Int {
  @recursive.size + @list_families.size + @is_tree_node.count(is_node => is_node)
}

// Returns a placement for each object of the marking.
pub fn Nesting.place(edit self, schema: Schema, reached: [Reached]) -> List<Placement> {
  @learn_fields(schema, reached)
  if @may_nest(reached) { return @place_nested(schema, reached) }
  reached.map(each => Placement { is_loop: @is_sure_loop(each) })
}

// Whether the object goes on with a list or a tree, however short that is.
fn Nesting.is_sure_loop(self, object: Reached) -> Bool {
  @is_like_next[Int(object.field)]
    or (@is_branch[Int(object.field)] and @is_tree_node[Int(object.type_id)])
}

// Whether a type may come up again other than by a sure loop. This only saves time, so it needn't
// tell one block of types from another.
fn Nesting.may_nest(self, reached: [Reached]) -> Bool {
  var on_path = List.filled(reached.size, u64(0))
  for position, each in reached {
    above = if each.parent is some(parent) { on_path[parent] } else { 0 }
    if is_in_word(above, each.type_id) and not @is_sure_loop(each) { return true }
    on_path[position] = above | bit_of(each.type_id)
  }

  false
}

fn Nesting.place_nested(edit self, schema: Schema, reached: [Reached]) -> List<Placement> {
  same_type = nearest_alike(reached, schema.types.size, position => Int(reached[position].type_id))
  @learn_lists(schema, reached, same_type)
  @learn_links(reached, same_type)

  var descents = List.filled(reached.size, Descent { level_start: 0, recursion_start: 0 })
  var placements = List.filled(reached.size, Placement {})
  for position, each in reached {
    here = u32(position)
    var descent = Descent { level_start: here, recursion_start: here }, is_loop = false
    if each.parent is some(parent) {
      descent = descents[parent]
      is_loop = @is_sure_loop(each)
      if not is_loop and not @is_recursive(schema, each) { descent.recursion_start = here }
      if not is_loop and same_type[position] is some(earlier) and earlier >= descent.level_start {
        is_loop = earlier >= descent.recursion_start
        if not is_loop {
          descent.level += 1
          descent.level_start = here
        }
      }
    }

    descents[position] = descent
    placements[position] = Placement { level: descent.level, is_loop }
  }

  placements
}

fn Nesting.is_recursive(self, schema: Schema, object: Reached) -> Bool {
  @recursive.has(Link.to(object))
    or (schema.fields[object.field].family is some(family) and @list_families.has(family))
}

fn Nesting.learn_lists(edit self, schema: Schema, reached: [Reached], same_type: [u32?]) {
  var changes = List.filled(reached.size, u32(0))
  for position, each in reached {
    family = schema.fields[each.field].family else continue
    parent = each.parent else continue
    above = reached[parent].field
    if schema.fields[above].family != family { continue }
    changes[position] = changes[parent] + u32(Int(above != each.field))
    if changes[position] > max_type_changes
        and same_type[position] is not none
        and not @is_sure_loop(each) {
      @list_families.add(family)
    }
  }
}

fn Nesting.learn_fields(edit self, schema: Schema, reached: [Reached]) {
  for field in schema.fields[@is_like_next.size..] {
    is_alone = field.owner is some(owner) and schema.types[owner].fields_by_name.size == 1
    @is_like_next.push(not (field.is_array and is_alone))
  }

  @targets.grow_to(schema.fields.size, TypeSet {})
  @is_branch.grow_to(schema.fields.size, false)
  @is_tree_node.grow_to(schema.types.size, false)
  for each in reached {
    owner = schema.fields[each.field].owner
    if owner != each.type_id { @is_like_next[Int(each.field)] = false }
    edit targets = @targets[Int(each.field)]
    if targets.may_have(each.type_id) { continue }
    targets.add(each.type_id)
    if targets.least_size() == max_targets + 1 and owner is some(type_id) {
      @learn_branches(schema, type_id)
    }
  }
}

fn Nesting.learn_branches(edit self, schema: Schema, type_id: TypeId) {
  branches = schema.types[type_id].slot_fields.filter(
    field => @targets[Int(field)].least_size() > max_targets
  )
  if branches.size < 2 { return }
  @is_tree_node[Int(type_id)] = true
  for field in branches { @is_branch[Int(field)] = true }
}

fn Nesting.learn_links(edit self, reached: [Reached], same_type: [u32?]) {
  var depths = List.filled(reached.size, u32(1)), link_depths = Map<Link, u32>()
  for position, each in reached {
    earlier = same_type[position] else continue
    depths[position] = depths[earlier]
    if @is_sure_loop(each) { continue }
    depths[position] += 1
    if depths[position] >= settled_depth {
      edit depth = link_depths.get_or_insert(Link.to(each), 0)
      depth = max(depth, depths[position])
    }
  }

  for link, depth in link_depths {
    first_depth = @first_depths.get_or_insert(link, depth)
    if depth > min(first_depth, max_depth) { @recursive.add(link) }
  }
}

// Whether a type may come up twice on the way down to some object.
pub fn may_repeat(placements: [Placement]) -> Bool {
  placements.any(placement => placement.is_loop or placement.level > 0)
}

// For each object, the nearest one of its kind on the way down to it. This walks the marking depth
// first, since climbing from each object would be slow in a deep heap.
pub fn nearest_alike(reached: [Reached], kind_count: Size, kind_at: fn(u32) -> Int) -> List<u32?> {
  claim result.size == reached.size
  claim every position: u32 {
    if result.get(position) is some(some(earlier)) {
      earlier < reached.size and kind_at(earlier) == kind_at(position)
    }
  }

  var first_child = List<u32?>.filled(reached.size, none), first_root: u32? = none
  var next_sibling = List<u32?>.filled(reached.size, none)
  for position, each in reverse reached {
    edit first = if each.parent is some(parent) { first_child[parent] } else { first_root }
    next_sibling[position] = replace(edit first, u32(position))
  }

  var nearest = List<u32?>.filled(reached.size, none)
  var on_path = List<u32?>.filled(kind_count, none), current: u32? = none, next = first_root
  loop {
    invariant every kind, found in on_path {
      if found is some(earlier) { earlier < reached.size and kind_at(earlier) == kind }
    }

    invariant every position: u32 {
      if nearest.get(position) is some(some(earlier)) {
        earlier < reached.size and kind_at(earlier) == kind_at(position)
      }
    }

    if next is some(entered) {
      nearest[entered] = replace(edit on_path[kind_at(entered)], entered)
      current = entered
      next = first_child[entered]
    } else {
      left = current else return nearest
      on_path[kind_at(left)] = nearest[left]
      current = reached[left].parent
      next = next_sibling[left]
    }
  }
}
