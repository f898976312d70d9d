// The way back to a root from one object for each holder. It's taken from the marking, since the
// graph of types can't tell an object that holds something from the others of its type.
import ./heap { Reached }
import ./lead { Site }
import ./nesting { Placement }
import ./schema { FieldId, Schema, TypeId }
import ./summary { Edge, EdgeTotal, Link }

// A link, and the step that leads to its owner. Trails share their steps.
type Step { link: Link, above: u32? }

pub type Trails { steps: List<Step> = [], starts: Map<FieldId, u32> = Map() }

pub fn Trails.new() -> Trails { Trails {} }

// `owners` has the position of the object that each field's trail starts at.
pub fn Trails.of(
  schema: Schema,
  reached: [Reached],
  placements: [Placement],
  edges: Map<Edge, EdgeTotal>,
  owners: Map<FieldId, u32>,
) -> Trails {
  may_repeat = nesting.may_repeat(placements)
  same_type: List<u32?> = if may_repeat {
    nesting.nearest_alike(reached, schema.types.size, at => Int(reached[at].type_id))
  } else {
    []
  }

  tangled = tangled_sites(schema, edges)
  var steps = List<Step>(), step_of = List.filled(reached.size, u32(0))
  for position, is_wanted in with_all_above(reached, owners.values()) {
    if not is_wanted { continue }

    // A type only comes up again in a level by a loop. Going back to its second object leaves one
    // turn of that, and going back to its first leaves none, which suits a tree of many types.
    each = reached[position]
    level = placements[position].level
    if may_repeat
        and same_type[position] is some(previous)
        and placements[previous].level == level {
      has_turned = same_type[previous] is some(earlier) and placements[earlier].level == level
      if has_turned or tangled.has(Site { type_id: each.type_id, level }) {
        step_of[position] = step_of[previous]
        continue
      }
    }

    step_of[position] = u32(steps.size)
    steps.push(Step { link: Link.to(each), above: each.parent.map(parent => step_of[parent]) })
  }

  Trails { steps, starts: Map.of_pairs(owners.map((field, owner) => (field, step_of[owner]))) }
}

// The sites that several types loop back to.
fn tangled_sites(schema: Schema, edges: Map<Edge, EdgeTotal>) -> Set<Site> {
  var first_owners = Map<Site, TypeId?>(), tangled = Set<Site>()
  for edge, total in edges {
    if not total.is_loop { continue }
    site = Site { type_id: edge.link.target, level: edge.level }
    owner = schema.fields[edge.link.field].owner
    if first_owners.get_or_insert(site, owner) != owner { tangled.add(site) }
  }

  tangled
}

// For each object, whether it's at one of the positions or on the way down to one.
fn with_all_above(reached: [Reached], positions: [u32]) -> List<Bool> {
  var is_wanted = List.filled(reached.size, false)
  for position in positions {
    var next: u32? = position
    while next is some(at) and not is_wanted[at] {
      is_wanted[at] = true
      next = reached[at].parent
    }
  }

  is_wanted
}

// The links from the holder's object to a root. A root has none.
pub fn Trails.chain(self, holder: FieldId) -> List<Link> {
  var links = List<Link>(), next = @starts.get(holder)
  while next is some(number) {
    links.push(@steps[number].link)
    next = @steps[number].above
  }

  links
}
