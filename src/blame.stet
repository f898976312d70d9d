// Decides which step of a path from a growing type to a root holds the container.
import ./history { Finding }
import ./lead { Lead }

// One change may be a coincidence, as when an object comes and another goes.
const min_changes = 2

// What a step has to do with the growth.
type Role =
  | holds_pile  // It points at a single container that keeps gaining elements.
  | swells      // Its pointers don't multiply, and what hangs from them grows.
  | multiplies  // Its pointers, or others in its field, came with the growth.
  | passes      // It's an old link in the middle of a list or a tree.
  | idle

// The innermost step that shows growth of its own. An idle step is blamed too, since noise may hide
// its growth, unless it's inside something that multiplies. There it's just one of the rarer ways
// down from that container. If no step is blamed, the container is the array of roots at the end.
pub fn container_position(path: [Lead], finding: Finding) -> Int? {
  claim if result is some(position) { 0 <= position < path.size }

  var container: Int? = none, is_in_growth = false
  for position, lead in reverse path {
    match role(lead, path.get(position - 1), path[position..], finding) {
      :holds_pile => {
        container = position
        is_in_growth = true
      }
      :swells => {
        container = position
        is_in_growth = false
      }
      :multiplies => is_in_growth = true
      :passes => {}
      :idle => if not is_in_growth { container = position }
    }
  }

  container
}

// `inner` is the step before, which is a field of what `lead` points at. `outward` is the path from
// `lead` on.
fn role(lead: Lead, inner: read Lead?, outward: [Lead], finding: Finding) -> Role {
  if only_joins_nodes(lead, inner) {
    return if lead.is_growing(finding) or lead.pointers.has_risen { :multiplies } else { :passes }
  }

  if inner is some(field)
      and holds_pile(lead, field, finding)
      and not is_elsewhere(field, outward) {
    return :holds_pile
  }

  if lead.is_growing(finding) { return :multiplies }

  changes = lead.changes_in_place >= min_changes
  is_enough = lead.deep.is_steady or (lead.deep.has_grown and finding.trend.verdict != :steady)
  if changes and is_enough and not lead.pointers.is_gaining { return :swells }

  // What was added below old pointers has nothing to do with the new ones beside them.
  if lead.changes_in_place > 0 and not lead.pointers.has_risen {
    is_filling = inner is some(field) and field.kind == :element and field.is_growing(finding)
    return if changes and is_filling { :swells } else { :idle }
  }

  // A field that has leveled off may hold a container that has gone on growing.
  has_only_multiplied = lead.field_pointers.verdict == :leveled_off and not changes
  if lead.field_pointers.explains(finding) or has_only_multiplied { :multiplies } else { :idle }
}

// A list or a tree is one container, of one type or several, though an array in it may be another.
fn only_joins_nodes(lead: Lead, inner: read Lead?) -> Bool {
  if lead.kind == :strand and inner?.kind != :element { return true }
  field = inner else return false
  lead.is_loop and lead.owner == lead.target() and (field.is_loop or field.kind != :element)
}

fn holds_pile(lead: Lead, inner: Lead, finding: Finding) -> Bool {
  if not inner.piles_up(finding) { return false }
  if inner.is_loop and lead.is_loop { return false }

  // An array's elements may be of many types, none of which gains steadily by itself.
  if lead.most_pointers_growth == :steady and inner.fullest_growth != :no_growth { return true }
  if inner.fullest_growth != :steady { return false }

  // The fullest array of the level may be one that this step doesn't point at.
  if not inner.is_loop { return lead.most_pointers >= inner.fullest.count }

  // Of a mixed tree's many links, some will be in ever larger trees by chance.
  inner.kind != :strand or lead.largest_tree_growth == :steady
}

// The fullest container of a level can't be on a path that has nothing as large below it. But a
// lesser one may be, if something there keeps growing.
fn is_elsewhere(inner: Lead, outward: [Lead]) -> Bool {
  outward.any(lead => {
    lead.largest_tree_growth != :steady and lead.largest_tree < inner.fullest_bytes
  })
}
