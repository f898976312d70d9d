// Finds the types that lead back to one another by plain fields, as the nodes of a linked list or a
// tree do if they're of several types.
import graph { Graph }
import ./schema { FieldId, Schema }
import ./summary { Link }

pub type Kind =
  | element  // An array, or a field like `next` that only points at its own type.
  | strand   // Any other field that's part of a loop of plain fields.
  | plain

pub fn kinds(schema: Schema, links: [Link]) -> Map<Link, Kind> {
  var successors = List.filled(schema.types.size, List<Int>()), mixed = Set<FieldId>()
  for link in links {
    field = schema.fields[link.field]
    if field.owner != link.target { mixed.add(link.field) }
    if field.owner is some(owner) and not field.is_array {
      successors[Int(owner)].push(Int(link.target))
    }
  }

  tangles = Graph.of_lists(successors).strongly_connected_components().labels
  Map.of(links, link => {
    field = schema.fields[link.field]
    kind: Kind = if field.is_array or not mixed.has(link.field) {
      :element
    } else if field.owner is some(owner) and tangles[Int(owner)] == tangles[Int(link.target)] {
      :strand
    } else {
      :plain
    }

    (link, kind)
  })
}
