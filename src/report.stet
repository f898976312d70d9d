// The text that the command prints.
import ./schema { Schema, TypeId }
import ./summary { Summary }

// Lists each live type, in the order of declaration, with the fields that point at it.
pub fn summary_text(schema: Schema, collection: Int, summary: Summary) -> Text {
  var text = "Collection {collection}: {summary.live_bytes} live bytes\n"
  links = summary.links.keys().sorted_by(link => (Int(link.target), Int(link.field)))
  var current: TypeId? = none
  for link in links {
    if current != link.target {
      current = link.target
      text.add("  {schema.types[link.target].name}: {summary.bytes_by_type[Int(link.target)]}\n")
    }

    total = summary.links[link]
    objects = total.objects.with_noun("object", "objects")
    text.add("    <- {schema.fields[link.field].label}: {total.bytes} in {objects}\n")
  }

  text
}
