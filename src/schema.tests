fn cache_schema() -> Schema {
  var schema = Schema.new()
  schema.declare("Cache", [
    FieldName { name: "entries", is_array: true },
    FieldName { name: "name" },
  ])
  schema
}

test "only a plain field takes up a slot" {
  schema = cache_schema()
  cache = schema.find_type("Cache")
  name = schema.find_field(cache, Place { name: "name" })
  entries = schema.find_field(cache, Place { name: "entries", index: 9 })
  expect schema.types[cache].slot_fields == [name]
  expect schema.fields[name]
    == Field { label: "Cache.name", owner: cache, slot: 0, is_array: false, family: name }
  expect schema.fields[entries]
    == Field { label: "Cache.entries[]", owner: cache, slot: none, is_array: true, family: none }
}

test "the elements of an array of roots are one field" {
  var schema = Schema.new()
  stack = schema.find_or_add_root(Place { name: "stack", index: 0 })
  expect schema.find_or_add_root(Place { name: "stack", index: 1 }) == stack
  expect schema.find_or_add_root(Place { name: "app" }) != stack
  expect schema.fields.map(field => field.label) == ["root stack[]", "root app"]
  expect schema.find_or_add_root(Place { name: "stack" }) fails :needs_index("root stack[]")
}

test "a wrong name is refused" {
  var schema = cache_schema()
  cache = schema.find_type("Cache")
  expect schema.find_type("cache") fails :unknown_type("cache")
  expect schema.find_field(cache, Place { name: "size" }) fails :unknown_field("Cache", "size")
  expect schema.find_field(cache, Place { name: "entries" }) fails :needs_index(_)
  expect schema.find_field(cache, Place { name: "name", index: 0 }) fails :takes_no_index(_)
  expect schema.declare("Cache", []) fails :duplicate_type("Cache")
  expect schema.declare("Pair", [
    FieldName { name: "a" },
    FieldName { name: "a", is_array: true },
  ]) fails :duplicate_field("a")
  expect schema.declare([0x1b, 'c'], []) fails :unprintable
  expect schema.declare([0xff], []) fails :unprintable
}
