test "each kind of line is parsed" {
  expect parse("type Cache name entries[]") == :declare("Cache", [
    FieldName { name: "name" },
    FieldName { name: "entries", is_array: true },
  ])
  expect parse("type byte[]") == :declare("byte[]", [])
  expect parse("new 7 Cache 48") == :allocate(7, "Cache", 48)
  expect parse("set 7 name 0x1f") == :store(7, Place { name: "name" }, 31)
  expect parse("set 7 entries[3] null") == :store(7, Place { name: "entries", index: 3 }, none)
  expect parse("root app 7") == :set_root(Place { name: "app" }, 7)
  expect parse("gc") == :collect
}

test "blanks and comments are skipped" {
  expect parse(each("", " \t", "# gc", "  #gc")) is none
  expect parse("\tnew  7\tA#1 48  # a note") == :allocate(7, "A#1", 48)
}

test "any id can be written in either base" (id: u64) {
  expect parse("root a {id}") == :set_root(Place { name: "a" }, id)
  expect parse("root a 0x{id.hex(16)}") == :set_root(Place { name: "a" }, id)
}

test "a line with the wrong words is refused" {
  expect parse("free 7") fails :unknown_command
  expect parse("type") fails :bad_type
  expect parse(each("new", "new 1", "new 1 A", "new 1 A 8 8")) fails :bad_new
  expect parse(each("set", "set 1", "set 1 a", "set 1 a 2 3")) fails :bad_set
  expect parse(each("root", "root a", "root a 1 2")) fails :bad_root
  expect parse("gc now") fails :bad_gc
}

test "a bad number or name is refused" {
  word = each("-1", "+1", "1.5", "0x", "x", "null", "18446744073709551616", "0x10000000000000000")
  expect parse("new {word} A 8") fails :bad_number
  expect parse("set 1 a[{word}] 2") fails :bad_number
  expect parse("new 1 A {(1 << 56) + 1}") fails :bad_size
  expect parse(each("type A []", "type A a[1]", "type A a]")) fails :bad_field
  expect parse(each("set 1 [1] 2", "set 1 a[1 2", "root a] 2")) fails :bad_place
}
