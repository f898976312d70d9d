// Builds traces in which App.orders is a map that gains an Order for each key, and nothing else
// grows. Which of the map's links a new entry hangs from is up to its key.

// A search tree, or a hash table whose buckets are linked lists, and which doubles at 3/4 full.
pub type Layout = tree | hashed

// An entry's id is this plus its key's position, and its Order's is a million more.
const first_entry = 100

pub fn trace(layout: Layout, keys: [Int], per_collection: Int = 1) -> Text {
  var lines: List<Text> = [
    "type App orders, type Map top, type Buckets slots[], type Entry left right next value",
    "type Order, new 1 App 16, root app 1, new 2 Map 48, set 1 orders 2",
  ]

  for position in 0..keys.size {
    entry = first_entry + position
    order = entry + 1_000_000
    lines.push("new {entry} Entry 32, new {order} Order 120, set {entry} value {order}")
    lines.push(match layout {
      :tree => link_in_tree(keys[..=position])
      :hashed => link_in_table(keys[..=position])
    })

    if (position + 1) % per_collection == 0 { lines.push("gc") }
  }

  lines.join("\n")
}

// The line that links the last key's entry.
fn link_in_tree(keys: [Int]) -> Text {
  last = keys.size - 1
  var place = "2 top", low = Int.min_value(), high = Int.max_value()
  for position, key in keys[..last] {
    if key < low or key >= high { continue }
    is_left = keys[last] < key
    place = "{first_entry + position} {if is_left { "left" } else { "right" }}"
    if is_left { high = key } else { low = key }
  }

  "set {place} {first_entry + last}"
}

// The lines that link the last key's entry, or all of them if the table has to double.
fn link_in_table(keys: [Int]) -> Text {
  bits = (keys.size * 4 / 3).bit_width()
  is_new = bits > ((keys.size - 1) * 4 / 3).bit_width()
  buckets = 10 + bits
  var text = if is_new { "new {buckets} Buckets {8 << bits}, set 2 top {buckets}," } else { "" }
  for position in (if is_new { 0 } else { keys.size - 1 })..keys.size {
    slot = keys[position] % (1 << bits)
    head = keys[..position].find_last_where(key => key % (1 << bits) == slot)
    next = if head is some(at) { "{first_entry + at}" } else { "null" }
    entry = first_entry + position
    text.add("set {entry} next {next}, set {buckets} slots[{slot}] {entry},")
  }

  text
}
