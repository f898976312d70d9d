// Reads one line of an allocation trace. README.md describes the format.
must not panic

// The trace's own number for an object, such as its address.
pub type ObjectId = u64

// A field or a root as a line names it: `next`, or `entries[7]` for one element of an array.
pub data Place { name: [u8], index: u64? = none }

// A field as a type declares it: `next`, or `entries[]` for an array.
pub data FieldName { name: [u8], is_array: Bool = false }

pub type Event =
  | declare(name: [u8], fields: List<FieldName>)
  | allocate(id: ObjectId, type_name: [u8], bytes: Size)
  | store(id: ObjectId, field: Place, target: ObjectId?)
  | set_root(root: Place, target: ObjectId?)
  | collect

pub table SyntaxError | message: Str {
  unknown_command     | "expected type, new, set, root or gc"
  bad_type            | "expected: type NAME FIELD..."
  bad_new             | "expected: new ID TYPE BYTES"
  bad_set             | "expected: set ID FIELD TARGET"
  bad_root            | "expected: root NAME TARGET"
  bad_gc              | "expected nothing after gc"
  bad_number          | "expected a whole number below 2^64, in decimal or after 0x"
  bad_size            | "an object can't be larger than 2^56 bytes"
  bad_field           | "expected a field such as next or entries[]"
  bad_place           | "expected a name such as next or entries[7]"
}

const blank = ascii_set(" \t")

// Returns none for a line that's blank, or only a comment.
pub fn parse(line: [u8]) -> Event? {
  var words = Words { rest: line }
  command = try words.next()
  if command == "set" {
    id = number(words.next() else fail SyntaxError.bad_set)
    field = place(words.next() else fail SyntaxError.bad_set)
    :store(id, field, target(words.last() else fail SyntaxError.bad_set))
  } else if command == "new" {
    id = number(words.next() else fail SyntaxError.bad_new)
    type_name = words.next() else fail SyntaxError.bad_new
    bytes = number(words.last() else fail SyntaxError.bad_new)
    :allocate(id, type_name, Size.of(bytes) else fail SyntaxError.bad_size)
  } else if command == "root" {
    root = place(words.next() else fail SyntaxError.bad_root)
    :set_root(root, target(words.last() else fail SyntaxError.bad_root))
  } else if command == "gc" {
    if words.next() is not none { fail SyntaxError.bad_gc }
    :collect
  } else if command == "type" {
    name = words.next() else fail SyntaxError.bad_type
    var fields = List<FieldName>()
    while words.next() is some(word) { fields.push(field_name(word)) }
    :declare(name, fields)
  } else {
    fail SyntaxError.unknown_command
  }
}

// The words of a line, up to the first that begins with #.
type Words { rest: [u8] }

fn Words.next(edit self) -> [u8]? {
  text = @rest
  start = text.skip(0, blank)
  if start == text.size or text[start] == '#' { return none }
  var end = start
  while end < text.size and not blank.has(text[end]) { end += 1 }
  @rest = text[end..]
  text[start..end]
}

// Returns the next word, if it's the only one left.
fn Words.last(edit self) -> [u8]? {
  word = try @next()
  if @next() is none { word } else { none }
}

fn number(word: [u8]) -> u64 {
  value = if word.strip_prefix("0x") is some(digits) { from_hex(digits) } else { word.to_u64() }
  value else fail SyntaxError.bad_number
}

// std's `parse_digits` stops at 2^63, and an address can be higher.
fn from_hex(digits: [u8]) -> u64? {
  if digits.is_empty() { return none }
  var value = u64(0)
  for digit in digits {
    if value >= 1 << 60 { return none }
    value = value * 16 + u64(try digit.to_digit(16))
  }

  value
}

fn target(word: [u8]) -> ObjectId? {
  if word == "null" { none } else { number(word) }
}

fn place(word: [u8]) -> Place {
  (name, after) = word.cut('[')
  if not is_plain_name(name) { fail SyntaxError.bad_place }
  bracketed = after else return Place { name }
  Place { name, index: number(bracketed.strip_suffix("]") else fail SyntaxError.bad_place) }
}

fn field_name(word: [u8]) -> FieldName {
  name = word.strip_suffix("[]") else word
  if not is_plain_name(name) { fail SyntaxError.bad_field }
  FieldName { name, is_array: name.size < word.size }
}

fn is_plain_name(name: [u8]) -> Bool { name.size > 0 and name.all(c => c != '[' and c != ']') }
