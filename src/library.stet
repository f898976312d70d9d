// The types that `--library` marks as parts of collection classes.
import ./schema { Schema, TypeId, TypeInfo }

pub type Library {
  pub readonly names: List<Text>,
  is_marked: List<Bool> = [],  // By type.
}

pub fn Library.new(names: [Text]) -> Library { Library { names } }

// Marks the types that have been declared since the last call.
pub fn Library.learn(edit self, schema: Schema) {
  for info in schema.types[@is_marked.size..] {
    @is_marked.push(@names.any(name => matches(name, info.name)))
  }
}

pub spec fn Library.marks(self, type_id: TypeId) -> Bool { @is_marked.get(Int(type_id)) == true }

pub fn Library.has(self, type_id: TypeId) -> Bool { @is_marked[Int(type_id)] }

// The names that match none of the types.
pub fn unmatched(names: [Text], types: [TypeInfo]) -> List<Text> {
  names.filter(name => not types.any(info => matches(name, info.name)))
}

fn matches(name: Str, type_name: Str) -> Bool {
  if name.strip_suffix("*") is some(start) {
    type_name.starts_with(start)
  } else {
    type_name == name
  }
}
