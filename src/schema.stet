// The types, fields and roots that a trace has named. All other modules refer to them by number.
import ./trace { FieldName, Place }

pub type TypeId = index of Schema.types
pub type FieldId = index of Schema.fields

pub data TypeInfo {
  name: Text,
  fields_by_name: Map<List<u8>, FieldId>,
  slot_fields: List<FieldId>,  // The field that each of an object's slots belongs to.
}

// A kind of pointer. All the elements of an array are one field, and a root is a field with no
// owner.
pub data Field {
  label: Text,
  owner: TypeId?,
  slot: Size?,  // An array or a root has no slot, since it's kept in a table.
  is_array: Bool,
}

pub type Schema {
  pub readonly types: List<TypeInfo> = [],
  pub readonly fields: List<Field> = [],
  types_by_name: Map<List<u8>, TypeId> = Map(),
  roots_by_name: Map<List<u8>, FieldId> = Map(),
}

pub type NameError =
  | unprintable
  | duplicate_type(Text)
  | duplicate_field(Text)
  | unknown_type(Text)
  | unknown_field(owner: Text, name: Text)
  | needs_index(Text)
  | takes_no_index(Text)

pub fn NameError.message(self) -> Text {
  match self {
    :unprintable => "a name has to be printable UTF-8"
    :duplicate_type(name) => "type {name} is already declared"
    :duplicate_field(name) => "field {name} is declared twice"
    :unknown_type(name) => "type {name} hasn't been declared"
    :unknown_field(owner, name) => "{owner} has no field {name}"
    :needs_index(label) => "{label} is an array, so it needs an index"
    :takes_no_index(label) => "{label} isn't an array, so it takes no index"
  }
}

pub fn Schema.new() -> Schema { Schema {} }

pub fn Schema.declare(edit self, name: [u8], fields: [FieldName]) {
  var info = TypeInfo { name: printable(name), fields_by_name: Map(), slot_fields: [] }
  if @types_by_name.has(name) { fail NameError.duplicate_type(info.name) }
  owner = TypeId(@types.size)
  for field in fields {
    field_name = printable(field.name)
    if info.fields_by_name.has(field.name) { fail NameError.duplicate_field(field_name) }
    id = FieldId(@fields.size)
    info.fields_by_name[field.name] = id
    @fields.push(Field {
      label: label("{info.name}.{field_name}", field.is_array),
      owner,
      slot: if field.is_array { none } else { info.slot_fields.size },
      is_array: field.is_array,
    })

    if not field.is_array { info.slot_fields.push(id) }
  }

  @types_by_name[name] = owner
  @types.push(info)
}

pub fn Schema.find_type(self, name: [u8]) -> TypeId {
  @types_by_name.get(name) else fail NameError.unknown_type(printable(name))
}

pub fn Schema.find_field(self, owner: TypeId, place: Place) -> FieldId {
  field = owner.fields_by_name.get(place.name)
    else fail NameError.unknown_field(owner.name, printable(place.name))
  check_index(@fields[field], place)
  field
}

// A root needs no declaration. Its first use decides whether it's an array.
pub fn Schema.find_or_add_root(edit self, place: Place) -> FieldId {
  if @roots_by_name.get(place.name) is some(known) {
    check_index(@fields[known], place)
    return known
  }

  root = FieldId(@fields.size)
  is_array = place.index is not none
  name = "root {printable(place.name)}"
  @fields.push(Field { label: label(name, is_array), owner: none, slot: none, is_array })
  @roots_by_name[place.name] = root
  root
}

fn check_index(field: Field, place: Place) {
  if field.is_array and place.index is none { fail NameError.needs_index(field.label) }
  if not field.is_array and place.index is not none { fail NameError.takes_no_index(field.label) }
}

fn label(name: Str, is_array: Bool) -> Text {
  if is_array { "{name}[]" } else { name }
}

// Names go into the report, where a control character could drive the reader's terminal.
fn printable(name: [u8]) -> Text {
  text = name.utf8() else fail NameError.unprintable
  for char in text.chars {
    if char.is_unsafe_to_print() { fail NameError.unprintable }
  }

  text
}
