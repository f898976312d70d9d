// The types, fields and roots that a trace has named. All other modules refer to them by number.
import ./trace { FieldName, Place }

pub type TypeId = index of Schema.types
pub type FieldId = index of Schema.fields

pub data TypeInfo {
  name: Text,
  fields_by_name: Map<List<u8>, FieldId>,
  slot_fields: List<FieldId>,  // The field that each of an object's slots belongs to.
}

// A kind of pointer. All the elements of an array are one field, and a root is a field with no
// owner.
pub data Field {
  label: Text,
  owner: TypeId?,
  slot: Size?,  // An array or a root has no slot, since it's kept in a table.
  is_array: Bool,
  family: FieldId?,  // For a plain field, the first one of any type to have its name.
}

pub type Schema {
  pub readonly types: List<TypeInfo> = [],
  pub readonly fields: List<Field> = [],
  types_by_name: Map<List<u8>, TypeId> = Map(),
  roots_by_name: Map<List<u8>, FieldId> = Map(),
  families_by_name: Map<List<u8>, FieldId> = Map(),
}
  // A name stands for the type, the field or the root that's printed by that name.
  claim every name, type_id in @types_by_name {
    @types.get(Int(type_id)) is some(info) and info.name.bytes == name
  }
  claim every number, info in @types { describes(info, number, @fields) }
  claim every name, root in @roots_by_name {
    @fields.get(Int(root)) is some(field)
      and field.owner is none
      and field.is_labeled("root ", name)
  }

spec fn Field.is_labeled(self, prefix: [u8], name: [u8]) -> Bool {
  @label.bytes == prefix + name + (if @is_array { "[]" } else { "" }).bytes
}

// Whether a type and its fields agree on who owns them, and on which slot each one has.
spec fn describes(info: TypeInfo, number: Int, fields: [Field]) -> Bool {
  (every slot, id in info.slot_fields {
    fields.get(Int(id)) is some(field)
      and field.slot == slot
      and field.owner is some(owner)
      and Int(owner) == number
  })
    and every name, id in info.fields_by_name {
      fields.get(Int(id)) is some(field)
        and field.owner is some(owner)
        and Int(owner) == number
        and field.is_labeled(info.name.bytes + ['.'], name)
        and field.is_array == (field.slot is none)
        and if field.slot is some(slot) { info.slot_fields.get(slot) == id }
    }
}

pub spec fn Schema.slots_of(self, type_id: TypeId) -> [FieldId] {
  info = @types.get(Int(type_id)) else return []
  info.slot_fields
}

// Whether the field is one of that type's, or with no type, a root.
pub spec fn Schema.owns(self, owner: TypeId?, id: FieldId) -> Bool {
  @fields.get(Int(id)) is some(field)
    and field.owner == owner
    and if owner is some(type_id) and field.slot is some(slot) {
      @slots_of(type_id).get(slot) == id
    }
}

pub spec fn Schema.is_indexed_rightly(self, id: FieldId, place: Place) -> Bool {
  @fields.get(Int(id))?.is_array == (place.index is not none)
}

// Whether it has all of an earlier schema's types, fields and roots, by the same numbers.
pub spec fn Schema.extends(self, earlier: Schema) -> Bool {
  earlier.fields.is_prefix_of(@fields)
    and earlier.types.size <= @types.size
    and (every number, info in earlier.types { identical(@types[number], info) })
    and (every name, type_id in earlier.types_by_name { @types_by_name.get(name) == type_id })
    and every name, root in earlier.roots_by_name { @roots_by_name.get(name) == root }
}

pub spec fn Schema.type_named(self, name: [u8]) -> TypeId? { @types_by_name.get(name) }

pub spec fn Schema.root_named(self, name: [u8]) -> FieldId? { @roots_by_name.get(name) }

pub spec fn Schema.field_named(self, owner: TypeId, name: [u8]) -> FieldId? {
  (try @types.get(Int(owner))).fields_by_name.get(name)
}

pub type NameError =
  | unprintable
  | duplicate_type(Text)
  | duplicate_field(Text)
  | unknown_type(Text)
  | unknown_field(owner: Text, name: Text)
  | needs_index(Text)
  | takes_no_index(Text)

pub fn NameError.message(self) -> Text {
  match self {
    :unprintable => "a name has to be printable UTF-8"
    :duplicate_type(name) => "type {name} is already declared"
    :duplicate_field(name) => "field {name} is declared twice"
    :unknown_type(name) => "type {name} hasn't been declared"
    :unknown_field(owner, name) => "{owner} has no field {name}"
    :needs_index(label) => "{label} is an array, so it needs an index"
    :takes_no_index(label) => "{label} isn't an array, so it takes no index"
  }
}

pub fn Schema.new() -> Schema { Schema {} }

// Whether the name was free, and now stands for a type with just those fields.
pub spec fn Schema.is_after_type(self, earlier: Schema, name: [u8], fields: [FieldName]) -> Bool {
  earlier.type_named(name) is none
    and @type_named(name) is some(owner)
    and @types.get(Int(owner)) is some(info)
    and info.fields_by_name.size == fields.size
    and every field in fields {
      @field_named(owner, field.name) is some(id)
        and @fields.get(Int(id))?.is_array == field.is_array
    }
}

pub fn Schema.declare(edit self, name: [u8], fields: [FieldName]) {
  claim @extends(old self)
  claim if succeeds { @is_after_type(old self, name, fields) }

  var info = TypeInfo { name: printable(name), fields_by_name: Map(), slot_fields: [] }
  if @types_by_name.has(name) { fail NameError.duplicate_type(info.name) }
  owner = TypeId(@types.size)
  for done, field in fields {
    invariant (old @fields).is_prefix_of(@fields) and describes(info, @types.size, @fields)
    invariant every number, earlier in @types { describes(earlier, number, @fields) }
    invariant info.name.bytes == name and info.fields_by_name.size == done
    invariant every each in fields[..done] {
      info.fields_by_name.get(each.name) is some(id) and @fields[id].is_array == each.is_array
    }

    field_name = printable(field.name)
    if info.fields_by_name.has(field.name) { fail NameError.duplicate_field(field_name) }
    id = FieldId(@fields.size)
    info.fields_by_name[field.name] = id
    @fields.push(Field {
      label: label("{info.name}.{field_name}", field.is_array),
      owner,
      slot: if field.is_array { none } else { info.slot_fields.size },
      is_array: field.is_array,
      family: if field.is_array { none } else { @families_by_name.get_or_insert(field.name, id) },
    })

    if not field.is_array { info.slot_fields.push(id) }
  }

  @types_by_name[name] = owner
  @types.push(info)
}

pub fn Schema.find_type(self, name: [u8]) -> TypeId {
  claim if succeeds { @type_named(name) == result } else { @type_named(name) is none }

  @types_by_name.get(name) else fail NameError.unknown_type(printable(name))
}

pub fn Schema.find_field(self, owner: TypeId, place: Place) -> FieldId {
  claim if succeeds {
    @field_named(owner, place.name) == result and @owns(owner, result)
  }

  claim if succeeds { (@fields[result].slot is none) == (place.index is not none) }

  field = owner.fields_by_name.get(place.name)
    else fail NameError.unknown_field(owner.name, printable(place.name))
  check_index(@fields[field], place)
  field
}

// A root needs no declaration. Its first use decides whether it's an array.
pub fn Schema.find_or_add_root(edit self, place: Place) -> FieldId {
  claim @extends(old self)
  claim if succeeds { @root_named(place.name) == result and @owns(none, result) }
  claim if succeeds { @fields[result].is_array == (place.index is not none) }

  if @roots_by_name.get(place.name) is some(known) {
    check_index(@fields[known], place)
    return known
  }

  root = FieldId(@fields.size)
  is_array = place.index is not none
  name = "root {printable(place.name)}"
  @fields.push(Field {
    label: label(name, is_array),
    owner: none,
    slot: none,
    is_array,
    family: none,
  })

  @roots_by_name[place.name] = root
  root
}

fn check_index(field: Field, place: Place) {
  if field.is_array and place.index is none { fail NameError.needs_index(field.label) }
  if not field.is_array and place.index is not none { fail NameError.takes_no_index(field.label) }
}

fn label(name: Str, is_array: Bool) -> Text {
  if is_array { "{name}[]" } else { name }
}

// Names go into the report, where a control character could drive the reader's terminal.
fn printable(name: [u8]) -> Text {
  claim if succeeds { result.bytes == name }

  text = name.utf8() else fail NameError.unprintable
  for char in text.chars {
    if char.is_unsafe_to_print() { fail NameError.unprintable }
  }

  text
}
