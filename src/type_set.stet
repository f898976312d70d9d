// A set of types, with a word for each block of 64.
import ./schema { TypeId }

// Each edge has a set, so with no limit a heap of very many types would take their square in
// memory.
const max_blocks = 64

// It has every type that was added, and may seem to have others if a trace has more than 4,096.
pub data TypeSet { blocks: List<u64> = [] }

pub fn TypeSet.may_have(self, type_id: TypeId) -> Bool {
  @blocks.get(block_of(type_id)) is some(bits) and is_in_word(bits, type_id)
}

pub fn TypeSet.add(edit self, type_id: TypeId) { @add_block(block_of(type_id), bit_of(type_id)) }

pub fn TypeSet.add_all(edit self, other: TypeSet) {
  for block, bits in other.blocks { @add_block(block, bits) }
}

pub inline fn TypeSet.add_block(edit self, block: Size, bits: u64) {
  claim every type_id: TypeId {
    if (old self).may_have(type_id) or (block_of(type_id) == block and has_bit(bits, type_id)) {
      @may_have(type_id)
    }
  }

  if block >= @blocks.size { @blocks.grow_to(block + 1, 0) }
  @blocks[block] |= bits
}

pub fn TypeSet.is_empty(self) -> Bool { @blocks.all(bits => bits == 0) }

pub fn TypeSet.least_size(self) -> Int { @blocks.sum(bits => bits.count_ones()) }

pub fn block_of(type_id: TypeId) -> Size { Int(type_id) / 64 % max_blocks }

pub fn bit_of(type_id: TypeId) -> u64 {
  claim result == power_of(type_id) and has_bit(result, type_id)

  u64(1) << (Int(type_id) % 64)
}

// Whether a word has the bit that the type has in its own block.
pub fn is_in_word(bits: u64, type_id: TypeId) -> Bool {
  claim result == has_bit(bits, type_id)

  bits & bit_of(type_id) != 0
}

spec fn power_of(type_id: TypeId) -> u64 { u64(1 << (Int(type_id) % 64)) }

pub spec fn has_bit(bits: u64, type_id: TypeId) -> Bool {
  opaque

  claim if result { bits != 0 }

  bits & power_of(type_id) != 0
}

pub proof fn union_has_both(a: u64, b: u64, type_id: TypeId) {
  about has_bit(a | b, type_id)
  claim has_bit(a | b, type_id) == (has_bit(a, type_id) or has_bit(b, type_id))
}
