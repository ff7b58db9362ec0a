// Reads and writes fields of up to 32 bits, starting from the lowest bit of each byte.

part proofs/bits

import cursor/low_bits { bit_at, number_at, word_matches }

pub const max_field_bits = 32

pub type BitCount = Int where 0 <= it <= max_field_bits

// Whether two runs of bytes agree in these bits. Bits past the end of either are zeros.
pub spec fn same_bits(a: [u8], b: [u8], from: Int, to: Int) -> Bool {
  every bit in from..to { bit_at(a, bit) == bit_at(b, bit) }
}

// Returns the eight bytes from `at` on, with zeros for any that are past the end.
pub inline fn word_at(bytes: [u8], at: Size) -> u64 {
  claim word_matches(result, bytes, 8 * at, 0, 64)

  word = if at + 8 <= bytes.size {
    bytes.load_le64(at)
  } else {
    bytes[min(at, bytes.size)..].load_le64_padded()
  }

  proof low_bits.same_bytes_match(word, bytes, at)
  word
}

pub inline fn read_field(bytes: [u8], bit: Size, count: BitCount) -> u64 {
  claim result == number_at(bytes, bit, count)

  word = word_at(bytes, bit / 8)
  proof low_bits.field_is_number(word, bytes, bit / 8 * 8, bit % 8, count)
  (word >> (bit % 8)) & ((u64(1) << count) - 1)
}

pub inline fn store_word(edit bytes: [u8], at: Size, word: u64) {
  require at + 8 <= bytes.size
  claim word_matches(word, bytes, 8 * at, 0, 64)
  claim same_bits(bytes, old bytes, 0, 8 * at)

  bytes.store_le64(at, word)
  proof low_bits.stored_word_matches(word, bytes, at)
}

// Whether `pending` has just the bits that come before this one in its byte.
pub spec fn is_pending(pending: u64, bytes: [u8], bit: Int) -> Bool {
  bit >= 0 and pending >> (bit % 8) == 0 and word_matches(pending, bytes, bit / 8 * 8, 0, bit % 8)
}

// A writer keeps these bits in a variable, so that it needn't load what it has just stored.
pub inline fn pending_at(bytes: [u8], bit: Size) -> u64 {
  require bit / 8 < bytes.size
  claim is_pending(result, bytes, bit)

  u64(bytes[bit / 8]) & ((u64(1) << (bit % 8)) - 1)
}

// Writes a number at `bit`, and may write zeros after it. If it doesn't fit in `count` bits, what's
// written from then on is garbage.
pub inline fn write_field(
  edit bytes: [u8],
  bit: Size,
  count: BitCount,
  number: u64,
  edit pending: u64,
) {
  require bit / 8 + 8 <= bytes.size
  claim if is_pending(old pending, old bytes, bit) and number >> count == 0 {
    same_bits(bytes, old bytes, 0, bit)
      and number_at(bytes, bit, count) == number
      and is_pending(pending, bytes, bit + count)
  }

  word = pending | (number <<% (bit % 8))
  proof if pending >> (bit % 8) == 0 and number >> count == 0 {
    field_is_added(pending, bit % 8, number, count)
  }

  store_word(edit bytes, bit / 8, word)
  proof low_bits.field_is_number(word, bytes, bit / 8 * 8, bit % 8, count)
  proof low_bits.right_shift_matches(word, bytes, bit / 8 * 8, 64, (bit % 8 + count) / 8 * 8)
  pending = word >> ((bit % 8 + count) / 8 * 8)
}

// Fills the rest of this bit's byte with zeros, and may write more of them after it.
pub inline fn write_end(edit bytes: [u8], bit: Size, pending: u64) {
  require bit / 8 + 8 <= bytes.size
  claim if is_pending(pending, old bytes, bit) {
    same_bits(bytes, old bytes, 0, bit) and same_bits(bytes, [], bit, bit / 8 * 8 + 8)
  }

  store_word(edit bytes, bit / 8, pending)
}
