part of bits

proof fn field_is_added(low: u64, start: Int, number: u64, count: BitCount) {
  require 0 <= start < 8, low >> start == 0, number >> count == 0

  claim ((low | (number <<% start)) >> start) & low_bits.low_mask(count) == number by bits
}

pub proof fn word_fixes_bits(word: u64, a: [u8], b: [u8], from: Int, count: Int) {
  require word_matches(word, a, from, 0, count), word_matches(word, b, from, 0, count)

  claim same_bits(a, b, from, from + count)
}

pub proof fn number_fixes_bits(a: [u8], b: [u8], from: Int, count: Int) {
  require number_at(a, from, count) == number_at(b, from, count)
  decreases max(count, 0)

  claim same_bits(a, b, from, from + count)

  if count > 0 { number_fixes_bits(a, b, from + 1, count - 1) }
}

pub proof fn bits_fix_byte(a: [u8], b: [u8], at: Int) {
  require at >= 0, same_bits(a, b, 8 * at, 8 * at + 8)

  claim byte_or_zero(a, at) == byte_or_zero(b, at)

  low_bits.same_bits_give_same_number(a, 8 * at, b, 8 * at, 8)
}

pub proof fn zero_byte_is_cut(bytes: [u8], at: Int) {
  require 0 <= at < bytes.size, bytes[at] == 0

  claim same_bits(bytes, bytes[..at], 0, 8 * at + 8)
}
