part of words

proof fn word_is_widened(
  before: [u8],
  digits: [u8],
  word: Int,
  width: Width,
  bytes: [u8],
  start: Int,
  packed: u64,
) {
  require word >= 0,
    words_hold(before, word, width, bytes, start),
    are_below(before[..8 * word], 1 << width)
  require has_le64(digits, 8 * word, widen(packed, width)), digits[..8 * word] == before[..8 * word]
  require word_matches(packed, bytes, 8 * (start + word * width), 0, 64)

  claim words_hold(digits, word + 1, width, bytes, start)
  claim are_below(digits[..8 * word + 8], 1 << width)

  lanes.narrow_undoes_widen(packed, width)
  other_digits_hold(before, digits, word, width, bytes, start)
  prove digits.load_le64(8 * word) == widen(packed, width)
  prove word_holds(digits, word, width, bytes, start)
  loaded_word_has_bytes(digits, 8 * word)
}

pub proof fn other_digits_hold(
  before: [u8],
  digits: [u8],
  count: Int,
  width: Width,
  bytes: [u8],
  start: Int,
) {
  require words_hold(before, count, width, bytes, start)
  require 0 <= 8 * count <= digits.size, digits[..8 * count] == before[..8 * count]

  claim words_hold(digits, count, width, bytes, start)
}

pub proof fn words_still_hold(
  digits: [u8],
  count: Int,
  width: Width,
  a: [u8],
  b: [u8],
  start: Int,
) {
  require words_hold(digits, count, width, a, start),
    same_bits(a, b, 8 * start, 8 * (start + count * width))

  claim words_hold(digits, count, width, b, start)
}

pub proof fn words_fix_bits(digits: [u8], count: Int, width: Width, a: [u8], b: [u8], start: Int) {
  require count >= 0,
    words_hold(digits, count, width, a, start),
    words_hold(digits, count, width, b, start)

  claim same_bits(a, b, 8 * start, 8 * (start + count * width))

  if count > 0 { words_fix_bits(digits, count - 1, width, a, b, start) }
}

pub proof fn bits_fix_words(a: [u8], b: [u8], count: Int, width: Width, bytes: [u8], start: Int) {
  require count >= 0,
    words_hold(a, count, width, bytes, start),
    words_hold(b, count, width, bytes, start)
  require are_below(a, 1 << width), are_below(b, 1 << width)

  claim a[..8 * count] == b[..8 * count]

  if count > 0 {
    bits_fix_words(a, b, count - 1, width, bytes, start)
    at = 8 * (count - 1)
    lanes.narrow_loses_nothing(a.load_le64(at), b.load_le64(at), width)
  }
}
