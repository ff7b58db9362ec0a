// Packs and unpacks eight digits at a time, where each digit is a plain field of `width` bits.

import cursor/low_bits { word_matches }
import ./bits { same_bits, store_word, word_at }
import ./lanes { Width, narrow, widen }
import ./radix { are_below }

// Whether the first `count` words of eight digits have the bits of the bytes from `start` on.
pub spec fn words_hold(digits: [u8], count: Int, width: Width, bytes: [u8], start: Int) -> Bool {
  8 * count <= digits.size
    and every word in 0..count { word_holds(digits, word, width, bytes, start) }
}

spec fn word_holds(digits: [u8], word: Int, width: Width, bytes: [u8], start: Int) -> Bool {
  0 <= 8 * word <= digits.size - 8
    and word_matches(
      narrow(digits.load_le64(8 * word), width),
      bytes,
      8 * (start + word * width),
      0,
      8 * width,
    )
}

// Fills each whole word of digits, from the bytes that begin at `start`.
pub simd fn widen_all(bytes: [u8], start: u32, width: Width, edit digits: [u8]) {
  claim are_below(digits[..digits.size / 8 * 8], 1 << width)
  claim words_hold(digits, digits.size / 8, width, bytes, start)

  var done: Size = 0
  while 8 * done + 64 <= digits.size and start + (done + 7) * width + 8 <= bytes.size {
    invariant words_hold(digits, done, width, bytes, start)
      and are_below(digits[..8 * done], 1 << width)

    var packed = [u64(0); 8], spread = [u64(0); 8]
    for k in 0..8 {
      invariant every j in 0..k {
        word_matches(packed[j], bytes, 8 * (start + (done + j) * width), 0, 64)
      }

      packed[k] = bytes.load_le64(start + (done + k) * width)
      proof low_bits.load_matches(bytes, start + (done + k) * width)
    }

    for k in 0..8 {
      invariant every j in 0..k { spread[j] == widen(packed[j], width) }

      spread[k] = widen(packed[k], width)
    }

    for k in 0..8 {
      invariant words_hold(digits, done + k, width, bytes, start)
        and are_below(digits[..8 * (done + k)], 1 << width)

      spec before = digits
      digits.store_le64(8 * (done + k), spread[k])
      proof word_is_widened(before, digits, done + k, width, bytes, start, packed[k])
    }

    done += 8
  }

  for word in done..digits.size / 8 {
    invariant words_hold(digits, word, width, bytes, start)
      and are_below(digits[..8 * word], 1 << width)

    spec before = digits
    packed = word_at(bytes, start + word * width)
    digits.store_le64(8 * word, widen(packed, width))
    proof word_is_widened(before, digits, word, width, bytes, start, packed)
  }
}

// Writes the bits of each whole word of digits, from `start` on.
pub simd fn narrow_all(digits: [u8], width: Width, edit bytes: [u8], start: u32) {
  require start + digits.size / 8 * width + 8 <= bytes.size
  claim words_hold(digits, digits.size / 8, width, bytes, start)
  claim same_bits(bytes, old bytes, 0, 8 * start)

  var done: Size = 0
  while 8 * done + 64 <= digits.size {
    invariant words_hold(digits, done, width, bytes, start)
      and same_bits(bytes, old bytes, 0, 8 * start)

    var packed = [u64(0); 8]
    for k in 0..8 {
      invariant every j in 0..k { packed[j] == narrow(digits.load_le64(8 * (done + j)), width) }

      packed[k] = narrow(digits.load_le64(8 * (done + k)), width)
    }

    for k in 0..8 {
      invariant words_hold(digits, done + k, width, bytes, start)
        and same_bits(bytes, old bytes, 0, 8 * start)

      spec before = bytes
      store_word(edit bytes, start + (done + k) * width, packed[k])
      proof words_still_hold(digits, done + k, width, before, bytes, start)
      prove word_holds(digits, done + k, width, bytes, start)
    }

    done += 8
  }

  for word in done..digits.size / 8 {
    invariant words_hold(digits, word, width, bytes, start)
      and same_bits(bytes, old bytes, 0, 8 * start)

    spec before = bytes
    store_word(edit bytes, start + word * width, narrow(digits.load_le64(8 * word), width))
    proof words_still_hold(digits, word, width, before, bytes, start)
    prove word_holds(digits, word, width, bytes, start)
  }
}

proof fn word_is_widened(
  before: [u8],
  digits: [u8],
  word: Int,
  width: Width,
  bytes: [u8],
  start: Int,
  packed: u64,
) {
  require word >= 0,
    words_hold(before, word, width, bytes, start),
    are_below(before[..8 * word], 1 << width)
  require has_le64(digits, 8 * word, widen(packed, width)), digits[..8 * word] == before[..8 * word]
  require word_matches(packed, bytes, 8 * (start + word * width), 0, 64)

  claim words_hold(digits, word + 1, width, bytes, start)
  claim are_below(digits[..8 * word + 8], 1 << width)

  lanes.narrow_undoes_widen(packed, width)
  other_digits_hold(before, digits, word, width, bytes, start)
  prove digits.load_le64(8 * word) == widen(packed, width)
  prove word_holds(digits, word, width, bytes, start)
  loaded_word_has_bytes(digits, 8 * word)
  prove every i in 8 * word..8 * word + 8 {
    digits[i] == byte_of(widen(packed, width), i - 8 * word)
  }
}

pub proof fn other_digits_hold(
  before: [u8],
  digits: [u8],
  count: Int,
  width: Width,
  bytes: [u8],
  start: Int,
) {
  require words_hold(before, count, width, bytes, start)
  require 0 <= 8 * count <= digits.size, digits[..8 * count] == before[..8 * count]

  claim words_hold(digits, count, width, bytes, start)

  prove every word in 0..count { word_holds(digits, word, width, bytes, start) } by {
    prove word_holds(before, word, width, bytes, start)
    loads_same(before, 8 * word, digits, 8 * word)
  }
}

pub proof fn words_still_hold(
  digits: [u8],
  count: Int,
  width: Width,
  a: [u8],
  b: [u8],
  start: Int,
) {
  require words_hold(digits, count, width, a, start),
    same_bits(a, b, 8 * start, 8 * (start + count * width))

  claim words_hold(digits, count, width, b, start)

  prove every word in 0..count { word_holds(digits, word, width, b, start) } by {
    prove word_holds(digits, word, width, a, start)
    mul_monotonic(word + 1, count, width)
  }
}

pub proof fn words_fix_bits(digits: [u8], count: Int, width: Width, a: [u8], b: [u8], start: Int) {
  require count >= 0,
    words_hold(digits, count, width, a, start),
    words_hold(digits, count, width, b, start)

  claim same_bits(a, b, 8 * start, 8 * (start + count * width))

  if count > 0 {
    words_fix_bits(digits, count - 1, width, a, b, start)
    prove word_holds(digits, count - 1, width, a, start)
      and word_holds(digits, count - 1, width, b, start)
    bits.word_fixes_bits(
      narrow(digits.load_le64(8 * (count - 1)), width),
      a,
      b,
      8 * (start + (count - 1) * width),
      8 * width,
    )
  }
}

pub proof fn bits_fix_words(a: [u8], b: [u8], count: Int, width: Width, bytes: [u8], start: Int) {
  require count >= 0,
    words_hold(a, count, width, bytes, start),
    words_hold(b, count, width, bytes, start)
  require are_below(a, 1 << width), are_below(b, 1 << width)

  claim a[..8 * count] == b[..8 * count]

  if count > 0 {
    bits_fix_words(a, b, count - 1, width, bytes, start)
    at = 8 * (count - 1)
    prove word_holds(a, count - 1, width, bytes, start)
      and word_holds(b, count - 1, width, bytes, start)
    loaded_word_has_bytes(a, at)
    loaded_word_has_bytes(b, at)
    lanes.narrow_loses_nothing(a.load_le64(at), b.load_le64(at), width)
    loads_same(a, at, b, at)
  }
}
