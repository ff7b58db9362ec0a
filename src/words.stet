// Packs and unpacks eight digits at a time, where each digit is a plain field of `width` bits.

part proofs/words

import cursor/low_bits { word_matches }
import ./bits { same_bits, store_word, word_at }
import ./lanes { Width, narrow, widen }
import ./radix { are_below }

// Whether the first `count` words of eight digits have the bits of the bytes from `start` on.
pub spec fn words_hold(digits: [u8], count: Int, width: Width, bytes: [u8], start: Int) -> Bool {
  8 * count <= digits.size
    and every word in 0..count { word_holds(digits, word, width, bytes, start) }
}

spec fn word_holds(digits: [u8], word: Int, width: Width, bytes: [u8], start: Int) -> Bool {
  0 <= 8 * word <= digits.size - 8
    and word_matches(
      narrow(digits.load_le64(8 * word), width),
      bytes,
      8 * (start + word * width),
      0,
      8 * width,
    )
}

// Fills each whole word of digits, from the bytes that begin at `start`.
pub simd fn widen_all(bytes: [u8], start: u32, width: Width, edit digits: [u8]) {
  claim are_below(digits[..digits.size / 8 * 8], 1 << width)
  claim words_hold(digits, digits.size / 8, width, bytes, start)

  var done: Size = 0
  while 8 * done + 64 <= digits.size and start + (done + 7) * width + 8 <= bytes.size {
    invariant words_hold(digits, done, width, bytes, start)
      and are_below(digits[..8 * done], 1 << width)

    var packed = [u64(0); 8], spread = [u64(0); 8]
    for k in 0..8 {
      invariant every j in 0..k {
        word_matches(packed[j], bytes, 8 * (start + (done + j) * width), 0, 64)
      }

      packed[k] = bytes.load_le64(start + (done + k) * width)
      proof low_bits.load_matches(bytes, start + (done + k) * width)
    }

    for k in 0..8 { spread[k] = widen(packed[k], width) }

    for k in 0..8 {
      invariant words_hold(digits, done + k, width, bytes, start)
        and are_below(digits[..8 * (done + k)], 1 << width)

      spec before = digits
      digits.store_le64(8 * (done + k), spread[k])
      proof word_is_widened(before, digits, done + k, width, bytes, start, packed[k])
    }

    done += 8
  }

  for word in done..digits.size / 8 {
    spec before = digits
    packed = word_at(bytes, start + word * width)
    digits.store_le64(8 * word, widen(packed, width))
    proof word_is_widened(before, digits, word, width, bytes, start, packed)
  }
}

// Writes the bits of each whole word of digits, from `start` on.
pub simd fn narrow_all(digits: [u8], width: Width, edit bytes: [u8], start: u32) {
  require start + digits.size / 8 * width + 8 <= bytes.size
  claim words_hold(digits, digits.size / 8, width, bytes, start)
  claim same_bits(bytes, old bytes, 0, 8 * start)

  var done: Size = 0
  while 8 * done + 64 <= digits.size {
    invariant words_hold(digits, done, width, bytes, start)
      and same_bits(bytes, old bytes, 0, 8 * start)

    var packed = [u64(0); 8]
    for k in 0..8 { packed[k] = narrow(digits.load_le64(8 * (done + k)), width) }

    for k in 0..8 {
      spec before = bytes
      store_word(edit bytes, start + (done + k) * width, packed[k])
      proof words_still_hold(digits, done + k, width, before, bytes, start)
    }

    done += 8
  }

  for word in done..digits.size / 8 {
    invariant words_hold(digits, word, width, bytes, start)
      and same_bits(bytes, old bytes, 0, 8 * start)

    spec before = bytes
    store_word(edit bytes, start + word * width, narrow(digits.load_le64(8 * word), width))
    proof words_still_hold(digits, word, width, before, bytes, start)
  }
}
