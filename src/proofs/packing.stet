part of packing

proof fn room_splits(packing: Packing, width: Width, digit_count: Int) {
  require packing.base == 1 << width, digit_count >= 0

  spec count = digit_count / 8

  claim packing.room_in(digit_count) == 8 * count * width + packing.room_in(digit_count - 8 * count)

  room_is_exact(packing.groups, width, digit_count)
  room_is_exact(packing.groups, width, digit_count - 8 * count)
}

// `unpack` accepts whatever `pack` wrote.
pub proof fn held_digits_fit(packing: Packing, digits: [u8], bytes: [u8], first_bit: BitOffset) {
  require packing.holds(digits, bytes, first_bit)

  claim packing.fits(digits, first_bit)

  count = digits.size / 8
  if packing.aligned_width(first_bit) is some(width) {
    held_groups_fit(packing.groups, digits[8 * count..], bytes, first_bit + 8 * count * width)
  }
}

// Digits stand for just one run of bits, so `unpack` undoes `pack`.
pub proof fn digits_fix_bits(
  packing: Packing,
  digits: [u8],
  a: [u8],
  b: [u8],
  first_bit: BitOffset,
) {
  require packing.holds(digits, a, first_bit), packing.holds(digits, b, first_bit)

  claim same_bits(a, b, first_bit, first_bit + packing.room_in(digits.size))

  count = digits.size / 8
  if packing.aligned_width(first_bit) is some(width) {
    room_splits(packing, width, digits.size)
    words.words_fix_bits(digits, count, width, a, b, first_bit / 8)
    groups_fix_bits(packing.groups, digits[8 * count..], a, b, first_bit + 8 * count * width)
  }
}

// A run of bits has just one spelling in digits, so `pack` undoes `unpack`.
pub proof fn bits_fix_digits(
  packing: Packing,
  a: [u8],
  b: [u8],
  bytes: [u8],
  first_bit: BitOffset,
) {
  require a.size == b.size, packing.holds(a, bytes, first_bit), packing.holds(b, bytes, first_bit)

  claim a == b

  count = a.size / 8
  if packing.aligned_width(first_bit) is some(width) {
    words.bits_fix_words(a, b, count, width, bytes, first_bit / 8)
    bits_fix_groups(
      packing.groups,
      a[8 * count..],
      b[8 * count..],
      bytes,
      first_bit + 8 * count * width,
    )
  } else {
    bits_fix_groups(packing.groups, a, b, bytes, first_bit)
  }
}

// The bits outside that run don't matter.
pub proof fn digits_still_hold(
  packing: Packing,
  digits: [u8],
  a: [u8],
  b: [u8],
  first_bit: BitOffset,
) {
  require packing.holds(digits, a, first_bit),
    same_bits(a, b, first_bit, first_bit + packing.room_in(digits.size))

  claim packing.holds(digits, b, first_bit)

  count = digits.size / 8
  if packing.aligned_width(first_bit) is some(width) {
    room_splits(packing, width, digits.size)
    groups_still_hold(packing.groups, digits[8 * count..], a, b, first_bit + 8 * count * width)
  }
}
