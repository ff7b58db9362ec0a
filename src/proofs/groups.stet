part of groups

proof fn next_group(groups: Groups, from: Int, to: Int) {
  require 0 <= from < to <= from + groups.size, from % groups.size == 0

  claim groups.last_start(to) == from
  claim groups.room_in(to) == groups.room_in(from) + groups.bits_by_size[to - from]
}

// A power of two wastes no bits.
pub proof fn room_is_exact(groups: Groups, width: BitCount, digit_count: Int) {
  require groups.radix.base == 1 << width, digit_count >= 0
  decreases digit_count

  claim groups.room_in(digit_count) == digit_count * width

  if digit_count > 0 {
    from = groups.last_start(digit_count)
    room_is_exact(groups, width, from)
    group_is_exact(
      groups.radix.base,
      width,
      digit_count - from,
      groups.bits_by_size[digit_count - from],
    )
  }
}

proof fn group_is_exact(base: Base, width: BitCount, size: Int, count: BitCount) {
  require base == 1 << width, size >= 0, has_room(base, size, count)

  claim count == size * width

  shift_is_power(width)
  shift_is_power(count)
  power_of_power(2, width, size)
}

pub proof fn groups_still_hold(groups: Groups, digits: [u8], a: [u8], b: [u8], first_bit: Int) {
  require groups.hold(digits, a, first_bit),
    same_bits(a, b, first_bit, first_bit + groups.room_in(digits.size))
  decreases digits.size

  claim groups.hold(digits, b, first_bit)

  if digits.size > 0 {
    from = groups.last_start(digits.size)
    next_group(groups, from, digits.size)
    groups_still_hold(groups, digits[..from], a, b, first_bit)
  }
}

pub proof fn held_groups_fit(groups: Groups, digits: [u8], bytes: [u8], first_bit: Int) {
  require groups.hold(digits, bytes, first_bit)
  decreases digits.size

  claim groups.fit(digits)

  if digits.size > 0 {
    from = groups.last_start(digits.size)
    held_groups_fit(groups, digits[..from], bytes, first_bit)
  }
}

pub proof fn groups_fix_bits(groups: Groups, digits: [u8], a: [u8], b: [u8], first_bit: Int) {
  require groups.hold(digits, a, first_bit), groups.hold(digits, b, first_bit)
  decreases digits.size

  claim same_bits(a, b, first_bit, first_bit + groups.room_in(digits.size))

  if digits.size > 0 {
    from = groups.last_start(digits.size)
    next_group(groups, from, digits.size)
    groups_fix_bits(groups, digits[..from], a, b, first_bit)
    bits.number_fixes_bits(
      a,
      b,
      first_bit + groups.room_in(from),
      groups.bits_by_size[digits.size - from],
    )
  }
}

pub proof fn bits_fix_groups(groups: Groups, a: [u8], b: [u8], bytes: [u8], first_bit: Int) {
  require a.size == b.size, are_below(a, groups.radix.base), are_below(b, groups.radix.base)
  require groups.hold(a, bytes, first_bit), groups.hold(b, bytes, first_bit)
  decreases a.size

  claim a == b

  if a.size > 0 {
    from = groups.last_start(a.size)
    bits_fix_groups(groups, a[..from], b[..from], bytes, first_bit)
    radix.digits_are_unique(a[from..], b[from..], groups.radix.base)
  }
}
