// Packs bits into digits of any base up to 256, and back.
//
// Bits are taken from the lowest of each byte first, a group at a time. If the digits are plain bit
// fields, whole words of them take a faster way to the same result.

part proofs/packing

import ./bits { same_bits }
import ./groups {
  Groups, bits_fix_groups, groups_fix_bits, groups_still_hold, held_groups_fit, room_is_exact,
}
import ./lanes { Width }
import ./radix { Base, are_below }
import ./words { narrow_all, widen_all, words_hold }

// `unpack` may write zeros to this many bytes after its last whole one.
pub const spare_bytes = 8

// No block has this many bits.
pub type BitOffset = Int where 0 <= it <= 1 << 24

pub type Packing { pub readonly base: Base, groups: Groups, width: Width? }
  claim @groups.radix.base == @base
  claim if @width is some(width) { @base == 1 << width }

pub fn Packing.new(base: Base) -> Packing {
  claim result.base == base

  width = if base.is_power_of_two() { Width.of(base.trailing_zeros()) } else { none }
  Packing { base, groups: Groups.new(base), width }
}

pub spec fn Packing.room_in(self, digit_count: Int) -> Int { @groups.room_in(digit_count) }

pub fn Packing.bits_in(self, digit_count: u16) -> BitOffset {
  claim result == @room_in(digit_count)

  @groups.bits_in(digit_count)
}

// Returns the bits in a digit, if the digits are plain bit fields and the first one starts a byte.
fn Packing.aligned_width(self, first_bit: BitOffset) -> Width? {
  if first_bit % 8 == 0 { @width } else { none }
}

// Whether these are the digits for the bits that start at `first_bit`.
pub spec fn Packing.holds(self, digits: [u8], bytes: [u8], first_bit: BitOffset) -> Bool {
  if not are_below(digits, @base) { return false }
  width = @aligned_width(first_bit) else return @groups.hold(digits, bytes, first_bit)
  count = digits.size / 8
  words_hold(digits, count, width, bytes, first_bit / 8)
    and @groups.hold(digits[8 * count..], bytes, first_bit + 8 * count * width)
}

// Whether each group's number fits in its bits, as a word's always does.
pub spec fn Packing.fits(self, digits: [u8], first_bit: BitOffset) -> Bool {
  @groups.fit(
    if @aligned_width(first_bit) is none { digits } else { digits[digits.size / 8 * 8..] }
  )
}

// Fills `digits` from the bits that start at `first_bit`. Bits past the end of `bytes` are zeros.
pub fn Packing.pack(self, bytes: [u8], first_bit: BitOffset, edit digits: [u8]) {
  require digits.size <= u16.max_value()
  claim never panics
  claim @holds(digits, bytes, first_bit)

  width = @aligned_width(first_bit) else return @groups.pack(bytes, u32(first_bit), edit digits)
  count = digits.size / 8
  widen_all(bytes, u32(first_bit / 8), width, edit digits)
  @groups.pack(bytes, u32(first_bit + 8 * count * width), edit digits[8 * count..])
}

// Writes the digits' bits from `first_bit` on, and leaves the bits before it alone. Returns false
// if a group has a number that `pack` never writes.
pub inline fn Packing.unpack(self, digits: [u8], first_bit: BitOffset, edit bytes: [u8]) -> Bool {
  require digits.size <= u16.max_value()
  require bytes.size >= (first_bit + @bits_in(u16(digits.size))) / 8 + spare_bytes

  spec end = first_bit + @room_in(digits.size)

  proved require are_below(digits, @base), end / 8 + spare_bytes <= bytes.size
  claim never panics
  claim result == @fits(digits, first_bit)
  claim if result { @holds(digits, bytes, first_bit) }
  claim if result {
    same_bits(bytes, old bytes, 0, first_bit) and same_bits(bytes, [], end, end / 8 * 8 + 8)
  }

  width = @aligned_width(first_bit) else return @groups.unpack(digits, u32(first_bit), edit bytes)
  count = digits.size / 8
  proof room_splits(self, width, digits.size)
  narrow_all(digits, width, edit bytes, u32(first_bit / 8))
  if not @groups.unpack(digits[8 * count..], u32(first_bit + 8 * count * width), edit bytes) {
    return false
  }

  true
}
