// Packs bits into digits of any base up to 256, and back.
//
// Bits are taken from the lowest of each byte first, a group at a time, and each group is written
// as a number with its lowest digit first. The last group may have fewer digits, and so fewer bits.

import ./bits as bit_fields { word_at }
import ./lanes { Width }
import ./words { narrow_all, widen_all }

pub type Base = Int where 1 <= it <= 256

const max_group_bits = 32

// `unpack` may write zeros to this many bytes after its last whole one.
pub const spare_bytes = 8

pub type Packing {
  base: Base,
  group_size: Int,
  group_bits: Int,
  // Multiplying by this divides a group's number by the base.
  reciprocal: u64,
} where 1 <= group_size <= max_group_bits and 0 <= group_bits <= max_group_bits

// Chooses the group that holds the most bits for each digit, and the longest of those.
pub fn Packing.new(base: Base) -> Packing {
  var group_size = 1, group_bits = 0, values = 1
  for size in 1..=max_group_bits {
    values *= base
    if values > 1 << max_group_bits { break }
    bits = values.bit_width() - 1
    if bits * group_size >= group_bits * size { (group_size, group_bits) = (size, bits) }
  }

  Packing { base, group_size, group_bits, reciprocal: u64.max_value() / u64(base) +% 1 }
}

pub fn Packing.bits_in(self, digit_count: Size) -> Size {
  digit_count / @group_size * @group_bits + @base.pow(digit_count % @group_size).bit_width() - 1
}

// Returns the bits in a digit, if the digits are plain bit fields and the first one starts a byte.
fn Packing.aligned_width(self, first_bit: Size) -> Width? {
  if @base.is_power_of_two() and first_bit % 8 == 0 {
    Width.of(@base.bit_width() - 1)
  } else {
    none
  }
}

// Calls `visit` with the range of digits and the number of bits in each group.
inline fn Packing.each_group(self, from: Size, to: Size, visit: fn(Size, Size, Int)) {
  var at = from
  while at + @group_size <= to {
    visit(at, at + @group_size, @group_bits)
    at += @group_size
  }

  if at < to { visit(at, to, @bits_in(to - at)) }
}

// Fills `digits` from the bits that start at `first_bit`. Bits past the end of `bytes` are zeros.
pub fn Packing.pack(self, bytes: [u8], first_bit: Size, edit digits: [u8]) {
  var done: Size = 0, bit = first_bit
  if @aligned_width(first_bit) is some(width) {
    widen_all(bytes, u32(first_bit / 8), width, edit digits)
    done = digits.size / 8 * 8
    bit += done * width
  }

  @each_group(done, digits.size, (from, to, bits) => {
    var number = (word_at(bytes, bit / 8) >> (bit % 8)) & ((u64(1) << bits) - 1)
    for edit digit in digits[from..to] {
      quotient = number.mul_high(@reciprocal)
      digit = u8.wrap(number -% quotient *% u64(@base))
      number = quotient
    }

    bit += bits
  })
}

// Writes the digits' bits from `first_bit` on, and leaves the bits before it alone. Each digit has
// to be less than the base. Returns false if a group has a number that `pack` never writes.
pub fn Packing.unpack(self, digits: [u8], first_bit: Size, edit bytes: [u8]) -> Bool {
  require bytes.size >= (first_bit + @bits_in(digits.size)) / 8 + spare_bytes

  var done: Size = 0, at = first_bit / 8, pending_bits = first_bit % 8
  var pending = u64(bytes[at]) & ((u64(1) << pending_bits) - 1), excess = u64(0)
  if @aligned_width(first_bit) is some(width) {
    narrow_all(digits, width, edit bytes, u32(at))
    done = digits.size / 8 * 8
    at += done / 8 * width
  }

  @each_group(done, digits.size, (from, to, bits) => {
    var number = u64(0)
    for digit in reverse digits[from..to] { number = number *% u64(@base) +% u64(digit) }
    excess |= number >> bits

    pending |= number << pending_bits
    pending_bits += bits
    bytes.store_le64(at, pending)
    at += pending_bits / 8
    pending >>= pending_bits / 8 * 8
    pending_bits %= 8
  })

  bytes.store_le64(at, pending)
  excess == 0
}
