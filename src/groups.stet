// Packs bits into digits of any base a group at a time, and back.
//
// Each group of bits is written as a number with its lowest digit first. The last group may have
// fewer digits, and so fewer bits.

part proofs/groups

import cursor/low_bits { number_at }
import ./bits { BitCount, is_pending, max_field_bits, same_bits }
import ./radix { Base, Radix, are_below, value_of }

type GroupSize = Int where 1 <= it <= max_field_bits

pub type Groups {
  pub readonly radix: Radix,
  // The number of digits in a whole group.
  pub readonly size: GroupSize,
  // How many bits a group holds, by its number of digits.
  bits_by_size: [BitCount; max_field_bits + 1],
}
  claim every size in 0..=@size { has_room(@radix.base, size, @bits_by_size[size]) }

// Whether this is the most bits that fit in so many digits, and their number fits in a field.
spec fn has_room(base: Base, size: Int, count: BitCount) -> Bool {
  count <= 8 * size
    and 1 << count <= base.power(size) < 2 << count
    and base.power(size) <= 1 << max_field_bits
}

// Chooses the group that holds the most bits for each digit, and the longest of those.
pub fn Groups.new(base: Base) -> Groups {
  claim result.radix.base == base

  var bits_by_size: [BitCount; max_field_bits + 1] = [0; max_field_bits + 1]
  var best: GroupSize = 1, values = 1
  for size in 1..max_field_bits + 1 {
    invariant values == base.power(size - 1) and best <= max(size - 1, 1)
    invariant every smaller in 0..size { has_room(base, smaller, bits_by_size[smaller]) }

    invariant size > 4 or values <= 1 << (8 * (size - 1))

    values *= base
    if values > 1 << max_field_bits { break }
    bits_by_size[size] = values.bit_width() - 1
    if bits_by_size[size] * best >= bits_by_size[best] * size { best = size }
  }

  Groups { radix: Radix.new(base), size: best, bits_by_size }
}

pub spec fn Groups.room_in(self, digit_count: Int) -> Int {
  claim 0 <= result <= 8 * max(digit_count, 0)

  if digit_count <= 0 { return 0 }
  digit_count / @size * @bits_by_size[@size] + @bits_by_size[digit_count % @size]
}

pub fn Groups.bits_in(self, digit_count: u16) -> Size {
  claim result == @room_in(digit_count)

  Int(digit_count) / @size * @bits_by_size[@size] + @bits_by_size[Int(digit_count) % @size]
}

// Where the last group starts.
spec fn Groups.last_start(self, digit_count: Int) -> Int {
  require digit_count > 0
  claim 0 <= result < digit_count <= result + @size and result % @size == 0

  (digit_count - 1) / @size * @size
}

// Whether each group's number is the one that the bytes have for it, counting from `first_bit`.
pub spec fn Groups.hold(self, digits: [u8], bytes: [u8], first_bit: Int) -> Bool {
  decreases digits.size

  if digits.size == 0 { return true }
  from = @last_start(digits.size)
  @hold(digits[..from], bytes, first_bit)
    and value_of(digits[from..], @radix.base)
      == number_at(bytes, first_bit + @room_in(from), @bits_by_size[digits.size - from])
}

// Whether each group's number fits in its bits.
pub spec fn Groups.fit(self, digits: [u8]) -> Bool {
  decreases digits.size

  if digits.size == 0 { return true }
  from = @last_start(digits.size)
  @fit(digits[..from])
    and value_of(digits[from..], @radix.base) < 1 << @bits_by_size[digits.size - from]
}

pub fn Groups.pack(self, bytes: [u8], first_bit: u32, edit digits: [u8]) {
  require digits.size <= u16.max_value()
  claim never panics
  claim are_below(digits, @radix.base) and @hold(digits, bytes, first_bit)

  var from: Size = 0, bit: Size = first_bit
  while from < digits.size {
    invariant bit <= first_bit + max_field_bits * from
    invariant bit == first_bit + @room_in(from)

    to = min(from + @size, digits.size)
    count = @bits_by_size[to - from]
    proof next_group(self, from, to)
    proof pow2_is_shift(count)
    @radix.write(bits.read_field(bytes, bit, count), edit digits[from..to])
    (from, bit) = (to, bit + count)
  }
}

// Returns false if a group has a number that `pack` never writes.
pub fn Groups.unpack(self, digits: [u8], first_bit: u32, edit bytes: [u8]) -> Bool {
  require digits.size <= u16.max_value()

  spec end = first_bit + @room_in(digits.size)

  proved require are_below(digits, @radix.base), end / 8 + 8 <= bytes.size
  claim never panics
  claim result == @fit(digits)
  claim if result { @hold(digits, bytes, first_bit) }
  claim if result {
    same_bits(bytes, old bytes, 0, first_bit) and same_bits(bytes, [], end, end / 8 * 8 + 8)
  }

  var from: Size = 0, bit: Size = first_bit
  var pending = bits.pending_at(bytes, bit), excess = u64(0)
  while from < digits.size {
    invariant bit == first_bit + @room_in(from)
    invariant (excess == 0) == @fit(digits[..from])
    invariant if excess == 0 { @hold(digits[..from], bytes, first_bit) }
    invariant if excess == 0 {
      is_pending(pending, bytes, bit) and same_bits(bytes, old bytes, 0, first_bit)
    }

    to = min(from + @size, digits.size)
    count = @bits_by_size[to - from]
    spec before = bytes
    proof next_group(self, from, to)
    number = @radix.read(digits[from..to])
    prove (number >> count == 0) == (number < 1 << count)
    excess |= number >> count
    bits.write_field(edit bytes, bit, count, number, edit pending)
    proof if excess == 0 {
      groups_still_hold(self, digits[..from], before, bytes, first_bit)
    }

    (from, bit) = (to, bit + count)
  }

  spec before = bytes
  bits.write_end(edit bytes, bit, pending)
  proof if excess == 0 { groups_still_hold(self, digits, before, bytes, first_bit) }
  excess == 0
}
