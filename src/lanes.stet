// Moves the low bits of eight bytes together, and apart again, within one 64-bit word.

pub type Width = Int where 1 <= it <= 8

// Takes the low `width` bits of each byte, and packs them with the first byte's bits lowest.
pub inline fn narrow(bytes: u64, width: Width) -> u64 {
  ones = bytes & (low_bits(width) *% 0x0101_0101_0101_0101)
  twos = (ones & 0x00ff_00ff_00ff_00ff) | ((ones & 0xff00_ff00_ff00_ff00) >> (8 - width))
  fours = (twos & 0x0000_ffff_0000_ffff) | ((twos & 0xffff_0000_ffff_0000) >> (16 - 2 * width))
  (fours & 0xffff_ffff) | ((fours & 0xffff_ffff_0000_0000) >> (32 - 4 * width))
}

// Undoes `narrow`, and ignores the bits above the lowest 8 * width.
pub inline fn widen(bits: u64, width: Width) -> u64 {
  fours = split(bits, low_bits(4 * width), 4 * width, 32)
  twos = split(fours, low_bits(2 * width) *% 0x0000_0001_0000_0001, 2 * width, 16)
  split(twos, low_bits(width) *% 0x0001_0001_0001_0001, width, 8)
}

inline fn split(word: u64, mask: u64, from: Int, to: Int) -> u64 {
  require 0 <= from <= 32, 0 <= to <= 32

  (word & mask) | (((word >> from) & mask) <<% to)
}

pub inline fn low_bits(count: Int) -> u64 {
  require 1 <= count <= 64

  u64.max_value() >> (64 - count)
}

pub proof fn narrow_undoes_widen(bits: u64, width: Width) {
  claim every i in 0..8 * width {
    has_bit(narrow(widen(bits, width), width), i) == has_bit(bits, i)
  }

  claim every k in 0..8 { byte_of(widen(bits, width), k) < 1 << width } by bits
}

pub proof fn narrow_loses_nothing(a: u64, b: u64, width: Width) {
  require every k in 0..8 { byte_of(a, k) < 1 << width and byte_of(b, k) < 1 << width }
  require every i in 0..64 {
    i >= 8 * width or has_bit(narrow(a, width), i) == has_bit(narrow(b, width), i)
  }

  claim a == b by bits
}
