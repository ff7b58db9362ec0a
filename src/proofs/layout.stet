part of layout

proof fn reciprocal_divides_bytes(byte: u8, modulus: Modulus, reciprocal: Int) {
  require 1 << 16 <= reciprocal * modulus < (1 << 16) + modulus

  claim (byte * reciprocal) >> 16 == byte / modulus

  mul_monotonic(1 << 16, reciprocal * modulus, byte)
}

// A block holds just one run of bytes, apart from zeros at its end.
pub proof fn block_fixes_bytes(layout: Layout, block: [u8], a: [u8], b: [u8]) {
  require layout.holds(block, a), layout.holds(block, b)

  claim every at in 0..layout.capacity { byte_or_zero(a, at) == byte_or_zero(b, at) } by {
    bits.bits_fix_byte(a, b, at)
  }

  packing.digits_fix_bits(layout.levels, block[..layout.data_cells], a, b, 0)
}

// Two blocks that hold the same bytes can differ only in their checks.
pub proof fn bytes_fix_block(layout: Layout, a: [u8], b: [u8], bytes: [u8]) {
  require layout.holds(a, bytes), layout.holds(b, bytes)

  spec split = layout.data_cells

  claim a[..split] == b[..split]
    and layout.quotients_of(a[split..]) == layout.quotients_of(b[split..])

  packing.bits_fix_digits(layout.levels, a[..split], b[..split], bytes, 0)
  packing.bits_fix_digits(
    layout.quotients,
    layout.quotients_of(a[split..]),
    layout.quotients_of(b[split..]),
    bytes,
    layout.data_bits,
  )
}
