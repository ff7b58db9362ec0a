// The rules that are about `encode` and `mend` together.

import ./slips { Code, Drifts }

// Whenever `mend` gets back the levels that were written, it returns the bytes that were stored,
// and then zeros.
pub proof fn right_levels_give_right_bytes(
  code: Code,
  bytes: [u8],
  readings: [u8],
  drifts: Drifts,
) {
  claim if code.encode(bytes) returns written
      and code.mend(readings, drifts) returns mended
      and mended.cells == written {
    is_padded(mended.bytes, bytes)
  }

  count = bytes.size.ceil_div(code.capacity())
  prove if readings.size == count * code.design.shape.cells {
    readings.size / code.design.shape.cells == count
  }

  prove bytes.size <= count * code.capacity()
  if code.mend(readings, drifts) returns mended
      and code.holds(mended.cells, mended.bytes, count)
      and code.holds(mended.cells, bytes, count) {
    slips.cells_fix_bytes(code, mended.cells, mended.bytes, bytes, count)
  }
}

// Whether `padded` is `bytes` and then any number of zeros.
pub spec fn is_padded(padded: [u8], bytes: [u8]) -> Bool {
  bytes.size <= padded.size and every at, byte in padded { byte == byte_or_zero(bytes, at) }
}
