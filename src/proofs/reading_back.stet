// Why mending plain blocks gives back the bytes that were encoded.

part of slips

// Blocks that slipped within the promise give back their bytes, if the BCH decoder finds their true
// remainders.
// - That it does is only tested.
pub proof fn promised_slips_are_mended(
  code: Code,
  bytes: List<u8>,
  written: List<u8>,
  readings: [u8],
  drifts: Drifts,
) {
  spec count = bytes.size.ceil_div(code.capacity())

  require code.encode(bytes) returns _, code.encode(bytes) == written
  require code.finds_slips(written, readings, count)
  require has_headroom(drifts, readings.size)

  claim if read_back(code, readings, drifts) returns found {
    found is some(padded) and is_padded(padded, bytes)
  }

  right_levels_give_right_bytes(code, bytes, readings, drifts)
}

// Cells that haven't slipped always give back their bytes.
pub proof fn steady_cells_read_back(code: Code, bytes: List<u8>, written: List<u8>) {
  require code.encode(bytes) returns _, code.encode(bytes) == written

  claim if read_back(code, written, Map()) returns found {
    found is some(padded) and is_padded(padded, bytes)
  }

  promised_slips_are_mended(code, bytes, written, written, Map())
}

// Whenever `mend` gets back the levels that were written, it returns the bytes that were stored,
// and then zeros.
pub proof fn right_levels_give_right_bytes(
  code: Code,
  bytes: [u8],
  readings: [u8],
  drifts: Drifts,
) {
  claim if code.encode(bytes) returns written
      and code.mend(readings, drifts) returns mended
      and mended.cells == written {
    is_padded(mended.bytes, bytes)
  }

  count = bytes.size.ceil_div(code.capacity())

  if code.mend(readings, drifts) returns mended
      and code.holds(mended.cells, mended.bytes, count)
      and code.holds(mended.cells, bytes, count) {
    cells_fix_bytes(code, mended.cells, mended.bytes, bytes, count)
  }
}

// Returns none if `mend` fails.
fn read_back(code: Code, readings: [u8], drifts: Drifts) -> List<u8>? {
  mended = code.mend(readings, drifts) catch _ { return none }
  mended.bytes
}

// Whether `padded` is `bytes` and then any number of zeros.
spec fn is_padded(padded: [u8], bytes: [u8]) -> Bool {
  bytes.size <= padded.size and every at, byte in padded { byte == byte_or_zero(bytes, at) }
}
