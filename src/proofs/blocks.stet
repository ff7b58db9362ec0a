part of slips

proof fn cells_fix_bytes(code: Code, cells: [u8], a: [u8], b: [u8], count: Int) {
  require count >= 0, code.holds(cells, a, count), code.holds(cells, b, count)

  claim every at in 0..count * code.capacity() { byte_or_zero(a, at) == byte_or_zero(b, at) }

  if count > 0 {
    size = code.capacity()
    last = count - 1
    cells_fix_bytes(code, cells, a, b, last)
    layout.block_fixes_bytes(
      code.layout,
      code.block(cells, last),
      piece(a, size, last),
      piece(b, size, last),
    )
  }
}

proof fn block_can_be_restored(code: Code, written: [u8], readings: [u8], number: Int) {
  spec size = code.design.shape.cells
  spec start = number * size

  require code.can_restore(written, readings),
    0 <= number < readings.size / size,
    start + size <= readings.size

  claim code.design.allows(written[start..start + size], readings[start..start + size])
  claim code.bch.decodes(written[start..start + size], readings[start..start + size])
  claim code.layout.is_packed(written[start..start + size])

  prove code.block(written, number) == written[start..start + size]
  prove code.block(readings, number) == readings[start..start + size]
}
