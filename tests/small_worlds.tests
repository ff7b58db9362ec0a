// Tries every reading that a small block could give, against the promise as SPEC.md words it.

import slips { Code, Design, Unreadable }
import /support/codes { design_for }

// Returns each reading that has up to `slips_left` promised slips, in the cells from `from` on.
fn readings_within(design: Design, written: [u8], from: Int, slips_left: Int) -> List<List<u8>> {
  var found: List<List<u8>> = [copy written]
  if slips_left == 0 { return found }
  for cell in from..written.size {
    for level in 0..design.shape.levels + Int(design.promise.up) {
      drift = level - Int(written[cell])
      if drift == 0 or drift < -Int(design.promise.down) or drift > design.promise.up { continue }
      var slipped = copy written
      slipped[cell] = u8(level)
      found.append(readings_within(design, slipped, cell + 1, slips_left - 1))
    }
  }

  found
}

test "a reading is mended exactly when it's within the promise of some byte's levels" {
  set_time_limit(120s)
  (levels, cells, modulus, slips, down, up) = each(
    (2, 12, 2, 1, 1, 1),
    (2, 15, 2, 1, 1, 1),
    (4, 7, 2, 1, 0, 1),
    (4, 7, 2, 2, 1, 0),
    (4, 7, 3, 0, 1, 1),
    (4, 7, 4, 1, 3, 3),
    (5, 7, 5, 1, 2, 2),
    (6, 5, 3, 1, 1, 1),
    (7, 5, 3, 1, 0, 2),
    (8, 5, 4, 1, 1, 1),
    (8, 6, 5, 1, 2, 2),
    // In these, every cell is a check.
    (4, 8, 2, 2, 1, 0),
    (8, 4, 2, 4, 0, 1),
    (13, 4, 3, 2, 1, 1),
    // In this, a rise can leave its cell's remainder as it was.
    (16, 4, 16, 1, 1, 16),
  )
  design = design_for(levels, cells, modulus, slips, down, up)
  code = Code.new(design)
  expect code.capacity() == 1

  var stored = Map<List<u8>, u8>()
  for byte in 0..256 {
    for readings in readings_within(design, code.encode([u8(byte)]), 0, slips) {
      expect stored.put(readings, u8(byte)) is none
    }
  }

  for readings, byte in stored {
    mended = code.mend(readings)
    expect mended.bytes == [byte] and mended.cells == code.encode([byte])
  }

  // A cell can read as high as a promised rise from the top level takes it. That would give 15
  // cells 14 million readings, which is more than a test can run, so those stop at the top level.
  base = if cells < 15 { levels + up } else { levels }
  for number in 0..base.pow(cells) {
    readings = List.filled_by(cells, cell => u8(number / base.pow(cell) % base))
    if not stored.has(readings) { expect code.mend(readings) fails Unreadable.beyond_repair(0) }
  }
}
