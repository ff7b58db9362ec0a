// Worked cases of `Code.new`, `encode` and `mend`.

import slips { Mended, Unreadable }
import /support/codes { code_for, meter_code }
import ./helpers { short_code }

test "slips are mended and counted, and the last block is filled with zeros" {
  code = short_code()
  written = code.encode("paid 2.50")
  expect code.capacity() == 5 and written.size == 40

  var readings = copy written
  readings[0] += 1
  readings[1] -= 1
  readings[39] += 1
  mended = code.mend(readings, Map.of_pairs([(0, 100), (1, 5), (-2, 1)]))
  expect mended.bytes == concat(["paid 2.50", [0]])
  expect mended.cells == written
  expect mended.drifts == Map.of_pairs([(0, 137), (1, 7), (-1, 1), (-2, 1)])
}

test "no bytes take no cells" {
  expect short_code().encode([]) == []
  expect short_code().mend([]) == Mended { bytes: [], cells: [], drifts: Map() }
}

test "a failure to mend says where the problem is" {
  code = short_code()
  var readings = code.encode([0; 10])
  expect code.mend(readings[..39]) fails Unreadable.partial_block
  readings[23] = 9
  expect code.mend(readings) fails Unreadable.impossible_level(23)

  // A cell could rise to 8, but this one's remainder says that it wasn't written as 7.
  readings[23] = 8
  expect code.mend(readings) fails Unreadable.beyond_repair(1)

  // The cell's remainder should be 0, and the promise doesn't reach a level that has it.
  readings[23] = 2
  expect code_for(8, 20, 3, slips: 2, down: 0, up: 1).mend(readings) fails Unreadable.beyond_repair(
    1
  )
}

test "a design that can't work is refused" {
  expect code_for(8, 20, 6, 1, 1, 1) fails :unavailable_modulus
  expect code_for(8, 20, 11, 1, 1, 1) fails :unavailable_modulus
  expect code_for(8, 20, 2, 1, 1, 1) fails :modulus_too_small
  expect code_for(8, 15_625, 5, 1, 1, 1) fails :block_too_long
  expect code_for(5, 20, 3, 65_535, 1, 1) fails :no_room
  expect code_for(8, 2, 2, 0, 0, 0) fails :no_room
}

test "a block whose cells are all checks holds data in the rest of each cell" {
  // Two slips take eight checks, and each leaves three of its cell's four bits.
  code = code_for(16, 8, 2, slips: 2, down: 1, up: 0)
  expect code.capacity() == 3

  written = code.encode([0b11_010_101, 0, 0b111_000_00])
  expect written == [10, 4, 6, 0, 0, 0, 0, 14]
  expect code.mend([9, 4, 6, 0, 0, 0, 0, 13]).cells == written
  expect code.mend([9, 3, 6, 0, 0, 0, 0, 13]) fails Unreadable.beyond_repair(0)

  // No promise can take more checks than there are cells.
  expect code_for(8, 20, 3, 65_535, 1, 1).capacity() == 2
}

test "a promised rise from the top level is mended, and uses one of the block's slips" {
  code = meter_code()
  bytes = List.filled(74, u8(0xff))
  written = code.encode(bytes)

  // Bytes of 0xff put every data cell at the top level.
  expect written[..177].all(level => level == 7)

  var readings = copy written
  readings[0] = 8
  expect code.mend(readings)
    == Mended { bytes, cells: written, drifts: Map.of_pairs([(0, 239), (1, 1)]) }

  readings[..11].fill(8)
  expect code.mend(readings)
    == Mended { bytes, cells: written, drifts: Map.of_pairs([(0, 229), (1, 11)]) }

  readings[11] = 8
  expect code.mend(readings) fails Unreadable.beyond_repair(0)
}

test "a rise that leaves its cell's remainder as it was is mended, and uses a slip too" {
  code = code_for(8, 63, 8, slips: 2, down: 0, up: 8)
  bytes = List.filled(21, u8(0))
  written = List.filled(63, u8(0))
  expect code.encode(bytes) == written

  var readings = copy written
  readings[0] = 8
  expect code.mend(readings)
    == Mended { bytes, cells: written, drifts: Map.of_pairs([(0, 62), (8, 1)]) }

  readings[..3].fill(8)
  expect code.mend(readings) fails Unreadable.beyond_repair(0)

  // The checks see only two of these three slips.
  readings[1..3].fill(1)
  expect code.mend(readings) fails Unreadable.beyond_repair(0)
}

test "a reading is impossible only if it's above the top level by more than the promised rise" {
  var readings = meter_code().encode([0xff; 148])
  readings[243] = 8
  readings[245] = 9
  expect meter_code().mend(readings) fails Unreadable.impossible_level(245)

  // An earlier block's failure comes first.
  readings[..12].fill(8)
  expect meter_code().mend(readings) fails Unreadable.beyond_repair(0)
}

test "any reading above the top level is impossible if no rise was promised" {
  code = code_for(8, 240, 2, slips: 11, down: 1, up: 0)
  var readings = code.encode([0xff; 79])
  readings[0] = 8
  expect code.mend(readings) fails Unreadable.impossible_level(0)
}
