// Worked cases of `seal`.

import slips { Unsealable }
import /support/codes { code_for, meter_code }
import ./helpers { counting }

test "a record takes a block for each 62 bytes, or one if it's empty, and then its spares" {
  (length, spares, cells) =
    each((200, 2, 1440), (0, 1, 480), (0, 0, 240), (62, 0, 240), (63, 0, 480), (1, 254, 61_200))
  expect meter_code().seal(counting(length), spares).size == cells
}

test "a record's blocks are ordinary blocks of its code" {
  written = meter_code().seal(counting(200), 2)
  expect meter_code().encode(meter_code().mend(written).bytes) == written
}

test "sealed bytes that are all the same use the levels evenly" {
  written = meter_code().seal(List.filled(15_810, each(u8(0xff), u8(0))), 0)
  expect written.size == 61_200
  for level in 0..8 {
    expect 11 * 612 <= written.count(cell => cell == level) <= 14 * 612
  }
}

test "the spares of bytes that are all the same use the levels evenly" {
  written = meter_code().seal(List.filled(62, each(u8(0xff), u8(0))), 254)
  for level in 0..8 {
    expect 11 * 612 <= written.count(cell => cell == level) <= 14 * 612
  }
}

test "a record of more than 255 blocks is refused" {
  (length, spares) = each((15_811, 0), (15_810, 1), (0, 255), (0, 256), (1, Int.max_value()))
  expect meter_code().seal(List.filled(length, u8(0xff)), spares) fails Unsealable.too_many_blocks
}

test "a block has to hold more than a seal, and that's checked first" {
  cramped = code_for(8, 32, 2, slips: 0, down: 0, up: 0)
  expect cramped.capacity() == 12
  expect cramped.seal([], each(0, 300)) fails Unsealable.no_room

  smallest = code_for(8, 35, 2, slips: 0, down: 0, up: 0)
  expect smallest.capacity() == 13
  expect smallest.seal("abc", 1).size == 140
}
