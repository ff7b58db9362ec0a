// The cells that a partial answer gives me to write back.

import random
import slips { Drifts, Opened, Piece, Unopenable }
import /support/codes { code_for, meter_code, steady }
import /support/damage { after_heat, fall }
import ./helpers { counting, intact, log_cells, missing, newer_log, piece_of, whole_log }

fn with_falls(unmoved: u64, falls: u64) -> Drifts { Map.of_pairs([(0, unmoved), (-1, falls)]) }

// The pieces in these of the meter's blocks.
fn pieces_of(bytes: [u8], blocks: [Size]) -> List<Piece> {
  blocks.map(block => piece_of(bytes, 62 * block, min(62 * block + 62, bytes.size)))
}

fn log_with_three_lost() -> List<u8> {
  var cells = log_cells()
  fall(edit cells.chunk(0, 240), count: 12)
  cells.chunk(3, 240).fill(0)
  cells.chunk(5, 240).fill(0)
  cells
}

test "mended blocks are as they were written, and lost ones as they were read" {
  var readings = log_with_three_lost()
  fall(edit readings.chunk(2, 240), count: 11)
  expect meter_code().open(readings) == Opened {
    contents: :partial(200, pieces_of(counting(200), [1, 2]), log_with_three_lost()),
    blocks: [:lost, intact, :mended(11), :lost, intact, :lost],
    drifts: with_falls(709, 11),
  }
}

test "cells that were written back open the same, with all of their promise to spend again" {
  var readings = log_with_three_lost()
  fall(edit readings.chunk(2, 240), count: 11)
  contents = meter_code().open(readings).contents
  :partial(_, _, cells) = contents else panic("three blocks are lost")
  expect meter_code().open(cells) == Opened {
    contents,
    blocks: [:lost, intact, intact, :lost, intact, :lost],
    drifts: steady(720),
  }

  // These falls are in the second half of block 2, and the earlier ones in the first.
  expect readings[600..720] == cells[600..720]
  readings = copy cells
  fall(edit readings[600..720], count: 11)
  expect meter_code().open(readings) == Opened {
    contents,
    blocks: [:lost, intact, :mended(11), :lost, intact, :lost],
    drifts: with_falls(709, 11),
  }
}

test "missing blocks are at level 0" {
  var readings = copy log_cells()[..720]
  fall(edit readings.chunk(1, 240), count: 3)
  cells = concat([log_cells()[..720], [0; 720]])
  expect meter_code().open(readings) == Opened {
    contents: :partial(200, pieces_of(counting(200), [0, 1, 2]), cells),
    blocks: [intact, :mended(3), intact, :lost, :lost, :lost],
    drifts: with_falls(717, 3),
    warnings: missing([3, 4, 5]),
  }
}

test "another record's blocks keep their slips" {
  var readings = concat([meter_code().seal(newer_log(), spares: 2)[..720], log_cells()[720..]])
  fall(edit readings.chunk(4, 240), count: 2)
  expect meter_code().open(readings) == Opened {
    contents: :partial(200, pieces_of(newer_log(), [0, 1, 2]), readings),
    blocks: [intact, intact, intact, :lost, :lost, :lost],
    drifts: steady(720),
  }
}

test "blocks past the record's end aren't included" {
  var cells = meter_code().seal(counting(100), spares: 0)
  fall(edit cells.chunk(1, 240), count: 12)
  var readings = concat([cells, log_cells()[480..]])
  fall(edit readings.chunk(0, 240), count: 1)
  expect meter_code().open(readings) == Opened {
    contents: :partial(100, pieces_of(counting(100), [0]), cells),
    blocks: [:mended(1), :lost],
    drifts: with_falls(239, 1),
  }
}

test "an answer with no pieces still has cells, and its spare is mended" {
  cells = concat([[3; 1200], log_cells()[1200..]])
  var readings = copy cells
  fall(edit readings.chunk(5, 240), count: 5)
  expect meter_code().open(readings) == Opened {
    contents: :partial(200, [], cells),
    blocks: [:lost, :lost, :lost, :lost, :lost, :mended(5)],
    drifts: with_falls(235, 5),
  }
}

test "a whole answer's lost block is rebuilt, and not left as it was read" {
  var readings = log_cells()
  fall(edit readings.chunk(0, 240), count: 12)
  expect meter_code().open(readings) == Opened {
    contents: whole_log(),
    blocks: [:rebuilt, intact, intact, intact, intact, intact],
    drifts: with_falls(1428, 12),
  }
}

// Returns where a block's last cell at the top level is.
fn top_cell(cells: [u8], block: Size) -> Size {
  240 * block + (cells.chunk(block, 240).find_last(7) else panic("some cell is at the top level"))
}

test "a lost block's reading above the top level is written back as the top level" {
  // Block 0 is beyond the promise, and block 3 is the log's.
  var cells = concat([meter_code().seal(newer_log(), spares: 2)[..720], log_cells()[720..]])
  fall(edit cells.chunk(0, 240), count: 12)
  var readings = copy cells
  readings[top_cell(cells, block: each(0, 3))] = each(8, 9, 255)
  expect meter_code().open(readings).contents
    == :partial(200, pieces_of(newer_log(), [1, 2]), cells)
}

// One of this block's 12 slips is a rise past the top level, so lowering that cell leaves 11.
fn wear_out(edit readings: [u8], block: Size) {
  fall(edit readings.chunk(block, 240), count: 11)
  readings[top_cell(readings, block)] = 8
}

test "a lost block that's brought into range may be mended the next time" {
  block = each(0, 2)
  var readings = copy log_cells()[..960]
  wear_out(edit readings, block)
  :partial(_, _, cells) = meter_code().open(readings).contents else panic("three blocks are lost")
  expect meter_code().open(cells).contents == whole_log()
}

test "a top level that stood in for a wild reading is counted as drift the next time" {
  var readings = copy log_cells()[..960]
  expect readings[7] == 6
  readings[7] = 200
  first = meter_code().open(readings)
  :partial(_, _, cells) = first.contents else panic("three blocks are lost")
  expect first.blocks[0] == :lost and cells[7] == 7

  expect meter_code().open(cells[..960]) == Opened {
    contents: whole_log(),
    blocks: [:mended(1), intact, intact, intact, :rebuilt, :rebuilt],
    drifts: Map.of_pairs([(0, 959), (1, 1)]),
    warnings: missing([4, 5]),
  }
}

test "an older record's block doesn't take over when it's brought into range" {
  older = each(log_cells(), meter_code().seal("hello", spares: 0))
  var readings = meter_code().seal(newer_log(), spares: 0)
  readings[..240].copy_from(older[..240])
  wear_out(edit readings, block: 0)

  cells = readings.map(level => if level == 8 { 0 } else { level })
  contents = meter_code().open(readings).contents
  expect contents == :partial(200, pieces_of(newer_log(), [1, 2, 3]), cells)
  expect meter_code().open(cells).contents == contents
}

test "an older record's block can't take over from behind a mended one, so it gets the top level" {
  var readings = meter_code().seal(newer_log(), spares: 0)
  readings[240..480].copy_from(log_cells()[240..480])
  wear_out(edit readings, block: 1)

  cells = readings.map(level => min(level, 7))
  contents = meter_code().open(readings).contents
  expect contents == :partial(200, pieces_of(newer_log(), [0, 2, 3]), cells)
  expect meter_code().open(cells).contents == contents
}

test "an older record's block is wiped if it would take over with either stand-in" {
  code = code_for(2, 150, 2, slips: 2, down: 1, up: 1)
  share = code.capacity() - 12
  bytes = counting(2 * share)
  written = code.seal(bytes, spares: 0)
  var readings = concat([code.seal("old", spares: 0), written[150..]])
  readings[each(0..150)] = 3

  cells = concat([[0; 150], written[150..]])
  contents = code.open(readings).contents
  expect contents == :partial(bytes.size, [piece_of(bytes, share, bytes.size)], cells)
  expect code.open(cells).contents == contents
}

// src/seal.tests shows why no zeros pass for a seal, at any size of block.
test "a wiped block holds only zeros, and isn't sound" {
  code = each(meter_code(), code_for(2, 150, 2, 2, 1, 1), code_for(6, 101, 3, 3, 1, 1))
  wiped = List.filled(255 * code.design.shape.cells, u8(0))
  expect code.mend(wiped).bytes.all(byte => byte == 0)
  expect code.open(wiped) fails Unopenable.no_sound_block
}

// In a summer, 3% of cells fall and 0.8% rise.
fn after_summer(cells: [u8], edit rng: random.Rng) -> List<u8> {
  after_heat(cells, 8, [(-1, 30), (1, 8)], edit rng)
}

fn pieces_left(readings: [u8]) -> Size {
  :partial(_, pieces, _) = meter_code().open(readings).contents else panic("over 4 blocks are lost")
  pieces.size
}

test "most of a log survives a second summer, but only if it's written back after the first" {
  var rng = random.new(2027)
  worn = after_summer(meter_code().seal(counting(6200), spares: 4), edit rng)
  :partial(_, _, cells) = meter_code().open(worn).contents else panic("over 4 blocks are lost")
  expect pieces_left(after_summer(cells, edit rng)) >= 70
  expect pieces_left(after_summer(worn, edit rng)) <= 25
}
