// Worked cases of `open`: which record it follows, and whether the answer is whole.

import slips { Opened, Piece, Unopenable }
import /support/codes { code_for, meter_code, steady }
import /support/damage { fall }
import ./helpers { counting, intact, log_cells, missing, newer_log, piece_of, whole_log, worn_log }

test "a record opens as it was written" {
  expect meter_code().open(log_cells())
    == Opened { contents: whole_log(), blocks: List.filled(6, intact), drifts: steady(1440) }
}

test "spares that are missing from the readings are rebuilt" {
  expect meter_code().open(log_cells()[..960]) == Opened {
    contents: whole_log(),
    blocks: [intact, intact, intact, intact, :rebuilt, :rebuilt],
    drifts: steady(960),
    warnings: missing([4, 5]),
  }
}

test "an empty record opens whole, with no bytes" {
  written = meter_code().seal([], spares: 1)
  expect meter_code().open(written)
    == Opened { contents: :whole([], written), blocks: [intact, intact], drifts: steady(480) }
}

test "as many lost blocks as there are spares are rebuilt" {
  expect meter_code().open(worn_log()) == Opened {
    contents: whole_log(),
    blocks: [:rebuilt, intact, :mended(11), intact, intact, :rebuilt],
    drifts: Map.of_pairs([(0, 1416), (-1, 23), (2, 1)]),
  }
}

test "one more lost block than there are spares leaves a partial answer" {
  var readings = worn_log()
  readings.chunk(3, 240).fill(0)
  log = counting(200)

  // Block 5's cell that read 9 is back at the top level.
  cells = concat([readings[..240], log_cells()[240..720], [0; 240], log_cells()[960..]])
  expect meter_code().open(readings) == Opened {
    contents: :partial(200, [piece_of(log, 62, 124), piece_of(log, 124, 186)], cells),
    blocks: [:lost, intact, :mended(11), :lost, intact, :lost],
    drifts: Map.of_pairs([(0, 709), (-1, 11)]),
  }
}

test "a partial answer's last piece stops at the record's end, and a spare gives no piece" {
  var readings = log_cells()
  readings[..720].fill(0)
  expect meter_code().open(readings).contents
    == :partial(200, [piece_of(counting(200), 186, 200)], readings)
  readings[..960].fill(0)
  expect meter_code().open(readings).contents == :partial(200, [], readings)
}

test "a slip that the block's checks can't see breaks its seal" {
  code = code_for(8, 240, 2, slips: 11, down: 1, up: 0)
  bytes = counting(134)
  written = code.seal(bytes, spares: 1)
  var readings = copy written
  fall(edit readings.chunk(1, 240), count: 1, steps: 2)
  expect code.open(readings) == Opened {
    contents: :whole(bytes, written),
    blocks: [intact, :rebuilt, intact],
    drifts: Map.of_pairs([(0, 719), (-2, 1)]),
  }

  readings = code.seal(bytes, spares: 0)
  fall(edit readings.chunk(1, 240), count: 1, steps: 2)
  expect code.open(readings) == Opened {
    contents: :partial(134, [piece_of(bytes, 0, 67)], readings),
    blocks: [intact, :lost],
    drifts: steady(240),
  }
}

test "an old record's blocks are lost to a new one, even those that hold the same bytes" {
  var bytes = newer_log()
  bytes[199] = 0xff
  written = meter_code().seal(bytes, spares: 2)
  expect meter_code().open(concat([written[..960], log_cells()[960..]])) == Opened {
    contents: :whole(bytes, written),
    blocks: [intact, intact, intact, intact, :rebuilt, :rebuilt],
    drifts: steady(960),
  }

  pieces: List<Piece> = [
    piece_of(bytes, 0, 62),
    piece_of(bytes, 62, 124),
    piece_of(bytes, 124, 186),
  ]
  readings = concat([written[..720], log_cells()[720..]])
  expect meter_code().open(readings) == Opened {
    contents: :partial(200, pieces, readings),
    blocks: [intact, intact, intact, :lost, :lost, :lost],
    drifts: steady(720),
  }
}

test "the same bytes with other spares are another record" {
  log = counting(200)
  readings = concat([log_cells()[..480], meter_code().seal(log, spares: 3)[480..]])
  expect meter_code().open(readings) == Opened {
    contents: :partial(200, [piece_of(log, 0, 62), piece_of(log, 62, 124)], readings[..1440]),
    blocks: [intact, intact, :lost, :lost, :lost, :lost],
    drifts: steady(480),
    warnings: [],
  }
}

test "blocks past a record's end are ignored" {
  written = meter_code().seal("hello", spares: 0)
  expect meter_code().open(concat([written, log_cells()[240..]])) == Opened {
    contents: :whole(copy "hello".bytes, written),
    blocks: [intact],
    drifts: steady(240),
  }
}

test "readings with no sound block are refused" {
  expect meter_code().open([]) fails Unopenable.no_sound_block
  expect meter_code().open([0; 1440]) fails Unopenable.no_sound_block
  expect meter_code().open(meter_code().encode(counting(200))) fails Unopenable.no_sound_block

  // These blocks have no room for a seal.
  cramped = code_for(8, each(3, 32), 2, slips: 0, down: 0, up: 0)
  expect cramped.open(cramped.encode(counting(48))) fails Unopenable.no_sound_block
}

test "a block isn't sound 256 places after its own" {
  readings = concat([List.filled(256 * 240, u8(0)), log_cells()])
  expect meter_code().open(readings) fails Unopenable.no_sound_block
}

test "readings that aren't whole blocks are refused first, even past the record's end" {
  expect meter_code().open(log_cells()[..1439]) fails Unopenable.partial_block
  expect meter_code().open([0]) fails Unopenable.partial_block
  expect meter_code().open(concat([log_cells(), [0]])) fails Unopenable.partial_block
}
