import slips { BlockState, Contents, CountOverflow, Opened, Piece, Unopenable, Warning }
import /support/codes { code_for, meter_code, meter_design, meter_drifts, steady }
import /support/damage { fall }
import ./helpers { counting, intact, log_cells, missing, newer_log, piece_of }

fn whole_log() -> Contents { :whole(counting(200), log_cells()) }

test "a record opens as it was written" {
  expect meter_code().open(log_cells())
    == Opened { contents: whole_log(), blocks: List.filled(6, intact), drifts: steady(1440) }
}

test "spares that are missing from the readings are rebuilt" {
  expect meter_code().open(log_cells()[..960]) == Opened {
    contents: whole_log(),
    blocks: [intact, intact, intact, intact, :rebuilt, :rebuilt],
    drifts: steady(960),
    warnings: missing([4, 5]),
  }
}

test "an empty record opens whole, with no bytes" {
  written = meter_code().seal([], spares: 1)
  expect meter_code().open(written)
    == Opened { contents: :whole([], written), blocks: [intact, intact], drifts: steady(480) }
}

// Blocks 0 and 5 are beyond the promise, and block 2 is just within it.
fn worn_log() -> List<u8> {
  var readings = log_cells()
  fall(edit readings.chunk(0, 240), count: 12)
  fall(edit readings.chunk(2, 240), count: 11)
  readings[1200 + (readings[1200..].find(7) else panic("some cell is at the top level"))] = 9
  readings
}

test "as many lost blocks as there are spares are rebuilt" {
  expect meter_code().open(worn_log()) == Opened {
    contents: whole_log(),
    blocks: [:rebuilt, intact, :mended(11), intact, intact, :rebuilt],
    drifts: Map.of_pairs([(0, 1416), (-1, 23), (2, 1)]),
  }
}

test "one more leaves a partial answer" {
  var readings = worn_log()
  readings.chunk(3, 240).fill(0)
  log = counting(200)

  // Block 5's cell that read 9 is back at the top level.
  cells = concat([readings[..240], log_cells()[240..720], [0; 240], log_cells()[960..]])
  expect meter_code().open(readings) == Opened {
    contents: :partial(200, [piece_of(log, 62, 124), piece_of(log, 124, 186)], cells),
    blocks: [:lost, intact, :mended(11), :lost, intact, :lost],
    drifts: Map.of_pairs([(0, 709), (-1, 11)]),
  }
}

test "a partial answer's last piece stops at the record's end, and a spare gives no piece" {
  var readings = log_cells()
  readings[..720].fill(0)
  expect meter_code().open(readings).contents
    == :partial(200, [piece_of(counting(200), 186, 200)], readings)
  readings[..960].fill(0)
  expect meter_code().open(readings).contents == :partial(200, [], readings)
}

test "a slip that the block's checks can't see breaks its seal" {
  code = code_for(8, 240, 2, slips: 11, down: 1, up: 0)
  bytes = counting(134)
  written = code.seal(bytes, spares: 1)
  var readings = copy written
  fall(edit readings.chunk(1, 240), count: 1, steps: 2)
  expect code.open(readings) == Opened {
    contents: :whole(bytes, written),
    blocks: [intact, :rebuilt, intact],
    drifts: Map.of_pairs([(0, 719), (-2, 1)]),
  }

  readings = code.seal(bytes, spares: 0)
  fall(edit readings.chunk(1, 240), count: 1, steps: 2)
  expect code.open(readings) == Opened {
    contents: :partial(134, [piece_of(bytes, 0, 67)], readings),
    blocks: [intact, :lost],
    drifts: steady(240),
  }
}

test "blocks that change places are rebuilt" {
  written = log_cells()
  readings = concat([written[..240], written[480..720], written[240..480], written[720..]])
  expect meter_code().open(readings) == Opened {
    contents: whole_log(),
    blocks: [intact, :rebuilt, :rebuilt, intact, intact, intact],
    drifts: steady(960),
    warnings: [Warning { block: 2, reason: :sound_earlier }],
  }
}

test "an old record's blocks are lost to a new one, even those that hold the same bytes" {
  var bytes = newer_log()
  bytes[199] = 0xff
  written = meter_code().seal(bytes, spares: 2)
  expect meter_code().open(concat([written[..960], log_cells()[960..]])) == Opened {
    contents: :whole(bytes, written),
    blocks: [intact, intact, intact, intact, :rebuilt, :rebuilt],
    drifts: steady(960),
  }

  pieces: List<Piece> = [
    piece_of(bytes, 0, 62),
    piece_of(bytes, 62, 124),
    piece_of(bytes, 124, 186),
  ]
  readings = concat([written[..720], log_cells()[720..]])
  expect meter_code().open(readings) == Opened {
    contents: :partial(200, pieces, readings),
    blocks: [intact, intact, intact, :lost, :lost, :lost],
    drifts: steady(720),
  }
}

test "blocks past a record's end are ignored" {
  written = meter_code().seal("hello", spares: 0)
  expect meter_code().open(concat([written, log_cells()[240..]])) == Opened {
    contents: :whole(copy "hello".bytes, written),
    blocks: [intact],
    drifts: steady(240),
  }
}

test "an older record shows through a newer one that has no sound block" {
  var readings = concat([meter_code().seal("hello", spares: 0), log_cells()[240..]])
  fall(edit readings.chunk(0, 240), count: 12)
  expect meter_code().open(readings).contents == whole_log()
}

test "readings with no sound block are refused" {
  expect meter_code().open([]) fails Unopenable.no_sound_block
  expect meter_code().open([0; 1440]) fails Unopenable.no_sound_block
  expect meter_code().open(meter_code().encode(counting(200))) fails Unopenable.no_sound_block

  // These blocks have no room for a seal.
  cramped = code_for(8, each(3, 32), 2, slips: 0, down: 0, up: 0)
  expect cramped.open(cramped.encode(counting(48))) fails Unopenable.no_sound_block
}

test "a block isn't sound 256 places after its own" {
  readings = concat([List.filled(256 * 240, u8(0)), log_cells()])
  expect meter_code().open(readings) fails Unopenable.no_sound_block
}

test "readings that aren't whole blocks are refused first, even past the record's end" {
  expect meter_code().open(log_cells()[..1439]) fails Unopenable.partial_block
  expect meter_code().open([0]) fails Unopenable.partial_block
  expect meter_code().open(concat([log_cells(), [0]])) fails Unopenable.partial_block
}

test "a rebuilt block is counted unless more than a quarter of its cells have changed" {
  var readings = log_cells()
  fall(edit readings.chunk(1, 240), count: 60)
  fall(edit readings.chunk(2, 240), count: 61)
  expect meter_code().open(readings) == Opened {
    contents: whole_log(),
    blocks: [intact, :rebuilt, :rebuilt, intact, intact, intact],
    drifts: Map.of_pairs([(0, 1140), (-1, 60)]),
  }
}

test "an old record's block isn't counted when it's too worn to be told by its seal" {
  var readings = meter_code().seal(newer_log(), spares: 2)
  readings.chunk(1, 240).copy_from(log_cells().chunk(1, 240))
  fall(edit readings.chunk(1, 240), count: 12)
  expect meter_code().open(readings).drifts == steady(1200)
}

test "the counts that I give grow, and let my next choice cover what was rebuilt" {
  before = meter_drifts()
  after = meter_code().open(worn_log(), before).drifts
  expect after == Map.of_pairs([(0, 100_991), (-1, 363), (1, 85), (2, 1)])
  expect slips.choose(meter_design.shape, before, 1e-9).design.promise.up == 1
  expect slips.choose(meter_design.shape, after, 1e-9).design.promise.up == 2
}

test "one wild reading puts my target out of reach, until I drop it" {
  var readings = log_cells()
  readings[7] += 8
  var counts = meter_code().open(readings, meter_drifts()).drifts
  expect slips.choose(meter_design.shape, counts, 1e-9) fails :target_out_of_reach
  expect counts.swap_remove(8) == 1
  expect slips.choose(meter_design.shape, counts, 1e-9).design == meter_design
}

test "a count that would overflow is reported, but only for readings that open" {
  most = u64.max_value()
  expect meter_code().open(log_cells(), steady(most - 1440)).drifts == steady(most)
  expect meter_code().open(log_cells(), steady(most - 1439)) fails CountOverflow { drift: 0 }
  expect meter_code().open(log_cells()[..240], steady(most)) fails CountOverflow { drift: 0 }
  expect meter_code().open(worn_log(), Map.of_pairs([(2, most)])) fails CountOverflow { drift: 2 }

  expect meter_code().open(log_cells()[..1439], steady(most)) fails Unopenable.partial_block
  expect meter_code().open([0; 1440], steady(most)) fails Unopenable.no_sound_block

  // A block that stays lost adds nothing, so its drifts can't overflow.
  var readings = worn_log()
  readings.chunk(3, 240).fill(0)
  expect meter_code().open(readings, Map.of_pairs([(2, most)])).drifts[2] == most
}

test "another record's sound block isn't counted, even if it's within a quarter of this one's" {
  // A search found these two, since such a pair turns up once in millions.
  code = code_for(2, 104, 2, slips: 0, down: 0, up: 0)
  written = code.seal(u16(6890).le_bytes(), spares: 1)
  other = code.seal(u16(3904).le_bytes(), spares: 1)
  expect slips.count_drifts(written[104..208], other[104..208])[0] == 104 - 25

  opened = code.open(concat([written[..104], other[104..208], written[208..]]))
  expect opened.blocks == [intact, :rebuilt, intact] and opened.drifts == steady(208)
}
