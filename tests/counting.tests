// The histograms that `count_drifts`, `mend` and `open` return.

import slips { CountOverflow, Drifts, Opened, Unopenable, Unreadable, count_drifts }
import /support/codes { code_for, meter_code, meter_design, meter_drifts, steady }
import /support/damage { fall }
import ./helpers { intact, log_cells, newer_log, short_code, whole_log, worn_log }

const full = u64.max_value()

test "a histogram counts each cell once, by its reading less its level" {
  expect count_drifts([3, 3, 0, 255, 7], [3, 2, 255, 0, 7])
    == Map.of_pairs([(0, 2), (-1, 1), (255, 1), (-255, 1)])
}

test "`mend` reports a count that would overflow" {
  code = short_code()
  expect code.mend(code.encode("a"), steady(full - 19)) fails CountOverflow { drift: 0 }
}

test "a rebuilt block is counted unless more than a quarter of its cells have changed" {
  var readings = log_cells()
  fall(edit readings.chunk(1, 240), count: 60)
  fall(edit readings.chunk(2, 240), count: 61)
  expect meter_code().open(readings) == Opened {
    contents: whole_log(),
    blocks: [intact, :rebuilt, :rebuilt, intact, intact, intact],
    drifts: Map.of_pairs([(0, 1140), (-1, 60)]),
  }
}

test "an old record's block isn't counted when it's too worn to be told by its seal" {
  var readings = meter_code().seal(newer_log(), spares: 2)
  readings.chunk(1, 240).copy_from(log_cells().chunk(1, 240))
  fall(edit readings.chunk(1, 240), count: 12)
  expect meter_code().open(readings).drifts == steady(1200)
}

test "another record's sound block isn't counted, even if it's within a quarter of this one's" {
  // A search found these two, since such a pair turns up once in millions.
  code = code_for(2, 104, 2, slips: 0, down: 0, up: 0)
  written = code.seal(u16(6890).le_bytes(), spares: 1)
  other = code.seal(u16(3904).le_bytes(), spares: 1)
  expect slips.count_drifts(written[104..208], other[104..208])[0] == 104 - 25

  opened = code.open(concat([written[..104], other[104..208], written[208..]]))
  expect opened.blocks == [intact, :rebuilt, intact] and opened.drifts == steady(208)
}

test "the counts that I give grow, and let my next choice cover what was rebuilt" {
  before = meter_drifts()
  after = meter_code().open(worn_log(), before).drifts
  expect after == Map.of_pairs([(0, 100_991), (-1, 363), (1, 85), (2, 1)])
  expect slips.choose(meter_design.shape, before, 1e-9).design.promise.up == 1
  expect slips.choose(meter_design.shape, after, 1e-9).design.promise.up == 2
}

test "one wild reading puts my target out of reach, until I drop it" {
  var readings = log_cells()
  readings[7] += 8
  var counts = meter_code().open(readings, meter_drifts()).drifts
  expect slips.choose(meter_design.shape, counts, 1e-9) fails :target_out_of_reach
  expect counts.swap_remove(8) == 1
  expect slips.choose(meter_design.shape, counts, 1e-9).design == meter_design
}

test "`open` reports a count that would overflow, but only for readings that open" {
  expect meter_code().open(log_cells(), steady(full - 1440)).drifts == steady(full)
  expect meter_code().open(log_cells(), steady(full - 1439)) fails CountOverflow { drift: 0 }
  expect meter_code().open(log_cells()[..240], steady(full)) fails CountOverflow { drift: 0 }
  expect meter_code().open(worn_log(), Map.of_pairs([(2, full)])) fails CountOverflow { drift: 2 }

  expect meter_code().open(log_cells()[..1439], steady(full)) fails Unopenable.partial_block
  expect meter_code().open([0; 1440], steady(full)) fails Unopenable.no_sound_block

  // A block that stays lost adds nothing, so its drifts can't overflow.
  var readings = worn_log()
  readings.chunk(3, 240).fill(0)
  expect meter_code().open(readings, Map.of_pairs([(2, full)])).drifts[2] == full
}

test "`mend` counts steady cells after its last block, and `open` after each block" {
  var readings = log_cells()
  fall(edit readings.chunk(1, 240), count: 1)
  counts: Drifts = Map.of_pairs([(0, full), (-1, full)])
  expect meter_code().mend(readings, counts) fails CountOverflow { drift: -1 }
  expect meter_code().open(readings, counts) fails CountOverflow { drift: 0 }
}

test "`mend` meets an impossible level after earlier blocks' slips, but before their steady cells" {
  var readings = log_cells()
  readings[245] = 9
  expect meter_code().mend(readings, steady(full)) fails Unreadable.impossible_level(245)

  fall(edit readings.chunk(0, 240), count: 1)
  expect meter_code().mend(readings, Map.of_pairs([(-1, full)])) fails CountOverflow { drift: -1 }
}

test "counts gain no entry for a drift that no cell had" {
  expect count_drifts([1, 2, 3], [0, 1, 2]) == Map.of_pairs([(-1, 3)])
  expect count_drifts([], []).is_empty()

  code = code_for(8, 64, 2, slips: 64, down: 0, up: 1)
  written = code.seal("paid", spares: 0)
  expect code.open(written.map(level => level + 1)) == Opened {
    contents: :whole(copy "paid".bytes, written),
    blocks: [:mended(64)],
    drifts: Map.of_pairs([(1, 64)]),
  }
}

test "a write that was cut short is counted as drift" {
  var readings = log_cells()
  readings[1420..].fill(0)
  expect meter_code().open(readings) == Opened {
    contents: whole_log(),
    blocks: [intact, intact, intact, intact, intact, :rebuilt],
    drifts: Map.of_pairs([(0, 1420), (-1, 1), (-2, 2), (-3, 4), (-5, 7), (-6, 3), (-7, 3)]),
  }
}
