// The blocks that I should look at before writing back, and the records that can lie under them.

import slips { Code, Opened, Warning }
import /support/codes { meter_code, steady }
import /support/damage { fall }
import ./helpers { counting, intact, log_cells, missing, newer_log, piece_of, whole_log }

// Opens the first `count` cells of the memory, and writes back as README.md shows.
fn after_writing_back(code: Code, memory: [u8], count: Size) -> List<u8> {
  opened = code.open(memory[..count])
  if not opened.warnings.is_empty() { return memory }
  cells = match opened.contents {
    :whole(_, written) | :partial(_, _, written) => written
  }

  concat([cells, memory[cells.size..]])
}

test "a short read doesn't cost me the rest of a healthy record" {
  expect after_writing_back(meter_code(), log_cells(), count: 720) == log_cells()
}

test "either answer lists the blocks that are missing from the readings" {
  partial = meter_code().open(log_cells()[..720])
  expect partial.contents is :partial(_, _, _) and partial.warnings == missing([3, 4, 5])

  whole = meter_code().open(log_cells()[..960])
  expect whole.contents is :whole(_, _) and whole.warnings == missing([4, 5])
}

test "blocks that were read aren't listed, even if they're wiped" {
  expect meter_code().open(log_cells()).warnings == []

  wiped = meter_code().open(concat([log_cells()[..720], [0; 720]]))
  expect wiped.contents is :partial(_, _, _) and wiped.warnings == []
}

fn over_the_log(cells: [u8]) -> List<u8> { concat([cells, log_cells()[cells.size..]]) }

fn hello() -> List<u8> { meter_code().seal("hello", spares: 0) }

fn world(spares: Int) -> List<u8> { meter_code().seal("world", spares) }

// "hello" was written over the start of the log, with this neighbor after it, and has worn out.
fn showing_through(neighbor: [u8]) -> List<u8> {
  var memory = over_the_log(concat([hello(), neighbor]))
  fall(edit memory.chunk(0, 240), count: 12)
  memory
}

test "an older record shows through a newer one that has no sound block" {
  expect meter_code().open(showing_through(neighbor: [])).contents == whole_log()
}

test "an old record that shows through doesn't cost me a healthy neighbor" {
  memory = showing_through(neighbor: world(spares: 0))
  after = after_writing_back(meter_code(), memory, count: 1440)
  expect after[240..480] == world(spares: 0)
}

fn sound_earlier(block: Size) -> Warning { Warning { block, reason: :sound_earlier } }

test "a neighbor past the record's end isn't listed" {
  opened = meter_code().open(over_the_log(hello() + world(spares: 0)))
  expect opened.contents is :whole(bytes, _) and bytes == "hello".bytes
  expect opened.warnings == []
}

test "a neighbor inside a record that shows through is listed, even if it has slipped" {
  var memory = showing_through(neighbor: world(spares: 0))
  fall(edit memory.chunk(1, 240), count: each(0, 11))
  opened = meter_code().open(memory)
  expect opened.contents == whole_log()
  expect opened.blocks == [:rebuilt, :rebuilt, intact, intact, intact, intact]
  expect opened.drifts == steady(960) and opened.warnings == [sound_earlier(1)]
}

test "a worn neighbor's spare is listed, before the blocks that are missing" {
  var memory = showing_through(neighbor: world(spares: 1))
  fall(edit memory.chunk(1, 240), count: 12)
  opened = meter_code().open(memory)
  expect opened.contents == :partial(200, [piece_of(counting(200), 186, 200)], memory)
  expect opened.warnings == [sound_earlier(2)]
  expect meter_code().open(memory[..960]).warnings == [sound_earlier(2)] + missing([4, 5])
}

test "an older record's blocks aren't listed if they're in their own places" {
  bytes = newer_log()
  written = meter_code().seal(bytes, spares: 2)
  opened = meter_code().open(concat([written[..960], log_cells()[960..]]))
  expect opened.contents == :whole(bytes, written) and opened.warnings == []
}

test "two blocks that change places are rebuilt, and only the one that moved further on is listed" {
  log = log_cells()
  readings = concat([log[..240], log[480..720], log[240..480], log[720..]])
  expect meter_code().open(readings) == Opened {
    contents: whole_log(),
    blocks: [intact, :rebuilt, :rebuilt, intact, intact, intact],
    drifts: steady(960),
    warnings: [sound_earlier(2)],
  }
}

test "a worn block, a plain block and other data aren't noticed" {
  var worn = world(spares: 0)
  fall(edit worn, count: 12)
  var memory = log_cells()
  memory[240..480].copy_from(each(worn, meter_code().encode("world"), counting(240)))
  expect after_writing_back(meter_code(), memory, count: 1440) == log_cells()
}

test "the last of 255 blocks is listed, whichever earlier position it was sealed at" {
  var memory = meter_code().seal([], spares: 254)
  moved = copy memory.chunk(each(0, 1, 253), 240)
  memory.chunk(254, 240).copy_from(moved)
  expect meter_code().open(memory).warnings == [sound_earlier(254)]
}
