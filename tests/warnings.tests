// The blocks that I should look at before writing back.

import slips { Code }
import ./records { fall, log_cells, meter, missing }

// Opens the first `count` cells of the memory, and writes back as README.md shows.
fn after_writing_back(code: Code, memory: [u8], count: Size) -> List<u8> {
  opened = code.open(memory[..count])
  if not opened.warnings.is_empty() { return memory }
  cells = match opened.contents {
    :whole(_, written) | :partial(_, _, written) => written
  }

  concat([cells, memory[cells.size..]])
}

test "a short read doesn't cost me the rest of a healthy record" {
  expect after_writing_back(meter(), log_cells(), count: 720) == log_cells()
}

test "either answer lists the blocks that are missing from the readings" {
  partial = meter().open(log_cells()[..720])
  expect partial.contents is :partial(_, _, _) and partial.warnings == missing([3, 4, 5])

  whole = meter().open(log_cells()[..960])
  expect whole.contents is :whole(_, _) and whole.warnings == missing([4, 5])
}

test "blocks that were read aren't listed, even if they're wiped" {
  expect meter().open(log_cells()).warnings == []

  wiped = meter().open(concat([log_cells()[..720], [0; 720]]))
  expect wiped.contents is :partial(_, _, _) and wiped.warnings == []
}

// Two small records side by side, over the start of the log.
fn reused_log(world_spares: Int) -> List<u8> {
  small = concat([meter().seal("hello", spares: 0), meter().seal("world", world_spares)])
  concat([small, log_cells()[small.size..]])
}

test "an old record that shows through doesn't cost me a healthy neighbor" {
  var memory = reused_log(world_spares: 0)
  fall(edit memory, block: 0, count: 12)
  after = after_writing_back(meter(), memory, count: 1440)
  expect after[240..480] == meter().seal("world", spares: 0)
}
