// Decides which of an opened record's blocks add to the drift counts.

part of slips

// Counts one block's cells, unless its readings say nothing about drift, and returns its state.
fn Code.count_block(
  self,
  readings: [u8],
  contents: Contents,
  finding: Finding,
  position: Size,
  edit counts: Drifts,
) -> BlockState fails CountOverflow {
  size = @design.shape.cells
  if finding is :kept(block) {
    return :mended(add_drifts(edit counts, block.cells, readings.chunk(position, size)))
  }

  :whole(_, cells) = contents else return :lost
  if finding is :unsound(_) {
    written = cells.chunk(position, size)
    found = readings.chunk(position, size)
    if not looks_overwritten(written, found) { _ = add_drifts(edit counts, written, found) }
  }

  :rebuilt
}

// The quarter is a guess. Other data differs in half of its cells or more, and drift in far fewer.
fn looks_overwritten(written: [u8], readings: [u8]) -> Bool {
  require written.size == readings.size
  claim result == (4 * slip_count(written, readings) > written.size)

  var changed = 0
  for cell, level in written { changed += Int(readings[cell] != level) }

  4 * changed > written.size
}

// How many of one block's cells are counted under this drift.
spec fn Code.counted_at(
  self,
  readings: [u8],
  label: Label,
  contents: Contents,
  position: Int,
  drift: Int,
) -> Int {
  found = @block(readings, position)
  if @kept_at(readings, label, position) is some(block) {
    return if block.cells.size == found.size {
      cells_drifting(block.cells, found, drift)
    } else {
      0
    }
  }

  :whole(_, cells) = contents else return 0
  written = @block(cells, position)
  if @is_unsound_at(readings, position)
      and written.size == found.size
      and 4 * slip_count(written, found) <= found.size {
    cells_drifting(written, found, drift)
  } else {
    0
  }
}
