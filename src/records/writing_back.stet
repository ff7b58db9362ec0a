// Works out the levels that a partial answer gives to write back.

part of slips

fn Code.cells_to_write_back(self, readings: [u8], label: Label, findings: [Finding]) -> List<u8> {
  proved require @are_possible(label, findings), @are_found(readings, label, findings)
  claim never panics
  claim result.size == findings.size * @design.shape.cells
    and are_below(result, @design.shape.levels)
  claim every position in 0..findings.size {
    @is_written_back(readings, label, position, @block(result, position))
  }

  size = @design.shape.cells
  first_kept = findings.find_where(finding => finding is :kept(_)) else findings.size
  var cells = List<u8>()
  cells.reserve(findings.size * size)
  for position, finding in findings {
    invariant cells.size == position * size and are_below(cells, @design.shape.levels)
    invariant every done in 0..position {
      @is_written_back(readings, label, done, @block(cells, done))
    }

    spec earlier = cells
    match finding {
      :kept(block) => cells.extend(block.cells)
      :missing => cells.grow_by(size, 0)
      :unsound(_) if position < first_kept => {
        cells.extend(@leading_cells(readings.chunk(position, size), u8(position), label))
      }
      :unsound(_) | :foreign => {
        cells.extend(@within_range(readings.chunk(position, size), @top_level()))
      }
    }

    prove @is_written_back(readings, label, position, cells[earlier.size..])
    proof piece_is_added(earlier, cells, size, position)
  }

  cells
}

// Returns the levels for an unsound block that has no sound one before it. Bringing it into range
// can make it sound, and then it decides which record is opened, so it mustn't be another's.
fn Code.leading_cells(self, block: [u8], position: u8, label: Label) -> List<u8> {
  proved require block.size == @design.shape.cells
  claim never panics
  claim result.size == block.size and are_below(result, @design.shape.levels)
  claim result == @leading_levels(block, position, label)

  // A block that's already in range is written as it was read, so it stays unsound.
  if first_too_high(block, @design.shape.levels) is none { return block }

  for stand_in in [@top_level(), 0] {
    cells = @within_range(block, stand_in)
    if not @would_take_over(cells, position, label) { return cells }
  }

  List.filled(block.size, 0)  // This is never sound.
}

// Whether a leading block with these levels would have another record opened next time.
fn Code.would_take_over(self, cells: [u8], position: u8, label: Label) -> Bool {
  proved require cells.size == @design.shape.cells

  mended = @mended_block(cells) else return false
  unsealed(mended.bytes, position) is some(found) and found.label != label
}

fn Code.top_level(self) -> u8 { u8(@design.shape.levels - 1) }

// Puts `stand_in` for each reading that's above the top level, since no cell can be written so.
fn Code.within_range(self, readings: [u8], stand_in: u8) -> List<u8> {
  claim result == @in_range(readings, stand_in)

  readings.map(reading => if reading < @design.shape.levels { reading } else { stand_in })
}

// Whether a partial answer has the right levels for the block at this position.
spec fn Code.is_written_back(
  self,
  readings: [u8],
  label: Label,
  position: Int,
  cells: [u8],
) -> Bool {
  found = @block(readings, position)
  if @kept_at(readings, label, position) is some(block) { return cells == block.cells }
  if position >= readings.size / @design.shape.cells { return are_below(cells, 1) }
  if are_below(found, @design.shape.levels) { return cells == found }

  is_leading = @is_unsound_at(readings, position)
    and every earlier in 0..position { @kept_at(readings, label, earlier) is none }
  if is_leading {
    cells == @leading_levels(found, position, label)
  } else {
    cells == @in_range(found, u8(@design.shape.levels - 1))
  }
}

spec fn Code.leading_levels(self, found: [u8], position: Int, label: Label) -> [u8] {
  if are_below(found, @design.shape.levels) { return found }
  at_top = @in_range(found, u8(@design.shape.levels - 1))
  at_zero = @in_range(found, 0)
  if not @is_foreign(at_top, position, label) { return at_top }
  if not @is_foreign(at_zero, position, label) { return at_zero }
  found.map(_ => u8(0))
}

spec fn Code.in_range(self, found: [u8], stand_in: u8) -> [u8] {
  found.map(reading => if reading >= @design.shape.levels { stand_in } else { reading })
}

// Whether a block with these levels is sound at this position, but for another record.
spec fn Code.is_foreign(self, cells: [u8], position: Int, label: Label) -> Bool {
  cells.size == @design.shape.cells
    and 0 <= position < 255
    and @sound_block(cells, u8(position)) is some(block)
    and block.label != label
}
