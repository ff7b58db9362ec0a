// How the claims about `open` speak of the readings.

part of slips

// The block at this position, if the readings have one and it's sound.
spec fn Code.sound_at(self, readings: [u8], position: Int) -> SoundBlock? {
  if not (0 <= position < min(readings.size / @design.shape.cells, 255)) { return none }
  @sound_block(@block(readings, position), u8(position))
}

// The label of the first sound block, from this position on.
spec fn Code.first_label(self, readings: [u8], from: Int) -> Label? {
  decreases 255 - from

  if from >= 255 { return none }
  if @sound_at(readings, from) is some(block) {
    block.label
  } else {
    @first_label(readings, from + 1)
  }
}

// The block at this position, unless it's lost to the record with this label.
spec fn Code.kept_at(self, readings: [u8], label: Label, position: Int) -> SoundBlock? {
  if @sound_at(readings, position) is some(block) and block.label == label { block } else { none }
}

// Whether a block of the record is in the readings, but isn't sound for any record.
spec fn Code.is_unsound_at(self, readings: [u8], position: Int) -> Bool {
  position < readings.size / @design.shape.cells and @sound_at(readings, position) is none
}

spec fn Code.is_found_at(
  self,
  readings: [u8],
  label: Label,
  position: Int,
  finding: Finding,
) -> Bool {
  (if finding is :kept(block) {
    @kept_at(readings, label, position) == block
  } else {
    @kept_at(readings, label, position) is none
  }) and @is_read_at(readings, position, finding)
}

// What a finding says of its block, whichever record is being opened.
spec fn Code.is_read_at(self, readings: [u8], position: Int, finding: Finding) -> Bool {
  (finding is :unsound(_)) == @is_unsound_at(readings, position)
    and (finding is :missing) == (position >= readings.size / @design.shape.cells)
    and if finding is :unsound(bytes) {
      every other: u8 {
        (@sound_block(@block(readings, position), other) is none)
          == (unsealed(bytes, other) is none)
      }
    }
}

spec fn Code.are_found(self, readings: [u8], label: Label, findings: [Finding]) -> Bool {
  every position, finding in findings { @is_found_at(readings, label, position, finding) }
}

// Whether there's a finding for each block of a possible record, and the kept blocks fit the code.
spec fn Code.are_possible(self, label: Label, findings: [Finding]) -> Bool {
  @share_size() > 0
    and findings.size == label.blocks(@share_size()) <= max_blocks
    and every finding in findings { @fits(label, finding) }
}

spec fn Code.fits(self, label: Label, finding: Finding) -> Bool {
  if finding is :kept(block) {
    block.label == label
      and block.share.size == @share_size()
      and block.cells.size == @design.shape.cells
      and are_below(block.cells, @design.shape.levels)
  }
}

// How many of one block's cells are counted under this drift.
spec fn Code.counted_at(
  self,
  readings: [u8],
  label: Label,
  contents: Contents,
  position: Int,
  drift: Int,
) -> Int {
  found = @block(readings, position)
  if @kept_at(readings, label, position) is some(block) {
    return if block.cells.size == found.size {
      cells_drifting(block.cells, found, drift)
    } else {
      0
    }
  }

  :whole(_, cells) = contents else return 0
  written = @block(cells, position)
  if @is_unsound_at(readings, position)
      and written.size == found.size
      and 4 * slip_count(written, found) <= found.size {
    cells_drifting(written, found, drift)
  } else {
    0
  }
}

// Whether `bytes` are the part of this data block's share that's within the record's length.
spec fn SoundBlock.has_bytes(self, position: Int, bytes: [u8]) -> Bool {
  bytes.size == min(@share.size, @label.length - position * @share.size)
    and bytes == @share[..bytes.size]
}

spec fn SoundBlock.has_piece(self, position: Int, found: Piece) -> Bool {
  found.offset == position * @share.size and @has_bytes(position, found.bytes)
}

// Whether a whole answer agrees with this block, which holds none of the bytes if it's a spare.
spec fn SoundBlock.is_part_of(self, position: Int, bytes: [u8], cells: [u8]) -> Bool {
  piece(cells, @cells.size, position) == @cells
    and if position * @share.size < bytes.size {
      @has_bytes(position, piece(bytes, @share.size, position))
    }
}

// Whether this is a reason to look at a block before writing back.
spec fn Code.is_due(self, readings: [u8], block: Int, reason: WarningReason) -> Bool {
  match reason {
    :missing => block >= readings.size / @design.shape.cells
    :sound_earlier => 0 <= block < 255
      and @is_unsound_at(readings, block)
      and any earlier in 0..block {
        @sound_block(@block(readings, block), u8(earlier)) is not none
      }
  }
}

// Whether these are all the warnings that are due for the first `count` blocks, and no others, in
// order.
spec fn Code.are_warnings_for(self, readings: [u8], count: Int, warnings: [Warning]) -> Bool {
  (every j, warning in warnings {
    warning.block < count
      and @is_due(readings, warning.block, warning.reason)
      and every i in 0..j { warnings[i].block < warning.block }
  })
    and every block in 0..count {
      every reason: WarningReason {
        if @is_due(readings, block, reason) {
          any warning in warnings { warning.block == block and warning.reason == reason }
        }
      }
    }
}

// The levels that either answer gives to write back.
spec fn Contents.levels(self) -> [u8] {
  match self {
    :whole(_, cells) | :partial(_, _, cells) => cells
  }
}

// Whether a partial answer has the right levels for the block at this position.
spec fn Code.is_written_back(
  self,
  readings: [u8],
  label: Label,
  position: Int,
  cells: [u8],
) -> Bool {
  found = @block(readings, position)
  if @kept_at(readings, label, position) is some(block) { return cells == block.cells }
  if position >= readings.size / @design.shape.cells { return are_below(cells, 1) }
  if are_below(found, @design.shape.levels) { return cells == found }

  is_leading = @is_unsound_at(readings, position)
    and every earlier in 0..position { @kept_at(readings, label, earlier) is none }
  if is_leading {
    cells == @leading_levels(found, position, label)
  } else {
    cells == @in_range(found, u8(@design.shape.levels - 1))
  }
}

spec fn Code.leading_levels(self, found: [u8], position: Int, label: Label) -> [u8] {
  if are_below(found, @design.shape.levels) { return found }
  at_top = @in_range(found, u8(@design.shape.levels - 1))
  at_zero = @in_range(found, 0)
  if not @is_foreign(at_top, position, label) { return at_top }
  if not @is_foreign(at_zero, position, label) { return at_zero }
  found.map(_ => u8(0))
}

spec fn Code.in_range(self, found: [u8], stand_in: u8) -> [u8] {
  found.map(reading => if reading >= @design.shape.levels { stand_in } else { reading })
}

// Whether a block with these levels is sound at this position, but for another record.
spec fn Code.is_foreign(self, cells: [u8], position: Int, label: Label) -> Bool {
  cells.size == @design.shape.cells
    and 0 <= position < 255
    and @sound_block(cells, u8(position)) is some(block)
    and block.label != label
}

// Whether a block's cells hold just what sealing this share at this position gives.
spec fn Code.holds_sealed(self, cells: [u8], label: Label, position: u8, share: [u8]) -> Bool {
  are_below(cells, @design.shape.levels)
    and share.size == @share_size()
    and label.has(position, @share_size())
    and any bytes: List<u8> {
      @holds(cells, bytes, 1) and is_sealed(bytes, label, position, share)
    }
}
