// Writes and mends one block at a time, for `encode`, `mend` and `open`. The spec functions at the
// end are the terms of their claims.

part of slips

inline fn Code.encode_block(self, bytes: [u8], edit work: Workspace, edit block: [u8]) {
  proved require bytes.size <= @capacity(), block.size == @design.shape.cells
  claim are_below(block, @design.shape.levels) and @layout.holds(block, bytes)
  claim @bch.is_codeword(block)
  claim never panics

  @layout.pack(bytes, edit block)
  @bch.find_checks(block, edit work)
  @layout.add_checks(work.checks, edit block)
}

// Mends the block with this number, and adds its levels and bytes to those of the ones before it.
// Its slips are left in `work.corrections`, and `quotients` is scratch space.
//
// This and its steps are `inline`, down to `Bch.decode` and `Packing.unpack`. They have two
// callers, so the compiler would otherwise make calls, which slow short blocks by a few percent.
inline fn Code.mend_block(
  self,
  readings: [u8],
  number: Size,
  edit work: Workspace,
  edit quotients: List<u8>,
  edit cells: List<u8>,
  edit bytes: List<u8>,
) fails Unreadable {
  spec from = number * @design.shape.cells
  spec to = from + @design.shape.cells
  spec highest = @design.shape.levels - 1 + @design.promise.up

  proved require number < readings.size / @design.shape.cells
  proved require @has_mended(readings, number, cells, bytes)
  claim never panics
  claim if succeeds { @has_mended(readings, number + 1, cells, bytes) }

  claim if succeeds {
    are_the_only_changes(work.corrections, cells[from..], readings[from..to])
  }

  claim if succeeds {
    every drift: Drift {
      cells_drifting(cells, readings[..to], drift)
        == cells_drifting(old cells, readings[..from], drift)
          + cells_drifting(cells[from..], readings[from..to], drift)
    }
  }

  claim every written: List<u8> {
    if @can_restore(written, readings) { succeeds }
  }

  claim if fails Unreadable.impossible_level(cell) {
    cell < readings.size and readings[cell] > highest and are_below(readings[..cell], highest + 1)
  }

  claim if fails Unreadable.beyond_repair(failed) {
    failed == number and are_below(readings[..to], highest + 1)
  }

  spec earlier_cells = cells
  spec earlier_bytes = bytes
  size = @design.shape.cells
  start = number * size
  block = readings[start..start + size]
  prove every written: List<u8> {
    if @can_restore(written, readings) {
      written.size == readings.size
        and @design.allows(written[start..start + size], block)
        and @bch.decodes(written[start..start + size], block)
        and @layout.is_packed(written[start..start + size])
    }
  } by {
    block_can_be_restored(self, written, readings, number)
  }

  is_past_top = first_too_high(block, @design.shape.levels) is not none
  if is_past_top
      and first_too_high(block, @design.shape.levels + @design.promise.up) is some(cell) {
    fail :impossible_level(start + cell)
  }

  cells.extend(block)
  if not @repair(block, is_past_top, edit work, edit cells[start..]) { fail :beyond_repair(number) }

  prove every written: List<u8> {
    if @can_restore(written, readings) { cells[start..] == written[start..start + size] }
  }

  filled = bytes.size
  bytes.grow_by(@capacity() + packing.spare_bytes, 0)
  if not @layout.unpack(cells[start..], edit quotients, edit bytes[filled..]) {
    fail :beyond_repair(number)
  }

  bytes.truncate(filled + @capacity())

  prove every drift: Drift {
    cells_drifting(cells, readings[..to], drift)
      == cells_drifting(earlier_cells, readings[..start], drift)
        + cells_drifting(cells[start..], block, drift)
  } by {
    drifting_adds_up(cells, readings[..to], start, drift)
  }

  proof piece_is_added(earlier_cells, cells, size, number)
  proof piece_is_added(earlier_bytes, bytes, @capacity(), number)
  prove @layout.holds(cells[start..], bytes[filled..])
  prove @block(readings, number) == block
}

// Undoes the slips in `cells`, which starts as a copy of one block's readings, and lists them in
// `work.corrections`. Returns false if it can't. `is_past_top` says that some reading is above the
// top level.
inline fn Code.repair(
  self,
  readings: [u8],
  is_past_top: Bool,
  edit work: Workspace,
  edit cells: [u8],
) -> Bool {
  proved require readings.size == @design.shape.cells
  proved require cells == readings, is_past_top or are_below(readings, @design.shape.levels)
  claim never panics
  claim if result { @design.allows(cells, readings) }
  claim every written: List<u8> {
    if @design.allows(written, readings) and @bch.decodes(written, readings) {
      result and cells == written
    }
  }

  claim if result { are_the_only_changes(work.corrections, cells, readings) }

  if not @bch.find_corrections(readings, edit work) { return false }
  for done, correction in work.corrections {
    invariant @design.is_partly_restored(cells, readings) and slip_count(cells, readings) <= done
    invariant are_the_only_changes(work.corrections, cells, readings)
    invariant every written: List<u8> {
      if @design.explains(written, readings)
          and @bch.are_true(work.corrections, written, readings) {
        every i in 0..done {
          cells[work.corrections[i].cell] == written[work.corrections[i].cell]
        }
      }
    }

    prove every written: List<u8> {
      if @design.explains(written, readings)
          and @bch.are_true(work.corrections, written, readings) {
        @design.restore(readings[correction.cell], correction.remainder) == written[correction.cell]
      }
    } by {
      designs.slip_is_undone(@design, written[correction.cell], readings[correction.cell])
    }

    level = @design.restore(readings[correction.cell], correction.remainder) else return false
    cells[correction.cell] = level
  }

  if not is_past_top or first_too_high(cells, @design.shape.levels) is none { return true }
  @undo_unseen_rises(readings, edit cells, edit work.corrections)
}

// A rise by a multiple of the modulus keeps its cell's remainder, so the decoder leaves that cell
// above the top level. This brings such cells down, and lists every cell that has now been moved.
// Returns false if that breaks the promise.
fn Code.undo_unseen_rises(
  self,
  readings: [u8],
  edit cells: [u8],
  edit corrections: List<Correction>,
) -> Bool {
  proved require @design.is_partly_restored(cells, readings)
  claim never panics
  claim if result { @design.allows(cells, readings) }
  claim if result { are_the_only_changes(corrections, cells, readings) }
  claim every written: List<u8> {
    if @design.allows(written, readings) and @design.lacks_only_unseen_rises(old cells, written) {
      result and cells == written
    }
  }

  corrections.clear()
  for cell, reading in readings {
    remainder = u8(Int(cells[cell]) % @design.modulus)
    if cells[cell] >= @design.shape.levels {
      cells[cell] = @design.restore(reading, remainder) else return false
    }

    if cells[cell] != reading { corrections.push(Correction { cell, remainder }) }
  }

  corrections.size <= @design.promise.slips
}

// Taking the maximum first lets the usual case run as vector code.
simd fn first_too_high(readings: [u8], levels: Int) -> Size? {
  claim if result is some(cell) {
    cell < readings.size and readings[cell] >= levels and are_below(readings[..cell], levels)
  }

  claim (result is none) == every reading in readings { reading < levels }

  var highest = u8(0)
  for reading in readings { highest = max(highest, reading) }
  if highest < levels { none } else { readings.find_where(reading => reading >= levels) }
}

// One block's cells, which are empty if there's no such block.
pub spec fn Code.block(self, cells: [u8], number: Int) -> [u8] {
  piece(cells, @design.shape.cells, number)
}

// Whether each of the first `count` blocks has its share of the bytes packed around its checks.
pub spec fn Code.holds(self, cells: [u8], bytes: [u8], count: Int) -> Bool {
  every number in 0..count {
    @layout.holds(@block(cells, number), piece(bytes, @capacity(), number))
  }
}

// Whether each of the first `count` blocks slipped within the promise, and the BCH decoder finds
// its true remainders.
pub spec fn Code.finds_slips(self, written: [u8], readings: [u8], count: Int) -> Bool {
  written.size == count * @design.shape.cells
    and readings.size == written.size
    and every number in 0..count {
      @design.allows(@block(written, number), @block(readings, number))
        and @bch.decodes(@block(written, number), @block(readings, number))
    }
}

// Whether each of the first `count` blocks has the checks for its data.
pub spec fn Code.is_checked(self, cells: [u8], count: Int) -> Bool {
  every number in 0..count { @bch.is_codeword(@block(cells, number)) }
}

// Whether `written` holds some bytes, and its slips are within the promise and found.
pub spec fn Code.can_restore(self, written: [u8], readings: [u8]) -> Bool {
  count = readings.size / @design.shape.cells
  @finds_slips(written, readings, count) and any stored: List<u8> { @holds(written, stored, count) }
}

// Whether these are the levels and bytes of the first `count` blocks, mended as `mend` claims.
spec fn Code.has_mended(self, readings: [u8], count: Int, cells: [u8], bytes: [u8]) -> Bool {
  cells.size == count * @design.shape.cells <= readings.size
    and @design.explains(cells, readings[..cells.size])
    and bytes.size == count * @capacity()
    and @holds(cells, bytes, count)
    and (every number in 0..count {
      slip_count(@block(cells, number), @block(readings, number)) <= @design.promise.slips
    })
    and every written: List<u8> {
      if @can_restore(written, readings) { cells == written[..cells.size] }
    }
}
