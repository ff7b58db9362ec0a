// Sealed records, which know their own length and survive the loss of whole blocks.
//
// A record's bytes are cut into one share for each data block, and the spares' shares are worked
// out from those. Each share is sealed, and then written as an ordinary block.

part of slips

pub type Unsealable = no_room | too_many_blocks

Unsealable is Shown {
  fn text(self) -> Text {
    match self {
      :no_room => "a block has to hold more than its seal's {seal_size} bytes"
      :too_many_blocks => "a record can't have more than {max_blocks} blocks, with its spares"
    }
  }
}

// How many bytes a block holds beside its seal, which isn't positive if there's no room.
fn Code.share_size(self) -> Int { @capacity() - seal_size }

// Returns the levels to write for a record: its data blocks, and then its spares. `open` can
// rebuild as many lost blocks as there are spares.
pub fn Code.seal(self, bytes: [u8], spares: Int) -> List<u8> fails Unsealable {
  require spares >= 0

  spec room = @capacity() - 12
  spec needed = if room > 0 { max(bytes.size.ceil_div(room), 1) + spares } else { 0 }

  claim never panics
  claim (fails :no_room) == (room <= 0)
  claim (fails :too_many_blocks) == (needed > 255)
  claim if succeeds {
    result.size == needed * @design.shape.cells and are_below(result, @design.shape.levels)
  }

  size = @share_size()
  if size <= 0 { fail :no_room }
  data_blocks = data_blocks_for(bytes.size, size)
  if spares > max_blocks - data_blocks { fail :too_many_blocks }

  blocks = data_blocks + spares
  var shares = copy bytes
  shares.grow_to(blocks * size, 0)
  is_data = List.filled_by(blocks, position => position < data_blocks)
  fill_in(edit shares, size, is_data, data_blocks)

  label = Label.new(bytes, u8(spares))
  var cells = List<u8>()
  for position in 0..blocks {
    invariant cells.size == position * @design.shape.cells
      and are_below(cells, @design.shape.levels)

    cells.extend(@encode(sealed(label, u8(position), shares.chunk(position, size))))
  }

  cells
}

pub type Unopenable = partial_block | no_sound_block

Unopenable is Shown {
  fn text(self) -> Text {
    match self {
      :partial_block => "the cells aren't a whole number of blocks"
      :no_sound_block => "no block has a seal that's right for its contents and position"
    }
  }
}

// The bytes of one data block, and where they are in the record.
pub data Piece { offset: Size, bytes: List<u8> }

pub type Contents =
  // `cells` has the levels of all the record's blocks, as they were written.
  | whole(bytes: List<u8>, cells: List<u8>)
  // There's a piece for each data block that isn't lost. `cells` has levels to write back for all
  // the record's blocks: mended ones as they were written, missing ones at level 0, and the rest as
  // they were read, unless they have a reading above the top level.
  | partial(length: Size, pieces: List<Piece>, cells: List<u8>)

pub type BlockState = mended(slips: Size) | rebuilt | lost

pub type WarningReason =
  // The readings end before this block.
  | missing
  // The block is unsound where it lies, but would be sound at an earlier position, as a block of a
  // record that starts further on would be.
  | sound_earlier

// One of the record's blocks, counted from 0, where writing back may erase something good.
pub data Warning { block: Size, reason: WarningReason }

pub data Opened {
  contents: Contents,
  // A state for each of the record's blocks, with its spares.
  blocks: List<BlockState>,
  drifts: Drifts,
  // The blocks to look at before writing back, in order.
  warnings: List<Warning> = [],
}

// A block that was mended, and whose seal is right for its contents and position.
data SoundBlock { label: Label, share: List<u8>, cells: List<u8> }

// What the readings have where one of the record's blocks should be. All but the first are lost. An
// unsound block has the bytes that it was mended to, which are empty if it couldn't be mended.
type Finding = kept(SoundBlock) | unsound(bytes: List<u8>) | foreign | missing

// Opens the record that `readings` starts with, which is the one that its first sound block was
// sealed for. Blocks past that record's end are ignored.
//
// The answer is whole if no more blocks are lost than there are spares, and otherwise partial.
// Either adds the drifts of its mended blocks to `drifts`, and those of each rebuilt block that was
// there to be read and doesn't look overwritten.
//
// Write the answer's cells back only if it has no warnings.
pub fn Code.open(self, readings: [u8], take drifts: Drifts = Map()) -> Opened
    fails Unopenable | CountOverflow {
  spec size = @design.shape.cells
  spec record = @first_label(readings, 0)

  claim never panics
  claim (fails Unopenable.partial_block) == (readings.size % size != 0)
  claim (fails Unopenable.no_sound_block) == (readings.size % size == 0 and record is none)
  claim if has_headroom(drifts, readings.size) { never (fails CountOverflow) }

  // A block is called mended just when it's sound for the first sound block's record, and the
  // answer is whole just when the spares cover the rest.
  claim if succeeds and record is some(label) {
    result.blocks.size == label.blocks(@share_size())
      and (result.contents is :whole(_, _))
        == (result.blocks.count(state => state is not :mended(_)) <= label.spares)
      and every position, state in result.blocks {
        if @kept_at(readings, label, position) is some(block) {
          state is :mended(slips) and slips == slip_count(block.cells, @block(readings, position))
        } else {
          state
            == if result.contents is :whole(_, _) { BlockState.rebuilt } else { BlockState.lost }
        }
      }
  }

  // A whole answer has the record's length, and agrees with each block that isn't lost.
  claim if succeeds and record is some(label) and result.contents is :whole(bytes, cells) {
    bytes.size == label.length
      and cells.size == result.blocks.size * size
      and are_below(cells, @design.shape.levels)
      and every position in 0..result.blocks.size {
        if @kept_at(readings, label, position) is some(block) {
          block.is_part_of(position, bytes, cells)
        }
      }
  }

  // A partial one has the bytes of each data block that isn't lost, and no others.
  claim if succeeds and record is some(label) and result.contents is :partial(length, pieces, _) {
    data_blocks = result.blocks.size - label.spares
    length == label.length
      and (every position in 0..data_blocks {
        if @kept_at(readings, label, position) is some(block) {
          any found in pieces { block.has_piece(position, found) }
        }
      })
      and every found in pieces {
        any position in 0..data_blocks {
          @kept_at(readings, label, position) is some(block) and block.has_piece(position, found)
        }
      }
  }

  // It has a level that the cells can hold for each cell of the record.
  claim if succeeds and record is some(label) and result.contents is :partial(_, _, cells) {
    cells.size == result.blocks.size * size
      and are_below(cells, @design.shape.levels)
      and every position in 0..result.blocks.size {
        @is_written_back(readings, label, position, @block(cells, position))
      }
  }

  claim if succeeds and record is some(label) {
    every drift: Drift {
      count_for(result.drifts, drift)
        == count_for(drifts, drift) + range_list(0, result.blocks.size)
          .sum(position => @counted_at(readings, label, result.contents, position, drift))
    }
  }

  claim if succeeds {
    @are_warnings_for(readings, result.blocks.size, result.warnings)
  }

  // If there's no warning, writing back touches only cells that were read.
  claim if succeeds and result.warnings.is_empty() {
    result.contents.levels().size <= readings.size
  }

  // Nor does it cover a sound block of a record that starts further on, unless that block's seal
  // happens to be right where it lies too.
  claim if succeeds and result.warnings.is_empty() {
    every position in 0..result.blocks.size {
      every start in 1..=position {
        @sound_block(@block(readings, position), u8(position - start)) is none
          or @sound_at(readings, position) is not none
      }
    }
  }

  if readings.size % @design.shape.cells != 0 { fail Unopenable.partial_block }
  (label, findings) = @find_record(readings) else fail Unopenable.no_sound_block

  is_whole = findings.count(finding => finding is not :kept(_)) <= label.spares
  contents = if is_whole { @rebuild(label, findings) } else { @salvage(readings, label, findings) }

  var counts = drifts, blocks = List<BlockState>()
  for position, finding in findings {
    invariant every drift: Drift {
      count_for(counts, drift)
        == count_for(old drifts, drift)
          + range_list(0, position).sum(done => @counted_at(readings, label, contents, done, drift))
    }

    invariant every drift: Drift {
      count_for(counts, drift) <= count_for(old drifts, drift) + min(position * size, readings.size)
    }

    blocks.push(@count_block(readings, contents, finding, position, edit counts))
  }

  Opened { contents, blocks, drifts: counts, warnings: @warnings_for(readings, findings) }
}

fn Code.warnings_for(self, readings: [u8], findings: [Finding]) -> List<Warning> {
  proved require findings.size <= max_blocks
  proved require every position, finding in findings { @is_read_at(readings, position, finding) }

  claim never panics
  claim @are_warnings_for(readings, findings.size, result)
  claim if result.is_empty() { findings.size * @design.shape.cells <= readings.size }

  var warnings = List<Warning>()
  for block, finding in findings {
    invariant @are_warnings_for(readings, block, warnings)

    due = warning_reason(finding, u8(block))
    prove (due == :missing) == @is_due(readings, block, :missing)
    prove (due == :sound_earlier) == @is_due(readings, block, :sound_earlier)
    reason = due else continue
    warnings.push(Warning { block, reason })
  }

  warnings
}

fn warning_reason(finding: Finding, position: u8) -> WarningReason? {
  match finding {
    :missing => :missing
    :unsound(bytes) if is_sealed_before(bytes, position) => :sound_earlier
    :kept(_) | :unsound(_) | :foreign => none
  }
}

// Returns the first sound block's label, and a finding for each block of its record.
fn Code.find_record(self, readings: [u8]) -> (Label, List<Finding>)? {
  claim never panics
  claim (result is none) == (@first_label(readings, 0) is none)
  claim if result is some((label, findings)) {
    @first_label(readings, 0) == label
      and @are_possible(label, findings)
      and @are_found(readings, label, findings)
  }

  var findings = List<Finding>()
  for position in 0..min(readings.size / @design.shape.cells, max_blocks) {
    invariant @first_label(readings, 0) == @first_label(readings, position)
    invariant every at, finding in findings {
      finding is :unsound(_) and @is_read_at(readings, at, finding)
    }

    findings.push(@examine(readings.chunk(position, @design.shape.cells), u8(position)))
    prove every at, finding in findings { @is_read_at(readings, at, finding) }
    :kept(first) = findings[position] else continue
    label = first.label
    prove every at, finding in findings { @is_found_at(readings, label, at, finding) }
    for later in position + 1..label.blocks(@share_size()) {
      invariant findings.size == later and @are_found(readings, label, findings)
      invariant every finding in findings { @fits(label, finding) }

      findings.push(@find_block(readings, u8(later), label))
    }

    return (label, findings)
  }

  none
}

fn Code.find_block(self, readings: [u8], position: u8, label: Label) -> Finding {
  proved require position < max_blocks
  claim @is_found_at(readings, label, position, result) and @fits(label, result)

  if position >= readings.size / @design.shape.cells { return :missing }
  finding = @examine(readings.chunk(position, @design.shape.cells), position)
  if finding is :kept(block) and block.label != label { :foreign } else { finding }
}

fn Code.sound_block(self, block: [u8], position: u8) -> SoundBlock? {
  proved require block.size == @design.shape.cells

  :kept(found) = @examine(block, position) else return none
  found
}

// Finds a block to be unsound, or else keeps it, whichever record it was sealed for.
fn Code.examine(self, block: [u8], position: u8) -> Finding {
  proved require block.size == @design.shape.cells
  claim never panics
  claim result is :kept(_) | :unsound(_)
  claim if result is :kept(found) {
    found.share.size == @share_size()
      and found.label.has(position, found.share.size)
      and @design.allows(found.cells, block)
      and any bytes: List<u8> {
        @holds(found.cells, bytes, 1) and is_sealed(bytes, found.label, position, found.share)
      }
  }

  // A sealed block that hasn't slipped is always sound.
  claim every wanted: Unsealed {
    if @bch.is_codeword(block) and @holds_sealed(block, wanted.label, position, wanted.share) {
      result is :kept(found) and found.label == wanted.label and found.share == wanted.share
    }
  }

  prove @block(block, 0) == block
  prove every wanted: Unsealed {
    if @bch.is_codeword(block) and @holds_sealed(block, wanted.label, position, wanted.share) {
      @can_restore(block, block)
    }
  }

  var mended = @start_mending(block)
  @mend_block(block, 0, edit mended) catch _ { return :unsound([]) }
  prove every bytes: List<u8> {
    if mended.cells == block and @holds(block, bytes, 1) and bytes.size == @capacity() {
      bytes == mended.bytes
    }
  } by {
    cells_fix_bytes(self, block, bytes, mended.bytes, 1)
  }

  Unsealed { label, share } = unsealed(mended.bytes, position) else return :unsound(mended.bytes)
  :kept(SoundBlock { label, share, cells: mended.cells })
}

fn Code.rebuild(self, label: Label, findings: [Finding]) -> Contents {
  proved require @are_possible(label, findings)
  proved require findings.count(finding => finding is not :kept(_)) <= label.spares
  claim never panics
  claim result is :whole(bytes, cells)
    and bytes.size == label.length
    and cells.size == findings.size * @design.shape.cells
    and are_below(cells, @design.shape.levels)
  claim if result is :whole(bytes, cells) {
    every position, finding in findings {
      if finding is :kept(block) { block.is_part_of(position, bytes, cells) }
    }
  }

  size = @share_size()
  var shares = List<u8>()
  for position, finding in findings {
    invariant shares.size == position * size
    invariant every done in 0..position {
      if findings[done] is :kept(block) { piece(shares, size, done) == block.share }
    }

    if finding is :kept(block) { shares.extend(block.share) } else { shares.grow_by(size, 0) }
  }

  is_kept = findings.map(finding => finding is :kept(_))
  fill_in(edit shares, size, is_kept, data_blocks_for(label.length, size))

  var cells = List<u8>()
  for position, finding in findings {
    invariant cells.size == position * @design.shape.cells
      and are_below(cells, @design.shape.levels)
    invariant every done in 0..position {
      if findings[done] is :kept(block) { @block(cells, done) == block.cells }
    }

    spec earlier = cells
    if finding is :kept(block) {
      cells.extend(block.cells)
    } else {
      cells.extend(@encode(sealed(label, u8(position), shares.chunk(position, size))))
    }

    proof piece_is_added(earlier, cells, @design.shape.cells, position)
  }

  shares.truncate(label.length)
  :whole(shares, cells)
}

fn Code.salvage(self, readings: [u8], label: Label, findings: [Finding]) -> Contents {
  proved require @are_possible(label, findings), @are_found(readings, label, findings)
  claim never panics
  claim result is :partial(length, _, _) and length == label.length
  claim if result is :partial(_, _, cells) {
    cells.size == findings.size * @design.shape.cells
      and are_below(cells, @design.shape.levels)
      and every position in 0..findings.size {
        @is_written_back(readings, label, position, @block(cells, position))
      }
  }

  claim if result is :partial(_, pieces, _) {
    data_blocks = findings.size - label.spares
    (every position in 0..data_blocks {
      if findings[position] is :kept(block) {
        any found in pieces { block.has_piece(position, found) }
      }
    })
      and every found in pieces {
        any position in 0..data_blocks {
          findings[position] is :kept(block) and block.has_piece(position, found)
        }
      }
  }

  size = @share_size()
  var pieces = List<Piece>()
  for position, finding in findings[..data_blocks_for(label.length, size)] {
    invariant every done in 0..position {
      if findings[done] is :kept(block) {
        any found in pieces { block.has_piece(done, found) }
      }
    }

    if finding is :kept(block) {
      offset = position * size
      pieces.push(Piece { offset, bytes: block.share.first_items(label.length - offset) })
    }
  }

  :partial(label.length, pieces, @cells_to_write_back(readings, label, findings))
}

fn Code.cells_to_write_back(self, readings: [u8], label: Label, findings: [Finding]) -> List<u8> {
  proved require @are_possible(label, findings), @are_found(readings, label, findings)
  claim never panics
  claim result.size == findings.size * @design.shape.cells
    and are_below(result, @design.shape.levels)
  claim every position in 0..findings.size {
    @is_written_back(readings, label, position, @block(result, position))
  }

  size = @design.shape.cells
  first_kept = findings.find_where(finding => finding is :kept(_)) else findings.size
  var cells = List<u8>()
  cells.reserve(findings.size * size)
  for position, finding in findings {
    invariant cells.size == position * size and are_below(cells, @design.shape.levels)
    invariant every done in 0..position {
      @is_written_back(readings, label, done, @block(cells, done))
    }

    spec earlier = cells
    match finding {
      :kept(block) => cells.extend(block.cells)
      :missing => cells.grow_by(size, 0)
      :unsound(_) if position < first_kept => {
        cells.extend(@leading_cells(readings.chunk(position, size), u8(position), label))
      }
      :unsound(_) | :foreign => {
        cells.extend(@within_range(readings.chunk(position, size), @top_level()))
      }
    }

    prove @is_written_back(readings, label, position, cells[earlier.size..])
    proof piece_is_added(earlier, cells, size, position)
  }

  cells
}

// Returns the levels for an unsound block that has no sound one before it. Bringing it into range
// can make it sound, and then it decides which record is opened, so it mustn't be another's.
fn Code.leading_cells(self, block: [u8], position: u8, label: Label) -> List<u8> {
  proved require block.size == @design.shape.cells
  claim never panics
  claim result.size == block.size and are_below(result, @design.shape.levels)
  claim result == @leading_levels(block, position, label)

  for stand_in in [@top_level(), 0] {
    cells = @within_range(block, stand_in)
    if cells == block { return cells }
    revived = @sound_block(cells, position) else return cells
    if revived.label == label { return cells }
  }

  List.filled(block.size, 0)  // This is never sound.
}

fn Code.top_level(self) -> u8 { u8(@design.shape.levels - 1) }

// Puts `stand_in` for each reading that's above the top level, since no cell can be written so.
fn Code.within_range(self, readings: [u8], stand_in: u8) -> List<u8> {
  claim result == @in_range(readings, stand_in)

  readings.map(reading => if reading < @design.shape.levels { reading } else { stand_in })
}

// Counts one block's cells, unless its readings say nothing about drift, and returns its state.
fn Code.count_block(
  self,
  readings: [u8],
  contents: Contents,
  finding: Finding,
  position: Size,
  edit counts: Drifts,
) -> BlockState fails CountOverflow {
  size = @design.shape.cells
  if finding is :kept(block) {
    return :mended(add_drifts(edit counts, block.cells, readings.chunk(position, size)))
  }

  :whole(_, cells) = contents else return :lost
  if finding is :unsound(_) {
    written = cells.chunk(position, size)
    found = readings.chunk(position, size)
    if not looks_overwritten(written, found) { _ = add_drifts(edit counts, written, found) }
  }

  :rebuilt
}

// The quarter is a guess. Other data differs in half of its cells or more, and drift in far fewer.
fn looks_overwritten(written: [u8], readings: [u8]) -> Bool {
  require written.size == readings.size
  claim result == (4 * slip_count(written, readings) > written.size)

  var changed = 0
  for cell, level in written { changed += Int(readings[cell] != level) }

  4 * changed > written.size
}
