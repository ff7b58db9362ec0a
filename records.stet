// Sealed records, which know their own length and survive the loss of whole blocks.
//
// A record's bytes are cut into one share for each data block, and the spares' shares are worked
// out from those. Each share is sealed, and then written as an ordinary block.
//
// This file has the interface. The steps of `open` are in src/records/, each with the spec
// functions that its claims use.

part of slips

pub type Unsealable = no_room | too_many_blocks

Unsealable is Shown {
  fn text(self) -> Text {
    match self {
      :no_room => "a block has to hold more than its seal's {seal_size} bytes"
      :too_many_blocks => "a record can't have more than {max_blocks} blocks, with its spares"
    }
  }
}

// How many bytes a block holds beside its seal, which isn't positive if there's no room.
fn Code.share_size(self) -> Int { @capacity() - seal_size }

// Returns the levels to write for a record: its data blocks, and then its spares. `open` can
// rebuild as many lost blocks as there are spares.
pub fn Code.seal(self, bytes: [u8], spares: Int) -> List<u8> fails Unsealable {
  require spares >= 0

  spec room = @capacity() - 12
  spec needed = if room > 0 { max(bytes.size.ceil_div(room), 1) + spares } else { 0 }

  claim never panics
  claim (fails :no_room) == (room <= 0)
  claim (fails :too_many_blocks) == (needed > 255)
  claim if succeeds {
    result.size == needed * @design.shape.cells and are_below(result, @design.shape.levels)
  }

  size = @share_size()
  if size <= 0 { fail :no_room }
  data_blocks = data_blocks_for(bytes.size, size)
  if spares > max_blocks - data_blocks { fail :too_many_blocks }

  blocks = data_blocks + spares
  var shares = copy bytes
  shares.grow_to(blocks * size, 0)
  is_data = List.filled_by(blocks, position => position < data_blocks)
  fill_in(edit shares, size, is_data, data_blocks)

  label = Label.new(bytes, u8(spares))
  var cells = List<u8>()
  for position in 0..blocks {
    invariant cells.size == position * @design.shape.cells
      and are_below(cells, @design.shape.levels)

    cells.extend(@encode(sealed(label, u8(position), shares.chunk(position, size))))
  }

  cells
}

pub type Unopenable = partial_block | no_sound_block

Unopenable is Shown {
  fn text(self) -> Text {
    match self {
      :partial_block => "the cells aren't a whole number of blocks"
      :no_sound_block => "no block has a seal that's right for its contents and position"
    }
  }
}

// The bytes of one data block, and where they are in the record.
pub data Piece { offset: Size, bytes: List<u8> }

pub type Contents =
  // `cells` has the levels of all the record's blocks, as they were written.
  | whole(bytes: List<u8>, cells: List<u8>)
  // There's a piece for each data block that isn't lost. `cells` has levels to write back for all
  // the record's blocks: mended ones as they were written, missing ones at level 0, and the rest as
  // they were read, unless they have a reading above the top level.
  | partial(length: Size, pieces: List<Piece>, cells: List<u8>)

pub type BlockState = mended(slips: Size) | rebuilt | lost

pub type WarningReason =
  // The readings end before this block.
  | missing
  // The block is unsound where it lies, but would be sound at an earlier position, as a block of a
  // record that starts further on would be.
  | sound_earlier

// One of the record's blocks, counted from 0, where writing back may erase something good.
pub data Warning { block: Size, reason: WarningReason }

pub data Opened {
  contents: Contents,
  // A state for each of the record's blocks, with its spares.
  blocks: List<BlockState>,
  drifts: Drifts,
  // The blocks to look at before writing back, in order.
  warnings: List<Warning> = [],
}

// Opens the record that `readings` starts with, which is the one that its first sound block was
// sealed for. Blocks past that record's end are ignored.
//
// The answer is whole if no more blocks are lost than there are spares, and otherwise partial.
// Either adds the drifts of its mended blocks to `drifts`, and those of each rebuilt block that was
// there to be read and doesn't look overwritten.
//
// Write the answer's cells back only if it has no warnings.
pub fn Code.open(self, readings: [u8], take drifts: Drifts = Map()) -> Opened
    fails Unopenable | CountOverflow {
  spec size = @design.shape.cells
  spec record = @first_label(readings, 0)

  claim never panics
  claim (fails Unopenable.partial_block) == (readings.size % size != 0)
  claim (fails Unopenable.no_sound_block) == (readings.size % size == 0 and record is none)
  claim if has_headroom(drifts, readings.size) { never (fails CountOverflow) }

  // A block is called mended just when it's sound for the first sound block's record, and the
  // answer is whole just when the spares cover the rest.
  claim if succeeds and record is some(label) {
    result.blocks.size == label.blocks(@share_size())
      and (result.contents is :whole(_, _))
        == (result.blocks.count(state => state is not :mended(_)) <= label.spares)
      and every position, state in result.blocks {
        if @kept_at(readings, label, position) is some(block) {
          state is :mended(slips) and slips == slip_count(block.cells, @block(readings, position))
        } else {
          state
            == if result.contents is :whole(_, _) { BlockState.rebuilt } else { BlockState.lost }
        }
      }
  }

  // A whole answer has the record's length, and agrees with each block that isn't lost.
  claim if succeeds and record is some(label) and result.contents is :whole(bytes, cells) {
    bytes.size == label.length
      and cells.size == result.blocks.size * size
      and are_below(cells, @design.shape.levels)
      and every position in 0..result.blocks.size {
        if @kept_at(readings, label, position) is some(block) {
          block.is_part_of(position, bytes, cells)
        }
      }
  }

  // A partial one has the bytes of each data block that isn't lost, and no others.
  claim if succeeds and record is some(label) and result.contents is :partial(length, pieces, _) {
    data_blocks = result.blocks.size - label.spares
    length == label.length
      and (every position in 0..data_blocks {
        if @kept_at(readings, label, position) is some(block) {
          any found in pieces { block.has_piece(position, found) }
        }
      })
      and every found in pieces {
        any position in 0..data_blocks {
          @kept_at(readings, label, position) is some(block) and block.has_piece(position, found)
        }
      }
  }

  // It has a level that the cells can hold for each cell of the record.
  claim if succeeds and record is some(label) and result.contents is :partial(_, _, cells) {
    cells.size == result.blocks.size * size
      and are_below(cells, @design.shape.levels)
      and every position in 0..result.blocks.size {
        @is_written_back(readings, label, position, @block(cells, position))
      }
  }

  claim if succeeds and record is some(label) {
    every drift: Drift {
      count_for(result.drifts, drift)
        == count_for(drifts, drift) + range_list(0, result.blocks.size)
          .sum(position => @counted_at(readings, label, result.contents, position, drift))
    }
  }

  claim if succeeds {
    @are_warnings_for(readings, result.blocks.size, result.warnings)
  }

  // If there's no warning, writing back touches only cells that were read.
  claim if succeeds and result.warnings.is_empty() {
    result.contents.levels().size <= readings.size
  }

  // Nor does it cover a sound block of a record that starts further on, unless that block's seal
  // happens to be right where it lies too.
  claim if succeeds and result.warnings.is_empty() {
    every position in 0..result.blocks.size {
      every start in 1..=position {
        @sound_block(@block(readings, position), u8(position - start)) is none
          or @sound_at(readings, position) is not none
      }
    }
  }

  if readings.size % @design.shape.cells != 0 { fail Unopenable.partial_block }
  (label, findings) = @find_record(readings) else fail Unopenable.no_sound_block

  is_whole = findings.count(finding => finding is not :kept(_)) <= label.spares
  contents = if is_whole { @rebuild(label, findings) } else { @salvage(readings, label, findings) }

  var counts = drifts, blocks = List<BlockState>()
  for position, finding in findings {
    invariant every drift: Drift {
      count_for(counts, drift)
        == count_for(old drifts, drift)
          + range_list(0, position).sum(done => @counted_at(readings, label, contents, done, drift))
    }

    invariant every drift: Drift {
      count_for(counts, drift) <= count_for(old drifts, drift) + min(position * size, readings.size)
    }

    blocks.push(@count_block(readings, contents, finding, position, edit counts))
  }

  warnings = @warnings_for(readings, findings)

  // Without this step, the last claim is only proved by a long search.
  prove every position in 0..findings.size {
    if warnings.is_empty() {
      position < readings.size / size and not @is_due(readings, position, :sound_earlier)
    }
  }

  Opened { contents, blocks, drifts: counts, warnings }
}
