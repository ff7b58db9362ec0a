// Why writing a partial answer's cells back loses nothing.

part of slips

// Opening a partial answer's cells gives a record of the same length, with every byte that I had.
// - It supposes that the mended blocks have the right checks, and that no block at level 0 is
//   sound, which are only tested.
pub proof fn writing_back_loses_nothing(
  code: Code,
  readings: [u8],
  before: Opened,
  cells: List<u8>,
) {
  require code.open(readings) returns opened and opened == before
  require before.contents is :partial(_, _, written) and written == cells
  require code.can_reread(cells, before.blocks)

  // `open` claims these sizes. The rest only says that looking at each block comes to an end.
  require before.blocks.size <= 255
    and cells.size == before.blocks.size * code.design.shape.cells
    and every position in 0..before.blocks.size {
      code.mended_block(code.block(cells, position)) returns _
    }

  claim if reopen(code, cells) returns found { found is some(after) and has_all_of(after, before) }

  same_record_is_found(code, readings, before, cells)
}

// Returns none if `open` fails.
fn reopen(code: Code, cells: [u8]) -> Opened? {
  code.open(cells) catch _ { return none }
}

// Whether `after` has the length, the pieces and the mended blocks of a partial answer.
spec fn has_all_of(after: Opened, before: Opened) -> Bool {
  :partial(length, pieces, _) = before.contents else return false
  after.blocks.size == before.blocks.size
    and (every position, state in before.blocks {
      if state is :mended(_) { after.blocks[position] is :mended(_) }
    })
    and match after.contents {
      :whole(bytes, _) => bytes.size == length and every found in pieces {
        found.offset + found.bytes.size <= length
          and bytes[found.offset..found.offset + found.bytes.size] == found.bytes
      }
      :partial(same, more, _) => same == length and every found in pieces {
        any other in more { other == found }
      }
    }
}

// Whether each mended block has the right checks, and no block at level 0 is sound. Both are only
// tested.
spec fn Code.can_reread(self, cells: [u8], states: [BlockState]) -> Bool {
  every position, state in states {
    block = @block(cells, position)
    (if state is :mended(_) { @bch.is_codeword(block) })
      and if are_below(block, 1) { @sound_at(cells, position) is none }
  }
}

// Opening the cells follows the same record, and keeps each block that was kept.
proof fn same_record_is_found(code: Code, readings: [u8], before: Opened, cells: List<u8>) {
  require code.open(readings) returns opened and opened == before
  require before.contents is :partial(_, _, written) and written == cells
  require code.can_reread(cells, before.blocks)
  require before.blocks.size <= 255
    and cells.size == before.blocks.size * code.design.shape.cells
    and every position in 0..before.blocks.size {
      code.mended_block(code.block(cells, position)) returns _
    }

  claim code.first_label(readings, 0) is some(label)
    and code.first_label(cells, 0) == label
    and every position in 0..before.blocks.size {
      if code.kept_at(readings, label, position) is some(block) {
        code.kept_at(cells, label, position) is some(again) and again.share == block.share
      }
    }

  if code.first_label(readings, 0) is some(label) {
    // A kept block is written back with no slips, so it's sound again.
    prove every position in 0..before.blocks.size {
      if code.kept_at(readings, label, position) is some(block) {
        code.kept_at(cells, label, position) is some(again) and again.share == block.share
      }
    } by {
      if code.kept_at(readings, label, position) is not none {
        mended_block_is_sound_again(
          code,
          code.block(readings, position),
          code.block(cells, position),
          u8(position),
        )
      }
    }

    no_block_takes_over(code, readings, cells, label, before.blocks.size, 0)
  }
}

// No block before the first kept one has become sound for another record.
proof fn no_block_takes_over(
  code: Code,
  readings: [u8],
  cells: [u8],
  label: Label,
  count: Int,
  from: Int,
) {
  require code.share_size() > 0, count == label.blocks(code.share_size()), count <= 255
  require 0 <= from, cells.size == count * code.design.shape.cells
  require code.first_label(readings, from) == label
  require every earlier in 0..from { code.kept_at(readings, label, earlier) is none }
  require every position in 0..count {
    code.is_written_back(readings, label, position, code.block(cells, position))
      and (if are_below(code.block(cells, position), 1) { code.sound_at(cells, position) is none })
      and if code.kept_at(readings, label, position) is not none {
        code.kept_at(cells, label, position) is not none
      }
  }

  decreases 255 - from

  claim code.first_label(cells, from) == label

  first_is_inside(code, readings, label, from)
  if code.sound_at(readings, from) is none {
    no_block_takes_over(code, readings, cells, label, count, from + 1)
  }
}

// Up to the first sound block, each position is in both the readings and the record.
proof fn first_is_inside(code: Code, readings: [u8], label: Label, from: Int) {
  require 0 <= from, code.first_label(readings, from) == label
  decreases 255 - from

  claim from < readings.size / code.design.shape.cells and from < 255
  claim code.share_size() > 0 and from < label.blocks(code.share_size()) <= 255

  if code.sound_at(readings, from) is none { first_is_inside(code, readings, label, from + 1) }
}

proof fn mended_block_is_sound_again(code: Code, readings: [u8], cells: [u8], position: u8) {
  require readings.size == code.design.shape.cells, cells.size == readings.size
  require code.sound_block(readings, position) is some(block) and block.cells == cells
  require code.bch.is_codeword(cells), code.mended_block(cells) returns _

  claim code.sound_block(readings, position) is some(block)
    and code.sound_block(cells, position) is some(again)
    and again.label == block.label
    and again.share == block.share

  // Its repaired cells still hold the seal, and have no slips left.
  sealed_block_is_sound(code, cells, position)
}

// A sealed block that hasn't slipped is always sound.
proof fn sealed_block_is_sound(code: Code, cells: [u8], position: u8) {
  require cells.size == code.design.shape.cells, code.bch.is_codeword(cells)
  require code.mended_block(cells) returns _

  claim every wanted: Unsealed {
    if code.holds_sealed(cells, wanted.label, position, wanted.share) {
      code.sound_block(cells, position) is some(found)
        and found.label == wanted.label
        and found.share == wanted.share
    }
  }
}
