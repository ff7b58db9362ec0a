// A repair code for memory cells that hold several levels and drift by only a step or two.
//
// It protects just the remainder of each level under a small modulus, and works out a slip from the
// corrected remainder. A cell is a byte here, which holds its level.
//
// This file has the interface for choosing a code and for plain blocks, and records.stet has the
// one for sealed records.

pub module

part records, src/blocks
part src/records/finding, src/records/rebuilding, src/records/salvaging
part src/records/writing_back, src/records/warnings, src/records/counting
part src/proofs/blocks, src/proofs/reading_back, src/proofs/writing_back

import ./src/bch { Bch, Correction, Workspace, are_the_only_changes }
import ./src/choice { available_codes, is_safe_enough, room_for, roomiest }
import ./src/design as designs { slip_count }
import ./src/drifts as histograms {
  add_corrected, add_count, add_drifts, cells_drifting, count_for, drifting_adds_up, has_headroom,
  histogram_of,
}
import ./src/field { Field }
import ./src/generator { Roots }
import ./src/layout { Layout }
import ./src/packing
import ./src/pieces { piece, piece_is_added }
import ./src/radix { are_below }
import ./src/seal {
  Label, Unsealed, data_blocks_for, is_sealed, is_sealed_before, max_blocks, seal_size, sealed,
  unsealed,
}
import ./src/spares as rebuilding { fill_in }

pub type Levels = designs.Levels
pub type Cells = designs.Cells
pub type Modulus = field.Modulus
pub type Shape = designs.Shape
pub type Promise = designs.Promise
pub type Design = designs.Design
pub type Drift = histograms.Drift
pub type Drifts = histograms.Drifts
pub type CountOverflow = histograms.CountOverflow
pub type Choice = choice.Choice

pub type NoChoice = bad_target | empty_histogram | target_out_of_reach | too_few_cells

NoChoice is Shown {
  fn text(self) -> Text {
    match self {
      :bad_target => "the greatest risk has to be more than 0 and less than 1"
      :empty_histogram => "the histogram hasn't counted any cells"
      :target_out_of_reach => "no available code is safe enough and has room for data"
      :too_few_cells => "no slips were seen, and too few cells were measured for this target"
    }
  }
}

// Makes a first histogram, from known levels that were written to the cells and later read back.
pub fn count_drifts(written: [u8], readings: [u8]) -> Drifts {
  require written.size == readings.size
  claim every drift: Drift {
    count_for(result, drift) == cells_drifting(written, readings, drift)
  }

  claim result.values().sum() == written.size

  histogram_of(written, readings)
}

// Returns the code that holds the most bytes, of those whose promise a block would break with a
// chance of at most `max_risk`. Keep its design, since only the same one can read the cells again.
//
// If a modulus doesn't divide the levels, its codes are judged as if each rise had been counted
// levels / U times, where U is the largest multiple of the modulus that's at most the levels.
//
// A histogram with no slips needs at least `shape.cells / max_risk` steady cells.
pub fn choose(shape: Shape, drifts: Drifts, max_risk: F64) -> Choice fails NoChoice {
  claim if succeeds { result.risk <= max_risk and result.is_true(shape, drifts) }
  claim (fails :bad_target) == not (0.0 < max_risk < 1.0)
  claim (fails :empty_histogram)
    == (0.0 < max_risk < 1.0 and every _, count in drifts { count == 0 })

  // Steady cells alone get a code only if there are enough, and nothing else is refused as too few.
  spec steady = drifts.get(0) else 0
  spec is_all_steady = steady > 0 and every drift, count in drifts { drift == 0 or count == 0 }

  claim (fails :too_few_cells)
    == (0.0 < max_risk < 1.0 and is_all_steady and F64(shape.cells) / F64(steady) > max_risk)

  // No modulus and strength that meet the target hold more, and the target is only out of reach if
  // none does.
  claim every modulus: Modulus {
    every slips: u16 {
      if is_safe_enough(shape, drifts, modulus, slips, max_risk) {
        never (fails :target_out_of_reach)
          and if succeeds { room_for(shape, modulus, slips) <= result.capacity }
      }
    }
  }

  if not (0.0 < max_risk < 1.0) { fail :bad_target }
  if drifts.all((_, count) => count == 0) { fail :empty_histogram }

  // Dividing by the count, and not the target, keeps the limit exact for a target such as 0.7.
  if drifts.all((drift, count) => drift == 0 or count == 0)
      and F64(shape.cells) / F64(drifts[0]) > max_risk {
    fail :too_few_cells
  }

  roomiest(available_codes(shape, drifts), max_risk) else fail :target_out_of_reach
}

pub type BadDesign = unavailable_modulus | modulus_too_small | block_too_long | no_room

BadDesign is Shown {
  fn text(self) -> Text {
    match self {
      :unavailable_modulus => "the modulus has to be a prime or a power of two, and fit in a cell"
      :modulus_too_small => "the modulus is too small to tell the promised slips apart"
      :block_too_long => "the block has too many cells for this modulus"
      :no_room => "the checks leave no room for data"
    }
  }
}

// Cells and blocks are counted from 0.
pub type Unreadable = partial_block | impossible_level(Size) | beyond_repair(Size)

Unreadable is Shown {
  fn text(self) -> Text {
    match self {
      :partial_block => "the cells aren't a whole number of blocks"
      :impossible_level(cell) => "cell {cell} has a level that it can't hold"
      :beyond_repair(block) => "block {block} has slipped by more than the code can repair"
    }
  }
}

pub data Mended {
  bytes: List<u8>,
  // The levels as they were written. Writing them again stops slips from piling up.
  cells: List<u8>,
  drifts: Drifts,
}

// A design and its tables. Make it once, and use it for every block.
pub type Code { pub readonly design: Design, layout: Layout, bch: Bch }
  claim @layout.shape == @design.shape and @layout.capacity > 0
  claim @layout.modulus == @design.modulus and @bch.field.modulus == @design.modulus
  claim @bch.data_cells == @layout.data_cells
    and @bch.data_cells + @bch.check_cells == @design.shape.cells
  claim @bch.strength == @design.promise.slips and @design.tells_slips_apart()

pub fn Code.new(design: Design) -> Code fails BadDesign {
  // It builds just the codes that `choose` compares, and they hold what it says.
  spec room = room_for(design.shape, design.modulus, design.promise.slips)

  claim succeeds == (design.tells_slips_apart() and room > 0)
  claim if succeeds { result.design == design and result.capacity() == room }

  Design { shape, modulus, promise } = design
  if modulus > shape.levels or not field.is_available(modulus) { fail :unavailable_modulus }
  if not design.tells_slips_apart() { fail :modulus_too_small }
  order = field.order_for(modulus, shape.cells) else fail :block_too_long
  roots = Roots.new(modulus, order, promise.slips)
  layout = Layout.new(shape, modulus, min(roots.count, shape.cells))
  if layout.capacity == 0 { fail :no_room }
  Code { design, layout, bch: Bch.new(Field.new(modulus, order), roots, shape.cells) }
}

// Returns how many bytes a block holds.
pub fn Code.capacity(self) -> Size { @layout.capacity }

// Returns the levels to write, for as many blocks as the bytes need. Zeros fill up the last one.
pub fn Code.encode(self, bytes: [u8]) -> List<u8> {
  claim every level in result { level < @design.shape.levels }
  claim result.size == bytes.size.ceil_div(@capacity()) * @design.shape.cells
  claim @holds(result, bytes, bytes.size.ceil_div(@capacity()))
  claim @is_checked(result, bytes.size.ceil_div(@capacity()))

  size = @design.shape.cells
  count = bytes.size.ceil_div(@capacity())
  var cells = List<u8>(), work = Workspace.new()
  cells.reserve(count * size)
  for number in 0..count {
    invariant cells.size == number * size and are_below(cells, @design.shape.levels)
    invariant @holds(cells, bytes, number) and @is_checked(cells, number)

    spec earlier = cells
    start = cells.size
    part = bytes[number * @capacity()..].first_items(@capacity())
    prove part == piece(bytes, @capacity(), number)
    cells.grow_by(size, 0)
    @encode_block(part, edit work, edit cells[start..])
    proof piece_is_added(earlier, cells, size, number)
  }

  cells
}

// Repairs the readings of any number of whole blocks, and adds each cell's drift to `drifts`.
//
// A reading above the top level is a slip like any other, if the promised rise reaches it.
//
// A block that has slipped by more than the promise is refused, unless some other bytes could have
// slipped into it within the promise. Then it's mended to those.
pub fn Code.mend(self, readings: [u8], take drifts: Drifts = Map()) -> Mended
    fails Unreadable | CountOverflow {
  spec blocks = readings.size / @design.shape.cells

  claim never panics

  // However damaged the readings are, no cell is put out of range or moved beyond the promise.
  claim if succeeds { @design.explains(result.cells, readings) }

  // Nor are more cells moved in any block than were promised.
  claim if succeeds {
    every number in 0..blocks {
      slip_count(@block(result.cells, number), @block(readings, number)) <= @design.promise.slips
    }
  }

  // The bytes are those that the repaired cells hold.
  claim if succeeds {
    result.bytes.size == blocks * @capacity() and @holds(result.cells, result.bytes, blocks)
  }

  // If the decoder finds the slips, no block is refused, and each is restored exactly.
  claim every written: List<u8> {
    if @can_restore(written, readings) {
      not (fails Unreadable) and if succeeds { result.cells == written }
    }
  }

  // A level is called impossible only if no promised rise reaches it, and then it's the first such.
  spec highest = @design.shape.levels - 1 + @design.promise.up

  claim if fails Unreadable.impossible_level(cell) {
    cell < readings.size and readings[cell] > highest and are_below(readings[..cell], highest + 1)
  }

  // A block that has such a level, or comes after one that does, isn't called beyond repair.
  claim if fails Unreadable.beyond_repair(number) {
    are_below(readings.first_items((number + 1) * @design.shape.cells), highest + 1)
  }

  // A count overflows only if it was near its limit.
  claim if has_headroom(drifts, readings.size) { never (fails CountOverflow) }

  // Each count grows by the number of cells that were found to have drifted that far.
  claim if succeeds {
    every drift: Drift {
      count_for(result.drifts, drift)
        == count_for(drifts, drift) + cells_drifting(result.cells, readings, drift)
    }
  }

  size = @design.shape.cells
  if readings.size % size != 0 { fail Unreadable.partial_block }

  var cells = List<u8>(), bytes = List<u8>(), counts = drifts, steady: Size = 0
  var work = Workspace.new(), quotients = List<u8>()
  cells.reserve(readings.size)
  bytes.reserve(readings.size / size * @capacity() + packing.spare_bytes)
  for number in 0..readings.size / size {
    // The blocks so far meet the claims on cells and bytes.
    invariant @has_mended(readings, number, cells, bytes)
    invariant steady <= cells.size
    invariant every drift: Drift {
      count_for(counts, drift) + (if drift == 0 { steady } else { 0 })
        == count_for(old drifts, drift) + cells_drifting(cells, readings[..cells.size], drift)
    }

    @mend_block(readings, number, edit work, edit quotients, edit cells, edit bytes)
    start = number * size
    add_corrected(edit counts, work.corrections, cells[start..], readings[start..start + size])
    steady += size - work.corrections.size
  }

  add_count(edit counts, 0, steady)
  Mended { bytes, cells, drifts: counts }
}
