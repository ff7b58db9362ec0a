// Histograms of how far cells have drifted.

part proofs/drifts

import ./bch { Correction, are_the_only_changes }
import ./design { slip_count }

// A cell's reading, less the level that was written.
pub type Drift = Int where -255 <= it <= 255

// How many cells drifted by each amount. Those that stayed put are counted under 0.
pub type Drifts = Map<Drift, u64>

pub type CountOverflow { pub drift: Drift }

CountOverflow is Shown {
  fn text(self) -> Text { "the count for a drift of {@drift} doesn't fit in 64 bits" }
}

pub spec fn count_for(drifts: Drifts, drift: Drift) -> Int { Int(drifts.get(drift) else 0) }

// Whether every count could grow by this much.
pub spec fn has_headroom(drifts: Drifts, more: Int) -> Bool {
  every drift: Drift { count_for(drifts, drift) + more <= u64.max_value() }
}

// How many cells drifted by this much.
pub spec fn cells_drifting(levels: [u8], readings: [u8], drift: Int) -> Int {
  require levels.size == readings.size
  claim 0 <= result <= levels.size

  range_list(0, levels.size).count(cell => Int(readings[cell]) - Int(levels[cell]) == drift)
}

pub fn add_count(edit drifts: Drifts, drift: Drift, more: Size) fails CountOverflow {
  claim fails == (count_for(old drifts, drift) + more > u64.max_value())
  claim if succeeds {
    every other: Drift {
      count_for(drifts, other)
        == count_for(old drifts, other) + if other == drift { more } else { 0 }
    }
  }

  claim if succeeds { drifts.values().sum() == (old drifts).values().sum() + more }

  if more == 0 { return }
  edit count = drifts.get_or_insert(drift, 0)
  count = count.checked_add(u64(more)) else fail CountOverflow { drift }
}

// Counts each cell once, under its drift, and returns how many of them slipped.
pub fn add_drifts(edit drifts: Drifts, levels: [u8], readings: [u8]) -> Size fails CountOverflow {
  require levels.size == readings.size
  claim if has_headroom(old drifts, levels.size) { succeeds }
  claim if succeeds { result == slip_count(levels, readings) }
  claim if succeeds {
    drifts.values().sum() == (old drifts).values().sum() + levels.size
  }

  claim if succeeds {
    every drift: Drift {
      count_for(drifts, drift)
        == count_for(old drifts, drift) + cells_drifting(levels, readings, drift)
    }
  }

  // Most cells are steady, so those are added all at once.
  var steady: Size = 0
  for cell, level in levels {
    invariant cell - steady == slip_count(levels[..cell], readings[..cell])
    invariant drifts.values().sum() + steady == (old drifts).values().sum() + cell
    invariant every other: Drift {
      count_for(drifts, other) + (if other == 0 { steady } else { 0 })
        == count_for(old drifts, other) + cells_drifting(levels[..cell], readings[..cell], other)
    }

    drift = Int(readings[cell]) - Int(level)
    if drift == 0 { steady += 1 } else { add_count(edit drifts, drift, 1) }
  }

  add_count(edit drifts, 0, steady)
  levels.size - steady
}

// Counts cells into a new histogram, which lists its drifts in the order that they were first seen.
pub fn histogram_of(levels: [u8], readings: [u8]) -> Drifts {
  require levels.size == readings.size

  // `add_drifts` adds steady cells last, so it's made to stop just after the first of them.
  var split = 0
  while split < levels.size and levels[split] != readings[split] { split += 1 }
  split = min(split + 1, levels.size)

  var drifts: Drifts = Map()
  {
    _ = add_drifts(edit drifts, levels[..split], readings[..split])
    _ = add_drifts(edit drifts, levels[split..], readings[split..])
  } catch _ {
    panic("no list has enough cells to fill a count")
  }

  drifts
}

// Counts the drifts of a block's corrected cells, and leaves the others for the caller to add
// under 0. This second way earns its place by speed. It looks only at those few cells, where
// `add_drifts` would take longer than mending the block did.
pub fn add_corrected(edit drifts: Drifts, corrections: [Correction], levels: [u8], readings: [u8])
    fails CountOverflow {
  proved require are_the_only_changes(corrections, levels, readings)
  claim if has_headroom(old drifts, levels.size) { succeeds }
  claim if succeeds { corrections.size <= levels.size }
  claim if succeeds {
    every drift: Drift {
      count_for(drifts, drift) + (if drift == 0 { levels.size - corrections.size } else { 0 })
        == count_for(old drifts, drift) + cells_drifting(levels, readings, drift)
    }
  }

  spec var passed = 0
  for done, correction in corrections {
    // The cells up to the last correction have been accounted for.
    invariant passed == if done == 0 { 0 } else { corrections[done - 1].cell + 1 }
    invariant every drift: Drift {
      count_for(drifts, drift) + (if drift == 0 { passed - done } else { 0 })
        == count_for(old drifts, drift)
          + cells_drifting(levels[..passed], readings[..passed], drift)
    }

    cell = correction.cell
    proof steady_cells_are_passed(levels, readings, passed, cell)
    proof one_cell_is_passed(levels, readings, cell)
    add_count(edit drifts, Int(readings[cell]) - Int(levels[cell]), 1)
    spec passed = cell + 1
  }

  proof steady_cells_are_passed(levels, readings, passed, levels.size)
}
