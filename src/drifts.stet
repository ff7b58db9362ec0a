// Histograms of how far cells have drifted.

part proofs/drifts

import ./design { slip_count }

// A cell's reading, less the level that was written.
pub type Drift = Int where -255 <= it <= 255

// How many cells drifted by each amount. Those that stayed put are counted under 0.
pub type Drifts = Map<Drift, u64>

pub type CountOverflow { pub drift: Drift }

CountOverflow is Shown {
  fn text(self) -> Text { "the count for a drift of {@drift} doesn't fit in 64 bits" }
}

pub spec fn count_for(drifts: Drifts, drift: Drift) -> Int { Int(drifts.get(drift) else 0) }

// Whether every count could grow by this much.
pub spec fn has_headroom(drifts: Drifts, more: Int) -> Bool {
  every drift: Drift { count_for(drifts, drift) + more <= u64.max_value() }
}

// How many cells drifted by this much.
pub spec fn cells_drifting(levels: [u8], readings: [u8], drift: Int) -> Int {
  require levels.size == readings.size
  claim 0 <= result <= levels.size

  range_list(0, levels.size).count(cell => Int(readings[cell]) - Int(levels[cell]) == drift)
}

pub fn add_count(edit drifts: Drifts, drift: Drift, more: Size) fails CountOverflow {
  claim fails == (count_for(old drifts, drift) + more > u64.max_value())
  claim if succeeds {
    every other: Drift {
      count_for(drifts, other)
        == count_for(old drifts, other) + if other == drift { more } else { 0 }
    }
  }

  if more == 0 { return }
  edit count = drifts.get_or_insert(drift, 0)
  count = count.checked_add(u64(more)) else fail CountOverflow { drift }
}

// Returns how many cells' readings aren't their levels.
pub fn count_changed(levels: [u8], readings: [u8]) -> Size {
  require levels.size == readings.size
  claim result == slip_count(levels, readings)

  var count = 0
  for cell, level in levels { count += Int(readings[cell] != level) }

  count
}

// Counts each cell once, under its drift.
pub fn add_drifts(edit drifts: Drifts, levels: [u8], readings: [u8]) fails CountOverflow {
  require levels.size == readings.size
  claim if has_headroom(old drifts, levels.size) { succeeds }
  claim if succeeds {
    every drift: Drift {
      count_for(drifts, drift)
        == count_for(old drifts, drift) + cells_drifting(levels, readings, drift)
    }
  }

  // Most cells are steady, so those are added all at once.
  var steady: Size = 0
  for cell, level in levels {
    invariant every other: Drift {
      count_for(drifts, other) + (if other == 0 { steady } else { 0 })
        == count_for(old drifts, other) + cells_drifting(levels[..cell], readings[..cell], other)
    }

    drift = Int(readings[cell]) - Int(level)
    if drift == 0 { steady += 1 } else { add_count(edit drifts, drift, 1) }
  }

  add_count(edit drifts, 0, steady)
}
