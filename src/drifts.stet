// Histograms of how far cells have drifted.

// A cell's reading, less the level that was written.
pub type Drift = Int where -255 <= it <= 255

// How many cells drifted by each amount. Those that stayed put are counted under 0.
pub type Drifts = Map<Drift, u64>

pub type CountOverflow { pub drift: Drift }

CountOverflow is Shown {
  fn text(self) -> Text { "the count for a drift of {@drift} doesn't fit in 64 bits" }
}

pub spec fn count_for(drifts: Drifts, drift: Drift) -> Int { Int(drifts.get(drift) else 0) }

// Whether every count could grow by this much.
pub spec fn has_headroom(drifts: Drifts, more: Int) -> Bool {
  every drift: Drift { count_for(drifts, drift) + more <= u64.max_value() }
}

// How many cells drifted by this much.
pub spec fn cells_drifting(levels: [u8], readings: [u8], drift: Int) -> Int {
  require levels.size == readings.size
  claim 0 <= result <= levels.size

  range_list(0, levels.size).count(cell => Int(readings[cell]) - Int(levels[cell]) == drift)
}

pub fn add_count(edit drifts: Drifts, drift: Drift, more: Size) fails CountOverflow {
  claim fails == (count_for(old drifts, drift) + more > u64.max_value())
  claim if succeeds {
    every other: Drift {
      count_for(drifts, other)
        == count_for(old drifts, other) + if other == drift { more } else { 0 }
    }
  }

  if more == 0 { return }
  edit count = drifts.get_or_insert(drift, 0)
  count = count.checked_add(u64(more)) else fail CountOverflow { drift }
}

pub proof fn drifting_adds_up(levels: [u8], readings: [u8], at: Int, drift: Int) {
  require levels.size == readings.size, 0 <= at <= levels.size

  claim cells_drifting(levels, readings, drift)
    == cells_drifting(levels[..at], readings[..at], drift)
      + cells_drifting(levels[at..], readings[at..], drift)
}

pub proof fn one_cell_is_passed(levels: [u8], readings: [u8], cell: Int) {
  require levels.size == readings.size, 0 <= cell < levels.size

  claim every drift: Drift {
    cells_drifting(levels[..cell + 1], readings[..cell + 1], drift)
      == cells_drifting(levels[..cell], readings[..cell], drift)
        + Int(Int(readings[cell]) - Int(levels[cell]) == drift)
  }
}

pub proof fn steady_cells_are_passed(levels: [u8], readings: [u8], from: Int, to: Int) {
  require levels.size == readings.size, 0 <= from <= to <= levels.size
  require every cell in from..to { levels[cell] == readings[cell] }
  decreases to

  claim every drift: Drift {
    cells_drifting(levels[..to], readings[..to], drift)
      == cells_drifting(levels[..from], readings[..from], drift)
        + if drift == 0 { to - from } else { 0 }
  }

  if from < to {
    steady_cells_are_passed(levels, readings, from, to - 1)
    one_cell_is_passed(levels, readings, to - 1)
  }
}
