part of drifts

pub proof fn drifting_adds_up(levels: [u8], readings: [u8], at: Int, drift: Int) {
  require levels.size == readings.size, 0 <= at <= levels.size

  claim cells_drifting(levels, readings, drift)
    == cells_drifting(levels[..at], readings[..at], drift)
      + cells_drifting(levels[at..], readings[at..], drift)
}

proof fn one_cell_is_passed(levels: [u8], readings: [u8], cell: Int) {
  require levels.size == readings.size, 0 <= cell < levels.size

  claim every drift: Drift {
    cells_drifting(levels[..cell + 1], readings[..cell + 1], drift)
      == cells_drifting(levels[..cell], readings[..cell], drift)
        + Int(Int(readings[cell]) - Int(levels[cell]) == drift)
  }
}

proof fn steady_cells_are_passed(levels: [u8], readings: [u8], from: Int, to: Int) {
  require levels.size == readings.size, 0 <= from <= to <= levels.size
  require every cell in from..to { levels[cell] == readings[cell] }
  decreases to

  claim every drift: Drift {
    cells_drifting(levels[..to], readings[..to], drift)
      == cells_drifting(levels[..from], readings[..from], drift)
        + if drift == 0 { to - from } else { 0 }
  }

  if from < to { steady_cells_are_passed(levels, readings, from, to - 1) }
}
