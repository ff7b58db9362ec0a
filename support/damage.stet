// The ways in which the tests, the scripts and the benchmark make cells drift.

import random
import slips { Drift, Levels }

// Lowers the first `count` cells that can fall that far.
pub fn fall(edit cells: [u8], count: Size, steps: u8 = 1) {
  for cell in cells_that_can_fall(cells, steps, count)[..count] { cells[cell] -= steps }
}

// Lowers `count` different cells, picked at random, each by one step or more, up to `most_steps`.
pub fn fall_at_random(edit cells: [u8], count: Size, edit rng: random.Rng, most_steps: Int = 1) {
  for cell in rng.sample(cells_that_can_fall(cells, 1, count), count) {
    cells[cell] -= min(u8(rng.between(1, most_steps)), cells[cell])
  }
}

fn cells_that_can_fall(cells: [u8], steps: u8, needed: Size) -> List<Size> {
  var found = List<Size>()
  for cell, level in cells {
    if level >= steps { found.push(cell) }
  }

  if found.size < needed { panic("too few cells can fall that far") }
  found
}

// Pushes each cell by one of these drifts, with its chance in a thousand, but never past either
// end.
pub fn after_heat(
  cells: [u8],
  levels: Levels,
  per_thousand: [(Drift, Size)],
  edit rng: random.Rng,
) -> List<u8> {
  var pushes = List<Drift>()
  for (drift, chance) in per_thousand { pushes.grow_by(chance, drift) }

  pushes.grow_to(1000, 0)
  cells.map(level => u8((Int(level) + pushes[rng.below(1000)]).clamp(0, levels - 1)))
}
