// The modulus divides the levels here, so there are no extra rises.
fn even_risks(drifts: Drifts, reach: Reach, cells: Int) -> List<F64> {
  risks(drifts, Shape { levels: 8, cells }, 2, reach)
}

fn is_close(a: F64, b: F64) -> Bool { (a - b).abs() <= 1e-7 * b }

test "the reach covers the commonest slips, and no more than were seen" {
  drifts: Drifts = Map.of_pairs([(0, 1000), (-1, 50), (-2, 9), (1, 4), (3, 0)])
  expect best_reach(drifts, 8, 2) == Reach { down: 1, up: 0 }
  expect best_reach(drifts, 8, 3) == Reach { down: 2, up: 0 }
  expect best_reach(drifts, 8, 7) == Reach { down: 2, up: 1 }

  // If the remainder is the whole level, there's nothing to tell apart.
  expect best_reach(drifts, 3, 3) == Reach { down: 2, up: 1 }
}

test "a block of two cells has the risks that were worked out by hand" {
  // Both cells stay put in 25 of 100 blocks, one rises in 40 more, and both do in 16.
  drifts: Drifts = Map.of_pairs([(0, 5), (1, 4), (-1, 1)])
  for slips, risk in even_risks(drifts, Reach { down: 0, up: 1 }, 2) {
    expect is_close(risk, [0.75, 0.35, 0.19][slips])
  }
}

test "cells that always or never slip have risks of 1 or 0" {
  reach = Reach { down: 0, up: 1 }
  expect even_risks(Map.of_pairs([(0, 7)]), reach, 2) == [0.0, 0.0, 0.0]
  expect even_risks(Map.of_pairs([(1, 7)]), reach, 2) == [1.0, 1.0, 0.0]
  expect even_risks(Map.of_pairs([(2, 7)]), reach, 2) == [1.0, 1.0, 1.0]
}

test "a tiny risk keeps its digits, in the longest block and with the largest counts" {
  chance = 1.0 / F64(u64.max_value())
  by_slips =
    even_risks(Map.of_pairs([(0, u64.max_value()), (1, 1)]), Reach { down: 0, up: 1 }, 65_535)
  expect is_close(by_slips[0], 65_535.0 * chance)
  expect is_close(by_slips[1], 65_535.0 * 65_534.0 / 2.0 * chance * chance)
}

test "extra rises aren't rounded, and come from the steady cells while any are left" {
  shape = Shape { levels: 5, cells: 1 }
  rise = Reach { down: 0, up: 1 }

  // These count as 8.75 steady cells and 1.25 rises, whether or not the reach covers those.
  drifts: Drifts = Map.of_pairs([(0, 9), (1, 1)])
  expect is_close(risks(drifts, shape, 2, rise)[0], 0.125)
  expect is_close(risks(drifts, shape, 2, Reach { down: 1, up: 0 })[1], 0.125)

  // And these as no steady cells, 10 rises and 6 falls.
  by_slips = risks(Map.of_pairs([(0, 1), (1, 8), (-1, 6)]), shape, 2, rise)
  expect is_close(by_slips[0], 1.0) and is_close(by_slips[1], 0.375)
}

test "extra rises can turn the reach round" {
  drifts: Drifts = Map.of_pairs([(0, 1000), (-1, 6), (1, 5)])
  expect best_reach(drifts, 4, 2) == Reach { down: 1, up: 0 }
  expect best_reach(drifts, 5, 2) == Reach { down: 0, up: 1 }
}

test "weights change no bit of a risk if there are no rises, or the modulus divides the levels" (
  steady: u64,
  falls: u64,
  rises: u64,
) {
  reach = Reach { down: 1, up: 0 }
  var drifts: Drifts = Map.of_pairs([(0, steady), (-1, falls), (-2, 1)])
  expect risks(drifts, Shape { levels: 13, cells: 9 }, 11, reach) == even_risks(drifts, reach, 9)
  drifts[1] = rises
  expect risks(drifts, Shape { levels: 11, cells: 9 }, 11, reach) == even_risks(drifts, reach, 9)
}
