// Works out from a histogram which slips to promise, and how likely a block is to break the
// promise.
//
// Cells are taken to drift independently, and in the histogram's proportions once it's weighted.
//
// The weights are for the extra rises of a modulus that doesn't divide the levels. A check cell
// can't use the top few levels then. Those have the least room to rise, so stored cells rise more
// often than an even test pattern's do. A histogram can't say which levels drifted, so all of its
// rises are supposed to be from the usable ones, and each counts levels / usable times. So that no
// count is rounded, a rise weighs `levels` and any other cell weighs `usable`.

import ./design { Levels, Shape }
import ./drifts { Drifts }
import ./field { Modulus }

pub data Reach { down: u8, up: u8 }

// How many levels a check cell can take, which is the largest multiple of the modulus that fits.
fn usable_levels(levels: Levels, modulus: Modulus) -> Levels {
  proved require modulus <= levels
  claim result % modulus == 0 and result <= levels < result + modulus

  levels / modulus * modulus
}

// The weight of a histogram's cells that stayed put, slipped within a reach, and slipped beyond it.
data Tally { steady: i128 = 0, within: i128 = 0, beyond: i128 = 0 }

// The weight of a histogram's cells that slipped within a reach.
pub spec fn covered(drifts: Drifts, levels: Levels, modulus: Modulus, reach: Reach) -> Int {
  drifts.entry_list().sum(entry => if is_within(entry.key, reach) {
    entry.value * if entry.key > 0 { levels } else { levels / modulus * modulus }
  } else {
    0
  })
}

spec fn is_within(drift: Int, reach: Reach) -> Bool {
  drift != 0 and -Int(reach.down) <= drift <= reach.up
}

fn tally(drifts: Drifts, levels: Levels, modulus: Modulus, reach: Reach) -> Tally {
  require modulus <= levels
  claim result.within == covered(drifts, levels, modulus, reach)

  usable = usable_levels(levels, modulus)
  var counts = Tally {}
  for drift, count in drifts {
    weight = i128(count) * if drift > 0 { levels } else { usable }
    if drift == 0 {
      counts.steady += weight
    } else if -Int(reach.down) <= drift <= reach.up {
      counts.within += weight
    } else {
      counts.beyond += weight
    }
  }

  counts
}

// Whether a cell has room for such slips, and the modulus can tell them apart.
pub spec fn is_possible(reach: Reach, levels: Levels, modulus: Modulus) -> Bool {
  reach.down < levels
    and reach.up < levels
    and (modulus == levels or Int(reach.down) + Int(reach.up) < modulus)
}

// Returns the reach that covers the most slips, of those that the modulus can tell apart.
pub fn best_reach(drifts: Drifts, levels: Levels, modulus: Modulus) -> Reach {
  require modulus <= levels
  claim modulus == levels or Int(result.down) + Int(result.up) < modulus
  claim every other: Reach {
    if is_possible(other, levels, modulus) {
      covered(drifts, levels, modulus, other) <= covered(drifts, levels, modulus, result)
    }
  }

  widest = u8(modulus - 1)
  if modulus == levels { return trimmed(drifts, Reach { down: widest, up: widest }) }

  var best = Reach { down: 0, up: 0 }, most = i128(0)
  for down in 0..modulus {
    invariant most <= covered(drifts, levels, modulus, best)
    invariant every other: Reach {
      if other.down < down and Int(other.down) + Int(other.up) < modulus {
        covered(drifts, levels, modulus, other) <= most
      }
    }

    reach = Reach { down: u8(down), up: widest - u8(down) }

    // Only the widest reaches need trying, since one that lies inside another covers no more.
    prove every other: Reach {
      if other.down <= reach.down and other.up <= reach.up {
        covered(drifts, levels, modulus, other) <= covered(drifts, levels, modulus, reach)
      }
    }

    within = tally(drifts, levels, modulus, reach).within
    if within > most { (best, most) = (reach, within) }
  }

  trimmed(drifts, best)
}

// A remainder that no observed slip needs is left over, so that it can give away a damaged block.
fn trimmed(drifts: Drifts, reach: Reach) -> Reach {
  claim result.down <= reach.down and result.up <= reach.up
  claim every drift, count in drifts {
    if count > 0 { is_within(drift, result) == is_within(drift, reach) }
  }

  var seen = Reach { down: 0, up: 0 }
  for drift, count in drifts {
    if count == 0 or drift < -Int(reach.down) or drift > reach.up { continue }
    if drift < 0 {
      seen.down = max(seen.down, u8(-drift))
    } else {
      seen.up = max(seen.up, u8(drift))
    }
  }

  seen
}

// Dividing first keeps a whole number of cells the same under any weights, to the last bit. So two
// moduli that are judged on the same counts have equal risks.
fn in_cells(weight: i128, usable: Levels) -> F64 {
  F64(weight / usable) + F64(weight % usable) / F64(usable)
}

// Returns, for each number of slips up to one in every cell, the chance that a block has more than
// that many or has one beyond the reach. The histogram mustn't be empty.
pub fn risks(drifts: Drifts, shape: Shape, modulus: Modulus, reach: Reach) -> List<F64> {
  require modulus <= shape.levels
  claim result.size == shape.cells + 1

  Shape { levels, cells } = shape
  usable = usable_levels(levels, modulus)
  var counts = tally(drifts, levels, modulus, reach)

  // The extra rises come from the steady cells, while any are left.
  for drift, count in drifts {
    if drift > 0 {
      counts.steady -= min(i128(count) * (levels - usable), counts.steady)
    }
  }

  total = in_cells(counts.steady + counts.within + counts.beyond, usable)
  log_steady = (in_cells(counts.steady, usable) / total).ln()
  log_within = (in_cells(counts.within, usable) / total).ln()

  // Adding up the ways to fail keeps the digits of a tiny risk, where subtracting from 1 wouldn't.
  var risk = 0.0 - (F64(cells) * (-in_cells(counts.beyond, usable) / total).log1p()).expm1()
  var by_slips = List.filled(cells + 1, 0.0), log_ways = 0.0
  for slips in reverse 1..cells + 1 {
    by_slips[slips] = risk
    log_rest = if slips == cells { 0.0 } else { F64(cells - slips) * log_steady }
    risk += (log_ways + F64(slips) * log_within + log_rest).exp()
    log_ways += (F64(slips) / F64(cells - slips + 1)).ln()
  }

  by_slips[0] = risk
  by_slips
}
