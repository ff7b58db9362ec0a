// Works out from a histogram which slips to promise, and how likely a block is to break the
// promise.
//
// Cells are taken to drift independently, and in just the histogram's proportions.

import ./design { Cells, Levels }
import ./drifts { Drifts }
import ./field { Modulus }

pub data Reach { down: u8, up: u8 }

// How many of a histogram's cells stayed put, slipped within a reach, and slipped beyond it.
data Tally { steady: i128 = 0, within: i128 = 0, beyond: i128 = 0 }

// How many of a histogram's cells slipped within a reach.
pub spec fn covered(drifts: Drifts, reach: Reach) -> Int {
  drifts.entry_list().sum(entry => if is_within(entry.key, reach) { Int(entry.value) } else { 0 })
}

spec fn is_within(drift: Int, reach: Reach) -> Bool {
  drift != 0 and -Int(reach.down) <= drift <= reach.up
}

fn tally(drifts: Drifts, reach: Reach) -> Tally {
  claim result.within == covered(drifts, reach)

  var counts = Tally {}
  for drift, count in drifts {
    if drift == 0 {
      counts.steady += count
    } else if -Int(reach.down) <= drift <= reach.up {
      counts.within += count
    } else {
      counts.beyond += count
    }
  }

  counts
}

// Whether a cell has room for such slips, and the modulus can tell them apart.
pub spec fn is_possible(reach: Reach, levels: Levels, modulus: Modulus) -> Bool {
  reach.down < levels
    and reach.up < levels
    and (modulus == levels or Int(reach.down) + Int(reach.up) < modulus)
}

// Returns the reach that covers the most slips, of those that the modulus can tell apart.
pub fn best_reach(drifts: Drifts, levels: Levels, modulus: Modulus) -> Reach {
  claim modulus == levels or Int(result.down) + Int(result.up) < modulus
  claim every other: Reach {
    if is_possible(other, levels, modulus) { covered(drifts, other) <= covered(drifts, result) }
  }

  widest = u8(modulus - 1)
  if modulus == levels {
    whole = Reach { down: widest, up: widest }

    return trimmed(drifts, whole)
  }

  var best = Reach { down: 0, up: 0 }, most = i128(0)
  for down in 0..modulus {
    invariant most <= covered(drifts, best)
    invariant every other: Reach {
      if other.down < down and Int(other.down) + Int(other.up) < modulus {
        covered(drifts, other) <= most
      }
    }

    reach = Reach { down: u8(down), up: widest - u8(down) }
    prove every other: Reach {
      if other.down <= reach.down and other.up <= reach.up {
        covered(drifts, other) <= covered(drifts, reach)
      }
    }

    within = tally(drifts, reach).within
    if within > most { (best, most) = (reach, within) }
  }

  trimmed(drifts, best)
}

// A remainder that no observed slip needs is left over, so that it can give away a damaged block.
fn trimmed(drifts: Drifts, reach: Reach) -> Reach {
  claim result.down <= reach.down and result.up <= reach.up
  claim covered(drifts, result) == covered(drifts, reach)

  var seen = Reach { down: 0, up: 0 }
  for drift, count in drifts {
    invariant every other, cells in drifts {
      if not _rest.has(other) and cells > 0 and is_within(other, reach) { is_within(other, seen) }
    }

    if count == 0 or drift < -Int(reach.down) or drift > reach.up { continue }
    if drift < 0 {
      seen.down = max(seen.down, u8(-drift))
    } else {
      seen.up = max(seen.up, u8(drift))
    }
  }

  seen
}

// Returns, for each number of slips from 0 to `cells`, the chance that a block has more than that
// many or has one beyond the reach. The histogram mustn't be empty.
pub fn risks(drifts: Drifts, reach: Reach, cells: Cells) -> List<F64> {
  claim result.size == cells + 1

  counts = tally(drifts, reach)
  total = F64(counts.steady + counts.within + counts.beyond)
  log_steady = (F64(counts.steady) / total).ln()
  log_within = (F64(counts.within) / total).ln()

  // Adding up the ways to fail keeps the digits of a tiny risk, where subtracting from 1 wouldn't.
  var risk = 0.0 - (F64(cells) * (-F64(counts.beyond) / total).log1p()).expm1()
  var by_slips = List.filled(cells + 1, 0.0), log_ways = 0.0
  for slips in reverse 1..cells + 1 {
    by_slips[slips] = risk
    log_rest = if slips == cells { 0.0 } else { F64(cells - slips) * log_steady }
    risk += (log_ways + F64(slips) * log_within + log_rest).exp()
    log_ways += (F64(slips) / F64(cells - slips + 1)).ln()
  }

  by_slips[0] = risk
  by_slips
}
