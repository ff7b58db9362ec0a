// Works out from a histogram which slips to promise, and how likely a block is to break the
// promise.
//
// Cells are taken to drift independently, and in the histogram's proportions once it's weighted.

import ./design { Cells, Levels }
import ./drifts { Drifts }
import ./field { Modulus }

pub data Reach { down: u8, up: u8 }

// What a cell that rose counts for, and what any other does. They're whole numbers, so that no
// count is rounded.
pub data Weights { rise: Levels, other: Levels }

// A check cell only takes the levels below a multiple of the modulus. Those left out are the ones
// with least room to rise, so stored cells rise more often than an even test pattern's do. A
// histogram can't say which levels drifted, so this supposes that all of its rises were from the
// levels that are used.
pub fn Weights.new(levels: Levels, modulus: Modulus) -> Weights {
  require modulus <= levels
  claim result.rise == levels
  claim result.other % modulus == 0 and result.other <= levels < result.other + modulus

  Weights { rise: levels, other: levels / modulus * modulus }
}

spec fn Weights.weigh(self, drift: Int, count: Int) -> Int {
  count * if drift > 0 { @rise } else { @other }
}

// The weight of a histogram's cells that stayed put, slipped within a reach, and slipped beyond it.
data Tally { steady: i128 = 0, within: i128 = 0, beyond: i128 = 0 }

// The weight of a histogram's cells that slipped within a reach.
pub spec fn covered(drifts: Drifts, weights: Weights, reach: Reach) -> Int {
  drifts.entry_list().sum(entry => if is_within(entry.key, reach) {
    weights.weigh(entry.key, entry.value)
  } else {
    0
  })
}

spec fn is_within(drift: Int, reach: Reach) -> Bool {
  drift != 0 and -Int(reach.down) <= drift <= reach.up
}

fn tally(drifts: Drifts, weights: Weights, reach: Reach) -> Tally {
  claim result.within == covered(drifts, weights, reach)

  var counts = Tally {}, extra = i128(0)
  for drift, count in drifts {
    weight = i128(count) * if drift > 0 { weights.rise } else { weights.other }
    extra += weight - i128(count) * weights.other
    if drift == 0 {
      counts.steady += weight
    } else if -Int(reach.down) <= drift <= reach.up {
      counts.within += weight
    } else {
      counts.beyond += weight
    }
  }

  // The extra rises come from the steady cells, while any are left.
  counts.steady -= min(extra, counts.steady)
  counts
}

// Whether a cell has room for such slips, and the modulus can tell them apart.
pub spec fn is_possible(reach: Reach, levels: Levels, modulus: Modulus) -> Bool {
  reach.down < levels
    and reach.up < levels
    and (modulus == levels or Int(reach.down) + Int(reach.up) < modulus)
}

// Returns the reach that covers the most slips, of those that the modulus can tell apart.
pub fn best_reach(drifts: Drifts, weights: Weights, levels: Levels, modulus: Modulus) -> Reach {
  claim modulus == levels or Int(result.down) + Int(result.up) < modulus
  claim every other: Reach {
    if is_possible(other, levels, modulus) {
      covered(drifts, weights, other) <= covered(drifts, weights, result)
    }
  }

  widest = u8(modulus - 1)
  if modulus == levels {
    whole = Reach { down: widest, up: widest }

    return trimmed(drifts, weights, whole)
  }

  var best = Reach { down: 0, up: 0 }, most = i128(0)
  for down in 0..modulus {
    invariant most <= covered(drifts, weights, best)
    invariant every other: Reach {
      if other.down < down and Int(other.down) + Int(other.up) < modulus {
        covered(drifts, weights, other) <= most
      }
    }

    reach = Reach { down: u8(down), up: widest - u8(down) }

    // Only the widest reaches need trying, since one that lies inside another covers no more.
    prove every other: Reach {
      if other.down <= reach.down and other.up <= reach.up {
        covered(drifts, weights, other) <= covered(drifts, weights, reach)
      }
    }

    within = tally(drifts, weights, reach).within
    if within > most { (best, most) = (reach, within) }
  }

  trimmed(drifts, weights, best)
}

// A remainder that no observed slip needs is left over, so that it can give away a damaged block.
fn trimmed(drifts: Drifts, weights: Weights, reach: Reach) -> Reach {
  claim result.down <= reach.down and result.up <= reach.up
  claim covered(drifts, weights, result) == covered(drifts, weights, reach)

  var seen = Reach { down: 0, up: 0 }
  for drift, count in drifts {
    invariant every other, cells in drifts {
      if not _rest.has(other) and cells > 0 and is_within(other, reach) { is_within(other, seen) }
    }

    if count == 0 or drift < -Int(reach.down) or drift > reach.up { continue }
    if drift < 0 {
      seen.down = max(seen.down, u8(-drift))
    } else {
      seen.up = max(seen.up, u8(drift))
    }
  }

  seen
}

// Dividing first keeps a whole number of cells the same under any weights, to the last bit. So two
// moduli that are judged on the same counts have equal risks.
fn Weights.in_cells(self, weight: i128) -> F64 {
  F64(weight / @other) + F64(weight % @other) / F64(@other)
}

// Returns, for each number of slips from 0 to `cells`, the chance that a block has more than that
// many or has one beyond the reach. The histogram mustn't be empty.
pub fn risks(drifts: Drifts, weights: Weights, reach: Reach, cells: Cells) -> List<F64> {
  claim result.size == cells + 1

  counts = tally(drifts, weights, reach)
  total = weights.in_cells(counts.steady + counts.within + counts.beyond)
  log_steady = (weights.in_cells(counts.steady) / total).ln()
  log_within = (weights.in_cells(counts.within) / total).ln()

  // Adding up the ways to fail keeps the digits of a tiny risk, where subtracting from 1 wouldn't.
  var risk = 0.0 - (F64(cells) * (-weights.in_cells(counts.beyond) / total).log1p()).expm1()
  var by_slips = List.filled(cells + 1, 0.0), log_ways = 0.0
  for slips in reverse 1..cells + 1 {
    by_slips[slips] = risk
    log_rest = if slips == cells { 0.0 } else { F64(cells - slips) * log_steady }
    risk += (log_ways + F64(slips) * log_within + log_rest).exp()
    log_ways += (F64(slips) / F64(cells - slips + 1)).ln()
  }

  by_slips[0] = risk
  by_slips
}
