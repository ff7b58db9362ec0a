// Compares `choose` with slow searches that work out their own risks, and with simulated drift.

import random
import slips { Code, Design, Drifts, Promise, Shape, choose }
import /support/codes { code_for, design_for }
import /support/damage { after_heat }

type Counts = Map<Int, F64>

fn as_counted(drifts: Drifts) -> Counts {
  Map.of_pairs(drifts.map((drift, count) => (Int(drift), F64(count))))
}

// The counts that the codes of one modulus are judged on.
fn as_judged(drifts: Drifts, levels: Int, modulus: Int) -> Counts {
  var largest = modulus
  while largest + modulus <= levels { largest += modulus }

  var counts = as_counted(drifts)
  for drift, count in drifts {
    if drift <= 0 { continue }
    counts[drift] = F64(count) * F64(levels) / F64(largest)
    counts[0] = max(counts[0] - (counts[drift] - F64(count)), 0.0)
  }

  counts
}

// Follows a block a cell at a time, keeping the chance of each number of slips so far.
fn plain_risk(design: Design, drifts: Drifts) -> F64 {
  counts = as_judged(drifts, design.shape.levels, design.modulus)
  total = counts.values().sum()
  var chances = List.filled(Int(design.promise.slips) + 1, 0.0), broken = 0.0
  chances[0] = 1.0
  for _ in 0..design.shape.cells {
    var next = List.filled(chances.size, 0.0)
    for drift, count in counts {
      is_promised = -Int(design.promise.down) <= drift <= design.promise.up
      for so_far, chance in chances {
        after = so_far + Int(drift != 0)
        share = chance * count / total
        if is_promised and after < next.size { next[after] += share } else { broken += share }
      }
    }

    chances = next
  }

  broken
}

// Tries every design that `Code.new` accepts, for drifts from -2 to 2.
fn most_room(shape: Shape, drifts: Drifts, max_risk: F64) -> Int {
  Shape { levels, cells } = shape
  var most = 0
  for modulus in 2..=levels {
    for slips in 0..=cells {
      if (code_for(levels, cells, modulus, slips, 0, 0).capacity() catch _ { 0 }) <= most {
        continue
      }

      for reach in 0..9 {
        design = design_for(levels, cells, modulus, slips, down: reach / 3, up: reach % 3)
        if plain_risk(design, drifts) > max_risk { continue }
        most = max(most, Code.new(design).capacity() catch _ { 0 })
      }
    }
  }

  most
}

test "no design that meets the target is roomier than the one that's chosen" {
  set_time_limit(120s)
  shape = Shape { levels: each(2, 3, 4, 5, 6, 8, 9, 16), cells: each(6, 15, 16, 40) }
  var rng = random.new(shape.levels * 100 + shape.cells)
  for _ in 0..6 {
    var drifts: Drifts = Map.of_pairs([(0, 1_000_003)])
    for drift in -2..=2 {
      if drift != 0 and drift.abs() < shape.levels and rng.chance(0.6) {
        drifts[drift] = u64(rng.below(10.pow(rng.between(1, 5))))
      }
    }

    max_risk = 0.1.powi(rng.between(1, 8))
    if drifts.values().sum() == drifts[0] and F64(drifts[0]) * max_risk < F64(shape.cells) {
      expect choose(shape, drifts, max_risk) fails :too_few_cells
      drifts[0] = 1_000_000_000_000
    }

    most = most_room(shape, drifts, max_risk)
    if most == 0 {
      expect choose(shape, drifts, max_risk) fails :target_out_of_reach
      continue
    }

    choice = choose(shape, drifts, max_risk)
    expect choice.capacity == most and Code.new(choice.design).capacity() == most
    expect (choice.risk - plain_risk(choice.design, drifts)).abs() <= 1e-9 * choice.risk
    expect choice.risk <= max_risk
  }
}

type ShortBlock = Int where 1 <= it <= 255
type Step = Int where 0 <= it <= 3

// Levels that are further apart than the drifts reach need no code at all. This floor is worked out
// without asking the package what's available.
test "no block holds less than it would with its levels spaced apart" (
  levels: slips.Levels,
  cells: ShortBlock,
  down: Step,
  up: Step,
  unmoved: u16,
  strength: u16,
) {
  spacing = [2, 2, 3, 4, 5, 7, 7][down + up]
  floor = cells * max((levels / spacing).bit_width() - 1, 0) / 8
  if floor == 0 { return }

  shape = Shape { levels, cells }
  var drifts: Drifts = Map.of_pairs([(-down, 1), (up, 1)])
  drifts.get_or_insert(0, 0) += u64(unmoved)
  if down + up == 0 {
    expect choose(shape, drifts, 1e-9) fails :too_few_cells
    drifts[0] = 1_000_000_000_000
  }

  expect choose(shape, drifts, 1e-9).capacity >= floor
  expect code_for(levels, cells, spacing, strength, down, up).capacity() >= floor
}

test "the chosen code loses no more blocks than it says" {
  drifts: Drifts = Map.of_pairs([(0, 980), (-1, 12), (1, 8)])
  choice = choose(Shape { levels: 16, cells: 80 }, drifts, 0.1)
  code = Code.new(choice.design)
  var rng = random.new(7), lost = 0
  for _ in 0..2000 {
    bytes = rng.bytes(code.capacity())
    readings = after_heat(code.encode(bytes), 16, [(-1, 12), (1, 8)], edit rng)
    if (code.mend(readings).bytes catch _ { [] }) != bytes { lost += 1 }
  }

  expect 0 < lost and F64(lost) <= 2000.0 * choice.risk
}

// The risk for each number of promised slips up to `most`, if only the drifts from `-down` to `up`
// are covered.
fn plain_risks(counts: Counts, down: Int, up: Int, cells: Int, most: Int) -> List<F64> {
  total = counts.values().sum()
  var within = 0.0, beyond = 0.0
  for drift, count in counts {
    if drift < -down or drift > up {
      beyond += count / total
    } else if drift != 0 {
      within += count / total
    }
  }

  steady = counts[0] / total
  var by_slips = List.filled(most + 1, 0.0)
  for _ in 0..cells {
    for slips in reverse 0..most + 1 {
      after_a_slip = if slips == 0 { 1.0 } else { by_slips[slips - 1] }
      by_slips[slips] = beyond + within * after_a_slip + steady * by_slips[slips]
    }
  }

  by_slips
}

// Tries every modulus and every reach up to `widest`, each with the fewest slips that meet the
// target. The test of small blocks doesn't suppose that more slips never make more room.
fn most_room_at_fewest_slips(shape: Shape, drifts: Drifts, widest: Int, max_risk: F64) -> Int {
  var most = 0
  for modulus in 2..=shape.levels {
    counts = as_judged(drifts, shape.levels, modulus)
    var safe = List<Design>()
    for down in 0..=widest {
      for up in 0..=widest {
        by_slips = plain_risks(counts, down, up, shape.cells, 40)
        if by_slips.find_where(risk => risk <= max_risk) is some(slips) {
          safe.push(design_for(shape.levels, shape.cells, modulus, slips, down, up))
        }
      }
    }

    for tried in safe.sorted_by(design => design.promise.slips) {
      code = Code.new(tried) catch _ { continue }
      most = max(most, code.capacity())
      break
    }
  }

  most
}

test "no safe design is roomier than the chosen one in long blocks, with many levels and wide drifts" {
  set_time_limit(120s)
  (levels, cells, widest) = each(
    (8, 240, 7),
    (7, 342, 6),
    (6, 728, 2),
    (6, 729, 2),
    (27, 1000, 4),
    (32, 1023, 5),
    (32, 1024, 5),
    (100, 120, 9),
    (256, 60, 12),
    (256, 256, 6),
    (10, 15_624, 2),
    (10, 15_625, 2),
    (9, 59_049, 1),
    (16, 65_535, 1),
  )
  shape = Shape { levels, cells }
  var rng = random.new(cells)
  for _ in 0..3 {
    // A block has at most four slips on average, so no target here needs more than 40.
    var drifts: Drifts = Map.of_pairs([(0, u64(cells * widest * 500_000_000))])
    for drift in -widest..=widest {
      if drift != 0 { drifts[drift] = u64(rng.below(10.pow(rng.between(0, 9)))) }
    }

    max_risk = 0.1.powi(rng.between(1, 9))
    choice = choose(shape, drifts, max_risk)
    expect choice.capacity == most_room_at_fewest_slips(shape, drifts, widest, max_risk)
    expect Code.new(choice.design).capacity() == choice.capacity

    Promise { slips, down, up } = choice.design.promise
    counts = as_judged(drifts, levels, choice.design.modulus)
    risk = plain_risks(counts, down, up, cells, slips)[slips]
    expect (choice.risk - risk).abs() <= 1e-7 * risk
  }
}

type FewLevels = Int where 2 <= it <= 16
type MiddlingBlock = Int where 200 <= it <= 1200

// How many of 10,000 cells are pushed by each number of steps, from -2 to 2.
type Push = Int where 0 <= it <= 200
data Heat { falls: [Push; 2], rises: [Push; 2] }

// The drifts of 10,000 copies of these cells, none of which can be pushed past either end.
fn drifts_in(heat: Heat, cells: [u8], levels: Int) -> Drifts {
  steady = 10_000 - heat.falls.sum() - heat.rises.sum()
  pushes = [heat.falls[1], heat.falls[0], steady, heat.rises[0], heat.rises[1]]
  var drifts: Drifts = Map()
  for level in 0..levels {
    count = cells.count(cell => cell == level)
    for i, pushed in pushes {
      drifts.get_or_insert((level + i - 2).clamp(0, levels - 1) - level, 0) += u64(count * pushed)
    }
  }

  drifts
}

// This knows nothing of how a code is judged. It heats the levels that are really stored. The risk
// is an estimate, so it allows for twice the target.
test "in any heat, a code that's chosen from an even pattern keeps sealed blocks near its target" (
  levels: FewLevels,
  cells: MiddlingBlock,
  heat: Heat,
) {
  measured = drifts_in(heat, List.filled_by(1000 * levels, cell => u8(cell % levels)), levels)
  choice = choose(Shape { levels, cells }, measured, 1e-3) catch :target_out_of_reach { return }
  if choice.capacity <= 12 { return }
  sealed = Code.new(choice.design).seal(List.filled(choice.capacity - 12, u8(0xff)), spares: 49)

  Promise { slips, down, up } = choice.design.promise
  counts = as_counted(drifts_in(heat, sealed, levels))
  expect plain_risks(counts, down, up, cells, slips)[slips] <= 2e-3
}
