import random
import slips { Code, Design, Drifts, NoChoice, Promise, Shape, choose }
import /support/codes { code_for, design_for, meter_design, meter_drifts, steady }
import /support/damage { after_heat }

test "the modulus follows the drifts that really happen" {
  shape = Shape { levels: 16, cells: 250 }
  leaking = choose(shape, Map.of_pairs([(0, 9990), (-1, 10)]), 1e-6)
  expect leaking.design == design_for(16, 250, 2, slips: 5, down: 1, up: 0)
  expect leaking.capacity == 120

  wandering = choose(shape, Map.of_pairs([(0, 9990), (-1, 4), (1, 4), (2, 2)]), 1e-6)
  expect wandering.design == design_for(16, 250, 4, slips: 5, down: 1, up: 2)
}

test "a drift that's rarer than the target costs nothing" {
  shape = Shape { levels: 16, cells: 250 }
  drifts: Drifts = Map.of_pairs([(0, 999_000_000_000), (1, 1_000_000_000), (-6, 1)])
  expect choose(shape, drifts, 1e-6).design.modulus == 2
  expect choose(shape, drifts, 1e-12).design == design_for(16, 250, 16, slips: 9, down: 6, up: 1)
}

test "strength that costs no bytes is taken" {
  // These cells hold 190 bits. No checks would meet the target, and one slip's six leave 23 bytes
  // too.
  choice = choose(Shape { levels: 32, cells: 38 }, Map.of_pairs([(0, 9999), (1, 1)]), 0.5)
  expect choice.capacity == 23 and choice.design == design_for(32, 38, 2, slips: 1, down: 0, up: 1)
}

test "memory that never slips is all data, once enough of it has been measured" {
  shape = Shape { levels: 8, cells: 64 }
  expect choose(shape, steady(1000), 1e-9) fails :too_few_cells

  choice = choose(shape, steady(64_000_000_000), 1e-9)
  expect choice.capacity == 24 and choice.risk == 0.0
}

test "a few steady cells aren't trusted" {
  expect choose(meter_design.shape, steady(each(1, 1000)), 1e-9) fails :too_few_cells
  expect choose(meter_design.shape, Map.of_pairs([(0, 1000), (-1, 0)]), 1e-9) fails :too_few_cells
  expect NoChoice.too_few_cells.text()
    == "no slips were seen, and too few cells were measured for this target"

  choice = choose(meter_design.shape, steady(1_000_000_000_000), 1e-9)
  expect choice.design.promise.slips == 0 and choice.capacity == 90
}

test "steady cells are enough once they number the block's cells divided by the target" {
  choice = choose(meter_design.shape, steady(960), 0.25)
  expect choice.design.promise.slips == 0 and choice.capacity == 90
  expect choose(meter_design.shape, steady(959), 0.25) fails :too_few_cells
}

type Thousandths = Int where 1 <= it <= 999
type Places = Int where 0 <= it <= 7

// The fewest cells are worked out in whole numbers, from the target as it's written in decimal.
test "any block and target need just that many steady cells, or else one slip" (
  cells: ShortBlock,
  digits: Thousandths,
  more_places: Places,
  drift: slips.Drift,
) {
  shape = Shape { levels: 256, cells }
  max_risk = F64.from_decimal(digits, -3 - more_places)
  fewest = u64((cells * 10.pow(3 + more_places)).ceil_div(digits))
  expect choose(shape, steady(fewest), max_risk).capacity == cells

  var drifts = steady(fewest - 1)
  if drift != 0 { drifts[drift] = 0 }
  expect choose(shape, drifts, max_risk) fails :too_few_cells

  if drift == 0 { return }
  drifts[drift] = 1
  _ = choose(shape, drifts, max_risk) catch :target_out_of_reach { return }
}

test "one slip is enough for a histogram to be taken at its word" {
  choice = choose(meter_design.shape, Map.of_pairs([(0, 999), (-1, 1)]), 1e-9)
  expect choice.design == design_for(8, 240, 2, slips: 7, down: 1, up: 0)
  expect choice.capacity == 83
}

test "choose promises no rise as large as the number of levels, though a design can" {
  shape = Shape { levels: 8, cells: 63 }
  expect choose(shape, Map.of_pairs([(0, 999_999), (8, 1)]), 1e-9) fails :target_out_of_reach
  expect code_for(8, 63, 8, slips: 2, down: 0, up: 8).capacity() == 21
}

test "a short block gets a code, even if every cell has to be a check" {
  drifts: Drifts = Map.of_pairs([(-1, 340), (0, 99_660)])
  expect choose(Shape { levels: 8, cells: 16 }, drifts, 1e-9).capacity == 4
  expect choose(Shape { levels: 8, cells: 32 }, drifts, 1e-9).capacity == 8
}

test "cells that always slip are mended by a promise for every cell" {
  choice = choose(Shape { levels: 8, cells: 64 }, Map.of_pairs([(1, 1)]), 0.1)
  expect choice.design == design_for(8, 64, 2, slips: 64, down: 0, up: 1)
  expect choice.capacity == 16 and choice.risk == 0.0

  code = Code.new(choice.design)
  expect code.mend(code.encode("bay 12 paid 2.50").map(level => level + 1)).bytes
    == "bay 12 paid 2.50".bytes
}

test "a choice that can't be made says why" {
  shape = Shape { levels: 8, cells: 64 }
  drifts: Drifts = Map.of_pairs([(0, 1000), (1, 1)])
  expect choose(shape, drifts, each(0.0, 1.0, -0.5, F64.nan())) fails :bad_target
  expect choose(shape, Map(), 0.1) fails :empty_histogram
  expect choose(shape, Map.of_pairs([(1, 0)]), 0.1) fails :empty_histogram
  expect choose(shape, Map.of_pairs([(-2, 1), (2, 1)]), 0.1) fails :target_out_of_reach
  expect choose(Shape { levels: 8, cells: 2 }, drifts, 0.1) fails :target_out_of_reach

  // Too few cells come after a bad target and an empty histogram, and before a lack of room.
  expect choose(shape, steady(1), 0.0) fails :bad_target
  expect choose(shape, steady(0), 0.1) fails :empty_histogram
  expect choose(Shape { levels: 8, cells: 2 }, steady(19), 0.1) fails :too_few_cells
  expect choose(Shape { levels: 8, cells: 2 }, steady(20), 0.1) fails :target_out_of_reach

  // No count is enough for this target.
  expect choose(shape, Map.of_pairs([(0, u64.max_value())]), 5e-324) fails :too_few_cells
}

type Counts = Map<Int, F64>

fn as_counted(drifts: Drifts) -> Counts {
  Map.of_pairs(drifts.map((drift, count) => (Int(drift), F64(count))))
}

// The counts that the codes of one modulus are judged on.
fn as_judged(drifts: Drifts, levels: Int, modulus: Int) -> Counts {
  var largest = modulus
  while largest + modulus <= levels { largest += modulus }

  var counts = as_counted(drifts)
  for drift, count in drifts {
    if drift <= 0 { continue }
    counts[drift] = F64(count) * F64(levels) / F64(largest)
    counts[0] = max(counts[0] - (counts[drift] - F64(count)), 0.0)
  }

  counts
}

// Follows a block a cell at a time, keeping the chance of each number of slips so far.
fn plain_risk(design: Design, drifts: Drifts) -> F64 {
  counts = as_judged(drifts, design.shape.levels, design.modulus)
  total = counts.values().sum()
  var chances = List.filled(Int(design.promise.slips) + 1, 0.0), broken = 0.0
  chances[0] = 1.0
  for _ in 0..design.shape.cells {
    var next = List.filled(chances.size, 0.0)
    for drift, count in counts {
      is_promised = -Int(design.promise.down) <= drift <= design.promise.up
      for so_far, chance in chances {
        after = so_far + Int(drift != 0)
        share = chance * count / total
        if is_promised and after < next.size { next[after] += share } else { broken += share }
      }
    }

    chances = next
  }

  broken
}

// Tries every design that `Code.new` accepts, for drifts from -2 to 2.
fn most_room(shape: Shape, drifts: Drifts, max_risk: F64) -> Int {
  Shape { levels, cells } = shape
  var most = 0
  for modulus in 2..=levels {
    for slips in 0..=cells {
      if (code_for(levels, cells, modulus, slips, 0, 0).capacity() catch _ { 0 }) <= most {
        continue
      }

      for reach in 0..9 {
        design = design_for(levels, cells, modulus, slips, down: reach / 3, up: reach % 3)
        if plain_risk(design, drifts) > max_risk { continue }
        most = max(most, Code.new(design).capacity() catch _ { 0 })
      }
    }
  }

  most
}

test "no design that meets the target is roomier than the one that's chosen" {
  set_time_limit(120s)
  shape = Shape { levels: each(2, 3, 4, 5, 6, 8, 9, 16), cells: each(6, 15, 16, 40) }
  var rng = random.new(shape.levels * 100 + shape.cells)
  for _ in 0..6 {
    var drifts: Drifts = Map.of_pairs([(0, 1_000_003)])
    for drift in -2..=2 {
      if drift != 0 and drift.abs() < shape.levels and rng.chance(0.6) {
        drifts[drift] = u64(rng.below(10.pow(rng.between(1, 5))))
      }
    }

    max_risk = 0.1.powi(rng.between(1, 8))
    if drifts.values().sum() == drifts[0] and F64(drifts[0]) * max_risk < F64(shape.cells) {
      expect choose(shape, drifts, max_risk) fails :too_few_cells
      drifts[0] = 1_000_000_000_000
    }

    most = most_room(shape, drifts, max_risk)
    if most == 0 {
      expect choose(shape, drifts, max_risk) fails :target_out_of_reach
      continue
    }

    choice = choose(shape, drifts, max_risk)
    expect choice.capacity == most and Code.new(choice.design).capacity() == most
    expect (choice.risk - plain_risk(choice.design, drifts)).abs() <= 1e-9 * choice.risk
    expect choice.risk <= max_risk
  }
}

type ShortBlock = Int where 1 <= it <= 255
type Step = Int where 0 <= it <= 3

// Levels that are further apart than the drifts reach need no code at all. This floor is worked out
// without asking the package what's available.
test "no block holds less than it would with its levels spaced apart" (
  levels: slips.Levels,
  cells: ShortBlock,
  down: Step,
  up: Step,
  unmoved: u16,
  strength: u16,
) {
  spacing = [2, 2, 3, 4, 5, 7, 7][down + up]
  floor = cells * max((levels / spacing).bit_width() - 1, 0) / 8
  if floor == 0 { return }

  shape = Shape { levels, cells }
  var drifts: Drifts = Map.of_pairs([(-down, 1), (up, 1)])
  drifts.get_or_insert(0, 0) += u64(unmoved)
  if down + up == 0 {
    expect choose(shape, drifts, 1e-9) fails :too_few_cells
    drifts[0] = 1_000_000_000_000
  }

  expect choose(shape, drifts, 1e-9).capacity >= floor
  expect code_for(levels, cells, spacing, strength, down, up).capacity() >= floor
}

test "the chosen code loses no more blocks than it says" {
  drifts: Drifts = Map.of_pairs([(0, 980), (-1, 12), (1, 8)])
  choice = choose(Shape { levels: 16, cells: 80 }, drifts, 0.1)
  code = Code.new(choice.design)
  var rng = random.new(7), lost = 0
  for _ in 0..2000 {
    bytes = rng.bytes(code.capacity())
    readings = after_heat(code.encode(bytes), 16, [(-1, 12), (1, 8)], edit rng)
    if (code.mend(readings).bytes catch _ { [] }) != bytes { lost += 1 }
  }

  expect 0 < lost and F64(lost) <= 2000.0 * choice.risk
}

// The risk for each number of promised slips up to `most`, if only the drifts from `-down` to `up`
// are covered.
fn plain_risks(counts: Counts, down: Int, up: Int, cells: Int, most: Int) -> List<F64> {
  total = counts.values().sum()
  var within = 0.0, beyond = 0.0
  for drift, count in counts {
    if drift < -down or drift > up {
      beyond += count / total
    } else if drift != 0 {
      within += count / total
    }
  }

  steady = counts[0] / total
  var by_slips = List.filled(most + 1, 0.0)
  for _ in 0..cells {
    for slips in reverse 0..most + 1 {
      after_a_slip = if slips == 0 { 1.0 } else { by_slips[slips - 1] }
      by_slips[slips] = beyond + within * after_a_slip + steady * by_slips[slips]
    }
  }

  by_slips
}

// Tries every modulus and every reach up to `widest`, each with the fewest slips that meet the
// target. The test of small blocks doesn't suppose that more slips never make more room.
fn most_room_at_fewest_slips(shape: Shape, drifts: Drifts, widest: Int, max_risk: F64) -> Int {
  var most = 0
  for modulus in 2..=shape.levels {
    counts = as_judged(drifts, shape.levels, modulus)
    var safe = List<Design>()
    for down in 0..=widest {
      for up in 0..=widest {
        by_slips = plain_risks(counts, down, up, shape.cells, 40)
        if by_slips.find_where(risk => risk <= max_risk) is some(slips) {
          safe.push(design_for(shape.levels, shape.cells, modulus, slips, down, up))
        }
      }
    }

    for tried in safe.sorted_by(design => design.promise.slips) {
      code = Code.new(tried) catch _ { continue }
      most = max(most, code.capacity())
      break
    }
  }

  most
}

test "nor is one roomier in long blocks, with many levels and wide drifts" {
  set_time_limit(120s)
  (levels, cells, widest) = each(
    (8, 240, 7),
    (7, 342, 6),
    (6, 728, 2),
    (6, 729, 2),
    (27, 1000, 4),
    (32, 1023, 5),
    (32, 1024, 5),
    (100, 120, 9),
    (256, 60, 12),
    (256, 256, 6),
    (10, 15_624, 2),
    (10, 15_625, 2),
    (9, 59_049, 1),
    (16, 65_535, 1),
  )
  shape = Shape { levels, cells }
  var rng = random.new(cells)
  for _ in 0..3 {
    // A block has at most four slips on average, so no target here needs more than 40.
    var drifts: Drifts = Map.of_pairs([(0, u64(cells * widest * 500_000_000))])
    for drift in -widest..=widest {
      if drift != 0 { drifts[drift] = u64(rng.below(10.pow(rng.between(0, 9)))) }
    }

    max_risk = 0.1.powi(rng.between(1, 9))
    choice = choose(shape, drifts, max_risk)
    expect choice.capacity == most_room_at_fewest_slips(shape, drifts, widest, max_risk)
    expect Code.new(choice.design).capacity() == choice.capacity

    Promise { slips, down, up } = choice.design.promise
    counts = as_judged(drifts, levels, choice.design.modulus)
    risk = plain_risks(counts, down, up, cells, slips)[slips]
    expect (choice.risk - risk).abs() <= 1e-7 * risk
  }
}

// The histogram is of 100,000 cells, and the target is one block in 1,000.
fn choice_for(levels: Int, cells: Int, slipped: [(slips.Drift, u64)]) -> slips.Choice {
  var drifts: Drifts = Map.of_pairs(slipped)
  drifts[0] = u64(100_000 - drifts.values().sum())
  choose(Shape { levels, cells }, drifts, 1e-3)
}

fn rounds_to(risk: F64, three_figures: F64) -> Bool {
  (risk - three_figures).abs() <= 0.005 * 10.0.pow(three_figures.log10().floor())
}

test "cells that rise get a modulus that divides their levels, if that's the roomiest" {
  four = choice_for(4, 2000, [(1, 3250), (2, 500)])
  expect four.design == design_for(4, 2000, 4, slips: 103, down: 0, up: 2)
  expect four.capacity == 275 and rounds_to(four.risk, 7.01e-4)

  eight = choice_for(8, 2000, [(1, 3625), (2, 750)])
  expect eight.design == design_for(8, 2000, 4, slips: 117, down: 0, up: 2)
  expect eight.capacity == 494 and rounds_to(eight.risk, 8.49e-4)
}

test "a modulus that doesn't divide the levels is judged on more rises" {
  five = choice_for(5, 1000, [(1, 4000)])
  expect five.design == design_for(5, 1000, 2, slips: 73, down: 0, up: 1)
  expect five.capacity == 193 and rounds_to(five.risk, 6.48e-4)
}

test "falls are taken as they were counted, and so are rises if the modulus divides the levels" {
  falling = choice_for(8, 2000, [(-1, 3625), (-2, 750)])
  expect falling.design == design_for(8, 2000, 3, slips: 117, down: 2, up: 0)
  expect falling.capacity == 498 and rounds_to(falling.risk, 8.49e-4)

  first = choose(meter_design.shape, meter_drifts(), 1e-9)
  expect first.design == meter_design
  expect first.capacity == 74 and rounds_to(first.risk, 8.19e-10)
}

type FewLevels = Int where 2 <= it <= 16
type MiddlingBlock = Int where 200 <= it <= 1200

// How many of 10,000 cells are pushed by each number of steps, from -2 to 2.
type Push = Int where 0 <= it <= 200
data Heat { falls: [Push; 2], rises: [Push; 2] }

// The drifts of 10,000 copies of these cells, none of which can be pushed past either end.
fn drifts_in(heat: Heat, cells: [u8], levels: Int) -> Drifts {
  steady = 10_000 - heat.falls.sum() - heat.rises.sum()
  pushes = [heat.falls[1], heat.falls[0], steady, heat.rises[0], heat.rises[1]]
  var drifts: Drifts = Map()
  for level in 0..levels {
    count = cells.count(cell => cell == level)
    for i, pushed in pushes {
      drifts.get_or_insert((level + i - 2).clamp(0, levels - 1) - level, 0) += u64(count * pushed)
    }
  }

  drifts
}

// This knows nothing of how a code is judged. It heats the levels that are really stored. The risk
// is an estimate, so it allows for twice the target.
test "in any heat, a code that's chosen from an even pattern keeps sealed blocks near its target" (
  levels: FewLevels,
  cells: MiddlingBlock,
  heat: Heat,
) {
  measured = drifts_in(heat, List.filled_by(1000 * levels, cell => u8(cell % levels)), levels)
  choice = choose(Shape { levels, cells }, measured, 1e-3) catch :target_out_of_reach { return }
  if choice.capacity <= 12 { return }
  sealed = Code.new(choice.design).seal(List.filled(choice.capacity - 12, u8(0xff)), spares: 49)

  Promise { slips, down, up } = choice.design.promise
  counts = as_counted(drifts_in(heat, sealed, levels))
  expect plain_risks(counts, down, up, cells, slips)[slips] <= 2e-3
}
