// Worked cases of `choose`, and the histograms that it refuses.

import slips { Code, Drifts, Shape, choose }
import /src/choice { available_codes }
import /support/codes { code_for, design_for, meter_design, meter_drifts, steady }

test "the modulus follows the drifts that really happen" {
  shape = Shape { levels: 16, cells: 250 }
  leaking = choose(shape, Map.of_pairs([(0, 9990), (-1, 10)]), 1e-6)
  expect leaking.design == design_for(16, 250, 2, slips: 5, down: 1, up: 0)
  expect leaking.capacity == 120

  wandering = choose(shape, Map.of_pairs([(0, 9990), (-1, 4), (1, 4), (2, 2)]), 1e-6)
  expect wandering.design == design_for(16, 250, 4, slips: 5, down: 1, up: 2)
}

test "a drift that's rarer than the target costs nothing" {
  shape = Shape { levels: 16, cells: 250 }
  drifts: Drifts = Map.of_pairs([(0, 999_000_000_000), (1, 1_000_000_000), (-6, 1)])
  expect choose(shape, drifts, 1e-6).design.modulus == 2
  expect choose(shape, drifts, 1e-12).design == design_for(16, 250, 16, slips: 9, down: 6, up: 1)
}

test "strength that costs no bytes is taken" {
  // These cells hold 190 bits. No checks would meet the target, and one slip's six leave 23 bytes
  // too.
  choice = choose(Shape { levels: 32, cells: 38 }, Map.of_pairs([(0, 9999), (1, 1)]), 0.5)
  expect choice.capacity == 23 and choice.design == design_for(32, 38, 2, slips: 1, down: 0, up: 1)
}

test "memory that never slips is all data, once enough of it has been measured" {
  shape = Shape { levels: 8, cells: 64 }
  expect choose(shape, steady(1000), 1e-9) fails :too_few_cells

  choice = choose(shape, steady(64_000_000_000), 1e-9)
  expect choice.capacity == 24 and choice.risk == 0.0
}

test "a few steady cells aren't trusted" {
  expect choose(meter_design.shape, steady(each(1, 1000)), 1e-9) fails :too_few_cells
  expect choose(meter_design.shape, Map.of_pairs([(0, 1000), (-1, 0)]), 1e-9) fails :too_few_cells

  choice = choose(meter_design.shape, steady(1_000_000_000_000), 1e-9)
  expect choice.design.promise.slips == 0 and choice.capacity == 90
}

test "steady cells are enough once they number the block's cells divided by the target" {
  choice = choose(meter_design.shape, steady(960), 0.25)
  expect choice.design.promise.slips == 0 and choice.capacity == 90
  expect choose(meter_design.shape, steady(959), 0.25) fails :too_few_cells
}

type ShortBlock = Int where 1 <= it <= 255
type Thousandths = Int where 1 <= it <= 999
type Places = Int where 0 <= it <= 7

// The fewest cells are worked out in whole numbers, from the target as it's written in decimal.
test "any block and target need just that many steady cells, or else one slip" (
  cells: ShortBlock,
  digits: Thousandths,
  more_places: Places,
  drift: slips.Drift,
) {
  shape = Shape { levels: 256, cells }
  max_risk = F64.from_decimal(digits, -3 - more_places)
  fewest = u64((cells * 10.pow(3 + more_places)).ceil_div(digits))
  expect choose(shape, steady(fewest), max_risk).capacity == cells

  var drifts = steady(fewest - 1)
  if drift != 0 { drifts[drift] = 0 }
  expect choose(shape, drifts, max_risk) fails :too_few_cells

  if drift == 0 { return }
  drifts[drift] = 1
  _ = choose(shape, drifts, max_risk) catch :target_out_of_reach { return }
}

test "one slip is enough for a histogram to be taken at its word" {
  choice = choose(meter_design.shape, Map.of_pairs([(0, 999), (-1, 1)]), 1e-9)
  expect choice.design == design_for(8, 240, 2, slips: 7, down: 1, up: 0)
  expect choice.capacity == 83
}

test "choose promises no rise as large as the number of levels, though a design can" {
  shape = Shape { levels: 8, cells: 63 }
  expect choose(shape, Map.of_pairs([(0, 999_999), (8, 1)]), 1e-9) fails :target_out_of_reach
  expect code_for(8, 63, 8, slips: 2, down: 0, up: 8).capacity() == 21
}

test "a short block gets a code, even if every cell has to be a check" {
  drifts: Drifts = Map.of_pairs([(-1, 340), (0, 99_660)])
  expect choose(Shape { levels: 8, cells: 16 }, drifts, 1e-9).capacity == 4
  expect choose(Shape { levels: 8, cells: 32 }, drifts, 1e-9).capacity == 8
}

test "cells that always slip are mended by a promise for every cell" {
  choice = choose(Shape { levels: 8, cells: 64 }, Map.of_pairs([(1, 1)]), 0.1)
  expect choice.design == design_for(8, 64, 2, slips: 64, down: 0, up: 1)
  expect choice.capacity == 16 and choice.risk == 0.0

  code = Code.new(choice.design)
  expect code.mend(code.encode("bay 12 paid 2.50").map(level => level + 1)).bytes
    == "bay 12 paid 2.50".bytes
}

test "a choice that can't be made says why" {
  shape = Shape { levels: 8, cells: 64 }
  drifts: Drifts = Map.of_pairs([(0, 1000), (1, 1)])
  expect choose(shape, drifts, each(0.0, 1.0, -0.5, F64.nan())) fails :bad_target
  expect choose(shape, Map(), 0.1) fails :empty_histogram
  expect choose(shape, Map.of_pairs([(1, 0)]), 0.1) fails :empty_histogram
  expect choose(shape, Map.of_pairs([(-2, 1), (2, 1)]), 0.1) fails :target_out_of_reach
  expect choose(Shape { levels: 8, cells: 2 }, drifts, 0.1) fails :target_out_of_reach

  // Too few cells come after a bad target and an empty histogram, and before a lack of room.
  expect choose(shape, steady(1), 0.0) fails :bad_target
  expect choose(shape, steady(0), 0.1) fails :empty_histogram
  expect choose(Shape { levels: 8, cells: 2 }, steady(19), 0.1) fails :too_few_cells
  expect choose(Shape { levels: 8, cells: 2 }, steady(20), 0.1) fails :target_out_of_reach

  // No count is enough for this target.
  expect choose(shape, Map.of_pairs([(0, u64.max_value())]), 5e-324) fails :too_few_cells
}

// The histogram is of 100,000 cells, and the target is one block in 1,000.
fn choice_for(levels: Int, cells: Int, slipped: [(slips.Drift, u64)]) -> slips.Choice {
  var drifts: Drifts = Map.of_pairs(slipped)
  drifts[0] = u64(100_000 - drifts.values().sum())
  choose(Shape { levels, cells }, drifts, 1e-3)
}

fn rounds_to(risk: F64, three_figures: F64) -> Bool {
  (risk - three_figures).abs() <= 0.005 * 10.0.pow(three_figures.log10().floor())
}

test "cells that rise get a modulus that divides their levels, if that's the roomiest" {
  four = choice_for(4, 2000, [(1, 3250), (2, 500)])
  expect four.design == design_for(4, 2000, 4, slips: 103, down: 0, up: 2)
  expect four.capacity == 275 and rounds_to(four.risk, 7.01e-4)

  eight = choice_for(8, 2000, [(1, 3625), (2, 750)])
  expect eight.design == design_for(8, 2000, 4, slips: 117, down: 0, up: 2)
  expect eight.capacity == 494 and rounds_to(eight.risk, 8.49e-4)
}

test "a modulus that doesn't divide the levels is judged on more rises" {
  five = choice_for(5, 1000, [(1, 4000)])
  expect five.design == design_for(5, 1000, 2, slips: 73, down: 0, up: 1)
  expect five.capacity == 193 and rounds_to(five.risk, 6.48e-4)
}

test "falls are taken as they were counted, and so are rises if the modulus divides the levels" {
  falling = choice_for(8, 2000, [(-1, 3625), (-2, 750)])
  expect falling.design == design_for(8, 2000, 3, slips: 117, down: 2, up: 0)
  expect falling.capacity == 498 and rounds_to(falling.risk, 8.49e-4)

  first = choose(meter_design.shape, meter_drifts(), 1e-9)
  expect first.design == meter_design
  expect first.capacity == 74 and rounds_to(first.risk, 8.19e-10)
}

test "of equally roomy codes the safest is chosen, and of those the smallest modulus" {
  shape = Shape { levels: 8, cells: 23 }
  drifts: Drifts = Map.of_pairs([(0, 99_000), (-1, 900), (1, 100)])
  chosen = choose(shape, drifts, 0.01)
  expect chosen.design == design_for(8, 23, 4, slips: 2, down: 1, up: 1)
  expect chosen.capacity == 6 and rounds_to(chosen.risk, 1.52e-3)

  rivals = available_codes(shape, drifts).filter(code => code.capacity == 6 and code.risk <= 0.01)
  expect Set.of(rivals.map(code => code.design.modulus)).keys() == [3, 4, 5, 7, 8]
  safest = rivals.filter(code => code.risk <= chosen.risk)
  expect safest.map(code => (code.design.modulus, code.risk))
    == [(4, chosen.risk), (8, chosen.risk)]
}
