// Lists the available codes for a histogram, and picks the roomiest that's safe enough.

import ./design { Design, Promise, Shape }
import ./drifts { Drifts }
import ./field { Modulus }
import ./generator { check_count, check_counts }
import ./layout { Layout }
import ./risk { Reach, best_reach, covered, is_possible, risks }

pub data Choice {
  design: Design,
  // How many bytes a block holds.
  capacity: Size,
  // The chance that a block's slips break the design's promise.
  risk: F64,
}

// How many bytes a block holds with this modulus and strength, or 0 if that code isn't available.
pub spec fn room_for(shape: Shape, modulus: Modulus, slips: u16) -> Int {
  if modulus > shape.levels or not field.is_available(modulus) { return 0 }
  order = field.order_for(modulus, shape.cells) else return 0
  capacity_with(shape, modulus, min(check_count(modulus, order, slips), shape.cells)) else 0
}

// The risk of this modulus and strength, with the reach that suits them.
pub spec fn risk_for(shape: Shape, drifts: Drifts, modulus: Modulus, slips: u16) -> F64? {
  (try risks_at_best_reach(shape, drifts, modulus)).get(slips)
}

// Whether this modulus and strength are available, and meet the target.
pub spec fn is_safe_enough(
  shape: Shape,
  drifts: Drifts,
  modulus: Modulus,
  slips: u16,
  max_risk: F64,
) -> Bool {
  room_for(shape, modulus, slips) > 0
    and risk_for(shape, drifts, modulus, slips) is some(risk)
    and risk <= max_risk
}

// Whether the design is an available one for this shape, and has the capacity and risk that are
// stated. Its promise has the reach that the risk is for, and no other reach covers more slips.
pub spec fn Choice.is_true(self, shape: Shape, drifts: Drifts) -> Bool {
  reach = Reach { down: @design.promise.down, up: @design.promise.up }
  @design.shape == shape
    and @design.tells_slips_apart()
    and @capacity > 0
    and @capacity == room_for(shape, @design.modulus, @design.promise.slips)
    and identical(risk_for(shape, drifts, @design.modulus, @design.promise.slips), some(@risk))
    and reach_for(shape, drifts, @design.modulus) == reach
    and every other: Reach {
      if is_possible(other, shape.levels, @design.modulus) {
        covered(drifts, shape.levels, @design.modulus, other)
          <= covered(drifts, shape.levels, @design.modulus, reach)
      }
    }
}

// Claims call code through these three. To a claim, a call that panics gives none.
fn capacity_with(shape: Shape, modulus: Modulus, check_cells: Size) -> Size? {
  Layout.new(shape, modulus, check_cells).capacity
}

fn reach_for(shape: Shape, drifts: Drifts, modulus: Modulus) -> Reach? {
  best_reach(drifts, shape.levels, modulus)
}

fn risks_at_best_reach(shape: Shape, drifts: Drifts, modulus: Modulus) -> List<F64>? {
  risks(drifts, shape, modulus, best_reach(drifts, shape.levels, modulus))
}

spec fn lists(choices: [Choice], modulus: Modulus, slips: u16) -> Bool {
  any choice in choices {
    choice.design.modulus == modulus and choice.design.promise.slips == slips
  }
}

// Returns each modulus at each strength that leaves room for data, up to a slip in every cell, with
// the reach that suits it.
pub fn available_codes(shape: Shape, drifts: Drifts) -> List<Choice> {
  claim every choice in result { choice.is_true(shape, drifts) }
  claim every modulus: Modulus {
    every slips: u16 {
      if slips <= shape.cells and room_for(shape, modulus, slips) > 0 {
        lists(result, modulus, slips)
      }
    }
  }

  var choices = List<Choice>()
  for modulus in 2..shape.levels + 1 { choices.append(codes_with(shape, drifts, modulus)) }

  choices
}

fn codes_with(shape: Shape, drifts: Drifts, modulus: Modulus) -> List<Choice> {
  require modulus <= shape.levels
  claim every choice in result { choice.is_true(shape, drifts) }
  claim every slips: u16 {
    if slips <= shape.cells and room_for(shape, modulus, slips) > 0 {
      lists(result, modulus, slips)
    }
  }

  if not field.is_available(modulus) { return [] }
  order = field.order_for(modulus, shape.cells) else return []
  reach = best_reach(drifts, shape.levels, modulus)
  by_slips = risks(drifts, shape, modulus, reach)
  var choices = List<Choice>()
  for slips, checks in check_counts(modulus, order, u16(shape.cells)) {
    invariant every fewer: u16 {
      if fewer < slips and room_for(shape, modulus, fewer) > 0 { lists(choices, modulus, fewer) }
    }

    capacity = Layout.new(shape, modulus, min(checks, shape.cells)).capacity
    prove capacity == room_for(shape, modulus, u16(slips))
    if capacity == 0 { continue }
    promise = Promise { slips: u16(slips), down: reach.down, up: reach.up }
    design = Design { shape, modulus, promise }
    choices.push(Choice { design, capacity, risk: by_slips[slips] })
  }

  choices
}

// Of several that are equally roomy, this returns the safest, and then the first.
pub fn roomiest(choices: [Choice], max_risk: F64) -> Choice? {
  claim (result is none) == every choice in choices { not (choice.risk <= max_risk) }
  claim if result is some(best) {
    best.risk <= max_risk and any choice in choices { identical(choice, best) }
  }

  claim if result is some(best) {
    every choice in choices {
      if choice.risk <= max_risk { choice.capacity <= best.capacity }
    }
  }

  var best: Choice? = none
  for choice in choices {
    if choice.risk <= max_risk and (best is not some(other) or choice.is_better_than(other)) {
      best = choice
    }
  }

  best
}

fn Choice.is_better_than(self, other: Choice) -> Bool {
  @capacity > other.capacity or (@capacity == other.capacity and @risk < other.risk)
}
