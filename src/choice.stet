// Lists the available codes for a histogram, and picks the roomiest that's safe enough.

import ./design { Design, Promise, Shape }
import ./drifts { Drifts }
import ./field
import ./generator { check_counts }
import ./layout { Layout }
import ./risk { best_reach, risks }

pub data Choice {
  design: Design,
  // How many bytes a block holds.
  capacity: Size,
  // The chance that a block's slips break the design's promise.
  risk: F64,
}

// Returns each modulus at each strength that leaves room for data, with the reach that suits it.
pub fn available_codes(shape: Shape, drifts: Drifts) -> List<Choice> {
  var choices = List<Choice>()
  for modulus in 2..shape.levels + 1 {
    if not field.is_available(modulus) { continue }
    order = field.order_for(modulus, shape.cells) else continue
    reach = best_reach(drifts, shape.levels, modulus)
    by_slips = risks(drifts, reach, shape.cells)
    for slips, check_cells in check_counts(modulus, order, shape.cells) {
      capacity = Layout.new(shape, modulus, check_cells).capacity
      if capacity == 0 { continue }
      promise = Promise { slips: u16(slips), down: reach.down, up: reach.up }
      design = Design { shape, modulus, promise }
      choices.push(Choice { design, capacity, risk: by_slips[slips] })
    }
  }

  choices
}

// Of several that are equally roomy, this returns the safest, and then the first.
pub fn roomiest(choices: [Choice], max_risk: F64) -> Choice? {
  claim (result is none) == every choice in choices { not (choice.risk <= max_risk) }
  claim if result is some(best) {
    best.risk <= max_risk and any choice in choices { identical(choice, best) }
  }

  claim if result is some(best) {
    every choice in choices {
      if choice.risk <= max_risk { choice.capacity <= best.capacity }
    }
  }

  var best: Choice? = none
  for choice in choices {
    if choice.risk <= max_risk and (best is not some(other) or choice.is_better_than(other)) {
      best = choice
    }
  }

  best
}

fn Choice.is_better_than(self, other: Choice) -> Bool {
  @capacity > other.capacity or (@capacity == other.capacity and @risk < other.risk)
}
