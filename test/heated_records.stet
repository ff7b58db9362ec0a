// Chooses a code for cells that only rise, and counts the sealed blocks that it loses in that heat.

import random
import slips { Code, Drift, Drifts, Shape }
import /support/damage { after_heat }

// Heat raises 4% of cells by one and 1% by two, but never past the top level.
const heat: List<(Drift, Size)> = [(1, 40), (2, 10)]

// The target is one block in 1,000, and this allows for twice that.
pub fn is_near_target(hundreds_of_blocks: Int) -> Bool {
  // These are what an even test pattern gives in that heat.
  for (levels, steady, by_one, by_two) in [(4, 96_250, 3250, 500), (8, 95_625, 3625, 750)] {
    drifts: Drifts = Map.of_pairs([(0, u64(steady)), (1, u64(by_one)), (2, u64(by_two))])
    code = Code.new(slips.choose(Shape { levels, cells: 2000 }, drifts, 1e-3).design)
    written = code.seal(List.filled(100 * (code.capacity() - 12), u8(0xff)), spares: 0)

    var rng = random.new(levels), lost = 0
    for _ in 0..hundreds_of_blocks {
      opened = code.open(after_heat(written, levels, heat, edit rng))
      lost += opened.blocks.count(state => state is :lost)
    }

    if 5 * lost >= hundreds_of_blocks {
      Log.line("with {levels} levels, {lost} of {100 * hundreds_of_blocks} blocks were lost")
      return false
    }
  }

  true
}

fn main() -> u8 {
  if is_near_target(hundreds_of_blocks: 30) { 0 } else { 1 }
}
