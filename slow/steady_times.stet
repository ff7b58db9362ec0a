// Looks for a jump in the time to open a block, under moduli that take over a minute unoptimized.

import /support/codes { code_for }
import /test/many_slips { is_steady }

fn main() -> u8 {
  for (cells, modulus) in [(59_048, 3), (65_535, 4), (15_624, 5), (16_806, 7), (32_767, 8)] {
    if not is_steady(code_for(8, cells, modulus, slips: 700, down: 1, up: 1)) { return 1 }
  }

  0
}
