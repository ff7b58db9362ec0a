// Looks for a jump in the time to open a block, under moduli that take over a minute unoptimized.

import /test/many_slips { code_for, is_steady }

fn main() -> u8 {
  for (cells, modulus) in [(59_048, 3), (65_535, 4), (15_624, 5), (16_806, 7), (32_767, 8)] {
    if not is_steady(code_for(cells, modulus, most_slips: 700)) { return 1 }
  }

  0
}
