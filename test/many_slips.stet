// Opens records whose long blocks have hundreds of slips, and compares the times.

import slips { Code }
import /support/codes { code_for }
import /support/timing { time_to_open }

// Whether a block with `more` slips takes over twice as long as one with `fewer`. A busy machine
// can make it seem so, but not every time.
fn is_much_slower(code: Code, fewer: Int, more: Int) -> Bool {
  for _ in 0..9 {
    if time_to_open(code, 1, more) <= time_to_open(code, 1, fewer) * 2 { return false }
  }

  Log.line("with modulus {code.design.modulus}, {more} slips take over twice as long as {fewer}")
  true
}

// Whether the time grows steadily up to the promise, with no jump at any number of slips.
pub fn is_steady(code: Code) -> Bool {
  var fewer = 2
  while fewer < code.design.promise.slips {
    more = min(fewer + fewer.ceil_div(8), code.design.promise.slips)
    if is_much_slower(code, fewer, more) { return false }
    fewer = more
  }

  true
}

fn main() -> u8 {
  if not is_steady(code_for(8, 65_535, 2, slips: 700, down: 1, up: 0)) { return 1 }

  code = code_for(8, 65_535, 4, slips: 385, down: 1, up: 1)
  if is_much_slower(code, 64, 65) { return 1 }

  // bench/main.stet shows this time, since the scripts here aren't optimized.
  _ = time_to_open(code, blocks: 32, falls: 278)
  0
}
