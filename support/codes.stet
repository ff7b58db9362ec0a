// The codes and histograms that the tests, the scripts and the benchmark share.

import slips { Code, Design, Drifts, Promise, Shape }

pub fn design_for(levels: Int, cells: Int, modulus: Int, slips: Int, down: Int, up: Int) -> Design {
  promise = Promise { slips: u16(slips), down: u8(down), up: u8(up) }
  Design { shape: Shape { levels, cells }, modulus, promise }
}

pub fn code_for(levels: Int, cells: Int, modulus: Int, slips: Int, down: Int, up: Int) -> Code {
  Code.new(design_for(levels, cells, modulus, slips, down, up))
}

// The parking meter of README.md. Its blocks hold 74 bytes, or 62 beside a seal.
pub const meter_design = design_for(8, 240, 4, slips: 11, down: 1, up: 1)

pub fn meter_code() -> Code { Code.new(meter_design) }

// `choose` gives the meter's design for these counts and a target of 1e-9.
pub fn meter_drifts() -> Drifts { Map.of_pairs([(-1, 340), (0, 99_575), (1, 85)]) }

pub fn steady(count: u64) -> Drifts { Map.of_pairs([(0, count)]) }
