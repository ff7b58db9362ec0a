// Mends the longest block that each small modulus allows, with as many slips as were promised.

import random
import slips { Code, Design, Promise, Shape }

fn is_restored(modulus: Int, cells: Int, slip_count: u16) -> Bool {
  promise = Promise { slips: slip_count, down: u8(modulus - 1), up: 0 }
  code = Code.new(Design { shape: Shape { levels: 16, cells }, modulus, promise })
  var rng = random.new(cells)
  bytes = rng.bytes(code.capacity())
  written = code.encode(bytes)

  var readings = copy written
  raised = List.filled_by(cells, cell => cell).filter(cell => written[cell] > 0)
  for cell in rng.sample(raised, slip_count) {
    readings[cell] -= min(u8(rng.between(1, modulus - 1)), written[cell])
  }

  mended = code.mend(readings)
  mended.bytes == bytes
    and mended.cells == written
    and mended.drifts == slips.count_drifts(written, readings)
}

fn main() -> u8 {
  longest = [(2, 65_535), (3, 59_048), (4, 65_535), (5, 15_624), (7, 16_806), (8, 32_767)]
  for (modulus, cells) in longest {
    // The search for wrong cells has tables for up to 64 slips.
    for slip_count in [u16(64), 150] {
      if not is_restored(modulus, cells, slip_count) {
        Log.line("modulus {modulus} didn't mend {slip_count} slips")
        return 1
      }
    }
  }

  0
}
