// Seals 255 of the largest blocks, loses as many as there are spares, and opens the record.

import random
import slips { BlockState, Code, Contents, Design, Promise, Shape }

const cells = 65_535

pub fn is_rebuilt(spares: Int) -> Bool {
  // With no checks, each cell holds a whole byte.
  promise = Promise { slips: 0, down: 0, up: 0 }
  code = Code.new(Design { shape: Shape { levels: 256, cells }, modulus: 2, promise })
  var rng = random.new(spares)
  bytes = rng.bytes((255 - spares) * (code.capacity() - 12))
  written = code.seal(bytes, spares)

  var readings = copy written
  readings[..spares * cells].fill(0)
  opened = code.open(readings)
  opened.contents == Contents.whole(bytes, written)
    and opened.blocks
      == List.filled(spares, BlockState.rebuilt) + List.filled(255 - spares, BlockState.mended(0))
    and opened.drifts == Map.of_pairs([(0, u64((255 - spares) * cells))])
}

fn main() -> u8 {
  for spares in [0, 3, 254] {
    if not is_rebuilt(spares) {
      Log.line("the record with {spares} spares didn't come back")
      return 1
    }
  }

  0
}
