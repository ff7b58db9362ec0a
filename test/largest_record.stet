// Seals 255 of the largest blocks, loses as many as there are spares, and opens the record. Then
// loses more than that, and writes back what's left.

import random
import slips { BlockState, Contents }
import /support/codes { code_for }

const cells = 65_535

pub fn is_rebuilt(spares: Int) -> Bool {
  // With no checks, each cell holds a whole byte.
  code = code_for(256, cells, 2, slips: 0, down: 0, up: 0)
  var rng = random.new(spares)
  bytes = rng.bytes((255 - spares) * (code.capacity() - 12))
  written = code.seal(bytes, spares)

  var readings = copy written
  readings[..spares * cells].fill(0)
  opened = code.open(readings)
  opened.contents == Contents.whole(bytes, written)
    and opened.blocks
      == List.filled(spares, BlockState.rebuilt) + List.filled(255 - spares, BlockState.mended(0))
    and opened.drifts == Map.of_pairs([(0, u64((255 - spares) * cells))])
}

// A third of the blocks start with a reading that's too high, and the last third are missing.
fn is_written_back() -> Bool {
  code = code_for(128, cells, 2, slips: 0, down: 0, up: 0)
  var rng = random.new(0)
  var expected = code.seal(rng.bytes(255 * (code.capacity() - 12)), spares: 0)
  var readings = copy expected[..170 * cells]
  for position in 0..85 {
    readings[position * cells] = 255
    expected[position * cells] = 127
  }

  expected[170 * cells..].fill(0)
  :partial(_, pieces, written) = code.open(readings).contents else return false
  :partial(_, again, _) = code.open(written).contents else return false
  written == expected and pieces.size == 85 and pieces.all(piece => again.has(piece))
}

fn main() -> u8 {
  for spares in [0, 3, 254] {
    if not is_rebuilt(spares) {
      Log.line("the record with {spares} spares didn't come back")
      return 1
    }
  }

  if not is_written_back() {
    Log.line("the partial answer's cells weren't right")
    return 1
  }

  0
}
