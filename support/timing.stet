// The timing that the scripts and the benchmark share.

import random
import slips { BlockState, Code, Contents }
import ./damage { fall_at_random }

// Seals random bytes, lets `falls` cells of each block fall by one, and times opening them.
pub fn time_to_open(code: Code, blocks: Int, falls: Int) -> Duration {
  size = code.design.shape.cells
  var rng = random.new(falls)
  bytes = rng.bytes(blocks * (code.capacity() - 12))
  written = code.seal(bytes, spares: 0)

  var readings = copy written
  for block in 0..blocks {
    fall_at_random(edit readings.chunk(block, size), falls, edit rng)
  }

  began = Clock.monotonic()
  opened = code.open(readings)
  taken = Clock.monotonic() - began
  if opened.contents != Contents.whole(bytes, written)
      or opened.blocks != List.filled(blocks, BlockState.mended(falls)) {
    panic("blocks with {falls} slips weren't mended")
  }

  taken
}
