// Times encoding and mending, for a few kinds of memory, and opening a large record.

import random
import slips { Code, Drifts, Shape }
import /support/codes { code_for }
import /support/damage { fall_at_random }
import /support/timing { time_to_open }

const total_cells = 1 << 22

// Returns the best of several runs, in millions of cells a second.
fn speed<E>(run: fn() -> Int fails E) -> Text {
  var best = 1h
  for _ in 0..9 {
    start = Clock.monotonic()
    if run() == 0 { panic("a run did no work") }
    best = min(best, Clock.monotonic() - start)
  }

  (F64(total_cells) / best.float_seconds() / 1e6).to_fixed(0).pad_start(8)
}

fn time_memory(name: Str, shape: Shape, drifts: Drifts) {
  code = Code.new(slips.choose(shape, drifts, 1e-9).design)
  most = Int(code.design.promise.slips)
  var rng = random.new(1)
  bytes = rng.bytes(total_cells / shape.cells * code.capacity())
  written = code.encode(bytes)

  var line = "{name.pad_end(6)}{shape.levels.text().pad_start(7)}{shape.cells.text().pad_start(7)}"
  line.add("{code.design.modulus.text().pad_start(8)}{most.text().pad_start(6)}")
  line.add(speed(() => code.encode(bytes).size))
  for per_block in [0, 1, most] {
    var readings = copy written
    for block in 0..written.size / shape.cells {
      fall_at_random(edit readings.chunk(block, shape.cells), per_block, edit rng)
    }

    if code.mend(readings).bytes != bytes { panic("a block wasn't restored") }
    line.add(speed(() => code.mend(readings).bytes.size))
  }

  Console.print(line)
}

fn main() {
  down: Drifts = Map.of_pairs([(0, 9_996), (-1, 4)])
  one: Drifts = Map.of_pairs([(0, 9_996), (-1, 3), (1, 1)])
  two: Drifts = Map.of_pairs([(0, 9_996), (-2, 1), (-1, 1), (1, 1), (2, 1)])

  Console.print("Millions of cells a second, to encode and to mend 0, 1 or the most slips a block")
  Console.print("drift  levels  cells modulus slips  encode  mend 0  mend 1    most")
  time_memory("-1", Shape { levels: 8, cells: 128 }, down)
  time_memory("-1", Shape { levels: 8, cells: 1000 }, down)
  time_memory("-1..1", Shape { levels: 8, cells: 1000 }, one)
  time_memory("-1..1", Shape { levels: 6, cells: 700 }, one)
  time_memory("-2..2", Shape { levels: 16, cells: 600 }, two)
  time_memory("-1..1", Shape { levels: 16, cells: 65_535 }, one)

  Console.print("Seconds to open a record, with 65,535 cells and 385 promised slips a block")
  code = code_for(8, 65_535, 4, slips: 385, down: 1, up: 1)
  for (blocks, falls) in [(32, 278), (255, 64), (255, 65), (255, 278)] {
    seconds = time_to_open(code, blocks, falls).float_seconds()
    Console.print("{blocks} blocks with {falls} slips each: {seconds.to_fixed(2)}")
  }
}
