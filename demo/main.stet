// A parking meter measures how its memory drifts, chooses a code, and gets its log through a
// summer.

import random
import slips { Code, Drifts, Shape }

const shape = Shape { levels: 8, cells: 240 }

// Stands in for the memory. Heat mostly drains a cell by one level, and sometimes raises it by one.
fn after_heat(written: [u8], edit rng: random.Rng) -> List<u8> {
  written.map(level => match rng.below(1000) {
    0..=3 if level > 0 => level - 1
    4 if level < shape.levels - 1 => level + 1
    else => level
  })
}

fn describe(drifts: Drifts) -> Text {
  drifts.keys().sorted().map(drift => "{drift}: {drifts[drift]}").join(", ")
}

fn main() {
  var rng = random.new(2027)
  pattern = List.filled_by(100_000, cell => u8(cell % shape.levels))
  drifts = slips.count_drifts(pattern, after_heat(pattern, edit rng))
  Console.print("Drifts in a test pattern: {describe(drifts)}")

  choice = slips.choose(shape, drifts, max_risk: 1e-9)
  promise = choice.design.promise
  Console.print(
    "Modulus {choice.design.modulus} fits {choice.capacity} bytes in {shape.cells} cells."
  )
  Console.print("It mends {promise.slips} slips a block, from -{promise.down} to +{promise.up}.")

  code = Code.new(choice.design)
  log = List.filled_by(200, ticket => "ticket {ticket} paid 2.50\n").join("")
  written = code.encode(log)
  readings = after_heat(written, edit rng)
  mended = code.mend(readings, drifts)

  Console.print("Drifts in the log: {describe(slips.count_drifts(mended.cells, readings))}")
  Console.print(
    "The log is {if mended.bytes[..log.size] == log.bytes { "intact" } else { "damaged" }}."
  )
  Console.print("Drifts so far: {describe(mended.drifts)}")
}
