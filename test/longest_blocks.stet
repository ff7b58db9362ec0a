// Mends the longest block that each small modulus allows, with as many slips as were promised.

import random
import slips { Mended, Unreadable }
import /support/codes { code_for }
import /support/damage { fall_at_random }

fn is_restored(modulus: Int, cells: Int, slip_count: u16) -> Bool {
  code = code_for(16, cells, modulus, slip_count, down: modulus - 1, up: 0)
  var rng = random.new(cells)
  bytes = rng.bytes(code.capacity())
  written = code.encode(bytes)

  var readings = copy written
  fall_at_random(edit readings, slip_count, edit rng, most_steps: modulus - 1)
  mended = code.mend(readings)
  mended.bytes == bytes
    and mended.cells == written
    and mended.drifts == slips.count_drifts(written, readings)
}

// Half of the rises are by 16, which the checks can't see. One more is beyond repair.
fn are_rises_restored(slip_count: u16) -> Bool {
  code = code_for(16, 65_535, 16, slip_count, down: 0, up: 16)
  var rng = random.new(1)
  bytes = rng.bytes(code.capacity())
  written = code.encode(bytes)

  var readings = copy written
  risen = rng.sample(List.filled_by(written.size, cell => cell), slip_count + 1)
  for i, cell in risen[1..] {
    readings[cell] += if i % 2 == 0 { 16 } else { 15 }
  }

  expected = Mended { bytes, cells: written, drifts: slips.count_drifts(written, readings) }
  if code.mend(readings) != expected { return false }

  readings[risen[0]] += 16
  _ = code.mend(readings) catch Unreadable.beyond_repair(0) { return true }
  false
}

fn main() -> u8 {
  longest = [(2, 65_535), (3, 59_048), (4, 65_535), (5, 15_624), (7, 16_806), (8, 32_767)]
  for (modulus, cells) in longest {
    // The search for wrong cells has tables for up to 512 slips.
    for slip_count in [u16(64), 150, 530] {
      if not is_restored(modulus, cells, slip_count) {
        Log.line("modulus {modulus} didn't mend {slip_count} slips")
        return 1
      }
    }
  }

  if not are_rises_restored(150) {
    Log.line("rises past the top level weren't held to the promise")
    return 1
  }

  0
}
