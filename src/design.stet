// The few numbers that fix a code, and the rule that turns a corrected remainder into a level.

import ./field { Modulus }

pub type Levels = Int where 2 <= it <= 256

// No field has an element for each cell of a longer block.
pub type Cells = Int where 1 <= it <= 65_535

pub data Shape { levels: Levels, cells: Cells }

// In each block, up to `slips` cells may each fall by up to `down` levels or rise by up to `up`.
pub data Promise { slips: u16, down: u8, up: u8 }

pub data Design { shape: Shape, modulus: Modulus, promise: Promise }

// Whether the levels that one reading could have slipped from all have different remainders.
pub fn Design.tells_slips_apart(self) -> Bool {
  @modulus >= min(Int(@promise.down) + Int(@promise.up) + 1, @shape.levels)
}

// Whether cells can hold these levels, and each could have slipped to its reading as promised.
pub spec fn Design.explains(self, levels: [u8], readings: [u8]) -> Bool {
  levels.size == readings.size and every i, level in levels {
    level < @shape.levels and -Int(@promise.down) <= Int(readings[i]) - Int(level) <= @promise.up
  }
}

// How many cells' readings aren't their levels.
pub spec fn slip_count(levels: [u8], readings: [u8]) -> Int {
  range_list(0, levels.size).count(cell => levels.get(cell) != readings.get(cell))
}

// Whether a block with these levels could have slipped to these readings within the promise.
pub spec fn Design.allows(self, levels: [u8], readings: [u8]) -> Bool {
  @explains(levels, readings) and slip_count(levels, readings) <= @promise.slips
}

// Whether each cell is either still its reading, or a level that could have slipped to it.
pub spec fn Design.is_partly_restored(self, cells: [u8], readings: [u8]) -> Bool {
  cells.size == readings.size and every i, level in cells {
    level == readings[i]
      or (level < @shape.levels
        and -Int(@promise.down) <= Int(readings[i]) - Int(level) <= @promise.up)
  }
}

// Whether each cell is as it was written, or else above the top level with the right remainder.
pub spec fn Design.lacks_only_unseen_rises(self, cells: [u8], written: [u8]) -> Bool {
  cells.size == written.size and every i, level in cells {
    level == written[i]
      or (level >= @shape.levels and Int(level) % @modulus == Int(written[i]) % @modulus)
  }
}

// Returns the level with this remainder that could have slipped to `reading`, if there is one.
pub fn Design.restore(self, reading: u8, remainder: u8) -> u8? {
  claim if result is some(level) {
    level < @shape.levels and -Int(@promise.down) <= Int(reading) - Int(level) <= @promise.up
  }

  lowest = max(Int(reading) - Int(@promise.up), 0)
  highest = min(Int(reading) + Int(@promise.down), @shape.levels - 1)
  level = lowest + (Int(remainder) - lowest).floor_mod(@modulus)
  if level <= highest { u8(level) } else { none }
}

// Given the true remainder, any slip of the promised size and direction is undone exactly.
pub proof fn slip_is_undone(design: Design, written: u8, reading: u8) {
  require design.tells_slips_apart(), written < design.shape.levels
  require -Int(design.promise.down) <= Int(reading) - Int(written) <= design.promise.up

  claim design.restore(reading, u8(Int(written) % design.modulus)) == written
}
