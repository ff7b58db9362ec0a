// What the tests of sealed records share.

import slips { BlockState, Code, Design, Drifts, Piece, Promise, Shape, Warning }

pub fn code_for(levels: Int, cells: Int, modulus: Int, slips: Int, down: Int, up: Int) -> Code {
  promise = Promise { slips: u16(slips), down: u8(down), up: u8(up) }
  Code.new(Design { shape: Shape { levels, cells }, modulus, promise })
}

// Its blocks hold 74 bytes, or 62 beside a seal.
pub fn meter() -> Code { code_for(8, 240, 4, slips: 11, down: 1, up: 1) }

// The bytes 0, 1, 2 and so on.
pub fn counting(size: Size) -> List<u8> { List.filled_by(size, at => u8.wrap(at)) }

pub const intact = BlockState.mended(0)

pub fn log_cells() -> List<u8> { meter().seal(counting(200), spares: 2) }

pub fn steady(count: u64) -> Drifts { Map.of_pairs([(0, count)]) }

pub fn piece_of(bytes: [u8], from: Size, to: Size) -> Piece {
  Piece { offset: from, bytes: bytes[from..to] }
}

pub fn missing(blocks: [Size]) -> List<Warning> {
  blocks.map(block => Warning { block, reason: :missing })
}

// Lowers the first `count` cells of a block that can fall that far.
pub fn fall(edit readings: [u8], block: Size, count: Size, steps: u8 = 1) {
  var left = count
  for edit level in readings.chunk(block, 240) {
    if left > 0 and level >= steps {
      level -= steps
      left -= 1
    }
  }

  expect left == 0
}
