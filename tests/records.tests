// What the tests of sealed records share.

import slips { Code, Design, Promise, Shape }

pub fn code_for(levels: Int, cells: Int, modulus: Int, slips: Int, down: Int, up: Int) -> Code {
  promise = Promise { slips: u16(slips), down: u8(down), up: u8(up) }
  Code.new(Design { shape: Shape { levels, cells }, modulus, promise })
}

// Its blocks hold 74 bytes, or 62 beside a seal.
pub fn meter() -> Code { code_for(8, 240, 4, slips: 11, down: 1, up: 1) }

// The bytes 0, 1, 2 and so on.
pub fn counting(size: Size) -> List<u8> { List.filled_by(size, at => u8.wrap(at)) }
