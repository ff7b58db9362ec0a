// What the tests in this folder share. Helpers that scripts can use too are in support/.

import slips { BlockState, Code, Contents, Piece, Warning }
import /support/codes { code_for, meter_code }
import /support/damage { fall }

// Its blocks have 20 cells, and hold 5 bytes.
pub fn short_code() -> Code { code_for(8, 20, 3, slips: 2, down: 1, up: 1) }

// The bytes 0, 1, 2 and so on.
pub fn counting(size: Size) -> List<u8> { List.filled_by(size, at => u8.wrap(at)) }

pub const intact = BlockState.mended(0)

// "The log" is 200 bytes, which take four of the meter's blocks and have two spares.
pub fn log_cells() -> List<u8> { meter_code().seal(counting(200), spares: 2) }

pub fn whole_log() -> Contents { :whole(counting(200), log_cells()) }

// Blocks 0 and 5 are beyond the promise, and block 2 is just within it.
pub fn worn_log() -> List<u8> {
  var readings = log_cells()
  fall(edit readings.chunk(0, 240), count: 12)
  fall(edit readings.chunk(2, 240), count: 11)
  readings[1200 + (readings[1200..].find(7) else panic("some cell is at the top level"))] = 9
  readings
}

// A record to write over the log, which differs from it only in its first byte.
pub fn newer_log() -> List<u8> { concat([[0xff], counting(200)[1..]]) }

pub fn piece_of(bytes: [u8], from: Size, to: Size) -> Piece {
  Piece { offset: from, bytes: bytes[from..to] }
}

pub fn missing(blocks: [Size]) -> List<Warning> {
  blocks.map(block => Warning { block, reason: :missing })
}
