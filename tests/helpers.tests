// What the tests of sealed records share.

import slips { BlockState, Piece, Warning }
import /support/codes { meter_code }

// The bytes 0, 1, 2 and so on.
pub fn counting(size: Size) -> List<u8> { List.filled_by(size, at => u8.wrap(at)) }

pub const intact = BlockState.mended(0)

// "The log" is 200 bytes, which take four of the meter's blocks and have two spares.
pub fn log_cells() -> List<u8> { meter_code().seal(counting(200), spares: 2) }

// A record to write over the log, which differs from it only in its first byte.
pub fn newer_log() -> List<u8> { concat([[0xff], counting(200)[1..]]) }

pub fn piece_of(bytes: [u8], from: Size, to: Size) -> Piece {
  Piece { offset: from, bytes: bytes[from..to] }
}

pub fn missing(blocks: [Size]) -> List<Warning> {
  blocks.map(block => Warning { block, reason: :missing })
}
