// The seal, which ties a block's contents to its position in one record.
//
// A block's bytes hold these, with each number's lowest byte first:
// - 4 bytes of check, which is a hash of the whole block with its position in the check's place
// - the record's id in 4 bytes, its length in 3, and its number of spares in 1
// - the block's share of the record
//
// All that follows the check is scrambled by noise that the check picks. So any bytes use the
// levels evenly, and a block of another record looks nothing like this one's, even if its share is
// the same.

import splitmix
import xxh

pub const seal_size = 12
pub const max_blocks = 255
const check_size = 4

// No record is longer, since no block holds 65,536 bytes.
pub type Length = Int where 0 <= it < 1 << 24

// What each of a record's seals says about it. Two records are the same if their labels are.
pub data Label { id: u32, length: Length, spares: u8 }

pub fn Label.new(bytes: [u8], spares: u8) -> Label {
  require bytes.size < 1 << 24

  Label { id: hash(bytes), length: bytes.size, spares }
}

// An empty record still has a block, to hold its seal.
pub fn data_blocks_for(length: Size, share_size: Size) -> Size {
  require share_size > 0

  max(length.ceil_div(share_size), 1)
}

// How many blocks the record has, with its spares.
pub fn Label.blocks(self, share_size: Size) -> Size {
  require share_size > 0

  data_blocks_for(@length, share_size) + Int(@spares)
}

pub data Unsealed { label: Label, share: List<u8> }

// Returns the bytes of the block at this position.
pub fn sealed(label: Label, position: u8, share: [u8]) -> List<u8> {
  var block = List.filled(seal_size, u8(0))
  block.store_le32(0, position)
  block.store_le32(4, label.id)
  block.store_le32(8, u32(label.length + (Int(label.spares) << 24)))
  block.extend(share)

  check = hash(block)
  block.store_le32(0, check)
  scramble(edit block[check_size..], check)
  block
}

// Returns none unless these bytes were sealed at this position.
pub fn unsealed(take block: List<u8>, position: u8) -> Unsealed? {
  if block.size <= seal_size { return none }

  check = block.load_le32(0)
  scramble(edit block[check_size..], check)
  block.store_le32(0, position)
  if hash(block) != check { return none }

  sizes = Int(block.load_le32(8))
  label = Label { id: block.load_le32(4), length: sizes % (1 << 24), spares: u8(sizes >> 24) }

  // A check can be right by chance, on a label that no record has.
  if not (position < label.blocks(block.size - seal_size) <= max_blocks) { return none }
  Unsealed { label, share: block[seal_size..] }
}

// A CRC wouldn't do. All records of one length that end with their own CRC would get the same id.
fn hash(bytes: [u8]) -> u32 { u32.wrap(xxh.xxh64(bytes)) }

// Doing this twice restores the bytes.
fn scramble(edit bytes: [u8], check: u32) {
  mask = noise(check, bytes.size)
  for i in 0..bytes.size { bytes[i] ^= mask[i] }
}

// Returns at least `size` bytes.
fn noise(check: u32, size: Size) -> List<u8> {
  var bytes = List.filled(size.round_up(8), u8(0)), state = u64(check)
  for word in 0..bytes.size / 8 { bytes.store_le64(8 * word, splitmix.next(edit state)) }

  bytes
}
