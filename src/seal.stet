// The seal, which ties a block's contents to its position in one record.
//
// A block's bytes hold these, with each number's lowest byte first:
// - 4 bytes of check, which is a hash of the whole block with its position in the check's place
// - the record's id in 4 bytes, its length in 3, and its number of spares in 1
// - the block's share of the record
//
// All that follows the check is scrambled by noise that the check picks. So any bytes use the
// levels as random ones do, and a block of another record looks nothing like this one's, even if
// its share is the same.

import splitmix
import xxh

pub const seal_size = 12
pub const max_blocks = 255
const check_size = 4

// No record is longer, since no block holds 65,536 bytes.
pub type Length = Int where 0 <= it < 1 << 24

// What each of a record's seals says about it. Two records are the same if their labels are.
pub data Label { id: u32, length: Length, spares: u8 }

pub fn Label.new(bytes: [u8], spares: u8) -> Label {
  require bytes.size < 1 << 24
  claim result.length == bytes.size and result.spares == spares

  Label { id: hash(bytes), length: bytes.size, spares }
}

// An empty record still has a block, to hold its seal.
pub fn data_blocks_for(length: Size, share_size: Size) -> Size {
  require share_size > 0

  max(length.ceil_div(share_size), 1)
}

// How many blocks the record has, with its spares.
pub fn Label.blocks(self, share_size: Size) -> Size {
  require share_size > 0

  data_blocks_for(@length, share_size) + Int(@spares)
}

// Whether a record can have this label, and a block at this position.
pub fn Label.has(self, position: u8, share_size: Size) -> Bool {
  share_size > 0 and position < @blocks(share_size) <= max_blocks
}

pub data Unsealed { label: Label, share: List<u8> }

// Whether `plain` is the block for these, before it has its check.
spec fn is_laid_out(plain: [u8], label: Label, position: Int, share: [u8]) -> Bool {
  plain.size >= seal_size
    and plain.load_le32(0) == position
    and plain.load_le32(4) == label.id
    and plain.load_le32(8) == label.length + Int(label.spares) * (1 << 24)
    and plain[seal_size..] == share
}

// Whether `block` is `plain` with its check, and scrambled.
spec fn is_scrambled(block: List<u8>, plain: List<u8>) -> Bool {
  block.size == plain.size >= check_size
    and block.load_le32(0) == hash(plain)
    and every i in 0..block.size - check_size {
      block[check_size + i]
        == plain[check_size + i] ^ noise(hash(plain), block.size - check_size)[i]
    }
}

pub spec fn is_sealed(block: List<u8>, label: Label, position: u8, share: [u8]) -> Bool {
  any plain: List<u8> {
    is_laid_out(plain, label, position, share) and is_scrambled(block, plain)
  }
}

// Returns the bytes of the block at this position.
pub fn sealed(label: Label, position: u8, share: [u8]) -> List<u8> {
  claim result.size == seal_size + share.size and is_sealed(result, label, position, share)

  var block = List.filled(seal_size, u8(0))
  block.store_le32(0, position)
  block.store_le32(4, label.id)
  block.store_le32(8, u32(label.length + (Int(label.spares) << 24)))
  block.extend(share)

  spec plain = block
  check = hash(block)
  block.store_le32(0, check)
  scramble(edit block[check_size..], check)
  prove is_scrambled(block, plain)
  block
}

// Returns none unless these bytes were sealed at this position.
pub fn unsealed(take block: List<u8>, position: u8) -> Unsealed? {
  claim never panics
  claim if result is some(found) {
    found.share.size == (old block).size - seal_size and found.label.has(position, found.share.size)
  }

  claim if result is some(found) { is_sealed(old block, found.label, position, found.share) }
  claim every wanted: Unsealed {
    if wanted.label.has(position, wanted.share.size)
        and is_sealed(old block, wanted.label, position, wanted.share) {
      result == wanted
    }
  }

  var found = try Unscrambled.of(block)
  is_right = found.is_sealed_at(position)
  prove every plain: List<u8> {
    if is_scrambled(old block, plain) and plain.load_le32(0) == position { found.plain == plain }
  }

  if not is_right { return none }
  Unsealed { label: found.label, share: found.plain[seal_size..] }
}

// Whether these bytes were sealed at some position before this one. It unscrambles them only once.
pub fn is_sealed_before(take block: List<u8>, position: u8) -> Bool {
  claim never panics
  claim result == any earlier in 0..position { unsealed(old block, u8(earlier)) is not none }

  var found = Unscrambled.of(block) else return false
  for earlier in 0..position {
    invariant found.is_of(old block)
    invariant every tried in 0..earlier { unsealed(old block, u8(tried)) is none }

    if found.is_sealed_at(earlier) {
      spec wanted = Unsealed { label: found.label, share: found.plain[seal_size..] }
      prove unsealed(old block, earlier) == wanted
      return true
    }
  }

  false
}

// A block whose scrambling has been undone, so that it can be tried at any position. The label
// means nothing until one of them is right.
data Unscrambled { check: u32, label: Label, plain: List<u8> }

spec fn Unscrambled.is_of(self, block: List<u8>) -> Bool {
  @plain.size == block.size > seal_size
    and @check == block.load_le32(0)
    and is_laid_out(@plain, @label, @plain.load_le32(0), @plain[seal_size..])
    and every i in 0..block.size - check_size {
      @plain[check_size + i] == block[check_size + i] ^ noise(@check, block.size - check_size)[i]
    }
}

// Returns none if the block has no room for a share.
inline fn Unscrambled.of(take block: List<u8>) -> Unscrambled? {
  claim (result is none) == ((old block).size <= seal_size)
  claim if result is some(found) { found.is_of(old block) }

  if block.size <= seal_size { return none }

  check = block.load_le32(0)
  scramble(edit block[check_size..], check)
  sizes = Int(block.load_le32(8))
  label = Label { id: block.load_le32(4), length: sizes % (1 << 24), spares: u8(sizes >> 24) }
  Unscrambled { check, label, plain: block }
}

// It edits the block only to put the position in the check's place, as it was when it was hashed.
inline fn Unscrambled.is_sealed_at(edit self, position: u8) -> Bool {
  @plain.store_le32(0, position)

  // A check can be right by chance, on a label that no record has.
  @label.has(position, @plain.size - seal_size) and hash(@plain) == @check
}

// A CRC wouldn't do. All records of one length that end with their own CRC would get the same id.
fn hash(bytes: [u8]) -> u32 { u32.wrap(xxh.xxh64(bytes)) }

// Doing this twice restores the bytes.
fn scramble(edit bytes: [u8], check: u32) {
  claim every i, byte in bytes { byte == (old bytes)[i] ^ noise(check, bytes.size)[i] }

  mask = noise(check, bytes.size)
  for i in 0..bytes.size { bytes[i] ^= mask[i] }
}

fn noise(check: u32, size: Size) -> List<u8> {
  claim result.size >= size

  var bytes = List.filled(size.round_up(8), u8(0)), state = u64(check)
  for word in 0..bytes.size / 8 { bytes.store_le64(8 * word, splitmix.next(edit state)) }

  bytes
}
