import crc
import random

const label = Label { id: 0x1234_5678, length: 1000, spares: 5 }

test "a block unseals at its own position, and at no other" (id: u32, seed: u32) {
  var rng = random.new(seed)
  share = rng.bytes(rng.between(1, 80))
  longest = Label { id, length: share.size * 200, spares: 55 }
  position = u8(rng.below(max_blocks))
  block = sealed(longest, position, share)
  expect block.size == share.size + 12
  for tried in 0..256 {
    expect unsealed(block, u8(tried))
      == if tried == position { Unsealed { label: longest, share } } else { none }
    expect is_sealed_before(block, u8(tried)) == (position < tried)
  }
}

test "the seal has room for the longest record of the largest blocks" {
  share = List.filled(65_535 - seal_size, u8(1))
  longest = Label { id: u32.max_value(), length: max_blocks * share.size, spares: 0 }
  expect unsealed(sealed(longest, 254, share), 254) == Unsealed { label: longest, share }
}

test "a change to any byte breaks the seal" {
  block = sealed(label, 3, "paid until 14:30")
  for at in 0..block.size {
    for change in 1..256 {
      var changed = copy block
      changed[at] ^= u8(change)
      expect unsealed(changed, 3) is none
    }
  }
}

test "a block with a right check is refused if no record could have it" {
  // With shares of 10 bytes, the record has 100 data blocks.
  expect unsealed(sealed(label, 104, [0; 10]), 104) is not none
  expect unsealed(sealed(label, 105, [0; 10]), 105) is none
  expect unsealed(sealed(Label { ..label, spares: 155 }, 0, [0; 10]), 0) is not none
  expect unsealed(sealed(Label { ..label, spares: 156 }, 0, [0; 10]), 0) is none
  expect unsealed(sealed(label, 0, []), 0) is none
  expect unsealed([], 0) is none
  expect is_sealed_before(sealed(label, 104, [0; 10]), 254)
  expect not is_sealed_before(sealed(label, 105, [0; 10]), 254)
}

test "zeros unscramble to a label that no record has, even with the largest blocks" {
  var block = List.filled(each(seal_size + 1, 65_535), u8(0))
  scramble(edit block[check_size..], check: 0)
  sizes = Int(block.load_le32(8))
  found = Label { id: 0, length: sizes % (1 << 24), spares: u8(sizes >> 24) }
  expect found.length == 2_140_217 and found.spares == 226
  expect found.blocks(65_535 - seal_size) > max_blocks
}

test "records that end with their own checksum get different ids" {
  ids = List.filled_by(1000, ticket => {
    text = "ticket {ticket.zero_pad(3)}"
    Label.new(concat([text, crc.crc32(0, text).le_bytes()]), 0).id
  })

  expect Set.of(ids).size == 1000
}
