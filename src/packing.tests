import random

fn bit_of(bytes: [u8], bit: Int) -> Int { Int((bytes.get(bit / 8) else 0) >> (bit % 8)) & 1 }

// Follows the format a bit at a time, and divides.
fn plain_pack(packing: Packing, bytes: [u8], first_bit: Int, count: Int) -> List<u8> {
  var digits = List<u8>(), bit = first_bit
  while digits.size < count {
    size = min(packing.groups.size, count - digits.size)
    var number = 0, place = 1
    while 2 * place <= packing.base.pow(size) {
      number += bit_of(bytes, bit) * place
      place *= 2
      bit += 1
    }

    for _ in 0..size {
      digits.push(u8(number % packing.base))
      number /= packing.base
    }
  }

  digits
}

test "bytes are packed into the digits that were worked out by hand" {
  var digits = [u8(0); 3]
  Packing.new(8).pack([0b11_010_001, 1], 0, edit digits)
  expect digits == [1, 2, 7]

  // Three digits in base 5 hold six bits, and 63 is 3 + 2 * 5 + 2 * 25.
  Packing.new(5).pack([0xff], 0, edit digits)
  expect digits == [3, 2, 2]
}

test "a base wastes under 4% of its digits" {
  expect Packing.new(1).bits_in(100) == 0
  for base in 2..=256 {
    most = 10_000.0 * F64(base).log2()
    expect 0.96 * most < F64(Packing.new(base).bits_in(10_000)) <= most
  }
}

test "every base packs as the plain version does, and unpacks again" {
  var rng = random.new(1)
  for base in 1..=256 {
    packing = Packing.new(base)
    for (count, first_bit) in [(0, 3), (1, 0), (7, 8), (64, 0), (75, 5), (141, 16)] {
      end = first_bit + packing.bits_in(u16(count))
      bytes = rng.bytes(max(end / 8 + rng.between(-2, 9), 0))
      var digits = List.filled(count, u8(0))
      packing.pack(bytes, first_bit, edit digits)
      expect digits == plain_pack(packing, bytes, first_bit, count)

      var unpacked = List.filled(end / 8 + spare_bytes, u8(0xff))
      expect packing.unpack(digits, first_bit, edit unpacked)
      for bit in 0..end / 8 * 8 + 8 {
        expected = if bit < first_bit { 1 } else if bit < end { bit_of(bytes, bit) } else { 0 }
        expect bit_of(unpacked, bit) == expected
      }
    }
  }
}

test "a number that's too large for its group is refused" {
  var bytes = [u8(0); spare_bytes]
  expect Packing.new(5).unpack([3, 2, 2], 0, edit bytes)
  expect not Packing.new(5).unpack([4, 2, 2], 0, edit bytes)
}
