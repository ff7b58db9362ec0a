// A Reed-Solomon code across a record's blocks, which works out any block's share from the others.
//
// The bytes at one offset of all the shares are the values of one polynomial over the field of 256
// elements, each at its block's position. Its degree is less than the number of data blocks, so any
// that many shares fix the rest. Making spares and rebuilding lost blocks are then the same job.

import ./field { Element, Field }
import ./pieces { piece }

// Sealed records depend on which field this is.
const byte_field = Field.new(256, 255)

// Works out each share that isn't known from the first `needed` that are. `shares` has one of
// `size` bytes for each position.
pub fn fill_in(edit shares: [u8], size: Size, is_known: [Bool], needed: Size) {
  require is_known.size <= 256, shares.size == is_known.size * size
  proved require needed <= is_known.count(known => known)
  claim never panics
  claim every position, known in is_known {
    if known {
      piece(shares, size, position) == piece(old shares, size, position)
    }
  }

  if is_known.all(known => known) { return }

  var sources = List<u8>()
  for position, known in is_known {
    if known and sources.size < needed { sources.push(u8(position)) }
  }

  // This is Lagrange's formula, with each product kept as its logarithm.
  divisors = sources.map(source => log_of_distances(source, sources))
  var sum = List.filled(size, u8(0))
  for position, known in is_known {
    if known { continue }
    target = u8(position)
    dividend = log_of_distances(target, sources)
    sum.fill(0)
    for i, source in sources {
      weight = byte_field.power(dividend - log_of_distance(target, source) - divisors[i])
      add_multiple(edit sum, shares.chunk(source, size), multiples_of_bits(weight))
    }

    shares[position * size..position * size + size].copy_from(sum)
  }
}

// Equal positions give 0, which leaves them out of a product.
fn log_of_distance(a: u8, b: u8) -> u16 {
  if a == b { 0 } else { byte_field.element(a ^ b).log }
}

fn log_of_distances(position: u8, sources: [u8]) -> Int {
  sources.sum(source => Int(log_of_distance(position, source)))
}

// Returns each of a byte's bits, times a weight that isn't zero.
fn multiples_of_bits(weight: Element) -> [u8; 8] {
  var multiples = [u8(0); 8]
  for bit in 0..8 {
    multiples[bit] = u8(byte_field.coordinates[byte_field.power(Int(weight.log) + bit).log])
  }

  multiples
}

// Going bit by bit, and not by a table of products, lets this run as vector code.
simd fn add_multiple(edit sum: [u8], share: [u8], multiples: [u8; 8]) {
  require sum.size == share.size

  for i, byte in share {
    var product = u8(0)
    for bit in 0..8 {
      product ^= if (byte >> bit) & 1 == 1 { multiples[bit] } else { 0 }
    }

    sum[i] ^= product
  }
}
