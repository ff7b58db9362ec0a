import random
import ./field { one, order_for }

// Long division, a cell at a time.
fn plain_checks(field: Field, generator: [Element], levels: [u8]) -> List<u8> {
  var rest = levels.map(level => field.element(Int(level) % field.modulus))
  rest.grow_by(generator.size - 1, zero)
  for at in 0..levels.size {
    factor = rest[at]
    for i, coefficient in generator {
      rest[at + i] = field.plus(rest[at + i], field.negated(field.times(factor, coefficient)))
    }
  }

  rest[levels.size..].map(element => remainder_of(field, field.negated(element)))
}

test "the tables agree with long division, at the edges of chunks, words and rows" {
  modulus = each(2, 3, 4, 5, 7, 8, 16, 31, 32, 37, 64, 128, 251, 256)
  field = Field.new(modulus, order_for(modulus, 1) else panic("a modulus is a field"))
  var rng = random.new(modulus), register = Register.new()
  for degree in [0, 1, 21, 22, 32, 33, 64, 65, 130] {
    generator = [one] + List.filled_by(degree, _ => field.element(rng.below(modulus)))
    divider = Divider.new(field, generator)
    for size in [0, 1, 63, 64, 65, 200] {
      levels = rng.bytes(size)
      var checks = List.filled(degree, u8(0))
      divider.write_checks(levels, edit register, edit checks)
      expect checks == plain_checks(field, generator, levels)
    }
  }
}

test "the largest products don't overflow a sum" {
  prime = each(3, 31, 37, 127, 181, 191, 251)
  field = Field.new(prime, u16(prime - 1))

  // Dividing by x + 1 gives effects of 1 and -1, and they're then all raised to -1.
  var divider = PrimeDivider.new(field, [one, one])
  for edit effect in divider.tables[0] { effect[0] = u16(prime - 1) }

  var sums = List<u16>(), checks = [u8(0)]
  divider.write_checks([u8(prime - 1); chunk_size], edit sums, edit checks)
  expect Int(checks[0]) == (-chunk_size).floor_mod(prime)
}
