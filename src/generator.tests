test "the numbers of checks are those of the textbooks' codes" {
  // The binary BCH codes of length 63, and the Reed-Solomon codes of length 7.
  expect check_counts(2, 63, 7) == [0, 6, 12, 18, 24, 27, 33, 39]
  expect check_counts(8, 7, 5) == [0, 2, 4, 6, 7, 7]

  // The power 0 has no other conjugate, so it costs one check where the others cost three.
  expect check_counts(3, 26, 2) == [0, 4, 7]
  expect Roots.new(3, 26, 1).first == 0 and Roots.new(2, 63, 1).first == 1
}

test "the binary code of length 15 that corrects two errors has its usual generator" {
  field = Field.new(2, 15)
  generator = Roots.new(2, 15, 2).polynomial(field)
  expect generator.filter_map(element => field.remainder(element)) == [1, 1, 1, 0, 1, 0, 0, 0, 1]
}

test "a generator is made of remainders, and has as many checks as was counted" {
  (modulus, order) = each((2, 31), (3, 80), (4, 63), (5, 24), (7, 48), (8, 63), (13, 12))
  field = Field.new(modulus, u16(order))
  for strength, count in check_counts(modulus, u16(order), u16(order)) {
    generator = Roots.new(modulus, u16(order), u16(strength)).polynomial(field)
    expect generator.size == count + 1
    expect generator.all(element => field.remainder(element) is not none)
  }
}
