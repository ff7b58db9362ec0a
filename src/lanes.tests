test "narrowing and widening move each bit to its place" (word: u64, width: Width) {
  var narrowed = u64(0), widened = u64(0)
  for byte in 0..8 {
    for bit in 0..width {
      narrowed |= ((word >> (8 * byte + bit)) & 1) << (width * byte + bit)
      widened |= ((word >> (width * byte + bit)) & 1) << (8 * byte + bit)
    }
  }

  expect narrow(word, width) == narrowed
  expect widen(word, width) == widened
}
