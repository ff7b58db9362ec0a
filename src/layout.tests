fn Layout.bytes_in(self, block: [u8]) -> List<u8>? {
  var quotients = List<u8>(), bytes = List.filled(@capacity + spare_bytes, u8(0))
  if @unpack(block, edit quotients, edit bytes) { copy bytes[..@capacity] } else { none }
}

test "a check cell holds data too" {
  // Two data cells hold 3 bits each, and two check cells 2 bits each.
  layout = Layout.new(Shape { levels: 8, cells: 4 }, 2, check_cells: 2)
  expect layout.capacity == 1

  var block = [u8(0); 4]
  layout.pack([0b11_010_101], edit block)
  layout.add_checks([0, 1], edit block)
  expect block == [5, 2, 6, 1]
  expect layout.bytes_in(block) == [0b11_010_101]
}

test "levels that are never written are refused" {
  layout = Layout.new(Shape { levels: 8, cells: 5 }, 3, check_cells: 3)
  expect layout.bytes_in([7, 7, 5, 5, 2]) == [0xff]

  // The first has a quotient that the remainder 2 lacks, and the second sets the padding bit.
  expect layout.bytes_in([7, 7, 6, 5, 2]) is none
  expect layout.bytes_in([7, 7, 5, 5, 3]) is none
}

test "every level's quotient is exact, under every modulus" {
  var quotients = List<u8>(), bytes = [u8(0); 256 + spare_bytes]
  block = List.filled_by(256, level => u8(level))
  for modulus in 2..=256 {
    layout = Layout.new(Shape { levels: 256, cells: 256 }, modulus, check_cells: 256)
    _ = layout.unpack(block, edit quotients, edit bytes)
    expect quotients == block.map(level => u8(Int(level) / modulus))
  }
}
