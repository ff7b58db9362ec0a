fn design(levels: Levels, modulus: Modulus, down: u8, up: u8) -> Design {
  Design { shape: Shape { levels, cells: 10 }, modulus, promise: Promise { slips: 1, down, up } }
}

test "the promise's direction decides which level a remainder means" {
  expect design(8, 2, down: 0, up: 1).restore(4, 1) == 3
  expect design(8, 2, down: 1, up: 0).restore(4, 1) == 5
}

test "a remainder that means a level outside the cell or the promise is refused" {
  expect design(8, 3, down: 1, up: 1).restore(0, 2) is none
  expect design(8, 3, down: 1, up: 1).restore(7, 2) is none
  expect design(8, 4, down: 1, up: 1).restore(4, 2) is none
}

test "a modulus has to span the slips, or else all the levels" {
  expect design(8, 5, down: 2, up: 2).tells_slips_apart()
  expect not design(8, 4, down: 2, up: 2).tells_slips_apart()
  expect design(4, 4, down: 3, up: 3).tells_slips_apart()
}
