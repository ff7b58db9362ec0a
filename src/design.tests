import /support/codes { design_for }

test "the promise's direction decides which level a remainder means" {
  expect design_for(8, 10, 2, slips: 1, down: 0, up: 1).restore(4, 1) == 3
  expect design_for(8, 10, 2, slips: 1, down: 1, up: 0).restore(4, 1) == 5
}

test "a remainder that means a level outside the cell or the promise is refused" {
  expect design_for(8, 10, 3, slips: 1, down: 1, up: 1).restore(0, 2) is none
  expect design_for(8, 10, 3, slips: 1, down: 1, up: 1).restore(7, 2) is none
  expect design_for(8, 10, 4, slips: 1, down: 1, up: 1).restore(4, 2) is none
}

test "a modulus has to span the slips, or else all the levels" {
  expect design_for(8, 10, 5, slips: 1, down: 2, up: 2).tells_slips_apart()
  expect not design_for(8, 10, 4, slips: 1, down: 2, up: 2).tells_slips_apart()
  expect design_for(4, 10, 4, slips: 1, down: 3, up: 3).tells_slips_apart()
}
