// What each failure says to a reader.

import slips { BadDesign, CountOverflow, NoChoice, Unopenable, Unreadable, Unsealable }

test "each failure to choose has its message" {
  expect NoChoice.all.map(failure => failure.text()) == [
    "the greatest risk has to be more than 0 and less than 1",
    "the histogram hasn't counted any cells",
    "no available code is safe enough and has room for data",
    "no slips were seen, and too few cells were measured for this target",
  ]
}

test "each bad design has its message" {
  expect BadDesign.all.map(failure => failure.text()) == [
    "the modulus has to be a prime or a power of two, and fit in a cell",
    "the modulus is too small to tell the promised slips apart",
    "the block has too many cells for this modulus",
    "the checks leave no room for data",
  ]
}

test "each failure to mend or count has its message" {
  expect Unreadable.partial_block.text() == "the cells aren't a whole number of blocks"
  expect Unreadable.impossible_level(245).text() == "cell 245 has a level that it can't hold"
  expect Unreadable.beyond_repair(3).text()
    == "block 3 has slipped by more than the code can repair"
  expect CountOverflow { drift: -1 }.text() == "the count for a drift of -1 doesn't fit in 64 bits"
}

test "each failure to seal or open has its message" {
  expect Unsealable.all.map(failure => failure.text()) == [
    "a block has to hold more than its seal's 12 bytes",
    "a record can't have more than 255 blocks, with its spares",
  ]

  expect Unopenable.all.map(failure => failure.text()) == [
    "the cells aren't a whole number of blocks",
    "no block has a seal that's right for its contents and position",
  ]
}
