import random

fn with_spares(data: [u8], size: Size, count: Size) -> List<u8> {
  needed = data.size / size
  var shares = copy data
  shares.grow_to(count * size, 0)
  fill_in(edit shares, size, List.filled_by(count, position => position < needed), needed)
  expect shares[..data.size] == data
  shares
}

// Spoils the shares that aren't known, and then works them out again.
fn rebuilt(shares: [u8], size: Size, is_known: [Bool], needed: Size) -> List<u8> {
  var left = List.filled_by(shares.size, at => if is_known[at / size] { shares[at] } else { 0xa5 })
  fill_in(edit left, size, is_known, needed)
  left
}

test "the spares of one share are copies, and those of two lie on their line" {
  expect with_spares([7, 200], 2, 3) == [7, 200, 7, 200, 7, 200]

  // The lines are 5 + x and 0x80 * x, where 0x80 * 2 wraps round to 0x1d.
  expect with_spares([5, 0, 4, 0x80], 2, 4) == [5, 0, 4, 0x80, 7, 0x1d, 6, 0x9d]
}

test "up to ten shares are rebuilt from every choice of enough of them" {
  count = each(1..=10)
  var rng = random.new(count)
  for needed in 1..=count {
    shares = with_spares(rng.bytes(needed * 3), 3, count)
    for choice in 0..1 << count {
      is_known = List.filled_by(count, position => (choice >> position) & 1 == 1)
      if is_known.count(known => known) < needed { continue }
      expect rebuilt(shares, 3, is_known, needed) == shares
    }
  }
}

test "255 shares are rebuilt from just enough, whatever their size" (seed: u32) {
  var rng = random.new(seed)
  for needed in [1, 2, rng.between(3, 253), 254] {
    size = rng.between(1, 100)
    shares = with_spares(rng.bytes(needed * size), size, 255)
    var is_known = List.filled_by(255, position => position < needed)
    rng.shuffle(edit is_known)
    expect rebuilt(shares, size, is_known, needed) == shares
  }
}
