// How claims speak of one block among many.

// The piece with this number, if `items` is cut into pieces of one size. The last may be short, and
// any after it are empty.
pub spec fn piece(items: [u8], size: Int, number: Int) -> [u8] {
  if size < 0 or number < 0 { return [] }
  items[min(number * size, items.size)..min(number * size + size, items.size)]
}

pub proof fn piece_is_added(before: [u8], after: [u8], size: Int, count: Int) {
  require size >= 0, count >= 0, before.size == count * size, after.size == before.size + size
  require after[..before.size] == before

  claim piece(after, size, count) == after[before.size..]
  claim every number in 0..count { piece(after, size, number) == piece(before, size, number) }
}
