import random
import ./field { one, order_for }

fn plain_wrong_cells(field: Field, cells: Size, locator: [Element]) -> List<Size> {
  var found = List<Size>()
  for cell in 0..cells {
    if field.evaluate(locator, field.power(cell + 1 - cells)) == zero { found.push(cell) }
  }

  found
}

// Returns a locator with this many roots, which may repeat or lie outside a shortened block.
fn random_locator(field: Field, degree: Int, edit rng: random.Rng) -> List<Element> {
  var locator: List<Element> = [one]
  for _ in 0..degree {
    factor = field.power(rng.below(field.order))
    locator.push(zero)
    for i in reverse 1..locator.size {
      locator[i] = field.plus(locator[i], field.negated(field.times(factor, locator[i - 1])))
    }
  }

  locator
}

test "the search finds what trying each cell does, with tables or without" {
  (modulus, cells) =
    each((2, 15), (2, 256), (4, 600), (3, 242), (3, 700), (5, 513), (7, 300), (17, 257), (251, 250))
  field = Field.new(modulus, order_for(modulus, cells) else panic("the test's field is too large"))
  search = Search.new(field, cells, 700)
  var rng = random.new(cells), found = List<Size>()
  for degree in [
    1,
    1,
    1,
    2,
    2,
    3,
    4,
    5,
    8,
    15,
    31,
    64,
    65,
    max_tabled_degree,
    max_tabled_degree + 1,
    700,
  ] {
    var locator = random_locator(field, degree, edit rng)
    search.find_wrong_cells(field, locator, edit found)
    expect found == plain_wrong_cells(field, cells, locator)

    locator[rng.between(1, degree)] = zero
    search.find_wrong_cells(field, locator, edit found)
    expect found == plain_wrong_cells(field, cells, locator)
  }
}

fn Search.table_bytes(self) -> Int { @terms.sum(term => 2 * term.sketches.size) }

test "a code has tables only for the slips that it promises, and they stay under 100 MB" {
  (modulus, cells) = each((2, 65_535), (3, 59_048), (251, 63_000))
  field = Field.new(modulus, order_for(modulus, cells) else panic("the test's field is too large"))
  expect Search.new(field, cells, 64).terms.size == 64
  expect Search.new(field, cells, 65_535).table_bytes() < 100_000_000
}
