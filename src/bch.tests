import random
import ./field { Modulus, order_for }

fn bch_for(modulus: Modulus, cells: Size, strength: Int) -> Bch {
  order = order_for(modulus, cells) else panic("the test's field is too large")
  Bch.new(Field.new(modulus, order), Roots.new(modulus, order, u16(strength)), cells)
}

fn Bch.codeword(self, edit rng: random.Rng) -> List<u8> {
  var work = Workspace.new()
  levels = List.filled_by(@data_cells, _ => u8(rng.below(@field.modulus)))
  @find_checks(levels, edit work)
  levels + work.checks
}

test "any errors up to the strength are found, with their true remainders" {
  (modulus, cells, strength) = each(
    (2, 15, 3),
    (2, 300, 9),
    (3, 26, 2),
    (3, 200, 7),
    (4, 63, 5),
    (5, 130, 6),
    (7, 6, 2),
    (8, 100, 4),
    (16, 15, 7),
    (251, 250, 40),
    (256, 255, 40),
  )
  code = bch_for(modulus, cells, strength)
  var rng = random.new(cells), work = Workspace.new()
  for round in 0..82 {
    written = code.codeword(edit rng)
    wrong = rng.sample(List.filled_by(cells, cell => cell), round % (strength + 1)).sorted()
    var block = copy written
    for cell in wrong {
      block[cell] = u8((block[cell] + rng.between(1, modulus - 1)) % modulus)
    }

    expect code.find_corrections(block, edit work)
    expect work.corrections == wrong.map(cell => Correction { cell, remainder: written[cell] })

    // The proof that slips are mended supposes this.
    expect code.corrections_for(block) == work.corrections
  }
}

test "noise is either refused or corrected to a codeword that's near enough" {
  (modulus, cells, strength) = each((2, 12, 2), (3, 8, 2), (3, 20, 2), (4, 15, 2), (5, 20, 1))
  code = bch_for(modulus, cells, strength)
  var rng = random.new(cells), work = Workspace.new(), refused = 0
  for _ in 0..500 {
    var block = List.filled_by(cells, _ => u8(rng.below(modulus)))
    if not code.find_corrections(block, edit work) {
      refused += 1
      continue
    }

    expect work.corrections.size <= strength
    for correction in work.corrections { block[correction.cell] = correction.remainder }
    code.find_checks(block, edit work)
    expect block[code.data_cells..] == work.checks
  }

  expect 0 < refused < 500
}

test "a locator with a repeated root is refused" {
  // In a binary field, 1 + x * x is the square of 1 + x, whose root stands for the last cell.
  var work = Workspace {
    locator: [one, zero, one],
    syndromes: [one, one, one, one],
    wrong_cells: [14],
  }

  expect not bch_for(2, 15, 2).find_true_remainders([0; 15], edit work)
}
