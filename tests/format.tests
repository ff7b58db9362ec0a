// Cells outlive the program that wrote them, so these levels must never change. They were worked
// out by a separate program, which shares no code with the package.

import codec
import sha256
import /support/codes { code_for }

test "a design always writes the same levels" {
  (levels, modulus, slips, expected) = each(
    (8, 2, 2, "555260535411700146017121716360"),
    (16, 3, 2, "d65647562702432313730002102020"),
    (8, 4, 2, "5552605354117001460132417600000330012111"),
    (6, 5, 1, "1223522250444250053505342533111000004430"),
    (10, 8, 2, "1418267478252465870541440000000005562621"),
  )
  code = code_for(levels, expected.size, modulus, slips, down: 0, up: 1)
  expect code.encode("meter 4217").map(level => level.hex(1)).join("") == expected
}

fn sample_bytes(size: Size) -> List<u8> {
  List.filled_by(size, i => u8.wrap((i128(i + 1) * (i + 1) * 2_654_435_761) >> 11))
}

// format/reference.py made these lines, and says what's in them.
const pinned: [u8] = embed "format/pinned.txt"

test "every field, every number of levels and the README's designs write what they always have" {
  set_time_limit(120s)
  for line in pinned.utf8_lossy().lines() {
    [levels, cells, modulus, slips, ..] =
      line.words().filter_map(word => word.to_int()) else panic("a line starts with a design")
    code = code_for(levels, cells, modulus, slips, down: 0, up: 1)
    sample = sample_bytes(code.capacity() * 3 / 2)
    digest = codec.hex(sha256.sha256(code.encode(sample))[..8])
    expect "{levels} {cells} {modulus} {slips} {code.capacity()} {digest}" == line
  }
}

// format/sealed.py made these lines, and says what's in them.
const pinned_records: [u8] = embed "format/sealed.txt"

test "the same bytes and spares are always sealed in the same way" {
  for line in pinned_records.utf8_lossy().lines() {
    [capacity, length, spares, ..] =
      line.words().filter_map(word => word.to_int()) else panic("a line starts with a record")

    // Each of this code's cells holds one byte as it is.
    code = code_for(256, capacity, 2, slips: 0, down: 0, up: 0)
    digest = codec.hex(sha256.sha256(code.seal(sample_bytes(length), spares))[..8])
    expect "{capacity} {length} {spares} {digest}" == line
  }
}
