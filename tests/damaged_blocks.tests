// Gives plain blocks random slips within the promise, and damage beyond it, under many designs.

import random
import slips { Code, Design, Drifts, Mended, Shape, Unreadable, count_drifts }
import /src/field
import /support/codes { design_for }

// Gives `count` different cells a slip that the promise covers, unless a cell has room for none. A
// rise may pass the top level.
fn with_slips(design: Design, written: [u8], count: Int, edit rng: random.Rng) -> List<u8> {
  var readings = copy written
  for cell in rng.sample(List.filled_by(written.size, cell => cell), count) {
    lowest = max(Int(written[cell]) - Int(design.promise.down), 0)
    highest = min(Int(written[cell]) + Int(design.promise.up), 255)
    if lowest == highest { continue }
    level = rng.between(lowest, highest - 1)
    readings[cell] = u8(if level < written[cell] { level } else { level + 1 })
  }

  readings
}

fn expect_promise_kept(design: Design, edit rng: random.Rng) {
  code = Code.new(design)
  slips = Int(design.promise.slips)
  for count in [slips, slips, rng.below(slips + 1), 0] {
    bytes = rng.bytes(code.capacity())
    written = code.encode(bytes)
    expect written.size == design.shape.cells
    expect written.all(level => level < design.shape.levels)

    readings = with_slips(design, written, count, edit rng)
    var drifts: Drifts = Map()
    for i, reading in readings { drifts.get_or_insert(Int(reading) - Int(written[i]), 0) += 1 }
    expect code.mend(readings) == Mended { bytes, cells: written, drifts }
  }
}

test "every modulus keeps its promise, in every size of cell up to 17 levels and some larger" {
  levels = each(2, 3, 4, 5, 6, 7, 8, 9, 10, 11, 12, 13, 14, 15, 16, 17, 32, 64, 100, 128, 255, 256)
  var rng = random.new(levels)
  for modulus in 2..=levels {
    if not field.is_available(modulus) { continue }
    down = rng.below(modulus)
    cells = rng.between(60, if modulus < 32 { 300 } else { max(modulus - 1, 60) })
    expect_promise_kept(design_for(levels, cells, modulus, 5, down, modulus - 1 - down), edit rng)
  }
}

test "a modulus that's the number of levels mends slips of any size" {
  levels = each(2, 3, 4, 7, 16)
  var rng = random.new(levels)
  expect_promise_kept(design_for(levels, 90, levels, 4, 255, 255), edit rng)
}

test "rises that go round the remainders are mended too, among slips that the checks see" {
  levels = each(2, 3, 4, 5, 8, 16, 127, 128)
  tried = design_for(levels, 120, levels, each(0, 1, 6), each(0, 1), each(levels, levels + 1, 255))
  var rng = random.new(levels)
  for _ in 0..5 {
    expect_promise_kept(tried, edit rng)
    expect_damage_handled(tried, edit rng)
  }
}

type SmallLevels = Int where 2 <= it <= 16
type Step = Int where 0 <= it <= 3

test "any small design is refused or keeps its promise" (
  levels: SmallLevels,
  modulus: SmallLevels,
  cells: u8,
  slips: u8,
  down: Step,
  up: Step,
  seed: u32,
) {
  tried = design_for(levels, Int(cells) + 1, modulus, Int(slips) % 24, down, up)
  _ = Code.new(tried) catch _ { return }
  var rng = random.new(seed)
  expect_promise_kept(tried, edit rng)
  expect_damage_handled(tried, edit rng)
}

// Returns false if the block is refused. Otherwise its bytes have to be some that could have
// slipped to it.
fn is_mended_soundly(code: Code, readings: [u8]) -> Bool {
  mended = code.mend(readings) catch Unreadable.beyond_repair(0) { return false }
  promise = code.design.promise
  expect code.encode(mended.bytes) == mended.cells
  moves = List.filled_by(readings.size, cell => Int(readings[cell]) - Int(mended.cells[cell]))
  expect moves.all(move => -Int(promise.down) <= move <= promise.up)
  expect moves.count(move => move != 0) <= promise.slips
  expect mended.drifts == count_drifts(mended.cells, readings)
  true
}

type Damage = too_many_slips | wild_cells | stuck_run | noise | high_cells

fn damaged(code: Code, damage: Damage, edit rng: random.Rng) -> List<u8> {
  Shape { levels, cells } = code.design.shape
  slips = Int(code.design.promise.slips)
  highest = min(levels - 1 + Int(code.design.promise.up), 255)
  var block = code.encode(rng.bytes(code.capacity()))
  match damage {
    :too_many_slips =>
      return with_slips(code.design, block, min(slips + rng.between(1, 3), cells), edit rng)
    :wild_cells => for _ in 0..rng.between(1, slips + 1) {
      block[rng.below(cells)] = u8(rng.below(levels))
    }
    :stuck_run => block[rng.below(cells)..].fill(u8(rng.below(levels)))
    :noise => for edit level in block { level = u8(rng.below(levels)) }
    :high_cells => for _ in 0..rng.between(1, slips + 2) {
      block[rng.below(cells)] = u8(rng.between(levels - 1, highest))
    }
  }

  block
}

test "damage beyond the promise is refused, or mended to bytes that could have slipped to it" {
  // These codes are dense enough for damage to land near other bytes.
  tried = each(
    design_for(2, 31, 2, 3, 1, 1),
    design_for(8, 62, 2, 3, 1, 0),
    design_for(16, 63, 2, 4, 0, 1),
    design_for(9, 80, 3, 3, 1, 1),
    design_for(16, 255, 4, 2, 1, 2),
    design_for(25, 124, 5, 2, 2, 2),
    design_for(256, 255, 256, 4, 255, 255),
    design_for(16, 1023, 2, 4, 1, 0),
  )
  code = Code.new(tried)
  var rng = random.new(tried.shape.cells), mended = 0
  for round in 0..500 * Damage.all.size {
    damage = Damage.all[round % Damage.all.size]
    if is_mended_soundly(code, damaged(code, damage, edit rng)) and damage is :too_many_slips {
      mended += 1
    }
  }

  expect 0 < mended < 500
}

fn expect_damage_handled(design: Design, edit rng: random.Rng) {
  code = Code.new(design)
  for damage in Damage.all {
    for _ in 0..3 { _ = is_mended_soundly(code, damaged(code, damage, edit rng)) }
  }
}

test "every field mends what's promised and handles what isn't, at its longest block" {
  set_time_limit(120s)
  var rng = random.new(1)
  for modulus in 2..=256 {
    if not field.is_available(modulus) { continue }
    var size = modulus
    while size <= field.max_field_size {
      down = rng.below(modulus)
      tried = design_for(
        256,
        size - 1,
        modulus,
        min(size / 8, rng.between(2, 9)),
        down,
        modulus - 1 - down,
      )
      expect_promise_kept(tried, edit rng)
      expect_damage_handled(tried, edit rng)
      size *= modulus
    }
  }
}

test "strong codes keep their promise and handle damage" {
  (modulus, cells) = each((2, 1000), (3, 700), (4, 1000), (5, 600), (251, 250))
  tried = design_for(256, cells, modulus, each(11, 64, 65, 100), modulus - 1, 0)
  var rng = random.new(cells)
  expect_promise_kept(tried, edit rng)
  expect_damage_handled(tried, edit rng)
}

test "codes with more slips than the search has tables for keep their promise and handle damage" {
  set_time_limit(120s)
  (modulus, cells) = each((2, 4095), (7, 2400))
  tried = design_for(256, cells, modulus, 530, modulus - 1, 0)
  var rng = random.new(cells)
  expect_promise_kept(tried, edit rng)
  expect_damage_handled(tried, edit rng)
}
