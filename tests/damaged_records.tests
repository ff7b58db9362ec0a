// Gives each block of a record some fate, and works out from those fates alone what opening has to
// say.

import random
import slips { BlockState, Code, Drifts, Opened, Piece, Shape, Unopenable, Warning }
import /support/codes { code_for, meter_code }

type Fate = intact | slipped | too_many_slips | wild_cells | wiped | misplaced | foreign

fn any_code(edit rng: random.Rng) -> Code {
  (levels, cells, modulus, slips, down, up) = [
    (8, 240, 4, 11, 1, 1),
    (8, 240, 2, 11, 1, 0),
    (8, 35, 2, 0, 0, 0),
    (2, 150, 2, 2, 1, 1),
    (6, 101, 3, 3, 1, 1),
    (8, 63, 8, 2, 0, 8),
    (16, 40, 2, 40, 1, 0),
    (256, 30, 5, 2, 2, 2),
  ][rng.below(8)]
  code_for(levels, cells, modulus, slips, down, up)
}

// Moves up to `count` cells, by up to `down` levels down or `up` levels up.
fn move_cells(edit block: [u8], count: Int, down: Int, up: Int, edit rng: random.Rng) {
  for cell in rng.sample(List.filled_by(block.size, cell => cell), min(count, block.size)) {
    level = Int(block[cell])
    block[cell] = u8(rng.between(max(level - down, 0), min(level + up, 255)))
  }
}

fn drifts_between(written: [u8], readings: [u8]) -> List<Int> {
  List.filled_by(written.size, cell => Int(readings[cell]) - Int(written[cell]))
}

fn is_within_promise(code: Code, written: [u8], readings: [u8]) -> Bool {
  promise = code.design.promise
  drifts = drifts_between(written, readings)
  drifts.count(drift => drift != 0) <= promise.slips
    and drifts.all(drift => -Int(promise.down) <= drift <= promise.up)
}

data Record { bytes: List<u8>, spares: Int, cells: List<u8> }

fn Record.new(code: Code, bytes: [u8], spares: Int) -> Record {
  Record { bytes, spares, cells: code.seal(bytes, spares) }
}

// What `open` has to answer, once `record` is known to be the one that's opened.
fn expected_answer(code: Code, record: Record, other: Record, readings: [u8]) -> Opened {
  size = code.design.shape.cells
  share = code.capacity() - 12
  blocks = record.cells.size / size
  is_kept = List.filled_by(blocks, position => is_sound_for(code, record, readings, position))
  is_whole = is_kept.count(kept => not kept) <= record.spares

  var states = List<BlockState>(), pieces = List<Piece>(), drifts: Drifts = Map()
  for position, kept in is_kept {
    if not kept {
      states.push(if is_whole { :rebuilt } else { :lost })
    }

    block = readings.slice(position * size, position * size + size) else continue
    moves = drifts_between(record.cells.chunk(position, size), block)
    changed = moves.count(move => move != 0)
    if kept { states.push(:mended(changed)) }
    if kept and position < blocks - record.spares {
      offset = position * share
      pieces.push(Piece { offset, bytes: record.bytes[offset..].first_items(share) })
    }

    is_foreign = is_sound_for(code, other, readings, position)
    if kept or (is_whole and not is_foreign and F64(changed) <= F64(size) / 4.0) {
      for move in moves { drifts.get_or_insert(move, 0) += 1 }
    }
  }

  warnings = expected_warnings(code, record, other, readings)
  if is_whole {
    Opened { contents: :whole(record.bytes, record.cells), blocks: states, drifts, warnings }
  } else {
    cells = expected_cells(code, record, other, readings)
    Opened {
      contents: :partial(record.bytes.size, pieces, cells),
      blocks: states,
      drifts,
      warnings,
    }
  }
}

fn expected_warnings(code: Code, record: Record, other: Record, readings: [u8]) -> List<Warning> {
  size = code.design.shape.cells
  var warnings = List<Warning>()
  for block in 0..record.cells.size / size {
    found = readings.slice(block * size, block * size + size) else {
      warnings.push(Warning { block, reason: :missing })
      continue
    }

    // The first position at which it's within the promise of either record's block.
    sealed_at = [record, other]
      .filter_map(
        source => source.cells.chunks(size)
          .list()
          .find_where(written => is_within_promise(code, written, found))
      )
      .min()
    if sealed_at is some(position) and position < block {
      warnings.push(Warning { block, reason: :sound_earlier })
    }
  }

  warnings
}

// A partial answer's cells.
fn expected_cells(code: Code, record: Record, other: Record, readings: [u8]) -> List<u8> {
  Shape { levels, cells: size } = code.design.shape
  var cells = List.filled(record.cells.size, u8(0)), is_behind_mended = false
  for position in 0..min(cells.size, readings.size) / size {
    if is_sound_for(code, record, readings, position) {
      cells.chunk(position, size).copy_from(record.cells.chunk(position, size))
      is_behind_mended = true
      continue
    }

    block = readings.chunk(position, size)
    at_top = block.map(level => min(level, u8(levels - 1)))
    at_zero = block.map(level => if level >= levels { 0 } else { level })
    for tried in [at_top, at_zero, List.filled(size, u8(0))] {
      cells.chunk(position, size).copy_from(tried)
      if is_behind_mended or not is_sound_for(code, other, cells, position) { break }
    }
  }

  cells
}

fn is_sound_for(code: Code, record: Record, readings: [u8], position: Int) -> Bool {
  size = code.design.shape.cells
  (position + 1) * size <= min(record.cells.size, readings.size)
    and is_within_promise(code, record.cells.chunk(position, size), readings.chunk(position, size))
}

// The old record is much like the new one. It has other spares, or one more byte, or one other bit.
fn older_than(code: Code, record: Record, edit rng: random.Rng) -> Record {
  var bytes = copy record.bytes, spares = record.spares
  match rng.below(3) {
    0 => spares += rng.between(1, 3)
    1 if bytes.size > 0 => bytes[rng.below(bytes.size)] ^= 1
    else => bytes.push(0)
  }

  Record.new(code, bytes, spares)
}

fn readings_after(code: Code, new: Record, older: Record, edit rng: random.Rng) -> List<u8> {
  size = code.design.shape.cells
  promise = code.design.promise
  blocks = new.cells.size / size
  var readings = concat([new.cells, older.cells[new.cells.size..]])
  harm = rng.float()
  for position in 0..blocks {
    edit block = readings.chunk(position, size)
    fate = if rng.chance(harm) { Fate.all[rng.below(Fate.all.size)] } else { :intact }
    match fate {
      :intact | :slipped => {}
      :too_many_slips => move_cells(edit block, rng.below(size), 1, 1, edit rng)
      :wild_cells => move_cells(edit block, rng.between(1, 3), 255, 255, edit rng)
      :wiped => block.fill(u8(rng.below(code.design.shape.levels)))
      :misplaced => block.copy_from(new.cells.chunk(rng.below(blocks), size))
      :foreign => block.copy_from(older.cells.chunk(position, size))
    }

    if fate is not :intact and rng.chance(0.7) {
      move_cells(edit block, rng.below(Int(promise.slips) + 2), promise.down, promise.up, edit rng)
    }
  }

  if rng.chance(0.3) { readings.truncate(rng.below(blocks + 1) * size) }
  readings
}

test "opening gives just what its blocks' fates call for" (seed: u32) {
  var rng = random.new(seed)
  code = any_code(edit rng)
  share = code.capacity() - 12
  for _ in 0..10 {
    length = if rng.chance(0.3) { rng.below(7) * share } else { rng.below(6 * share) }
    bytes = if rng.chance(0.3) { List.filled(length, u8(0)) } else { rng.bytes(length) }
    new = Record.new(code, bytes, spares: rng.below(5))
    older = older_than(code, new, edit rng)
    readings = readings_after(code, new, older, edit rng)

    first = List.filled_by(255, position => position).find_where(position => {
      is_sound_for(code, new, readings, position) or is_sound_for(code, older, readings, position)
    })

    if first is not some(position) {
      expect code.open(readings) fails Unopenable.no_sound_block
    } else if is_sound_for(code, new, readings, position) {
      expect code.open(readings) == expected_answer(code, new, older, readings)
    } else {
      expect code.open(readings) == expected_answer(code, older, new, readings)
    }
  }
}

// This asks only that no harm is done, whatever levels the lost blocks were given.
test "writing a partial answer's cells back loses nothing" (seed: u32) {
  var rng = random.new(seed)
  code = any_code(edit rng)
  Shape { levels, cells: size } = code.design.shape
  share = code.capacity() - 12
  for _ in 0..10 {
    new = Record.new(code, rng.bytes(rng.between(share, 6 * share)), spares: rng.below(3))
    older = older_than(code, new, edit rng)
    var readings = readings_after(code, new, older, edit rng)

    // The likeliest harm is from an old block in front, which is lost for one cell that's too high.
    if readings.size > 0 and rng.chance(0.5) {
      readings[..size].copy_from(older.cells[..size])
      readings[rng.below(size)] = 255
    }

    before = code.open(readings) catch Unopenable.no_sound_block { continue }
    :partial(length, pieces, cells) = before.contents else continue
    expect cells.all(level => level < levels)

    after = code.open(concat([cells, readings[min(cells.size, readings.size)..]]))
    expect after.blocks.size == before.blocks.size
    for position, state in before.blocks {
      if state is :mended(_) { expect after.blocks[position] == :mended(0) }
    }

    match after.contents {
      :whole(bytes, _) => expect bytes.size == length
        and pieces.all(piece => bytes[piece.offset..].starts_with(piece.bytes))
      :partial(same, more, _) => expect same == length and pieces.all(piece => more.has(piece))
    }
  }
}

// This asks only that no harm is done, however the records lie and however much of them is read.
test "writing back with no warning spares unread cells, and records that start further on" (
  seed: u32,
) {
  var rng = random.new(seed)
  code = any_code(edit rng)
  size = code.design.shape.cells
  promise = code.design.promise
  share = code.capacity() - 12
  for _ in 0..10 {
    // Each record is written over the earlier ones, and the first starts at block 0.
    var memory = List.filled(12 * size, u8(0)), placed = List<(Int, Record)>()
    for i in 0..rng.between(2, 4) {
      start = if i == 0 { 0 } else { rng.below(6) * size }
      record = Record.new(code, rng.bytes(rng.below(3 * share)), spares: rng.below(4))
      memory[start..start + record.cells.size].copy_from(record.cells)
      placed.push((start, record))
    }

    for position in 0..12 {
      count = if rng.chance(0.2) { size } else { rng.below(Int(promise.slips) + 1) }
      move_cells(edit memory.chunk(position, size), count, promise.down, promise.up, edit rng)
    }

    readings = memory[..rng.between(1, 12) * size]
    opened = code.open(readings) catch Unopenable.no_sound_block { continue }
    if not opened.warnings.is_empty() { continue }
    cells = match opened.contents {
      :whole(_, written) | :partial(_, _, written) => written
    }

    expect cells.size <= readings.size
    after = concat([cells, memory[cells.size..]])
    for (start, record) in placed.filter(((start, _)) => start > 0) {
      for position in 0..record.cells.size / size {
        if is_sound_for(code, record, memory[start..], position) {
          expect is_sound_for(code, record, after[start..], position)
        }
      }
    }
  }
}

test "a record of 255 blocks survives the loss of as many as it has spares, and no more" {
  spares = each(1, 2, 127, 253, 254)
  code = code_for(8, 60, 2, slips: 1, down: 1, up: 0)
  var rng = random.new(spares)
  bytes = rng.bytes((255 - spares) * (code.capacity() - 12))
  written = code.seal(bytes, spares)
  expect written.size == 255 * 60

  var readings = copy written
  lost = rng.sample(List.filled_by(255, position => position), spares + 1)
  for position in lost[1..] { readings.chunk(position, 60).fill(0) }
  expect code.open(readings).contents == :whole(bytes, written)

  readings.chunk(lost[0], 60).fill(0)
  if spares == 254 {
    expect code.open(readings) fails Unopenable.no_sound_block
  } else {
    expect code.open(readings).contents is :partial(_, _, cells) and cells == readings
  }
}

// Under these codes, plain blocks gave wrong bytes or failed the whole call.
test "rare drifts that the promise leaves out lose no bytes, and show in the counts" {
  (code, drift, one_in) =
    each((code_for(8, 240, 2, slips: 11, down: 1, up: 0), 1, 100_000), (meter_code(), -2, 10_000))
  var rng = random.new(one_in), counts: Drifts = Map(), moved = u64(0)
  for _ in 0..200 {
    bytes = rng.bytes(16 * (code.capacity() - 12))
    written = code.seal(bytes, spares: 4)
    var readings = copy written
    for edit level in readings {
      if rng.below(one_in) == 0 and Int(level) + drift >= 0 {
        level = u8(Int(level) + drift)
        moved += 1
      }
    }

    opened = code.open(readings, counts)
    expect opened.contents == :whole(bytes, written)
    counts = opened.drifts
  }

  expect moved > 0 and counts == Map.of_pairs([(0, 4000 * 240 - moved), (drift, moved)])
}
