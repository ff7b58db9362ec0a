// Finds the cells at which a locator polynomial is zero. This is Chien's search, as vector code.
//
// From one cell to the next, the term of degree d is multiplied by the generator to the power d. So
// a table of every d-th power has that term's values side by side, whatever its coefficient, and
// the polynomial's values are a sum of slices of such tables.
//
// The tables hold 16-bit sketches, which are as many of an element's coordinates as fit. A root's
// sum is always zero, and the few other cells whose sums are zero are ruled out one at a time.

import masks
import ./field { Element, Field, respaced, zero }

// Each degree's table is about as large as the field, and this many come to about 70 MB in the
// largest. A term of a higher degree steps through the first table, which takes longer.
const max_tabled_degree = 512

const row_size = 32
const chunk_size = 8 * row_size

// The sketches of every d-th power. The powers fall into cycles, and each cycle is followed by
// enough of its start that a chunk can be read from anywhere in it.
type TermTable {
  cycle_count: Int,
  cycle_size: Int,
  // The number of steps that moves a logarithm on by `cycle_count`.
  steps_per_unit: Int,
  sketches: List<u16>,
}
  where 1 <= cycle_count <= max_tabled_degree
    and 1 <= cycle_size <= u16.max_value()
    and 0 <= steps_per_unit < cycle_size
    and sketches.size == cycle_count * (cycle_size + chunk_size)

// How an element's coordinates sit in a sketch. For an odd prime, each has a spare bit on top.
data Digits { prime: u16, width: Int, lowest_bits: u16 } where 1 <= width <= 9

pub type Search { pub readonly cells: Size, digits: Digits, terms: List<TermTable> }

// Whether it can search for the roots of a locator of this degree.
pub spec fn Search.reaches(self, degree: Int) -> Bool { degree == 0 or @terms.size > 0 }

// Returns the root that a locator has if this cell is wrong.
pub inline fn root_for(field: Field, cells: Size, cell: Size) -> Element {
  field.power(cell + 1 - cells)
}

pub fn Search.new(field: Field, cells: Size, max_degree: Size) -> Search {
  prime: Int = field.prime
  width = if prime == 2 { 1 } else { prime.bit_width() + 1 }
  var lowest_bits = 0
  for digit in 0..16 / width { lowest_bits |= 1 << (digit * width) }

  sketches = field.coordinates.map(digits => u16(respaced(digits, prime, 16 / width, width)))
  Search {
    cells,
    digits: Digits { prime: u16(prime), width, lowest_bits: u16(lowest_bits) },
    terms: List.filled_by(min(max_degree, max_tabled_degree), i => TermTable.new(sketches, i + 1)),
  }
}

fn TermTable.new(by_log: [u16], degree: Int) -> TermTable {
  cycle_count = degree.gcd(by_log.size)
  cycle_size = by_log.size / cycle_count
  var sketches = List<u16>(), steps_per_unit = 0
  sketches.reserve(cycle_count * (cycle_size + chunk_size))
  for cycle in 0..cycle_count {
    for step in 0..cycle_size + chunk_size {
      log = (cycle + step * degree) % by_log.size
      if log == cycle_count { steps_per_unit = step % cycle_size }
      sketches.push(by_log[log])
    }
  }

  TermTable { cycle_count, cycle_size, steps_per_unit, sketches }
}

// Returns the sketches of a term for a chunk of cells, given its value at the first of them.
inline fn TermTable.chunk_from(self, value: Element) -> [u16] {
  claim never panics
  claim result.size == chunk_size

  cycle = Int(value.log) % @cycle_count
  step = Int(value.log) / @cycle_count * @steps_per_unit % @cycle_size
  at = cycle * (@cycle_size + chunk_size) + step
  @sketches[at..at + chunk_size]
}

// Does the same for a term of any degree, given the table for degree 1. If `chunk` were an array,
// this scalar loop would cost `find_suspects` its version for AVX-512.
fn TermTable.step_from(self, value: Element, degree: Size, edit chunk: [u16]) {
  claim never panics

  stride = degree % @cycle_size
  var log = Int(value.log) % @cycle_size
  for edit sketch in chunk {
    sketch = @sketches[log]
    log += if log + stride < @cycle_size { stride } else { stride - @cycle_size }
  }
}

// Whether the cells are all before `end`, and in order with none twice.
pub spec fn rise_to(cells: [Size], end: Int) -> Bool {
  every j in 0..cells.size {
    cells[j] < end and every i in 0..j { cells[i] < cells[j] }
  }
}

// Sets `wrong_cells`, in order. The locator's constant term comes first, and has to be one.
pub fn Search.find_wrong_cells(
  self,
  field: Field,
  locator: [Element],
  edit wrong_cells: List<Size>,
) {
  proved require locator.size > 0, @reaches(locator.size - 1), field.has_all(locator)
  claim never panics
  claim rise_to(wrong_cells, @cells)

  wrong_cells.clear()
  if locator.size == 2 and locator[1] != zero {
    // One slip is the commonest case, and its cell can be read off.
    cell = @cells - 1 - Int(field.negated(locator[1]).log)
    if cell >= 0 { wrong_cells.push(cell) }
    return
  }

  @find_suspects(field, locator, edit wrong_cells)
  @keep_roots(field, locator, edit wrong_cells)
}

// Drops each suspect at which the locator isn't zero.
fn Search.keep_roots(self, field: Field, locator: [Element], edit suspects: List<Size>) {
  proved require field.has_all(locator), rise_to(suspects, @cells)
  claim never panics
  claim rise_to(suspects, @cells)

  var kept: Size = 0
  for at in 0..suspects.size {
    invariant kept <= at and suspects[at..] == (old suspects)[at..]
    invariant rise_to(suspects[..kept], if at < suspects.size { suspects[at] } else { @cells })

    cell = suspects[at]
    if field.evaluate(locator, root_for(field, @cells, cell)) == zero {
      suspects[kept] = cell
      kept += 1
    }
  }

  suspects.truncate(kept)
}

// Adds each cell at which the sketch of the locator's value is zero.
simd fn Search.find_suspects(self, field: Field, locator: [Element], edit suspects: List<Size>) {
  proved require suspects.is_empty()
  proved require locator.size > 0, @reaches(locator.size - 1), field.has_all(locator)
  claim never panics
  claim rise_to(suspects, @cells)

  for first in 0..@cells by chunk_size {
    root = root_for(field, @cells, first)
    var sums = [u16(1); chunk_size], power = root
    for i, coefficient in locator[1..] {
      value = field.times(coefficient, power)
      power = field.times(power, root)
      if value == zero { continue }
      if i < @terms.size {
        @digits.add(edit sums, @terms[i].chunk_from(value))
      } else {
        var term = [u16(0); chunk_size]
        @terms[0].step_from(value, i + 1, edit term)
        @digits.add(edit sums, term)
      }
    }

    for row in 0..chunk_size / row_size {
      zeros = masks.bitmask_x32(k => sums[row * row_size + k] == 0)
      @add_row(first + row * row_size, zeros, edit suspects)
    }
  }
}

inline fn Digits.add(self, edit sums: [u16; chunk_size], term: [u16]) {
  proved require term.size == chunk_size

  if @prime == 2 {
    for k in 0..chunk_size { sums[k] ^= term[k] }
    return
  }

  // Adding this sets the spare bit of each digit that has reached the prime.
  bias = ((u16(1) << (@width - 1)) -% @prime) *% @lowest_bits
  for k in 0..chunk_size {
    sum = sums[k] +% term[k]
    sums[k] = sum -% (((sum +% bias) >> (@width - 1)) & @lowest_bits) *% @prime
  }
}

// Adds a cell for each bit of `row`, whose lowest bit stands for the cell `first`.
inline fn Search.add_row(self, first: Int, row: u32, edit suspects: List<Size>) {
  proved require rise_to(suspects, min(first, @cells))
  claim rise_to(suspects, min(first + row_size, @cells))

  var rest = u64(row)
  spec var passed = 0
  while rest != 0 {
    invariant 0 <= passed <= row_size and rest <= u32.max_value()
    invariant rest == 0 or passed <= masks.first_set_bit(rest)
    invariant rise_to(suspects, min(first + passed, @cells))
    decreases rest

    cell = first + masks.first_set_bit(rest)
    if cell < @cells { suspects.push(cell) }
    spec passed = masks.first_set_bit(rest) + 1
    rest = masks.clear_first_set_bit(rest)
  }
}
