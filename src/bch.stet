// A shortened BCH code on the remainders of a block's levels. Its checks are the last cells, or
// all of them if the generator has at least as many roots as the block has cells.
//
// It knows nothing of slips. It only says which remainders are wrong, and what they should be.

import ./divider { Divider, Register }
import ./field { Element, Field, one, zero }
import ./generator { FirstRoot, Roots }
import ./radix { are_below }
import ./search { Search, rise_to, root_for }

pub type Bch {
  pub readonly data_cells: Size,
  pub readonly check_cells: Size,
  pub readonly strength: u16,
  first_root: FirstRoot,
  pub readonly field: Field,
  divider: Divider,
  search: Search,
  // The remainder of each level.
  remainders: [u8; 256],
}
  claim @divider.modulus() == @field.modulus and @divider.has_room_for(@check_cells)
  claim every level in 0..256 { @remainders[level] == level % @field.modulus }
  claim @search.cells == @data_cells + @check_cells and @search.cells <= @field.order
  claim @search.reaches(@strength)

pub data Correction { cell: Size, remainder: u8 }

// Whether the corrections are all in a block of this size, and in order with no cell twice.
pub spec fn are_in_order(corrections: [Correction], size: Int) -> Bool {
  every j in 0..corrections.size {
    corrections[j].cell < size and every i in 0..j { corrections[i].cell < corrections[j].cell }
  }
}

pub spec fn are_the_only_changes(corrections: [Correction], levels: [u8], readings: [u8]) -> Bool {
  levels.size == readings.size
    and are_in_order(corrections, levels.size)
    and every cell, level in levels {
      level == readings[cell] or any correction in corrections { correction.cell == cell }
    }
}

// Lists that are used again for each block. Its polynomials have their constant terms first.
pub type Workspace {
  pub readonly checks: List<u8> = [],
  // The caller may add the slips that changed no remainder.
  pub corrections: List<Correction> = [],
  register: Register = Register.new(),
  term_logs: List<u32> = [],
  term_degrees: List<u32> = [],
  syndromes: List<Element> = [],
  locator: List<Element> = [],
  earlier_locator: List<Element> = [],
  spare_locator: List<Element> = [],
  evaluator: List<Element> = [],
  derivative: List<Element> = [],
  wrong_cells: List<Size> = [],
}

pub fn Workspace.new() -> Workspace { Workspace {} }

// Keeps only the memory, so that nothing in one block can affect the next.
inline fn Workspace.clear(edit self) {
  claim self == Workspace.new()

  @checks.clear()
  @corrections.clear()
  @register.clear()
  @term_logs.clear()
  @term_degrees.clear()
  @syndromes.clear()
  @locator.clear()
  @earlier_locator.clear()
  @spare_locator.clear()
  @evaluator.clear()
  @derivative.clear()
  @wrong_cells.clear()
}

pub fn Bch.new(take field: Field, roots: Roots, cells: Size) -> Bch {
  require cells <= field.order

  check_cells = min(roots.count, cells)
  var remainders = [u8(0); 256]
  for level in 0..256 { remainders[level] = u8(level % field.modulus) }

  Bch {
    data_cells: cells - check_cells,
    check_cells,
    strength: roots.strength,
    first_root: roots.first,
    divider: Divider.new(field, roots.polynomial(field)),
    search: Search.new(field, cells, roots.strength),
    field,
    remainders,
  }
}

// Whether the check cells have the remainders that the divider gives for the data cells.
pub spec fn Bch.is_codeword(self, block: [u8]) -> Bool {
  block.size == @data_cells + @check_cells
    and block.size <= u16.max_value()
    and @checks_for(block[..@data_cells]) is some(checks)
    and checks.size == @check_cells
    and every i, check in checks { Int(block[@data_cells + i]) % @field.modulus == check }
}

// Whether the decoder finds each cell whose remainder has changed, and its true one. That's proved
// only for a codeword that hasn't changed. With errors up to the code's strength, it's tested.
pub spec fn Bch.decodes(self, written: [u8], readings: [u8]) -> Bool {
  (written == readings and @is_codeword(written))
    or (readings.size <= u16.max_value()
      and readings.size == @data_cells + @check_cells
      and @corrections_for(readings) is some(corrections)
      and @are_true(corrections, written, readings))
}

pub spec fn Bch.are_true(self, corrections: [Correction], written: [u8], readings: [u8]) -> Bool {
  written.size == readings.size
    and are_in_order(corrections, written.size)
    and (every correction in corrections {
      correction.remainder == Int(written[correction.cell]) % @field.modulus
    })
    and every cell, level in written {
      Int(level) % @field.modulus == Int(readings[cell]) % @field.modulus
        or any correction in corrections { correction.cell == cell }
    }
}

// Claims can't make calls that edit, so they use these two. To a claim, a call that panics gives
// none.
fn Bch.checks_for(self, levels: [u8]) -> List<u8>? {
  var register = Register.new(), checks = List<u8>()
  checks.grow_by(@check_cells, 0)
  @divider.write_checks(levels, edit register, edit checks)
  checks
}

fn Bch.corrections_for(self, block: [u8]) -> List<Correction>? {
  var work = Workspace.new()
  if @decode(block, edit work) { work.corrections } else { none }
}

// Sets `work.checks` to the remainders that the check cells should have.
pub fn Bch.find_checks(self, block: [u8], edit work: Workspace) {
  require block.size >= @data_cells
  claim never panics
  claim work.checks.size == @check_cells, are_below(work.checks, @field.modulus)
  claim @checks_for(block[..@data_cells]) == work.checks

  work.register.clear()
  work.checks.clear()
  work.checks.grow_by(@check_cells, 0)
  @divider.write_checks(block[..@data_cells], edit work.register, edit work.checks)
}

// Sets `work.corrections`, in order of their cells. Returns false if no codeword is within the
// code's strength of the block.
pub inline fn Bch.find_corrections(self, block: [u8], edit work: Workspace) -> Bool {
  require block.size == @data_cells + @check_cells
  claim if result {
    work.corrections.size <= @strength and are_in_order(work.corrections, block.size)
  }

  claim every written: List<u8> {
    if @decodes(written, block) { result and @are_true(work.corrections, written, block) }
  }

  work.clear()
  @decode(block, edit work)
}

inline fn Bch.decode(self, block: [u8], edit work: Workspace) -> Bool {
  require block.size == @data_cells + @check_cells
  proved require work.corrections.is_empty()
  claim never panics
  claim if result {
    work.corrections.size <= @strength and are_in_order(work.corrections, block.size)
  }

  claim if @is_codeword(block) { result and work.corrections.is_empty() }

  @find_checks(block, edit work)
  check_levels = block[@data_cells..]
  var difference = u8(0)
  for i, level in check_levels {
    invariant if @is_codeword(block) { difference == 0 }

    difference |= @remainders[level] ^ work.checks[i]
  }

  if difference == 0 { return true }

  if @data_cells == 0 { return @find_nonzero_remainders(block, edit work) }

  @find_syndromes(check_levels, edit work)
  @find_locator(edit work)
  error_count = work.locator.size - 1
  if error_count > @strength { return false }

  @search.find_wrong_cells(@field, work.locator, edit work.wrong_cells)
  work.wrong_cells.size == error_count and @find_true_remainders(block, edit work)
}

// If every cell is a check, every remainder should be 0, so the wrong ones need no search.
fn Bch.find_nonzero_remainders(self, block: [u8], edit work: Workspace) -> Bool {
  proved require work.corrections.is_empty()
  claim are_in_order(work.corrections, block.size)
  claim result == (work.corrections.size <= @strength)

  for cell, level in block {
    invariant are_in_order(work.corrections, cell)

    if @remainders[level] != 0 { work.corrections.push(Correction { cell, remainder: 0 }) }
  }

  work.corrections.size <= @strength
}

// Evaluates the block at each root of the run. The difference between its checks and the right
// ones has the same values there, and is much shorter.
simd fn Bch.find_syndromes(self, check_levels: [u8], edit work: Workspace) {
  proved require check_levels.size == @check_cells, work.checks.size == @check_cells
  proved require are_below(work.checks, @field.modulus)
  claim never panics
  claim work.syndromes.size == 2 * @strength and @field.has_all(work.syndromes)

  field = @field
  work.term_logs.grow_to(check_levels.size, 0)
  work.term_degrees.grow_to(check_levels.size, 0)
  var count: Size = 0
  for i, level in check_levels {
    invariant count <= i and every k in 0..count {
      work.term_logs[k] < field.order and work.term_degrees[k] < field.order
    }

    difference = field.difference(@remainders[level], work.checks[i])
    work.term_logs[count] = field.element(difference).log
    work.term_degrees[count] = u32(check_levels.size - 1 - i)
    count += Int(difference != 0)
  }

  // Going from one root to the next adds each term's degree to its logarithm.
  edit logs = work.term_logs[..count]
  degrees = work.term_degrees[..count]
  work.syndromes.clear()
  for root in @first_root..@first_root + 2 * Int(@strength) {
    if root > 0 {
      for i in 0..count { logs[i] = field.reduced(logs[i] +% degrees[i]) }
    }

    // A conjugate's value follows from an earlier one.
    work.syndromes.push(
      if root > 0 and root % field.modulus == 0 {
        field.conjugate(work.syndromes[root / field.modulus - @first_root])
      } else {
        field.sum_of_powers(logs)
      }
    )
  }
}

// Finds the shortest recurrence that gives the syndromes, by the Berlekamp-Massey algorithm. Its
// polynomial has a root for each wrong cell.
fn Bch.find_locator(self, edit work: Workspace) {
  proved require @field.has_all(work.syndromes), work.syndromes.size == 2 * @strength
  claim never panics
  claim work.locator.size > 0 and @field.has_all(work.locator)

  field = @field
  work.locator.clear()
  work.locator.push(one)
  work.earlier_locator.clear()
  work.earlier_locator.push(one)

  var earlier_miss = one, earlier_at = -1
  for at in 0..work.syndromes.size {
    // The two degrees add up to one more than `earlier_at`, which keeps each index in range.
    invariant work.locator.size + work.earlier_locator.size == earlier_at + 3
    invariant field.has_all(work.locator) and field.has_all(work.earlier_locator)
    invariant field.has(earlier_miss) and earlier_miss != zero

    var miss = zero
    for i, coefficient in work.locator {
      invariant field.has(miss)

      miss = field.plus(miss, field.times(coefficient, work.syndromes[at - i]))
    }

    if miss == zero { continue }
    shift = at - earlier_at
    factor = field.negated(field.over(miss, earlier_miss))
    grows = 2 * (work.locator.size - 1) <= at
    if grows {
      work.spare_locator.clear()
      work.spare_locator.extend(work.locator)
      work.locator.grow_to(shift + work.earlier_locator.size, zero)
    }

    for i, coefficient in work.earlier_locator {
      work.locator[shift + i] =
        field.plus(work.locator[shift + i], field.times(factor, coefficient))
    }

    if grows {
      swap(edit work.earlier_locator, edit work.spare_locator)
      earlier_miss = miss
      earlier_at = at
    }
  }
}

// Finds the size of each error by Forney's formula. Returns false if one isn't a remainder.
fn Bch.find_true_remainders(self, block: [u8], edit work: Workspace) -> Bool {
  proved require work.corrections.is_empty(), rise_to(work.wrong_cells, block.size)
  proved require work.locator.size <= work.syndromes.size + 1
  proved require @field.has_all(work.locator), @field.has_all(work.syndromes)
  claim never panics
  claim if result {
    work.corrections.size == work.wrong_cells.size
      and every i, correction in work.corrections { correction.cell == work.wrong_cells[i] }
  }

  field = @field
  work.evaluator.clear()
  work.derivative.clear()
  for power in 1..work.locator.size {
    invariant field.has_all(work.evaluator) and field.has_all(work.derivative)

    var sum = zero
    for i in 0..power {
      invariant field.has(sum)

      sum = field.plus(sum, field.times(work.locator[i], work.syndromes[power - 1 - i]))
    }

    work.evaluator.push(sum)
    work.derivative.push(field.times(field.element(power % field.prime), work.locator[power]))
  }

  for cell in work.wrong_cells {
    root = root_for(field, block.size, cell)
    slope = field.evaluate(work.derivative, root)
    if slope == zero { return false }  // No set of wrong cells gives a repeated root.
    var fix = field.over(field.evaluate(work.evaluator, root), slope)
    if @first_root == 0 { fix = field.over(fix, root) }
    fixed = field.plus(field.element(@remainders[block[cell]]), fix)
    remainder = field.remainder(fixed) else return false
    work.corrections.push(Correction { cell, remainder })
  }

  true
}
