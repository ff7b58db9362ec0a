// Works out a block's checks, which is most of the work of writing or reading it.
//
// The remainders of the data cells are the coefficients of a polynomial, highest power first. The
// checks are the coefficients that have to follow them for the generator polynomial to divide the
// whole. As in a fast CRC, tables take the long division forward by many cells in each step.

import ./field { Element, Field, Modulus, zero }
import ./lanes { Width, low_bits, narrow }
import ./radix { are_below }

const chunk_size = 64

// The number of 16-bit sums that are worked on side by side.
const row_size = 32

pub type Divider = binary(BinaryDivider) | prime(PrimeDivider)

// The running remainder of a division. It's kept between blocks only to save allocating it.
pub type Register { words: List<u64> = [], sums: List<u16> = [] }

pub fn Register.new() -> Register { Register {} }

pub inline fn Register.clear(edit self) {
  claim self == Register.new()

  @words.clear()
  @sums.clear()
}

pub spec fn Divider.modulus(self) -> Int {
  match self {
    :binary(divider) => 1 << divider.width
    :prime(divider) => divider.prime
  }
}

pub spec fn Divider.has_room_for(self, check_count: Int) -> Bool {
  match self {
    :binary(divider) => check_count * divider.width <= 128 * divider.tables.size <= 1 << 20
    :prime(divider) => check_count <= row_size * divider.tables.size <= 1 << 20
  }
}

// The generator's highest power comes first, and has the coefficient one.
pub fn Divider.new(field: Field, generator: [Element]) -> Divider {
  require 1 <= generator.size <= 1 << 16
  claim result.modulus() == field.modulus and result.has_room_for(generator.size - 1)

  if field.modulus.is_power_of_two() {
    :binary(BinaryDivider.new(field, generator))
  } else {
    :prime(PrimeDivider.new(field, generator))
  }
}

// `checks` has one item for each power of the generator but the highest.
pub fn Divider.write_checks(self, levels: [u8], edit register: Register, edit checks: [u8]) {
  proved require @has_room_for(checks.size)
  claim never panics
  claim are_below(checks, @modulus())

  match self {
    :binary(divider) => divider.write_checks(levels, edit register.words, edit checks)
    :prime(divider) => divider.write_checks(levels, edit register.sums, edit checks)
  }
}

// Returns what each cell of a step of `size` cells leaves in the register, if its remainder is one.
fn effects_of_cells(field: Field, generator: [Element], size: Int) -> List<List<Element>> {
  last = generator[1..].map(coefficient => field.negated(coefficient))
  var effects = List.filled(size, last)
  for cell in reverse 0..size - 1 {
    next = effects[cell + 1]
    effects[cell] = List.filled_by(last.size, i => {
      shifted = if i + 1 < next.size { next[i + 1] } else { zero }
      field.plus(shifted, field.times(next[0], last[i]))
    })
  }

  effects
}

fn remainder_of(field: Field, element: Element) -> u8 {
  field.remainder(element) else panic("a generator's coefficients are remainders")
}

// Zeros in front of a polynomial don't change it, so it's the first chunk that's padded.
inline fn each_chunk(levels: [u8], visit: fn([u8])) {
  odd = levels.size % chunk_size
  if odd > 0 {
    var first = [u8(0); chunk_size]
    first[chunk_size - odd..].copy_from(levels[..odd])
    visit(first)
  }

  for at in odd..levels.size by chunk_size { visit(levels[at..at + chunk_size]) }
}

// For a power of two. The register holds `width` bits for each check, the first check's lowest.
pub type BinaryDivider {
  width: Width,
  // For each pair of words in the register, what each of a step's eight bytes adds to it.
  tables: List<PairTable>,
}

type PairTable = [[[u64; 2]; 256]; 8]

// A step takes as many groups of eight cells as fit in a word.
inline fn groups_per_step(width: Width) -> Int { 8 / width }

fn BinaryDivider.new(field: Field, generator: [Element]) -> BinaryDivider {
  claim result.width == field.modulus.bit_width() - 1
  claim result.tables.size == ((generator.size - 1) * result.width).ceil_div(128)

  width: Width = field.modulus.bit_width() - 1
  pair_count = ((generator.size - 1) * width).ceil_div(128)
  var tables = List.filled(pair_count, [[[u64(0); 2]; 256]; 8])
  for cell, effect in effects_of_cells(field, generator, 8 * groups_per_step(width)) {
    for bit in 0..width {
      from = cell * width + bit
      for check, element in effect {
        remainder = remainder_of(field, field.times(element, field.element(1 << bit)))
        for check_bit in 0..width {
          to = check * width + check_bit
          is_set = u64((remainder >> check_bit) & 1)
          tables[to / 128][from / 8][1 << (from % 8)][to / 64 % 2] |= is_set << (to % 64)
        }
      }
    }
  }

  // A byte's effect is the sum of the effects of its bits.
  for edit pair_table in tables {
    for edit effects in pair_table {
      for byte in 1..256 {
        rest = byte & (byte - 1)
        for half in 0..2 {
          effects[byte][half] = effects[rest][half] ^ effects[byte - rest][half]
        }
      }
    }
  }

  BinaryDivider { width, tables }
}

fn BinaryDivider.write_checks(self, levels: [u8], edit words: List<u64>, edit checks: [u8]) {
  claim are_below(checks, 1 << @width)

  words.clear()
  words.grow_by(2 * @tables.size + 1, 0)
  @divide(levels, edit words)

  for check in 0..checks.size {
    bit = check * @width

    // The next word has to move by 64 if the check starts a word. No one shift can go that far, so
    // it takes two.
    pair = (words[bit / 64] >> (bit % 64)) | (words[bit / 64 + 1] <<% 1 <<% (63 - bit % 64))
    checks[check] = u8(pair & low_bits(@width))
  }
}

simd fn BinaryDivider.divide(self, levels: [u8], edit words: [u64]) {
  require words.size == 2 * @tables.size + 1

  // The common widths get code of their own, with constant shifts.
  match @width {
    1 => divide_bits(@tables, 1, levels, edit words)
    2 => divide_bits(@tables, 2, levels, edit words)
    3 => divide_bits(@tables, 3, levels, edit words)
    else => divide_bits(@tables, @width, levels, edit words)
  }
}

inline fn divide_bits(tables: [PairTable], width: Width, levels: [u8], edit words: [u64]) {
  require words.size == 2 * tables.size + 1

  step_groups = groups_per_step(width)
  step_bits = 8 * width * step_groups
  each_chunk(levels, chunk => {
    var groups = [u64(0); 8]
    for k in 0..8 { groups[k] = narrow(chunk.load_le64(8 * k), width) }

    for first in 0..8 by step_groups {
      var input = words[0] & low_bits(step_bits)
      for k in 0..step_groups { input ^= groups[first + k] <<% (8 * width * k) }

      for i, effects in tables {
        var sum = [u64(0); 2]
        for k in 0..8 {
          effect = effects[k][u8.wrap(input >> (8 * k))]
          for half in 0..2 { sum[half] ^= effect[half] }
        }

        for half in 0..2 {
          at = 2 * i + half

          // A step may take all 64 bits, which no one shift can, so this one is made in two.
          words[at] =
            sum[half] ^ ((words[at] >> 1 >> (step_bits - 1)) | (words[at + 1] <<% (64 - step_bits)))
        }
      }
    }
  })
}

// For an odd prime. The register holds a 16-bit sum for each check.
pub type PrimeDivider {
  prime: u16,
  reciprocal: u16,
  // How many products can be added to a sum before it has to be reduced.
  run: Int,
  // For each row of the register, what each cell of a chunk adds to it if its remainder is one.
  tables: List<[[u16; row_size]; chunk_size]>,
} where 1 <= run <= chunk_size
  claim 2 <= @prime <= 256 and @reciprocal == (1 << 16) / @prime

fn PrimeDivider.new(field: Field, generator: [Element]) -> PrimeDivider {
  claim result.prime == field.modulus
  claim result.tables.size == (generator.size - 1).ceil_div(row_size)

  prime: Modulus = field.modulus
  row_count = (generator.size - 1).ceil_div(row_size)
  var tables = List.filled(row_count, [[u16(0); row_size]; chunk_size])
  for cell, effect in effects_of_cells(field, generator, chunk_size) {
    for check, element in effect {
      tables[check / row_size][cell][check % row_size] = remainder_of(field, element)
    }
  }

  PrimeDivider {
    prime: u16(prime),
    reciprocal: u16((1 << 16) / prime),
    run: min((0xffff - prime) / ((prime - 1) * (prime - 1)), chunk_size),
    tables,
  }
}

// Returns n % prime without dividing. The estimated quotient is at most one too small.
inline fn PrimeDivider.reduce(self, n: u16) -> u16 {
  claim result == n % @prime

  proof estimate_is_close(n, @prime, @reciprocal)
  rest = n -% u16.wrap((u32(n) * u32(@reciprocal)) >> 16) *% @prime
  min(rest, rest -% @prime)
}

proof fn estimate_is_close(n: u16, prime: Int, reciprocal: Int) {
  require 2 <= prime, reciprocal == (1 << 16) / prime

  spec quotient = (n * reciprocal) >> 16

  claim 0 <= quotient * prime <= n < quotient * prime + 2 * prime

  mul_monotonic(reciprocal * prime, 1 << 16, n)
}

simd fn PrimeDivider.write_checks(self, levels: [u8], edit sums: List<u16>, edit checks: [u8]) {
  claim are_below(checks, @prime)

  sums.clear()
  sums.grow_by(@tables.size * row_size + chunk_size, 0)

  // `run` keeps the sums from wrapping. The operators only spare the vector code its guards.
  var inputs = [u16(0); chunk_size]
  each_chunk(levels, chunk => {
    top = sums[..chunk_size]
    for k in 0..chunk_size { inputs[k] = @reduce(u16(chunk[k]) +% top[k]) }

    for row, effects in @tables {
      at = row * row_size
      var sum = [u16(0); row_size]
      sum.copy_from(sums[at + chunk_size..at + chunk_size + row_size])
      for first in 0..chunk_size by @run {
        for cell in first..min(first + @run, chunk_size) {
          for k in 0..row_size { sum[k] = sum[k] +% inputs[cell] *% effects[cell][k] }
        }

        for k in 0..row_size { sum[k] = @reduce(sum[k]) }
      }

      sums[at..at + row_size].copy_from(sum)
    }
  })

  for check, sum in sums[..checks.size] { checks[check] = u8.wrap(@reduce(@prime -% sum)) }
}
