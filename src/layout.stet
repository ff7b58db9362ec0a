// Packs a block's bytes around its checks.
//
// The data cells come first, and use all of their levels. A check only fixes its cell's remainder,
// so the bits carry on in the check cells' quotients. Bits short of a last whole byte are zeros.

part proofs/layout

import ./bits { same_bits }
import ./design { Shape }
import ./field { Modulus }
import ./packing { BitOffset, Packing, spare_bytes }
import ./radix { are_below }

pub type Layout {
  // How many bytes a block holds.
  pub readonly capacity: Size,
  pub readonly shape: Shape,
  pub readonly modulus: Modulus,
  pub readonly data_cells: Size,
  data_bits: BitOffset,
  levels: Packing,
  // A check cell only uses the quotients that every remainder has.
  quotients: Packing,
} where data_cells <= shape.cells
  claim @levels.base == @shape.levels and @quotients.base == @shape.levels / @modulus
  claim @capacity <= @shape.cells
  claim @data_bits == @levels.room_in(@data_cells)
  claim @capacity == (@data_bits + @quotients.room_in(@shape.cells - @data_cells)) / 8

pub fn Layout.new(shape: Shape, modulus: Modulus, check_cells: Size) -> Layout {
  require modulus <= shape.levels, check_cells <= shape.cells
  claim result.shape == shape and result.modulus == modulus
  claim result.data_cells == shape.cells - check_cells

  data_cells = shape.cells - check_cells
  levels = Packing.new(shape.levels)
  quotients = Packing.new(shape.levels / modulus)
  data_bits = levels.bits_in(u16(data_cells))
  capacity = (data_bits + quotients.bits_in(u16(check_cells))) / 8
  Layout { capacity, shape, modulus, data_cells, data_bits, levels, quotients }
}

// Whether the block's levels are those for the bytes, whatever its checks are. Missing bytes are
// zeros.
pub spec fn Layout.holds(self, block: [u8], bytes: [u8]) -> Bool {
  block.size == @shape.cells
    and @parts_hold(block[..@data_cells], @quotients_of(block[@data_cells..]), bytes)
}

pub spec fn Layout.is_packed(self, block: [u8]) -> Bool {
  any bytes: List<u8> { @holds(block, bytes) }
}

pub spec fn Layout.parts_hold(self, levels: [u8], quotients: [u8], bytes: [u8]) -> Bool {
  bytes.size <= @capacity
    and @levels.holds(levels, bytes, 0)
    and @quotients.holds(quotients, bytes, @data_bits)
}

pub spec fn Layout.quotients_of(self, levels: [u8]) -> [u8] {
  levels.map(level => u8(Int(level) / @modulus))
}

// Where the block's bits end.
spec fn Layout.end(self) -> Int { @data_bits + @quotients.room_in(@shape.cells - @data_cells) }

// Sets the data cells' levels and the check cells' quotients. Missing bytes are zeros.
pub fn Layout.pack(self, bytes: [u8], edit block: [u8]) {
  require bytes.size <= @capacity, block.size == @shape.cells
  claim never panics
  claim @parts_hold(block[..@data_cells], block[@data_cells..], bytes)
  claim are_below(block[..@data_cells], @shape.levels)
    and are_below(block[@data_cells..], @shape.levels / @modulus)

  @levels.pack(bytes, 0, edit block[..@data_cells])
  @quotients.pack(bytes, @data_bits, edit block[@data_cells..])
}

// Turns the quotients that `pack` left into levels.
pub fn Layout.add_checks(self, checks: [u8], edit block: [u8]) {
  require block.size == @shape.cells, checks.size == @shape.cells - @data_cells
  require every check in checks { check < @modulus }
  proved require are_below(block[@data_cells..], @shape.levels / @modulus)
  claim never panics
  claim block[..@data_cells] == (old block)[..@data_cells]
  claim @quotients_of(block[@data_cells..]) == (old block)[@data_cells..]
  claim every i, check in checks { Int(block[@data_cells + i]) % @modulus == check }
  claim are_below(block[@data_cells..], @shape.levels)

  for i, check in checks {
    block[@data_cells + i] = @level_for(block[@data_cells + i], check)
  }
}

inline fn Layout.level_for(self, quotient: u8, check: u8) -> u8 {
  proved require quotient < @shape.levels / @modulus, check < @modulus
  claim result < @shape.levels
    and Int(result) / @modulus == quotient
    and Int(result) % @modulus == check

  u8(Int(quotient) * @modulus + Int(check))
}

// Writes the block's bytes, and then up to `spare_bytes` zeros. Returns false if no bytes
// are packed as these levels. `quotients` is scratch space.
pub inline fn Layout.unpack(self, block: [u8], edit quotients: List<u8>, edit bytes: [u8]) -> Bool {
  require block.size == @shape.cells, bytes.size >= @capacity + spare_bytes
  proved require are_below(block, @shape.levels)
  claim never panics
  claim if result { @holds(block, bytes[..@capacity]) }
  claim every stored: List<u8> {
    if @holds(block, stored) { result }
  }

  levels = block[..@data_cells]
  fits = @find_quotients(block[@data_cells..], edit quotients)
    and @unpack_parts(levels, quotients, edit bytes)

  prove every stored: List<u8> {
    if @holds(block, stored) { fits and bytes[@capacity] == 0 }
  } by {
    packing.held_digits_fit(@levels, levels, stored, 0)
    packing.held_digits_fit(@quotients, quotients, stored, @data_bits)
    packing.digits_fix_bits(@levels, levels, bytes, stored, 0)
    packing.digits_fix_bits(@quotients, quotients, bytes, stored, @data_bits)
    bits.bits_fix_byte(bytes, [], @capacity)
  }

  if not fits or bytes[@capacity] != 0 { return false }
  proof packing.digits_still_hold(@levels, levels, bytes, bytes[..@capacity], 0)
  proof packing.digits_still_hold(@quotients, quotients, bytes, bytes[..@capacity], @data_bits)
  true
}

// Returns false if a cell has a quotient that's never written.
inline fn Layout.find_quotients(self, levels: [u8], edit quotients: List<u8>) -> Bool {
  claim quotients == @quotients_of(levels), quotients.size == levels.size
  claim result == are_below(quotients, @quotients.base)

  reciprocal = (1 << 16).ceil_div(@modulus)
  quotients.clear()
  quotients.extend(levels)
  var largest = u8(0)
  for edit quotient in quotients {
    proof reciprocal_divides_bytes(quotient, @modulus, reciprocal)
    quotient = u8((Int(quotient) * reciprocal) >> 16)
    largest = max(largest, quotient)
  }

  largest < @quotients.base
}

inline fn Layout.unpack_parts(self, levels: [u8], quotients: [u8], edit bytes: [u8]) -> Bool {
  proved require levels.size == @data_cells, quotients.size == @shape.cells - @data_cells
  proved require are_below(levels, @levels.base), are_below(quotients, @quotients.base)
  proved require bytes.size >= @capacity + spare_bytes
  claim result == (@levels.fits(levels, 0) and @quotients.fits(quotients, @data_bits))
  claim if result {
    @levels.holds(levels, bytes, 0) and @quotients.holds(quotients, bytes, @data_bits)
  }

  claim if result { same_bits(bytes, [], @end(), 8 * @capacity + 8) }

  if not @levels.unpack(levels, 0, edit bytes) { return false }
  spec before = bytes
  if not @quotients.unpack(quotients, @data_bits, edit bytes) { return false }
  proof packing.digits_still_hold(@levels, levels, before, bytes, 0)
  true
}
