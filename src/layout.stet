// Packs a block's bytes around its checks.
//
// The data cells come first, and use all of their levels. A check only fixes its cell's remainder,
// so the bits carry on in the check cells' quotients. Bits short of a last whole byte are zeros.

import ./design { Shape }
import ./field { Modulus }
import ./packing { Packing, spare_bytes }

pub type Layout {
  // How many bytes a block holds.
  pub readonly capacity: Size,
  modulus: Modulus,
  cells: Size,
  data_cells: Size,
  data_bits: Size,
  levels: Packing,
  quotients: Packing,
  // A check cell only uses the quotients that every remainder has.
  quotient_count: Int,
}

pub fn Layout.new(shape: Shape, modulus: Modulus, check_cells: Size) -> Layout {
  require modulus <= shape.levels, check_cells <= shape.cells

  data_cells = shape.cells - check_cells
  quotient_count = shape.levels / modulus
  levels = Packing.new(shape.levels)
  quotients = Packing.new(quotient_count)
  data_bits = levels.bits_in(data_cells)
  capacity = (data_bits + quotients.bits_in(check_cells)) / 8
  Layout {
    capacity,
    modulus,
    cells: shape.cells,
    data_cells,
    data_bits,
    levels,
    quotients,
    quotient_count,
  }
}

// Sets the data cells' levels and the check cells' quotients. Missing bytes are zeros.
pub fn Layout.pack(self, bytes: [u8], edit block: [u8]) {
  require bytes.size <= @capacity, block.size == @cells

  @levels.pack(bytes, 0, edit block[..@data_cells])
  @quotients.pack(bytes, @data_bits, edit block[@data_cells..])
}

// Turns the quotients that `pack` left into levels.
pub fn Layout.add_checks(self, checks: [u8], edit block: [u8]) {
  require block.size == @cells, checks.size == @cells - @data_cells
  require every check in checks { check < @modulus }

  edit check_cells = block[@data_cells..]
  for i, check in checks {
    check_cells[i] = u8(Int(check_cells[i]) * @modulus + Int(check))
  }
}

// Writes the block's bytes, and then up to `spare_bytes` zeros. Returns false if no bytes
// are packed as these levels. `quotients` is scratch space.
pub fn Layout.unpack(self, block: [u8], edit quotients: List<u8>, edit bytes: [u8]) -> Bool {
  require block.size == @cells, bytes.size >= @capacity + spare_bytes

  // This divides any byte exactly.
  reciprocal = (1 << 16).ceil_div(@modulus)
  quotients.clear()
  quotients.extend(block[@data_cells..])
  var largest = u8(0)
  for edit quotient in quotients {
    quotient = u8((Int(quotient) * reciprocal) >> 16)
    largest = max(largest, quotient)
  }

  largest < @quotient_count
    and @levels.unpack(block[..@data_cells], 0, edit bytes)
    and @quotients.unpack(quotients, @data_bits, edit bytes)
    and bytes[@capacity] == 0
}
