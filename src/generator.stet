// The generator polynomial of a BCH code, whose degree is the number of checks.
//
// A code corrects t errors if 2t powers in a row of the field's generator are roots of the
// polynomial. For its coefficients to be remainders, each root's conjugates have to be roots too.

import ./field { Element, Field, Modulus, one, zero }

// The logarithms of a run of roots, and of their conjugates.
pub type Roots {
  modulus: Modulus,
  pub readonly first: Int,
  pub readonly strength: Int,
  pub readonly count: Int,
  is_root: List<Bool>,
}

fn Roots.starting_at(first: Int, modulus: Modulus, order: u16) -> Roots {
  Roots { modulus, first, strength: 0, count: 0, is_root: List.filled(order, false) }
}

fn Roots.strengthen(edit self) {
  next = @first + 2 * @strength
  for root in next..next + 2 {
    var conjugate = root % @is_root.size

    // An element has at most one conjugate for each bit of the field's size.
    for _ in 0..@is_root.size.bit_width() {
      if @is_root[conjugate] { break }
      @is_root[conjugate] = true
      @count += 1
      conjugate = conjugate * @modulus % @is_root.size
    }
  }

  @strength += 1
}

// A run may start at the power 0 or 1. This returns the one that needs fewer checks.
pub fn Roots.new(modulus: Modulus, order: u16, strength: u16) -> Roots {
  claim result.strength == strength

  var from_zero = Roots.starting_at(0, modulus, order)
  var from_one = Roots.starting_at(1, modulus, order)
  for _ in 0..Int(strength) {
    from_zero.strengthen()
    from_one.strengthen()
  }

  if from_zero.count < from_one.count { from_zero } else { from_one }
}

// Returns the number of checks for each strength from 0 up, for as long as it's less than `cells`.
pub fn check_counts(modulus: Modulus, order: u16, cells: Int) -> List<Int> {
  var from_zero = Roots.starting_at(0, modulus, order)
  var from_one = Roots.starting_at(1, modulus, order)
  var counts = List<Int>()
  for _ in 0..cells {
    count = min(from_zero.count, from_one.count)
    if count >= cells { break }
    counts.push(count)
    from_zero.strengthen()
    from_one.strengthen()
  }

  counts
}

// Returns the polynomial that has these roots, with its highest power first.
pub fn Roots.polynomial(self, field: Field) -> List<Element> {
  var product: List<Element> = [one]
  for log, is_root in @is_root {
    if not is_root { continue }
    constant = field.negated(field.power(log))
    product.push(zero)
    for i in reverse 1..product.size {
      product[i] = field.plus(product[i], field.times(constant, product[i - 1]))
    }
  }

  product
}
