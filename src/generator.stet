// The generator polynomial of a BCH code, whose degree is the number of checks.
//
// A code corrects t errors if 2t powers in a row of the field's generator are roots of the
// polynomial. For its coefficients to be remainders, each root's conjugates have to be roots too.

import ./field { Element, Field, Modulus, Order, one, zero }

// An element has at most one conjugate for each bit of the field's size.
const max_conjugates = 16

// A run starts at the power 0 or 1.
pub type FirstRoot = Int where 0 <= it <= 1

// The logarithms of a run of roots, and of their conjugates.
pub type Roots {
  modulus: Modulus,
  order: Order,
  pub readonly first: FirstRoot,
  pub readonly strength: u16,
  pub readonly count: Size,
  is_root: List<Bool>,
} where is_root.size == order
  claim @is_root == run_marks(@first, @modulus, @order, 2 * @strength)
  claim @count == @is_root.count(is_marked => is_marked)

// Marks a root and its conjugates, until it comes to one that's marked or has taken so many steps.
spec fn with_conjugates(marks: [Bool], modulus: Modulus, root: Int, steps: Int) -> [Bool] {
  decreases max(steps, 0)
  claim result.size == marks.size
  claim result.count(is_marked => is_marked) >= marks.count(is_marked => is_marked)

  if steps <= 0 or root < 0 or root >= marks.size or marks[root] { return marks }
  with_conjugates(marks.with_item_at(root, true), modulus, root * modulus % marks.size, steps - 1)
}

spec fn run_marks(first: FirstRoot, modulus: Modulus, order: Order, length: Int) -> [Bool] {
  decreases max(length, 0)
  claim result.size == order

  if length <= 0 { return range_list(0, order).map(_ => false) }
  with_conjugates(
    run_marks(first, modulus, order, length - 1),
    modulus,
    (first + length - 1) % order,
    max_conjugates,
  )
}

spec fn root_count(first: FirstRoot, modulus: Modulus, order: Order, length: Int) -> Int {
  run_marks(first, modulus, order, length).count(is_marked => is_marked)
}

// How many checks a code of this strength has.
pub spec fn check_count(modulus: Modulus, order: Order, strength: Int) -> Int {
  claim result >= 0

  min(root_count(0, modulus, order, 2 * strength), root_count(1, modulus, order, 2 * strength))
}

fn Roots.starting_at(first: FirstRoot, modulus: Modulus, order: Order) -> Roots {
  Roots { modulus, order, first, strength: 0, count: 0, is_root: List.filled(order, false) }
}

fn Roots.strengthen(edit self) {
  require @strength < u16.max_value()
  claim @strength == old @strength + 1

  next = @first + 2 * Int(@strength)
  @count += mark_conjugates(edit @is_root, @modulus, next % Int(@order))
  @count += mark_conjugates(edit @is_root, @modulus, (next + 1) % Int(@order))
  @strength += 1
}

// Returns how many weren't marked yet.
fn mark_conjugates(edit marks: [Bool], modulus: Modulus, root: Size) -> Size {
  require root < marks.size <= u16.max_value()
  claim marks == with_conjugates(old marks, modulus, root, max_conjugates)
  claim marks.count(is_marked => is_marked) == (old marks).count(is_marked => is_marked) + result

  var conjugate = root
  for step in 0..max_conjugates {
    if marks[conjugate] { return step }
    marks[conjugate] = true
    conjugate = conjugate * modulus % marks.size
  }

  max_conjugates
}

// Returns the run that needs fewer checks.
pub fn Roots.new(modulus: Modulus, order: Order, strength: u16) -> Roots {
  claim result.strength == strength and result.count == check_count(modulus, order, strength)

  var from_zero = Roots.starting_at(0, modulus, order)
  var from_one = Roots.starting_at(1, modulus, order)
  for done in 0..Int(strength) {
    invariant from_zero.strength == done and from_one.strength == done

    from_zero.strengthen()
    from_one.strengthen()
  }

  if from_zero.count < from_one.count { from_zero } else { from_one }
}

// Returns the number of checks for each strength from 0 to `strongest`.
pub fn check_counts(modulus: Modulus, order: Order, strongest: u16) -> List<Size> {
  claim result.size == strongest + 1
  claim every strength, count in result { count == check_count(modulus, order, strength) }

  var from_zero = Roots.starting_at(0, modulus, order)
  var from_one = Roots.starting_at(1, modulus, order)
  var counts: List<Size> = [0]
  for done in 0..Int(strongest) {
    invariant counts.size == done + 1
    invariant from_zero.strength == done and from_one.strength == done

    from_zero.strengthen()
    from_one.strengthen()
    counts.push(min(from_zero.count, from_one.count))
  }

  counts
}

// Returns the polynomial that has these roots, with its highest power first.
pub fn Roots.polynomial(self, field: Field) -> List<Element> {
  claim result.size == @count + 1

  var product: List<Element> = [one]
  for log, is_root in @is_root {
    invariant product.size == @is_root[..log].count(is_marked => is_marked) + 1

    if not is_root { continue }
    constant = field.negated(field.power(log))
    product.push(zero)
    for i in reverse 1..product.size {
      product[i] = field.plus(product[i], field.times(constant, product[i - 1]))
    }
  }

  product
}
