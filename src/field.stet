// Arithmetic in a finite field that contains the remainders of one modulus.
//
// The remainders of a prime form a field as they are. Those of a power of two form one if they're
// added by exclusive or. Either is extended until it has a different element for each cell.

import ./lanes { low_bits }

pub const max_field_size = 1 << 16

pub type Modulus = Int where 2 <= it <= 256

// The number of nonzero elements in a field.
pub type Order = u16 where it >= 1

// An element is kept as its logarithm to the base of the generator, so that a product is a sum.
pub data Element { log: u16 }

// No field has this logarithm.
pub const zero = Element { log: 0xffff }
pub const one = Element { log: 0 }

pub fn is_available(modulus: Modulus) -> Bool { modulus.is_power_of_two() or is_prime(modulus) }

fn is_prime(modulus: Modulus) -> Bool {
  for divisor in 2..=modulus.isqrt() {
    if modulus % divisor == 0 { return false }
  }

  true
}

// Returns the number of nonzero elements in the smallest field that has one for each cell, or none
// if that field is too large.
pub fn order_for(modulus: Modulus, cells: Int) -> Order? {
  var size: Int = modulus
  while size <= max_field_size {
    decreases max_field_size - size

    if size > cells { return u16(size - 1) }
    size *= modulus
  }

  none
}

pub type Field {
  pub readonly modulus: Modulus,
  // How many ones add up to zero.
  pub readonly prime: Modulus,
  pub readonly order: Order,
  minus_one: Element,
  // Each nonzero element's coordinates as the digits of a number, by its logarithm.
  pub readonly coordinates: List<u16>,
  by_coordinates: List<Element>,
  // For an odd prime, the coordinates again, spread out so that many can be added before one
  // carries.
  spread: List<u64>,
  dimension: Int,
  // How many of those can be added.
  batch_size: u32,
  // The sum of one and each nonzero element, by its logarithm. These are Zech's logarithms.
  successors: List<Element>,
  // The element that stands for each remainder.
  elements: List<Element>,
  // The remainder that each nonzero element stands for, by its logarithm, or 0 if there is none.
  remainders: List<u8>,
}
  where prime == (if modulus.is_power_of_two() { 2 } else { modulus })
    and 1 <= dimension <= 16
    and prime.pow(dimension) == Int(order) + 1
    and coordinates.size == order
    and coordinates.all(digits => digits <= order)
    and by_coordinates.size == Int(order) + 1
    and are_elements(by_coordinates, order)
    and successors.size == order
    and are_elements(successors, order)
    and elements.size == modulus
    and are_elements(elements, order)
    and elements[1..].all(element => element != zero)
    and remainders.size == order
    and minus_one.log < order
    and (if prime == 2 { (Int(order) + 1).is_power_of_two() } else { spread.size == order })
    and batch_size > 0
    and spread.all(word => word <= u64.max_value() / u64(batch_size))

fn are_elements(elements: [Element], order: Order) -> Bool {
  elements.all(element => element == zero or element.log < order)
}

pub spec fn Field.has(self, element: Element) -> Bool { element == zero or element.log < @order }

pub spec fn Field.has_all(self, elements: [Element]) -> Bool {
  every element in elements { @has(element) }
}

pub fn Field.new(modulus: Modulus, order: Order) -> Field {
  claim result.modulus == modulus and result.order == order

  prime = if modulus.is_power_of_two() { 2 } else { modulus }
  powers = powers_of_generator(prime, order)
  var by_coordinates = List.filled(Int(order) + 1, zero)
  for log, digits in powers { by_coordinates[digits] = Element { log: u16(log) } }

  // Bit i of a remainder stands for the i-th power of an element that generates the subfield.
  stride = Int(order) / (modulus - 1)
  elements = List.filled_by(modulus, remainder => {
    if prime != 2 { return by_coordinates[remainder] }
    var digits = u16(0)
    for bit in 0..remainder.bit_width() {
      if (remainder >> bit) & 1 == 1 { digits ^= powers[bit * stride] }
    }

    by_coordinates[digits]
  })

  var remainders = List.filled(order, u8(0))
  for remainder in 1..modulus { remainders[elements[remainder].log] = u8(remainder) }

  dimension = dimension_of(prime, order)
  Field {
    modulus,
    prime,
    order,
    minus_one: by_coordinates[prime - 1],
    successors: powers.map(digits => by_coordinates[add_multiple(digits, 1, 1, prime)]),
    spread: if prime == 2 {
      []
    } else {
      powers.map(digits => respaced(digits, prime, dimension, 64 / dimension))
    },
    dimension,
    batch_size: u32(low_bits(min(64 / dimension, 32)) >> prime.bit_width()),
    coordinates: powers,
    by_coordinates,
    elements,
    remainders,
  }
}

// Returns how many digits an element's coordinates have.
fn dimension_of(prime: Modulus, order: Order) -> Int {
  var dimension = 0, rest = Int(order)
  while rest > 0 {
    decreases rest

    dimension += 1
    rest /= prime
  }

  dimension
}

// Returns each power of x, modulo the first polynomial for which they're all different. A
// polynomial is written as a number whose digits, in base `prime`, are its coefficients. Stored
// blocks depend on which polynomial is found.
fn powers_of_generator(prime: Modulus, order: Order) -> List<u16> {
  top_place = (Int(order) + 1) / prime
  var powers = List<u16>()
  for feedback in 1..=Int(order) {
    if feedback % prime == 0 { continue }
    powers.clear()
    var power = 1
    for _ in 0..Int(order) {
      powers.push(u16(power))
      power = add_multiple(power % top_place * prime, power / top_place, feedback, prime)
      if power == 1 { break }
    }

    if powers.size == order { return powers }
  }

  panic("every finite field has a generator")
}

// Returns a + factor * b, digit by digit and with no carries.
fn add_multiple(a: Int, factor: Int, b: Int, prime: Modulus) -> Int {
  if prime == 2 { return a ^ (factor * b) }
  var sum = a, place = 1, rest = b
  while rest > 0 {
    decreases rest

    digit = a / place % prime
    sum += ((digit + factor * (rest % prime)) % prime - digit) * place
    place *= prime
    rest /= prime
  }

  sum
}

// Returns the lowest `count` digits of a number, each in `width` bits of its own.
pub fn respaced(digits: u16, prime: Modulus, count: Int, width: Int) -> u64 {
  var spaced = u64(0), rest = Int(digits)
  for place in 0..count {
    spaced |= u64(rest % prime) << (place * width)
    rest /= prime
  }

  spaced
}

// Returns the generator to any power, even a negative one.
pub fn Field.power(self, exponent: Int) -> Element {
  Element { log: u16(exponent.floor_mod(Int(@order))) }
}

// Returns log % order, for a logarithm that's less than twice the order.
pub inline fn Field.reduced(self, log: u32) -> u32 { min(log, log -% u32(@order)) }

pub inline fn Field.times(self, a: Element, b: Element) -> Element {
  if a == zero or b == zero { return zero }
  Element { log: u16(@reduced(u32(a.log) + u32(b.log))) }
}

pub inline fn Field.over(self, a: Element, b: Element) -> Element {
  require b != zero

  if a == zero { return zero }
  Element { log: u16(@reduced(u32(a.log) + u32(@order) - u32(b.log))) }
}

pub inline fn Field.plus(self, a: Element, b: Element) -> Element {
  if a == zero { return b }
  if b == zero { return a }
  @times(b, @successors[@over(a, b).log])
}

pub inline fn Field.negated(self, a: Element) -> Element { @times(a, @minus_one) }

// Raises an element to the power of the modulus.
pub inline fn Field.conjugate(self, a: Element) -> Element {
  if a == zero { zero } else { @power(Int(a.log) * @modulus) }
}

// Adds up the nonzero elements that have these logarithms, several times faster than `plus` would.
pub inline fn Field.sum_of_powers(self, logs: [u32]) -> Element {
  proved require every log in logs { log < @order }
  claim never panics
  claim @has(result)

  if @prime == 2 {
    var digits = u16(0)
    for log in logs {
      invariant digits <= @order

      digits ^= @coordinates[log]
    }

    return @by_coordinates[digits]
  }

  width = 64 / @dimension
  mask = low_bits(min(width, 32))
  var sum = zero
  for first in 0..logs.size by Int(@batch_size) {
    invariant @has(sum)

    var totals = u64(0), digits = 0
    for added, log in logs[first..].first_items(@batch_size) {
      invariant totals <= added * (Int(u64.max_value()) / @batch_size)

      totals += @spread[log]
    }

    for place in reverse 0..@dimension {
      proof power_grows_with_exponent(@prime, @dimension - place, @dimension)
      proof mul_monotonic(digits + 1, @prime.power(@dimension - place - 1), @prime)
      digits = digits * @prime + Int(u32((totals >> (place * width)) & mask) % u32(@prime))
    }

    sum = @plus(sum, @by_coordinates[digits])
  }

  sum
}

// Evaluates a polynomial whose constant term is first.
pub fn Field.evaluate(self, polynomial: [Element], x: Element) -> Element {
  proved require @has_all(polynomial), @has(x)
  claim never panics
  claim @has(result)

  var sum = zero, power = one
  for coefficient in polynomial {
    invariant @has(sum) and @has(power)

    sum = @plus(sum, @times(coefficient, power))
    power = @times(power, x)
  }

  sum
}

// Returns the remainder that stands for a - b.
pub inline fn Field.difference(self, a: u8, b: u8) -> u8 {
  claim if a < @modulus and b < @modulus { result < @modulus }

  if @prime == 2 {
    a ^ b
  } else {
    a -% b +% (if a < b { u8.wrap(@prime) } else { 0 })
  }
}

pub inline fn Field.element(self, remainder: Int) -> Element { @elements[remainder] }

// Returns none for an element that doesn't stand for a remainder.
pub fn Field.remainder(self, element: Element) -> u8? {
  if element == zero { return 0 }
  remainder = @remainders[element.log]
  if remainder == 0 { none } else { remainder }
}
