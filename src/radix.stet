// Writes a number as digits of any base up to 256, lowest first, and reads it back.

pub type Base = Int where 1 <= it <= 256

// Multiplying by `reciprocal` divides a 32-bit number by the base.
pub type Radix { pub readonly base: Base, reciprocal: u64 }
  claim @base == 1 or 1 << 64 <= Int(@reciprocal) * @base < (1 << 64) + @base

pub fn Radix.new(base: Base) -> Radix {
  claim result.base == base

  Radix { base, reciprocal: u64.max_value() / u64(base) +% 1 }
}

pub spec fn are_below(digits: [u8], base: Int) -> Bool {
  every digit in digits { digit < base }
}

pub spec fn value_of(digits: [u8], base: Base) -> Int {
  claim result >= 0

  if digits.size == 0 { 0 } else { digits[0] + base * value_of(digits[1..], base) }
}

inline fn Radix.divide(self, number: u64) -> (u64, u8) {
  proved require number <= u32.max_value(), @base > 1 or number == 0
  claim result.1 < @base and result.1 + @base * Int(result.0) == number

  quotient = number.mul_high(@reciprocal)
  proof if @base > 1 {
    reciprocal_divides(Int(number), @base, Int(@reciprocal), Int(quotient))
  }

  (quotient, u8.wrap(number -% quotient *% u64(@base)))
}

pub inline fn Radix.write(self, number: u64, edit digits: [u8]) {
  proved require number <= u32.max_value(), number < @base.power(digits.size)
  claim are_below(digits, @base) and value_of(digits, @base) == number

  var rest = number
  for at in 0..digits.size {
    invariant rest <= number and rest < @base.power(digits.size - at)
    invariant are_below(digits[..at], @base)
    invariant value_of(digits[..at], @base) + @base.power(at) * Int(rest) == number

    proof powers_of_one(digits.size - at)
    spec before = digits[..at]
    (quotient, digit) = @divide(rest)
    digits[at] = digit
    prove digits[..at] == before
    proof top_digit_is_added(digits[..at + 1], @base)
    rest = quotient
  }
}

pub inline fn Radix.read(self, digits: [u8]) -> u64 {
  proved require are_below(digits, @base), @base.power(digits.size) <= 1 << 32
  claim result == value_of(digits, @base)

  var number = u64(0)
  for at, digit in reverse digits {
    invariant number == value_of(digits[at..], @base)

    proof value_is_bounded(digits[at..], @base)
    proof power_grows_with_exponent(@base, digits.size - at, digits.size)
    number = number *% u64(@base) +% u64(digit)
  }

  number
}

proof fn reciprocal_divides(number: Int, base: Base, reciprocal: Int, quotient: Int) {
  require 0 <= number < 1 << 32, 1 << 64 <= reciprocal * base < (1 << 64) + base
  require quotient == number * reciprocal / (1 << 64)

  claim quotient * base <= number < quotient * base + base

  mul_monotonic(1 << 64, reciprocal * base, number)
  mul_monotonic(reciprocal * base, (1 << 64) + 256, number)
  mul_monotonic(quotient * (1 << 64), number * reciprocal, base)
  mul_monotonic(number * reciprocal + 1, (quotient + 1) * (1 << 64), base)
}

proof fn powers_of_one(exponent: Int) { claim Int(1).power(exponent) == 1 }

proof fn top_digit_is_added(digits: [u8], base: Base) {
  require digits.size > 0

  spec top = digits.size - 1

  claim value_of(digits, base) == value_of(digits[..top], base) + base.power(top) * digits[top]

  if top > 0 { top_digit_is_added(digits[1..], base) }
}

proof fn value_is_bounded(digits: [u8], base: Base) {
  require are_below(digits, base)

  claim value_of(digits, base) < base.power(digits.size)

  if digits.size > 0 {
    value_is_bounded(digits[1..], base)
    mul_monotonic(value_of(digits[1..], base) + 1, base.power(digits.size - 1), base)
  }
}

pub proof fn digits_are_unique(a: [u8], b: [u8], base: Base) {
  require a.size == b.size,
    are_below(a, base),
    are_below(b, base),
    value_of(a, base) == value_of(b, base)

  claim a == b

  if a.size > 0 {
    prove value_of(a[1..], base) == value_of(b[1..], base)
    digits_are_unique(a[1..], b[1..], base)
  }
}
