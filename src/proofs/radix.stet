part of radix

proof fn reciprocal_divides(number: Int, base: Base, reciprocal: Int, quotient: Int) {
  require 0 <= number < 1 << 32, 1 << 64 <= reciprocal * base < (1 << 64) + base
  require quotient == number * reciprocal / (1 << 64)

  claim quotient * base <= number < quotient * base + base

  mul_monotonic(quotient * (1 << 64), number * reciprocal, base)
  mul_monotonic(number * reciprocal + 1, (quotient + 1) * (1 << 64), base)
}

proof fn powers_of_one(exponent: Int) { claim Int(1).power(exponent) == 1 }

proof fn top_digit_is_added(digits: [u8], base: Base) {
  require digits.size > 0

  spec top = digits.size - 1

  claim value_of(digits, base) == value_of(digits[..top], base) + base.power(top) * digits[top]

  if top > 0 { top_digit_is_added(digits[1..], base) }
}

proof fn value_is_bounded(digits: [u8], base: Base) {
  require are_below(digits, base)

  claim value_of(digits, base) < base.power(digits.size)

  if digits.size > 0 { value_is_bounded(digits[1..], base) }
}

pub proof fn digits_are_unique(a: [u8], b: [u8], base: Base) {
  require a.size == b.size,
    are_below(a, base),
    are_below(b, base),
    value_of(a, base) == value_of(b, base)

  claim a == b

  if a.size > 0 { digits_are_unique(a[1..], b[1..], base) }
}
