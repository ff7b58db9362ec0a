// Writes a number as digits of any base up to 256, lowest first, and reads it back.

part proofs/radix

pub type Base = Int where 1 <= it <= 256

// Multiplying by `reciprocal` divides a 32-bit number by the base.
pub type Radix { pub readonly base: Base, reciprocal: u64 }
  claim @base == 1 or 1 << 64 <= Int(@reciprocal) * @base < (1 << 64) + @base

pub fn Radix.new(base: Base) -> Radix {
  claim result.base == base

  Radix { base, reciprocal: u64.max_value() / u64(base) +% 1 }
}

pub spec fn are_below(digits: [u8], base: Int) -> Bool {
  every digit in digits { digit < base }
}

pub spec fn value_of(digits: [u8], base: Base) -> Int {
  claim result >= 0

  if digits.size == 0 { 0 } else { digits[0] + base * value_of(digits[1..], base) }
}

inline fn Radix.divide(self, number: u64) -> (u64, u8) {
  proved require number <= u32.max_value(), @base > 1 or number == 0
  claim result.1 < @base and result.1 + @base * Int(result.0) == number

  quotient = number.mul_high(@reciprocal)
  proof if @base > 1 {
    reciprocal_divides(Int(number), @base, Int(@reciprocal), Int(quotient))
  }

  (quotient, u8.wrap(number -% quotient *% u64(@base)))
}

pub inline fn Radix.write(self, number: u64, edit digits: [u8]) {
  proved require number <= u32.max_value(), number < @base.power(digits.size)
  claim are_below(digits, @base) and value_of(digits, @base) == number

  var rest = number
  for at in 0..digits.size {
    invariant rest <= number and rest < @base.power(digits.size - at)
    invariant value_of(digits[..at], @base) + @base.power(at) * Int(rest) == number

    proof powers_of_one(digits.size - at)
    (quotient, digit) = @divide(rest)
    digits[at] = digit
    proof top_digit_is_added(digits[..at + 1], @base)
    rest = quotient
  }
}

pub inline fn Radix.read(self, digits: [u8]) -> u64 {
  proved require are_below(digits, @base), @base.power(digits.size) <= 1 << 32
  claim result == value_of(digits, @base)

  var number = u64(0)
  for at, digit in reverse digits {
    proof value_is_bounded(digits[at..], @base)
    proof power_grows_with_exponent(@base, digits.size - at, digits.size)
    number = number *% u64(@base) +% u64(digit)
  }

  number
}
