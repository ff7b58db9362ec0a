fn field_for(modulus: Modulus, cells: Int) -> Field {
  Field.new(modulus, order_for(modulus, cells) else panic("the test's field is too large"))
}

test "the available moduli are the primes and the powers of two" {
  var small = List<Int>()
  for modulus in 2..=32 {
    if is_available(modulus) { small.push(modulus) }
  }

  expect small == [2, 3, 4, 5, 7, 8, 11, 13, 16, 17, 19, 23, 29, 31, 32]
}

test "a field is just large enough for its block" {
  expect order_for(2, 1) == 1 and order_for(2, 7) == 7 and order_for(2, 8) == 15
  expect order_for(5, 124) == 124 and order_for(5, 125) == 624
  expect order_for(4, 65_535) == 65_535
  expect order_for(3, 59_048) == 59_048 and order_for(3, 59_049) is none
}

test "small fields obey the laws of arithmetic" {
  (modulus, cells) = each((2, 1), (2, 15), (3, 2), (3, 26), (4, 15), (5, 24), (8, 7))
  field = field_for(modulus, cells)
  all = List.filled_by(field.order, log => field.power(log)) + [zero]
  for a in all {
    expect field.plus(a, field.negated(a)) == zero
    for b in all {
      expect field.plus(a, b) == field.plus(b, a)
      if b != zero { expect field.over(field.times(a, b), b) == a }
      for c in all {
        expect field.plus(field.plus(a, b), c) == field.plus(a, field.plus(b, c))
        expect field.times(a, field.plus(b, c)) == field.plus(field.times(a, b), field.times(a, c))
      }
    }
  }
}

test "remainders keep their own arithmetic inside a larger field" {
  modulus = each(2, 3, 4, 5, 7, 8, 13, 16, 32)
  field = field_for(modulus, 100)
  for a in 0..modulus {
    for b in 0..modulus {
      sum = field.remainder(field.plus(field.element(a), field.element(b)))
      product = field.remainder(field.times(field.element(a), field.element(b)))
      if modulus.is_power_of_two() {
        expect sum == u8(a ^ b) and product is not none
      } else {
        expect sum == u8((a + b) % modulus) and product == u8(a * b % modulus)
      }
    }
  }

  expect field.remainder(field.power(1)) is none
}

test "a long sum of powers is the same as adding them one at a time" {
  (modulus, cells) = each((4, 60), (3, 2), (3, 59_048), (7, 16_806), (251, 1), (251, 300))
  field = field_for(modulus, cells)

  // The element whose digits are all as large as they can be is the likeliest to carry.
  largest = u32(field.by_coordinates[field.order].log)
  logs = List.filled(300, largest) + List.filled_by(300, i => u32(i * i % field.order))
  var sum = zero
  for i, log in logs {
    expect field.sum_of_powers(logs[..i]) == sum
    sum = field.plus(sum, field.power(log))
  }
}
