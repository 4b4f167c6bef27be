// What arithmetic costs on real wheels, as REFERENCE.md gives it, and why sums of digits give the
// same count. This is only for proofs.

// The wheels that carry when `b` is added to `a`. `carry` comes into the lowest wheel.
spec fn carries(a: Int, b: Int, carry: Int) -> Int {
  require a >= 0, b >= 0, 0 <= carry <= 1
  decreases a + b
  claim result >= 0

  if a == 0 and b == 0 { return 0 }
  out = if a % 10 + b % 10 + carry > 9 { 1 } else { 0 }
  out + carries(a / 10, b / 10, out)
}

// The wheels that borrow when `b` is taken from `a`. `borrow` comes out of the lowest wheel.
spec fn borrows(a: Int, b: Int, borrow: Int) -> Int {
  require a >= 0, b >= 0, 0 <= borrow <= 1
  decreases a
  claim result >= 0

  if a == 0 { return 0 }
  out = if a % 10 - b % 10 - borrow < 0 { 1 } else { 0 }
  out + borrows(a / 10, b / 10, out)
}

// If the signs differ, the mill takes the smaller number from the larger.
pub spec fn carries_in_sum(first: Int, second: Int) -> Int {
  claim result >= 0

  (a, b) = (size_of(first), size_of(second))
  if (first < 0) == (second < 0) { carries(a, b, 0) } else { borrows(max(a, b), min(a, b), 0) }
}

// The turns to add `b` to `total` some number of times.
spec fn adding(total: Int, b: Int, times: Int) -> Int {
  require total >= 0, b >= 0
  decreases times
  claim result >= 0

  if times <= 0 { 0 } else { 1 + carries(total, b, 0) + adding(total + b, b, times - 1) }
}

spec fn subtracting(rest: Int, b: Int, times: Int) -> Int {
  require b >= 0
  decreases times
  claim result >= 0

  if times <= 0 or rest < b {
    0
  } else {
    1 + borrows(rest, b, 0) + subtracting(rest - b, b, times - 1)
  }
}

// The turns to add `a * b` to `total`. For each digit of `b`, from the lowest, `a` is added that
// many times, and is then stepped up a place.
pub spec fn multiplying(total: Int, a: Int, b: Int) -> Int {
  require total >= 0, a >= 0, b >= 0
  decreases b
  claim result >= 0

  if b == 0 { return 0 }
  adding(total, a, b % 10) + multiplying(total + a * (b % 10), 10 * a, b / 10)
}

pub spec fn long_division(dividend: Int, divisor: Int) -> Int {
  require dividend >= 0, divisor >= 0
  claim result >= 0

  if divisor == 0 { 0 } else { dividing(dividend, divisor, dividend / divisor) }
}

// The turns of a long division, whose quotient is known. The higher places come first, with the
// divisor stepped up, and then it's taken away once for each unit of the last digit.
spec fn dividing(dividend: Int, divisor: Int, quotient: Int) -> Int {
  require divisor >= 0, quotient >= 0
  decreases quotient
  claim result >= 0

  if quotient == 0 { return 0 }
  dividing(dividend, 10 * divisor, quotient / 10)
    + subtracting(dividend - 10 * divisor * (quotient / 10), divisor, quotient % 10)
}

pub spec fn size_of(number: Int) -> Int {
  if number < 0 { -number } else { number }
}

pub spec fn ten_to_the(power: Int) -> Int {
  claim result >= 1

  if power <= 0 { 1 } else { 10 * ten_to_the(power - 1) }
}

pub spec fn digits_of(size: Int) -> Int {
  claim result >= 0

  if size <= 0 { 0 } else { size % 10 + digits_of(size / 10) }
}

proof fn each_carry_loses_nine(a: Int, b: Int, carry: Int) {
  require a >= 0, b >= 0, 0 <= carry <= 1
  decreases a + b
  claim 9 * carries(a, b, carry) == digits_of(a) + digits_of(b) + carry - digits_of(a + b + carry)

  if a + b > 0 {
    each_carry_loses_nine(a / 10, b / 10, if a % 10 + b % 10 + carry > 9 { 1 } else { 0 })
  }
}

proof fn each_borrow_gains_nine(a: Int, b: Int, borrow: Int) {
  require b >= 0, 0 <= borrow <= 1, a >= b + borrow
  decreases a
  claim 9 * borrows(a, b, borrow)
    == digits_of(a - b - borrow) + digits_of(b) + borrow - digits_of(a)

  if a > 0 {
    each_borrow_gains_nine(a / 10, b / 10, if a % 10 - b % 10 - borrow < 0 { 1 } else { 0 })
  }
}

proof fn adding_by_digits(total: Int, b: Int, times: Int) {
  require total >= 0, b >= 0, times >= 0
  decreases times
  claim 9 * adding(total, b, times)
    == times * (9 + digits_of(b)) + digits_of(total) - digits_of(total + b * times)

  if times > 0 {
    each_carry_loses_nine(total, b, 0)
    adding_by_digits(total + b, b, times - 1)
  }
}

proof fn subtracting_by_digits(rest: Int, b: Int, times: Int) {
  require b >= 0, times >= 0, rest >= b * times
  decreases times
  claim 9 * subtracting(rest, b, times)
    == times * (9 + digits_of(b)) + digits_of(rest - b * times) - digits_of(rest)

  if times > 0 {
    each_borrow_gains_nine(rest, b, 0)
    subtracting_by_digits(rest - b, b, times - 1)
  }
}

proof fn multiplying_by_digits(total: Int, a: Int, b: Int) {
  require total >= 0, a >= 0, b >= 0
  decreases b
  claim 9 * multiplying(total, a, b)
    == digits_of(b) * (9 + digits_of(a)) + digits_of(total) - digits_of(total + a * b)

  if b > 0 {
    adding_by_digits(total, a, b % 10)
    multiplying_by_digits(total + a * (b % 10), 10 * a, b / 10)
  }
}

proof fn dividing_by_digits(dividend: Int, divisor: Int, quotient: Int) {
  require divisor >= 0, quotient >= 0, dividend >= divisor * quotient
  decreases quotient
  claim 9 * dividing(dividend, divisor, quotient)
    == digits_of(quotient) * (9 + digits_of(divisor))
      + digits_of(dividend - divisor * quotient)
      - digits_of(dividend)

  if quotient > 0 {
    dividing_by_digits(dividend, 10 * divisor, quotient / 10)
    subtracting_by_digits(dividend - 10 * divisor * (quotient / 10), divisor, quotient % 10)
  }
}

// A number's digits can be added up in two groups.
pub proof fn digits_in_groups(upper: Int, lower: Int, places: Int) {
  require upper >= 0, places >= 0, 0 <= lower < ten_to_the(places)
  decreases places
  claim digits_of(upper * ten_to_the(places) + lower) == digits_of(upper) + digits_of(lower)

  if places > 0 { digits_in_groups(upper, lower / 10, places - 1) }
}

// The next three are the formulas that the mill and the meter use.

pub proof fn sum_by_digits(first: Int, second: Int) {
  spec (a, b) = (digits_of(size_of(first)), digits_of(size_of(second)))
  spec total = digits_of(size_of(first + second))
  spec lost = 9 * carries_in_sum(first, second)
  claim if (first < 0) == (second < 0) { lost == a + b - total }
  claim if (first < 0) != (second < 0) and size_of(first) >= size_of(second) {
    lost == total + b - a
  }

  claim if (first < 0) != (second < 0) and size_of(first) <= size_of(second) {
    lost == total + a - b
  }

  each_carry_loses_nine(size_of(first), size_of(second), 0)
  each_borrow_gains_nine(
    max(size_of(first), size_of(second)),
    min(size_of(first), size_of(second)),
    0,
  )
}

pub proof fn product_by_digits(first: Int, second: Int, places: Int) {
  require places >= 0
  claim 9 * multiplying(0, size_of(first), size_of(second))
    == digits_of(size_of(second)) * (9 + digits_of(size_of(first)))
      - digits_of(size_of(first * second / ten_to_the(places)))
      - digits_of(size_of(first * second % ten_to_the(places)))

  (product, unit) = (size_of(first) * size_of(second), ten_to_the(places))
  multiplying_by_digits(0, size_of(first), size_of(second))
  digits_in_groups(product / unit, product % unit, places)
}

pub proof fn quotient_by_digits(first: Int, second: Int, places: Int) {
  require places >= 0, second != 0
  claim 9 * long_division(size_of(first) * ten_to_the(places), size_of(second))
    == digits_of(size_of(first * ten_to_the(places) / second)) * (9 + digits_of(size_of(second)))
      + digits_of(size_of(first * ten_to_the(places) % second))
      - digits_of(size_of(first))

  dividend = size_of(first) * ten_to_the(places)
  signs_leave_sizes_alone(first, ten_to_the(places), second)
  dividing_by_digits(dividend, size_of(second), dividend / size_of(second))
  digits_in_groups(size_of(first), 0, places)
}

proof fn signs_leave_sizes_alone(number: Int, up: Int, down: Int) {
  require down != 0
  claim size_of(number * up / down) == size_of(number) * size_of(up) / size_of(down)
  claim size_of(number * up % down) == size_of(number) * size_of(up) % size_of(down)
}
