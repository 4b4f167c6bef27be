// The mill, which does the engine's arithmetic and says how many turns of the crank that takes.
//
// The real mechanism only adds or subtracts a column of wheels at a time. It multiplies by repeated
// addition and divides by repeated subtraction, and each carry from one wheel to the next takes a
// turn of its own. We don't move the wheels to count those. A carry takes 10 from one wheel and
// gives 1 to the next, so it lowers the sum of the digits by exactly 9, and the digit sums before
// and after tell how many there were. carrying.stet proves that.
import ./carrying { carries_in_sum, digits_of, size_of, ten_to_the }

pub const wheels = 18
pub const max_number = 999_999_999_999_999_999

// What a column can hold: a sign and its wheels.
pub type Number = Int where -max_number <= it <= max_number

// A count of decimal places.
pub type Places = u8 where it <= wheels

pub type Arithmetic =
  | add
  | subtract
  | multiply(Places)  // The product is stepped down by this many places.
  | divide(Places)    // The dividend is stepped up by this many places.
  | remainder

pub type Jam = overflow | division_by_zero

pub data Worked { answer: Number, turns: Int }

pub const powers_of_ten: List<Int> = List.filled_by(wheels + 1, places => 10.pow(places))

pub proof fn is_power_of_ten(places: Places) { claim powers_of_ten[places] == ten_to_the(places) }

pub inline fn work(arithmetic: Arithmetic, first: Number, second: Number) -> Worked fails Jam {
  // The answer is exact, and the mill jams only if there's no answer that fits a column.
  claim if succeeds { result.answer == exact_answer(arithmetic, first, second) }
  claim succeeds
    == (exact_answer(arithmetic, first, second) is some(n) and -max_number <= n <= max_number)

  // Every carry and every borrow costs a turn.
  claim if succeeds { result.turns == exact_turns(arithmetic, first, second) }

  match arithmetic {
    :add => add(first, second)
    :subtract => add(first, -second)
    :multiply(places) => multiply(first, second, places)
    :divide(places) => divide(first, second, places)
    :remainder => remainder(first, second)
  }
}

// Division rounds toward zero, and a remainder has the dividend's sign.
pub spec fn exact_answer(arithmetic: Arithmetic, first: Int, second: Int) -> Int? {
  match arithmetic {
    :add => first + second
    :subtract => first - second
    :multiply(places) => first * second / ten_to_the(places)
    :divide(places) => if second == 0 { none } else { first * ten_to_the(places) / second }
    :remainder => if second == 0 { none } else { first % second }
  }
}

// REFERENCE.md's prices, on wheels that move one at a time.
pub spec fn exact_turns(arithmetic: Arithmetic, first: Int, second: Int) -> Int {
  claim result >= 0

  (a, b) = (size_of(first), size_of(second))
  match arithmetic {
    :add => 1 + carries_in_sum(first, second)
    :subtract => 1 + carries_in_sum(first, -second)
    :multiply(places) => carrying.multiplying(0, a, b) + places
    :divide(places) => carrying.long_division(a * ten_to_the(places), b) + places
    :remainder => carrying.long_division(a, b)
  }
}

inline fn add(first: Number, second: Number) -> Worked fails Jam {
  claim if succeeds { result.turns == 1 + carries_in_sum(first, second) }

  answer = Number.of(first + second) else fail :overflow
  proof carrying.sum_by_digits(first, second)

  // If the signs differ, the mill takes the smaller number from the larger. It borrows just where
  // adding the smaller one back would carry.
  (a, b, total) = (digit_sum(first), digit_sum(second), digit_sum(answer))
  lost = if (first < 0) == (second < 0) {
    a + b - total
  } else if first.abs() >= second.abs() {
    total + b - a
  } else {
    total + a - b
  }

  Worked { answer, turns: 1 + lost / 9 }
}

// Each unit in each digit of the second number is one addition of the first.
inline fn multiply(first: Number, second: Number, places: Places) -> Worked fails Jam {
  claim if succeeds {
    result.turns == exact_turns(:multiply(places), first, second)
  }

  proof carrying.product_by_digits(first, second, places)
  proof is_power_of_ten(places)
  product = i128(first) * second
  stepped_down = if places == 0 { product } else { product / powers_of_ten[places] }
  answer = Number.of(stepped_down) else fail :overflow

  dropped = Number(product - stepped_down * powers_of_ten[places])
  additions = digit_sum(second)
  carries = (additions * digit_sum(first) - digit_sum(answer) - digit_sum(dropped)) / 9
  Worked { answer, turns: additions + carries + places }
}

fn divide(dividend: Number, divisor: Number, places: Places) -> Worked fails Jam {
  claim if succeeds {
    result.turns == exact_turns(:divide(places), dividend, divisor)
  }

  if divisor == 0 { fail :division_by_zero }
  proof carrying.quotient_by_digits(dividend, divisor, places)
  stepped_up = i128(dividend) * powers_of_ten[places]
  quotient = Number.of(stepped_up / divisor) else fail :overflow

  left_over = Number(stepped_up - i128(quotient) * divisor)
  Worked {
    answer: quotient,
    turns: division_turns(dividend, divisor, quotient, left_over) + places,
  }
}

fn remainder(dividend: Number, divisor: Number) -> Worked fails Jam {
  claim if succeeds { result.turns == exact_turns(:remainder, dividend, divisor) }

  if divisor == 0 { fail :division_by_zero }
  proof carrying.quotient_by_digits(dividend, divisor, 0)
  left_over = dividend % divisor
  Worked {
    answer: left_over,
    turns: division_turns(dividend, divisor, dividend / divisor, left_over),
  }
}

// Each unit in each digit of the quotient is one subtraction of the divisor. Stepping the dividend
// up only adds zeros, so that leaves its digit sum the same.
inline fn division_turns(
  dividend: Number,
  divisor: Number,
  quotient: Number,
  left_over: Number,
) -> Int {
  subtractions = digit_sum(quotient)
  borrows = (subtractions * digit_sum(divisor) + digit_sum(left_over) - digit_sum(dividend)) / 9
  subtractions + borrows
}

// The sum of a number's digits, which come in five groups at most.
pub type DigitSum = u32 where it <= 5 * 4 * 9

type FourDigitSum = u8 where it <= 4 * 9

type FourDigits { sums: [FourDigitSum; 10_000] }
  claim every n in 0..10_000 { @sums[n] == digits_of(n) }

const four_digits: FourDigits = sum_each_four_digits()

fn sum_each_four_digits() -> FourDigits {
  var sums: [FourDigitSum; 10_000] = [0; 10_000]
  for n in 0..10_000 { sums[n] = u8(n / 1000 + n / 100 % 10 + n / 10 % 10 + n % 10) }

  FourDigits { sums }
}

// Most numbers have at most eight digits, and take two lookups with no loop.
pub inline fn digit_sum(number: Number) -> DigitSum {
  claim result == digits_of(size_of(number))

  size = u64(number.abs())
  if size < 100_000_000 { return eight_digit_sum(u32(size)) }
  upper = size / 100_000_000
  proof carrying.digits_in_groups(upper, size % 100_000_000, 8)
  proof carrying.digits_in_groups(upper / 100_000_000, upper % 100_000_000, 8)
  lower_sum = eight_digit_sum(u32(size % 100_000_000))
  if upper < 10_000 { return lower_sum + four_digits.sums[upper] }
  if upper < 100_000_000 { return lower_sum + eight_digit_sum(u32(upper)) }
  lower_sum + eight_digit_sum(u32(upper % 100_000_000)) + four_digits.sums[upper / 100_000_000]
}

inline fn eight_digit_sum(digits: u32) -> DigitSum {
  claim result == digits_of(digits)

  proof carrying.digits_in_groups(digits / 10_000, digits % 10_000, 4)
  four_digits.sums[digits / 10_000] + four_digits.sums[digits % 10_000]
}
