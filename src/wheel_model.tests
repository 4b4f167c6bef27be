// A slow model of the mill for tests. It moves one decimal wheel at a time, as REFERENCE.md
// describes, and shares no code with the real one.

// Wheels, with the units first. There are enough for a product or a dividend that's stepped up.
type Wheels { digits: List<Int> }

fn Wheels.new(number: Int) -> Wheels {
  var digits = List.filled(40, 0), rest = number.abs()
  for edit digit in digits {
    digit = rest % 10
    rest /= 10
  }

  Wheels { digits }
}

fn Wheels.stepped_up(self, places: Int) -> Wheels {
  Wheels { digits: List.filled_by(40, at => if at < places { 0 } else { @digits[at - places] }) }
}

fn Wheels.is_at_least(self, other: Wheels) -> Bool {
  for at in reverse 0..40 {
    if @digits[at] != other.digits[at] { return @digits[at] > other.digits[at] }
  }

  true
}

// Adds `other` if the direction is 1, and subtracts it if that's -1. Returns the turns.
fn Wheels.turn_by(edit self, other: Wheels, direction: Int) -> Int {
  var turns = 1, carry = 0
  for at in 0..40 {
    digit = @digits[at] + direction * (other.digits[at] + carry)
    carry = if 0 <= digit <= 9 { 0 } else { 1 }
    @digits[at] = digit.floor_mod(10)
    turns += carry
  }

  turns
}

// Reads 18 wheels, from `lowest` up. Returns none if a wheel above them isn't at zero.
fn Wheels.number(self, is_negative: Bool, lowest: Int = 0) -> Int? {
  if @digits[lowest + 18..].any(digit => digit != 0) { return none }
  var number = 0
  for at in reverse lowest..lowest + 18 { number = number * 10 + @digits[at] }
  if is_negative { -number } else { number }
}

// Each of these returns the answer and the turns, or none if the mill jams.

pub fn add(first: Int, second: Int) -> (Int, Int)? {
  (larger, smaller) = if first.abs() >= second.abs() { (first, second) } else { (second, first) }
  var sum = Wheels(larger)
  turns = sum.turn_by(Wheels(smaller), if (first < 0) == (second < 0) { 1 } else { -1 })
  (try sum.number(larger < 0), turns)
}

pub fn multiply(first: Int, second: Int, places: Int) -> (Int, Int)? {
  var product = Wheels(0), turns = places
  for place, digit in Wheels(second).digits {
    for _ in 0..digit { turns += product.turn_by(Wheels(first).stepped_up(place), 1) }
  }

  (try product.number((first < 0) != (second < 0), lowest: places), turns)
}

pub fn divide(dividend: Int, divisor: Int, places: Int) -> (Int, Int)? {
  (quotient, _, turns) = try long_division(dividend, divisor, places)
  (try quotient.number((dividend < 0) != (divisor < 0)), turns)
}

pub fn remainder(dividend: Int, divisor: Int) -> (Int, Int)? {
  (_, rest, turns) = try long_division(dividend, divisor, 0)
  (try rest.number(dividend < 0), turns)
}

// Returns the quotient, what's left and the turns. It's none if the divisor would still go at the
// 19th place, as zero always does.
fn long_division(dividend: Int, divisor: Int, places: Int) -> (Wheels, Wheels, Int)? {
  var rest = Wheels(dividend).stepped_up(places), quotient = Wheels(0), turns = places
  if rest.is_at_least(Wheels(divisor).stepped_up(18)) { return none }
  for place in reverse 0..18 {
    step = Wheels(divisor).stepped_up(place)
    while rest.is_at_least(step) {
      turns += rest.turn_by(step, -1)
      quotient.digits[place] += 1
    }
  }

  (quotient, rest, turns)
}
