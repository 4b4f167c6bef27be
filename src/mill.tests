import random
import ./draws { any_number }
import ./wheel_model

test "sums, worked by hand" {
  expect work(:add, 12, 34) == Worked { answer: 46, turns: 1 }
  expect work(:add, 999, 1) == Worked { answer: 1000, turns: 4 }
  expect work(:add, -999, -1) == Worked { answer: -1000, turns: 4 }
  expect work(:subtract, 1000, 1) == Worked { answer: 999, turns: 4 }
  expect work(:subtract, 1, 1000) == Worked { answer: -999, turns: 4 }
  expect work(:subtract, 55, 55) == Worked { answer: 0, turns: 1 }
}

test "products and quotients, worked by hand" {
  // 0 + 7, 7 + 7 and 14 + 7 are three additions, and the last two carry.
  expect work(:multiply(0), 7, 3) == Worked { answer: 21, turns: 5 }
  expect work(:multiply(1), -7, 3) == Worked { answer: -2, turns: 6 }

  // 23 - 7, 16 - 7 and 9 - 7 are three subtractions, and the first two borrow.
  expect work(:divide(0), 23, 7) == Worked { answer: 3, turns: 5 }
  expect work(:remainder, -23, 7) == Worked { answer: -2, turns: 5 }
  expect work(:divide(18), 1, 3).answer == 333_333_333_333_333_333
}

test "the mill jams where an answer can't be right" {
  expect work(:add, max_number, 1) fails :overflow
  expect work(:subtract, -max_number, 1) fails :overflow
  expect work(:multiply(0), 1_000_000_000, 1_000_000_000) fails :overflow
  expect work(:divide(18), 1, 1) fails :overflow
  expect work(:divide(0), 1, 0) fails :division_by_zero
  expect work(:remainder, 0, 0) fails :division_by_zero
}

fn answer_and_turns(arithmetic: Arithmetic, first: Number, second: Number) -> (Int, Int)? {
  worked = work(arithmetic, first, second) catch _ { return none }
  (worked.answer, worked.turns)
}

fn expect_same_as_wheels(a: Number, b: Number, places: Places) {
  expect answer_and_turns(:add, a, b) == wheel_model.add(a, b)
  expect answer_and_turns(:subtract, a, b) == wheel_model.add(a, -b)
  expect answer_and_turns(:multiply(places), a, b) == wheel_model.multiply(a, b, places)
  expect answer_and_turns(:divide(places), a, b) == wheel_model.divide(a, b, places)
  expect answer_and_turns(:remainder, a, b) == wheel_model.remainder(a, b)
}

test "the mill agrees with real wheels" (seed: u64, places: Places) {
  var rng = random.new(seed)
  a = any_number(edit rng, 18)
  b = any_number(edit rng, 18)
  expect_same_as_wheels(a, b, 0)
  expect_same_as_wheels(a, b, places)
}

test "the mill agrees with real wheels at the edges" {
  edges: List<Number> = [0, 1, -1, 9999, 10_000, 1_000_000_000, max_number, -max_number]
  places: Places = each(0, 1, 18)
  for a in edges {
    for b in edges { expect_same_as_wheels(a, b, places) }
  }
}
