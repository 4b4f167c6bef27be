// What the lanes' proofs take as given about floats. The prover allows for some error in every
// rounding, so it can't show that one is exact. lanes.tests tries each of these facts.
part of lanes

spec fn floats_are_exact() -> Bool {
  opaque

  small_in(0.0) == 0
    and (every number: Small { small_in(F32(number)) == number })
    and (every x: F32 {
      every y: F32 { works_exactly(x, y) }
    })
    and every start: Small {
      every stride: Small {
        every k in 0..width { counts_exactly(start, stride, k) }
      }
    }
}

// Whole numbers give a whole answer, if that's small too. A division by zero spoils a lane, which
// then isn't finite, and so does any work on a spoiled lane, but that dividing by one may give 0.
fn works_exactly(x: F32, y: F32) -> Bool {
  (quotient, rest) = divide_lane(x, y)
  if not (x.is_finite() and y.is_finite()) {
    return not ((x + y).is_finite()
        or (x - y).is_finite()
        or (x * y).is_finite()
        or rest.is_finite())
      and (not quotient.is_finite() or small_in(quotient) == 0)
  }

  (some(a), some(b)) = (small_in(x), small_in(y)) else return true
  if not (gives(x + y, a + b) and gives(x - y, a - b) and gives(x * y, a * b)) { return false }
  if b == 0 { return not (quotient.is_finite() or rest.is_finite()) }
  gives(quotient, a / b) and gives(rest, a % b)
}

fn counts_exactly(start: Small, stride: Small, k: Int) -> Bool {
  require 0 <= k < width

  gives(counter_lane(start, stride, k), start + k * stride)
}

fn gives(lane: F32, answer: Int) -> Bool { Small.of(answer) is none or small_in(lane) == answer }

// The whole number of up to seven digits that a lane holds, if it does.
fn small_in(lane: F32) -> Small? {
  number = try lane.to_int(-max_size, max_size)
  if F32(number) == lane { number } else { none }
}

proof fn answers_stay_in_bounds(arithmetic: Growing, x: F32, y: F32, a: Bounds, b: Bounds) {
  require a.hold(x), b.hold(y)
  claim if Bounds.of_answer(arithmetic, a, b) is some(bounds) {
    bounds.hold(work_lane(arithmetic, x, y))
  }

  if not floats_are_exact() { return }
  prove works_exactly(x, y)
  if x.is_finite() and y.is_finite() and (small_in(x), small_in(y)) is (some(m), some(n)) {
    prove m.abs() * n.abs() <= a.size() * b.size()
  }
}

proof fn divisions_stay_in_bounds(x: F32, y: F32, a: Bounds, b: Bounds) {
  require a.hold(x), b.hold(y), a.low <= a.high
  claim Bounds.of_division(a, b).0.hold(divide_lane(x, y).0)
  claim Bounds.of_division(a, b).1.hold(divide_lane(x, y).1)

  if not floats_are_exact() { return }
  if x.is_finite()
      and y.is_finite()
      and (small_in(x), small_in(y)) is (some(m), some(n))
      and n != 0 {
    prove (m / n).abs() <= m.abs() and (m % n).abs() <= n.abs()
  }
}
