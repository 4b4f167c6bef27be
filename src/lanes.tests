import random
import ./draws { any_number }

fn plain_carries(size: Int) -> Int {
  if size == 0 { 0 } else { size / 10 + plain_carries(size / 10) }
}

fn expect_carries(size: Int) {
  expect carries_up_to(F32(size), 7) == F32(plain_carries(size))
  if size < 10_000 {
    expect carries_up_to(F32(size), 4) == F32(plain_carries(size))
  }
}

// test/lanes.sh takes the built program through every number that a lane can hold.
test "carries are right for the smallest and largest numbers, and around each thousand" {
  for n in 0..10_000 {
    for size in [n, max_size - n, n * 1000, n * 1000 + 999] { expect_carries(size) }
  }
}

// The rest of these try `floats_are_exact`.

test "a lane holds every number of seven digits, and counts its carries" {
  set_time_limit(120s)
  var carries = 0, wrong = List<Int>()
  for size in 0..=max_size {
    var rest = size
    while rest > 0 and rest % 10 == 0 { (rest, carries) = (rest / 10, carries + 1) }
    is_held = small_in(F32(size)) == size and small_in(F32(-size)) == -size
    if not is_held or carries_up_to(F32(size), 7) != F32(carries) { wrong.push(size) }
  }

  expect wrong.first() is none
}

test "any two floats work as the proofs suppose" (x: F32, y: F32) { expect works_exactly(x, y) }

test "floats work exactly at the edges, and spoiled lanes stay spoiled" {
  spoiled = F32.infinity()
  sizes: List<F32> = [0.0, 1.0, 2.0, 3.0, 3162.0, 4_999_999.0, 9_999_999.0, spoiled, spoiled * 0.0]
  edges = sizes + sizes.map(size => -size)
  for x in edges {
    for y in edges { expect works_exactly(x, y) }
  }
}

test "floats work exactly on whole numbers, even just short of a multiple" (seed: u64) {
  var rng = random.new(seed)
  for _ in 0..1000 {
    (a, b) = (Small(any_number(edit rng, 7)), Small(any_number(edit rng, 7)))
    expect works_exactly(F32(a), F32(b)) and counts_exactly(a, b, rng.below(width))
    if b != 0 { expect works_exactly(F32(max_size / b * b - 1), F32(b)) }
  }
}

// Rounding keeps quotients in order, so one that's right at both ends of a run is right all along.
test "every divisor is exact on both sides of each of its multiples" {
  set_time_limit(120s)
  var wrong = List<(Int, Int)>()
  for divisor in 1..=max_size {
    for quotient in 0..=max_size / divisor {
      multiple = quotient * divisor
      for rest in [0, min(divisor - 1, max_size - multiple)] {
        if divide_lane(F32(multiple + rest), F32(divisor)) != (F32(quotient), F32(rest)) {
          wrong.push((multiple + rest, divisor))
        }
      }
    }

    if not wrong.is_empty() { break }
  }

  expect wrong.first() is none
}
