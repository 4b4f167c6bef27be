fn plain_carries(size: Int) -> Int {
  if size == 0 { 0 } else { size / 10 + plain_carries(size / 10) }
}

fn expect_carries(size: Int) {
  expect carries_up_to(F32(size), 7) == F32(plain_carries(size))
  if size < 10_000 {
    expect carries_up_to(F32(size), 4) == F32(plain_carries(size))
  }
}

// test/lanes.sh takes the built program through every number that a lane can hold.
test "carries are right for the smallest and largest numbers, and around each thousand" {
  for n in 0..10_000 {
    for size in [n, max_size - n, n * 1000, n * 1000 + 999] { expect_carries(size) }
  }
}
