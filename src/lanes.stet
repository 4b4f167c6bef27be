// Runs many passes of a loop side by side, one in each lane of the processor's vectors.
//
// A lane is an F32, since vectors can't divide integers. It's only given whole numbers of up to
// seven digits. Those are below 2^24, so an F32 holds each exactly, and a quotient that falls short
// of a whole number is never rounded up to it.
part exactness

import cpu/simd512
import ./loops { Loop, Rows }
import ./meter { Meter }
import ./mill { Number }
import ./plan { slot_count, zero_slot }
import ./store { clear_turns }

// The passes in a batch.
const width = 128

const max_size = 9_999_999
type Small = Int where -max_size <= it <= max_size

type Floats = [F32; width]
const lane_indexes: Floats = number_the_lanes()

fn number_the_lanes() -> Floats {
  var indexes: Floats = [0.0; width]
  for k in 0..width { indexes[k] = F32(k) }
  indexes
}

// One of a loop's rows, for the batch in hand. A lane whose pass comes after the loop has stopped
// may have been spoiled by a division by zero.
type Batch {
  numbers: Floats = [0.0; width],
  bounds: Bounds = Bounds { low: 0, high: 0 },
  _padding: [Int; 6] = [0; 6],  // Fills a cache line, so that no vector straddles two.
}
  claim @bounds.low <= @bounds.high
  // No lane ever outgrows seven digits, or the bounds that are kept for its row.
  claim every k in 0..width { @bounds.hold(@numbers[k]) }

data Bounds { low: Small, high: Small }

spec fn Bounds.hold(self, lane: F32) -> Bool {
  opaque

  if floats_are_exact() and lane.is_finite() { small_in(lane) is some(n) and @low <= n <= @high }
}

// Room for the rows of any loop in a plan.
pub type Lanes { rows: List<Batch> }

pub fn Lanes.new(all: [Loop]) -> Lanes { Lanes { rows: List.filled(most_rows(all), Batch {}) } }

// What the turns of a row are worked out from.
data Digits {
  sums: Floats = [0.0; width],
  carries: Floats = [0.0; width],  // The `carries_up_to` each number.
}

// The digits of each row, for counting a batch's turns. It's kept apart from the Lanes, so that
// counting can be proved not to change any number.
pub type Tally { rows: List<Digits> }

pub fn Tally.new(all: [Loop]) -> Tally { Tally { rows: List.filled(most_rows(all), Digits {}) } }

pub inline fn Tally.idle() -> Tally { Tally { rows: [] } }

fn most_rows(all: [Loop]) -> Size { all.map(found => found.row_count).max() else 0 }

// Makes whole passes until it has made `wanted` or more, or the next would leave the loop or jam,
// or a number might be too large for a lane. Returns how many it made.
pub simd fn Lanes.run(
  edit self,
  found: Loop,
  edit slots: [Number; slot_count],
  wanted: Int,
  edit meter: Meter,
  edit tally: Tally,
) -> Int {
  claim slots[zero_slot] == (old slots)[zero_slot]

  // Counting makes no difference to the passes or their numbers.
  claim if (old self).scouted(found, old slots, wanted) returns end {
    identical(end, (self, slots, result))
  }

  simd512.enable()
  if not fill_constants(edit @rows, found, slots) { return 0 }
  tally.note_constants(@rows, found)

  var passes = 0
  spec var batches = 0
  while passes < wanted {
    invariant batches >= 0
    invariant if (old self).scouted(found, old slots, wanted) returns _ {
      identical(self, Lanes.scout.given(old self, found, old slots, wanted).after(batches).self)
        and slots == Lanes.scout.given(old self, found, old slots, wanted).after(batches).slots
        and passes == Lanes.scout.given(old self, found, old slots, wanted).after(batches).passes
    }

    spec batches += 1
    made = run_batch(edit @rows, found, slots) else break
    if made == 0 { break }
    passes += made
    charge(edit meter, @rows, edit tally.rows, found, slots, made)
    keep_results(edit slots, @rows, found, made)
    if made < width { break }
  }

  note_results(edit meter, found, slots)
  passes
}

// Makes the same passes, without counting their turns. The proof of that matches up the calls that
// both make, which it can't do if those functions are `inline`.
pub simd fn Lanes.scout(
  edit self,
  found: Loop,
  edit slots: [Number; slot_count],
  wanted: Int,
) -> Int {
  simd512.enable()
  if not fill_constants(edit @rows, found, slots) { return 0 }

  var passes = 0
  while passes < wanted {
    made = run_batch(edit @rows, found, slots) else break
    if made == 0 { break }
    passes += made
    keep_results(edit slots, @rows, found, made)
    if made < width { break }
  }

  passes
}

// What `scout` leaves and returns, for claims to name.
pub fn Lanes.scouted(
  take self,
  found: Loop,
  take slots: [Number; slot_count],
  wanted: Int,
) -> (Lanes, [Number; slot_count], Int) {
  passes = @scout(found, edit slots, wanted)
  (self, slots, passes)
}

// Returns false if one of them is too large for a lane.
simd fn fill_constants(edit rows: [Batch], found: Loop, slots: [Number; slot_count]) -> Bool {
  simd512.enable()
  for (row, constant) in found.constants {
    number = match constant {
      :slot(slot) => slots[slot]
      :number(number) => number
    }

    rows[row].fill(Small.of(number) else return false)
  }

  true
}

inline fn Tally.note_constants(edit self, rows: [Batch], found: Loop) {
  for (row, _) in found.constants { @rows[row].fill(rows[row].bounds.low) }
}

// Leaves the slots as the last of a batch's passes would.
fn keep_results(edit slots: [Number; slot_count], rows: [Batch], found: Loop, passes: Int) {
  claim slots[zero_slot] == (old slots)[zero_slot]

  for (column, row) in found.results { slots[column] = whole(rows[row].numbers[passes - 1]) }
}

inline fn note_results(edit meter: Meter, found: Loop, slots: [Number; slot_count]) {
  for (column, _) in found.results { meter.set(column, slots[column]) }
}

// Returns the passes that come before the loop stops, or none if a number might be too large.
simd fn run_batch(edit rows: [Batch], found: Loop, slots: [Number; slot_count]) -> Int? {
  simd512.enable()
  for counter in found.counters {
    start = try Small.of(slots[counter.slot])
    stride = rows[counter.stride].bounds.low * if counter.is_falling { -1 } else { 1 }
    last = start + (width - 1) * stride
    rows[counter.row].count_from(start, stride, try Bounds.of(min(start, last), max(start, last)))
  }

  var made = width
  for step in found.steps {
    match step {
      :add(at) => if not work(edit rows, at, :add) { return none }
      :subtract(at) => if not work(edit rows, at, :subtract) { return none }
      :multiply(at) => if not work(edit rows, at, :multiply) { return none }
      :divide(at, left_over) => divide(edit rows, at, left_over)
      :clear(_) => {}
      :stop_if_zero(row) => made = min(made, rows[row].first_zero())
      :stop_if_nonzero(row) => made = min(made, rows[row].find(number => number != 0.0))
      :stop_if_negative(row) => made = min(made, rows[row].first_negative())
      :stop_unless_negative(row) => made = min(made, rows[row].first_not_negative())
    }
  }

  made
}

type Growing = add | subtract | multiply

// Returns false if an answer might be too large for a lane.
inline fn work(edit rows: [Batch], at: Rows, arithmetic: Growing) -> Bool {
  (a, b) = (rows[at.first].bounds, rows[at.second].bounds)
  bounds = Bounds.of_answer(arithmetic, a, b) else return false
  var answers: Floats = [0.0; width]
  (first, second) = (rows[at.first].numbers, rows[at.second].numbers)
  for k in 0..width {
    invariant every done in 0..k { bounds.hold(answers[done]) }

    proof answers_stay_in_bounds(arithmetic, first[k], second[k], a, b)
    answers[k] = work_lane(arithmetic, first[k], second[k])
  }

  rows[at.result].put(answers, bounds)
  true
}

inline fn divide(edit rows: [Batch], at: Rows, left_over: Size) {
  (a, b) = (rows[at.first].bounds, rows[at.second].bounds)
  (quotient_bounds, rest_bounds) = Bounds.of_division(a, b)
  var quotients: Floats = [0.0; width], rests: Floats = [0.0; width]
  (first, second) = (rows[at.first].numbers, rows[at.second].numbers)
  for k in 0..width {
    invariant every done in 0..k {
      quotient_bounds.hold(quotients[done]) and rest_bounds.hold(rests[done])
    }

    proof divisions_stay_in_bounds(first[k], second[k], a, b)
    (quotients[k], rests[k]) = divide_lane(first[k], second[k])
  }

  rows[at.result].put(quotients, quotient_bounds)
  rows[left_over].put(rests, rest_bounds)
}

inline fn work_lane(arithmetic: Growing, x: F32, y: F32) -> F32 {
  match arithmetic {
    :add => x + y
    :subtract => x - y
    :multiply => x * y
  }
}

// Returns the quotient and the remainder.
inline fn divide_lane(x: F32, y: F32) -> (F32, F32) {
  quotient = (x / y).trunc()
  (quotient, (-quotient).mul_add(y, x))
}

inline fn counter_lane(start: Small, stride: Small, k: Int) -> F32 {
  require 0 <= k < width

  lane_indexes[k].mul_add(F32(stride), F32(start))
}

// Charges for a batch's first passes. The slots are as they were before it.
inline fn charge(
  edit meter: Meter,
  rows: [Batch],
  edit digits: [Digits],
  found: Loop,
  slots: [Number; slot_count],
  passes: Int,
) {
  meter.charge(passes * found.back.turns + mill_turns(rows, edit digits, found, passes))

  // Each pass was charged for clearing its own leftovers, in place of those of the one before.
  for (column, row) in found.leftovers {
    meter.clear(slots[column])
    if rows[row].numbers[passes - 1] != 0.0 { meter.charge(-clear_turns) }
  }
}

// The turns of a batch's first passes that depend on their numbers.
inline fn mill_turns(rows: [Batch], edit digits: [Digits], found: Loop, passes: Int) -> Int {
  for row in found.varying { digits[row].add_up(rows[row]) }

  var ninths: Floats = [0.0; width]
  for step in found.steps {
    match step {
      :add(at) | :subtract(at) => {
        // Whatever the signs, the largest of the three numbers is the sum of the other two.
        (a, b, c) = (digits[at.first].carries, digits[at.second].carries, digits[at.result].carries)
        for k in 0..width {
          carries = larger(larger(a[k], b[k]), c[k]).mul_add(2.0, -(a[k] + b[k] + c[k]))
          ninths[k] = carries.mul_add(9.0, ninths[k])
        }
      }
      :multiply(at) => {
        (a, additions) = (digits[at.first].sums, digits[at.second].sums)
        total = digits[at.result].sums
        for k in 0..width {
          ninths[k] = additions[k].mul_add(9.0 + a[k], ninths[k] - total[k])
        }
      }
      :divide(at, left_over) => {
        (a, b) = (digits[at.first].sums, digits[at.second].sums)
        (subtractions, rest) = (digits[at.result].sums, digits[left_over].sums)
        for k in 0..width {
          ninths[k] = subtractions[k].mul_add(9.0 + b[k], ninths[k] + rest[k] - a[k])
        }
      }
      :clear(row) => {
        held = rows[row].numbers
        for k in 0..width {
          ninths[k] += if held[k] != 0.0 { F32(9 * clear_turns) } else { 0.0 }
        }
      }
      else => {}
    }
  }

  sum_of_first(ninths, passes) / 9
}

// A step takes fewer than 5,000 ninths of a turn, so the sums stay exact for `loops.max_steps`.
inline fn sum_of_first(lanes: Floats, count: Int) -> Int {
  end = F32(count)
  var sums = [F32(0); 16]
  for part in 0..width by 16 {
    for k in 0..16 {
      sums[k] += if lane_indexes[part + k] < end { lanes[part + k] } else { 0.0 }
    }
  }

  var total: u32 = 0
  for k in 0..16 { total += (whole_from + sums[k]).bits() & 0x7f_ffff }
  total
}

inline fn whole(lane: F32) -> Small {
  lane.to_int(-max_size, max_size) else panic("a pass that was made has only small numbers")
}

inline fn larger(a: F32, b: F32) -> F32 {
  if a > b { a } else { b }
}

inline fn Batch.put(edit self, numbers: Floats, bounds: Bounds) {
  proved require bounds.low <= bounds.high
  proved require every k in 0..width { bounds.hold(numbers[k]) }

  for k in 0..width {
    invariant every done in 0..k { bounds.hold(@numbers[done]) }

    @numbers[k] = numbers[k]
  }

  @bounds = bounds
}

inline fn Batch.fill(edit self, number: Small) {
  @put([F32(number); width], Bounds { low: number, high: number })
}

inline fn Batch.count_from(edit self, start: Small, stride: Small, bounds: Bounds) {
  spec last = start + (width - 1) * stride
  proved require bounds.low <= min(start, last) and max(start, last) <= bounds.high

  for k in 0..width {
    prove bounds.low <= start + k * stride <= bounds.high
    @numbers[k] = counter_lane(start, stride, k)
  }

  @bounds = bounds
}

inline fn Digits.fill(edit self, number: Small) {
  sum = mill.digit_sum(number)
  (sum_lane, carries_lane) = (F32(sum), F32((number.abs() - sum) / 9))
  for k in 0..width {
    @sums[k] = sum_lane
    @carries[k] = carries_lane
  }
}

inline fn Digits.add_up(edit self, row: Batch) {
  if row.bounds.size() < 10_000 { @add_up_to(row, 4) } else { @add_up_to(row, 7) }
}

inline fn Digits.add_up_to(edit self, row: Batch, digits: Int) {
  proved require row.bounds.size() < if digits <= 4 { 10_000 } else { 10_000_000 }

  for k in 0..width {
    size = row.numbers[k].abs()
    carries = carries_up_to(size, digits)
    @carries[k] = carries
    @sums[k] = carries.mul_add(-9.0, size)
  }
}

// These three don't look at the lanes if the bounds rule out what they're looking for.
inline fn Batch.first_zero(self) -> Int {
  claim if floats_are_exact() {
    every k in 0..result { @numbers[k] != 0.0 }
  }

  if @bounds.low > 0 { width } else { @find(number => number == 0.0) }
}

inline fn Batch.first_negative(self) -> Int {
  claim if floats_are_exact() {
    every k in 0..result { not @numbers[k].is_finite() or @numbers[k] >= 0.0 }
  }

  if @bounds.low >= 0 { width } else { @find(number => number < 0.0) }
}

inline fn Batch.first_not_negative(self) -> Int {
  claim if floats_are_exact() {
    every k in 0..result { not @numbers[k].is_finite() or @numbers[k] < 0.0 }
  }

  if @bounds.high < 0 { width } else { @find(number => number >= 0.0) }
}

// Returns the first lane that meets the test, or `width`.
inline fn Batch.find(self, is_met: fn(F32) -> Bool) -> Int {
  var first = i32(width)
  for k in 0..width {
    invariant every done in 0..min(k, Int(first)) { not is_met(@numbers[done]) }

    first = min(first, if is_met(@numbers[k]) { i32(k) } else { width })
  }

  first
}

// From here up to twice this, an F32 holds just the whole numbers, and counts them in its low bits.
const whole_from: F32 = 8_388_608.0

// The carries in counting from zero up to `size`, which are size / 10 + size / 100 + ..., with each
// rounded down. Each line adds one of those, and 1 more: it adds a half, and the sum then rounds to
// the nearest. Where the F32 of a factor is a shade too small, the offset is 1 larger.
inline fn carries_up_to(size: F32, digits: Int) -> F32 {
  var sum = (size + 5.0).mul_add(0.1, whole_from)
  sum = (size + 51.0).mul_add(0.01, sum)
  sum = (size + 500.0).mul_add(0.001, sum)
  if digits <= 4 { return sum - (whole_from + 3.0) }
  sum = (size + 5001.0).mul_add(0.0001, sum)
  sum = (size + 50_001.0).mul_add(0.00001, sum)
  sum = (size + 500_001.0).mul_add(0.000001, sum)
  sum - (whole_from + 6.0)
}

inline fn Bounds.of(low: Int, high: Int) -> Bounds? {
  Bounds { low: try Small.of(low), high: try Small.of(high) }
}

inline fn Bounds.of_answer(arithmetic: Growing, a: Bounds, b: Bounds) -> Bounds? {
  match arithmetic {
    :add => Bounds.of(a.low + b.low, a.high + b.high)
    :subtract => Bounds.of(a.low - b.high, a.high - b.low)
    :multiply => Bounds.signed(a, b, try Small.of(a.size() * b.size()))
  }
}

// For the quotient and the remainder, which are never larger than their numbers.
inline fn Bounds.of_division(a: Bounds, b: Bounds) -> (Bounds, Bounds) {
  (Bounds.signed(a, b, a.size()), Bounds.signed(a, a, b.size()))
}

// For an answer of up to this size, which can only be negative if one of its numbers can.
inline fn Bounds.signed(a: Bounds, b: Bounds, size: Small) -> Bounds {
  Bounds { low: if min(a.low, b.low) < 0 { -size } else { 0 }, high: size }
}

inline fn Bounds.size(self) -> Small { max(-@low, @high) }
