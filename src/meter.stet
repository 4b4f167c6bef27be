// Counts the turns of a stretch, by the sums of digits that mill.stet explains. It keeps each
// slot's sum, so only an answer's digits have to be added up. It counts in ninths of a turn, so
// that it only has to divide when it's read.
import ./carrying { carries_in_sum, digits_of, size_of }
import ./mill { DigitSum, Number, digit_sum }
import ./plan { Slot, Slots, slot_count }
import ./store { clear_turns }

pub type Meter { sums: [DigitSum; slot_count], ninths: Int = 0 }

// The meter has the right sum for every slot, and has counted a whole number of turns.
pub spec fn Meter.fits(self, slots: [Number; slot_count]) -> Bool {
  @ninths % 9 == 0
    and every slot in 0..slot_count { @sums[slot] == digits_of(size_of(slots[slot])) }
}

pub fn Meter.idle() -> Meter { Meter { sums: [0; slot_count] } }

pub fn Meter.new(slots: [Number; slot_count]) -> Meter {
  claim result.fits(slots) and result.turns() == 0

  var meter = Meter.idle()
  for slot, number in slots {
    if number != 0 { meter.sums[slot] = digit_sum(number) }
  }

  meter
}

pub inline fn Meter.turns(self) -> Int { @ninths / 9 }

pub inline fn Meter.charge(edit self, turns: Int) { @ninths += 9 * turns }

// Charges for clearing a column that holds this number, before it's written.
pub inline fn Meter.clear(edit self, number: Number) {
  if number != 0 { @charge(clear_turns) }
}

// Notes a number that didn't come from the mill.
pub inline fn Meter.set(edit self, slot: Slot, number: Number) { @sums[slot] = digit_sum(number) }

pub inline fn Meter.move(edit self, slots: Slots) { @sums[slots.result] = @sums[slots.first] }

pub inline fn Meter.add(edit self, slots: Slots, first: Number, second: Number, answer: Number) {
  claim if answer == first + second
      and (old @sums)[slots.first] == digits_of(size_of(first))
      and (old @sums)[slots.second] == digits_of(size_of(second)) {
    @ninths == old @ninths + 9 * carries_in_sum(first, second)
  }

  proof carrying.sum_by_digits(first, second)
  prove ((first ^ second) >= 0) == ((first < 0) == (second < 0)) by bits
  (a, b, total) = @sums_for(slots, answer)
  if (first ^ second) >= 0 {
    @ninths += a + b - total
  } else if (first ^ answer) >= 0 {
    @ninths += total + b - a
  } else {
    @ninths += total + a - b
  }
}

pub inline fn Meter.multiply(edit self, slots: Slots, answer: Number, dropped: Number) {
  (a, additions, total) = @sums_for(slots, answer)
  @ninths += additions * (9 + a) - total
  if dropped != 0 { @ninths -= digit_sum(dropped) }
}

pub inline fn Meter.divide(edit self, slots: Slots, quotient: Number, left_over: Number) {
  (a, b, subtractions) = @sums_for(slots, quotient)
  @ninths += subtractions * (9 + b) - a + digit_sum(left_over)
}

pub inline fn Meter.remainder(edit self, slots: Slots, quotient: Number, left_over: Number) {
  (a, b, total) = @sums_for(slots, left_over)
  @ninths += total - a + (9 + b) * digit_sum(quotient)
}

// Returns the digit sums of the two numbers and the answer, and keeps the answer's.
inline fn Meter.sums_for(edit self, slots: Slots, answer: Number) -> (Int, Int, Int) {
  total = digit_sum(answer)
  sums = (Int(@sums[slots.first]), Int(@sums[slots.second]), Int(total))
  @sums[slots.result] = total
  sums
}
