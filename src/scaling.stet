// The express's products and quotients with decimal places, which may need 128 bits on the way.
import ./carrying { size_of, ten_to_the }
import ./mill { Number, Places, max_number }

// Returns the product, and the digits that were dropped from it.
pub inline fn product(first: Number, second: Number, places: Places) -> (Number, Number)? {
  claim is_scaled(result, first * second, ten_to_the(places))

  if places == 0 { return (try Number.of(try first.checked_mul(second)), 0) }
  scale(first, second, mill.powers_of_ten[places])
}

// Returns `number * up / down` and the size of what's left over, or none if there's no such Number.
pub inline fn scale(number: Int, up: Int, down: Int) -> (Number, Number)? {
  claim is_scaled(result, number * up, down)

  if number >= 0 and up >= 0 and down >= 0 { return scale_sizes(u64(number), u64(up), u64(down)) }
  (size, left_over) = try scale_sizes(u64(number.abs()), u64(up.abs()), u64(down.abs()))
  (if (number ^ up ^ down) < 0 { -size } else { size }, left_over)
}

inline fn scale_sizes(number: u64, up: u64, down: u64) -> (Number, Number)? {
  claim is_scaled(result, Int(number) * Int(up), down)

  (high, low) = (number.mul_high(up), number *% up)
  prove high * (1 << 64) + low == number * up
  if high >= down { return none }
  (quotient, left_over) = high.div_wide(low, down)
  (try Number.of(quotient), Number(left_over))
}

spec fn is_scaled(scaled: (Number, Number)?, whole: Int, down: Int) -> Bool {
  if down == 0 or size_of(whole / down) > max_number { return scaled is none }
  scaled is some((answer, rest)) and answer == whole / down and rest == size_of(whole % down)
}
