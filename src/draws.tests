// Draws numbers and capitals at random, for any test. Whole decks come from likely.tests.
import random
import ./mill { Number }

// A number from 0 up, of at most this many digits. Short ones are about as likely as long ones.
pub fn any_size(edit rng: random.Rng, digits: Int) -> Number {
  rng.below(10.pow(rng.below(digits + 1)))
}

// The same, with either sign.
pub fn any_number(edit rng: random.Rng, digits: Int) -> Number {
  size = any_size(edit rng, digits)
  if rng.below(3) == 0 { -size } else { size }
}

// The same text, with each letter made a capital or a small one at random.
pub fn any_capitals(edit rng: random.Rng, text: Str) -> Text {
  text.bytes
    .map(c => if rng.below(2) == 0 { c.upper_ascii() } else { c.lower_ascii() })
    .utf8_lossy()
}
