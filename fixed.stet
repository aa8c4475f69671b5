// The fixed-point numbers that a mix is made of.

pub const min_sample = -8_388_608
pub const max_sample = 8_388_607

// A signed 24-bit sample.
pub type Sample = i32 where min_sample <= it <= max_sample

pub const fraction_bits = 24

// The gain that leaves a sample as it is.
pub const unity = 1 << fraction_bits
pub const max_gain = 64 * unity

// A factor from 0 to 64 (about +36 dB), in steps of 1 / unity.
pub type Gain = i32 where 0 <= it <= max_gain

// The most that a sample times a gain can be, either way.
pub const max_product = -min_sample * max_gain

// Reads a decimal factor such as "0.5" or ".5", and rounds it to the nearest Gain. Returns none if
// it isn't one, or is too large.
pub fn parse_gain(text: Str) -> Gain? {
  (whole_digits, after_point) = text.cut('.')
  fraction_digits = after_point else ""
  if whole_digits.is_empty() and fraction_digits.is_empty() { return none }
  whole = if whole_digits.is_empty() { 0 } else { try whole_digits.parse_digits(10) }

  // This is long multiplication from the last digit, keeping just the carry, so it's exact for any
  // number of digits. It counts half steps, since the last bit decides the rounding.
  var half_steps = 0
  for _, digit in reverse fraction_digits.bytes {
    half_steps = (Int(try digit.to_digit(10)) * 2 * unity + half_steps) / 10
  }

  Gain.of(i128(whole) * unity + (half_steps + 1) / 2)
}
