// A place in a stem or in the mix, as the sheet gives it.
import ./stem { SampleRate }

const max_decimals = 9
const nanos_per_second = 1_000_000_000

pub type Nanos = Int where 0 <= it < nanos_per_second

pub type Position = sample(Size) | time(seconds: Size, nanos: Nanos)

// Reads a sample's number, or a time such as "1:30" or "1:02:03.5". Returns none if it's neither,
// or is past sample 2^56 at any rate.
pub fn parse(word: Str) -> Position? {
  if word.parse_digits(10) is some(number) { return :sample(try Size.of(number)) }
  (clock, decimals) = word.cut('.')
  nanos = if decimals is some(digits) { try parse_nanos(digits) } else { 0 }
  :time(try parse_seconds(clock), nanos)
}

fn parse_seconds(clock: Str) -> Size? {
  match clock.split(':').list() {
    [minutes, seconds] =>
      Size.of(i128(try minutes.parse_digits(10)) * 60 + try parse_field(seconds))
    [hours, minutes, seconds] => {
      within_hour = (try parse_field(minutes)) * 60 + try parse_field(seconds)
      Size.of(i128(try hours.parse_digits(10)) * 3600 + within_hour)
    }
    else => none
  }
}

// Reads the minutes or seconds that come after a colon.
fn parse_field(digits: Str) -> Int? {
  value = try digits.parse_digits(10)
  if digits.size == 2 and value < 60 { value } else { none }
}

fn parse_nanos(digits: Str) -> Nanos? {
  if not (1 <= digits.size <= max_decimals) { return none }
  Nanos.of(try digits.pad_end(max_decimals, '0').parse_digits(10))
}

// The nearest sample, with a half going up, or none if that's past 2^56.
pub fn Position.to_sample(self, sample_rate: SampleRate) -> Size? {
  claim if result is some(number) {
    number == @nearest(sample_rate)
  } else {
    @nearest(sample_rate) > 1 << 56
  }

  // A cue is never out by more than half a sample, and is only that far out if it's late.
  claim if self is :time(seconds, nanos) and result is some(number) {
    -500_000_000
      < number * 1_000_000_000 - (seconds * 1_000_000_000 + nanos) * sample_rate
      <= 500_000_000
  }

  match self {
    :sample(number) => number
    :time(seconds, nanos) => {
      within_second = (nanos * Int(sample_rate) + nanos_per_second / 2) / nanos_per_second
      Size.of(i128(seconds) * sample_rate + within_second)
    }
  }
}

// The sample that a position means, as the claims define it. It has no limit.
pub spec fn Position.nearest(self, sample_rate: Int) -> Int {
  match self {
    :sample(number) => number
    :time(seconds, nanos) =>
      (2 * (seconds * 1_000_000_000 + nanos) * sample_rate + 1_000_000_000).floor_div(2_000_000_000)
  }
}
