test parse_gain {
  "0"                      => 0
  "1"                      => 16_777_216
  "1."                     => 16_777_216
  ".5"                     => 8_388_608
  "02.250"                 => 37_748_736
  "0.1"                    => 1_677_722
  "0.70710678118654752440" => 11_863_283
  "0.99999999999"          => 16_777_216
  "64"                     => 1_073_741_824
}

test "a gain that's halfway between two steps rounds up" {
  expect parse_gain("0.0000000298023223876953125") == 1
  expect parse_gain("0.0000000298023223876953124999") == 0
}

test "what isn't a factor from 0 to 64 is refused" {
  text = each(
    "",
    ".",
    "-1",
    "+1",
    "-0.5",
    "1.-5",
    "1.2.3",
    "1,5",
    "1e3",
    "6dB",
    " 1",
    "64.0000001",
    "9223372036854775807",
    "99999999999999999999",
  )

  expect parse_gain(text) is none
}

test "a gain is within half a step of what was written" (whole: u8, millionths: u32) {
  written = Int(whole % 64) * 1_000_000 + millionths % 1_000_000
  gain = parse_gain("{written / 1_000_000}.{(written % 1_000_000).zero_pad(6)}")
  expect gain is some(steps) and (Int(steps) * 1_000_000 - written * unity).abs() <= 500_000
}
