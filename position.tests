fn sample_of(word: Str, sample_rate: SampleRate) -> Size? {
  (try parse(word)).to_sample(sample_rate)
}

test sample_of {
  "7718", 44_100                    => 7718
  "0:00", 48_000                    => 0
  "0:04.2", 48_000                  => 201_600
  "12:41.5", 48_000                 => 36_552_000
  "59:59", 1                        => 3599
  "60:00", 48_000                   => 172_800_000
  "1:00:00", 48_000                 => 172_800_000
  "100:02:03.05", 100               => 36_012_305
  "0000000000000000000000001:00", 1 => 60
  "0:00.175", 44_100                => 7718
  "0:00.174999999", 44_100          => 7717
  "0:00.5", 1                       => 1
  "0:02.5", 1                       => 3
  "0:00.499999999", 1               => 0
  "0:00.000000001", 4_294_967_295   => 4
  "0:59.999999999", 4_294_967_295   => 257_698_037_696
}

test "the limit of 2^56 is on the sample that a time rounds to" {
  expect sample_of("1200959900632132:16.499999999", 1) == 1 << 56
  expect sample_of("1200959900632132:16.5", 1) is none
  expect sample_of("1200959900632132:17", 1) is none
  expect sample_of("416999965:29:50.165343749", 48_000) == 1 << 56
  expect sample_of("416999965:29:50.16534375", 48_000) is none
  expect sample_of("1200959900632132:16.999999999", 4_294_967_295) is none
}

test "what's neither a sample nor a time is refused" {
  word = each(
    "",
    "end",
    "1.5",
    "90.",
    ":30",
    "1:",
    "0:5",
    "0:005",
    "0:60",
    "1:60:00",
    "1:00:60",
    "1:0:00",
    "1::00",
    "1:00:00:00",
    "0:01.",
    "0:01.0000000000",
    "0:01.2.3",
    "0:01,5",
    "0.5:00",
    "1:00.5:00",
    "-0:01",
    "+0:01",
    "0:+1",
    "0:01.-5",
    "0:01.5e1",
    "0:01.é",
    "72057594037927937",
    "99999999999999999999",
    "9223372036854775807:00:00",
    "99999999999999999999:00",
  )

  expect parse(word) is none
}

test "a time is the nearest sample, however it's written" (
  seconds: u32,
  fraction: u32,
  sample_rate: SampleRate,
) {
  for decimals in 0..=9 {
    scale = Int(10).pow(decimals)
    part = Int(fraction) % scale
    ending = (seconds % 60).zero_pad(2)
      + if decimals == 0 { "" } else { ".{part.zero_pad(decimals)}" }
    exact = (Int(seconds) * scale + part).mul_div(sample_rate, scale, :half_up)
    expected = if exact is some(number) { Size.of(number) } else { none }
    expect sample_of("{seconds / 60}:{ending}", sample_rate) == expected
    expect sample_of("{seconds / 3600}:{(seconds / 60 % 60).zero_pad(2)}:{ending}", sample_rate)
      == expected
  }
}
