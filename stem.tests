import ./fixed { max_sample, min_sample }
import ./helpers { from_hex }

test "a stem has the bytes that the format gives" {
  stem = Stem { sample_rate: 48_000, samples: [0x12_3456, -1, max_sample, min_sample] }
  bytes = from_hex("5354454d 80bb0000 0400000000000000 563412 ffffff ffff7f 000080")
  expect stem.encode() == bytes
  expect Stem.decode(bytes) == stem
}

test "a stem reads back as it was written" (stem: Stem) {
  expect Stem.decode(stem.encode()) == stem
}

test "a file that isn't a whole stem is refused" {
  (hex, flaw) = each(
    ("", Flaw.not_a_stem),
    ("5354454d 80bb0000 00000000000000", Flaw.not_a_stem),
    ("52494646 80bb0000 0000000000000000", Flaw.not_a_stem),
    ("5354454d 00000000 0000000000000000", Flaw.no_sample_rate),
    ("5354454d 80bb0000 0100000000000000 0000", Flaw.wrong_size),
    ("5354454d 80bb0000 0100000000000000 000000 00", Flaw.wrong_size),
    ("5354454d 80bb0000 0000000000000000 000000", Flaw.wrong_size),
    // Three times this length is 2, if it wraps.
    ("5354454d 80bb0000 5655555555555555 0000", Flaw.wrong_size),
  )

  expect Stem.decode(from_hex(hex)) fails found and found == flaw
}
