import grants
import system { Disk, FakeDisk, Fs }
import unix { FileControl, FileInfo }
import ./helpers { stem_file }
import ./stem { SampleRate }

with Fs, Disk, FileInfo, FileControl = FakeDisk.new()

fn open_with(sheet_text: Str) -> Session {
  Fs.write_file("mix.sheet", sheet_text)
  Fs.write_file("short.stem", stem_file([1, 2]))
  Fs.write_file("takes/long.stem", stem_file([3, 4, 5, 6, 7]))
  Session.open(grants.fake_folder().readable, "mix.sheet")
}

fn message_of_open(sheet_text: Str) -> Text {
  _ = open_with(sheet_text) catch e { return "{e}" }
  "not refused"
}

test "a mix has the stems' rate, and the length of the longest one on the sheet" {
  both = open_with("stem short.stem gain 1\nstem takes/long.stem gain 0")
  expect both.header() == Header { sample_rate: 48_000, length: 5 }
  expect open_with("stem short.stem gain 1").header().length == 2
}

test "a refusal says what to mend" {
  Fs.write_file("slow.stem", stem_file([1], 44_100))
  Fs.write_file("cut.stem", stem_file([1, 2])[..20])
  (sheet_text, message) = each(
    ("# to do", "the mix sheet names no stems"),
    ("\nramp 1..2 to 0", "line 2 of the mix sheet: the ramp has no stem above it"),
    // A sheet in samples is refused at its first mistake, and before any stem is opened.
    (
      "stem gone.stem gain 1\nramp 0..2 to 0\nramp 1..3 to 1\nfade",
      "line 3 of the mix sheet: the ramp starts before the one above it has ended",
    ),
    ("stem gone.stem gain 1", `"gone.stem": no such file or folder`),
    ("stem takes gain 1", "can't use takes: it isn't a regular file"),
    ("stem mix.sheet gain 1", "can't use mix.sheet: it doesn't begin with a stem's header"),
    (
      "stem cut.stem gain 1",
      "can't use cut.stem: its size doesn't match the number of samples in its header",
    ),
    (
      "stem short.stem gain 1\nstem slow.stem gain 1",
      "can't use slow.stem: it's at 44100 Hz, and the first stem is at 48000 Hz",
    ),
    // This ramp is only backward at the odd stem's rate.
    (
      "stem short.stem gain 1\nstem slow.stem gain 1\nramp 45000..0:01 to 0",
      "can't use slow.stem: it's at 44100 Hz, and the first stem is at 48000 Hz",
    ),
  )

  expect message_of_open(sheet_text) == message
}

test "a stem at another rate is refused, whether it's faster or slower, and wherever it's listed" {
  expected = each(SampleRate(44_100), 48_000)
  sample_rate = each(SampleRate(1), expected - 1, expected + 1, 96_000)
  odd = each(1..4)
  var text = ""
  for index in 0..4 {
    Fs.write_file("{index}.stem", stem_file([1], if index == odd { sample_rate } else { expected }))
    text.add("stem {index}.stem gain 1\n")
  }

  expect open_with(text) fails Problem.different_rate(found)
    and found == DifferentRate { name: "{odd}.stem", sample_rate, expected }
}

test "a sheet can't name a file outside the folder" {
  Fs.write_file("/secret.stem", stem_file([1]))
  name = each("../secret.stem", "/secret.stem", "takes/../../secret.stem")
  expect open_with("stem {name} gain 1") fails io.Error { reason: :invalid, .. }
}
