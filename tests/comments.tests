// What a commented-out stem or a line break does to a mix. sheet.tests tries the parser by itself.
import system { Disk, FakeDisk, Fs }
import unix { FileControl, FileInfo }
import ../fixed { Sample }
import ../helpers { stem_file }
import ./fixtures { bad_line, music, refusal, refusal_message, render_to, voice, write_session }

with Fs, Disk, FileInfo, FileControl = FakeDisk.new()

test "a ramp under a commented-out stem is refused, and the old mix is kept" {
  (text, line) = each(
    ("stem voice.stem gain 1\n# stem music.stem gain 1\n  ramp 0..2 to 0", 3),
    (
      "stem voice.stem gain 1\n  ##stem music.stem gain 1 (too busy)\n\n# fade out\n  ramp 0..2 to 0",
      5,
    ),
    // These two aren't reported as an overlap, or as a ramp with no stem.
    ("stem voice.stem gain 1\n  ramp 0..4 to 0\n# stem music.stem gain 1\n  ramp 0..2 to 0", 4),
    ("# stem music.stem gain 1\n  ramp 0..2 to 0\nstem voice.stem gain 1", 2),
  )

  write_session(text)
  expect refusal_message()
    == "line {line} of the mix sheet: the ramp is under a stem that's commented out"
}

test "a ramp that's wrong in itself is reported as that, even under a commented-out stem" {
  write_session("stem voice.stem gain 1\n# stem music.stem gain 1\n  ramp 2..0 to 0")
  expect refusal_message() == "line 3 of the mix sheet: the ramp ends before it starts"
}

test "a stem that's commented out with its ramps is left out" {
  write_session("""
    stem voice.stem gain 1
      ramp 0..4 to 0
    # stem music.stem gain 1
    #   ramp 0..2 to 0
    """)

  _ = render_to("out.stem")
  expect Fs.files.get("out.stem") == stem_file([10, 15, 15, 10, 0, 0])
}

test "the stem after a commented-out one has its own ramps" {
  write_session("""
    stem voice.stem gain 1
    # stem sting.stem gain 1
    stem music.stem gain 1
      ramp 0..2 to 0
    """)

  _ = render_to("out.stem")
  expect Fs.files.get("out.stem") == stem_file([1010, 520, 30, 40, 50, 60])
}

test "a comment that only speaks of a stem doesn't part a ramp from its own" {
  write_session("""
    stem voice.stem gain 1
    # stem levels are by ear
    # the stem needs less gain here
      ramp 0..2 to 0
    """)

  _ = render_to("out.stem")
  expect Fs.files.get("out.stem") == stem_file([10, 10, 0, 0, 0, 0])
}

test "commenting out a stem's line gives no other stem its plays" {
  lines = ["stem voice.stem gain 1", "play 0..1", "# stem sting.stem gain 1"]
  between = each("", "# a note", "#   play 0..1", "#   ramp 0..1 to 0")
  write_session("{lines.join("\n")}\n{between}\nplay 1..2")
  expect refusal() == bad_line(5, :play_under_commented_stem)

  write_session("{lines.join("\n")}\n{between}\nstem loud.stem gain 1\nplay 0..1 at 1")
  _ = render_to("out.stem")
  expect Fs.files.get("out.stem") == stem_file([10, 100])
}

test "commenting out a play moves those that follow on, and with none left the stem plays whole" {
  (lines, samples) = each<(Text, List<Sample>)>(
    ("play 0..2\nplay 2..4 at 8\nplay 4..6", [10, 20, 0, 0, 0, 0, 0, 0, 30, 40, 50, 60]),
    ("play 0..2\n#play 2..4 at 8\nplay 4..6", [10, 20, 50, 60]),
    ("#play 0..2\n#play 2..4 at 8\n#play 4..6", voice),
  )

  write_session("stem voice.stem gain 1\n{lines}")
  _ = render_to("out.stem")
  expect Fs.files.get("out.stem") == stem_file(samples)
}

test "a line with another kind of line break in it is refused, and the old mix is kept" {
  mark = each("\r", "\u{b}", "\u{c}", "\u{85}", "\u{2028}", "\u{2029}")
  (text, line) = each(
    ("stem voice.stem gain 1\n# duck{mark}ramp 0..0 to 0\n", 2),
    ("stem voice.stem gain 1\n# music{mark}stem music.stem gain 1\n  ramp 0..0 to 0\n", 2),
    ("stem voice.stem gain 1{mark}stem music.stem gain 1{mark}", 1),
  )

  write_session(text)
  message = "the line has a line break in it that isn't LF or CR LF"
  expect refusal_message() == "line {line} of the mix sheet: {message}"
}

test "a CR or a form feed at either end of a line is only white space" {
  write_session("\u{c}stem voice.stem gain 1\r\n# music\r\r\nstem music.stem gain 1\r")
  _ = render_to("out.stem")
  expect Fs.files.get("out.stem") == stem_file([1010, 1020, 1030, 1040, 1050, 1060])
}
