// Plays cut a stem and place its parts in the mix.
import system { Disk, FakeDisk, Fs }
import unix { FileControl, FileInfo }
import ../fixed { Sample, max_sample }
import ../helpers { stem_file }
import ../mixdown { Levels, Report }
import ../stem
import ./fixtures {
  CutSketch, bad_line, over_cap, refusal, refusal_message, render_to, write_cuts, write_session,
  write_tracks,
}

with Fs, Disk, FileInfo, FileControl = FakeDisk.new()

test "a stem may be played again, and is silent between its plays" {
  write_session("""
    stem voice.stem gain 1
    stem sting.stem gain 0.5
      play 0..end at 1
      play 1..2
      play 0..end at 8
    """)

  _ = render_to("out.stem", block_size: each(1..=11))
  expect Fs.files.get("out.stem") == stem_file([10, 520, 1030, 1040, 50, 60, 0, 0, 500, 1000])
}

test "a ramp counts in the mix's time, and runs on through a gap" {
  write_session("""
    stem voice.stem gain 1
      play 4..6 at 1
      ramp 0..8 to 0
      play 0..2 at 5
    """)

  _ = render_to("out.stem", block_size: each(1..=8))
  expect Fs.files.get("out.stem") == stem_file([0, 44, 45, 0, 0, 4, 5])
}

test "the report counts in the mix's time" {
  write_session("stem loud.stem gain 2\n  play 0..end at 0:01")
  report = render_to("out.stem", block_size: each(997, 48_000, 48_001, 65_536))
  expect Fs.files.get("out.stem") == stem_file(List.filled(48_000, Sample(0)) + [200, max_sample])
  levels = Levels { peak: 8_388_607, clipped: 1, first_clipped: 48_001 }
  expect report == Report { sample_rate: 48_000, length: 48_002, levels }
}

test "a play's mistake is reported with its line, and the old mix is kept" {
  past_end = "the play goes past the end of its stem, which has 6 samples"
  (lines, line, message) = each(
    ("play 2..2", 2, "the play has to end after it starts"),
    ("play 3..2", 2, "the play has to end after it starts"),
    ("play 6..end", 2, "the play has to end after it starts"),
    ("stem empty.stem gain 1\nplay 0..end", 3, "the play has to end after it starts"),
    ("play 4..7", 2, past_end),
    ("play 7..end", 2, past_end),
    ("play 0..72057594037927936", 2, past_end),
    ("play 0..end\nplay 0..1 at 5", 3, "the play starts before the one above it has ended"),
    ("play 0..1 at 9\nplay 0..1 at 0", 3, "the play starts before the one above it has ended"),
    (
      "# stem sting.stem gain 1\nplay 0..2 at 3",
      3,
      "the play is under a stem that's commented out",
    ),
  )

  write_session("stem voice.stem gain 1\n{lines}")
  expect refusal_message() == "line {line} of the mix sheet: {message}"
}

test "a play needs a stem" {
  write_session("play 0..2\nstem voice.stem gain 1")
  expect refusal_message() == "line 1 of the mix sheet: the play has no stem above it"
}

test "a play that ends beyond what any file can hold is refused at once, whatever the cap" {
  (lines, line) = each(
    ("play 0..end at 72057594037927936", 2),
    ("play 0..end at {stem.max_length - 1}", 2),
    ("play 0..end at {stem.max_length - 2}\nplay 0..1", 3),
  )

  write_session("stem sting.stem gain 1\n{lines}")
  expect refusal("out.stem", each(0, 1 << 56)) == bad_line(line, :bad_position)
}

test "plays give the same bytes and report as stems that are cut by hand" (
  first: CutSketch,
  others: List<CutSketch>,
  size: u8,
) {
  sketches = [first] + others.first_items(3)
  write_tracks(sketches.map(sketch => sketch.by_hand()))
  expected = render_to("by hand.stem", block_size: 65_536)
  needed_bytes = Fs.files["by hand.stem"].size
  write_cuts(sketches, 48_000)

  expect refusal("out.stem", needed_bytes - 1) == over_cap(needed_bytes, needed_bytes - 1)
  for block_size in [Int(size % 20) + 1, 65_536] {
    expect render_to("out.stem", needed_bytes, block_size) == expected
    expect Fs.files["out.stem"] == Fs.files["by hand.stem"]
  }
}
