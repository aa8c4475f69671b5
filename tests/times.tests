// A time counts as its nearest sample, wherever it's given.
import system { Disk, FakeDisk, Fs }
import unix { FileControl, FileInfo }
import ../fixed { Sample }
import ../helpers { stem_file }
import ../mixdown { Mistake }
import ../stem { SampleRate }
import ./fixtures {
  CutSketch, bad_line, refusal, refusal_message, render_to, write_cuts, write_session,
}

with Fs, Disk, FileInfo, FileControl = FakeDisk.new()

test "a time that's halfway between two samples is the later one" {
  Fs.write_file("sting.stem", stem_file([1000, 2000], 44_100))
  Fs.write_file(
    "mix.sheet",
    """
      stem sting.stem gain 1
        play 0..end at 0:00.175
        ramp 0:00.175..7720 to 0
      """,
  )

  _ = render_to("out.stem", block_size: each(7, 7718, 7719, 65_536))
  expect Fs.files.get("out.stem") == stem_file(List.filled(7718, Sample(0)) + [1000, 1000], 44_100)
}

test "a position that's no sample or time is refused" {
  written = each(
    "play 0..end at 0:60",
    "play 0..end at 0:5",
    "play 0..end at 1.5",
    "ramp 0..end to 0",
    "ramp 0..416999966:00:00 to 0",
    "play 0..416999966:00:00",
  )

  write_session("stem voice.stem gain 1\n{written}")
  expect refusal() == bad_line(2, :bad_position)
}

test "each rule refuses a time as it would its sample" {
  (lines, line, mistake) = each(
    ("ramp 0..0:01 to 0\nramp 47999..48000 to 1", 3, Mistake.overlapping_ramp),
    ("ramp 0..48001 to 0\nramp 0:01..0:02 to 1", 3, Mistake.overlapping_ramp),
    ("ramp 48001..0:01 to 0", 2, Mistake.backward_ramp),
    ("play 0:00.00002..0:00.00003", 2, Mistake.empty_play),
    ("play 0..0:00.00014", 2, Mistake.play_past_end(6)),
    ("play 0..end\nplay 0..1 at 0:00.00011", 3, Mistake.overlapping_play),
    ("# stem sting.stem gain 1\nramp 0..0:01 to 0", 3, Mistake.ramp_under_commented_stem),
  )

  write_session("stem voice.stem gain 1\n{lines}")
  expect refusal() == bad_line(line, mistake)
}

test "an overlap comes ahead of a later mistake, unless its stem has had a ramp with a time" {
  (first, overlapping, timed) = ("ramp 0..4 to 0", "ramp 2..3 to 1", "ramp 0:01..0:02 to 1")
  write_session("stem voice.stem gain 1\n{first}\n{overlapping}\n{timed}\nfade")
  expect refusal_message()
    == "line 3 of the mix sheet: the ramp starts before the one above it has ended"

  (lines, line, mistake) = each(
    ("{first}\n{timed}\n{overlapping}\nfade", 5, Mistake.unknown_line),
    ("{first}\n{timed}\n{overlapping}", 4, Mistake.overlapping_ramp),
    // Two ramps in samples wait for the rate too, if a time comes before them.
    ("ramp 0..0:00 to 1\n{first}\n{overlapping}\nfade", 5, Mistake.unknown_line),
    ("ramp 0..0:00 to 1\n{first}\n{overlapping}", 4, Mistake.overlapping_ramp),
    // A time in a play or in another stem's ramp makes no difference.
    ("play 0..end at 0:01\n{first}\n{overlapping}\nfade", 4, Mistake.overlapping_ramp),
    ("{timed}\nstem music.stem gain 1\n{first}\n{overlapping}\nfade", 5, Mistake.overlapping_ramp),
    // A ramp in samples that runs backward never waits.
    ("{timed}\nramp 3..2 to 1\nfade", 3, Mistake.backward_ramp),
    ("ramp 0:02..0:01 to 1\nfade", 3, Mistake.unknown_line),
  )

  write_session("stem voice.stem gain 1\n{lines}")
  expect refusal() == bad_line(line, mistake)
}

test "a ramp in times may touch ramps in samples, and one past the end adds no length" {
  write_session("""
    stem voice.stem gain 1
      ramp 0..2 to 0
      ramp 0:00.00004..0:00.00008 to 1
      ramp 4..8 to 3
    """)

  _ = render_to("out.stem", block_size: each(1..=9))
  expect Fs.files.get("out.stem") == stem_file([10, 10, 0, 20, 50, 90])
}

// As exact times, these plays would go past the end and overlap, and the ramp would be backward.
test "times that round to the same sample are the same" {
  write_session("""
    stem voice.stem gain 1
      play 0..0:00.00013
      play 0..1 at 0:00.00012
      ramp 0:00.00013..0:00.00012 to 2
    """)

  _ = render_to("out.stem")
  expect Fs.files.get("out.stem") == stem_file([10, 20, 30, 40, 50, 60, 20])
}

// A time that's this many tenths of a sample after sample `at`.
fn time_near(at: Int, tenths: Int, sample_rate: Int) -> Text {
  nanos = max(10 * at + tenths, 0) * 100_000_000 / sample_rate
  seconds = nanos / 1_000_000_000
  "{seconds / 60}:{(seconds % 60).zero_pad(2)}.{(nanos % 1_000_000_000).zero_pad(9)}"
}

test "a time gives the same mix as its sample number" (
  first: CutSketch,
  others: List<CutSketch>,
  rate_choice: u8,
  seed: u8,
) {
  sketches = [first] + others.first_items(2)
  sample_rate = [SampleRate(1), 7, 44_100, 48_000, 192_000][rate_choice % 5]
  write_cuts(sketches, sample_rate)
  expected = render_to("in samples.stem", block_size: 16)

  // Times come on either side of their samples, and some positions stay as numbers.
  var count = Int(seed)
  write_cuts(sketches, sample_rate, at => {
    count += 1
    if count % 7 < 2 { "{at}" } else { time_near(at, count % 9 - 4, sample_rate) }
  })

  expect render_to("out.stem", block_size: 16) == expected
  expect Fs.files["out.stem"] == Fs.files["in samples.stem"]
}
