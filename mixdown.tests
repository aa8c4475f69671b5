import system { Disk, FakeDisk, Fs }
import unix { FileControl, FileInfo }
import ./fixed { max_gain, max_sample, min_sample, unity }
import ./helpers { Sketch, envelope_of, steady, stem_file }
import ./tests/fixtures {
  CutSketch, bad_line, episode_mix, over_cap, refusal, refusal_message, render_to, write_cuts,
  write_episode, write_session, write_tracks,
}

with Fs, Disk, FileInfo, FileControl = FakeDisk.new()

test "an episode is mixed and reported, in blocks of any size" {
  write_episode()
  report = render_to("out.stem", block_size: each(1, 2, 3, 6, 7, 8, 1 << 56))
  expect Fs.files.get("out.stem") == episode_mix()
  expect Fs.files.size == 4
  levels = Levels { peak: 8_388_608, clipped: 2, first_clipped: 2 }
  expect report == Report { sample_rate: 48_000, length: 7, levels }
}

test "empty stems make an empty mix, from a sheet of any name" {
  Fs.write_file("empty.stem", stem_file([], 8000))
  Fs.write_file("other.txt", "stem empty.stem gain 1")
  output = Output.new(grants.fake_folder(), "out.stem", 16)
  report = render(grants.fake_folder().readable, output, "other.txt")
  expect report == Report { sample_rate: 8000, length: 0, levels: Levels {} }
  expect Fs.files.get("out.stem") == stem_file([], 8000)
}

// Lets the tests in tests/ try the grant that Output.new has narrowed.
pub fn grant_of(take output: Output) -> Writable { output.folder }

test "an output's grant reaches no other file" {
  write_episode()
  output = Output.new(grants.fake_folder(), "out.stem", 1000)
  name = each("host.stem", "new.stem", "takes/out.stem")
  expect output.folder.save(name, "x") fails io.Error { reason: :denied, .. }
  expect output.folder.remove(name) fails io.Error { reason: :denied, .. }
  expect output.folder.readable.read(name) fails io.Error { reason: :denied, .. }
  expect Disk.changes_tried == 0
}

test "the file holds what the plain loop gives" (first: Sketch, others: List<Sketch>, size: u8) {
  tracks = [first.track()] + others.map(sketch => sketch.track())
  write_tracks(tracks)
  report = render_to("out.stem", block_size: Int(size % 20) + 1)
  expected = plain.mix(tracks)
  expect Fs.files.get("out.stem") == stem_file(expected.samples)
  expect report.levels == expected.levels and report.length == expected.samples.size
}

test "ramps cross the edges of blocks of every size" {
  ramps = envelope_of(unity, [(3, 20, 5), (20, 20, 3 * unity), (20, 27, 0), (31, 99, max_gain)])
  tracks = [
    Track { envelope: ramps, samples: List.filled_by(40, i => Sample(min_sample + i * 400_009)) },
    steady(unity / 3, List.filled(25, Sample(max_sample))),
  ]

  write_tracks(tracks)
  report = render_to("out.stem", block_size: each(1..=41))
  expected = plain.mix(tracks)
  expect Fs.files.get("out.stem") == stem_file(expected.samples)
  expect report.levels == expected.levels
}

test "the most tracks at the most gain saturate, and don't wrap" {
  write_tracks(List.filled(track.max_tracks, steady(max_gain, [0, max_sample, min_sample])))
  report = render_to("out.stem", block_size: 2)
  expect Fs.files.get("out.stem") == stem_file([0, max_sample, min_sample])
  expect report.levels == Levels { peak: 8_388_608, clipped: 2, first_clipped: 1 }
}

test "a refusal's message gives its details" {
  expect "{over_cap(37, 36)}" == "the mix needs 37 bytes, and its cap is 36"
  expect "{Problem.changed("a.stem")}" == "the file a.stem changed during the render"
}

test "a stem may be played again, and is silent between its plays" {
  write_session("""
    stem voice.stem gain 1
    stem sting.stem gain 0.5
      play 0..end at 1
      play 1..2
      play 0..end at 8
    """)

  _ = render_to("out.stem", block_size: each(1..=11))
  expect Fs.files.get("out.stem") == stem_file([10, 520, 1030, 1040, 50, 60, 0, 0, 500, 1000])
}

test "a ramp counts in the mix's time, and runs on through a gap" {
  write_session("""
    stem voice.stem gain 1
      play 4..6 at 1
      ramp 0..8 to 0
      play 0..2 at 5
    """)

  _ = render_to("out.stem", block_size: each(1..=8))
  expect Fs.files.get("out.stem") == stem_file([0, 44, 45, 0, 0, 4, 5])
}

test "a play's mistake is reported with its line, and the old mix is kept" {
  past_end = "the play goes past the end of its stem, which has 6 samples"
  (lines, line, message) = each(
    ("play 2..2", 2, "the play has to end after it starts"),
    ("play 3..2", 2, "the play has to end after it starts"),
    ("play 6..end", 2, "the play has to end after it starts"),
    ("stem empty.stem gain 1\nplay 0..end", 3, "the play has to end after it starts"),
    ("play 4..7", 2, past_end),
    ("play 7..end", 2, past_end),
    ("play 0..72057594037927936", 2, past_end),
    ("play 0..end\nplay 0..1 at 5", 3, "the play starts before the one above it has ended"),
    ("play 0..1 at 9\nplay 0..1 at 0", 3, "the play starts before the one above it has ended"),
    (
      "# stem sting.stem gain 1\nplay 0..2 at 3",
      3,
      "the play is under a stem that's commented out",
    ),
  )

  write_session("stem voice.stem gain 1\n{lines}")
  expect refusal_message() == "line {line} of the mix sheet: {message}"
}

test "a play needs a stem" {
  write_session("play 0..2\nstem voice.stem gain 1")
  expect refusal_message() == "line 1 of the mix sheet: the play has no stem above it"
}

test "a play that ends beyond what any file can hold is refused at once, whatever the cap" {
  (lines, line) = each(
    ("play 0..end at 72057594037927936", 2),
    ("play 0..end at {stem.max_length - 1}", 2),
    ("play 0..end at {stem.max_length - 2}\nplay 0..1", 3),
  )

  write_session("stem sting.stem gain 1\n{lines}")
  expect refusal("out.stem", each(0, 1 << 56)) == bad_line(line, :bad_position)
}

test "a time that's halfway between two samples is the later one" {
  Fs.write_file("sting.stem", stem_file([1000, 2000], 44_100))
  Fs.write_file(
    "mix.sheet",
    """
      stem sting.stem gain 1
        play 0..end at 0:00.175
        ramp 0:00.175..7720 to 0
      """,
  )

  _ = render_to("out.stem", block_size: each(7, 7718, 7719, 65_536))
  expect Fs.files.get("out.stem") == stem_file(List.filled(7718, Sample(0)) + [1000, 1000], 44_100)
}

test "the report counts in the mix's time" {
  write_session("stem loud.stem gain 2\n  play 0..end at 0:01")
  report = render_to("out.stem", block_size: each(997, 48_000, 48_001, 65_536))
  expect Fs.files.get("out.stem") == stem_file(List.filled(48_000, Sample(0)) + [200, max_sample])
  levels = Levels { peak: 8_388_607, clipped: 1, first_clipped: 48_001 }
  expect report == Report { sample_rate: 48_000, length: 48_002, levels }
}

test "a position that's no sample or time is refused" {
  written = each(
    "play 0..end at 0:60",
    "play 0..end at 0:5",
    "play 0..end at 1.5",
    "ramp 0..end to 0",
    "ramp 0..416999966:00:00 to 0",
    "play 0..416999966:00:00",
  )

  write_session("stem voice.stem gain 1\n{written}")
  expect refusal() == bad_line(2, :bad_position)
}

test "each rule refuses a time as it would its sample" {
  (lines, line, mistake) = each(
    ("ramp 0..0:01 to 0\nramp 47999..48000 to 1", 3, Mistake.overlapping_ramp),
    ("ramp 0..48001 to 0\nramp 0:01..0:02 to 1", 3, Mistake.overlapping_ramp),
    ("ramp 48001..0:01 to 0", 2, Mistake.backward_ramp),
    ("play 0:00.00002..0:00.00003", 2, Mistake.empty_play),
    ("play 0..0:00.00014", 2, Mistake.play_past_end(6)),
    ("play 0..end\nplay 0..1 at 0:00.00011", 3, Mistake.overlapping_play),
    ("# stem sting.stem gain 1\nramp 0..0:01 to 0", 3, Mistake.ramp_under_commented_stem),
  )

  write_session("stem voice.stem gain 1\n{lines}")
  expect refusal() == bad_line(line, mistake)
}

// As exact times, these plays would go past the end and overlap, and the ramp would be backward.
test "times that round to the same sample are the same" {
  write_session("""
    stem voice.stem gain 1
      play 0..0:00.00013
      play 0..1 at 0:00.00012
      ramp 0:00.00013..0:00.00012 to 2
    """)

  _ = render_to("out.stem")
  expect Fs.files.get("out.stem") == stem_file([10, 20, 30, 40, 50, 60, 20])
}

test "plays give the same bytes and report as stems that are cut by hand" (
  first: CutSketch,
  others: List<CutSketch>,
  size: u8,
) {
  sketches = [first] + others.first_items(3)
  write_tracks(sketches.map(sketch => sketch.by_hand()))
  expected = render_to("by hand.stem", block_size: 65_536)
  needed_bytes = Fs.files["by hand.stem"].size
  write_cuts(sketches, 48_000)

  expect refusal("out.stem", needed_bytes - 1) == over_cap(needed_bytes, needed_bytes - 1)
  for block_size in [Int(size % 20) + 1, 65_536] {
    expect render_to("out.stem", needed_bytes, block_size) == expected
    expect Fs.files["out.stem"] == Fs.files["by hand.stem"]
  }
}

// A time that's this many tenths of a sample after sample `at`.
fn time_near(at: Int, tenths: Int, sample_rate: Int) -> Text {
  nanos = max(10 * at + tenths, 0) * 100_000_000 / sample_rate
  seconds = nanos / 1_000_000_000
  "{seconds / 60}:{(seconds % 60).zero_pad(2)}.{(nanos % 1_000_000_000).zero_pad(9)}"
}

test "a time gives the same mix as its sample number" (
  first: CutSketch,
  others: List<CutSketch>,
  rate_choice: u8,
  seed: u8,
) {
  sketches = [first] + others.first_items(2)
  sample_rate = [SampleRate(1), 7, 44_100, 48_000, 192_000][rate_choice % 5]
  write_cuts(sketches, sample_rate)
  expected = render_to("in samples.stem", block_size: 16)

  // Times come on either side of their samples, and some positions stay as numbers.
  var count = Int(seed)
  write_cuts(sketches, sample_rate, at => {
    count += 1
    if count % 7 < 2 { "{at}" } else { time_near(at, count % 9 - 4, sample_rate) }
  })

  expect render_to("out.stem", block_size: 16) == expected
  expect Fs.files["out.stem"] == Fs.files["in samples.stem"]
}
