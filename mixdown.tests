// The mix and its report. The rest of what a render does is tested in tests/, a topic to a file.
import file_details
import system { Disk, FakeDisk, Fs }
import unix { FileControl, FileInfo }
import ./fixed { max_gain, max_sample, min_sample, unity }
import ./helpers { Sketch, envelope_of, steady, stem_file }
import ./tests/fixtures {
  episode_mix, over_cap, render_to, voice, write_episode, write_session, write_tracks,
}

with Fs, Disk, FileInfo, FileControl = FakeDisk.new()

test "an episode is mixed and reported, in blocks of any size" {
  write_episode()
  report = render_to("out.stem", block_size: each(1, 2, 3, 6, 7, 8, 1 << 56))
  expect Fs.files.get("out.stem") == episode_mix()
  expect Fs.files.size == 4
  levels = Levels { peak: 8_388_608, clipped: 2, first_clipped: 2 }
  expect report == Report { sample_rate: 48_000, length: 7, levels }
}

test "empty stems make an empty mix, from a sheet of any name" {
  Fs.write_file("empty.stem", stem_file([], 8000))
  Fs.write_file("other.txt", "stem empty.stem gain 1")
  output = Output.new(grants.fake_folder(), "out.stem", 16)
  report = render(grants.fake_folder().readable, output, "other.txt")
  expect report == Report { sample_rate: 8000, length: 0, levels: Levels {} }
  expect Fs.files.get("out.stem") == stem_file([], 8000)
}

test "one file under two names is mixed twice" {
  write_session("stem voice.stem gain 1\nstem again.stem gain 0.5")
  file_details.make_hard_link("voice.stem", "again.stem")
  _ = render_to("out.stem")
  expect Fs.files.get("out.stem") == stem_file([15, 30, 45, 60, 75, 90])
}

test "a stem's name counts from the top of the folder, even if the sheet is in a subfolder" {
  Fs.write_file("voice.stem", stem_file(voice))
  Fs.write_file("sub/voice.stem", stem_file([7]))
  Fs.write_file("sub/mix.sheet", "stem voice.stem gain 1")
  output = Output.new(grants.fake_folder(), "out.stem", 1_000_000)
  _ = render(grants.fake_folder().readable, output, "sub/mix.sheet")
  expect Fs.files.get("out.stem") == stem_file(voice)
}

test "the file holds what the plain loop gives" (first: Sketch, others: List<Sketch>, size: u8) {
  tracks = [first.track()] + others.map(sketch => sketch.track())
  write_tracks(tracks)
  report = render_to("out.stem", block_size: Int(size % 20) + 1)
  expected = plain.mix(tracks)
  expect Fs.files.get("out.stem") == stem_file(expected.samples)
  expect report.levels == expected.levels and report.length == expected.samples.size
}

test "ramps cross the edges of blocks of every size" {
  ramps = envelope_of(unity, [(3, 20, 5), (20, 20, 3 * unity), (20, 27, 0), (31, 99, max_gain)])
  tracks = [
    Track { envelope: ramps, samples: List.filled_by(40, i => Sample(min_sample + i * 400_009)) },
    steady(unity / 3, List.filled(25, Sample(max_sample))),
  ]

  write_tracks(tracks)
  report = render_to("out.stem", block_size: each(1..=41))
  expected = plain.mix(tracks)
  expect Fs.files.get("out.stem") == stem_file(expected.samples)
  expect report.levels == expected.levels
}

test "the most tracks at the most gain saturate, and don't wrap" {
  write_tracks(List.filled(track.max_tracks, steady(max_gain, [0, max_sample, min_sample])))
  report = render_to("out.stem", block_size: 2)
  expect Fs.files.get("out.stem") == stem_file([0, max_sample, min_sample])
  expect report.levels == Levels { peak: 8_388_608, clipped: 2, first_clipped: 1 }
}

test "a refusal's message gives its details" {
  expect "{over_cap(37, 36)}" == "the mix needs 37 bytes, and its cap is 36"
  expect "{Problem.changed("a.stem")}" == "the file a.stem changed during the render"
}

// Lets the tests in tests/ try the grant that Output.new has narrowed.
pub fn grant_of(take output: Output) -> Writable { output.folder }

test "an output's grant reaches no other file" {
  write_episode()
  output = Output.new(grants.fake_folder(), "out.stem", 1000)
  name = each("host.stem", "new.stem", "takes/out.stem")
  expect output.folder.save(name, "x") fails io.Error { reason: :denied, .. }
  expect output.folder.remove(name) fails io.Error { reason: :denied, .. }
  expect output.folder.readable.read(name) fails io.Error { reason: :denied, .. }
  expect Disk.changes_tried == 0
}
