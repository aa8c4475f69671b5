// Runs the built package on a real disk, for what the fake one can't show: size, links and pipes.
import file_details
import grants
import io
import ../envelope { Envelope, Ramp }
import ../fixed { Gain, Sample, unity }
import ../mixdown { Output, Problem, Report, Stem }
import ../plain
import ../track { Track, max_tracks }

const sample_rate = 48_000

fn check(is_right: Bool, what: Str) {
  if not is_right { panic("not so: {what}") }
}

fn render_in(folder: Path, name: Str, block_size: mixdown.BlockSize = 65_536) -> Report {
  output = Output.new(grants.writable(folder), name, 1 << 30)
  mixdown.render(grants.readable(folder), output, block_size: block_size)
}

fn noise(seed: Int, length: Size) -> List<Sample> {
  List.filled_by(length, i => Sample((i + seed) * (i % 9973 + seed) % (1 << 24) - (1 << 23)))
}

// Each stem has its own length and two long ramps, and the mix is loud enough to clip.
fn matches_plain(folder: Path, stem_count: Size, length: Size) {
  var tracks = List<Track>(), sheet = ""
  for index in 0..stem_count {
    samples = noise(index + 1, length - index)
    io.save("{folder}/{index}.stem", Stem { sample_rate, samples }.encode(), durable: false)
    down = Ramp { start: index, end: length / 2, target: unity / 4 }
    up = Ramp { start: length / 2 + index, end: length + 7, target: 2 * unity }
    var envelope = Envelope.new(unity)
    check(envelope.add(down) and envelope.add(up), "the ramps are in order")
    tracks.push(Track { envelope, samples })
    sheet.add("stem {index}.stem gain 1\nramp {down.start}..{down.end} to 0.25\n")
    sheet.add("ramp {up.start}..{up.end} to 2\n")
  }

  io.save("{folder}/mix.sheet", sheet)
  expected = plain.mix(tracks)
  check(expected.levels.clipped > 0, "the mix clips")
  for block_size in [1009, 65_536] {
    report = render_in(folder, "out.stem", block_size)
    mixed = Stem.decode(io.read("{folder}/out.stem"))
    check(mixed.samples == expected.samples, "the file holds the plain mix")
    check(report.levels == expected.levels, "the report has the plain mix's levels")
  }
}

fn refusal(folder: Path, stem_name: Str, output_name: Str) -> Text {
  io.save("{folder}/mix.sheet", "stem {stem_name} gain 0.5")
  _ = render_in(folder, output_name) catch e { return "{e}" }
  "not refused"
}

fn refuses_links_and_pipes(folder: Path) {
  voice = Stem { sample_rate, samples: [100, 200] }.encode()
  io.save("{folder}/voice.stem", voice)
  file_details.make_symlink("voice.stem", "{folder}/soft.stem")
  file_details.make_hard_link("{folder}/voice.stem", "{folder}/hard.stem")
  file_details.make_pipe("{folder}/pipe.stem", 0o600)
  for (stem_name, output_name, message) in [
    ("soft.stem", "out.stem", "can't use soft.stem: it isn't a regular file"),
    ("pipe.stem", "out.stem", "can't use pipe.stem: it isn't a regular file"),
    ("voice.stem", "hard.stem", "the output hard.stem is the mix sheet or one of its stems"),
    ("voice.stem", "soft.stem", `"soft.stem": access is denied`),
    (
      "voice.stem",
      "pipe.stem",
      `"pipe.stem": it's a pipe, a socket or a device that can't be used here`,
    ),
  ] {
    found = refusal(folder, stem_name, output_name)
    check(found == message, "{found} should be {message}")
  }

  check(io.read("{folder}/voice.stem") == voice, "the stem is as it was")
}

fn main() {
  io.with_temp_folder(folder => matches_plain(folder, 4, 5 * 60 * sample_rate))
  io.with_temp_folder(folder => matches_plain(folder, max_tracks, 10_000))
  io.with_temp_folder(folder => refuses_links_and_pipes(folder))
}
