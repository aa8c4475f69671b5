// Runs the built package on a real disk, for what the fake one can't show: size, links and pipes.
import file_details
import grants
import io
import ./helpers { check }
import ../envelope { Envelope, Ramp }
import ../fixed { Gain, Sample, unity }
import ../mixdown { Output, Problem, Report, Stem }
import ../plain
import ../playlist { Play, Playlist }
import ../track { Track, max_tracks }

const sample_rate = 48_000

fn render_in(folder: Path, name: Str, block_size: mixdown.BlockSize = 65_536) -> Report {
  output = Output.new(grants.writable(folder), name, 1 << 30)
  mixdown.render(grants.readable(folder), output, block_size: block_size)
}

fn noise(seed: Int, length: Size) -> List<Sample> {
  List.filled_by(length, i => Sample((i + seed) * (i % 9973 + seed) % (1 << 24) - (1 << 23)))
}

// Each stem has its own length and two long ramps, and the mix is loud enough to clip.
fn matches_plain(folder: Path, stem_count: Size, length: Size) {
  var tracks = List<Track>(), sheet = ""
  for index in 0..stem_count {
    samples = noise(index + 1, length - index)
    io.save("{folder}/{index}.stem", Stem { sample_rate, samples }.encode(), durable: false)
    down = Ramp { start: index, end: length / 2, target: unity / 4 }
    up = Ramp { start: length / 2 + index, end: length + 7, target: 2 * unity }
    var envelope = Envelope.new(unity)
    check(envelope.add(down) and envelope.add(up), "the ramps are in order")
    tracks.push(Track { envelope, samples })
    sheet.add("stem {index}.stem gain 1\nramp {down.start}..{down.end} to 0.25\n")
    sheet.add("ramp {up.start}..{up.end} to 2\n")
  }

  io.save("{folder}/mix.sheet", sheet)
  expected = plain.mix(tracks)
  check(expected.levels.clipped > 0, "the mix clips")
  for block_size in [1009, 65_536] {
    report = render_in(folder, "out.stem", block_size)
    mixed = Stem.decode(io.read("{folder}/out.stem"))
    check(mixed.samples == expected.samples, "the file holds the plain mix")
    check(report.levels == expected.levels, "the report has the plain mix's levels")
  }
}

// Takes 2,000 parts of a five-minute stem, out of order, with a gap after every tenth.
fn matches_cut_by_hand(folder: Path) {
  stored = noise(1, 5 * 60 * sample_rate)
  io.save("{folder}/voice.stem", Stem { sample_rate, samples: stored }.encode(), durable: false)
  var playlist = Playlist.new(), sheet = "stem voice.stem gain 1\n"
  for index in 0..2000 {
    second = index * 7 % 290
    from = second * sample_rate + sample_rate / 4
    to = from + 1 + index * index % 14_000
    start = playlist.length() + if index % 10 == 0 { 70_000 } else { 0 }
    check(playlist.add(Play { from, to, start }), "the plays are in order")
    sheet.add("play {second / 60}:{(second % 60).zero_pad(2)}.25..{to} at {start}\n")
  }

  io.save("{folder}/mix.sheet", sheet)
  expected = Stem { sample_rate, samples: plain.cut(stored, playlist) }.encode()
  for block_size in [1009, 65_536] {
    _ = render_in(folder, "out.stem", block_size)
    check(io.read("{folder}/out.stem") == expected, "the file holds the stem as it's cut by hand")
  }
}

fn refusal(folder: Path, stem_name: Str, output_name: Str) -> Text {
  io.save("{folder}/mix.sheet", "stem {stem_name} gain 0.5")
  _ = render_in(folder, output_name) catch e { return "{e}" }
  "not refused"
}

fn refuses_links_and_pipes(folder: Path) {
  voice = Stem { sample_rate, samples: [100, 200] }.encode()
  io.save("{folder}/voice.stem", voice)
  file_details.make_symlink("voice.stem", "{folder}/soft.stem")
  file_details.make_hard_link("{folder}/voice.stem", "{folder}/hard.stem")
  file_details.make_pipe("{folder}/pipe.stem", 0o600)
  for (stem_name, output_name, message) in [
    ("soft.stem", "out.stem", "can't use soft.stem: it isn't a regular file"),
    ("pipe.stem", "out.stem", "can't use pipe.stem: it isn't a regular file"),
    ("voice.stem", "hard.stem", "the output hard.stem is the mix sheet or one of its stems"),
    ("voice.stem", "soft.stem", `"soft.stem": access is denied`),
    (
      "voice.stem",
      "pipe.stem",
      `"pipe.stem": it's a pipe, a socket or a device that can't be used here`,
    ),
  ] {
    found = refusal(folder, stem_name, output_name)
    check(found == message, "{found} should be {message}")
  }

  check(io.read("{folder}/voice.stem") == voice, "the stem is as it was")
}

fn main() {
  io.with_temp_folder(folder => matches_plain(folder, 4, 5 * 60 * sample_rate))
  io.with_temp_folder(folder => matches_plain(folder, max_tracks, 10_000))
  io.with_temp_folder(folder => matches_cut_by_hand(folder))
  io.with_temp_folder(folder => refuses_links_and_pipes(folder))
}
