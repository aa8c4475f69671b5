// Disturbs long renders on a real disk, where time passes and folders are held open as they move.
import grants
import io
import tasks
import ../mixdown { Output, Report, Stem }

fn check(is_right: Bool, what: Str) {
  if not is_right { panic("not so: {what}") }
}

fn write_session(folder: Path, sheet: Str) {
  io.make_folders("{folder}/stems")
  io.make_folders("{folder}/bounces")
  voice = Stem { sample_rate: 48_000, samples: [10, 20, 30, 40, 50, 60] }
  music = Stem { sample_rate: 48_000, samples: [1000, 1000, 1000, 1000, 1000, 1000] }
  io.save("{folder}/stems/voice.stem", voice.encode())
  io.save("{folder}/stems/music.stem", music.encode())
  io.save("{folder}/stems/mix.sheet", sheet)
}

fn render_in(folder: Path, name: Str) -> Report {
  output = Output.new(grants.writable("{folder}/bounces"), name, 10_000_000_000)
  mixdown.render(grants.readable("{folder}/stems"), output)
}

fn outcome_in(folder: Path, name: Str) -> Text {
  report = render_in(folder, name) catch e { return "{e}" }
  "{report.length} samples, with a peak of {report.levels.peak}"
}

fn stops_in_gap(folder: Path) {
  write_session(folder, "stem voice.stem gain 1\n  play 0..end at 8:00:00\n")
  io.save("{folder}/bounces/episode.stem", "old")
  start = Clock.monotonic()
  outcome = tasks.limit_waits(100ms, () => outcome_in(folder, "episode.stem"))
  taken = Clock.monotonic() - start
  check(taken < 1s, "the render stops within a second, and it took {taken}")
  check(outcome.ends_with("it was stopped"), "the render fails as stopped, and it gave: {outcome}")
  check(io.read_text("{folder}/bounces/episode.stem") == "old", "the old mix is kept")
  check(io.list_names("{folder}/bounces") == ["episode.stem"], "no hidden file is left")
}

fn main() { io.with_temp_folder(folder => stops_in_gap(folder)) }
