// Cancels long renders, and moves files during them, on a real disk. It takes 1 GB for a moment.
import file_details
import grants
import io
import tasks
import ./helpers { check, skip_if_disk_is_full }
import ../mixdown { Output, Report, Stem }

fn write_session(folder: Path, sheet: Str) {
  io.make_folders("{folder}/stems")
  io.make_folders("{folder}/bounces")
  voice = Stem { sample_rate: 48_000, samples: [10, 20, 30, 40, 50, 60] }
  music = Stem { sample_rate: 48_000, samples: [1000, 1000, 1000, 1000, 1000, 1000] }
  io.save("{folder}/stems/voice.stem", voice.encode())
  io.save("{folder}/stems/music.stem", music.encode())
  io.save("{folder}/stems/mix.sheet", sheet)
}

fn render_in(folder: Path, name: Str) -> Report {
  output = Output.new(grants.writable("{folder}/bounces"), name, 10_000_000_000)
  mixdown.render(grants.readable("{folder}/stems"), output)
}

fn outcome_in(folder: Path, name: Str) -> Text {
  report = render_in(folder, name) catch e {
    if e is io.Error(error) and error.reason is :full { fail error }
    return "{e}"
  }

  "{report.length} samples, with a peak of {report.levels.peak}"
}

fn stops_in_gap(folder: Path) {
  write_session(folder, "stem voice.stem gain 1\n  play 0..end at 8:00:00\n")
  io.save("{folder}/bounces/episode.stem", "old")
  start = Clock.monotonic()
  outcome = tasks.limit_waits(100ms, () => outcome_in(folder, "episode.stem"))
  taken = Clock.monotonic() - start
  check(taken < 1s, "the render stops within a second, and it took {taken}")
  check(outcome.ends_with("it was stopped"), "the render fails as stopped, and it gave: {outcome}")
  check(io.read_text("{folder}/bounces/episode.stem") == "old", "the old mix is kept")
  check(io.list_names("{folder}/bounces") == ["episode.stem"], "no hidden file is left")
}

const long_sheet = "stem voice.stem gain 0.5\nstem music.stem gain 1\n  play 0..end at 2:00:00\n"

// Waits until a render that runs beside this task has written 100 MB.
fn wait_for_mix(folder: Path) {
  while not io.list("{folder}/bounces").any(entry => entry.stat.size >= 100_000_000) {
    if tasks.sleep(1ms) is not :woke { return }
  }
}

fn move_session(folder: Path) {
  for name in io.list_names("{folder}/stems") {
    io.rename("{folder}/stems/{name}", "{folder}/bounces/{name}", durable: false)
  }

  io.remove("{folder}/stems", durable: false)
  file_details.make_symlink("bounces", "{folder}/stems")
}

// Renders while the session is moved into the output's folder, with a link left in its place.
fn outcome_of_move(folder: Path, name: Str) -> Text {
  write_session(folder, long_sheet)
  (outcome, _) = tasks.all(
    () => outcome_in(folder, name),
    () => {
      tasks.limit_waits(5m, () => wait_for_mix(folder))
      move_session(folder)
    },
  )

  outcome
}

fn keeps_moved_input(folder: Path, name: Str) {
  outcome = outcome_of_move(folder, name)
  check(outcome == "the output {name} is the mix sheet or one of its stems", "refused: {outcome}")
  sizes = io.list("{folder}/bounces").map(entry => "{entry.name} {entry.stat.size}").join(", ")
  check(
    sizes == "mix.sheet {long_sheet.size}, music.stem 34, voice.stem 34",
    "just the inputs are left: {sizes}",
  )
}

fn saves_beside_moved_session(folder: Path) {
  outcome = outcome_of_move(folder, "episode.stem")
  check(outcome == "345600006 samples, with a peak of 1000", "the render succeeds: {outcome}")
  start = grants.readable("{folder}/bounces").read_bytes_at("episode.stem", 16, 18)
  expected = Stem { sample_rate: 48_000, samples: [5, 10, 15, 20, 25, 30] }.encode()
  check(start == expected[16..], "the mix begins with the voice")
}

fn main() {
  skip_if_disk_is_full("1 GB", () => {
    io.with_temp_folder(folder => stops_in_gap(folder))
    io.with_temp_folder(folder => saves_beside_moved_session(folder))
    io.with_temp_folder(folder => keeps_moved_input(folder, "voice.stem"))
    io.with_temp_folder(folder => keeps_moved_input(folder, "mix.sheet"))
  })
}
