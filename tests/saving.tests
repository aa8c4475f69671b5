// The output is the old mix or all of the new one, through faults, crashes, races and cancels.
import file_details
import grants
import io
import sim
import system { Disk, FakeDisk, Fs, any_path }
import tasks
import unix { FileControl, FileInfo }
import ../mixdown { Levels, Output, Report, render, grant_of }
import ./fixtures {
  episode_mix, has_new_mix, has_old_mix, rename_now, render_to, try_render, wait_for_reads,
  write_episode, write_old_mix, write_session,
}

with Fs, Disk, FileInfo, FileControl = FakeDisk.new()

// Renders the episode over an old mix, through disk faults, crashes and a power cut at the end.
fn expect_old_mix_or_whole(name: Str, whole: [u8]) {
  others = copy Fs.files
  write_old_mix(name)
  is_saved = always(
    () => has_old_mix(name) or Fs.files.get(name) == whole,
    () => {
      succeeded = simulate(() => sim.with_crashes(() => try_render(3, name)))
      Disk.restart(Sim.below(9))
      succeeded
    },
  )

  expect Fs.files.get(name) == whole or not is_saved
  expect others.all((other, bytes) => Fs.files.get(other) == bytes)
}

test "whatever fails, the output is the old mix or all of the new one" {
  write_episode()
  expect_old_mix_or_whole("out.stem", episode_mix())
}

// The episode has seven samples, so its WAV ends with a zero byte that's written by itself.
test "whatever fails, a WAV is the old mix or all of the new one" {
  write_episode()
  _ = render_to("whole.wav")
  expect_old_mix_or_whole("out.wav", Fs.files["whole.wav"])
}

test "renders of one file at the same time leave a whole mix" {
  write_episode()
  results = simulate(only: [], () => tasks.map_index(3, i => try_render(i + 1)))
  expect results == [true, true, true] and has_new_mix() and Fs.files.size == 4
}

test "a mix has the mode of the one that it replaces, and a new one is private" {
  write_session("stem voice.stem gain 1")
  write_old_mix("bounces/out.stem")
  file_details.chmod("bounces/out.stem", 0o640)
  (name, mode) = each(("out.stem", 0o640), ("new.stem", 0o600))
  _ = render(grants.readable("."), Output.new(grants.writable("bounces"), name, 1_000_000))
  expect Fs.files["bounces/{name}"] == Fs.files["voice.stem"]
  expect file_details.metadata(any_path("bounces/{name}"), false)?.mode == mode
}

fn bytes_written() -> Int { Disk.write_at.calls.sum(call => call.args.data.size) }

// Waits until a render that runs beside this task has written this many bytes.
fn wait_for_bytes(count: Int) {
  while bytes_written() < count and tasks.yield_now() {}
}

// Each mix has over 2 MB still to write when it's canceled, and may write up to 1 MB. A file
// that's away, as in the middle of a move, mustn't hide the cancel.
test "a canceled render soon stops and keeps the old mix, whatever it's in the middle of" {
  run_as_written()
  write_session(
    each(
      "stem voice.stem gain 1\nplay 0..end at 1000000",
      "stem voice.stem gain 1\nplay 0..3\nramp 0..900000 to 0\nplay 3..end at 1000000",
      "stem voice.stem gain 1\nstem music.stem gain 1\nplay 0..end at 1000000",
      "stem voice.stem gain 1\n" + List.filled_by(99, i => "play 0..1 at {i * 10_101}\n").join(""),
    )
  )

  file_count = Fs.files.size
  block_size = each(1000, 65_536, 100_000)
  canceled_at = each(1, 300_000)
  is_sheet_away = each(false, true)
  expect tasks.cancel_when(
    () => render_to("out.stem", 4_000_000, block_size),
    () => {
      wait_for_bytes(canceled_at)
      if is_sheet_away { rename_now("mix.sheet", "away") }
    },
  ) fails io.Error { reason: :canceled, .. }

  expect bytes_written() < canceled_at + 1_000_000
  expect has_old_mix() and Fs.files.size == file_count
}

test "a render isn't upset by a file that's away for a while during a gap" {
  run_as_written()
  write_session("stem voice.stem gain 1\nplay 0..end at 400000")
  name = each("mix.sheet", "voice.stem")
  (report, _) = tasks.all(
    () => render_to("out.stem", 4_000_000, 65_536),
    () => {
      wait_for_bytes(1)
      rename_now(name, "away")
      wait_for_bytes(500_000)
      rename_now("away", name)
    },
  )

  expect report == Report { sample_rate: 48_000, length: 400_006, levels: Levels { peak: 60 } }
}

// The files that renders have beside their output once they've all begun, as a kill would leave
// them.
fn unfinished_files(renders: Size) -> Map<Text, List<u8>> {
  (found, _) = tasks.all(
    () => {
      wait_for_reads(4 * renders)
      Map.of_pairs(Fs.files.filter_map((name, bytes) => if name.starts_with(".") {
        (copy name, copy bytes)
      } else {
        none
      }))
    },
    () => tasks.each_index(renders, _ => expect try_render(1)),
  )

  found
}

test "a killed render's hidden file is removed by the next, but one from beside another may stay" {
  write_episode()
  renders = each(1..=3)
  left = unfinished_files(renders)
  expect left.size == renders
  for name, bytes in left {
    expect name.starts_with(".out.stem.") and name.ends_with(".saving~")
    Fs.write_file(name, bytes)
  }

  _ = render_to("out.stem")
  expect has_new_mix() and Fs.files.size == 4 + renders - 1

  // Removing those would take more than the output's grant.
  grant = grant_of(Output.new(grants.fake_folder(), "out.stem", 1000))
  expect grant.readable.list_names(".") == ["out.stem"]
  for name, _ in left {
    expect grant.remove(name) fails io.Error { reason: :denied, .. }
  }
}
