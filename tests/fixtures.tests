// Sessions on a fake disk, and ways to render them, for mixdown.tests and the tests in this folder.
import grants
import system { Disk, FakeDisk, Fs, any_path }
import tasks
import unix { FileControl, FileInfo }
import ../fixed { Sample, max_sample, min_sample }
import ../helpers { Listing, Sketch, in_samples, lines_of, playlist_of, stem_file }
import ../mixdown { BadLine, BlockSize, Mistake, Output, OverCap, Problem, Report, render }
import ../plain
import ../stem { Length, SampleRate }
import ../track { Track }

with Fs, Disk, FileInfo, FileControl = FakeDisk.new()

pub fn render_to(name: Str, max_bytes: Size = 1_000_000, block_size: BlockSize = 4) -> Report {
  folder = grants.fake_folder()
  render(folder.readable, Output.new(grants.fake_folder(), name, max_bytes), block_size: block_size)
}

pub fn try_render(block_size: BlockSize, name: Str = "out.stem") -> Bool {
  _ = render_to(name, block_size: block_size) catch _ { return false }
  true
}

// Renders, and returns the Problem, or none if there wasn't one. It expects a render that's refused
// to have tried no change to the disk, and so to have kept any old mix.
pub fn refusal(
  name: Str = "out.stem",
  max_bytes: Size = 1_000_000,
  block_size: BlockSize = 4,
) -> Problem? {
  (files, changes) = (copy Fs.files, Disk.changes_tried)
  _ = render_to(name, max_bytes, block_size) catch Problem(found) {
    expect Fs.files == files and Disk.changes_tried == changes
    return found
  }

  none
}

pub fn refusal_message(name: Str = "out.stem", max_bytes: Size = 1_000_000) -> Text? {
  refusal(name, max_bytes).map(found => "{found}")
}

pub fn bad_line(line: Int, mistake: Mistake) -> Problem { :bad_sheet(BadLine { line, mistake }) }

pub fn over_cap(needed_bytes: Size, max_bytes: Size) -> Problem {
  :over_cap(OverCap { needed_bytes, max_bytes })
}

pub const voice: List<Sample> = [10, 20, 30, 40, 50, 60]
pub const music: List<Sample> = [1000, 1000, 1000, 1000, 1000, 1000]

// Writes a sheet, some short stems for it to choose from, and an old mix.
pub fn write_session(sheet_text: Str) {
  Fs.write_file("voice.stem", stem_file(voice))
  Fs.write_file("music.stem", stem_file(music))
  Fs.write_file("sting.stem", stem_file([1000, 2000]))
  Fs.write_file("loud.stem", stem_file([100, 5_000_000]))
  Fs.write_file("empty.stem", stem_file([]))
  Fs.write_file("mix.sheet", sheet_text)
  write_old_mix()
}

pub fn write_old_mix(name: Str = "out.stem") { Fs.write_file(name, "old") }

pub fn has_old_mix(name: Str = "out.stem") -> Bool { Fs.files.get(name) == copy "old".bytes }

// Writes a sheet and its two stems, and no other file. Their mix ramps and clips.
pub fn write_episode() {
  Fs.write_file("host.stem", stem_file([100, -100, 5_000_000, -5_000_000]))
  Fs.write_file("theme.stem", stem_file(List.filled(7, Sample(4000))))
  Fs.write_file("mix.sheet", "stem host.stem gain 2\nstem theme.stem gain 1\nramp 1..5 to 0.5")
}

pub fn episode_mix() -> List<u8> {
  stem_file([4200, 3800, max_sample, min_sample, 2500, 2000, 2000])
}

pub fn has_new_mix() -> Bool { Fs.files.get("out.stem") == episode_mix() }

// Writes the stems, and a sheet that lists them.
fn write_listings(listings: [Listing], sample_rate: SampleRate, spell: fn(Int) -> Text) {
  for listing in listings {
    Fs.write_file(listing.name, stem_file(listing.whole.samples, sample_rate))
  }

  Fs.write_file("mix.sheet", lines_of(listings, spell).map(line => "{line}\n").join(""))
}

// The stems are named 0.stem, 1.stem and so on.
pub fn write_tracks(tracks: [Track]) {
  listings = List.filled_by(tracks.size, i => Listing { name: "{i}.stem", whole: tracks[i] })
  write_listings(listings, 48_000, in_samples)
}

// A stem to generate, with plays that are short enough to meet each other and the block edges.
pub data CutSketch { whole: Sketch, plays: List<(u8, u8, u8)> }

// Each play is where it's from and to in the stem, and where it starts in the mix.
fn CutSketch.placed(self) -> List<(Length, Length, Length)> {
  length = @whole.track().samples.size
  var placed = List<(Length, Length, Length)>(), end = 0
  if length == 0 { return placed }
  for (first, count, gap) in @plays {
    from = Int(first) % length
    to = min(from + count % 12 + 1, length)
    start = end + [0, 0, 1, 2, 23][gap % 5]
    placed.push((from, to, start))
    end = start + (to - from)
  }

  placed
}

pub fn CutSketch.by_hand(self) -> Track {
  whole = @whole.track()
  if @placed().is_empty() { return whole }
  Track { envelope: whole.envelope, samples: plain.cut(whole.samples, playlist_of(@placed())) }
}

// Writes the stems uncut, and a sheet that has their plays.
pub fn write_cuts(
  sketches: [CutSketch],
  sample_rate: SampleRate,
  spell: fn(Int) -> Text = in_samples,
) {
  listings = List.filled_by(sketches.size, i => {
    Listing { name: "{i}.stem", whole: sketches[i].whole.track(), plays: sketches[i].placed() }
  })

  write_listings(listings, sample_rate, spell)
}

// Waits until a render that runs beside this task has read this many headers and blocks.
pub fn wait_for_reads(count: Int) {
  while Disk.read_at_yielding.calls.size < count and tasks.yield_now() {}
}

// A grant's saves and renames wait for the disk, and the render would get ahead of them.
pub fn rename_now(from: Str, to: Str) {
  expect Fs.rename(:path(any_path(from)), :path(any_path(to))) is :done
}
