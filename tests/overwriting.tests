// The mix never replaces the sheet or a stem on it, however they're named, moved or linked.
import file_details
import grants { Readable }
import io
import system { Disk, FakeDisk, Fs, any_path }
import tasks
import unix { FileControl, FileInfo }
import ../helpers { stem_file }
import ../mixdown { Output, Problem, Report, render }
import ./fixtures {
  episode_mix, music, refusal, rename_now, render_to, voice, wait_for_reads, write_episode,
  write_old_mix,
}

with Fs, Disk, FileInfo, FileControl = FakeDisk.new()

test "the mix never replaces a stem or the sheet" {
  write_episode()
  name = each("host.stem", "theme.stem", "mix.sheet")
  expect refusal(name) == Problem.output_is_input(name)
}

test "the stems and the output may be in different folders, under the same name" {
  write_episode()
  write_old_mix("bounces/host.stem")
  output = Output.new(grants.writable("bounces"), "host.stem", 37)
  _ = render(grants.readable("."), output)
  expect Fs.files.get("bounces/host.stem") == episode_mix()
}

test "on a disk that minds case, the output may differ from a stem beside it by case alone" {
  write_episode()
  _ = render_to("HOST.stem")
  expect Fs.files["HOST.stem"] == episode_mix()
}

// Where a session is kept: its folder on the disk, and what its names begin with in the grant.
table Layout | folder: Str   | prefix: Str {
  top        | "stems"       | ""
  subfolder  | "stems/takes" | "takes/"
  linked     | "stems/real"  | "takes/"
}

const input_names: List<Text> = ["mix.sheet", "voice.stem", "music.stem"]

// Writes a session and an empty `mix_folder`, and returns a grant of the session's folder.
fn write_layout(layout: Layout, is_narrowed: Bool, mix_folder: Str) -> Readable {
  sheet_text = "stem {layout.prefix}voice.stem gain 0.5\nstem {layout.prefix}music.stem gain 1"
  Fs.write_file("{layout.folder}/mix.sheet", sheet_text)
  Fs.write_file("{layout.folder}/voice.stem", stem_file(voice))
  Fs.write_file("{layout.folder}/music.stem", stem_file(music))
  if layout is :linked { file_details.make_symlink("real", "stems/takes") }
  io.make_folders(any_path(mix_folder))

  // A grant that's narrowed to names follows no links.
  if not is_narrowed or layout is :linked { return grants.readable("stems") }
  grants.readable_files("stems", input_names.map(name => "{layout.prefix}{name}"), 1000)
}

// Renders to `name` in bounces, and makes `change` once the render has read its first block.
fn render_layout(stems: Readable, layout: Layout, name: Str, change: concurrent fn()) -> Report {
  output = Output.new(grants.writable("bounces"), name, 1000)
  (report, _) = tasks.all(
    () => render(stems, output, "{layout.prefix}mix.sheet", 1),
    () => {
      wait_for_reads(4)
      if not tasks.is_canceled() { change() }
    },
  )

  report
}

// How a session's old path is made to lead to the output's folder, once its files are in there.
type WayBack = no_way | link | folder_moved_there | link_to_moved_folder

// What's put at the output folder's old path, if that folder was moved.
type StandIn = nothing | new_folder | link

fn move_session(from: Str, to: Str, way_back: WayBack, stand_in: StandIn) {
  for name in input_names { rename_now("{from}/{name}", "{to}/{name}") }
  rename_now(from, "emptied")
  place = match way_back {
    :no_way | :link => to
    :folder_moved_there => from
    :link_to_moved_folder => "{from} too"
  }

  if place != to { rename_now(to, place) }
  if way_back is :link | :link_to_moved_folder { link_now(from, place) }
  if place != to and stand_in is :new_folder { Fs.write_file("{to}/note", "") }
  if place != to and stand_in is :link { link_now(to, place) }
}

fn link_now(from: Str, to: Str) {
  expect file_details.make_symlink(any_path("/here/{to}"), any_path(from)) succeeds
}

test "no input is lost, however the session is moved into the output's folder" {
  Disk.ignores_case = true
  layout = each(Layout.all)
  subfolder = each("", "/mixes")
  stems = write_layout(layout, each(false, true), "bounces{subfolder}")
  inputs = Fs.files.values()
  name = "{subfolder}/{each("voice.stem", "mix.sheet", "MUSIC.stem")}".trim_prefix("/")
  (way_back, stand_in) = (each(WayBack.all), each(StandIn.all))
  expect render_layout(stems, layout, name, () => {
    move_session(layout.folder, "bounces{subfolder}", way_back, stand_in)
  }) fails

  expect Fs.files.values().filter(bytes => not bytes.is_empty()).sorted() == inputs.sorted()
}

fn short_mix() -> List<u8> { stem_file([1005, 1010, 1015, 1020, 1025, 1030]) }

test "an input that's moved to the output is refused as one, wherever the output's folder has gone" {
  stems = write_layout(:top, each(false, true), "bounces")
  name = each("voice.stem", "mix.sheet")
  way_back = each(WayBack.link, :folder_moved_there, :link_to_moved_folder)
  stand_in = each(StandIn.all)
  expect render_layout(
    stems,
    :top,
    name,
    () => move_session("stems", "bounces", way_back, stand_in),
  ) fails Problem.output_is_input(refused) and refused == name
}

test "a session may be moved into the output's folder, if the output has a name of its own" {
  stems = write_layout(:top, each(false, true), "bounces")
  way_back = each(WayBack.link, :folder_moved_there, :link_to_moved_folder)
  stand_in = each(StandIn.all)
  _ = render_layout(
    stems,
    :top,
    "episode.stem",
    () => move_session("stems", "bounces", way_back, stand_in),
  )
  expect Fs.files.values().has(short_mix())
}

test "an output may be named like a stem while either folder is moved, if the two stay apart" {
  stems = write_layout(:top, each(false, true), "bounces")
  (moves_output, moves_session) = (each(false, true), each(false, true))
  _ = render_layout(stems, :top, "voice.stem", () => {
    if moves_output { rename_now("bounces", "old bounces") }
    if moves_session {
      Fs.write_file("new stems/note", "")
      move_session("stems", "new stems", :link, :nothing)
    }
  })

  expect Fs.files["{if moves_output { "old " } else { "" }}bounces/voice.stem"] == short_mix()
}

test "an output that's named like a stem is refused at once if neither's folder can be seen" {
  (layout, is_narrowed) = (each(Layout.all), each(false, true))
  stems = write_layout(layout, is_narrowed, "bounces/mixes")
  name = each("voice.stem", "mixes/voice.stem", "mixes/episode.stem")
  is_unseen = layout is :linked or (layout is :subfolder and is_narrowed)
  if is_unseen and name == "mixes/voice.stem" {
    changes = Disk.changes_tried
    expect render_layout(stems, layout, name, () => {}) fails Problem.output_may_be_input(refused)
      and refused == name

    expect Disk.changes_tried == changes
  } else {
    _ = render_layout(stems, layout, name, () => {})
    expect Fs.files["bounces/{name}"] == short_mix()
  }
}

test "a name that differs from a stem's by case alone is refused too, if neither folder is seen" {
  Fs.write_file("stems/real/voice.stem", stem_file(voice))
  Fs.write_file("stems/mix.sheet", "stem takes/voice.stem gain 1")
  file_details.make_symlink("real", "stems/takes")
  io.make_folders("bounces/mixes")
  stems = grants.readable("stems")
  namesake = Output.new(grants.writable("bounces"), "mixes/VOICE.stem", 1_000_000)
  expect render(stems, namesake) fails Problem(found)
    and "{found}"
      == "the output mixes/VOICE.stem is named like the mix sheet or one of its stems, and can't be seen to be in another folder"

  expect io.list_names("bounces/mixes").is_empty()
  _ = render(stems, Output.new(grants.writable("bounces"), "mixes/episode.stem", 1_000_000))
  expect Fs.files["bounces/mixes/episode.stem"] == stem_file(voice)
}

test "a stem that's moved during the render is in doubt, if the save's folder can't be seen" {
  stems = write_layout(:top, false, "bounces/mixes")
  expect render_layout(stems, :top, "mixes/voice.stem", () => {
    Fs.write_file("new stems/note", "")
    move_session("stems", "new stems", :link, :nothing)
  }) fails Problem.output_may_be_input("mixes/voice.stem")
}

// In these two, the output's name stops leading to the save's folder, so the disk can't be asked.
test "a stem that's moved beside the output is in doubt, if their names differ by case alone" {
  stems = write_layout(:top, false, "bounces")
  expect render_layout(stems, :top, "VOICE.stem", () => {
    move_session("stems", "bounces", :folder_moved_there, :nothing)
  }) fails Problem.output_may_be_input("VOICE.stem")
}

test "a stem that was beside the output all along is clear of it, if they differ by case alone" {
  stems = write_layout(:top, false, "stems")
  link_now("bounces", "stems")
  _ = render_layout(stems, :top, "VOICE.stem", () => rename_now("bounces", "old link"))
  expect Fs.files["stems/VOICE.stem"] == short_mix()
  expect Fs.files["stems/voice.stem"] == stem_file(voice)
}

test "a hard link to an input that's made at the output's name during the render is kept" {
  stems = write_layout(:top, false, "bounces")
  expect render_layout(stems, :top, "out.stem", () => {
    expect file_details.make_hard_link("stems/voice.stem", "bounces/out.stem") succeeds
  }) fails Problem.output_is_input("out.stem")
}
