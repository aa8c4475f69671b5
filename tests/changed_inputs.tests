// A sheet or a stem that's seen to change during a render fails it, and never gets into the mix.
import grants
import io
import system { Disk, FakeDisk, Fs }
import tasks
import unix { FileControl, FileInfo }
import ../changes { check_session }
import ../fixed { Sample, unity }
import ../helpers { steady, stem_file }
import ../mixdown { Problem }
import ../session { Session }
import ./fixtures {
  has_old_mix, rename_now, render_to, wait_for_reads, write_episode, write_old_mix, write_session,
  write_tracks,
}

with Fs, Disk, FileInfo, FileControl = FakeDisk.new()

fn open_session() -> Session { Session.open(grants.fake_folder().readable, "mix.sheet") }

test "a stem that changes after it was opened is noticed" {
  write_session("stem sting.stem gain 1")
  session = open_session()
  folder = grants.fake_folder()
  expect check_session(session, folder.readable) succeeds
  Fs.write_file("sting.stem", stem_file([9]))
  expect session.sources[0].read(folder.readable, 0, 2) fails Problem.changed("sting.stem")
  expect check_session(session, folder.readable) fails Problem.changed("sting.stem")
}

type Alteration = resized | retimed | replaced | removed

// Each alteration but the last is to just one of a file's size, time and identity.
fn alter(alteration: Alteration, name: Str) {
  folder = grants.fake_folder()
  before = folder.readable.stat(name) else panic("the file is there")
  match alteration {
    :resized => folder.append(name, [0, 0, 0])
    :retimed => {
      Disk.time += 1_000_000_000
      folder.with_open(name, f: file => file.write_at(16, [9]))
    }
    :replaced => folder.save(name, List.filled(before.size, u8(9)))
    :removed => folder.remove(name)
  }

  if alteration is :resized | :replaced { folder.set_times(name, before.modified, before.modified) }
}

test "any kind of change to the sheet or any stem on it is noticed" {
  write_tracks(List.filled(3, steady(unity, [1])))
  session = open_session()
  changed = each("mix.sheet", "0.stem", "1.stem", "2.stem")
  alter(each(Alteration.all), changed)
  expect check_session(session, grants.fake_folder().readable) fails Problem.changed(name)
    and name == changed
}

// Exports a stem again, at the same length, once the render has read a few blocks.
fn replace_midway(name: Str) {
  wait_for_reads(20)
  grants.fake_folder().save(name, stem_file(List.filled(400, Sample(-1))))
}

test "a stem that's replaced during the render isn't spliced in" {
  write_tracks(List.filled(3, steady(unity, List.filled(400, Sample(1)))))
  write_old_mix()
  replaced = "{each(0..3)}.stem"
  expect tasks.all(
    () => render_to("out.stem"),
    () => replace_midway(replaced),
  ) fails Problem.changed(name) and name == replaced

  expect has_old_mix() and Fs.files.size == 5
}

// Renders while `change` is made, and returns the refusal's message, or none if there wasn't one.
fn refusal_during(output_name: Str, change: concurrent fn() fails io.Error) -> Text? {
  (message, _) = tasks.all(() => {
    _ = render_to(output_name) catch e {
      tasks.cancel_siblings()  // There will be no more reads to wait for.
      return some("{e}")
    }

    none
  }, change)

  message
}

test "a sheet that's saved again under the output's name isn't replaced" {
  write_episode()
  text = copy Fs.files["mix.sheet"]
  message = refusal_during("mix.sheet", () => {
    wait_for_reads(1)
    grants.fake_folder().save("mix.sheet", text)
  })

  expect Fs.files.get("mix.sheet") == text
  expect message == "the file mix.sheet changed during the render"
}

test "a sheet that's moved to the output's name isn't replaced" {
  write_episode()
  text = copy Fs.files["mix.sheet"]
  message = refusal_during("out.stem", () => {
    wait_for_reads(3)
    grants.fake_folder().rename("mix.sheet", "out.stem")
  })

  expect Fs.files.get("out.stem") == text
  expect message == "the file mix.sheet changed during the render"
}

test "half of a sheet that's still being written isn't mixed" {
  write_episode()
  Fs.write_file("mix.sheet", "stem host.stem gain 2\n")
  write_old_mix()
  message = refusal_during("out.stem", () => {
    wait_for_reads(1)
    grants.fake_folder().append("mix.sheet", "stem theme.stem gain 1\n")
  })

  expect has_old_mix()
  expect message == "the file mix.sheet changed during the render"
}

type Change = saved_again | grown | moved_to_output

fn make_change(change: Change, name: Str, output_name: Str) {
  match change {
    :saved_again => {
      Fs.write_file("new copy", Fs.files[name])
      rename_now("new copy", name)
    }
    :grown => grants.fake_folder().append(name, "\n")
    :moved_to_output => rename_now(name, output_name)
  }
}

// The episode takes five reads: two headers and then three blocks. By the second, the render has
// looked at every input.
test "whichever input changes, and whenever, the render is refused and replaces nothing" {
  write_episode()
  write_old_mix()
  name = each("mix.sheet", "host.stem", "theme.stem")
  change = each(Change.all)
  output_name = if change is :moved_to_output { "out.stem" } else { each("out.stem", name) }

  // A render onto an input is refused once the headers are read, so it has no later reads.
  reads = if output_name == name { 2 } else { each(2..=5) }
  var expected = copy Fs.files
  if change is :grown { expected[name].push('\n') }
  if change is :moved_to_output {
    expected[output_name] = expected.swap_remove(name) else panic("it's an input")
  }

  message = refusal_during(output_name, () => {
    wait_for_reads(reads)
    make_change(change, name, output_name)
  })

  expect message is not none and Fs.files == expected
}

// Puts another take under a stem's name after one read, and the first take back after a later one.
fn swap_for_a_while(name: Str, from_read: Int, to_read: Int) {
  Fs.write_file("other take", stem_file(List.filled(40, Sample(-1))))
  wait_for_reads(from_read)
  rename_now(name, "first take")
  rename_now("other take", name)
  wait_for_reads(to_read)
  rename_now("first take", name)
}

test "a take that's swapped in and out again during the render isn't spliced in" {
  write_tracks([steady(unity, List.filled(40, Sample(1)))])
  write_old_mix()
  message = refusal_during("out.stem", () => swap_for_a_while("0.stem", 4, 7))
  expect has_old_mix()
  expect message == "the file 0.stem changed during the render"
}

// The render takes ten reads, and the first two are of the headers.
test "no swap of either stem gets into the mix, whenever it starts and however short it is" {
  write_tracks(List.filled(2, steady(unity, List.filled(16, Sample(1)))))
  write_old_mix()
  index = each(0..2)
  from_read = each(2..10)
  to_read = each(from_read + 1..=10)
  message = refusal_during("out.stem", () => swap_for_a_while("{index}.stem", from_read, to_read))

  // A swap that's over before its stem is next read does no harm.
  if message is none {
    expect Fs.files.get("out.stem") == stem_file(List.filled(16, Sample(2)))
  } else {
    expect message == "the file {index}.stem changed during the render" and has_old_mix()
  }
}

// The render takes five reads: the header, and then four plays in the one block.
test "a take that's swapped in between two plays of a block isn't spliced in" {
  Fs.write_file("0.stem", stem_file(List.filled(40, Sample(1))))
  Fs.write_file("mix.sheet", "stem 0.stem gain 1\n" + "play 5..6\n".repeat(4))
  write_old_mix()
  from_read = each(2..5)
  message = refusal_during("out.stem", () => swap_for_a_while("0.stem", from_read, from_read + 1))
  expect message == "the file 0.stem changed during the render" and has_old_mix()
}
