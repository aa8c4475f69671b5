// A mix may fill its cap, and one that would pass it is refused before anything is written.
import grants
import io
import system { Disk, FakeDisk, Fs }
import unix { FileControl, FileInfo }
import ../fixed { Sample, unity }
import ../helpers { steady, stem_file }
import ../mixdown { Output, render, grant_of }
import ./fixtures {
  episode_mix, has_old_mix, over_cap, refusal, render_to, write_episode, write_old_mix,
  write_session, write_tracks,
}

with Fs, Disk, FileInfo, FileControl = FakeDisk.new()

test "a mix that's over the cap is refused before anything is written" {
  write_episode()
  max_bytes = each(0, 16, 36)
  expect refusal("out.stem", max_bytes) == over_cap(37, max_bytes)
}

test "a mix is refused just when it's over its cap" (first: u8, others: List<u8>, size: u8) {
  lengths = ([first] + others.first_items(3)).map(length => Int(length % 40))
  write_tracks(lengths.map(length => steady(unity, List.filled(length, Sample(1)))))
  Fs.write_file("out.stem", List.filled(200, u8(1)))
  needed_bytes = 16 + 3 * (lengths.max() else panic("there's a first stem"))
  block_size = Int(size % 20) + 1
  for max_bytes in [0, needed_bytes - 3, needed_bytes - 1] {
    expect refusal("out.stem", max_bytes, block_size) == over_cap(needed_bytes, max_bytes)
  }

  for max_bytes in [needed_bytes, needed_bytes + 1, 1 << 56] {
    expect 16 + 3 * render_to("out.stem", max_bytes, block_size).length == needed_bytes
    expect Fs.files.get("out.stem")?.size == needed_bytes
  }
}

test "a mix may fill its cap, and replace an older one that was larger" {
  write_episode()
  Fs.write_file("out.stem", List.filled(500, u8(1)))
  _ = render_to("out.stem", 37)
  expect Fs.files.get("out.stem") == episode_mix()
}

test "a play follows on from the last, and the cap goes by the mix and not the stem" {
  write_session("stem voice.stem gain 1\n  play 1..3\n  play 4..end")
  expect refusal("out.stem", 27) == over_cap(28, 27)
  expect render_to("out.stem", 28, block_size: each(1..=5)).length == 4
  expect Fs.files.get("out.stem") == stem_file([20, 30, 50, 60])
}

test "a mix that a play makes too long for the cap is refused before anything is written" {
  write_session("stem sting.stem gain 1\n  play 0..end at {each("1:00:00", "60:00")}")
  expect refusal("out.stem", 518_400_021) == over_cap(518_400_022, 518_400_021)
}

test "the cap counts a WAV's header and its padding" {
  (lines, needed_bytes) = each(("empty.stem gain 1", 44), ("voice.stem gain 1\nplay 0..3", 54))
  write_session("stem {lines}")
  max_bytes = each(needed_bytes - 28, needed_bytes - 1)
  expect refusal("episode.wav", max_bytes) == over_cap(needed_bytes, max_bytes)
  _ = render_to("episode.wav", needed_bytes)
  expect Fs.files["episode.wav"].size == needed_bytes
}

test "the longest WAV is only held back by its cap" {
  write_session("stem sting.stem gain 1\nplay 0..end at 1431655750")
  expect refusal("episode.wav") == over_cap(4_294_967_300, 1_000_000)
}

test "a lower limit on the grant itself still holds, and keeps the old mix" {
  write_episode()
  write_old_mix()
  output = Output.new(grants.fake_folder().with_max_file_size(36), "out.stem", 1000)
  expect render(grants.fake_folder().readable, output) fails io.Error { reason: :too_large, .. }
  expect has_old_mix() and Fs.files.size == 4
}

test "an output's grant takes the cap, and not a byte more" {
  grant = grant_of(Output.new(grants.fake_folder(), "out.stem", 4))
  grant.save_with("out.stem", write => for piece in ["ab", "cd"] { write(piece) })
  expect grant.save_with(
    "out.stem",
    write => for piece in ["vw", "xyz"] { write(piece) },
  ) fails io.Error { reason: :too_large, .. }

  expect Fs.files.get("out.stem") == copy "abcd".bytes
}
