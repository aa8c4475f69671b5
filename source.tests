import system { Disk, FakeDisk, Fs }
import unix { FileControl, FileInfo }
import ./helpers { playlist_of, stem_file }
import ./plain
import ./session { Session }

with Fs, Disk, FileInfo, FileControl = FakeDisk.new()

fn source_of(stored: [Sample], playlist: Playlist) -> Source {
  Fs.write_file("take.stem", stem_file(stored))
  Fs.write_file("mix.sheet", "stem take.stem gain 1")
  Source { ..Session.open(grants.fake_folder().readable, "mix.sheet").sources[0], playlist }
}

test "any block of a stem with plays is that part of the stem as it's cut by hand" {
  playlist = playlist_of([(1, 4, 2), (0, 1, 5), (0, 5, 9)])
  source = source_of([3, 4, 5, 6, 7], playlist)
  by_hand = plain.cut([3, 4, 5, 6, 7], playlist) + [0, 0]
  for start in 0..=by_hand.size {
    for end in start..=by_hand.size {
      var block = source.read(grants.fake_folder().readable, start, end)
      block.grow_to(end - start, 0)
      expect block == by_hand[start..end]
    }
  }
}

test "a gap takes no reads and no memory, however long it is" {
  playlist = playlist_of([(0, 2, 0), (0, 2, 1 << 50)])
  source = source_of([1, 2], playlist)
  reads = Disk.read_at_yielding.calls.size
  expect source.read(grants.fake_folder().readable, 2, 1 << 50).is_empty()
  expect Disk.read_at_yielding.calls.size == reads
}
