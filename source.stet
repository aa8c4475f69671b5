// One stem of a session, and the reading of its part of each block.
import grants { Readable }
import io
import ./arrange
import ./changes { check_file }
import ./envelope { Envelope }
import ./fixed { Sample }
import ./playlist { Playlist }
import ./problem { Problem }
import ./reasons { has_stat }
import ./sheet { BadLine, Entry }
import ./stem { Header, Length }

// A stem on the disk. `stat` is from before anything was read from it.
pub data StemFile { name: Text, header: Header, stat: io.Stat }

// A stem, and how the sheet has it heard.
pub type Source {
  pub readonly file: StemFile,
  pub readonly envelope: Envelope,
  pub readonly playlist: Playlist,
}
  // No play goes past the end of the stem.
  claim @playlist.is_within(@file.header.length)

// Fails if one of the entry's ramps or plays has a mistake, now that the stem's header is known.
pub fn Source.new(take file: StemFile, entry: Entry) -> Source fails BadLine {
  envelope = arrange.ramps(entry.gain, entry.ramps, file.header.sample_rate)
  playlist = arrange.plays(entry.plays, file.header)
  Source { file, envelope, playlist }
}

// Reads what's heard of the stem from sample `start` of the mix up to `end`. Any silence at the end
// is left off, so a block that's all in a gap costs nothing.
pub fn Source.read(self, folder: Readable, start: Length, end: Length) -> List<Sample>
    fails Problem | io.Error {
  require start <= end
  claim if succeeds { result.size <= end - start }
  claim every heard: List<Sample> {
    if succeeds and @holds(folder, heard) {
      every i in 0..end - start { (result.get(i) else 0) == (heard.get(start + i) else 0) }
    }
  }

  claim if fails Problem(problem) { reasons.is_real_stem_change(problem, @file, folder) }
  claim if fails io.Error(error) { reasons.is_read_error(error) }

  // However many plays a block has, the stem is checked before and after they're read.
  claim before Readable.read_bytes_at(_, _, _, _) { has_stat(folder, @file.name, @file.stat) }
  claim if succeeds {
    after Readable.read_bytes_at(_, _, _, _) returned _ { has_stat(folder, @file.name, @file.stat) }
  }

  var samples = List<Sample>()
  ended = @playlist.count_ended(start)
  for index in ended..@playlist.plays.size {
    // The samples reach to the end of the last play that was read, or of the block.
    invariant samples.size
      == if index == ended { 0 } else { min(@playlist.plays[index - 1].end(), end) - start }
    invariant every stored: List<Sample> {
      if @file.holds(folder, stored) {
        every i, sample in samples { @playlist.is_heard_at(stored, start + i, sample) }
      }
    }

    play = @playlist.plays[index]
    if play.start >= end { break }
    (first, stop) = (max(play.start, start), min(play.end(), end))
    from = play.from + (first - play.start)
    piece = @file.read(folder, from, from + (stop - first))

    // Most blocks are all one piece, and this saves copying it.
    if first == start {
      samples = piece
    } else {
      samples.grow_to(first - start, 0)
      samples.append(piece)
    }
  }

  samples
}

// Reads the samples from `start` up to `end`.
fn StemFile.read(self, folder: Readable, start: Length, end: Length) -> List<Sample>
    fails Problem | io.Error {
  require start <= end <= @header.length
  claim every samples: List<Sample> {
    if succeeds and @holds(folder, samples) { result == samples[start..end] }
  }

  claim if succeeds { result.size == end - start }

  // Samples are only given out if the name had the stem's own file before and after they were read.
  claim before Readable.read_bytes_at(_, _, _, _) { has_stat(folder, @name, @stat) }
  claim if succeeds {
    after Readable.read_bytes_at(_, _, _, _) returned _ { has_stat(folder, @name, @stat) }
  }

  size = (end - start) * stem.sample_size

  // Each read opens the stem by name, and another take may be there for just a while.
  check_file(folder, @name, @stat)
  bytes = folder.read_bytes_at(@name, stem.offset_of(start), size)
  if bytes.size != size { fail Problem.changed(@name) }
  check_file(folder, @name, @stat)
  stem.decode_samples(bytes)
}

// The claims are written in these terms.

// Whether the stem has the entry's gains and plays.
pub spec fn Source.is_arranged(self, entry: Entry) -> Bool {
  arrange.has_ramps(@envelope, entry.gain, entry.ramps, @file.header.sample_rate)
    and arrange.has_plays(@playlist, entry.plays, @file.header)
}

// Whether the folder has given these details and this header for the stem, and the two agree.
pub spec fn StemFile.is_from(self, folder: Readable) -> Bool {
  has_stat(folder, @name, @stat)
    and @stat.kind == :file
    and @stat.size == 16 + 3 * @header.length
    and any Readable.read_bytes_at(asked, name, at, _) returned bytes {
      identical(asked, folder)
        and name == @name
        and at == 0
        and stem.has_header(bytes, @header.sample_rate, @header.length)
    }
}

// Whether `heard` is the samples that are on the disk, cut and padded by hand as the plays say.
pub spec fn Source.holds(self, folder: Readable, heard: [Sample]) -> Bool {
  any stored: List<Sample> {
    @file.holds(folder, stored) and @playlist.is_cut(stored, heard)
  }
}

// Whether every read of the stem so far has agreed with the file that has these samples. A proof
// can't know that a file stays as it is, so this is the condition of the claims about a mix.
pub spec fn StemFile.holds(self, folder: Readable, samples: [Sample]) -> Bool {
  samples.size == @header.length
    and every Readable.read_bytes_at(asked, name, at, size) returned bytes {
      if identical(asked, folder) and name == @name {
        is_read_of(bytes, at, size, @header.sample_rate, samples)
      }
    }
}

spec fn is_read_of(bytes: [u8], at: Size, size: Size, sample_rate: Int, samples: [Sample]) -> Bool {
  any file: List<u8> {
    stem.is_file_of(file, sample_rate, samples) and bytes == part_of(file, at, size)
  }
}

// What a read gives. It's short only if the file ends first.
spec fn part_of(file: [u8], at: Size, size: Size) -> [u8] {
  file[min(at, file.size)..min(at + size, file.size)]
}
