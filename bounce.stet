// Mixes a session block by block, and writes the bytes of its file.
import grants { Readable }
import io
import ./bus { Bus, is_metered, sample_of }
import ./fixed { Sample }
import ./format { Format }
import ./plain
import ./problem { Problem }
import ./reasons
import ./session { Session }
import ./stem { Length, has_samples }
import ./track { Levels, Track, max_tracks, sum_at }

pub type BlockSize = Size where it >= 1

// A block in a gap reads nothing, so it wouldn't notice a cancel. The mix checks for one each time
// that it has got through this many samples, counting every stem's, which keeps small blocks fast.
const samples_per_check = 65_536

// `bytes` is all that was written, in order. Only proofs have it, so it takes no memory.
pub type Bounced { pub readonly bytes: ProofOnly<List<u8>>, pub readonly levels: Levels }

// Passes the mix's file to `write`, a piece at a time.
pub fn write_mix(
  session: Session,
  folder: Readable,
  format: Format,
  block_size: BlockSize,
  write: fn([u8]) fails io.Error,
) -> Bounced fails Problem | io.Error {
  require format.can_hold(session.header())
  claim if succeeds { result.bytes.size == format.size_of(session.header().length) }
  claim if succeeds {
    format.has_header(result.bytes, session.header().sample_rate, session.header().length)
  }

  claim every tracks: List<Track> {
    if succeeds and session.holds(folder, tracks) {
      format.is_file_of(result.bytes, session.header().sample_rate, plain.mix(tracks).samples)
        and result.levels == plain.mix(tracks).levels
    }
  }

  claim if fails Problem(problem) {
    any source in session.sources { reasons.is_real_stem_change(problem, source.file, folder) }
  }

  claim if fails io.Error(error) {
    reasons.is_read_error(error) or any write_piece(_, _, _) failed found { found == error }
  }

  // Even a mix that fails midway has written no more than the whole file.
  claim before write_piece(written, more, _) {
    written.size + more.size <= format.size_of(session.header().length)
  }

  header = session.header()
  check_interval = samples_per_check / session.sources.size
  var bytes: ProofOnly<List<u8>> = proof_only([]), levels = Levels {}, start: Length = 0
  spec var samples = List<Sample>()
  write_piece(edit bytes, format.encode_header(header), write)
  spec header_size = bytes.size
  while start < header.length {
    invariant start <= header.length and levels.clipped <= start and samples.size == start
    invariant format.has_header(bytes, header.sample_rate, header.length)
      and has_samples(bytes[header_size..], samples)

    // What's been written is what the plain loop has after as many samples.
    invariant every tracks: List<Track> {
      if session.holds(folder, tracks) {
        samples == plain.mix.given(tracks).after(start).samples
          and levels == plain.mix.given(tracks).after(start).levels
      }
    }

    decreases header.length - start

    end = min(start + block_size, header.length)
    if start / check_interval != end / check_interval { check_canceled(session, folder) }
    bus = sum_block(session, folder, start, end)
    block = bus.finish(edit levels)
    prove every tracks: List<Track> {
      if session.holds(folder, tracks) {
        samples + block == plain.mix.given(tracks).after(end).samples
          and levels == plain.mix.given(tracks).after(end).levels
      }
    } by {
      block_follows_plain(tracks, start, bus.sums, block)
    }

    write_piece(edit bytes, stem.encode_samples(block), write)
    spec samples += block
    start = end
  }

  if format.is_padded(header.length) { write_piece(edit bytes, [0], write) }
  Bounced { bytes, levels }
}

// Lets other tasks run, and fails if this one has been canceled. That takes a wait, and a read is
// one that needs no more than the caller has granted. This one asks for no bytes, and any other
// failure is ignored, since a session may be moved and linked back while nothing is read from it.
fn check_canceled(session: Session, folder: Readable) fails io.Error {
  _ = folder.read_text(session.sheet_name, max_bytes: 0) catch error {
    if error.reason is :canceled { fail error }
  }
}

// Every write has to go through here, or the claims won't know of it.
fn write_piece(edit written: ProofOnly<List<u8>>, bytes: [u8], write: fn([u8]) fails io.Error)
    fails io.Error {
  write(bytes)
  written = proof_only(written + bytes)
}

// The exact sums of the stems, from sample `start` up to `end`.
fn sum_block(session: Session, folder: Readable, start: Length, end: Length) -> Bus
    fails Problem | io.Error {
  require start <= end
  claim if succeeds { result.start == start and result.sums.size == end - start }
  claim every tracks: List<Track> {
    if succeeds and session.holds(folder, tracks) {
      every i in 0..end - start { result.sums[i] == sum_at(tracks, start + i) }
    }
  }

  claim if fails Problem(problem) {
    any source in session.sources { reasons.is_real_stem_change(problem, source.file, folder) }
  }

  claim if fails io.Error(error) { reasons.is_read_error(error) }

  var bus = Bus.new(start, end)
  for index, source in session.sources {
    // The bus has the exact sum of the stems before this one.
    invariant every tracks: List<Track> {
      if session.holds(folder, tracks) {
        every i in 0..end - start { bus.sums[i] == sum_at(tracks[..index], start + i) }
      }
    }

    bus.add(source.envelope, source.read(folder, start, end))
  }

  bus
}

// One block stands for many passes of the plain loop, so this follows each of them.
proof fn block_follows_plain(tracks: [Track], start: Size, sums: [Int], block: [Sample]) {
  require tracks.size <= max_tracks, plain.mix.given(tracks).reaches(start)
  require start + sums.size <= plain.longest(tracks), block.size == sums.size
  require every i, sum in sums {
    sum == sum_at(tracks, start + i) and block[i] == sample_of(sum)
  }

  spec end = start + sums.size
  spec samples = plain.mix.given(tracks).after(start).samples
  spec levels = plain.mix.given(tracks).after(start).levels

  claim plain.mix.given(tracks).after(end).samples == samples + block
  claim is_metered(levels, start, sums, plain.mix.given(tracks).after(end).levels)

  prove every at in start..end + 1 {
    plain.mix.given(tracks).after(at).samples == samples + block[..at - start]
  }

  prove every at in start..end + 1 {
    is_metered(levels, start, sums[..at - start], plain.mix.given(tracks).after(at).levels)
  }
}
