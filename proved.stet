// The laws of block rendering. This file has no "pub module" line, so users can't import it.
import ./bus { Bus, is_metered, sample_of }
import ./envelope { Envelope }
import ./fixed { Sample }
import ./plain
import ./stem { is_file_of }
import ./track { Levels, Mix, Track, max_tracks, sum_at }

// Drives a Bus as the renderer does, but on tracks that are in memory.
pub fn mix_in_blocks(tracks: [Track], block_size: Size) -> Mix {
  require tracks.size <= max_tracks
  proved require block_size >= 1
  claim same as plain.mix

  length = plain.longest(tracks)
  var samples = List<Sample>(), levels = Levels {}, start: Size = 0
  while start < length {
    invariant start <= length and levels.clipped <= start
    invariant samples == plain.mix.after(start).samples and levels == plain.mix.after(start).levels

    end = min(start + block_size, length)
    var bus = Bus.new(start, end)
    for index, track in tracks {
      invariant bus.start == start and bus.tracks == index and bus.sums.size == end - start
      invariant every i in 0..end - start { bus.sums[i] == sum_at(tracks[..index], start + i) }

      size = track.samples.size
      bus.add(track.envelope, track.samples[min(start, size)..min(end, size)])
    }

    prove every i in 0..end - start { bus.sums[i] == sum_at(tracks, start + i) }
    spec before = levels
    block = bus.finish(edit levels)

    // One block stands for many passes of the plain loop, so this follows each of them.
    prove every at in start..end + 1 {
      plain.mix.after(at).samples == samples + block[..at - start]
    }

    prove every at in start..end + 1 {
      is_metered(before, start, bus.sums[..at - start], plain.mix.after(at).levels)
    }

    samples.append(block)
    start = end
  }

  Mix { samples, levels }
}

// A ramp is at the old level at its start, and stays between that and its target until its end.
// The target then holds until the next ramp starts.
pub proof fn ramp_keeps_its_course(envelope: Envelope, index: Size, at: Size) {
  require index < envelope.ramps.size

  spec ramp = envelope.ramps[index]
  spec from = if index == 0 { envelope.initial } else { envelope.ramps[index - 1].target }
  spec gain = plain.gain_at(envelope, at)
  spec is_before_next = index + 1 == envelope.ramps.size or at < envelope.ramps[index + 1].start

  claim if at == ramp.start and at < ramp.end { gain == from }
  claim if ramp.start <= at < ramp.end { min(from, ramp.target) <= gain <= max(from, ramp.target) }
  claim if ramp.end <= at and is_before_next { gain == ramp.target }
}

// A rate and a list of samples have just one file, so a claim that gives them gives every byte.
pub proof fn samples_fix_the_file(a: [u8], b: [u8], sample_rate: Int, samples: [Sample]) {
  require is_file_of(a, sample_rate, samples), is_file_of(b, sample_rate, samples)
  claim a == b
}
