// Laws that no one function states. This file has no "pub module" line, so users can't import it.
import ./envelope { Envelope }
import ./fixed { Sample }
import ./plain
import ./playlist { Playlist }
import ./stem { is_file_of }
import ./wav

// A ramp is at the old level at its start, and stays between that and its target until its end.
// The target then holds until the next ramp starts.
pub proof fn ramp_keeps_its_course(envelope: Envelope, index: Size, at: Size) {
  require index < envelope.ramps.size

  spec ramp = envelope.ramps[index]
  spec from = if index == 0 { envelope.initial } else { envelope.ramps[index - 1].target }
  spec gain = plain.gain_at(envelope, at)
  spec is_before_next = index + 1 == envelope.ramps.size or at < envelope.ramps[index + 1].start

  claim if at == ramp.start and at < ramp.end { gain == from }
  claim if ramp.start <= at < ramp.end { min(from, ramp.target) <= gain <= max(from, ramp.target) }
  claim if ramp.end <= at and is_before_next { gain == ramp.target }
}

// A rate and a list of samples have just one file, so a claim that gives them gives every byte.
pub proof fn samples_fix_the_file(a: [u8], b: [u8], sample_rate: Int, samples: [Sample]) {
  require is_file_of(a, sample_rate, samples), is_file_of(b, sample_rate, samples)
  claim a == b
}

pub proof fn samples_fix_the_wav(a: [u8], b: [u8], sample_rate: Int, samples: [Sample]) {
  require wav.is_file_of(a, sample_rate, samples), wav.is_file_of(b, sample_rate, samples)
  claim a == b
}

// A player that believes a WAV's sizes finds the whole file, and in it the raw mix's rate and
// samples, with no padding among them.
pub proof fn wav_plays_as_raw(wrapped: [u8], raw: [u8], sample_rate: Int, samples: [Sample]) {
  require wav.is_file_of(wrapped, sample_rate, samples), is_file_of(raw, sample_rate, samples)
  claim 8 + little_endian(wrapped[4..8]) == wrapped.size and wrapped.size % 2 == 0
  claim wrapped[24..28] == raw[4..8]
  claim wrapped[44..44 + little_endian(wrapped[40..44])] == raw[16..]
}

// A stem with no plays is heard just as it's stored.
pub proof fn whole_stem_is_uncut(stored: [Sample], heard: [Sample]) {
  claim Playlist.whole(stored.size).is_cut(stored, heard) == (heard == stored)
}
