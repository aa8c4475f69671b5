// What goes into a mix, and what comes out.
import ./envelope { Envelope }
import ./fixed { Sample, max_product, min_sample }

// A sample times a gain is at most 2^53 either way, so this many always add up within 64 bits.
pub const max_tracks = 1023

// A stem's samples, and the gain to play them at.
pub data Track { envelope: Envelope, samples: List<Sample> }

// The exact sum of the tracks at one sample. A track that has ended is silent.
pub spec fn sum_at(tracks: [Track], at: Int) -> Int {
  claim -tracks.size * max_product <= result <= tracks.size * max_product

  last = tracks.last() else return 0
  sum_at(tracks[..tracks.size - 1], at)
    + if 0 <= at < last.samples.size { last.samples[at] * last.envelope.gain_at(at) } else { 0 }
}

pub data Levels {
  // The largest magnitude of any sample in the mix. Full scale is 8,388,608.
  peak: Size = 0,
  // The number of samples that were too loud, and were held at full scale.
  clipped: Size = 0,
  // The position of the first of those.
  first_clipped: Size? = none,
}

// The peak in decibels, where full scale is 0, or none if the mix is silent. It's for display, and
// no sample depends on it.
pub fn Levels.peak_dbfs(self) -> F64? {
  if @peak == 0 { none } else { 20.0 * (F64(@peak) / F64(-min_sample)).log10() }
}

pub data Mix { samples: List<Sample>, levels: Levels }
