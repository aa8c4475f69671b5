// The definition of a mix: one sample at a time, with no thought for speed. Only tests and proofs
// use it. It shares no arithmetic with the real renderer, so that one slip can't change both.
import ./envelope { Envelope, Ramp, on_line }
import ./fixed { Gain, Sample, max_sample, min_sample, unity }
import ./playlist { Playlist }
import ./track { Levels, Mix, Track, max_tracks, sum_at }

pub fn mix(tracks: [Track]) -> Mix {
  require tracks.size <= max_tracks
  claim never panics
  claim result.samples.size == longest(tracks)
  claim every at, sample in result.samples { is_faithful(sample, sum_at(tracks, at)) }
  claim is_peak(result.levels.peak, result.samples)
  claim reports_clipping(result.levels, tracks, result.samples.size)

  var samples = List<Sample>(), levels = Levels {}
  for at in 0..longest(tracks) {
    invariant samples.size == at and levels.clipped <= at
    invariant every i, earlier in samples { is_faithful(earlier, sum_at(tracks, i)) }
    invariant is_peak(levels.peak, samples)
    invariant reports_clipping(levels, tracks, at)

    wanted = unclipped_at(tracks, at)
    sample = Sample(wanted.clamp(min_sample, max_sample))
    samples.push(sample)
    levels.peak = max(levels.peak, Int(sample).abs())
    if sample != wanted {
      levels.clipped += 1
      if levels.first_clipped is none { levels.first_clipped = at }
    }
  }

  Mix { samples, levels }
}

// Cuts and pads a stem as I would by hand, which gives the samples of its track.
pub fn cut(stored: [Sample], playlist: Playlist) -> List<Sample> {
  require every play in playlist.plays { play.to <= stored.size }
  claim playlist.is_cut(stored, result)

  var heard = List<Sample>()
  for play in playlist.plays {
    heard.grow_to(play.start, 0)
    heard.extend(stored[play.from..play.to])
  }

  heard
}

pub fn longest(tracks: [Track]) -> Size {
  claim every track in tracks { track.samples.size <= result }
  claim result == 0 or any track in tracks { track.samples.size == result }

  var length: Size = 0
  for track in tracks { length = max(length, track.samples.size) }
  length
}

// The exact sum of the tracks, rounded once to the nearest whole sample. A half rounds up.
pub fn unclipped_at(tracks: [Track], at: Size) -> Int {
  require tracks.size <= max_tracks
  claim result == (sum_at(tracks, at) + unity / 2).floor_div(unity)
  claim never panics

  var sum = 0
  for index, track in tracks {
    invariant sum == sum_at(tracks[..index], at)

    if at < track.samples.size { sum += Int(track.samples[at]) * gain_at(track.envelope, at) }
  }

  (sum + unity / 2).floor_div(unity)
}

pub fn gain_at(envelope: Envelope, at: Size) -> Gain {
  claim result == envelope.gain_at(at)
  claim never panics

  var level = envelope.initial
  for index, ramp in envelope.ramps {
    invariant level == envelope.level_after(index)

    if at < ramp.start { break }
    if at < ramp.end { return along(ramp, level, at) }
    level = ramp.target
  }

  level
}

// The point on a ramp's straight line, rounded toward the level that it left.
fn along(ramp: Ramp, from: Gain, at: Size) -> Gain {
  require ramp.start <= at < ramp.end
  claim result == on_line(from, ramp.target, at - ramp.start, ramp.end - ramp.start)
  claim never panics

  Gain(from + i128(ramp.target - from) * (at - ramp.start) / (ramp.end - ramp.start))
}

// What a listener needs of a mix, in terms of the exact sums and with no rounding rule.

// A sample is within half a step of the exact sum, or at full scale on the side that the sum is on.
pub spec fn is_faithful(sample: Int, sum: Int) -> Bool {
  if sum >= max_sample * unity { return sample == max_sample }
  if sum <= min_sample * unity { return sample == min_sample }
  2 * (sample * unity - sum).abs() <= unity
}

pub spec fn is_peak(peak: Int, samples: [Sample]) -> Bool {
  (every sample in samples { -peak <= sample <= peak })
    and (peak == 0 or any sample in samples { sample == peak or sample == -peak })
}

// Whether the sum at a position is more than rounding could bring back to full scale.
pub spec fn is_too_loud(tracks: [Track], at: Int) -> Bool {
  half_steps = 2 * sum_at(tracks, at)
  half_steps >= (2 * max_sample + 1) * unity or half_steps < (2 * min_sample - 1) * unity
}

pub spec fn reports_clipping(levels: Levels, tracks: [Track], length: Int) -> Bool {
  levels.clipped == range_list(0, length).count(at => is_too_loud(tracks, at))
    and if levels.first_clipped is some(first) {
      first < length
        and is_too_loud(tracks, first)
        and every at in 0..first { not is_too_loud(tracks, at) }
    } else {
      every at in 0..length { not is_too_loud(tracks, at) }
    }
}
