// The definition of a mix: one sample at a time, with no thought for speed. Only tests and proofs
// use it. It shares no arithmetic with the real renderer, so that one slip can't change both.
import ./envelope { Envelope, Ramp, on_line }
import ./fixed { Gain, Sample, max_sample, min_sample, unity }
import ./track { Levels, Mix, Track, max_tracks, sum_at }

pub fn mix(tracks: [Track]) -> Mix {
  require tracks.size <= max_tracks

  var samples = List<Sample>(), levels = Levels {}
  for at in 0..longest(tracks) {
    wanted = unclipped_at(tracks, at)
    sample = Sample(wanted.clamp(min_sample, max_sample))
    samples.push(sample)
    levels.peak = max(levels.peak, Int(sample).abs())
    if sample != wanted {
      levels.clipped += 1
      if levels.first_clipped is none { levels.first_clipped = at }
    }
  }

  Mix { samples, levels }
}

pub fn longest(tracks: [Track]) -> Size {
  var length: Size = 0
  for track in tracks { length = max(length, track.samples.size) }
  length
}

// The exact sum of the tracks, rounded once to the nearest whole sample. A half rounds up.
pub fn unclipped_at(tracks: [Track], at: Size) -> Int {
  require tracks.size <= max_tracks
  claim result == (sum_at(tracks, at) + unity / 2).floor_div(unity)
  claim never panics

  var sum = 0
  for index, track in tracks {
    invariant sum == sum_at(tracks[..index], at)

    if at < track.samples.size { sum += Int(track.samples[at]) * gain_at(track.envelope, at) }
  }

  (sum + unity / 2).floor_div(unity)
}

pub fn gain_at(envelope: Envelope, at: Size) -> Gain {
  claim result == envelope.gain_at(at)
  claim never panics

  var level = envelope.initial
  for index, ramp in envelope.ramps {
    invariant level == envelope.level_after(index)
    invariant every earlier in 0..index { envelope.ramps[earlier].end <= at }

    if at < ramp.start { break }
    if at < ramp.end { return along(ramp, level, at) }
    level = ramp.target
  }

  level
}

// The point on a ramp's straight line, rounded toward the level that it left.
fn along(ramp: Ramp, from: Gain, at: Size) -> Gain {
  require ramp.start <= at < ramp.end
  claim result == on_line(from, ramp.target, at - ramp.start, ramp.end - ramp.start)
  claim never panics

  Gain(from + i128(ramp.target - from) * (at - ramp.start) / (ramp.end - ramp.start))
}
