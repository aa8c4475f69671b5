// Works out the part of a sheet that depends on its stems' headers.
import ./envelope { Envelope, Ramp }
import ./fixed { Gain }
import ./playlist { Play, Playlist }
import ./position { Position }
import ./sheet { BadLine, Mistake, PlayLine, RampLine, check_forward }
import ./stem { Header, SampleRate, max_length }

pub fn ramps(initial: Gain, lines: [RampLine], sample_rate: SampleRate) -> Envelope fails BadLine {
  claim if succeeds { has_ramps(result, initial, lines, sample_rate) }
  claim if fails bad { is_bad_ramp(bad, lines, sample_rate) }

  var envelope = Envelope.new(initial)
  for index, written in lines {
    invariant has_ramps(envelope, initial, lines[..index], sample_rate)

    place_ramp(edit envelope, written, sample_rate) catch mistake {
      fail BadLine { line: written.line, mistake }
    }
  }

  envelope
}

fn place_ramp(edit envelope: Envelope, written: RampLine, sample_rate: SampleRate) fails Mistake {
  (start, end) = (sample_of(written.start, sample_rate), sample_of(written.end, sample_rate))
  check_forward(start, end)
  if not envelope.add(Ramp { start, end, target: written.target }) { fail :overlapping_ramp }
}

pub fn plays(lines: [PlayLine], header: Header) -> Playlist fails BadLine {
  claim if succeeds { has_plays(result, lines, header) }
  claim if fails bad { is_bad_play(bad, lines, header) }

  // No play reaches outside its stem.
  claim if succeeds { result.is_within(header.length) }

  if lines.is_empty() { return Playlist.whole(header.length) }
  var placed = Playlist.new()
  for index, written in lines {
    invariant are_placed(placed.plays, lines[..index], header)

    place_play(edit placed, written, header) catch mistake {
      fail BadLine { line: written.line, mistake }
    }
  }

  placed
}

fn place_play(edit placed: Playlist, written: PlayLine, header: Header) fails Mistake {
  rate = header.sample_rate
  from = sample_of(written.from, rate)
  to = if written.to is some(given) { sample_of(given, rate) } else { header.length }
  start = if written.start is some(given) { sample_of(given, rate) } else { placed.length() }
  if max(from, to) > header.length { fail :play_past_end(header.length) }
  if to <= from { fail :empty_play }
  if start + (to - from) > max_length { fail :bad_position }
  if not placed.add(Play { from, to, start }) { fail :overlapping_play }
}

fn sample_of(given: Position, sample_rate: SampleRate) -> Size fails Mistake {
  given.to_sample(sample_rate) else fail :bad_position
}

// The claims above are written in these terms. They only know a position by its nearest sample, so
// a time counts just as that sample's number would.

// Whether the envelope starts at this gain, and has just these ramps.
pub spec fn has_ramps(envelope: Envelope, initial: Gain, lines: [RampLine], rate: Int) -> Bool {
  envelope.initial == initial
    and envelope.ramps.size == lines.size
    and every i, written in lines { is_ramp_of(envelope.ramps[i], written, rate) }
}

spec fn is_ramp_of(ramp: Ramp, written: RampLine, rate: Int) -> Bool {
  ramp.start == written.start.nearest(rate)
    and ramp.end == written.end.nearest(rate)
    and ramp.target == written.target
}

// Whether one of these ramps is on this line, and really has this mistake.
pub spec fn is_bad_ramp(bad: BadLine, lines: [RampLine], rate: Int) -> Bool {
  any i, written in lines {
    written.line == bad.line and has_ramp_mistake(bad.mistake, written, lines[..i], rate)
  }
}

spec fn has_ramp_mistake(
  mistake: Mistake,
  written: RampLine,
  above: [RampLine],
  rate: Int,
) -> Bool {
  (start, end) = (written.start.nearest(rate), written.end.nearest(rate))
  match mistake {
    :bad_position => max(start, end) > 1 << 56
    :backward_ramp => end < start
    :overlapping_ramp => above.last() is some(previous) and start < previous.end.nearest(rate)
    else => false
  }
}

// Whether the playlist has just these plays, or is the whole stem if there are none.
pub spec fn has_plays(playlist: Playlist, lines: [PlayLine], header: Header) -> Bool {
  if lines.is_empty() {
    playlist == Playlist.whole(header.length)
  } else {
    are_placed(playlist.plays, lines, header)
  }
}

spec fn are_placed(placed: [Play], lines: [PlayLine], header: Header) -> Bool {
  placed.size == lines.size and every i, written in lines {
    placed[i].from == written.from.nearest(header.sample_rate)
      and placed[i].to == to_of(written, header)
      and placed[i].start == start_of(written, end_of(lines[..i], header), header)
  }
}

spec fn to_of(written: PlayLine, header: Header) -> Int {
  if written.to is some(given) { given.nearest(header.sample_rate) } else { header.length }
}

spec fn start_of(written: PlayLine, previous_end: Int, header: Header) -> Int {
  if written.start is some(given) { given.nearest(header.sample_rate) } else { previous_end }
}

// Where the last of these plays ends in the mix.
spec fn end_of(lines: [PlayLine], header: Header) -> Int {
  last = lines.last() else return 0
  start = start_of(last, end_of(lines[..lines.size - 1], header), header)
  start + to_of(last, header) - last.from.nearest(header.sample_rate)
}

// Whether one of these plays is on this line, and really has this mistake.
pub spec fn is_bad_play(bad: BadLine, lines: [PlayLine], header: Header) -> Bool {
  any i, written in lines {
    written.line == bad.line
      and has_play_mistake(bad.mistake, written, end_of(lines[..i], header), header)
  }
}

spec fn has_play_mistake(
  mistake: Mistake,
  written: PlayLine,
  previous_end: Int,
  header: Header,
) -> Bool {
  (from, to) = (written.from.nearest(header.sample_rate), to_of(written, header))
  start = start_of(written, previous_end, header)
  match mistake {
    :bad_position => max(from, max(to, start)) > 1 << 56 or 16 + 3 * (start + to - from) > 1 << 56
    :play_past_end(length) => length == header.length and (from > length or to > length)
    :empty_play => to <= from
    :overlapping_play => start < previous_end
    else => false
  }
}
