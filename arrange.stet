// Works out the part of a sheet that depends on its stems' headers.
import ./envelope { Envelope }
import ./playlist { Play, Playlist }
import ./position { Position }
import ./sheet { BadLine, Entry, Mistake, PlayLine, RampLine }
import ./stem { Header, SampleRate, max_length }

pub fn ramps(entry: Entry, sample_rate: SampleRate) -> Envelope fails BadLine {
  var envelope = copy entry.envelope
  for written in entry.later_ramps {
    add_ramp(edit envelope, written, sample_rate) catch mistake {
      fail BadLine { line: written.line, mistake }
    }
  }

  envelope
}

fn add_ramp(edit envelope: Envelope, written: RampLine, sample_rate: SampleRate) fails Mistake {
  start = sample_of(written.start, sample_rate)
  sheet.extend(edit envelope, start, sample_of(written.end, sample_rate), written.target)
}

pub fn plays(lines: [PlayLine], header: Header) -> Playlist fails BadLine {
  if lines.is_empty() { return Playlist.whole(header.length) }
  var placed = Playlist.new()
  for written in lines {
    add_play(edit placed, written, header) catch mistake {
      fail BadLine { line: written.line, mistake }
    }
  }

  placed
}

fn add_play(edit placed: Playlist, written: PlayLine, header: Header) fails Mistake {
  rate = header.sample_rate
  from = sample_of(written.from, rate)
  to = if written.to is some(given) { sample_of(given, rate) } else { header.length }
  start = if written.start is some(given) { sample_of(given, rate) } else { placed.length() }
  if max(from, to) > header.length { fail :play_past_end(header.length) }
  if to <= from { fail :empty_play }
  if start + (to - from) > max_length { fail :bad_position }
  if not placed.add(Play { from, to, start }) { fail :overlapping_play }
}

fn sample_of(given: Position, sample_rate: SampleRate) -> Size fails Mistake {
  given.to_sample(sample_rate) else fail :bad_position
}
