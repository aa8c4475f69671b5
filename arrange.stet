// Works out the part of a sheet that depends on its stems' headers.
import ./playlist { Play, Playlist }
import ./sheet { BadLine, Mistake, PlayLine }
import ./stem { Header, Length, max_length }

pub fn playlist(lines: [PlayLine], header: Header) -> Playlist fails BadLine {
  if lines.is_empty() { return Playlist.whole(header.length) }
  var placed = Playlist.new()
  for written in lines {
    add_play(edit placed, written, header) catch mistake {
      fail BadLine { line: written.line, mistake }
    }
  }

  placed
}

fn add_play(edit placed: Playlist, written: PlayLine, header: Header) fails Mistake {
  from = written.from
  to = written.to else header.length
  start = written.start else placed.length()
  if max(from, to) > header.length { fail :play_past_end(header.length) }
  if to <= from { fail :empty_play }
  if start + (to - from) > max_length { fail :bad_position }
  if not placed.add(Play { from, to, start }) { fail :overlapping_play }
}
