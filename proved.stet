// The laws of block rendering. This file has no "pub module" line, so users can't import it.
import ./bus { Bus }
import ./fixed { Sample }
import ./plain
import ./track { Levels, Mix, Track, max_tracks }

// Drives a Bus as the renderer does, but on tracks that are in memory.
pub fn mix_in_blocks(tracks: [Track], block_size: Size) -> Mix {
  require tracks.size <= max_tracks
  proved require block_size >= 1
  tested claim same as plain.mix

  length = plain.longest(tracks)
  var samples = List<Sample>(), levels = Levels {}, start: Size = 0
  while start < length {
    end = min(start + block_size, length)
    var bus = Bus.new(start, end)
    for track in tracks {
      size = track.samples.size
      bus.add(track.envelope, track.samples[min(start, size)..min(end, size)])
    }

    samples.append(bus.finish(edit levels))
    start = end
  }

  Mix { samples, levels }
}
