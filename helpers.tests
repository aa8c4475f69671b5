import codec
import ./envelope { Envelope, Ramp }
import ./fixed { Gain, Sample, unity }
import ./playlist { Play, Playlist }
import ./stem { Length, SampleRate, Stem }
import ./track { Track }

// Each ramp is a start, an end and a target.
pub fn envelope_of(initial: Gain, ramps: [(Size, Size, Gain)]) -> Envelope {
  var envelope = Envelope.new(initial)
  for (start, end, target) in ramps {
    if not envelope.add(Ramp { start, end, target }) { panic("a test's ramps overlap") }
  }

  envelope
}

// Each play is where it's from and to in the stem, and where it starts in the mix.
pub fn playlist_of(plays: [(Length, Length, Length)]) -> Playlist {
  var playlist = Playlist.new()
  for (from, to, start) in plays {
    if not playlist.add(Play { from, to, start }) { panic("a test's plays overlap") }
  }

  playlist
}

pub fn steady(gain: Gain, take samples: List<Sample>) -> Track {
  Track { envelope: Envelope.new(gain), samples }
}

// A track to generate. Its positions are small, so that ramps meet each other and the block edges.
pub data Sketch { initial: Gain, ramps: List<(u8, u8, Gain)>, samples: List<Sample>, repeats: u8 }

pub fn Sketch.track(self) -> Track {
  var ramps = List<(Size, Size, Gain)>(), end: Size = 0
  for (gap, length, target) in @ramps {
    start = end + gap % 4
    end = start + length % 24
    ramps.push((start, end, target))
  }

  samples = List.filled_by(@samples.size * Int(@repeats % 6), i => @samples[i % @samples.size])
  Track { envelope: envelope_of(@initial, ramps), samples }
}

pub fn stem_file(take samples: List<Sample>, sample_rate: SampleRate = 48_000) -> List<u8> {
  Stem { sample_rate, samples }.encode()
}

pub fn from_hex(text: Str) -> List<u8> {
  codec.from_hex(text.words().list().join("")) else panic("not hex")
}

// A stem to put on a sheet, with its samples uncut. Its plays are as `playlist_of` takes them.
pub data Listing { name: Text, whole: Track, plays: List<(Length, Length, Length)> = [] }

// The lines of a sheet, in which each stem's plays and ramps take turns. Some plays leave out what
// they can, and others spell it out. `spell` writes a position.
pub fn lines_of(listings: [Listing], spell: fn(Int) -> Text = in_samples) -> List<Text> {
  var lines = List<Text>()
  for listing in listings {
    Track { envelope, samples } = listing.whole
    lines.push("stem {listing.name} gain {decimal(envelope.initial)}")
    var end = 0
    for turn in 0..max(listing.plays.size, envelope.ramps.size) {
      if listing.plays.get(turn) is some((from, to, start)) {
        last = if to == samples.size and turn % 3 != 1 { "end" } else { spell(to) }
        place = if start == end and turn % 3 != 2 { "" } else { " at {spell(start)}" }
        lines.push("play {spell(from)}..{last}{place}")
        end = start + (to - from)
      }

      if envelope.ramps.get(turn) is some(ramp) {
        lines.push("ramp {spell(ramp.start)}..{spell(ramp.end)} to {decimal(ramp.target)}")
      }
    }
  }

  lines
}

pub fn in_samples(at: Int) -> Text { "{at}" }

// Nine places are enough to tell each Gain from the next.
fn decimal(gain: Int) -> Text {
  "{gain / unity}.{(gain % unity * 1_000_000_000 / unity).zero_pad(9)}"
}
