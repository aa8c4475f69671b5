// Which parts of one stem are heard, and where they go in the mix.
import ./fixed { Sample }
import ./stem { Length, max_length }

// The stem's samples from `from` up to `to`, with the first of them at sample `start` of the mix.
pub data Play { from: Length, to: Length, start: Length }
  where from < to and start + (to - from) <= max_length

// The sample of the mix that comes just after the play.
pub fn Play.end(self) -> Length { @start + (@to - @from) }

pub type Playlist { pub readonly plays: List<Play> }
  // The plays are in the order that they're heard, and don't overlap in the mix.
  claim every later in 0..@plays.size {
    every earlier in 0..later { @plays[earlier].end() <= @plays[later].start }
  }

pub fn Playlist.new() -> Playlist { Playlist { plays: [] } }

// Plays all of a stem that has this many samples, once, from the start of the mix.
pub fn Playlist.whole(length: Length) -> Playlist {
  Playlist { plays: if length == 0 { [] } else { [Play { from: 0, to: length, start: 0 }] } }
}

// Adds a play after the others. Returns false, and adds nothing, if it starts before one has ended.
pub fn Playlist.add(edit self, play: Play) -> Bool {
  claim result == (old @plays).all(earlier => earlier.end() <= play.start)
  claim @plays == if result { old @plays + [play] } else { old @plays }

  if play.start < @length() { return false }
  @plays.push(play)
  true
}

// Where the stem ends in the mix.
pub fn Playlist.length(self) -> Length {
  claim every play in @plays { play.end() <= result }
  claim result == 0 or any play in @plays { play.end() == result }

  if @plays.last() is some(last) { last.end() } else { 0 }
}

// The number of plays that are over by sample `at` of the mix.
pub fn Playlist.count_ended(self, at: Length) -> Size {
  claim result <= @plays.size and every i, play in @plays { (i < result) == (play.end() <= at) }

  @plays.partition_point(play => play.end() <= at)
}

// Whether a stem of this length has all that's played.
pub spec fn Playlist.is_within(self, length: Int) -> Bool {
  every play in @plays { play.to <= length }
}

// Whether `heard` is what cutting and padding the `stored` samples by hand would give.
pub spec fn Playlist.is_cut(self, stored: [Sample], heard: [Sample]) -> Bool {
  @is_within(stored.size)
    and heard.size == @length()
    and every at in 0..heard.size { @is_heard_at(stored, at, heard[at]) }
}

// Whether this is the sample that a play puts at `at` in the mix, or silence if none is on then.
pub spec fn Playlist.is_heard_at(self, stored: [Sample], at: Int, sample: Sample) -> Bool {
  (sample == 0 or any play in @plays { play.start <= at < play.end() }) and every play in @plays {
    if play.start <= at < play.end() { stored.get(play.from + (at - play.start)) == sample }
  }
}
