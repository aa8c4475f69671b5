// How one stem's gain changes over time.
import ./fixed { Gain, max_gain }

// The largest Size. Every sample comes before it.
pub const end_of_time = 1 << 56

// A straight line from the level at sample `start` to `target` at sample `end`. If the two are the
// same sample, the gain jumps there.
pub data Ramp { start: Size, end: Size, target: Gain } where start <= end

pub type Envelope { pub readonly initial: Gain, pub readonly ramps: List<Ramp> }
  // The ramps are in order, and don't overlap.
  claim every later in 0..@ramps.size {
    every earlier in 0..later { @ramps[earlier].end <= @ramps[later].start }
  }

pub fn Envelope.new(initial: Gain) -> Envelope { Envelope { initial, ramps: [] } }

// Adds a ramp after the others. Returns false, and adds nothing, if it starts before one has ended.
pub fn Envelope.add(edit self, ramp: Ramp) -> Bool {
  claim result == (old @ramps).all(earlier => earlier.end <= ramp.start)
  claim @ramps == if result { old @ramps + [ramp] } else { old @ramps }
  claim @initial == old @initial

  if @ramps.last() is some(previous) and previous.end > ramp.start { return false }
  @ramps.push(ramp)
  true
}

// The gain at a sample, as the claims define it.
pub spec fn Envelope.gain_at(self, at: Int) -> Int {
  claim 0 <= result <= max_gain

  finished = @ramps.find_where(ramp => at < ramp.end) else @ramps.size
  level = @level_after(finished)
  if finished == @ramps.size or at < @ramps[finished].start { return level }
  ramp = @ramps[finished]
  on_line(level, ramp.target, at - ramp.start, ramp.end - ramp.start)
}

// The gain once the first `count` ramps have ended.
pub spec fn Envelope.level_after(self, count: Int) -> Int {
  if 1 <= count <= @ramps.size { @ramps[count - 1].target } else { @initial }
}

// The point that's `elapsed` samples along a line, rounded toward `from`.
pub spec fn on_line(from: Int, to: Int, elapsed: Int, length: Int) -> Int {
  claim if 0 <= elapsed <= length { min(from, to) <= result <= max(from, to) }

  if length <= 0 { return from }
  if from <= to {
    from + (to - from) * elapsed / length
  } else {
    from - (from - to) * elapsed / length
  }
}

// A part of an envelope that's one straight line. It's level if `from` and `to` are the same.
pub data Span { start: Size, end: Size, from: Gain, to: Gain }

pub spec fn Span.gain_at(self, at: Int) -> Int { on_line(@from, @to, at - @start, @end - @start) }

// Returns the span that sample `at` is in. A level one is given from `at` on.
pub fn Envelope.span_at(self, at: Size) -> Span {
  require at < end_of_time
  claim result.start <= at < result.end
  claim every position in at..result.end { @gain_at(position) == result.gain_at(position) }

  finished = @ramps.partition_point(ramp => ramp.end <= at)
  level = if finished == 0 { @initial } else { @ramps[finished - 1].target }
  next = @ramps.get(finished)
    else return Span { start: at, end: end_of_time, from: level, to: level }
  if at < next.start {
    return Span { start: at, end: next.start, from: level, to: level }
  }

  Span { start: next.start, end: next.end, from: level, to: next.target }
}
