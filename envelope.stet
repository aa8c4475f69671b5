// How one stem's gain changes over time.
import ./fixed { Gain }

// The largest Size. Every sample comes before it.
pub const end_of_time = 1 << 56

// A straight line from the level at sample `start` to `target` at sample `end`. If the two are the
// same sample, the gain jumps there.
pub data Ramp { start: Size, end: Size, target: Gain } where start <= end

pub type Envelope { pub readonly initial: Gain, pub readonly ramps: List<Ramp> }
  // The ramps are in order, and don't overlap.
  claim every later in 0..@ramps.size {
    every earlier in 0..later { @ramps[earlier].end <= @ramps[later].start }
  }

pub fn Envelope.new(initial: Gain) -> Envelope { Envelope { initial, ramps: [] } }

// Adds a ramp after the others. Returns false, and adds nothing, if it starts before one has ended.
pub fn Envelope.add(edit self, ramp: Ramp) -> Bool {
  claim result == (old @ramps).all(earlier => earlier.end <= ramp.start)
  claim @ramps == if result { old @ramps + [ramp] } else { old @ramps }
  claim @initial == old @initial

  if @ramps.last() is some(previous) and previous.end > ramp.start { return false }
  @ramps.push(ramp)
  true
}

// A part of an envelope that's one straight line. It's level if `from` and `to` are the same.
pub data Span { start: Size, end: Size, from: Gain, to: Gain }

// Returns the span that sample `at` is in. A level one is given from `at` on.
pub fn Envelope.span_at(self, at: Size) -> Span {
  require at < end_of_time

  finished = @ramps.partition_point(ramp => ramp.end <= at)
  level = if finished == 0 { @initial } else { @ramps[finished - 1].target }
  next = @ramps.get(finished)
    else return Span { start: at, end: end_of_time, from: level, to: level }
  if at < next.start {
    return Span { start: at, end: next.start, from: level, to: level }
  }

  Span { start: next.start, end: next.end, from: level, to: next.target }
}
