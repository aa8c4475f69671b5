import ./envelope { Envelope, Ramp }
import ./fixed { Gain, Sample }
import ./track { Track }

// Each ramp is a start, an end and a target.
pub fn envelope_of(initial: Gain, ramps: [(Size, Size, Gain)]) -> Envelope {
  var envelope = Envelope.new(initial)
  for (start, end, target) in ramps {
    if not envelope.add(Ramp { start, end, target }) { panic("a test's ramps overlap") }
  }

  envelope
}

pub fn steady(gain: Gain, take samples: List<Sample>) -> Track {
  Track { envelope: Envelope.new(gain), samples }
}
