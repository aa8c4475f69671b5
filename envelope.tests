test "a ramp may start where the last one ends, and no sooner" {
  var envelope = Envelope.new(0)
  expect envelope.add(Ramp { start: 10, end: 20, target: 1 })
  expect not envelope.add(Ramp { start: 19, end: 30, target: 2 })
  expect not envelope.add(Ramp { start: 0, end: 5, target: 3 })
  expect envelope.add(Ramp { start: 20, end: 20, target: 4 })
  expect envelope.ramps.map(ramp => ramp.target) == [1, 4]
}
