import ./fixed { max_gain }
import ./helpers { envelope_of }
import ./plain

test "a block that's far into a very long ramp has the exact gains" {
  envelope = envelope_of(max_gain, [(7, end_of_time, 1)])
  start = each(1 << 32, (1 << 55) + 1, end_of_time - 4)
  var bus = Bus.new(start, start + 4)
  bus.add(envelope, [1, 1, 1, 1])
  expect bus.sums == List.filled_by(4, i => Int(plain.gain_at(envelope, start + i)))
}
