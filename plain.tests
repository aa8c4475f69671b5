import ./fixed { max_gain }
import ./helpers { envelope_of, playlist_of, steady }

fn gains(envelope: Envelope, count: Size) -> List<Gain> {
  List.filled_by(count, at => gain_at(envelope, at))
}

test "a ramp leaves its level at its start, and holds its target from its end" {
  expect gains(envelope_of(100, [(2, 6, 500)]), 8) == [100, 100, 100, 200, 300, 400, 500, 500]
}

test "a ramp rounds toward the level that it left" {
  expect gains(envelope_of(0, [(0, 3, 10), (3, 6, 0)]), 7) == [0, 3, 6, 10, 7, 4, 0]
}

test "a ramp of no length is a jump, and the next ramp starts from it" {
  expect gains(envelope_of(9, [(1, 1, 5), (1, 1, 0), (1, 3, 8)]), 4) == [9, 0, 4, 8]
}

test "the longest ramp doesn't overflow" {
  expect gain_at(envelope_of(0, [(0, 1 << 56, max_gain)]), 1 << 55) == max_gain / 2
}

test "the mix is as long as the longest track" {
  mixed = mix([steady(unity, [1]), steady(unity / 2, [20, -40, 60]), steady(unity, [])])
  expect mixed == Mix { samples: [11, -20, 30], levels: Levels { peak: 30 } }
  expect mix([]).samples.is_empty()
}

test "the sum is rounded once, and a half rounds up" {
  expect mix([steady(unity / 2, [1, -1, 3, -3])]).samples == [1, 0, 2, -1]
  expect mix([steady(unity / 2, [1]), steady(unity / 2, [1])]).samples == [1]
}

test "only what's beyond full scale is clipped" {
  loud = steady(unity, [max_sample, min_sample, max_sample, min_sample])
  mixed = mix([loud, steady(unity, [0, 0, 1, -1])])
  expect mixed.samples == loud.samples
  expect mixed.levels == Levels { peak: 8_388_608, clipped: 2, first_clipped: 2 }
}

test "loud tracks that cancel out don't clip" {
  mixed = mix([steady(max_gain, [max_sample]), steady(max_gain, [1 - max_sample])])
  expect mixed == Mix { samples: [64], levels: Levels { peak: 64 } }
}

test "a cut stem is silent outside its plays, and ends with the last" {
  playlist = playlist_of([(2, 4, 1), (0, 1, 3), (2, 3, 6)])
  expect cut([10, 20, 30, 40, 50], playlist) == [0, 30, 40, 10, 0, 0, 30]
  expect cut([10, 20], Playlist.whole(2)) == [10, 20]
}
