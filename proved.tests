import ./fixed { max_gain, max_sample, min_sample, unity }
import ./helpers { Sketch, envelope_of, steady }

test "ramps cross the edges of blocks of every size" {
  ramps = envelope_of(unity, [(3, 20, 5), (20, 20, 3 * unity), (20, 27, 0), (31, 99, max_gain)])
  tracks = [
    Track { envelope: ramps, samples: List.filled_by(40, i => Sample(min_sample + i * 400_009)) },
    steady(unity / 3, List.filled(25, Sample(max_sample))),
  ]

  expect mix_in_blocks(tracks, each(1..=41)) == plain.mix(tracks)
}

test "blocks give what the plain loop gives" (sketches: List<Sketch>, size: u8) {
  tracks = sketches.map(sketch => sketch.track())
  expect mix_in_blocks(tracks, Int(size % 20) + 1) == plain.mix(tracks)
}

test "the most tracks at the most gain saturate, and don't wrap" {
  tracks = List.filled(max_tracks, steady(max_gain, [0, max_sample, min_sample]))
  mixed = mix_in_blocks(tracks, 2)
  expect mixed.samples == [0, max_sample, min_sample]
  expect mixed.levels == Levels { peak: 8_388_608, clipped: 2, first_clipped: 1 }
}
