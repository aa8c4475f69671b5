// Makes up a three-second episode in a temporary folder, and mixes it to episode-mix.stem.
import grants
import io
import math { tau }
import mixdown { Output, Report, Sample, Stem }

const sample_rate = 48_000

const sheet = """
  # The music fades in, ducks under the voice, and then comes back and fades out.
  stem music.stem gain 0
    ramp 0..24000 to 1
    ramp 43200..48000 to 0.25
    ramp 96000..100800 to 1
    ramp 120000..144000 to 0
  stem voice.stem gain 0
    ramp 48000..48480 to 1.2
    ramp 95520..96000 to 0
  """

// A sine wave at about half of full scale.
fn tone(hertz: F64, seconds: u8) -> Stem {
  samples = List.filled_by(Int(seconds) * sample_rate, i => {
    wave = (tau * hertz * F64(i) / F64(sample_rate)).sin()
    Sample((4_000_000.0 * wave).to_int() else panic("a sine is finite"))
  })

  Stem { sample_rate, samples }
}

fn print_report(report: Report) {
  levels = report.levels
  Console.print("{report.length} samples at {report.sample_rate} Hz")
  Console.print(
    if levels.peak_dbfs() is some(peak) { "peak {peak.to_fixed(1)} dBFS" } else { "silent" }
  )
  Console.print(
    if levels.first_clipped is some(first) {
      "{levels.clipped} samples clipped, from sample {first}"
    } else {
      "no clipping"
    }
  )
}

fn main() {
  report = io.with_temp_folder(folder => {
    io.save("{folder}/music.stem", tone(220.0, 3).encode())
    io.save("{folder}/voice.stem", tone(587.0, 2).encode())
    io.save("{folder}/mix.sheet", sheet)

    output = Output.new(grants.writable("."), "episode-mix.stem", max_bytes: 1_000_000)
    mixdown.render(grants.readable(folder), output)
  })

  print_report(report)
}
