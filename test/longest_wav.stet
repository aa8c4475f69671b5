// Saves the longest mix that a WAV can hold, which takes 4.3 GB of a real disk for a moment.
import grants
import io
import ./helpers { check, skip_if_disk_is_full }
import ../mixdown { Output, Stem }

const file_size = 4_294_967_300

fn saves_longest(folder: Path) {
  io.save("{folder}/sting.stem", Stem { sample_rate: 48_000, samples: [1, -2] }.encode())
  io.save("{folder}/mix.sheet", "stem sting.stem gain 1\nplay 0..end\nplay 0..end at 1431655750")
  files = grants.readable(folder)
  _ = mixdown.render(files, Output.new(grants.writable(folder), "out.wav", file_size))

  start = files.read_bytes_at("out.wav", 0, 50)
  check(start.le32(4) == u32(file_size - 8), "the header has the size of the rest of the file")
  check(start.le32(40) == u32(file_size - 44), "the header has the size of the samples")

  // A read that asks for a byte too many shows where the file ends.
  sting: List<u8> = [0x01, 0x00, 0x00, 0xfe, 0xff, 0xff]
  check(start[44..] == sting, "the samples begin with the sting")
  check(files.read_bytes_at("out.wav", file_size - 6, 7) == sting, "the file ends with the sting")
}

fn main() {
  skip_if_disk_is_full("4.3 GB", () => io.with_temp_folder(folder => saves_longest(folder)))
}
