// Saves the longest mix that a WAV can hold, which takes 4.3 GB of a real disk for a moment.
import grants
import io
import ../mixdown { Output, Stem }

const file_size = 4_294_967_300

fn saves_longest(folder: Path) {
  io.save("{folder}/sting.stem", Stem { sample_rate: 48_000, samples: [1, -2] }.encode())
  io.save("{folder}/mix.sheet", "stem sting.stem gain 1\nplay 0..end\nplay 0..end at 1431655750")
  files = grants.readable(folder)
  _ = mixdown.render(files, Output.new(grants.writable(folder), "out.wav", file_size))

  start = files.read_bytes_at("out.wav", 0, 50)
  if start.le32(4) != u32(file_size - 8) or start.le32(40) != u32(file_size - 44) {
    panic("the header should have the file's sizes")
  }

  // A read that asks for a byte too many shows where the file ends.
  sting: List<u8> = [0x01, 0x00, 0x00, 0xfe, 0xff, 0xff]
  if start[44..] != sting or files.read_bytes_at("out.wav", file_size - 6, 7) != sting {
    panic("the samples should begin and end with the sting")
  }
}

fn main() {
  io.with_temp_folder(folder => saves_longest(folder)) catch io.Error { reason: :full, .. } {
    io.save("{Env.get("SKIP_FILE") else panic("the disk is full")}", "there's no room for 4.3 GB")
  }
}
