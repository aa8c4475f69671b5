// A mix that's saved as a WAV. cap.tests and saving.tests have its cap and its faults.
import system { Disk, FakeDisk, Fs }
import unix { FileControl, FileInfo }
import ../fixed { max_sample, min_sample }
import ../helpers { from_hex, stem_file }
import ../mixdown { Levels, Problem, Report }
import ../stem { SampleRate, Stem }
import ./fixtures {
  CutSketch, over_cap, refusal, refusal_message, render_to, voice, write_cuts, write_old_mix,
  write_session,
}

with Fs, Disk, FileInfo, FileControl = FakeDisk.new()

// What `stem voice.stem gain 1` gives as a WAV.
fn voice_wav() -> List<u8> {
  from_hex("""
    52494646 36000000 57415645 666d7420 10000000 01000100
    80bb0000 80320200 03001800 64617461 12000000
    0a0000 140000 1e0000 280000 320000 3c0000
    """)
}

test "a name that ends in .wav, in any case, gives a WAV" {
  write_session("stem voice.stem gain 1")
  name = each("episode.wav", "EPISODE.WAV", "take.2.Wav", "épisode.wAv", ".wav")
  expect render_to(name) == Report { sample_rate: 48_000, length: 6, levels: Levels { peak: 60 } }
  expect Fs.files[name] == voice_wav()
}

test "any other name gives the raw format" {
  write_session("stem voice.stem gain 1")
  name =
    each("episode.wav.stem", "episode.wave", "episodewav", "wav", "a.wav ", "a.wav/mix", "éwav")
  Fs.write_file("a.wav/other", "")
  _ = render_to(name, 34)
  expect Fs.files[name] == Fs.files["voice.stem"]
}

test "a WAV has a zero byte after an odd number of bytes of samples" {
  Fs.write_file("edge.stem", stem_file([-1, max_sample, min_sample], 44_100))
  Fs.write_file("mix.sheet", "stem edge.stem gain 1")
  report = render_to("episode.wav", block_size: each(1..=4))
  expect report == Report { sample_rate: 44_100, length: 3, levels: Levels { peak: 8_388_608 } }
  expect Fs.files["episode.wav"] == from_hex("""
    52494646 2e000000 57415645 666d7420 10000000 01000100
    44ac0000 cc040200 03001800 64617461 09000000
    ffffff ffff7f 000080 00
    """)
}

test "an empty mix is just a WAV's header" {
  write_session("stem empty.stem gain 1")
  _ = render_to("episode.wav")
  expect Fs.files["episode.wav"] == from_hex("""
    52494646 24000000 57415645 666d7420 10000000 01000100
    80bb0000 80320200 03001800 64617461 00000000
    """)
}

test "a WAV's sizes and report count in the mix's time" {
  write_session("stem loud.stem gain 2\n  play 0..end at 0:01")
  report = render_to("episode.wav", block_size: each(997, 65_536))
  levels = Levels { peak: 8_388_607, clipped: 1, first_clipped: 48_001 }
  expect report == Report { sample_rate: 48_000, length: 48_002, levels }
  bytes = Fs.files["episode.wav"]
  expect bytes.size == 144_050 and bytes.le32(4) == 144_042 and bytes.le32(40) == 144_006
  expect bytes[44..] == List.filled(144_000, u8(0)) + from_hex("c80000 ffff7f")
}

test "a stem is read as raw, whatever it's called" {
  write_session("stem take.wav gain 1")
  Fs.write_file("take.wav", Fs.files["voice.stem"])
  _ = render_to("episode.wav")
  expect Fs.files["episode.wav"] == voice_wav()
  expect refusal("take.wav") == Problem.output_is_input("take.wav")

  Fs.write_file("take.wav", voice_wav())
  write_old_mix("episode.wav")
  expect refusal_message("episode.wav")
    == "can't use take.wav: it doesn't begin with a stem's header"
}

test "a mix that's too long for a WAV is refused before anything is written, whatever the cap" {
  // A damaged name would ask for a raw mix, and this cap would let it take gigabytes.
  run_as_written()
  length = each(1_431_655_753, 1_431_655_766, 1 << 32, stem.max_length)
  write_session("stem sting.stem gain 1\nplay 0..end at {length - 2}")
  expect refusal_message("episode.wav", each(0, 1 << 56))
    == "the mix has {length} samples, and a WAV holds at most 1431655752"

  expect refusal() == over_cap(16 + 3 * length, 1_000_000)
}

test "a rate that's too high for a WAV is refused before anything is written, but not as raw" {
  sample_rate = each(SampleRate(1_431_655_766), 4_294_967_295)
  Fs.write_file("fast.stem", stem_file([1], sample_rate))
  Fs.write_file("mix.sheet", "stem fast.stem gain 1")
  expect refusal_message("episode.wav")
    == "the mix is at {sample_rate} Hz, and a WAV's rate is at most 1431655765 Hz"

  _ = render_to("out.stem")
  expect Fs.files["out.stem"] == Fs.files["fast.stem"]
}

test "a WAV's rate is refused ahead of its length, and its length ahead of its cap" {
  write_session("stem voice.stem gain 1\n  play 0..end at 1431655753")
  write_old_mix("episode.wav")
  expect refusal_message("episode.wav", 100)
    == "the mix has 1431655759 samples, and a WAV holds at most 1431655752"

  Fs.write_file("voice.stem", stem_file(voice, 1_431_655_766))
  expect refusal_message("episode.wav", 100)
    == "the mix is at 1431655766 Hz, and a WAV's rate is at most 1431655765 Hz"
}

// Reads a WAV as a player does, by walking its chunks and believing the sizes that they give.
fn play_wav(bytes: [u8]) -> Stem {
  expect bytes[..4] == "RIFF".bytes and bytes[8..12] == "WAVE".bytes
  expect Int(bytes.load_le32(4)) == bytes.size - 8
  var chunks = Map<List<u8>, List<u8>>(), at = 12
  while at < bytes.size {
    size = Int(bytes.load_le32(at + 4))
    chunks[copy bytes[at..at + 4]] = copy bytes[at + 8..at + 8 + size]
    at += 8 + size + size % 2
  }

  expect at == bytes.size and chunks.size == 2
  details = chunks["fmt ".bytes]
  sample_rate = SampleRate(details.load_le32(4))
  expect details.le16(0) == 1 and details.le16(2) == 1 and details.le16(14) == 24
  expect details.le32(8) == 3 * sample_rate and details.le16(12) == 3
  Stem { sample_rate, samples: stem.decode_samples(chunks["data".bytes]) }
}

test "a player gets the raw mix's rate and samples from a WAV, and the report is the same" (
  first: CutSketch,
  others: List<CutSketch>,
  rate_choice: u8,
  size: u8,
) {
  sample_rate = [SampleRate(1), 44_100, 48_000, 192_000, 1_431_655_765][rate_choice % 5]
  write_cuts([first] + others.first_items(2), sample_rate)
  expected = render_to("out.stem", block_size: 65_536)
  expect render_to("out.wav", block_size: Int(size % 20) + 1) == expected
  expect play_wav(Fs.files["out.wav"]) == Stem.decode(Fs.files["out.stem"])
}
