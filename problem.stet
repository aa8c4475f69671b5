import ./sheet { BadLine }
import ./stem { Flaw, SampleRate }
import ./wav

// Why a mix was refused.
pub type Problem =
  | bad_sheet(BadLine)
  | no_stems
  | bad_stem(BadStem)
  | different_rate(DifferentRate)
  | not_a_file(Text)
  | changed(Text)
  | over_cap(OverCap)
  | output_is_input(Text)
  | too_long_for_wav(Size)
  | too_fast_for_wav(SampleRate)
  | output_may_be_input(Text)

pub data BadStem { name: Text, flaw: Flaw }

// `expected` is the rate of the first stem on the sheet.
pub data DifferentRate { name: Text, sample_rate: SampleRate, expected: SampleRate }

// Both sizes are of the whole file, with its header and any padding.
pub data OverCap { needed_bytes: Size, max_bytes: Size }

Problem is Shown {
  fn text(self) -> LogLine {
    match self {
      :bad_sheet(bad) => "line {bad.line} of the mix sheet: {bad.mistake}"
      :no_stems => "the mix sheet names no stems"
      :bad_stem(bad) => "can't use {bad.name}: {bad.flaw}"
      :different_rate(odd) => "can't use {odd.name}: it's at {odd.sample_rate} Hz, and the first stem is at {odd.expected} Hz"
      :not_a_file(name) => "can't use {name}: it isn't a regular file"
      :changed(name) => "the file {name} changed during the render"
      :over_cap(over) => "the mix needs {over.needed_bytes} bytes, and its cap is {over.max_bytes}"
      :output_is_input(name) => "the output {name} is the mix sheet or one of its stems"
      :too_long_for_wav(length) =>
        "the mix has {length} samples, and a WAV holds at most {wav.max_length}"
      :too_fast_for_wav(sample_rate) =>
        "the mix is at {sample_rate} Hz, and a WAV's rate is at most {wav.max_sample_rate} Hz"
      :output_may_be_input(name) => "the output {name} is named like the mix sheet or one of its stems, and can't be seen to be in another folder"
    }
  }
}
