// The formats that a mix is saved in. They have the same samples, and differ in what's around them.
import ./problem { Problem }
import ./stem { Header, Length }
import ./wav

pub type Format = raw | wav

pub fn Format.of_name(name: Str) -> Format {
  if name.lower_ascii().ends_with(".wav") { :wav } else { :raw }
}

pub fn Format.can_hold(self, header: Header) -> Bool { self is :raw or wav.can_hold(header) }

// A WAV whose numbers had wrapped around would play too short, or at the wrong pitch.
pub fn Format.check(self, header: Header) fails Problem {
  if @can_hold(header) { return }
  if header.sample_rate > wav.max_sample_rate { fail Problem.too_fast_for_wav(header.sample_rate) }
  fail Problem.too_long_for_wav(header.length)
}

pub fn Format.file_size(self, header: Header) -> Size {
  require @can_hold(header)

  match self {
    :raw => stem.offset_of(header.length)
    :wav => wav.file_size(header.length)
  }
}

pub fn Format.encode_header(self, header: Header) -> List<u8> {
  require @can_hold(header)

  match self {
    :raw => stem.encode_header(header)
    :wav => wav.encode_header(header)
  }
}

// Whether a zero byte follows this many samples.
pub fn Format.is_padded(self, length: Length) -> Bool { self is :wav and wav.is_padded(length) }
