// The formats that a mix is saved in. They have the same samples, and differ in what's around them.
import ./fixed { Sample }
import ./problem { Problem }
import ./reasons
import ./stem { Header, Length }
import ./wav

pub type Format = raw | wav

pub fn Format.of_name(name: Str) -> Format {
  claim result == format_for(name)

  if name.lower_ascii().ends_with(".wav") { :wav } else { :raw }
}

pub fn Format.can_hold(self, header: Header) -> Bool { self is :raw or wav.can_hold(header) }

// A WAV whose numbers had wrapped around would play too short, or at the wrong pitch.
pub fn Format.check(self, header: Header) fails Problem {
  claim succeeds == @can_hold(header)
  claim if fails problem { reasons.is_real_overflow(problem, self, header) }

  if @can_hold(header) { return }
  if header.sample_rate > wav.max_sample_rate { fail Problem.too_fast_for_wav(header.sample_rate) }
  fail Problem.too_long_for_wav(header.length)
}

pub fn Format.file_size(self, header: Header) -> Size {
  require @can_hold(header)
  claim result == @size_of(header.length)

  match self {
    :raw => stem.offset_of(header.length)
    :wav => wav.file_size(header.length)
  }
}

pub fn Format.encode_header(self, header: Header) -> List<u8> {
  require @can_hold(header)

  match self {
    :raw => stem.encode_header(header)
    :wav => wav.encode_header(header)
  }
}

// Whether a zero byte follows this many samples.
pub fn Format.is_padded(self, length: Length) -> Bool { self is :wav and wav.is_padded(length) }

// The claims are written in these terms.

// The format that's due to a file of this name.
pub spec fn format_for(name: [u8]) -> Format {
  is_wav = name.size >= 4
    and name[name.size - 4] == '.'
    and name[name.size - 3] is 'w' | 'W'
    and name[name.size - 2] is 'a' | 'A'
    and name[name.size - 1] is 'v' | 'V'
  if is_wav { :wav } else { :raw }
}

// Whether these are all the bytes of the file that has this rate and these samples.
pub spec fn Format.is_file_of(self, bytes: [u8], sample_rate: Int, samples: [Sample]) -> Bool {
  match self {
    :raw => stem.is_file_of(bytes, sample_rate, samples)
    :wav => wav.is_file_of(bytes, sample_rate, samples)
  }
}

pub spec fn Format.has_header(self, bytes: [u8], sample_rate: Int, length: Int) -> Bool {
  match self {
    :raw => stem.has_header(bytes, sample_rate, length)
    :wav => wav.has_header(bytes, sample_rate, length)
  }
}

// The number of bytes in a whole file that has this many samples.
pub spec fn Format.size_of(self, length: Int) -> Int {
  match self {
    :raw => 16 + 3 * length
    :wav => wav.size_of(length)
  }
}
