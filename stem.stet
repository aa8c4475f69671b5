// The raw format of a stem, which a mix is written in too. Every number is little-endian.
//
//     bytes 0 to 3    "STEM"
//     bytes 4 to 7    the samples per second
//     bytes 8 to 15   the number of samples
//     the rest        three bytes for each sample, in two's complement
import ./fixed { Sample }

const magic = "STEM"
pub const header_size = 16
pub const sample_size = 3

pub type SampleRate = u32 where it >= 1

// The most samples that fit in a file whose size is a Size.
pub const max_length = ((1 << 56) - header_size) / sample_size

// A number of samples.
pub type Length = Int where 0 <= it <= max_length

pub data Header { sample_rate: SampleRate, length: Length }

pub data Stem { sample_rate: SampleRate, samples: List<Sample> }

pub type Flaw = not_a_stem | no_sample_rate | wrong_size

Flaw is Shown {
  fn text(self) -> LogLine {
    match self {
      :not_a_stem => "it doesn't begin with a stem's header"
      :no_sample_rate => "its sample rate is 0"
      :wrong_size => "its size doesn't match the number of samples in its header"
    }
  }
}

// Where a sample begins in a file, which is also the size of a file that ends just before it.
pub fn offset_of(position: Length) -> Size { header_size + sample_size * position }

// Reads the header from the first bytes of a file that has `file_size` bytes in all.
pub fn decode_header(bytes: [u8], file_size: Int) -> Header fails Flaw {
  claim if succeeds { has_header(bytes, result.sample_rate, result.length) }
  claim if succeeds { file_size == 16 + 3 * result.length }
  claim if fails flaw { has_flaw(bytes, file_size, flaw) }

  if bytes.size < header_size or not bytes.starts_with(magic) { fail :not_a_stem }
  sample_rate = SampleRate.of(bytes.load_le32(4)) else fail :no_sample_rate
  length = Length.of(bytes.load_le64(8)) else fail :wrong_size

  // Otherwise a copy that was cut short, or a recording that's still growing, would lose its end.
  if file_size != offset_of(length) { fail :wrong_size }
  Header { sample_rate, length }
}

pub fn encode_header(header: Header) -> List<u8> {
  claim result.size == 16 and has_header(result, header.sample_rate, header.length)

  var bytes = copy magic.bytes
  bytes.put_le32(header.sample_rate)
  bytes.put_le64(u64(header.length))
  bytes
}

pub simd fn decode_samples(bytes: [u8]) -> List<Sample> {
  require bytes.size % sample_size == 0
  claim has_samples(bytes, result)

  List.filled_by(bytes.size / sample_size, i => {
    at = sample_size * i
    Sample(i32(bytes[at]) + i32(bytes[at + 1]) * 256 + i32(i8.wrap(bytes[at + 2])) * 65_536)
  })
}

pub simd fn encode_samples(samples: [Sample]) -> List<u8> {
  claim has_samples(result, samples)

  var bytes = List.filled(sample_size * samples.size, u8(0))
  for i, sample in samples {
    at = sample_size * i
    bytes[at] = u8.wrap(sample)
    bytes[at + 1] = u8.wrap(sample >> 8)
    bytes[at + 2] = u8.wrap(sample >> 16)
  }

  bytes
}

// Reads the bytes of a whole file.
pub fn Stem.decode(bytes: [u8]) -> Stem fails Flaw {
  claim if succeeds { is_file_of(bytes, result.sample_rate, result.samples) }
  claim if fails flaw { has_flaw(bytes, bytes.size, flaw) }

  header = decode_header(bytes, bytes.size)
  Stem { sample_rate: header.sample_rate, samples: decode_samples(bytes[header_size..]) }
}

// Returns the bytes of a whole file.
pub fn Stem.encode(self) -> List<u8> {
  claim is_file_of(result, @sample_rate, @samples)

  header = Header { sample_rate: @sample_rate, length: @samples.size }
  encode_header(header) + encode_samples(@samples)
}

// The format, as the claims define it. It shares no constant with the code.

// Whether these are all the bytes of the file that has this rate and these samples.
pub spec fn is_file_of(bytes: [u8], sample_rate: Int, samples: [Sample]) -> Bool {
  has_header(bytes, sample_rate, samples.size) and has_samples(bytes[16..], samples)
}

pub spec fn has_header(bytes: [u8], sample_rate: Int, length: Int) -> Bool {
  bytes.size >= 16
    and bytes[..4] == "STEM".bytes
    and little_endian(bytes[4..8]) == sample_rate
    and little_endian(bytes[8..16]) == length
}

pub spec fn has_samples(bytes: [u8], samples: [Sample]) -> Bool {
  bytes.size == 3 * samples.size and every i in 0..samples.size { stored(bytes, i) == samples[i] }
}

// The value of the sample at an index, as the format defines it.
spec fn stored(bytes: [u8], index: Int) -> Int {
  require 0 <= index, 3 * index + 3 <= bytes.size

  unsigned =
    Int(bytes[3 * index]) + 256 * Int(bytes[3 * index + 1]) + 65_536 * Int(bytes[3 * index + 2])
  if unsigned < 1 << 23 { unsigned } else { unsigned - (1 << 24) }
}

// Whether a file of this size, which begins with these bytes, really has the flaw.
pub spec fn has_flaw(bytes: [u8], file_size: Int, flaw: Flaw) -> Bool {
  if bytes.size < 16 or bytes[..4] != "STEM".bytes { return flaw is :not_a_stem }
  match flaw {
    :not_a_stem => false
    :no_sample_rate => little_endian(bytes[4..8]) == 0
    :wrong_size => file_size != 16 + 3 * little_endian(bytes[8..16]) or file_size > 1 << 56
  }
}
