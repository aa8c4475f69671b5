// A plain mono 24-bit PCM WAV, which a mix may be saved as. Every number is little-endian.
//
//     bytes 0 to 3     "RIFF"
//     bytes 4 to 7     the number of bytes in the rest of the file
//     bytes 8 to 15    "WAVEfmt "
//     bytes 16 to 23   16 in four bytes, then 1 (PCM) and 1 (mono) in two each
//     bytes 24 to 31   the samples per second, then the bytes per second, in four each
//     bytes 32 to 35   3 and 24, in two each
//     bytes 36 to 39   "data"
//     bytes 40 to 43   the number of bytes of samples
//     the rest         the samples as in the raw format, and a zero if they take an odd number
import ./fixed { Sample }
import ./stem { Header, Length, sample_size }

const header_size = 44

// The bytes per second, and the size of the rest of the file, each have to fit in four bytes. That
// size is always even.
pub const max_sample_rate = ((1 << 32) - 1) / sample_size
pub const max_length = ((1 << 32) - 2 - (header_size - 8)) / sample_size

pub fn can_hold(header: Header) -> Bool {
  header.sample_rate <= max_sample_rate and header.length <= max_length
}

// Whether a zero byte follows this many samples.
pub fn is_padded(length: Length) -> Bool { sample_size * length % 2 == 1 }

pub fn file_size(length: Length) -> Size {
  require length <= max_length
  claim result == size_of(length)

  header_size + sample_size * length + Int(is_padded(length))
}

pub fn encode_header(header: Header) -> List<u8> {
  require can_hold(header)
  claim result.size == 44 and has_header(result, header.sample_rate, header.length)

  var bytes = copy "RIFF".bytes
  bytes.put_le32(u32(file_size(header.length) - 8))
  bytes.extend("WAVEfmt ")
  bytes.put_le32(16)  // The size of the fields from here up to "data".
  bytes.put_le16(1)   // PCM
  bytes.put_le16(1)   // Mono
  bytes.put_le32(header.sample_rate)
  bytes.put_le32(sample_size * header.sample_rate)
  bytes.put_le16(sample_size)
  bytes.put_le16(8 * sample_size)
  bytes.extend("data")
  bytes.put_le32(u32(sample_size * header.length))
  bytes
}

// The format, as the claims define it. It shares no constant with the code.

// Whether these are all the bytes of the WAV that has this rate and these samples.
pub spec fn is_file_of(bytes: [u8], sample_rate: Int, samples: [Sample]) -> Bool {
  bytes.size == size_of(samples.size)
    and has_header(bytes, sample_rate, samples.size)
    and stem.has_samples(bytes[44..44 + 3 * samples.size], samples)
    and every i in 44 + 3 * samples.size..bytes.size { bytes[i] == 0 }
}

pub spec fn size_of(length: Int) -> Int { 44 + 3 * length + length % 2 }

pub spec fn has_header(bytes: [u8], sample_rate: Int, length: Int) -> Bool {
  bytes.size >= 44
    and bytes[..4] == "RIFF".bytes
    and little_endian(bytes[4..8]) == size_of(length) - 8
    and bytes[8..16] == "WAVEfmt ".bytes
    and little_endian(bytes[16..20]) == 16
    and little_endian(bytes[20..22]) == 1
    and little_endian(bytes[22..24]) == 1
    and little_endian(bytes[24..28]) == sample_rate
    and little_endian(bytes[28..32]) == 3 * sample_rate
    and little_endian(bytes[32..34]) == 3
    and little_endian(bytes[34..36]) == 24
    and bytes[36..40] == "data".bytes
    and little_endian(bytes[40..44]) == 3 * length
}
