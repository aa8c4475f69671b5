import ./helpers { from_hex }

test "a header has the bytes that the format gives, and only the file's size counts the padding" {
  header = Header { sample_rate: 44_100, length: 3 }
  expect file_size(header.length) == 54
  expect encode_header(header) == from_hex("""
    52494646 2e000000 57415645 666d7420 10000000 01000100
    44ac0000 cc040200 03001800 64617461 09000000
    """)
}

test "the longest mix at the highest rate fills the header's fields" {
  expect encode_header(Header { sample_rate: 1_431_655_765, length: 1_431_655_752 }) == from_hex("""
    52494646 fcffffff 57415645 666d7420 10000000 01000100
    55555555 ffffffff 03001800 64617461 d8ffffff
    """)
}

// The samples of the longer one would fit. It's their padding that doesn't.
expect not can_hold(Header { sample_rate: 48_000, length: 1_431_655_753 })
expect not can_hold(Header { sample_rate: 1_431_655_766, length: 0 })
