const geometry = Geometry { block_size: 4096, block_count: 512, program_size: 16 }

test "a record reads back as it was written" (record: Record, is_last: Bool) {
  Encoded { bytes, size } = record.encode(is_last)
  expect decode(bytes) == record
  expect fixed_size(bytes[0]) == size and ends_commit(bytes[0]) == is_last
  expect record.size() == size + record.name_size()
  expect bytes[size..].all(byte => byte == 0)
}

test "a file's new contents take twelve bytes" {
  encoded = Record.update(0x0102, :file(SkipList { head: 7, size: 0x0304 })).encode(true)
  expect encoded.bytes[..encoded.size] == [0x83, 0, 2, 1, 7, 0, 0, 0, 4, 3, 0, 0]
}

test "erased bytes aren't a record or a header" {
  byte = each(u8(0), 0xff)
  expect fixed_size(byte) is none and decode([byte; max_record_size]) is none
  expect decode_header([byte; header_size], geometry) == :invalid
}

test "a header reads back, but only with its own geometry" (header: Header) {
  bytes = header.encode(geometry)
  expect decode_header(bytes, geometry) == :valid(header)

  other = FoundHeader.other_geometry(header)
  expect decode_header(bytes, Geometry { ..geometry, block_size: 2048 }) == other
  expect decode_header(bytes, Geometry { ..geometry, block_count: 511 }) == other
  expect decode_header(bytes, Geometry { ..geometry, program_size: 1 }) == other
}

test "a header with a damaged byte is invalid" {
  var bytes = Header { revision: 3, epoch: 2, ordinal: 1 }.encode(geometry)
  bytes[each(0..header_size)] ^= 0x10
  expect decode_header(bytes, geometry) == :invalid
}
