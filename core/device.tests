import ../ram_flash { RamFlash }

const geometry = Geometry { block_size: 256, block_count: 4, program_size: 4 }

with Flash = RamFlash.new(geometry)

type Piece { bytes: List<u8>, is_flushed: Bool }

test "pieces of any size read back, with padding after each flush" (pieces: List<Piece>) {
  var device = Device<16>.new(geometry), expected = List<u8>()
  var writer = Writer<16>.start(device.erase(2))
  for piece in pieces {
    bytes = piece.bytes.first_items(256 - expected.size)
    writer.put(edit device, bytes)
    expected.extend(bytes)
    if piece.is_flushed {
      writer.flush(edit device)
      while expected.size % 4 != 0 { expected.push(0xff) }
    }

    // Reading one byte at a time goes through the cache, which mustn't be stale.
    var found = List.filled(writer.offset(), u8(0))
    for at in reverse 0..found.size { writer.read(edit device, at, edit found[at..at + 1]) }
    expect found == expected
  }
}

test "neighboring reads share one call of the chip, until their block changes" {
  var device = Device<16>.new(geometry), byte = [u8(0); 1]
  var writer = Writer<16>.start(device.erase(1))
  reads = Flash.usage.reads
  for offset in 0..16 { device.read(1, offset, edit byte) }
  expect Flash.usage.reads - reads == 1

  writer.put(edit device, [7])
  writer.flush(edit device)
  device.read(1, 0, edit byte)
  expect byte == [7]
}

test "one programmed byte is seen, wherever it is in a range" {
  var device = Device<16>.new(geometry)
  _ = device.erase(1)
  at = each(0..256)
  Flash.damage(256 + at, 1)
  expect device.looks_programmed(1, 10, 100) == (10 <= at < 110)
}

test "a block that isn't on the chip is reported as damage" {
  var device = Device<16>.new(geometry), byte = [u8(0); 1]
  expect device.read(4, 0, edit byte) fails :corrupt
  expect device.erase(4) fails :corrupt
}

test "after a fault the device stays stopped, even if the chip recovers" {
  var device = Device<16>.new(geometry), byte = [u8(0); 1]
  device.read(0, 0, edit byte)
  Flash.cut_power_after(0, :unchanged)
  expect device.erase(1) fails :flash_failed
  Flash.restore_power()
  expect device.erase(1) fails :flash_failed
  expect device.read(0, 0, edit byte) fails :flash_failed
}

test "a restarted device runs again, and still suspects the block that refused a program" {
  var device = Device<16>.new(geometry)
  var writer = Writer<16>.start(device.erase(2))
  Flash.cut_power_after(0, :unchanged)
  expect writer.put(edit device, [u8(7); 16]) fails :flash_failed
  Flash.restore_power()

  device = device.restarted()
  expect device.suspect == 2 and device.erase(1) succeeds
}

test "a read-only device refuses to erase or program, and goes on reading" {
  var writable = Device<16>.new(geometry), byte = [u8(0); 1]
  var writer = Writer<16>.start(writable.erase(1))
  var device = Device<16>.new(geometry, is_read_only: true)
  before = Flash.usage
  expect device.erase(1) fails :read_only
  writer.put(edit device, [7])
  expect writer.flush(edit device) fails :read_only
  expect Flash.usage == before

  device.read(1, 0, edit byte)
  expect byte == [0xff]
}
