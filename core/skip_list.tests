import ../flash { Flash, Geometry }
import ../ram_flash { RamFlash }

const geometry = Geometry { block_size: 256, block_count: 1100 }

with Flash = RamFlash.new(geometry)

// The distances that a block's pointers should cover, worked out the slow way.
fn distances(index: Int) -> List<Int> {
  var found = List<Int>(), distance = 1
  while distance <= index and index % distance == 0 {
    found.push(distance)
    distance *= 2
  }

  found
}

test "a file's bytes fill each block after its pointers, with no gaps" {
  // The last number is what the pointers should be padded to.
  (block_size, program_size, unit) = each(
    (256, 1, 4),
    (264, 6, 4),
    (4096, 4, 4),
    (256, 8, 8),
    (256, 16, 16),
    (256, 32, 4),
    (1024, 64, 64),
  )

  chip = Geometry { ..geometry, block_size, program_size }
  var position = 0
  for index in 0..70 {
    for offset in (4 * distances(index).size).round_up(unit)..block_size {
      expect locate(position, chip) == Spot { index, offset }
      position += 1
    }
  }
}

test "each block begins where the last one ended, up to the largest file" (far: FileSize) {
  chip = Geometry {
    ..geometry,
    block_size: each(256, 4096, 1 << 20),
    program_size: each(1, 16, 256),
  }

  position = each(far, max_file_size - far, max_file_size)
  Spot { index, offset } = locate(position, chip)
  start = data_offset(index, chip)
  expect 4 * distances(index).size <= start <= offset < chip.block_size
  expect bytes_before(index, chip) + offset - start == position
  expect bytes_before(index + 1, chip) - bytes_before(index, chip) == chip.block_size - start
}

// Scatters a file's blocks over the chip.
fn block_for(index: Int) -> u32 { u32(index * 7 % geometry.block_count) }

fn build(edit device: Device<16>, blocks: Int) -> SkipList {
  var list = SkipList {}
  for index in 0..blocks {
    var writer = Writer<16>.start(device.erase(block_for(index)))
    list.link_next(edit device, edit writer)
    list = SkipList { head: writer.block, size: list.size + 256 - writer.offset() }
    writer.flush(edit device)
  }

  list
}

test "blocks point backward at power-of-two distances" {
  var device = Device<16>.new(geometry)
  _ = build(edit device, 130)
  for index in 0..130 {
    for level, distance in distances(index) {
      pointer = Flash.bytes.load_le32(Int(block_for(index)) * 256 + 4 * level)
      expect pointer == block_for(index - distance)
    }
  }
}

test "any of a thousand blocks is found in at most twenty reads" {
  var device = Device<16>.new(geometry)
  list = build(edit device, each(1000, 1024, 1025))
  for index in 0..1000 {
    reads = Flash.usage.reads
    expect list.find_block(edit device, index) == block_for(index)
    expect Flash.usage.reads - reads <= 20
  }
}

test "each block of a list is visited once" {
  var device = Device<16>.new(geometry), visited = List<u32>()
  blocks = each(0..10)
  build(edit device, blocks).each_block(edit device, block => visited.push(block))
  expect visited.reversed() == List.filled_by(blocks, block_for)
}

test "a visit from a position stops at the block that has it" {
  var device = Device<16>.new(geometry), visited = List<u32>()
  (start, first) = each((255, 0), (256, 1), (507, 1), (508, 2), (756, 3), (1008, 4))
  blocks = each(0..7)
  build(edit device, blocks).each_block_from(edit device, start, block => visited.push(block))
  expect visited.reversed() == List.filled_by(blocks, block_for)[min(first, blocks)..]
}

test "a prefix ends in the block that has its last byte" {
  var device = Device<16>.new(geometry)
  list = build(edit device, 5)
  expect list.prefix(edit device, 0) == SkipList {}
  expect list.prefix(edit device, 256) == SkipList { head: block_for(0), size: 256 }
  expect list.prefix(edit device, 257) == SkipList { head: block_for(1), size: 257 }
}

test "a list that's longer than the chip is damaged" {
  var device = Device<16>.new(geometry)
  expect SkipList { size: max_file_size }.each_block(edit device, _ => {}) fails :corrupt
}
