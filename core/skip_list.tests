import ../flash { Flash, Geometry }
import ../ram_flash { RamFlash }

const geometry = Geometry { block_size: 256, block_count: 1100 }

with Flash = RamFlash.new(geometry)

// The distances that a block's pointers should cover, worked out the slow way.
fn distances(index: Int) -> List<Int> {
  var found = List<Int>(), distance = 1
  while distance <= index and index % distance == 0 {
    found.push(distance)
    distance *= 2
  }

  found
}

test "a file's bytes fill each block after its pointers, with no gaps" {
  block_size = each(256, 264, 4096)
  var position = 0
  for index in 0..70 {
    for offset in 4 * distances(index).size..block_size {
      expect locate(position, block_size) == Spot { index, offset }
      position += 1
    }
  }
}

// Scatters a file's blocks over the chip.
fn block_for(index: Int) -> u32 { u32(index * 7 % geometry.block_count) }

fn build(edit device: Device<16>, blocks: Int) -> SkipList {
  var list = SkipList {}
  for index in 0..blocks {
    var writer = device.erase(block_for(index))
    list.link_next(edit device, edit writer)
    list = SkipList { head: writer.block, size: list.size + 256 - writer.offset() }
    writer.flush(edit device)
  }

  list
}

test "blocks point backward at power-of-two distances" {
  var device = Device<16>.new(geometry)
  _ = build(edit device, 130)
  for index in 0..130 {
    for level, distance in distances(index) {
      pointer = Flash.bytes.load_le32(Int(block_for(index)) * 256 + 4 * level)
      expect pointer == block_for(index - distance)
    }
  }
}

test "any of a thousand blocks is found in at most twenty reads" {
  var device = Device<16>.new(geometry)
  list = build(edit device, each(1000, 1024, 1025))
  for index in 0..1000 {
    reads = Flash.usage.reads
    expect list.find_block(edit device, index) == block_for(index)
    expect Flash.usage.reads - reads <= 20
  }
}

test "each block is visited once" {
  var device = Device<16>.new(geometry), visited = List<u32>()
  blocks = each(0..10)
  build(edit device, blocks).each_block(edit device, block => visited.push(block))
  expect visited.reversed() == List.filled_by(blocks, block_for)
}

test "a prefix ends in the block that has its last byte" {
  var device = Device<16>.new(geometry)
  list = build(edit device, 5)
  expect list.prefix(edit device, 0) == SkipList {}
  expect list.prefix(edit device, 256) == SkipList { head: block_for(0), size: 256 }
  expect list.prefix(edit device, 257) == SkipList { head: block_for(1), size: 257 }
}

test "a list that's longer than the chip is damaged" {
  var device = Device<16>.new(geometry)
  expect SkipList { size: max_file_size }.each_block(edit device, _ => {}) fails :corrupt
}
