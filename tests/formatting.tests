// Formats a chip that has a volume of another geometry, as after an update of its firmware.

import ../flash { Fault, Flash, Geometry }
import ../ram_flash { RamFlash }
import ../tinyfs { Volume }
import ./rig { tree_on_chip }

const sector_size = 256
const geometry = Geometry { block_size: sector_size, block_count: 32 }

type Small = Volume<16, 1>

with Flash = RamFlash.new(geometry)

// A driver whose blocks are each several of the chip's sectors.
type Grouped { block_size: Size }

fn Grouped.sector(self, block: u32, offset: Size) -> u32 {
  u32((Int(block) * @block_size + offset) / sector_size)
}

Grouped is Flash {
  fn read(self, block: u32, offset: Size, edit into: [u8]) fails Fault {
    for i in 0..into.size {
      Flash.read(@sector(block, offset + i), (offset + i) % sector_size, edit into[i..i + 1])
    }
  }

  fn program(self, block: u32, offset: Size, bytes: [u8]) fails Fault {
    for i, byte in bytes {
      Flash.program(@sector(block, offset + i), (offset + i) % sector_size, [byte])
    }
  }

  fn erase(self, block: u32) fails Fault {
    for offset in 0..@block_size by sector_size { Flash.erase(@sector(block, offset)) }
  }
}

test "a format for fewer blocks that's cut off at once leaves the files as they were" {
  var volume = Small.format(geometry)
  for version in 0..10 { volume.save("a", "version {version}") }
  before = tree_on_chip(geometry)

  Flash.cut_power_after(0, :second_half)
  expect Small.format(Geometry { ..geometry, block_count: 24 }) fails :flash_failed
  Flash.restore_power()
  expect tree_on_chip(geometry) == before
}

test "a volume of large blocks is gone after a format with small ones" {
  large = Geometry { block_size: 512, block_count: 16 }
  with Flash = Grouped { block_size: 512 } {
    var volume = Small.format(large)
    volume.save("a", "old")
  }

  _ = Small.format(geometry)
  with Flash = Grouped { block_size: 512 } { expect Small.mount(large) fails :wrong_geometry }
}
