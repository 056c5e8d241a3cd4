// Formats a chip that has a volume of another geometry, as after an update of its firmware.

import random
import ../flash { Fault, Flash, Geometry }
import ../ram_flash { RamFlash, Tear }
import ../tinyfs { Volume }
import ./model { Tree }
import ./rig { tree_on_chip }

const sector_size = 256
const geometry = Geometry { block_size: sector_size, block_count: 32 }

type Small = Volume<16, 1>

with Flash = RamFlash.new(geometry)

// A driver whose blocks are each several of the chip's sectors.
type Grouped { block_size: Size }

fn Grouped.sector(self, block: u32, offset: Size) -> u32 {
  u32((Int(block) * @block_size + offset) / sector_size)
}

Grouped is Flash {
  fn read(self, block: u32, offset: Size, edit into: [u8]) fails Fault {
    for i in 0..into.size {
      Flash.read(@sector(block, offset + i), (offset + i) % sector_size, edit into[i..i + 1])
    }
  }

  fn program(self, block: u32, offset: Size, bytes: [u8]) fails Fault {
    for i, byte in bytes {
      Flash.program(@sector(block, offset + i), (offset + i) % sector_size, [byte])
    }
  }

  fn erase(self, block: u32) fails Fault {
    for offset in 0..@block_size by sector_size { Flash.erase(@sector(block, offset)) }
  }
}

test "a format for fewer blocks that's cut off at once leaves the files as they were" {
  var volume = Small.format(geometry)
  for version in 0..10 { volume.save("a", "version {version}") }
  before = tree_on_chip(geometry)

  Flash.cut_power_after(0, :second_half)
  expect Small.format(Geometry { ..geometry, block_count: 24 }) fails :flash_failed
  Flash.restore_power()
  expect tree_on_chip(geometry) == before
}

test "a volume of large blocks is gone after a format with small ones" {
  large = Geometry { block_size: 512, block_count: 16 }
  with Flash = Grouped { block_size: 512 } {
    var volume = Small.format(large)
    volume.save("a", "old")
  }

  _ = Small.format(geometry)
  with Flash = Grouped { block_size: 512 } { expect Small.mount(large) fails :wrong_geometry }
}

// These all have the chip's own block size.
const shapes: List<Geometry> = [
  geometry,
  Geometry { ..geometry, block_count: 24 },
  Geometry { ..geometry, program_size: 16 },
]

// Returns none if the mount is refused for its geometry.
fn tree_for(shape: Geometry) -> Tree? {
  tree_on_chip(shape) catch :wrong_geometry { return none }
}

test "after any run of cut-off formats, what mounts is the old volume or empty" (seed: u64) {
  var rng = random.new(seed)
  original = shapes[rng.below(shapes.size)]
  var volume = Small.format(original)

  // The volume's life ends in a cut too, so either block of its root may be torn.
  Flash.cut_power_after(rng.below(150), Tear.all[rng.below(5)])
  for version in 0..150 {
    volume.save("{version % 3}", "version {version}") catch :flash_failed { break }
  }

  Flash.restore_power()
  var survivor = tree_on_chip(original)
  for _ in 0..6 {
    wanted = shapes[rng.below(shapes.size)]
    Flash.cut_power_after(rng.below(10), Tear.all[rng.below(5)])
    _ = Small.format(wanted) catch :flash_failed {}
    is_finished = Flash.has_power()
    Flash.restore_power()

    for shape in shapes {
      found = tree_for(shape)
      if is_finished {
        expect found?.size == if shape == wanted { some(0) } else { none }
      }

      tree = found else continue
      expect tree.is_empty() or (shape == original and tree == survivor)

      // Once an empty volume has mounted, its blocks may be used, so the old one mustn't return.
      survivor = tree
    }
  }
}

test "only the geometry of the last format mounts, whatever the sizes of the blocks" {
  sizes = [256, 512, 1024]
  for _ in 0..3 {
    wanted = each(sizes)
    with Flash = Grouped { block_size: wanted } {
      var volume = Small.format(Geometry { block_size: wanted, block_count: 8 })
      expect volume.used_blocks() == 2
      if each(false, true) { volume.save("a", "contents") }
    }

    for block_size in sizes {
      found = with Flash = Grouped { block_size } {
        tree_for(Geometry { block_size, block_count: 8 })
      }

      expect (found is not none) == (block_size == wanted)
    }
  }
}
