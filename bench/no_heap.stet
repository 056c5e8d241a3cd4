// Makes every call of the package with a driver that has no heap, so that it can be proved that the
// package needs none either. The same calls show which code can reach the chip.

import tinyfs { Volume }
import tinyfs/flash { Fault, Flash, Geometry }
import ../core/device { Device, Writer }
import ../core/log { Commit }
import ../core/store { Store }

const block_size = 256
const block_count = 24
const geometry = Geometry { block_size, block_count }

type Chip { blocks: [[u8; block_size]; block_count] = [[0xff; block_size]; block_count] }

Chip is Flash {
  fn read(self, block: u32, offset: Size, edit into: [u8]) fails Fault {
    into.copy_from(@blocks[block][offset..offset + into.size])
  }

  fn program(edit self, block: u32, offset: Size, bytes: [u8]) fails Fault {
    @blocks[block][offset..offset + bytes.size].copy_from(bytes)
  }

  fn erase(edit self, block: u32) fails Fault { @blocks[block].fill(0xff) }
}

fn use_everything() -> Bool {
  claim never allocates

  // Only a writer programs the chip, and a writer only starts on an erased block or in an append.
  claim never uses Chip.program except [Writer.put, Writer.flush]
  claim never uses Writer.resume except [Writer.start, Commit.after]
  claim never uses Commit.after except [Store.commit]

  with Flash = Chip {} {
    _ = Volume<64, 2>.format(geometry)
    var volume = Volume<64, 2>.mount(geometry), buffer = [u8(0); 2]
    volume.make_directory("d")
    volume.save("a", "abc")
    file = volume.open("a", :update)
    volume.seek(file, 1)
    volume.write(file, "x")
    volume.resize(file, volume.size(file) + volume.position(file))
    volume.sync(file)
    _ = volume.read(file, edit buffer)
    volume.close(file)
    volume.discard(file)
    volume.rename("a", "d/b")
    volume.remount()

    var listing = volume.list("d")
    is_listed = volume.next_entry(edit listing)?.name() == "b"
    volume.remove("d/b")
    is_removed = volume.stat("d/b") is none and volume.used_blocks() == 4

    // These move both directories, and the root's move takes two blocks.
    volume.set_wear_limit(4)
    for _ in 0..8 {
      volume.remount()
      for path in ["a", "d/b"] { volume.save(path, []) }
    }

    has_moved = volume.wear_limit() == 4 and volume.used_blocks() == 6
    var reader = Volume<64, 2>.mount_read_only(geometry)
    is_listed and is_removed and has_moved and reader.is_read_only() and reader.used_blocks() == 6
  }
}

fn main() -> u8 {
  if use_everything() { 0 } else { 1 }
}

expect use_everything()
