// The chip refuses to write some of the free blocks. A wake is a new mount and then a save.

import ../flash { Flash, Geometry }
import ../ram_flash { RamFlash }
import ../tinyfs { Volume }
import ./helpers { BadBlocks, load, pattern }

const geometry = Geometry { block_size: 4096, block_count: 256, program_size: 16 }

type Storage = Volume<256, 2>

with Flash = RamFlash.new(geometry)

fn blocks(from: Size, count: Size) -> List<u32> { List.filled_by(count, i => u32(from + i)) }

test "every wake gets past a block that won't erase" {
  set_time_limit(120s)
  with Flash = BadBlocks { unerasable: [each(u32(2), 200, 255)] } {
    _ = Storage.format(geometry)
    for wake in 1..=3000 { Storage.mount(geometry).save("/boots", u32(wake).le_bytes()) }

    var volume = Storage.mount(geometry)
    expect load(edit volume, "/boots") == u32(3000).le_bytes()
  }
}

test "a file gets past eight in a row, and takes every good block" {
  with Flash = BadBlocks { unerasable: blocks(100, 8) } {
    var volume = Storage.format(geometry)
    volume.save("/firmware", pattern(1_000_000))
    expect volume.used_blocks() == 248
    expect volume.save("/boots", "1234") fails :flash_failed

    volume.remount()
    expect load(edit volume, "/firmware") == pattern(1_000_000) and volume.stat("/boots") is none
    volume.remove("/firmware")
    expect volume.save("/boots", "1234") succeeds
  }
}
