// Measures how 10,000 wakes wear a chip. A wake is a new mount and then one call.

import tinyfs { Volume, WearLimit }
import tinyfs/flash { BlockCount, Flash, Geometry }
import tinyfs/ram_flash { RamFlash, Usage }

type Storage = Volume<256, 2>

const geometry = Geometry { block_size: 4096, block_count: 256, program_size: 16 }
const limits: List<WearLimit?> = [none, 100, 20, 4]

table Job | title: Str {
  root    | "save /boots"
  nested  | "save /a/b/boots"
  rename  | "rename between two"
}

fn run(job: Job, limit: WearLimit?) {
  var volume = Storage.format(geometry)
  if job != :root {
    for path in ["/a", "/a/b", "/a/b/x", "/a/b/y"] { volume.make_directory(path) }
    volume.save("/a/b/x/f", "f")
  }

  paths = ["/a/b/x/f", "/a/b/y/f"]
  for wake in 0..10_000 {
    volume = Storage.mount(geometry)
    volume.set_wear_limit(limit)
    match job {
      :root => volume.save("/boots", u32(wake).le_bytes())
      :nested => volume.save("/a/b/boots", u32(wake).le_bytes())
      :rename => volume.rename(paths[wake % 2], paths[1 - wake % 2])
    }
  }
}

// The blocks of a chip, and the size of a file on it that never changes.
const crowds: List<(BlockCount, Size)> = [
  (84, 0),
  (256, 700_000),
  (35, 0),
  (256, 900_000),
  (4096, 8 << 20),
  (4096, 16_540_000),
  (4096, 16_650_000),
]

fn measure_beside(block_count: BlockCount, size: Size) -> List<Int> {
  shape = Geometry { ..geometry, block_count }
  var chip = RamFlash.new(shape)
  used = with Flash = edit chip {
    var volume = Storage.format(shape)
    volume.save("/firmware", List.filled(size, u8(1)))
    volume.used_blocks()
  }

  before = copy chip.erase_counts
  chip.usage = Usage {}
  with Flash = edit chip {
    for wake in 0..10_000 { Storage.mount(shape).save("/boots", u32(wake).le_bytes()) }
  }

  most = List.filled_by(block_count, block => chip.erase_counts[block] - before[block]).max() else 0
  free = block_count - used
  [block_count, free, most, chip.usage.erases / free, chip.usage.bytes_read / 10_000]
}

fn main() {
  Console.print(row("", ["limit", "most worn", "anchor", "median", "all erases"]))
  for job in Job.all {
    for limit in limits {
      var chip = RamFlash.new(geometry)
      with Flash = edit chip { run(job, limit) }
      counts = chip.erase_counts.sorted()
      anchor = max(chip.erase_counts[0], chip.erase_counts[1])
      numbers = [counts[counts.size - 1], anchor, counts[counts.size / 2], chip.usage.erases]
      name = limit.map(erases => erases.with_commas()) else "none"
      Console.print(row(job.title, [name] + numbers.map(number => number.with_commas())))
    }
  }

  Console.print(row("", ["blocks", "free", "most worn", "even share", "bytes read"]))
  for (block_count, size) in crowds {
    numbers = measure_beside(block_count, size)
    Console.print(row("beside {size.with_commas()}", numbers.map(number => number.with_commas())))
  }
}

fn row(title: Str, cells: [Text]) -> Text {
  title.pad_end(20) + cells.map(cell => cell.pad_start(12)).join("")
}
