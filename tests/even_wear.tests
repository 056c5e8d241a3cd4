// How evenly the blocks wear, with restarts and without. A wake is a new mount and then one call.

import random { Rng }
import ../flash { Flash, Geometry }
import ../ram_flash { RamFlash }
import ../tinyfs { Volume }
import ./helpers { BadBlocks, count_wakes, load, long, pattern }
import ./layout { pairs_of }

const geometry = Geometry { block_size: 4096, block_count: 256, program_size: 16 }
const fine_geometry = Geometry { block_size: 4096, block_count: 2048, program_size: 8 }

type Storage = Volume<256, 2>

with Flash = RamFlash.new(geometry)

test "a counter in the root wears no block much" {
  set_time_limit(120s)
  _ = Storage.format(geometry)
  count_wakes<256>(geometry, "/boots", 10_000)

  var volume = Storage.mount(geometry)
  expect load(edit volume, "/boots") == u32(10_000).le_bytes() and volume.used_blocks() == 5
  expect Flash.erase_counts.all(count => count <= 700) and Flash.usage.erases <= 21_000
}

test "a counter in a directory with a parent and subdirectories wears no block much" {
  set_time_limit(120s)
  var volume = Storage.format(geometry)
  for path in ["/a", "/a/b", "/a/b/x", "/a/b/y"] { volume.make_directory(path) }
  for name in ["x", "y"] { volume.save("/a/b/{name}/f", name) }
  count_wakes<256>(geometry, "/a/b/boots", 10_000)

  volume = Storage.mount(geometry)
  for name in ["x", "y"] { expect load(edit volume, "/a/b/{name}/f") == name.bytes }
  expect load(edit volume, "/a/b/boots") == u32(10_000).le_bytes()
  expect Flash.erase_counts.all(count => count <= 700) and volume.used_blocks() <= 15
}

test "renames between directories don't make the anchor a hot spot" {
  set_time_limit(120s)
  var volume = Storage.format(geometry)
  for path in ["/in", "/out"] { volume.make_directory(path) }
  volume.save("/in/f", "f")
  for _ in 0..5000 {
    Storage.mount(geometry).rename("/in/f", "/out/f")
    Storage.mount(geometry).rename("/out/f", "/in/f")
  }

  volume = Storage.mount(geometry)
  expect load(edit volume, "/in/f") == "f".bytes and volume.stat("/out/f") is none
  expect Flash.erase_counts.all(count => count <= 1000)
  expect Flash.erase_counts[..2].all(count => count <= 130)
}

fn with_firmware<n>(shape: Geometry, size: Size) -> Volume<n, 2> {
  var volume = Volume<n, 2>.format(shape)
  volume.save("/firmware", pattern(size))
  volume
}

fn most_erases_since(counts: [Int]) -> Int {
  var most = 0
  for block, count in Flash.erase_counts { most = max(most, count - counts[block]) }
  most
}

// Makes 10,000 wakes. `old_reads` and `old_bytes` are what they read in all when a mount began
// at any block, free or not.
fn expect_even_wakes<n>(shape: Geometry, most_erases: Int, old_reads: Int, old_bytes: Int) {
  (counts, before) = (copy Flash.erase_counts, Flash.usage)
  count_wakes<n>(shape, "/boots", 10_000)

  expect most_erases_since(counts) <= most_erases
  expect Flash.usage.erases - before.erases <= 21_000
  expect Flash.usage.reads - before.reads <= 2 * old_reads
  expect Flash.usage.bytes_read - before.bytes_read <= 2 * old_bytes

  var volume = Volume<n, 2>.mount(shape)
  expect load(edit volume, "/boots") == u32(10_000).le_bytes()
}

test "wakes beside a large file wear no block much" {
  set_time_limit(120s)
  (size, most_erases, old_reads, old_bytes) =
    each((700_000, 1000, 978_061, 14_858_224), (900_000, 1800, 1_220_461, 16_837_824))
  var volume = with_firmware<256>(geometry, size)
  expect_even_wakes<256>(geometry, most_erases, old_reads, old_bytes)

  volume.remount()
  expect load(edit volume, "/firmware") == pattern(size)
}

test "wakes wear no block much when the free blocks lie in gaps between files" {
  set_time_limit(120s)
  var volume = Storage.format(geometry)
  removed = [2, 3, 4, 8]
  for i in 0..12 { volume.save("/p{i}", pattern(80_000, i)) }
  for i in removed { volume.remove("/p{i}") }
  expect_even_wakes<256>(geometry, most_erases: 1000, old_reads: 917_470, old_bytes: 14_092_928)

  volume.remount()
  for i in 0..12 {
    if not removed.has(i) { expect load(edit volume, "/p{i}") == pattern(80_000, i) }
  }
}

test "wakes wear no block much when the bitmap covers little of the chip" {
  set_time_limit(120s)
  with Flash = RamFlash.new(fine_geometry) {
    var volume = with_firmware<24>(fine_geometry, 6_000_000)
    expect_even_wakes<24>(fine_geometry, 800, old_reads: 24_333_153, old_bytes: 199_203_992)

    volume.remount()
    expect load(edit volume, "/firmware") == pattern(6_000_000)
  }
}

test "wakes wear no block much when one file fills the whole bitmap" {
  set_time_limit(120s)
  shape = Geometry { ..geometry, block_count: 4096 }
  with Flash = RamFlash.new(shape) {
    var volume = with_firmware<256>(shape, 8 << 20)
    expect_even_wakes<256>(shape, 700, old_reads: 10_517_961, old_bytes: 91_217_824)

    volume.remount()
    expect load(edit volume, "/firmware") == pattern(8 << 20)
  }
}

test "counters in two directories don't keep going back to the same blocks" {
  set_time_limit(120s)
  var volume = Storage.format(geometry)
  for path in ["/a", "/b"] { volume.make_directory(path) }
  counts = copy Flash.erase_counts
  for wake in 1..=2000 {
    volume = Storage.mount(geometry)
    volume.set_wear_limit(none)
    for path in ["/a/boots", "/b/boots"] { volume.save(path, u32(wake).le_bytes()) }
  }

  expect_even_wear(geometry, counts, free: 250, pinned: ["/a", "/b"])
}

// Small blocks keep these tests quick.
fn any_geometry(edit rng: Rng) -> Geometry {
  Geometry { block_size: 256, block_count: rng.between(120, 400) }
}

// Fills the chip with files of any size, and removes some until a tenth or more of it is free.
fn scatter_files(shape: Geometry, edit rng: Rng) {
  var volume = Storage.mount(shape), paths = List<Text>()
  volume.set_wear_limit(none)
  largest = 256 * shape.block_count / rng.between(2, 12)
  loop {
    path = "/{paths.size}"
    volume.save(path, pattern(1 + rng.below(largest))) catch :no_space { break }
    paths.push(path)
  }

  rng.shuffle(edit paths)
  wanted = shape.block_count.ceil_div(rng.between(4, 11))
  for path in paths {
    if shape.block_count - volume.used_blocks() < wanted { volume.remove(path) }
  }
}

// What each wake does. One wears only a file's blocks, and the other only those of a moving pair.
type Job = save | rename

fn Job.wake<n>(self, shape: Geometry, number: Size) {
  var volume = Volume<n, 1>.mount(shape)
  volume.set_wear_limit(if self == :rename { 4 } else { none })
  match self {
    :save => volume.save("/busy/0", u32(number).le_bytes())
    :rename => volume.rename("/busy/{number % 2}", "/busy/{1 - number % 2}")
  }
}

test "no free block gets three times its share of the erases, wherever it lies" (seed: u64) {
  set_time_limit(120s)
  var rng = random.new(seed)
  (job, shape) = (each(Job.all), any_geometry(edit rng))
  with Flash = RamFlash.new(shape) {
    var volume = Storage.format(shape)
    volume.make_directory("/busy")
    volume.save("/busy/0", "0")
    scatter_files(shape, edit rng)

    // Each free block should be taken about 16 times, so chance alone won't make that 48.
    free = shape.block_count - Storage.mount(shape).used_blocks()
    (counts, buffer) = (copy Flash.erase_counts, rng.below(3))
    for number in 0..free * (if job == :save { 16 } else { 56 }) {
      match buffer {
        0 => job.wake<1>(shape, number)
        1 => job.wake<8>(shape, number)
        else => job.wake<256>(shape, number)
      }
    }

    expect_even_wear(shape, counts, free, pinned: if job == :save { ["/busy"] } else { ["/"] })
  }
}

test "no free block gets three times its share, whichever files each wake saves" (seed: u64) {
  set_time_limit(120s)
  var rng = random.new(seed)
  shape = Geometry { block_size: 256, block_count: rng.between(32, 64) }
  with Flash = RamFlash.new(shape) {
    var volume = Storage.format(shape), directories: List<Text> = [""]
    for i in 0..rng.between(1, 4) {
      directories.push("{directories[rng.below(directories.size)]}/{i}")
      volume.make_directory(directories[i + 1])
    }

    busy = rng.sample(directories, rng.between(1, directories.size))
    (counts, free) = (copy Flash.erase_counts, shape.block_count - volume.used_blocks())
    for _ in 0..16 * free / busy.size {
      volume = Storage.mount(shape)
      volume.set_wear_limit(none)
      for directory in busy { volume.save("{directory}/state", "same") }
    }

    expect_even_wear(shape, counts, free, pinned: busy)
  }
}

test "the block after a run that won't erase doesn't get three times its share" (seed: u64) {
  set_time_limit(120s)
  var rng = random.new(seed)
  shape = Geometry { block_size: 256, block_count: rng.between(32, 64) }
  first = rng.between(2, shape.block_count - 8)
  with Flash = RamFlash.new(shape) {
    _ = Storage.format(shape)
    (counts, free) = (copy Flash.erase_counts, shape.block_count - 10)
    with Flash = BadBlocks { unerasable: List.filled_by(8, i => u32(first + i)) } {
      count_wakes<256>(shape, "/state", 16 * free, limit: none)
    }

    expect_even_wear(shape, counts, free, pinned: ["/"])
  }
}

test "without restarts, saves beside a large file wear evenly" {
  set_time_limit(120s)
  var volume = with_firmware<256>(geometry, 700_000)
  counts = copy Flash.erase_counts
  for wake in 1..=10_000 { volume.save("/boots", u32(wake).le_bytes()) }

  expect most_erases_since(counts) <= 250
  expect load(edit volume, "/boots") == u32(10_000).le_bytes()
  expect load(edit volume, "/firmware") == pattern(700_000)
}

// The ways in which a busy pair comes to have new blocks.
type Renewal = move | new_directory | split

// Each round takes a new pair, and wears it as much as a limit of 10 allows.
fn Renewal.round(self, edit volume: Storage) {
  path: Text = match self {
    :move => "/f"
    :new_directory => "/d/f"
    :split => long
  }

  if self == :new_directory { volume.make_directory("/d") }
  for _ in 0..18 { volume.save(path, "same") }
  if self != :move { volume.remove(path) }
  if self == :new_directory { volume.remove("/d") }
}

test "without restarts, no block gets three times its share, whatever the count of free blocks" {
  set_time_limit(120s)
  (renewal, free) = (each(Renewal.all), each(16..64))
  shape = Geometry { block_size: 256, block_count: free + 2, program_size: 256 }
  with Flash = RamFlash.new(shape) {
    var volume = Storage.format(shape)
    volume.set_wear_limit(if renewal == :move { 10 } else { none })
    volume.save("/empty", [])
    counts = copy Flash.erase_counts
    for _ in 0..2 * free { renewal.round(edit volume) }

    expect_even_wear(shape, counts, free, pinned: if renewal == :move { [] } else { ["/"] })
  }
}

// Leaves out the blocks of the `pinned` directories, which are written but don't move.
fn expect_even_wear(shape: Geometry, counts: [Int], free: Int, pinned: [Text]) {
  var erases = List.filled_by(counts.size, block => Flash.erase_counts[block] - counts[block])
  for path in pinned {
    for pair in pairs_of(shape, path) { (erases[pair.first], erases[pair.second]) = (0, 0) }
  }

  expect (erases.max() else 0) <= 3 * erases.sum() / free
}
