// How evenly restarts wear the free blocks, when much of the chip is taken. A wake is a new mount
// and then a save.

import ../flash { Flash, Geometry }
import ../ram_flash { RamFlash }
import ../tinyfs { Volume }
import ./helpers { load, pattern }

const geometry = Geometry { block_size: 4096, block_count: 256, program_size: 16 }
const fine_geometry = Geometry { block_size: 4096, block_count: 2048, program_size: 8 }

type Storage = Volume<256, 2>

with Flash = RamFlash.new(geometry)

fn with_firmware<n>(shape: Geometry, size: Size) -> Volume<n, 2> {
  var volume = Volume<n, 2>.format(shape)
  volume.save("/firmware", pattern(size))
  volume
}

fn most_erases_since(counts: [Int]) -> Int {
  var most = 0
  for block, count in Flash.erase_counts { most = max(most, count - counts[block]) }
  most
}

// Makes 10,000 wakes. `old_reads` and `old_bytes` are what they read in all when a mount began
// at any block, free or not.
fn expect_even_wakes<n>(shape: Geometry, most_erases: Int, old_reads: Int, old_bytes: Int) {
  (counts, before) = (copy Flash.erase_counts, Flash.usage)
  for wake in 1..=10_000 {
    Volume<n, 2>.mount(shape).save("/boots", u32(wake).le_bytes())
  }

  expect most_erases_since(counts) <= most_erases
  expect Flash.usage.erases - before.erases <= 21_000
  expect Flash.usage.reads - before.reads <= 2 * old_reads
  expect Flash.usage.bytes_read - before.bytes_read <= 2 * old_bytes

  var volume = Volume<n, 2>.mount(shape)
  expect load(edit volume, "/boots") == u32(10_000).le_bytes()
}

test "wakes beside a large file wear no block much" {
  set_time_limit(120s)
  (size, most_erases, old_reads, old_bytes) =
    each((700_000, 1000, 978_061, 14_858_224), (900_000, 1800, 1_220_461, 16_837_824))
  var volume = with_firmware<256>(geometry, size)
  expect_even_wakes<256>(geometry, most_erases, old_reads, old_bytes)

  volume.remount()
  expect load(edit volume, "/firmware") == pattern(size)
}

test "wakes wear no block much when the free blocks lie in gaps between files" {
  set_time_limit(120s)
  var volume = Storage.format(geometry)
  removed = [2, 3, 4, 8]
  for i in 0..12 { volume.save("/p{i}", pattern(80_000, i)) }
  for i in removed { volume.remove("/p{i}") }
  expect_even_wakes<256>(geometry, most_erases: 1000, old_reads: 917_470, old_bytes: 14_092_928)

  volume.remount()
  for i in 0..12 {
    if not removed.has(i) { expect load(edit volume, "/p{i}") == pattern(80_000, i) }
  }
}

test "wakes wear no block much when the bitmap covers little of the chip" {
  set_time_limit(120s)
  with Flash = RamFlash.new(fine_geometry) {
    var volume = with_firmware<24>(fine_geometry, 6_000_000)
    expect_even_wakes<24>(fine_geometry, 800, old_reads: 24_333_153, old_bytes: 199_203_992)

    volume.remount()
    expect load(edit volume, "/firmware") == pattern(6_000_000)
  }
}

test "wakes wear no block much when one file fills the whole bitmap" {
  set_time_limit(120s)
  shape = Geometry { ..geometry, block_count: 4096 }
  with Flash = RamFlash.new(shape) {
    var volume = with_firmware<256>(shape, 8 << 20)
    expect_even_wakes<256>(shape, 700, old_reads: 10_517_961, old_bytes: 91_217_824)

    volume.remount()
    expect load(edit volume, "/firmware") == pattern(8 << 20)
  }
}

test "saves beside a large file wear evenly without restarts too" {
  set_time_limit(120s)
  var volume = with_firmware<256>(geometry, 700_000)
  counts = copy Flash.erase_counts
  for wake in 1..=10_000 { volume.save("/boots", u32(wake).le_bytes()) }

  expect most_erases_since(counts) <= 250
  expect load(edit volume, "/boots") == u32(10_000).le_bytes()
  expect load(edit volume, "/firmware") == pattern(700_000)
}

test "every wake finds the one free block" {
  set_time_limit(120s)
  with Flash = RamFlash.new(fine_geometry) {
    var volume = Volume<24, 2>.format(fine_geometry)
    volume.save("/boots", u32(0).le_bytes())
    volume.save("/firmware", pattern(8_348_000))
    for wake in 1..=100 {
      Volume<24, 2>.mount(fine_geometry).save("/boots", u32(wake).le_bytes())
    }

    volume.remount()
    expect volume.used_blocks() == 2047
    expect volume.save("/two", pattern(5000)) fails :no_space
    expect load(edit volume, "/boots") == u32(100).le_bytes()
    expect load(edit volume, "/firmware") == pattern(8_348_000)
  }
}

test "a mount reads only the pairs, however large the files are" {
  _ = with_firmware<256>(geometry, each(4, 900_000))
  before = Flash.usage
  _ = Storage.mount(geometry)
  expect Flash.usage.reads - before.reads <= 5 and Flash.usage.bytes_read - before.bytes_read <= 384
}
