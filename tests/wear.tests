// How evenly a chip wears. A wake is a new mount and then one call.

import ../flash { Flash, Geometry }
import ../ram_flash { RamFlash }
import ../tinyfs { Volume }
import ./helpers { load }

const geometry = Geometry { block_size: 4096, block_count: 256, program_size: 16 }

type Storage = Volume<256, 2>

with Flash = RamFlash.new(geometry)

fn count_wakes(path: Str, wakes: Size, shape: Geometry = geometry) {
  for wake in 1..=wakes { Storage.mount(shape).save(path, u32(wake).le_bytes()) }
}

test "the limit is 100 after a format or a mount, and a remount keeps it" {
  var volume = Storage.format(geometry)
  expect volume.wear_limit() == 100

  limit = each(some(4), Int.max_value(), none)
  volume.set_wear_limit(limit)
  volume.save("/a", "a")
  volume.remount()
  expect volume.wear_limit() == limit and Storage.mount(geometry).wear_limit() == 100
}

test "a counter in the root wears no block much" {
  set_time_limit(120s)
  _ = Storage.format(geometry)
  count_wakes("/boots", 10_000)

  var volume = Storage.mount(geometry)
  expect load(edit volume, "/boots") == u32(10_000).le_bytes() and volume.used_blocks() == 5
  expect Flash.erase_counts.all(count => count <= 700) and Flash.usage.erases <= 21_000
}

test "with no limit, the root stays where it is" {
  set_time_limit(120s)
  _ = Storage.format(geometry)
  for wake in 1..=10_000 {
    var volume = Storage.mount(geometry)
    volume.set_wear_limit(none)
    volume.save("/boots", u32(wake).le_bytes())
  }

  expect Flash.erase_counts[..2] == [5001, 5001] and Storage.mount(geometry).used_blocks() == 3
}

test "a counter in a directory with a parent and subdirectories wears no block much" {
  set_time_limit(120s)
  var volume = Storage.format(geometry)
  for path in ["/a", "/a/b", "/a/b/x", "/a/b/y"] { volume.make_directory(path) }
  for name in ["x", "y"] { volume.save("/a/b/{name}/f", name) }
  count_wakes("/a/b/boots", 10_000)

  volume = Storage.mount(geometry)
  for name in ["x", "y"] { expect load(edit volume, "/a/b/{name}/f") == name.bytes }
  expect load(edit volume, "/a/b/boots") == u32(10_000).le_bytes()
  expect Flash.erase_counts.all(count => count <= 700) and volume.used_blocks() <= 15
}

test "renames between directories don't make the anchor a hot spot" {
  set_time_limit(120s)
  var volume = Storage.format(geometry)
  for path in ["/in", "/out"] { volume.make_directory(path) }
  volume.save("/in/f", "f")
  for _ in 0..5000 {
    Storage.mount(geometry).rename("/in/f", "/out/f")
    Storage.mount(geometry).rename("/out/f", "/in/f")
  }

  volume = Storage.mount(geometry)
  expect load(edit volume, "/in/f") == "f".bytes and volume.stat("/out/f") is none
  expect Flash.erase_counts.all(count => count <= 1000)
  expect Flash.erase_counts[..2].all(count => count <= 130)
}

test "a full volume goes on working, and its root moves once there's room" {
  set_time_limit(120s)
  shape = Geometry { ..geometry, block_count: 16 }
  Storage.format(shape).save("/big", List.filled(48_000, u8(1)))
  count_wakes("/boots", 1 + 1000, shape)
  expect Storage.mount(shape).used_blocks() == 15

  Storage.mount(shape).remove("/big")
  before = copy Flash.erase_counts
  count_wakes("/boots", 1000, shape)
  for block in 0..2 { expect Flash.erase_counts[block] - before[block] <= 150 }
}
