// Chips that were written by the last version without a wear limit. Each is made again here, with
// that version's choice of blocks, and has to have the hash that it had under that version.

import codec
import sha256 { Sha256 }
import ../flash { Flash, Geometry }
import ../ram_flash { RamFlash }
import ../tinyfs { Volume, act_as_old_version }
import ./helpers { count_wakes, load, pattern }
import ./layout { has_root_moved }
import ./rig { read_only_view, view_of }

const geometry = Geometry { block_size: 4096, block_count: 256, program_size: 16 }
const small_geometry = Geometry { block_size: 256, block_count: 32, program_size: 16 }

type Storage = Volume<256, 2>

fn old_chip(shape: Geometry, wakes: Size) -> RamFlash {
  var chip = RamFlash.new(shape)
  with Flash = edit chip {
    var volume = Storage.format(shape)
    act_as_old_version(edit volume)
    for path in ["/a", "/a/b", "/a/b/x", "/a/b/y"] { volume.make_directory(path) }
    volume.save("/a/b/x/f", "x")
    volume.save("/a/b/y/f", "y")
    for wake in 1..=wakes {
      volume.remount()
      act_as_old_version(edit volume)
      volume.save("/boots", u32(wake).le_bytes())
    }
  }

  chip
}

const rename_writes = 9

fn old_chip_with_cut_rename(writes: Size) -> RamFlash {
  var chip = old_chip(small_geometry, 250)
  chip.cut_power_after(writes, :first_half)
  with Flash = edit chip {
    var volume = Storage.mount(small_geometry)
    act_as_old_version(edit volume)
    expect volume.rename("/a/b/x", "/a/z") fails :flash_failed
  }

  chip.restore_power()
  chip
}

test "while nothing moves, a chip gets the very bytes that the old version gave it" {
  var hash = Sha256.new()
  hash.add(old_chip(geometry, 1000).bytes)
  for writes in 0..rename_writes { hash.add(old_chip_with_cut_rename(writes).bytes) }
  expect codec.hex(hash.digest()[..16]) == "ec773d52e3325dce962ac0a926023660"
}

test "an old chip mounts with every file intact, and starts to spread its wear" {
  set_time_limit(120s)
  with Flash = old_chip(geometry, 1000) {
    var volume = Storage.mount(geometry)
    expect load(edit volume, "/boots") == u32(1000).le_bytes()

    before = copy Flash.erase_counts
    count_wakes<256>(geometry, "/boots", 10_000)
    for block, count in Flash.erase_counts { expect count - before[block] <= 700 }

    volume.remount()
    for name in ["x", "y"] { expect load(edit volume, "/a/b/{name}/f") == name.bytes }
  }
}

test "an old chip with a large file gets even wear without a format" {
  set_time_limit(120s)
  with Flash = old_chip(geometry, 1000) {
    var volume = Storage.mount(geometry)
    act_as_old_version(edit volume)
    volume.save("/firmware", pattern(700_000))

    before = copy Flash.erase_counts
    count_wakes<256>(geometry, "/boots", 10_000)
    for block, count in Flash.erase_counts { expect count - before[block] <= 1000 }

    volume.remount()
    expect load(edit volume, "/firmware") == pattern(700_000)
  }
}

test "an old chip's cut-off rename is settled by a mount, which leaves its due root in place" {
  with Flash = old_chip_with_cut_rename(each(0..rename_writes)) {
    var volume = Storage.mount(small_geometry)
    expect not has_root_moved(small_geometry)
    volume.save("/boots", "new")
    expect has_root_moved(small_geometry)

    volume.remount()
    paths = ["/a/b/x/f", "/a/z/f"].filter(path => volume.stat(path) is not none)
    expect paths.size == 1 and load(edit volume, paths[0]) == "x".bytes
    expect volume.used_blocks() == 15
  }
}

test "a read-only mount sees an old chip's cut-off rename as it will be settled" {
  with Flash = old_chip_with_cut_rename(each(0..rename_writes)) {
    paths: List<Text> = ["/a/b/x", "/a/z"]
    seen = read_only_view(small_geometry, paths)
    var volume = Storage.mount(small_geometry)
    expect seen == view_of(edit volume, paths)
  }
}
