// What a read-only mount can still read when a directory is damaged.

import random { Rng }
import ../core/record { Address }
import ../flash { Flash, Geometry }
import ../ram_flash { RamFlash, Tear }
import ../tinyfs { Volume }
import ./helpers { WriteProtection, list_rest, load, pattern, sorted_names }
import ./layout { log_block, pairs_of, store_on_chip }
import ./model { Model, Node }
import ./rig { Rig, predict, read_only_view }

const geometry = Geometry { block_size: 4096, block_count: 256, program_size: 16 }

type Storage = Volume<256, 2>

with Flash = RamFlash.new(geometry)

test "a flipped bit in an empty directory doesn't keep a bootloader from its firmware" {
  set_time_limit(120s)
  firmware = pattern(700_000)
  var volume = Storage.format(geometry), buffer = List.filled(700_001, u8(0))
  volume.save("/firmware", firmware)
  volume.save("/settings", "volume=7")
  volume.make_directory("/logs")

  log_start = Int(pairs_of(geometry, "/logs")[0].first) * geometry.block_size
  for bit in 0..58 * 8 {
    Flash.damage(log_start + bit / 8, u8(1) << (bit % 8))
    with Flash = WriteProtection {} {
      volume = Storage.mount_read_only(geometry)
      expect sorted_names(edit volume, "/") == ["firmware", "logs", "settings"]

      expect volume.list("/logs") fails :corrupt
      expect volume.open("/logs/x", :read) fails :corrupt
      expect volume.used_blocks() fails :corrupt

      size = volume.read(volume.open("/firmware", :read), edit buffer)
      expect buffer[..size] == firmware and load(edit volume, "/settings") == "volume=7".bytes
      expect Storage.mount(geometry) fails :corrupt
    }

    Flash.damage(log_start + bit / 8, u8(1) << (bit % 8))
  }
}

test "a cut-off rename reads as it will be settled, while another directory is damaged and after" {
  tear = each(Tear.all)
  var writes = 0, is_finished = false
  while not is_finished {
    var volume = Storage.format(geometry)
    for path in ["/in", "/out", "/logs"] { volume.make_directory(path) }
    volume.save("/in/f", "old")
    log_start = Int(log_block(geometry, "/logs")) * geometry.block_size
    Flash.cut_power_after(writes, tear)
    volume.rename("/in/f", "/out/f") catch :flash_failed {}
    is_finished = Flash.has_power()
    Flash.restore_power()

    Flash.damage(log_start, 1)
    volume = with Flash = WriteProtection {} { Storage.mount_read_only(geometry) }
    found = ["/in/f", "/out/f"].filter(path => volume.stat(path) is not none)
    expect found.size == 1 and load(edit volume, found[0]) == "old".bytes
    expect volume.used_blocks() fails :corrupt

    Flash.damage(log_start, 1)
    with Flash = WriteProtection {} { volume.remount() }
    expect volume.is_read_only() and volume.used_blocks() == 9
    expect names_in(edit volume, "/logs") == ([], true)

    volume = Storage.mount(geometry)
    expect ["/in/f", "/out/f"].filter(path => volume.stat(path) is not none) == found
    writes += 1
  }

  expect writes > 4
}

const small_geometry = Geometry { block_size: 256, block_count: 200, program_size: 64 }

// Makes a random tree whose pairs keep moving. The power may fail in the last call.
fn random_chip(edit rng: Rng) -> RamFlash {
  var chip = RamFlash.new(small_geometry), model = Model.new()
  var rig = with Flash = edit chip { Rig<64>.new(small_geometry, limit: 4) }
  for step in 0..100 {
    action = model.invent_action(edit rng)
    if step == 40 { chip.cut_power_after(rng.below(300), Tear.all[rng.below(5)]) }
    outcome = with Flash = edit chip { rig.attempt(action) }
    if outcome == :refused(:flash_failed) { break }
    _ = predict(edit model, action)
  }

  chip.restore_power()
  chip
}

fn is_in_cut_off_rename(directory: Address) -> Bool {
  var store = store_on_chip(small_geometry)
  rename = store.load(store.root).rename else return false
  rename.source.directory == directory or rename.target.directory == directory
}

// Returns the names that a listing gives, up to its end or to the damage, and whether it ended.
fn names_in(edit volume: Storage, directory: Str) -> (List<Text>, Bool) {
  var names = List<Text>()
  {
    var listing = volume.list(directory)
    list_rest(edit volume, edit listing, edit names)
  } catch :corrupt {
    return (names, false)
  }

  (names, true)
}

fn children(paths: [Text], directory: Str) -> List<Text> {
  paths.filter_map(path => {
    (parent, name) = path.cut_last('/')
    if parent == directory { name.map(each => "{each}") } else { none }
  })
}

fn expect_whole(edit volume: Storage, paths: [Text], path: Str, node: Node) {
  match node {
    :file(bytes) => expect load(edit volume, path) == bytes
    :directory => expect names_in(edit volume, path) == (children(paths, path), true)
  }
}

test "whatever flips in a subdirectory, all that's outside it reads as it did" (seed: u64) {
  set_time_limit(120s)
  var rng = random.new(seed)
  with Flash = random_chip(edit rng) {
    before = read_only_view(small_geometry)
    for damaged, kind in before.tree {
      if kind != :directory { continue }
      pairs = pairs_of(small_geometry, damaged)
      if is_in_cut_off_rename(pairs[0]) { continue }

      flips = List.filled_by(rng.between(1, 6), _ => {
        pair = pairs[rng.below(pairs.size)]
        256 * Int(if rng.chance(0.5) { pair.first } else { pair.second }) + rng.below(256)
      })

      for address in flips { Flash.damage(address, 0x10) }
      with Flash = WriteProtection {} {
        var volume = Storage.mount_read_only(small_geometry)
        _ = names_in(edit volume, damaged)
        expect_whole(edit volume, before.paths, "", :directory)
        for path, node in before.tree {
          if "{path}/".starts_with("{damaged}/") { continue }
          expect_whole(edit volume, before.paths, path, node)
        }
      }

      for address in flips { Flash.damage(address, 0x10) }
    }
  }
}

test "when one pair of a chain is lost, just the calls that need it fail" {
  // Two of these names fill a pair.
  names = List.filled_by(6, i => i.zero_pad(52))
  (directory, lost) = (each("", "/d"), each(0..3))
  with Flash = RamFlash.new(small_geometry) {
    var volume = Storage.format(small_geometry)
    if directory != "" { volume.make_directory(directory) }
    for name in names {
      volume.make_directory("{directory}/{name}")
      volume.save("{directory}/{name}/f", name)
    }

    // This spoils the first commit in each block.
    pair = pairs_of(small_geometry, directory)[lost]
    for block in [pair.first, pair.second] { Flash.damage(256 * Int(block) + 33, 1) }
    expect Storage.mount(small_geometry) fails :corrupt
    if directory == "" {
      expect Storage.mount_read_only(small_geometry) fails :corrupt
      return
    }

    volume = Storage.mount_read_only(small_geometry)
    if each(false, true) { volume.remount() }
    expect names_in(edit volume, "/d") == (names[..2 * lost].list(), false)
    for i, name in reverse names {
      if i < 2 * lost {
        expect load(edit volume, "/d/{name}/f") == name.bytes
      } else {
        expect volume.stat("/d/{name}/f") fails :corrupt
      }
    }

    expect volume.stat("/d/missing") fails :corrupt
    expect volume.stat("/d") == :directory and volume.stat("/missing") is none
  }
}
