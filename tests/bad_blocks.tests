// The chip refuses to erase or program some of its blocks. A wake is a new mount and then a save.

import random { Rng }
import ../flash { Flash, Geometry }
import ../ram_flash { RamFlash, Tear }
import ../tinyfs { Error, Volume }
import ./calls { Call }
import ./helpers { BadBlocks, Patch, count_wakes, load, pattern }
import ./layout { all_pairs, free_blocks, has_root_moved, log_block, pairs_of }
import ./model { Action }
import ./rig { tree_on_chip }
import ./trial { Trial }

const geometry = Geometry { block_size: 4096, block_count: 256, program_size: 16 }

type Storage = Volume<256, 2>

with Flash = RamFlash.new(geometry)

fn blocks(from: Size, count: Size) -> List<u32> { List.filled_by(count, i => u32(from + i)) }

test "every wake gets past a block that won't erase" {
  set_time_limit(120s)
  with Flash = BadBlocks { unerasable: [each(u32(2), 200, 255)] } {
    _ = Storage.format(geometry)
    count_wakes<256>(geometry, "/boots", 3000)

    var volume = Storage.mount(geometry)
    expect load(edit volume, "/boots") == u32(3000).le_bytes()
  }
}

test "a file gets past eight blocks in a row that won't erase, and takes every good block" {
  with Flash = BadBlocks { unerasable: blocks(100, 8) } {
    var volume = Storage.format(geometry)
    volume.save("/firmware", pattern(1_000_000))
    expect volume.used_blocks() == 248
    expect volume.save("/boots", "1234") fails :flash_failed

    volume.remount()
    expect load(edit volume, "/firmware") == pattern(1_000_000) and volume.stat("/boots") is none
    volume.remove("/firmware")
    expect volume.save("/boots", "1234") succeeds
  }
}

test "a call gets past 32 bad blocks in a row, and soon gives up if the chip has stopped erasing" {
  set_time_limit(120s)
  var volume = Storage.format(geometry)
  volume.save("/firmware", pattern(900_000))
  free = free_blocks(geometry)
  expect free.size == 33
  volume.remount()
  good = free[each(0..33)]
  with Flash = BadBlocks { unerasable: free.filter(block => block != good) } {
    expect volume.save("/boots", "1234") succeeds
  }

  volume.remove("/firmware")
  var dead = BadBlocks { unerasable: blocks(0, geometry.block_count) }
  with Flash = edit dead { expect volume.save("/boots", "5678") fails :flash_failed }
  expect dead.refusals == 33
  volume.remount()
  expect load(edit volume, "/boots") == "1234".bytes
}

// One call that needs no block of its own is left to move the root, which takes two.
fn moves_root(call: Call) -> Bool { call == :replace_empty_file }

fn make_call(edit volume: Storage, call: Call) {
  volume.set_wear_limit(if moves_root(call) { 4 } else { none })
  call.make(edit volume)
}

// Leaves the root due to move at a limit of 4, and the allocator at any of the free blocks.
fn used_a_little(shape: Geometry, edit rng: Rng) -> Storage {
  Storage.format(shape).save("/old", "old")
  for _ in 0..rng.between(8, 40) { Storage.mount(shape).save("/empty", []) }
  Storage.mount(shape)
}

test "a call fails just when too few of the free blocks are good, and not for space" (seed: u64) {
  set_time_limit(120s)
  var rng = random.new(seed)
  call = each(Call.all)
  needed = if moves_root(call) { 2 } else { call.blocks_needed }
  good = rng.below(needed + 1)
  bad = if moves_root(call) { 8 } else { rng.between(1, 8) }
  shape = Geometry { block_size: 256, block_count: 3 + good + bad }
  with Flash = RamFlash.new(shape) {
    var volume = used_a_little(shape, edit rng)
    before = tree_on_chip(shape)

    with Flash = BadBlocks { unerasable: rng.sample(free_blocks(shape), bad) } {
      if good == needed {
        make_call(edit volume, call)
        expect volume.used_blocks() == 3 + good - call.blocks_freed
        expect has_root_moved(shape) == moves_root(call)
      } else {
        expect make_call(edit volume, call) fails :flash_failed
        expect volume.stat("/old") fails :flash_failed
        expect tree_on_chip(shape) == before
      }
    }
  }
}

// Refuses to erase eight free blocks in a row, and never one that a directory has.
fn bad_patch(shape: Geometry, erases_before_it: Int) -> BadBlocks {
  in_pairs = all_pairs(shape).flat_map(pair => [pair.first, pair.second].list())
  BadBlocks { patch: Patch { spared: Set.of(in_pairs + [0, 1]), erases_before_it } }
}

test "any call gets past eight blocks that won't erase, or is cut off as a whole" (seed: u64) {
  set_time_limit(120s)
  var rng = random.new(seed)
  shape = Geometry { block_size: 256, block_count: 200, program_size: [4, 64][rng.below(2)] }
  with Flash = RamFlash.new(shape) {
    var trial = Trial.new(shape, limit: 4)
    for _ in 0..100 {
      action: Action = if rng.chance(0.1) { :remount } else { trial.model.invent_action(edit rng) }
      patch = bad_patch(shape, rng.below(5))
      if rng.chance(0.3) { Flash.cut_power_after(rng.below(16), Tear.all[rng.below(5)]) }
      is_done = with Flash = take patch { trial.step(action) }
      expect is_done or not Flash.has_power()
      Flash.restore_power()
      if not is_done { trial.recover(action) }
    }

    expect tree_on_chip(shape) == trial.model.tree
    trial.rig.expect_all_space_back()
  }
}

// Whether the call succeeds within this many tries, with a remount after each fault.
fn succeeds_within(tries: Size, edit volume: Storage, call: fn(edit Storage) fails Error) -> Bool {
  for _ in 0..tries {
    call(edit volume) catch :flash_failed {
      volume.remount()
      continue
    }

    return true
  }

  false
}

test "every wake gets past a block that won't program, if it remounts and tries again" {
  set_time_limit(120s)
  with Flash = BadBlocks { unprogrammable: [200] } {
    var volume = Storage.format(geometry)
    for wake in 1..=3000 {
      volume = Storage.mount(geometry)
      volume.set_wear_limit(none)
      expect succeeds_within(5, edit volume, (edit tried) => {
        tried.save("/boots", u32(wake).le_bytes())
      })
    }

    expect load(edit volume, "/boots") == u32(3000).le_bytes()
  }
}

test "no call's retries keep taking the blocks that won't program" (seed: u64) {
  set_time_limit(120s)
  var rng = random.new(seed)
  (call, shape) = (each(Call.all), Geometry { block_size: 256, block_count: rng.between(40, 60) })
  with Flash = RamFlash.new(shape) {
    var volume = used_a_little(shape, edit rng)
    with Flash = BadBlocks { unprogrammable: rng.sample(free_blocks(shape), 4) } {
      expect succeeds_within(20, edit volume, (edit tried) => make_call(edit tried, call))
    }
  }
}

test "a retry gets past a block that won't program, even if it needs all the others" (seed: u64) {
  set_time_limit(120s)
  var rng = random.new(seed)
  shape = Geometry { block_size: 256, block_count: rng.between(20, 300) }
  with Flash = RamFlash.new(shape) {
    var volume = used_a_little(shape, edit rng)
    free = free_blocks(shape)
    contents = pattern(248 * rng.between(1, free.size - 1))
    with Flash = BadBlocks { unprogrammable: rng.sample(free, 1) } {
      expect succeeds_within(2, edit volume, (edit tried) => tried.save("/large", contents))
    }

    expect load(edit volume, "/large") == contents
    if rng.chance(0.5) { volume.remount() }
    volume.remove("/large")
    expect volume.save("/large", pattern(248 * free.size)) succeeds
  }
}

test "a removal whose move finds only bad blocks fails, though it has taken effect" {
  shape = Geometry { ..geometry, block_count: 11 }
  with Flash = RamFlash.new(shape) {
    with Flash = BadBlocks { unerasable: blocks(3, 8) } {
      var volume = Storage.format(shape)
      volume.save("/a", "old")
      for _ in 0..10 {
        volume = Storage.mount(shape)
        volume.save("/b", [])
      }

      volume.set_wear_limit(4)
      expect volume.remove("/b") fails :flash_failed
      expect volume.stat("/a") fails :flash_failed

      volume.remount()
      expect tree_on_chip(shape).keys() == ["/a"]
      expect load(edit volume, "/a") == "old".bytes and volume.used_blocks() == 3
    }
  }
}

fn expect_saves_to_keep_failing(edit volume: Storage, path: Str) {
  for _ in 0..3 {
    expect volume.save(path, "new") fails :flash_failed
    volume.remount()
    expect load(edit volume, path) == "old".bytes
  }
}

test "if blocks 0 and 1 won't erase, saves and formats fail and the files stay as they were" {
  Storage.format(geometry).save("/a", "old")
  with Flash = BadBlocks { unerasable: [0, 1] } {
    var volume = Storage.mount(geometry)
    expect_saves_to_keep_failing(edit volume, "/a")
    expect Storage.format(geometry) fails :flash_failed

    volume = Storage.mount(geometry)
    expect load(edit volume, "/a") == "old".bytes
  }
}

test "a directory's spare block that won't program stops its own changes, and no others" {
  var volume = Storage.format(geometry)
  volume.make_directory("/d")
  pair = pairs_of(geometry, "/d")[0]
  spare = if log_block(geometry, "/d") == pair.first { pair.second } else { pair.first }
  with Flash = BadBlocks { unprogrammable: [spare] } {
    volume.save("/d/a", "old")
    volume = Storage.mount(geometry)
    expect_saves_to_keep_failing(edit volume, "/d/a")
    expect volume.save("/a", "new") succeeds
  }
}

test "a block whose program failed is taken again at once if it's the only one free" {
  shape = Geometry { ..geometry, block_count: 3 }
  with Flash = RamFlash.new(shape) {
    var volume = Storage.format(shape)
    programs = Flash.usage.programs
    Flash.cut_power_after(1, each(Tear.all))  // The first write is the block's erase.
    expect volume.save("/a", "new") fails :flash_failed
    expect Flash.usage.programs == programs + 1
    Flash.restore_power()

    volume.remount()
    expect volume.stat("/a") is none
    volume.save("/a", "new")
    expect load(edit volume, "/a") == "new".bytes and volume.used_blocks() == 3
  }
}
