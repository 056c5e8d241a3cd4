// When a pair reaches the wear limit, and when it then moves. A wake is a new mount and one call.

import ../flash { Flash, Geometry }
import ../ram_flash { RamFlash, Tear }
import ../tinyfs { Volume }
import ./calls { Call }
import ./helpers { count_wakes, load }
import ./layout { has_root_moved }

const geometry = Geometry { block_size: 4096, block_count: 256, program_size: 16 }
const small_geometry = Geometry { block_size: 256, block_count: 128, program_size: 16 }

type Storage = Volume<256, 2>

with Flash = RamFlash.new(geometry)

test "the wear limit is 100 after a format or a mount, and a remount keeps it" {
  var volume = Storage.format(geometry)
  expect volume.wear_limit() == 100

  limit = each(some(4), Int.max_value(), none)
  volume.set_wear_limit(limit)
  volume.save("/a", "a")
  volume.remount()
  expect volume.wear_limit() == limit and Storage.mount(geometry).wear_limit() == 100
}

test "with no wear limit, the root stays where it is" {
  set_time_limit(120s)
  _ = Storage.format(geometry)
  count_wakes<256>(geometry, "/boots", 10_000, limit: none)
  expect Flash.erase_counts[..2] == [5001, 5001] and Storage.mount(geometry).used_blocks() == 3
}

test "an erase counts as wear only if the commit after it is finished" {
  set_time_limit(120s)
  (cuts, tear) = (each(0, 9), each(Tear.all))
  Storage.format(geometry).save("/boots", u32(0).le_bytes())
  var finished = 0
  while not has_root_moved(geometry) and finished < 200 {
    for _ in 0..cuts {
      // The file takes an erase and a program, and then the root's block is erased.
      before = Flash.erase_counts[..2].sum()
      Flash.cut_power_after(2, tear)
      expect Storage.mount(geometry).save("/boots", "lost") fails :flash_failed
      Flash.restore_power()
      expect Flash.erase_counts[..2].sum() == before + 1
    }

    finished += 1
    Storage.mount(geometry).save("/boots", u32(finished).le_bytes())
  }

  // Each finished save erases the root's blocks in turn. After the format and the first save, 196
  // of them bring one to 100 erases, and the next moves it.
  var volume = Storage.mount(geometry)
  expect finished == 197 and load(edit volume, "/boots") == u32(finished).le_bytes()
}

test "a full volume goes on working, and its root moves once there's room" {
  set_time_limit(120s)
  shape = Geometry { ..geometry, block_count: 16 }
  Storage.format(shape).save("/big", List.filled(48_000, u8(1)))
  count_wakes<256>(shape, "/boots", 1 + 1000)
  expect Storage.mount(shape).used_blocks() == 15

  Storage.mount(shape).remove("/big")
  before = copy Flash.erase_counts
  count_wakes<256>(shape, "/boots", 1000)
  for block in 0..2 { expect Flash.erase_counts[block] - before[block] <= 150 }
}

test "a due root moves just when eight blocks are free besides the call's own" {
  (call, spare, is_held_by_reader) = (each(Call.all), each(7, 8), each(false, true))
  shape = Geometry { ..small_geometry, block_count: 4 + call.blocks_needed + spare }
  with Flash = RamFlash.new(shape) {
    var volume = Storage.format(shape)
    volume.save("/held", "h")
    count_wakes<256>(shape, "/old", 10)

    // This file's block counts once, whether a reader has it too or has it alone.
    volume.remount()
    _ = volume.open("/held", :read)
    if is_held_by_reader { volume.remove("/held") }
    volume.save("/empty", [])

    volume.set_wear_limit(4)
    call.make(edit volume)
    expect has_root_moved(shape) == (spare == 8)
  }
}

test "a format starts the root's count again, and gives the anchor's blocks back" {
  _ = Storage.format(geometry)
  count_wakes<256>(geometry, "/boots", each(190, 300))
  _ = Storage.format(geometry)
  count_wakes<256>(geometry, "/boots", 190)
  expect Storage.mount(geometry).used_blocks() == 3
}

// Returns a volume that has found too few blocks free for its due root to move.
fn crowded() -> Storage {
  shape = Geometry { ..geometry, block_count: 16 }
  Storage.format(shape).save("/big", List.filled(40_000, u8(1)))
  count_wakes<256>(shape, "/boots", 200)

  var volume = Storage.mount(shape)
  volume.save("/empty", [])
  expect not has_root_moved(shape)
  volume
}

test "syncs on a full volume read no more for its root being due" {
  var reads = List<Int>()
  for limit in [some(100), none] {
    var volume = crowded()
    volume.set_wear_limit(limit)
    (log, before) = (volume.open("/log", :append), Flash.usage.reads)
    for _ in 0..100 {
      volume.write(log, [u8(1); 16])
      volume.sync(log)
    }

    reads.push(Flash.usage.reads - before)
  }

  expect reads[0] == reads[1]
}

type Freeing = remove | save | resize | rename | close_reader | cut_off_remove

test "a due root moves at the next call, however room is made" {
  var volume = crowded()
  match each(Freeing.all) {
    :remove => volume.remove("/big")
    :save => volume.save("/big", "small")
    :resize => {
      file = volume.open("/big", :update)
      volume.resize(file, 1)
      volume.sync(file)
    }
    :rename => volume.rename("/empty", "/big")
    :close_reader => {
      file = volume.open("/big", :read)
      volume.remove("/big")
      volume.save("/boots", "1")
      volume.close(file)
    }
    :cut_off_remove => {
      Flash.cut_power_after(0, :complete)
      expect volume.remove("/big") fails :flash_failed
      Flash.restore_power()
      volume.remount()
    }
  }

  expect not has_root_moved(volume.geometry())
  volume.save("/boots", "2")
  expect has_root_moved(volume.geometry())
}
