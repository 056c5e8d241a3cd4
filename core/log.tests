import ../flash { Flash, Geometry }
import ../ram_flash { RamFlash, Tear }
import ./skip_list { SkipList }

const geometry = Geometry { block_size: 256, block_count: 4, program_size: 4 }
const address = Address { first: 2, second: 3 }

with Flash = RamFlash.new(geometry)

fn file(size: Int) -> Contents { :file(SkipList { head: 9, size }) }

// Starts a log that has one file, "a", of the given size.
fn start(edit device: Device<8>, block: u32, revision: u32, size: Int) -> Pair {
  header = Header { revision, epoch: 1, ordinal: 0 }
  erased = device.erase(block)
  var commit = Commit<8>.first(edit device, address, erased, header)
  commit.put(edit device, :add(0, file(size), 1), true)
  commit.put_name(edit device, "a")
  commit.finish(edit device)
}

fn rename_to_b(edit device: Device<8>, pair: Pair) -> Pair {
  var commit = Commit<8>.after(pair)
  commit.put(edit device, :remove(0, 1), false)
  commit.put(edit device, :add(5, file(2), 9), true)
  commit.put_name(edit device, "b-renamed")
  commit.finish(edit device)
}

fn contents_of(name: Str) -> Contents? {
  var device = Device<8>.new(geometry)
  search(edit device, address, name).found?.contents
}

test "a log reads back as the state that its writer reached" {
  var device = Device<8>.new(geometry), entries: [Entry?; 4] = [none; 4]
  pair = rename_to_b(edit device, start(edit device, 2, 0, 1))
  expect pair.entry_count == 1 and pair.entry_bytes == 21 and pair.id_limit == 6

  result = search(edit device, address, "b-renamed")
  expect result.pair == pair and result.found?.contents == file(2)
  expect contents_of("a") is none and contents_of("b-renamex") is none

  read_entries(edit device, pair, 4, edit entries)
  expect entries == [none, result.found, none, none]
  read_entries(edit device, pair, 0, edit entries)
  expect entries == [none, none, none, none]
}

test "a commit that's cut off changes everything or nothing" {
  var device = Device<8>.new(geometry)
  pair = start(edit device, 2, 0, 1)
  (writes, tear) = (each(0..4), each(Tear.all))
  Flash.cut_power_after(writes, tear)
  expect rename_to_b(edit device, pair) fails :flash_failed
  Flash.restore_power()

  // The last write has the end of the name and the checksum.
  is_done = writes == 3 and tear == :complete
  expect contents_of("a") == if is_done { none } else { some(file(1)) }
  expect contents_of("b-renamed") == if is_done { some(file(2)) } else { none }
}

test "the block with the later revision wins, even across a wrap" {
  var device = Device<8>.new(geometry)
  (older, revision) = (each(u32(2), 3), each(u32(7), 0xffff_ffff))
  _ = start(edit device, older, revision, 1)
  _ = start(edit device, 5 - older, revision +% 1, 2)
  expect contents_of("a") == file(2)
}

test "a newer block doesn't count until its first commit is whole" {
  var device = Device<8>.new(geometry)
  _ = start(edit device, 2, 0, 1)
  Flash.cut_power_after(each(0..5), :noise)  // That's the erase and each of four programs.
  expect start(edit device, 3, 1, 2) fails :flash_failed
  Flash.restore_power()
  expect contents_of("a") == file(1)
}

test "a pair with no commit is damaged" { expect contents_of("a") fails :corrupt }
