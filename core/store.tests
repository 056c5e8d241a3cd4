import ../flash { Flash, Geometry }
import ../ram_flash { RamFlash, Tear }
import ./record { Contents, Place, Rename }
import ./skip_list { SkipList }

const geometry = Geometry { block_size: 2048, block_count: 4, program_size: 16 }
const address = Address { first: 2, second: 3 }

with Flash = RamFlash.new(geometry)

fn file(size: Int) -> Contents { :file(SkipList { head: 9, size }) }

fn mount(epoch: u32) -> Store<16> {
  var store = Store<16>.new(Device.new(geometry))
  store.epoch = epoch
  store
}

// Returns a store whose pair has one file, "a", of size 0.
fn with_one_file() -> Store<16> {
  var store = mount(1)
  store.create(store.erase_pair(address), 0, [:add(0, file(0), 1)], "a")
  store
}

fn contents_of(name: Str) -> Contents? {
  var store = mount(no_epoch)
  store.search(address, name).found?.contents
}

test "changes are appended until the block fills, and then the blocks alternate" {
  var store = with_one_file(), blocks: List<u32> = [2]
  for size in 1..=400 {
    store.commit(address, [:update(0, file(size))])
    pair = store.load(address)
    if blocks.last() != pair.block { blocks.push(pair.block) }
    expect contents_of("a") == file(size)
  }

  // A block has room for 124 of these commits after its first.
  expect blocks == [2, 3, 2, 3]
  expect Flash.usage.erases == 2 + 3
}

test "compaction keeps the live entries and the links, and drops the rest" {
  var store = with_one_file()
  place = Place { directory: address, pair: address, id: 3 }
  store.commit(address, [
    :next(address),
    :parent(place),
    :rename(Rename { source: place, target: place }),
  ])
  for id in 1..70 {
    store.commit(address, [:add(u16(id), file(id), 2)], id.zero_pad(2))
  }

  for id in 1..70 by 3 { store.commit(address, [:remove(u16(id), 2)]) }
  before = store.load(address)

  store = mount(2)
  store.commit(address, [:remove(2, 2), :add(2, file(99), 2), :update(3, file(98))], "zz")
  after = mount(3).load(address)
  expect after.block != before.block and after.entry_bytes == before.entry_bytes
  expect (after.next, after.parent, after.rename) == (before.next, before.parent, before.rename)
  expect contents_of("zz") == file(99) and contents_of("02") is none
  expect contents_of("03") == file(98)
  for id in 4..70 {
    expect contents_of(id.zero_pad(2)) == if id % 3 == 1 { none } else { some(file(id)) }
  }

  expect store.free_id(after) == 1
}

test "a new mount doesn't append after a torn commit, even one that left no trace" {
  var store = with_one_file()
  Flash.cut_power_after(0, each(Tear.unchanged, :first_half, :second_half, :noise))
  expect store.commit(address, [:update(0, file(1))]) fails :flash_failed
  Flash.restore_power()
  expect contents_of("a") == file(0)

  store = mount(each(no_epoch, 2))
  store.commit(address, [:update(0, file(2))])
  expect contents_of("a") == file(2)
}

test "an entry that's assumed to be removed is found neither by name nor by id" {
  var store = with_one_file()
  store.commit(address, [:add(1, file(1), 1)], "b")
  expect store.entry_from(store.load(address), 0)?.id == 0

  store.assume([some(Assumed { pair: address, change: :remove(0, 1) }), none])
  pair = store.load(address)
  expect pair.entry_count == 1 and store.entry_from(pair, 0)?.id == 1
  expect store.search(address, "a").found is none and store.search(address, "b").found?.id == 1
  expect contents_of("a") == file(0)
}

test "a new pair ignores what its blocks held before" {
  var store = with_one_file()
  store = mount(2)
  store.commit(address, [:update(0, file(1))])
  store.create(store.erase_pair(address), 0, [:add(0, file(5), 1)], "b")
  expect contents_of("a") is none and contents_of("b") == file(5)
}

test "a pair's header counts the erases of its more worn block, across mounts" {
  var store = with_one_file()
  for size in 1..=600 {
    if size % 200 < 5 { store = mount(u32(size + 1)) }
    store.commit(address, [:update(0, file(size))])
    expect mount(no_epoch).load(address).header.erases() == Flash.erase_counts.max()
  }
}

test "clearing a pair starts its count again, even once its revisions have wrapped" {
  _ = with_one_file()
  var store = mount(no_epoch)
  for _ in 0..9 {
    store.clear(store.load(address))
    expect contents_of("a") is none and mount(no_epoch).load(address).header.erases() == 1

    store.commit(address, [:add(0, file(0), 1)], "a")
    for size in 1..=4 { store.commit(address, [:update(0, file(size))]) }
    expect contents_of("a") == file(4) and store.load(address).header.erases() == 4
  }
}

test "a half-full root that has moved fits in the smallest block, with a rename under way" {
  smallest = Geometry { ..geometry, block_size: 256 }
  var store = Store<16>.new(Device.new(smallest))
  name = "x".repeat(116)
  store.create(store.erase_pair(anchor), 0, [:next(anchor), :add(0, file(1), 116)], name)
  store.duplicate(store.load(anchor), store.erase_pair(address))

  place = Place { directory: address, pair: address, id: 0 }
  store.commit(address, [:rename(Rename { source: place, target: place })])
  expect store.search(address, name).found?.contents == file(1)
}
