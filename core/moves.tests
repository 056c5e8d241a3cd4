import ../flash { Flash, Geometry }
import ../ram_flash { RamFlash, Tear }
import ../tests/helpers { long }
import ../tests/layout { all_pairs, free_blocks }
import ../tests/rig { read_only_view, tree_on_chip, view_of }
import ../tinyfs { Volume }
import ./device { Device }
import ./directory

const geometry = Geometry { block_size: 256, block_count: 32, program_size: 4 }

type Small = Volume<64, 1>

with Flash = RamFlash.new(geometry)

// Both the root and "/d" have two pairs, each with a subdirectory.
fn sample() -> Store<64> {
  var volume = Small.format(geometry)
  for path in ["/d", "/d/a", "/d/b", "/d/{long}", "/{long}"] { volume.make_directory(path) }
  for path in ["/d/f", "/d/a/f"] { volume.save(path, path) }
  Store.new(Device.new(geometry))
}

fn free_pair() -> Address {
  free = free_blocks(geometry)
  Address { first: free[0], second: free[1] }
}

fn move_to(edit store: Store<64>, pair: Pair, to: Address) {
  blocks = store.erase_pair(to)
  move_pair(edit store, pair, blocks)
}

test "a moved pair leaves the tree as it was, and has no more need of its old blocks" {
  var store = sample()
  (before, used) = (tree_on_chip(geometry), Small.mount(geometry).used_blocks())
  pair = store.load(all_pairs(geometry)[each(1..8)])
  to = free_pair()
  move_to(edit store, pair, to)

  for block in [pair.address.first, pair.address.second] { _ = store.device.erase(block) }
  expect all_pairs(geometry).has(to)
  expect tree_on_chip(geometry) == before and Small.mount(geometry).used_blocks() == used
}

test "the root takes two more blocks the first time that it moves, and no more later" {
  var store = sample()
  (before, used) = (tree_on_chip(geometry), Small.mount(geometry).used_blocks())
  for _ in 0..4 {
    (root, to) = (store.load(store.root), free_pair())
    move_to(edit store, root, to)
    expect store.root == to and store.load(anchor).entry_count == 0
    expect tree_on_chip(geometry) == before and Small.mount(geometry).used_blocks() == used + 2
  }

  expect Small.format(geometry).used_blocks() == 2 and tree_on_chip(geometry).is_empty()
}

test "a mount finishes a move that was cut off, or finds that it hadn't happened" {
  (index, tear) = (each(0..8), each(Tear.all))
  var writes = 0, is_finished = false
  while not is_finished {
    var store = sample()
    before = tree_on_chip(geometry)
    (pair, to) = (store.load(all_pairs(geometry)[index]), free_pair())
    Flash.cut_power_after(writes, tear)
    move_to(edit store, pair, to) catch :flash_failed {}
    is_finished = Flash.has_power()
    Flash.restore_power()
    expect tree_on_chip(geometry) == before
    writes += 1
  }
}

test "a read-only mount sees a cut-off move as an ordinary mount would leave it" {
  (index, tear) = (each(0..8), each(Tear.all))
  var writes = 0, is_finished = false
  while not is_finished {
    var store = sample()
    (pair, to) = (store.load(all_pairs(geometry)[index]), free_pair())
    Flash.cut_power_after(writes, tear)
    move_to(edit store, pair, to) catch :flash_failed {}
    is_finished = Flash.has_power()
    Flash.restore_power()

    seen = read_only_view(geometry)
    var volume = Small.mount(geometry)
    expect seen == view_of(edit volume)
    writes += 1
  }
}

// Moves a directory's first pair and tells no subdirectory, as if their logs had since decayed.
fn leave_behind(edit store: Store<64>, path: Str, to: Address) {
  pair = store.load(directory.open(edit store, path))
  store.duplicate(pair, store.erase_pair(to))
  redirect(edit store, pair, to)
}

test "a read-only mount reads directories that two moves left behind, but can't walk nested ones" {
  var volume = Small.format(geometry)
  for path in ["/d", "/d/a", "/d/a/x", "/d/a/x/y", "/e", "/e/b"] { volume.make_directory(path) }
  before = view_of(edit volume)

  var store = Store<64>.new(Device.new(geometry))
  is_nested = each(false, true)
  free = free_blocks(geometry)
  leave_behind(edit store, "/d", Address { first: free[0], second: free[1] })
  other = if is_nested { "/d/a/x" } else { "/e" }
  leave_behind(edit store, other, Address { first: free[2], second: free[3] })
  if is_nested {
    var reader = Small.mount_read_only(geometry)
    for path in before.paths { expect reader.list(path) succeeds }
    expect reader.used_blocks() fails :corrupt
  } else {
    expect read_only_view(geometry) == before
  }

  volume.remount()
  expect view_of(edit volume) == before
}

test "a directory with two entries isn't taken for one that a move left behind" {
  var store = sample()
  (child, head) = (directory.open(edit store, "/d/a"), directory.open(edit store, "/{long}"))
  (pair, to) = (store.load(head), free_pair())
  move_to(edit store, pair, to)
  store.commit(to, [:add(0, :directory(child), 1)], "a")

  programs = Flash.usage.programs
  var reader = Small.mount_read_only(geometry)
  expect reader.stat("/{long}/a/f") fails :corrupt
  expect reader.list("/{long}/a") fails :corrupt
  expect reader.used_blocks() fails :corrupt
  expect reader.stat("/d/a/f") == :file(6)
  expect Small.mount(geometry) fails :corrupt
  expect Flash.usage.programs == programs
}

// Moves a directory's first pair behind a volume's back, and returns where it was.
fn move_directory(edit volume: Small, path: Str) -> Address {
  var store = Store<64>.new(Device.new(geometry))
  (head, to) = (directory.open(edit store, path), free_pair())
  pair = store.load(head)
  move_to(edit store, pair, to)
  volume.remount()
  head
}

test "a listing knows its moved directory from one that has its old path and its old blocks" {
  var volume = Small.format(geometry)
  volume.make_directory("/d")
  for round in 0..3 {
    volume.save("/d/f", [])
    var listing = volume.list("/d")
    origin = move_directory(edit volume, "/d")
    var early = copy listing
    expect volume.next_entry(edit early)?.name() == "f"

    volume.rename("/d", "/old{round}")
    for attempt in 0..1000 {
      volume.make_directory("/d")
      var store = Store<64>.new(Device.new(geometry))
      if directory.open(edit store, "/d") == origin { break }
      volume.remove("/d")
      volume.save("/other", List.filled(attempt % 2, u8(0)))
    }

    expect volume.stat("/d") == :directory
    expect volume.next_entry(edit listing) fails :not_found
  }
}
