// What a listing gives while the tree changes under it.

import random { Rng }
import ../flash { Flash, Geometry }
import ../ram_flash { RamFlash }
import ../tinyfs { Volume }
import ./helpers { list_rest, load, read_rest, sorted_names, with_three_pairs }
import ./layout { pairs_of }
import ./model { Action, Model }
import ./rig { Rig, predict }

const plain_geometry = Geometry { block_size: 256, block_count: 128, program_size: 4 }

with Flash = RamFlash.new(plain_geometry)

test "a listing has each entry once, even if they're removed as it goes" {
  var volume = with_three_pairs(plain_geometry), seen = List<Text>()
  every_nth = each(1, 2, 100)
  var listing = volume.list("/")
  while volume.next_entry(edit listing) is some(entry) {
    expect entry.kind == :directory
    seen.push(entry.name())
    if seen.size % every_nth == 0 { volume.remove(entry.name()) }
  }

  expect seen.sorted() == List.filled_by(24, i => i.zero_pad(4))
}

test "a listing isn't misled when its pair's blocks are reused" {
  var volume = with_three_pairs(plain_geometry)
  var listing = volume.list("/")
  for _ in 0..10 { _ = volume.next_entry(edit listing) }
  is_renamed = each(false, true)
  for i in 8..16 {
    name = i.zero_pad(4)
    if is_renamed { volume.rename(name, "0001/{name}") } else { volume.remove(name) }
  }

  for _ in 0..200 { volume.save("0000/x", "overwrites a free block") }

  for i in 16..24 {
    expect volume.next_entry(edit listing)?.name() == i.zero_pad(4)
  }

  expect volume.next_entry(edit listing) is none
}

test "a listing doesn't carry on in another directory that has taken its path" {
  var volume = Volume<8, 2>.format(plain_geometry)
  for path in ["logs", "logs/a", "logs/b"] { volume.make_directory(path) }
  var listing = volume.list("logs")
  _ = volume.next_entry(edit listing)

  volume.rename("logs", "old-logs")
  volume.make_directory("logs")
  expect volume.next_entry(edit listing) fails :not_found
}

const geometry = Geometry { block_size: 256, block_count: 100, program_size: 4 }
const listed = "/d"

// Three of these fill a pair.
const names: List<Text> = List.filled_by(8, i => i.zero_pad(30))

// Few paths are used, so that one thing often takes the place of another.
fn some_path(edit rng: Rng) -> Text {
  top = [listed, "/e", "/f"][rng.below(3)]
  if rng.chance(0.4) { top } else { "{top}/{names[rng.below(names.size)]}" }
}

fn some_action(edit rng: Rng) -> Action {
  (path, other) = (some_path(edit rng), some_path(edit rng))
  match rng.below(12) {
    0..=2 => :make_directory(path)
    3..=4 => :save(path, [])
    5..=6 => :remove(path)
    7..=10 => :rename(path, other)
    else => :remount
  }
}

// Returns where something is after an action that succeeded, or none if it's gone.
fn follow(path: Str, action: Action) -> Text? {
  match action {
    :rename(from, to) if "{path}/".starts_with("{from}/") => "{to}{path[from.size..]}"
    :remove(gone) | :rename(_, gone) if gone == path => none
    else => path
  }
}

fn list_during_changes<n>(take fresh: Rig<n>, edit rng: Rng) {
  var rig = fresh, model = Model.new()
  paths = names.first_items(rng.below(names.size + 1)).map(name => "{listed}/{name}")
  for action in [Action.make_directory(listed)] + paths.map(path => Action.save(path, [])) {
    expect rig.attempt(action) == predict(edit model, action)
  }

  var listing = rig.volume.list(listed), now_at: Text? = listed
  var lasting = paths, seen = List<Text>()
  loop {
    for _ in 0..rng.below(12) {
      action = some_action(edit rng)

      // A directory that got the removed one's blocks could pass for it, as `next_entry` says.
      if now_at is none and action is :make_directory(_) { continue }

      outcome = rig.attempt(action)
      expect outcome == predict(edit model, action)
      if outcome is :done(_) {
        if now_at is some(at) { now_at = follow(at, action) }

        // A file's name lasts for as long as any file is there.
        lasting.retain(path => model.tree.get(path) is some(:file(_)))
      }
    }

    if now_at != listed {
      expect rig.volume.next_entry(edit listing) fails :not_found
      return
    }

    entry = rig.volume.next_entry(edit listing) else break
    found = "{listed}/{entry.name()}"
    expect model.tree.has(found)
    seen.push(found)
  }

  expect lasting.all(path => seen.count(other => other == path) == 1)
}

test "a listing has each lasting name once, or fails if its directory has gone" (seed: u64) {
  set_time_limit(120s)
  var rng = random.new(seed)
  for _ in 0..10 {
    with Flash = RamFlash.new(geometry) { list_during_changes(Rig<64>.new(geometry), edit rng) }
  }
}

test "a listing has each lasting name once while pairs keep moving" (seed: u64) {
  set_time_limit(120s)
  var rng = random.new(seed)

  // Each commit takes a whole block, and so an erase.
  shape = Geometry { ..geometry, program_size: 256 }
  for _ in 0..10 {
    with Flash = RamFlash.new(shape) {
      list_during_changes(Rig<256>.new(shape, limit: 4), edit rng)
    }
  }
}

const large_geometry = Geometry { block_size: 4096, block_count: 256, program_size: 16 }

// Lists a directory, and after each entry replaces the file that `target` gives for it, if any.
fn list_while_replacing(
  edit volume: Volume<256, 2>,
  directory: Str,
  temporary: Str,
  target: fn(Int, Str) -> Text?,
) -> List<Text> {
  var listing = volume.list(directory), seen = List<Text>()
  while volume.next_entry(edit listing) is some(entry) {
    if target(seen.size, entry.name()) is some(path) {
      volume.save(temporary, "new")
      volume.rename(temporary, path)
    }

    seen.push(entry.name())
  }

  seen.sorted()
}

test "files that are each replaced as they're listed are listed once" {
  with Flash = RamFlash.new(large_geometry) {
    var volume = Volume<256, 2>.format(large_geometry)
    volume.make_directory("/d")
    for name in ["a", "b", "c"] { volume.save("/d/{name}", "old") }
    seen = list_while_replacing(edit volume, "/d", each("/d/tmp", "/tmp"), (_, name) => "/d/{name}")
    expect seen == ["a", "b", "c"]
  }
}

test "a file that's replaced before its turn is still listed" {
  with Flash = RamFlash.new(large_geometry) {
    var volume = Volume<256, 2>.format(large_geometry)
    for path in ["/old", "/a", "/settings"] { volume.save(path, "old") }
    volume.remove("/old")
    seen = list_while_replacing(edit volume, "/", "/tmp", (index, _) => {
      if index == 0 { "/settings" } else { none }
    })

    expect seen == ["a", "settings"]
  }
}

const moving_geometry = Geometry { block_size: 256, block_count: 128, program_size: 16 }

test "listings, readers and writers carry on while every pair of their directory moves" {
  with Flash = RamFlash.new(moving_geometry) {
    var volume = Volume<64, 4>.format(moving_geometry)
    volume.set_wear_limit(4)
    volume.make_directory("/d")
    files = List.filled_by(30, i => "f{i.zero_pad(2)}")
    for name in files { volume.save("/d/{name}", "a") }

    var listing = volume.list("/d"), seen = List<Text>()
    for _ in 0..10 { seen.push(volume.next_entry(edit listing)?.name() else "") }
    reader = volume.open("/d/f00", :read)
    writers = [volume.open("/d/f15", :append), volume.open("/d/new", :replace)]
    for writer in writers { volume.write(writer, "b") }

    var unmoved = pairs_of(moving_geometry, "/d")
    for round in 0..20 {
      for name in files {
        if name != "f15" { volume.save("/d/{name}", [u8(round)]) }
      }

      pairs = pairs_of(moving_geometry, "/d")
      unmoved.retain(pair => pairs.has(pair))
    }

    list_rest(edit volume, edit listing, edit seen)
    expect unmoved.is_empty() and seen.sorted() == files
    expect read_rest(edit volume, reader) == "a".bytes
    for path in ["/d/f15", "/d/new"] { expect volume.save(path, "c") fails :busy }
    for writer in writers { volume.close(writer) }

    volume = Volume<64, 4>.mount(moving_geometry)
    expect sorted_names(edit volume, "/d").size == 31
    expect load(edit volume, "/d/f15") == "ab".bytes and load(edit volume, "/d/new") == "b".bytes
  }
}

test "a listing doesn't stray into a directory that has its own one's old path and old blocks" {
  shape = Geometry { ..moving_geometry, block_count: 17 }
  with Flash = RamFlash.new(shape) {
    var volume = Volume<256, 2>.format(shape)
    volume.set_wear_limit(4)
    volume.make_directory("/d")
    var listing = volume.list("/d")
    origin = pairs_of(shape, "/d")
    while pairs_of(shape, "/d") == origin { volume.save("/d/f", []) }

    volume.set_wear_limit(none)
    volume.rename("/d", "/old")
    var rng = random.new(1)
    for _ in 0..200 {
      volume.make_directory("/d")
      if pairs_of(shape, "/d") == origin { break }
      volume.remove("/d")
      volume.save("/other", List.filled(rng.below(2), u8(0)))  // This varies which blocks pair up.
    }

    expect pairs_of(shape, "/d") == origin
    expect volume.next_entry(edit listing) fails :not_found
  }
}
