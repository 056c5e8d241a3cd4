// Lists a directory while random calls change the tree.

import random { Rng }
import ../flash { Flash, Geometry }
import ../ram_flash { RamFlash }
import ../tinyfs { Volume }
import ./model { Action, Model }
import ./rig { Rig, predict }

const geometry = Geometry { block_size: 256, block_count: 100, program_size: 4 }
const listed = "/d"

// Three of these fill a pair.
const names: List<Text> = List.filled_by(8, i => i.zero_pad(30))

// Few paths are used, so that one thing often takes the place of another.
fn some_path(edit rng: Rng) -> Text {
  top = [listed, "/e", "/f"][rng.below(3)]
  if rng.chance(0.4) { top } else { "{top}/{names[rng.below(names.size)]}" }
}

fn some_action(edit rng: Rng) -> Action {
  (path, other) = (some_path(edit rng), some_path(edit rng))
  match rng.below(12) {
    0..=2 => :make_directory(path)
    3..=4 => :save(path, [])
    5..=6 => :remove(path)
    7..=10 => :rename(path, other)
    else => :remount
  }
}

// Returns where something is after an action that succeeded, or none if it's gone.
fn follow(path: Str, action: Action) -> Text? {
  match action {
    :rename(from, to) if "{path}/".starts_with("{from}/") => "{to}{path[from.size..]}"
    :remove(gone) | :rename(_, gone) if gone == path => none
    else => path
  }
}

fn list_during_changes<n>(take fresh: Rig<n>, edit rng: Rng) {
  var rig = fresh, model = Model.new()
  paths = names.first_items(rng.below(names.size + 1)).map(name => "{listed}/{name}")
  for action in [Action.make_directory(listed)] + paths.map(path => Action.save(path, [])) {
    expect rig.attempt(action) == predict(edit model, action)
  }

  var listing = rig.volume.list(listed), now_at: Text? = listed
  var lasting = paths, seen = List<Text>()
  loop {
    for _ in 0..rng.below(12) {
      action = some_action(edit rng)

      // A directory that got the removed one's blocks could pass for it, as `next_entry` says.
      if now_at is none and action is :make_directory(_) { continue }

      outcome = rig.attempt(action)
      expect outcome == predict(edit model, action)
      if outcome is :done(_) {
        if now_at is some(at) { now_at = follow(at, action) }

        // A file's name lasts for as long as any file is there.
        lasting.retain(path => model.tree.get(path) is some(:file(_)))
      }
    }

    if now_at != listed {
      expect rig.volume.next_entry(edit listing) fails :not_found
      return
    }

    entry = rig.volume.next_entry(edit listing) else break
    found = "{listed}/{entry.name()}"
    expect model.tree.has(found)
    seen.push(found)
  }

  expect lasting.all(path => seen.count(other => other == path) == 1)
}

test "a listing has each lasting name once, or fails if its directory has gone" (seed: u64) {
  set_time_limit(120s)
  var rng = random.new(seed)
  for _ in 0..10 {
    with Flash = RamFlash.new(geometry) { list_during_changes(Rig<64>.new(geometry), edit rng) }
  }
}

test "so it does while pairs keep moving" (seed: u64) {
  set_time_limit(120s)
  var rng = random.new(seed)

  // Each commit takes a whole block, and so an erase.
  shape = Geometry { ..geometry, program_size: 256 }
  for _ in 0..10 {
    with Flash = RamFlash.new(shape) {
      list_during_changes(Rig<256>.new(shape, limit: 4), edit rng)
    }
  }
}

const large_geometry = Geometry { block_size: 4096, block_count: 256, program_size: 16 }

// Lists a directory, and after each entry replaces the file that `target` gives for it, if any.
fn list_while_replacing(
  edit volume: Volume<256, 2>,
  directory: Str,
  temporary: Str,
  target: fn(Int, Str) -> Text?,
) -> List<Text> {
  var listing = volume.list(directory), seen = List<Text>()
  while volume.next_entry(edit listing) is some(entry) {
    if target(seen.size, entry.name()) is some(path) {
      volume.save(temporary, "new")
      volume.rename(temporary, path)
    }

    seen.push(entry.name())
  }

  seen.sorted()
}

test "files that are each replaced as they're listed are listed once" {
  with Flash = RamFlash.new(large_geometry) {
    var volume = Volume<256, 2>.format(large_geometry)
    volume.make_directory("/d")
    for name in ["a", "b", "c"] { volume.save("/d/{name}", "old") }
    seen = list_while_replacing(edit volume, "/d", each("/d/tmp", "/tmp"), (_, name) => "/d/{name}")
    expect seen == ["a", "b", "c"]
  }
}

test "a file that's replaced before its turn is still listed" {
  with Flash = RamFlash.new(large_geometry) {
    var volume = Volume<256, 2>.format(large_geometry)
    for path in ["/old", "/a", "/settings"] { volume.save(path, "old") }
    volume.remove("/old")
    seen = list_while_replacing(edit volume, "/", "/tmp", (index, _) => {
      if index == 0 { "/settings" } else { none }
    })

    expect seen == ["a", "settings"]
  }
}
