// A bit of a directory goes wrong while the volume is mounted. That may cost its latest changes,
// but the chip still panics if a byte is programmed twice.

import random { Rng }
import ../flash { Flash, Geometry }
import ../ram_flash { RamFlash }
import ../tinyfs { Volume }
import ./helpers { Blank, load }
import ./model { Tree }
import ./rig { tree_on_chip }

const geometry = Geometry { block_size: 256, block_count: 16 }

type Small = Volume<16, 2>

with Flash = RamFlash.new(geometry)

test "a save after a bit of the log has flipped isn't written over the commits that follow it" {
  var volume = Small.format(geometry)
  for path in ["a", "b"] { volume.save(path, "old") }

  // This is in the commit that added "b".
  Flash.damage(256 + 60, 1)
  volume.save("c", "new")
  volume.remount()
  expect load(edit volume, "c") == "new".bytes
}

// Changes the root's first pair at random, and returns each tree that it went through.
fn live_a_while(edit volume: Small, edit rng: Rng) -> List<Tree> {
  names = ["a", "bb", "ccccc", "ddddddddddddddd"]
  var history = [tree_on_chip(volume.geometry())].list()
  for _ in 0..=rng.below(30) {
    (path, other) = (names[rng.below(names.size)], names[rng.below(names.size)])
    if volume.stat(path) is none {
      volume.save(path, [])
    } else if rng.chance(0.5) {
      volume.rename(path, other)
    } else {
      volume.remove(path)
    }

    history.push(tree_on_chip(volume.geometry()))
  }

  // This fills the volume's caches.
  if rng.chance(0.5) { _ = volume.used_blocks() }
  history
}

test "whichever bit of a pair flips, the next save is added to a state that it had" (seed: u64) {
  set_time_limit(120s)
  var rng = random.new(seed)
  for _ in 0..10 {
    shape = Geometry { ..geometry, program_size: [1, 4, 16][rng.below(3)] }
    blank = Blank.all([u8(0xff), 0, 0x81][rng.below(3)])
    with Flash = RamFlash.new(shape) {
      var volume = with Flash = blank { Small.format(shape) }
      history = with Flash = blank { live_a_while(edit volume, edit rng) }
      Flash.damage(rng.below(2 * shape.block_size), u8(1) << rng.below(8))

      with Flash = blank { volume.save("new", "contents") }
      var found = with Flash = blank { tree_on_chip(shape) }
      saved = found.swap_remove("/new")
      expect saved == :file("contents".bytes) and history.has(found)
    }
  }
}

test "whichever byte of a pair is misread once, an open file can go on being synced" {
  var volume = Small.format(geometry)
  file = volume.open("log", :append)
  for count in 1..=30 {
    volume.write(file, "x")
    volume.sync(file)
    if count == 20 {
      address = each(0..512)
      Flash.damage(address, 0x10)
      _ = volume.stat("log")
      Flash.damage(address, 0x10)
    }
  }

  expect Small.mount(geometry).stat("log") == :file(30)
}

test "a sound pair is compacted only when it's full, whatever an erase leaves" {
  with Flash = each(Blank.all(0xff), :all(0), :all(0x81), :scrambled) {
    var volume = Small.format(geometry)
    for _ in 0..130 { volume.save("a", []) }
  }

  // The format erases both blocks, and each then has room for 13 commits.
  expect Flash.usage.erases == 2 + 10
}
