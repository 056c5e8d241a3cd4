import ../flash { Flash, Geometry }
import ../ram_flash { RamFlash }
import ../tinyfs { File, Mode, Volume }
import ./helpers { load, pattern, read_rest }

const geometry = Geometry { block_size: 256, block_count: 80, program_size: 4 }

type Small = Volume<8, 2>

with Flash = RamFlash.new(geometry)

test "a saved file is there after a restart" {
  (size, blocks) = each((0, 0), (1, 1), (256, 1), (257, 2), (508, 2), (509, 3), (9000, 37))
  var volume = Small.format(geometry)
  volume.save("a", pattern(size))

  volume = Small.mount(geometry)
  expect volume.stat("a") == :file(size) and load(edit volume, "a") == pattern(size)
  expect volume.used_blocks() == 2 + blocks
}

test "each mode of opening a file does what it says" {
  (mode, expected) = each((Mode.update, "XYc"), (Mode.append, "abcXY"), (Mode.replace, "XY"))
  var volume = Small.format(geometry)
  volume.save("old", "abc")
  for path in ["old", "new"] {
    file = volume.open(path, mode)
    volume.write(file, "XY")
    volume.close(file)
  }

  expect load(edit volume, "old").utf8() == expected and load(edit volume, "new") == "XY".bytes
}

test "nothing changes until a file is synced, and a new one doesn't even exist" {
  var volume = Small.format(geometry)
  volume.save("old", "abc")
  for path in ["old", "new"] {
    file = volume.open(path, :replace)
    volume.write(file, pattern(600))
    expect volume.size(file) == 600
    expect volume.stat("old") == :file(3) and volume.stat("new") is none
    if each(true, false) { volume.discard(file) } else { volume.remount() }
  }

  expect load(edit volume, "old") == "abc".bytes and volume.stat("new") is none
}

test "a reader keeps its version while the file is replaced, removed and written over" {
  var volume = Small.format(geometry)
  volume.save("a", pattern(1000))
  reader = volume.open("a", :read)
  for seed in 1..30 { volume.save("a", pattern(1000, seed)) }
  volume.remove("a")
  expect read_rest(edit volume, reader) == pattern(1000)
}

test "a write that runs out of space closes the file, and leaves its old contents" {
  var volume = Small.format(geometry)
  volume.save("a", pattern(1000))
  file = volume.open("a", :update)
  expect volume.write(file, pattern(20_000, 1)) fails :no_space
  expect volume.close(file) fails :closed
  expect load(edit volume, "a") == pattern(1000)
  expect volume.save("b", pattern(17_000)) succeeds
}

test "a name that's being written is refused to others" {
  var volume = Small.format(geometry)
  volume.make_directory("d")
  file = volume.open("d/a", :append)
  expect volume.open("d/a", :update) fails :busy
  expect volume.make_directory("d/a") fails :busy
  expect volume.remove("d") fails :busy
  volume.sync(file)
  expect volume.remove("d/a") fails :busy
  volume.close(file)
  expect volume.remove("d/a") succeeds
}

test "mistaken calls are refused" {
  var volume = Small.format(geometry)
  volume.make_directory("d")
  volume.save("a", "abc")
  expect volume.open("b", :read) fails :not_found
  expect volume.open(each("d", "/"), each(Mode.all)) fails :is_a_directory
  expect volume.open("a/b", :replace) fails :not_a_directory
  expect volume.list("a") fails :not_a_directory

  (first, second) = (volume.open("a", :read), volume.open("a", :read))
  expect volume.open("a", :read) fails :too_many_files
  expect volume.write(first, "x") fails :read_only

  // This takes the slot that `first` had.
  third = volume.open("a", :update)
  expect volume.write(first, "x") fails :closed
  expect volume.is_open(second) and volume.is_open(third)
}

test "a write in the middle changes only its own bytes, and shares the blocks before them" {
  var volume = Small.format(geometry), expected = pattern(2000)
  volume.save("a", expected)
  erases = Flash.usage.erases

  // Of the file's eight blocks, the sixth has bytes 1252 to 1503.
  file = volume.open("a", :update)
  volume.seek(file, 1300)
  volume.write(file, "new")
  expected[1300..1303].copy_from("new")
  expect volume.position(file) == 1303 and read_rest(edit volume, file) == expected[1303..]
  volume.close(file)
  expect load(edit volume, "a") == expected and Flash.usage.erases - erases == 3
}

fn write_at(edit volume: Small, file: File, positions: [Size]) {
  for position in positions {
    volume.seek(file, position)
    volume.write(file, "x")
  }

  volume.close(file)
}

test "any number of writes in the middle need room for two versions and one block" {
  // The root takes two blocks, and each version of the file ten.
  chip = Geometry { ..geometry, block_count: each(22, 23, 27) }
  var volume = Small.format(chip), expected = pattern(2400)
  volume.save("a", expected)
  file = volume.open("a", :update)
  positions = each<List<Size>>([100, 0], [100, 2000, 900, 300, 0, 2399, 1])
  if chip.block_count == 22 {
    expect write_at(edit volume, file, positions) fails :no_space
  } else {
    write_at(edit volume, file, positions)
    for position in positions { expected[position] = 'x' }
  }

  expect load(edit volume, "a") == expected
}

test "gaps are filled with zeros, and not with what was cut off" {
  var volume = Small.format(geometry)
  file = volume.open("a", :replace)
  volume.write(file, "abcdef")
  volume.resize(file, 2)
  volume.resize(file, 4)
  volume.seek(file, 700)
  expect read_rest(edit volume, file) == []
  volume.write(file, "z")
  volume.close(file)
  expect load(edit volume, "a") == concat(["ab", List.filled(698, u8(0)), "z"])
}

test "a file can't grow past what its size can count" {
  var volume = Small.format(geometry)
  var file = volume.open("a", :replace)
  volume.seek(file, each(0xffff_ffff, 1 << 56))
  expect volume.write(file, "x") fails :file_too_large
  file = volume.open("a", :replace)
  expect volume.resize(file, 1 << 32) fails :file_too_large
}

test "a file can fill every block, and then be cut short or removed" {
  var volume = Small.format(geometry)

  // 78 blocks have 150 pointers.
  capacity = 78 * 256 - 150 * 4
  expect volume.save("a", pattern(capacity + 1)) fails :no_space
  volume.save("a", pattern(capacity))
  expect volume.used_blocks() == 80 and volume.save("b", "x") fails :no_space

  volume.remount()
  if each(true, false) {
    file = volume.open("a", :update)
    volume.resize(file, 1000)
    volume.close(file)
    expect load(edit volume, "a") == pattern(1000)
  } else {
    volume.remove("a")
  }

  expect volume.save("b", "x") succeeds
}

test "appending and syncing whole program units copies nothing" {
  (program_size, record_size) = each((1, 7), (4, 20), (8, 8), (16, 48))
  chip = Geometry { ..geometry, program_size }
  with Flash = RamFlash.new(chip) {
    var volume = Volume<16, 2>.format(chip)
    file = volume.open("log", :append)
    volume.sync(file)
    for record in pattern(5000).chunks(record_size) {
      volume.write(file, record)
      volume.sync(file)
    }

    expect load(edit volume, "log") == pattern(5000)
    expect Flash.erase_counts[2..].sum() == volume.used_blocks() - 2
  }
}
