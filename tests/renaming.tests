import ../flash { Flash, Geometry }
import ../ram_flash { RamFlash }
import ../tinyfs { Volume }
import ./helpers { load, pattern, read_rest }

const geometry = Geometry { block_size: 256, block_count: 40, program_size: 4 }

type Small = Volume<8, 2>

with Flash = RamFlash.new(geometry)

fn sample() -> Small {
  var volume = Small.format(geometry)
  for path in ["d", "d/sub", "e", "empty"] { volume.make_directory(path) }
  for seed, path in ["a", "b", "d/sub/c", "e/f"] { volume.save(path, pattern(300, seed)) }
  volume
}

test "a file is renamed, and frees any that it replaces" {
  var volume = sample()
  (to, freed) = each(("z", 0), ("b", 2), ("e/z", 0), ("e/f", 2))
  used = volume.used_blocks()
  volume.rename("a", to)

  volume = Small.mount(geometry)
  expect volume.stat("a") is none and load(edit volume, to) == pattern(300, 0)
  expect volume.used_blocks() == used - freed
}

test "a directory is renamed with all that's in it, even a file that's being written" {
  var volume = sample()
  (to, freed) = each(("z", 0), ("empty", 2), ("e/z", 0))
  used = volume.used_blocks()
  file = volume.open("d/sub/c", :replace)
  volume.rename("d", to)
  volume.write(file, pattern(300, 9))
  volume.close(file)

  volume = Small.mount(geometry)
  expect volume.stat("d") is none and load(edit volume, "{to}/sub/c") == pattern(300, 9)
  expect volume.used_blocks() == used - freed
}

test "a reader keeps a file that a rename has replaced, while the free blocks are reused" {
  shape = Geometry { block_size: 4096, block_count: 256, program_size: 16 }
  with Flash = RamFlash.new(shape) {
    var volume = Volume<256, 2>.format(shape)
    volume.save("/a", "old")
    volume.save("/tmp", "new")
    reader = volume.open("/a", :read)
    volume.rename("/tmp", "/a")
    expect volume.used_blocks() == 3

    for count in 0..600 { volume.save("/boots", u32(count).le_bytes()) }
    expect read_rest(edit volume, reader) == "old".bytes and load(edit volume, "/a") == "new".bytes
  }
}

test "a longer name that doesn't fit its pair splits the directory" {
  var volume = sample()
  (from, long) = (each("a", "d"), "x".repeat(100))
  (used, kind) = (volume.used_blocks(), volume.stat(from))
  volume.rename(from, long)
  expect volume.used_blocks() == used + 2 and volume.stat(long) == kind
  volume.rename(long, "y".repeat(116))
  expect Small.mount(geometry).used_blocks() == used + 2
}

test "renaming something to itself does nothing" {
  var volume = sample()
  programs = Flash.usage.programs
  path = each("a", "d")
  volume.rename(path, "/{path}/")
  expect Flash.usage.programs == programs
}

test "a rename that would lose something is refused" {
  var volume = sample()
  expect volume.rename("d", each("d/z", "d/sub", "d/sub/z")) fails :invalid_path
  expect volume.rename("/", "z") fails :invalid_path
  expect volume.rename("d", "/") fails :invalid_path
  expect volume.rename("d", "e") fails :not_empty
  expect volume.rename("d/sub", "d") fails :not_empty
  expect volume.rename("a", "empty") fails :is_a_directory
  expect volume.rename("empty", "a") fails :not_a_directory
  expect volume.rename("z", "a") fails :not_found
  expect volume.rename("a", "z/z") fails :not_found

  _ = volume.open("a", :append)
  _ = volume.open("empty/new", :append)
  expect volume.rename("a", "z") fails :busy
  expect volume.rename("b", each("a", "empty/new")) fails :busy
  expect volume.rename("d", "empty") fails :busy
}
