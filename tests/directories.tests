import ../flash { Flash, Geometry }
import ../ram_flash { RamFlash }
import ../tinyfs { Volume }
import ./helpers { sorted_names, with_three_pairs }

const geometry = Geometry { block_size: 256, block_count: 128, program_size: 4 }

// Its bitmap covers half of the chip.
type Small = Volume<8, 2>

with Flash = RamFlash.new(geometry)

test "directories nest, and are still there after a restart" {
  var volume = Small.format(geometry)
  for path in ["a", "/a/b", "a//b/é/"] { volume.make_directory(path) }

  volume = Small.mount(geometry)
  for path in ["", "/", "a", "a/b", "a/b/é"] { expect volume.stat(path) == :directory }
  for path in ["b", "A", "a/é", "x/y"] { expect volume.stat(path) is none }
  expect volume.used_blocks() == 8
}

test "a directory needs a free name in a parent that exists" {
  var volume = Small.format(geometry)
  volume.make_directory("a")
  expect volume.make_directory("a") fails :already_exists
  expect volume.make_directory("/") fails :already_exists
  expect volume.make_directory("b/c") fails :not_found
  expect volume.make_directory(each(".", "a/..", "./b")) fails :invalid_path
}

test "the longest name is one whose entry fills half a block, or 255 bytes" {
  (block_size, longest) = each((256, 116), (1024, 255))
  chip = Geometry { block_size, block_count: 16 }
  with Flash = RamFlash.new(chip) {
    var volume = Small.format(chip)
    expect volume.make_directory("x".repeat(longest + 1)) fails :name_too_long
    volume.make_directory("x".repeat(longest))

    // This compacts the pair that has the long name.
    volume.remount()
    volume.make_directory("y")
    expect Small.mount(chip).stat("x".repeat(longest)) == :directory
  }
}

test "a directory splits just when its entries would overfill half a block" {
  var volume = Small.format(geometry)

  // An entry with a name of four bytes takes 16, so eight of them fill half a block.
  for count in 1..=25 {
    volume.make_directory(count.zero_pad(4))
    expect volume.used_blocks() == 2 * count + 2 * count.ceil_div(8)
  }

  volume = Small.mount(geometry)
  for count in 1..=25 { expect volume.stat(count.zero_pad(4)) == :directory }
}

test "a tree can be as deep as the chip has room for" {
  var volume = Small.format(geometry), path = ""
  for _ in 0..63 {
    path.add("/d")
    volume.make_directory(path)
  }

  expect volume.make_directory("e") fails :no_space
  expect Small.mount(geometry).used_blocks() == 128
}

test "a split with no room for the new directory too changes nothing" {
  chip = Geometry { ..geometry, block_count: each(18..22) }
  var volume = Small.format(chip)
  for count in 1..=8 { volume.make_directory(count.zero_pad(4)) }
  expect volume.make_directory("0009") fails :no_space
  expect volume.used_blocks() == 18
  if chip.block_count >= 20 { expect volume.make_directory("0001/a") succeeds }
}

test "only an empty directory can be removed" {
  var volume = Small.format(geometry)
  for path in ["a", "a/b"] { volume.make_directory(path) }
  expect volume.remove("a") fails :not_empty
  expect volume.remove("b") fails :not_found
  expect volume.remove("/") fails :invalid_path
  for path in ["a/b", "a"] { volume.remove(path) }
  expect sorted_names(edit volume, "/") == [] and volume.used_blocks() == 2
  expect volume.list("a") fails :not_found
}

test "a pair that's emptied is given back, and room in one that isn't is used again" {
  var volume = with_three_pairs(geometry)
  for i in 8..16 { volume.remove(i.zero_pad(4)) }
  expect volume.used_blocks() == 2 * 16 + 4

  volume.remove("0003")
  volume.make_directory("0099")
  expect volume.used_blocks() == 2 * 16 + 4
}

test "a directory isn't empty just because its first pair is" {
  var volume = Small.format(geometry)
  volume.make_directory("a")
  for i in 0..9 { volume.make_directory("a/{i.zero_pad(4)}") }
  for i in 0..8 { volume.remove("a/{i.zero_pad(4)}") }
  expect volume.remove("a") fails :not_empty
  expect sorted_names(edit volume, "a") == ["0008"]
}
