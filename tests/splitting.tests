// Each way of adding to a pair is tried where it just fits in half a block, and one byte past that.

import ../flash { Flash, Geometry }
import ../ram_flash { RamFlash }
import ../tinyfs { Volume }
import ./layout { pair_sizes }

type Small = Volume<8, 2>
type Way = save | make_directory | rename_in_place | rename_from_outside

test "an entry joins a pair if it fills half a block exactly, and splits it at one byte more" {
  geometry = Geometry { block_size: each(256, 257, 512), block_count: 16 }
  (way, excess, is_remounted) = (each(Way.all), each(0, 1), each(false, true))
  with Flash = RamFlash.new(geometry) {
    var volume = Small.format(geometry)
    volume.make_directory("d")
    volume.save("outside", [])
    volume.save("d/kept", [])
    if way == :rename_in_place { volume.save("d/old", []) }
    if is_remounted { volume.remount() }

    // An entry takes twelve bytes and its name, so "kept" takes 16.
    entry_size = geometry.block_size / 2 - 16 + excess
    path = "d/" + "x".repeat(entry_size - 12)
    match way {
      :save => volume.save(path, [])
      :make_directory => volume.make_directory(path)
      :rename_in_place => volume.rename("d/old", path)
      :rename_from_outside => volume.rename("outside", path)
    }

    expected: List<Int> = if excess == 0 { [16 + entry_size] } else { [16, entry_size] }
    expect pair_sizes(geometry, "d") == expected
    expect Small.mount(geometry).stat(path) is not none
  }
}

test "a rename that fills its pair exactly needs no free block" {
  geometry = Geometry { block_size: 256, block_count: 2 }
  with Flash = RamFlash.new(geometry) {
    var volume = Small.format(geometry)
    for path in ["kept", "old"] { volume.save(path, []) }
    expect volume.rename("old", "x".repeat(101)) fails :no_space
    volume.rename("old", "x".repeat(100))
    expect pair_sizes(geometry, "/") == [128]

    // Replacing an entry of a full pair only makes room.
    volume.rename("kept", "x".repeat(100))
    expect pair_sizes(geometry, "/") == [112]
  }
}
