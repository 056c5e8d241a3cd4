import ../flash { Fault, Flash, Geometry }
import ../ram_flash { RamFlash }
import ../tinyfs { Volume }
import ./helpers { WriteProtection, count_wakes, load, pattern }
import ./layout { pairs_of }

// Of a long program only the start is kept, and its last kept byte stands for the rest.
data Piece { offset: Size, size: Size, start: List<u8> }

// A chip of any size, as long as each long write repeats one byte.
type SparseChip { blocks: Map<u32, List<Piece>> = Map() }

SparseChip is Flash {
  fn read(self, block: u32, offset: Size, edit into: [u8]) fails Fault {
    into.fill(0xff)
    for piece in @blocks.get(block) else return {
      for at in max(offset, piece.offset)..min(offset + into.size, piece.offset + piece.size) {
        into[at - offset] = piece.start[min(at - piece.offset, piece.start.size - 1)]
      }
    }
  }

  fn program(edit self, block: u32, offset: Size, bytes: [u8]) fails Fault {
    piece = Piece { offset, size: bytes.size, start: bytes.first_items(256).list() }
    @blocks.get_or_insert(block, []).push(piece)
  }

  fn erase(edit self, block: u32) fails Fault { _ = @blocks.swap_remove(block) }
}

test "the largest file fits on the largest chip, with the same small buffers" {
  geometry = Geometry { block_size: 1 << 20, block_count: 0xffff_ffff }
  with Flash = SparseChip {} {
    var volume = Volume<64, 1>.format(geometry), chunk = List.filled(1 << 20, u8(0))
    var file = volume.open("large", :replace)
    for i in 0..4096 {
      chunk.fill(u8(i % 251))
      volume.write(file, if i < 4095 { chunk[..] } else { chunk[1..] })
    }

    volume.close(file)
    volume.remount()
    expect volume.stat("large") == :file(0xffff_ffff) and volume.used_blocks() == 2 + 4097

    var pair = [u8(0); 2]
    file = volume.open("large", :update)
    for i in 1..4096 by 45 {
      volume.seek(file, (i << 20) - 1)
      expect volume.read(file, edit pair) == 2 and pair == [u8((i - 1) % 251), u8(i % 251)]
    }

    volume.seek(file, 0xffff_fffe)
    expect volume.read(file, edit pair) == 1 and pair[0] == 4095 % 251
    expect volume.write(file, "x") fails :file_too_large

    with Flash = WriteProtection {} {
      var reader = Volume<64, 1>.mount_read_only(geometry)
      file = reader.open("large", :read)
      reader.seek(file, 0xffff_fffe)
      expect reader.read(file, edit pair) == 1 and pair[0] == 4095 % 251
      expect reader.used_blocks() == 2 + 4097
    }
  }
}

test "hundreds of files and directories can share a pair" {
  geometry = Geometry { block_size: 8192, block_count: 420, program_size: 8 }
  with Flash = RamFlash.new(geometry) {
    var volume = Volume<16, 1>.format(geometry)
    paths = List.filled_by(300, i => if i % 10 == 0 { "{i}/a" } else { "{i}" })
    for round in 0..2 {
      for i in 0..300 {
        if i % 10 == 0 and round == 0 { volume.make_directory("{i}") }
        volume.save(paths[i], pattern(10, i + round))
      }

      volume.remount()
    }

    for i in 0..300 { expect load(edit volume, paths[i]) == pattern(10, i + 1) }

    // The root's entries take 4,390 bytes, and so two pairs.
    expect volume.used_blocks() == 4 + 2 * 30 + 300
  }
}

test "the root moves on the largest chip" {
  geometry = Geometry { block_size: 1 << 20, block_count: 0xffff_ffff }
  with Flash = SparseChip {} {
    var volume = Volume<64, 1>.format(geometry)
    volume.set_wear_limit(4)
    for wake in 0..50 {
      volume.save("boots", pattern(4, wake))
      volume.remount()
    }

    expect load(edit volume, "boots") == pattern(4, 49) and volume.used_blocks() == 5
  }
}

// Returns the path of a directory that's 60 deep, and has 70 subdirectories.
fn make_deep_and_wide(edit volume: Volume<1, 1>) -> Text {
  var path = ""
  for _ in 0..60 {
    path.add("/d")
    volume.make_directory(path)
  }

  for i in 0..70 { volume.make_directory("{path}/{i}") }
  path
}

test "a directory moves with the smallest buffers, however deep it is and however wide" {
  geometry = Geometry { block_size: 256, block_count: 300 }
  with Flash = RamFlash.new(geometry) {
    var volume = Volume<1, 1>.format(geometry)
    path = make_deep_and_wide(edit volume)
    (before, used) = (pairs_of(geometry, path), volume.used_blocks())
    volume.set_wear_limit(4)
    for _ in 0..3 {
      for (from, to) in [("0", "x"), ("x", "0")] {
        volume.remount()
        volume.rename("{path}/{from}", "{path}/{to}")
      }
    }

    expect pairs_of(geometry, path)[0] != before[0] and volume.used_blocks() == used
  }
}

test "the smallest buffers mount a deep and wide tree read-only, after its move is cut off" {
  geometry = Geometry { block_size: 256, block_count: 300 }
  with Flash = RamFlash.new(geometry) {
    var volume = Volume<1, 1>.format(geometry)
    path = make_deep_and_wide(edit volume)
    used = volume.used_blocks()
    volume.set_wear_limit(none)
    for _ in 0..4 {
      for (from, to) in [("0", "x"), ("x", "0")] {
        volume.remount()
        volume.rename("{path}/{from}", "{path}/{to}")
      }
    }

    // This cut comes soon after the copy, so the ordinary mount below has most of the work to do.
    volume.set_wear_limit(4)
    Flash.cut_power_after(100, :noise)
    expect volume.rename("{path}/0", "{path}/x") fails :flash_failed
    Flash.restore_power()

    with Flash = WriteProtection {} {
      var reader = Volume<1, 1>.mount_read_only(geometry)
      expect reader.used_blocks() == used and reader.stat("{path}/x") == :directory
    }

    erases = Flash.usage.erases
    volume.remount()
    expect Flash.usage.erases - erases > 35
  }
}

test "every wake finds the one free block" {
  set_time_limit(120s)
  geometry = Geometry { block_size: 4096, block_count: 2048, program_size: 8 }
  with Flash = RamFlash.new(geometry) {
    var volume = Volume<24, 2>.format(geometry)
    volume.save("/boots", u32(0).le_bytes())
    volume.save("/firmware", pattern(8_348_000))
    count_wakes<24>(geometry, "/boots", 100)

    volume.remount()
    expect volume.used_blocks() == 2047
    expect volume.save("/two", pattern(5000)) fails :no_space
    expect load(edit volume, "/boots") == u32(100).le_bytes()
    expect load(edit volume, "/firmware") == pattern(8_348_000)
  }
}

test "a mount reads only the pairs, however large the files are" {
  geometry = Geometry { block_size: 4096, block_count: 256, program_size: 16 }
  with Flash = RamFlash.new(geometry) {
    Volume<256, 2>.format(geometry).save("/firmware", pattern(each(4, 900_000)))
    before = Flash.usage
    _ = Volume<256, 2>.mount(geometry)
    expect Flash.usage.reads - before.reads <= 5
    expect Flash.usage.bytes_read - before.bytes_read <= 384
  }
}
