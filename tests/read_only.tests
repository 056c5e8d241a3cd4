import ../flash { Flash, Geometry }
import ../ram_flash { RamFlash }
import ../tinyfs { Error, Mode, Volume }
import ./helpers { WriteProtection, load, pattern, sorted_names }

const geometry = Geometry { block_size: 4096, block_count: 256, program_size: 16 }
const firmware_size = 700_000

type Storage = Volume<256, 2>

with Flash = RamFlash.new(geometry)

fn install() {
  var volume = Storage.format(geometry)
  volume.save("/firmware", pattern(firmware_size))
  volume.make_directory("/config")
  volume.save("/config/settings", "volume=7")
}

fn expect_both_files(edit volume: Storage) {
  expect load(edit volume, "/firmware") == pattern(firmware_size)
  expect load(edit volume, "/config/settings") == "volume=7".bytes
}

fn expect_as_installed(edit volume: Storage) {
  expect_both_files(edit volume)
  expect volume.stat("/firmware") == :file(firmware_size)
  expect volume.stat("/config") == :directory and volume.stat("/missing") is none
  expect sorted_names(edit volume, "/") == ["config", "firmware"]
  expect volume.used_blocks() == 177 and volume.is_read_only()
}

test "a read-only mount reads files, paths, listings and the count of blocks" {
  install()
  with Flash = WriteProtection {} {
    var volume = Storage.mount_read_only(geometry)
    expect_as_installed(edit volume)
  }
}

test "a read-only volume refuses every change, whatever the paths are" {
  install()
  with Flash = WriteProtection {} {
    var volume = Storage.mount_read_only(geometry)
    expect volume.save("/new", "x") fails :read_only
    for mode in [Mode.update, :append, :replace] {
      expect volume.open("/firmware", mode) fails :read_only
    }

    expect volume.make_directory("/logs") fails :read_only
    expect volume.remove("/firmware") fails :read_only
    expect volume.rename("/firmware", "/old") fails :read_only

    expect volume.make_directory("/config") fails :read_only
    expect volume.remove("/missing") fails :read_only
    expect volume.rename("/firmware", "/firmware") fails :read_only
    expect volume.save("/config/../x", "x") fails :read_only
    expect_as_installed(edit volume)
  }
}

test "an open file and a listing carry on after a read-only volume refuses a change" {
  install()
  with Flash = WriteProtection {} {
    var volume = Storage.mount_read_only(geometry), buffer = [u8(0); 10]
    file = volume.open("/firmware", :read)
    volume.seek(file, 699_996)
    var listing = volume.list("/config")
    expect volume.save("/new", "x") fails :read_only

    expect volume.read(file, edit buffer) == 4
    expect buffer[..4] == pattern(firmware_size).last_items(4)
    expect volume.next_entry(edit listing)?.name() == "settings"
    expect volume.next_entry(edit listing) is none
    expect volume.sync(file) succeeds
    expect volume.close(file) succeeds
    expect volume.open("/missing", :read) fails :not_found
  }
}

test "on a read-only volume, writing to a reader or resizing it closes it, and no other" {
  install()
  with Flash = WriteProtection {} {
    var volume = Storage.mount_read_only(geometry)
    (first, second) = (volume.open("/firmware", :read), volume.open("/firmware", :read))

    // There's no slot left for these, but that isn't the first thing wrong with them.
    expect volume.save("/new", "x") fails :read_only
    expect volume.open("/new", :append) fails :read_only

    expect volume.write(first, "x") fails :read_only
    expect not volume.is_open(first) and volume.is_open(second)
    expect volume.resize(second, 0) fails :read_only
    expect not volume.is_open(second)
  }
}

test "a remount stays read-only and keeps the wear limit, and an ordinary mount may write" {
  install()
  with Flash = WriteProtection {} {
    var volume = Storage.mount_read_only(geometry)
    volume.set_wear_limit(4)
    volume.remount()
    expect volume.wear_limit() == 4 and volume.is_read_only()
    expect volume.save("/new", "x") fails :read_only
  }

  var writable = Storage.mount(geometry)
  expect not writable.is_read_only()
  expect writable.save("/new", "x") succeeds
}

test "a volume stays read-only after a fault, and after a remount that fails" {
  install()
  var volume = Storage.mount_read_only(geometry)
  Flash.cut_power_after(0, :unchanged)
  expect Flash.erase(255) fails _
  expect volume.stat("/config/settings") fails :flash_failed
  if each(false, true) { expect volume.remount() fails :flash_failed }
  Flash.restore_power()

  with Flash = WriteProtection {} {
    expect volume.save("/new", "x") fails :read_only
    expect volume.make_directory("/logs") fails :read_only
    expect volume.remove("/firmware") fails :read_only
    expect volume.rename("/firmware", "/old") fails :read_only
    expect volume.stat("/firmware") fails :flash_failed
    volume.remount()
    expect_as_installed(edit volume)
  }
}

test "a read-only mount reads a volume whose directories have moved" {
  install()
  for wake in 1..=1000 {
    var volume = Storage.mount(geometry)
    volume.set_wear_limit(4)
    volume.save("/boots", u32(wake).le_bytes())
    volume.save("/config/settings", "volume=7")
  }

  with Flash = WriteProtection {} {
    var volume = Storage.mount_read_only(geometry)
    expect load(edit volume, "/boots") == u32(1000).le_bytes()
    expect_both_files(edit volume)
    expect volume.used_blocks() == 180
  }
}

test "to a read-only mount, a blank chip is unformatted and another geometry is wrong" {
  with Flash = WriteProtection {} {
    expect Storage.mount_read_only(geometry) fails :not_formatted
  }

  install()
  with Flash = WriteProtection {} {
    expect Storage.mount_read_only(Geometry { ..geometry, block_count: 128 }) fails :wrong_geometry
  }
}

expect "{Error.read_only}" == "the file or the volume is read-only"
