// A data logger whose battery keeps falling out. On a real board, your driver takes the place of
// RamFlash, and `boot` stays as it is.

import tinyfs { Volume }
import tinyfs/flash { Flash, Geometry }
import tinyfs/ram_flash { RamFlash }

const geometry = Geometry { block_size: 4096, block_count: 64 }

// Buffers of 128 bytes, and up to two open files.
type Storage = Volume<128, 2>

fn boot() {
  var volume = Storage.mount(geometry) catch :not_formatted { Storage.format(geometry) }
  boots = count_boot(edit volume)
  Console.print("boot {boots}")

  if volume.stat("/logs") is none { volume.make_directory("/logs") }
  log = volume.open("/logs/temperature", :append)
  for minute in 0..3 {
    volume.write(log, "boot {boots}, minute {minute}: {20 + minute} C\n")
    volume.sync(log)
  }

  volume.close(log)
}

fn count_boot(edit volume: Storage) -> u32 {
  var bytes = [u8(0); 4]  // On the first boot there's nothing to read, so this stays 0.
  file = volume.open("/boots", :update)
  _ = volume.read(file, edit bytes)
  boots = bytes.load_le32(0) + 1
  volume.seek(file, 0)
  volume.write(file, boots.le_bytes())
  volume.close(file)
  boots
}

fn show(edit volume: Storage, directory: Str) {
  var listing = volume.list(directory)
  while volume.next_entry(edit listing) is some(entry) {
    path = "{directory}/{entry.name()}"
    match entry.kind {
      // allow(may-not-terminate): each call goes one level down a tree that mounting has checked.
      :directory => show(edit volume, path)
      :file(size) => Console.print("{path} has {size} bytes")
    }
  }
}

fn print_log(edit volume: Storage) {
  var buffer = [u8(0); 512]
  file = volume.open("/logs/temperature", :read)
  size = volume.read(file, edit buffer)
  volume.close(file)
  Console.print(buffer[..size].utf8_lossy().trim_end())
}

fn main() {
  var chip = RamFlash.new(geometry)
  for writes in [100, 9, 2, 100] {
    chip.cut_power_after(writes, :first_half)
    with Flash = edit chip {
      boot() catch :flash_failed { Console.print("  the power failed after {writes} writes") }
    }
  }

  chip.restore_power()
  with Flash = edit chip {
    var volume = Storage.mount(geometry)
    show(edit volume, "")
    print_log(edit volume)
  }
}
