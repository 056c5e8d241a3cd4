// Times the file system on simulated chips, and counts what it asks of them. On a real chip it's
// the counts that matter, since an erase takes milliseconds.

import random
import tinyfs { Volume }
import tinyfs/flash { Flash, Geometry }
import tinyfs/ram_flash { RamFlash, Usage }

type Storage = Volume<256, 2>

const file_count = 1000
const record_count = 10_000
const seek_count = 10_000

table Job      | title: Str {
  write_large  | "fill half the chip with one file"
  read_large   | "read it back"
  seek_large   | "read 16 bytes of it at 10,000 places"
  append_log   | "append and sync 10,000 records"
  create_files | "create 1,000 files in one directory"
  list_files   | "list them"
  mount        | "mount"
  rewrite      | "replace each of them"
  remove_files | "remove them"
}

// Each 4 KiB of the large file is filled with one byte.
fn byte_at(position: Size) -> u8 { u8(position / 4096 % 251) }

fn run(edit volume: Storage, job: Job) {
  large_size = volume.geometry().block_size * volume.geometry().block_count / 2
  var buffer = [u8(0); 4096]
  match job {
    :write_large => {
      file = volume.open("large", :replace)
      for at in 0..large_size by 4096 {
        buffer.fill(byte_at(at))
        volume.write(file, buffer)
      }

      volume.close(file)
    }
    :read_large => {
      file = volume.open("large", :read)
      for at in 0..large_size by 4096 {
        if volume.read(file, edit buffer) != 4096 or buffer.any(byte => byte != byte_at(at)) {
          panic("the large file reads back wrong")
        }
      }

      volume.close(file)
    }
    :seek_large => {
      var rng = random.new(1)
      file = volume.open("large", :read)
      for _ in 0..seek_count {
        at = rng.below(large_size - 16)
        volume.seek(file, at)
        _ = volume.read(file, edit buffer[..16])
        if buffer[0] != byte_at(at) { panic("a seek found the wrong byte") }
      }

      volume.close(file)
    }
    :append_log => {
      file = volume.open("log", :append)
      for _ in 0..record_count {
        volume.write(file, buffer[..32])
        volume.sync(file)
      }

      volume.close(file)
    }
    :create_files | :rewrite => for i in 0..file_count { volume.save("file-{i}", buffer[..100]) }
    :list_files => {
      var listing = volume.list("/"), count = 0
      while volume.next_entry(edit listing) is not none { count += 1 }
      if count != file_count + 2 { panic("the listing is incomplete") }
    }
    :mount => volume.remount()
    :remove_files => for i in 0..file_count { volume.remove("file-{i}") }
  }
}

fn main() {
  for block_count in [4096, 65_536] {
    geometry = Geometry { block_size: 4096, block_count, program_size: 16 }
    Console.print("{block_count / 256} MiB in blocks of 4 KiB")
    Console.print(row("", ["ms", "reads", "KiB read", "KiB written", "erases"]))

    var chip = RamFlash.new(geometry)
    var volume = with Flash = edit chip { Storage.format(geometry) }
    for job in Job.all {
      chip.usage = Usage {}
      start = Clock.monotonic()
      with Flash = edit chip { run(edit volume, job) }
      time = Clock.monotonic() - start
      Usage { reads, bytes_read, bytes_programmed, erases, .. } = chip.usage
      numbers = [time.ms(), reads, bytes_read / 1024, bytes_programmed / 1024, erases]
      Console.print(row(job.title, numbers.map(number => number.with_commas())))
    }
  }
}

fn row(title: Str, cells: [Text]) -> Text {
  title.pad_end(38) + cells.map(cell => cell.pad_start(12)).join("")
}
