// What a read-only mount can still read when a directory is damaged.

import ../flash { Flash, Geometry }
import ../ram_flash { RamFlash }
import ../tinyfs { Volume }
import ./helpers { WriteProtection, load, pattern }
import ./layout { pairs_of }

const geometry = Geometry { block_size: 4096, block_count: 256, program_size: 16 }

type Storage = Volume<256, 2>

with Flash = RamFlash.new(geometry)

test "a flipped bit in an empty directory doesn't keep a bootloader from its firmware" {
  set_time_limit(120s)
  firmware = pattern(700_000)
  var volume = Storage.format(geometry), buffer = List.filled(700_001, u8(0))
  volume.save("/firmware", firmware)
  volume.save("/settings", "volume=7")
  volume.make_directory("/logs")

  log_start = Int(pairs_of(geometry, "/logs")[0].first) * geometry.block_size
  for bit in 0..58 * 8 {
    Flash.damage(log_start + bit / 8, u8(1) << (bit % 8))
    with Flash = WriteProtection {} {
      volume = Storage.mount_read_only(geometry)
      var listing = volume.list("/"), names = List<Text>()
      while volume.next_entry(edit listing) is some(entry) { names.push(entry.name()) }
      expect names.sorted() == ["firmware", "logs", "settings"]

      expect volume.list("/logs") fails :corrupt
      expect volume.open("/logs/x", :read) fails :corrupt
      expect volume.used_blocks() fails :corrupt

      size = volume.read(volume.open("/firmware", :read), edit buffer)
      expect buffer[..size] == firmware and load(edit volume, "/settings") == "volume=7".bytes
      expect Storage.mount(geometry) fails :corrupt
    }

    Flash.damage(log_start + bit / 8, u8(1) << (bit % 8))
  }
}
