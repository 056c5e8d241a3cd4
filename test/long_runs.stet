// The runs that are too long for a test that isn't optimized.

import tinyfs { Volume }
import tinyfs/flash { Fault, Flash, Geometry }
import tinyfs/ram_flash { RamFlash }

type Storage = Volume<256, 2>

// Saves /boots again and again with no new mount, and returns whether no block wore too much.
fn wears_evenly(geometry: Geometry, firmware_size: Size, saves: Size, most_erases: Int) -> Bool {
  var chip = RamFlash.new(geometry)
  with Flash = edit chip {
    var volume = Storage.format(geometry)
    if firmware_size > 0 { volume.save("/firmware", List.filled(firmware_size, u8(1))) }
    for number in 0..saves { volume.save("/boots", u32(number).le_bytes()) }
  }

  worst = chip.erase_counts.max() else 0
  if worst > most_erases {
    Log.line("one of {geometry.block_count} blocks had {worst} erases")
  }

  worst <= most_erases
}

// Passes calls on to the chip, but refuses to erase one block.
data BadBlock { block: u32 }

BadBlock is Flash {
  forward read, program

  fn erase(self, block: u32) fails Fault {
    if block == @block { fail Fault {} }
    Flash.erase(block)
  }
}

// Mounts and saves /boots 3,000 times, and returns whether it then has the last number.
fn wakes_get_past(block: u32) -> Bool {
  geometry = Geometry { block_size: 4096, block_count: 256, program_size: 16 }
  with Flash = RamFlash.new(geometry) {
    with Flash = BadBlock { block } {
      var volume = Storage.format(geometry), bytes = [u8(0); 4]
      for wake in 1..=3000 { Storage.mount(geometry).save("/boots", u32(wake).le_bytes()) }
      volume.remount()
      file = volume.open("/boots", :read)
      is_last = volume.read(file, edit bytes) == 4 and bytes.load_le32(0) == 3000
      if not is_last { Log.line("with block {block} bad, /boots reads back wrong") }
      is_last
    }
  }
}

fn main() -> u8 {
  large = Geometry { block_size: 4096, block_count: 1024, program_size: 256 }
  var results = [wears_evenly(large, 1_490_000, saves: 1_000_000, most_erases: 3000)].list()
  for block_count in 100..=260 {
    small = Geometry { block_size: 256, block_count, program_size: 256 }
    results.push(wears_evenly(small, 0, saves: 20_000, most_erases: 1500))
  }

  for block in 2..256 { results.push(wakes_get_past(u32(block))) }
  if results.has(false) { 1 } else { 0 }
}
