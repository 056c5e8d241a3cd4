// The runs that are too long for a test that isn't optimized.

import tinyfs { Volume }
import tinyfs/flash { Flash, Geometry }
import tinyfs/ram_flash { RamFlash }

type Storage = Volume<256, 2>

// Saves /boots again and again with no new mount, and returns whether no block wore too much.
fn wears_evenly(geometry: Geometry, firmware_size: Size, saves: Size, most_erases: Int) -> Bool {
  var chip = RamFlash.new(geometry)
  with Flash = edit chip {
    var volume = Storage.format(geometry)
    if firmware_size > 0 { volume.save("/firmware", List.filled(firmware_size, u8(1))) }
    for number in 0..saves { volume.save("/boots", u32(number).le_bytes()) }
  }

  worst = chip.erase_counts.max() else 0
  if worst > most_erases {
    Log.line("one of {geometry.block_count} blocks had {worst} erases")
  }

  worst <= most_erases
}

fn main() -> u8 {
  large = Geometry { block_size: 4096, block_count: 1024, program_size: 256 }
  var results = [wears_evenly(large, 1_490_000, saves: 1_000_000, most_erases: 3000)].list()
  for block_count in 100..=260 {
    small = Geometry { block_size: 256, block_count, program_size: 256 }
    results.push(wears_evenly(small, 0, saves: 20_000, most_erases: 1500))
  }

  if results.has(false) { 1 } else { 0 }
}
