// A bit of a directory goes wrong while the volume is mounted. That may cost its latest changes,
// but the chip still panics if a byte is programmed twice.

import ../flash { Flash, Geometry }
import ../ram_flash { RamFlash }
import ../tinyfs { Volume }
import ./helpers { load }

const geometry = Geometry { block_size: 256, block_count: 16 }

type Small = Volume<16, 2>

with Flash = RamFlash.new(geometry)

test "a save after a bit of the log has flipped isn't written over the commits that follow it" {
  var volume = Small.format(geometry)
  for path in ["a", "b"] { volume.save(path, "old") }

  // This is in the commit that added "b".
  Flash.damage(256 + 60, 1)
  volume.save("c", "new")
  volume.remount()
  expect load(edit volume, "c") == "new".bytes
}
