import ./ram_flash { RamFlash, Tear }

const geometry = Geometry { block_size: 256, block_count: 32, program_size: 4 }

type Small = Volume<8, 2>

with Flash = RamFlash.new(geometry)

// Makes a volume that has just been mounted take the blocks that the version without a wear limit
// would have taken.
pub fn act_as_old_version<n, m>(edit volume: Volume<n, m>) fails Error {
  var seed = u32(0)
  tree.each_pair(edit volume.store, (edit _, pair) => { seed ^= pair.checksum })
  volume.lookahead = Lookahead.at(volume.geometry().block_count, seed)
  volume.set_wear_limit(none)
}

// A File that no Volume has open.
pub fn closed_file() -> File { File { slot: 0, serial: -1 } }

test "a blank chip has to be formatted, and then only the root is in use" {
  expect Small.mount(geometry) fails :not_formatted
  _ = Small.format(geometry)
  expect Small.mount(geometry).used_blocks() == 2
}

test "mounting writes nothing" {
  _ = Small.format(geometry)
  before = Flash.usage
  _ = Small.mount(geometry)
  expect (Flash.usage.programs, Flash.usage.erases) == (before.programs, before.erases)
}

test "a volume can't be mounted with another geometry, but can be formatted with it" {
  _ = Small.format(geometry)
  smaller = Geometry { ..geometry, block_count: 16 }
  expect Small.mount(smaller) fails :wrong_geometry
  expect Small.format(smaller) succeeds
  expect Small.mount(geometry) fails :wrong_geometry
}

test "a chip whose first format was cut off still counts as unformatted" {
  (writes, tear) = (each(0..4), each(Tear.all))
  Flash.cut_power_after(writes, tear)
  expect Small.format(geometry) fails :flash_failed
  Flash.restore_power()
  if writes == 3 and tear == :complete {
    expect Small.mount(geometry) succeeds
  } else {
    expect Small.mount(geometry) fails :not_formatted
  }
}

test "a damaged root isn't mistaken for a blank chip" {
  _ = Small.format(geometry)
  _ = Small.format(geometry)
  for block in 0..2 { Flash.damage(block * 256 + 33, 1) }
  expect Small.mount(geometry) fails :corrupt
}
