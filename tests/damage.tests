// Damage may lose files, but every call has to end, with a result or an error.

import random { Rng }
import ../core/device { Device }
import ../core/record { Address, Contents, Identity, Place, Record, Rename }
import ../core/skip_list { SkipList }
import ../core/store { Store, anchor }
import ../core/tree
import ../flash { Fault, Flash, Geometry }
import ../tinyfs { Volume }
import ./helpers { WriteProtection }
import ./model { Model }
import ./rig { Rig, predict }

const geometry = Geometry { block_size: 256, block_count: 24, program_size: 4 }

// Damage can give a block two owners, so unlike RamFlash, this lets a byte be programmed twice.
// It still panics at a call that's outside its block, or a program that isn't aligned.
type LenientChip {
  geometry: Geometry,
  blocks: List<List<u8>>,

  // The share of reads in which one bit comes back wrong, though the chip's own is unchanged.
  misread_rate: F64 = 0.0,
  rng: Rng = random.new(1),
}

fn LenientChip.new(shape: Geometry) -> LenientChip {
  blocks = List.filled(shape.block_count, List.filled(shape.block_size, u8(0xff)))
  LenientChip { geometry: shape, blocks }
}

LenientChip is Flash {
  fn read(edit self, block: u32, offset: Size, edit into: [u8]) fails Fault {
    into.copy_from(@blocks[block][offset..offset + into.size])
    if not into.is_empty() and @rng.chance(@misread_rate) { flip_a_bit(edit into, edit @rng) }
  }

  fn program(edit self, block: u32, offset: Size, bytes: [u8]) fails Fault {
    unit = @geometry.program_size
    if offset % unit != 0 or bytes.size % unit != 0 { panic("a program isn't aligned") }
    for i, byte in bytes { @blocks[block][offset + i] &= byte }
  }

  fn erase(edit self, block: u32) fails Fault { @blocks[block].fill(0xff) }
}

with Flash = LenientChip.new(geometry)

fn flip_a_bit(edit bytes: [u8], edit rng: Rng) {
  at = rng.below(bytes.size)
  bytes[at] ^= u8(1) << rng.below(8)
}

fn exercise<n>(edit rig: Rig<n>, edit model: Model, edit rng: Rng) {
  for _ in 0..40 {
    action = model.invent_action(edit rng)
    if rig.attempt(action) is :done(_) { _ = predict(edit model, action) }
  }

  {
    var listing = rig.volume.list("/")
    while rig.volume.next_entry(edit listing) is some(entry) { _ = rig.volume.stat(entry.name()) }
  } catch _ {}
}

// Changes a pair as the store would, so that the checksum is right whatever the record says.
fn forge(address: Address, change: Record, shape: Geometry = geometry) {
  var store = Store<256>.new(Device.new(shape))
  store.epoch = store.load(address).header.epoch  // This lets it append.
  store.commit(address, [change], List.filled(change.name_size(), u8('a')))
}

// It may be just off the chip.
fn some_block(edit rng: Rng, shape: Geometry) -> u32 { u32(rng.below(shape.block_count + 2)) }

fn some_pair(edit rng: Rng, shape: Geometry) -> Address {
  var store = Store<256>.new(Device.new(shape)), pairs = [anchor].list()
  tree.each_pair(edit store, (edit _, pair) => pairs.push(pair.address)) catch _ {}
  stray = Address { first: some_block(edit rng, shape), second: some_block(edit rng, shape) }
  if rng.chance(0.2) { stray } else { pairs[rng.below(pairs.size)] }
}

fn some_place(edit rng: Rng, shape: Geometry) -> Place {
  (directory, pair) = (some_pair(edit rng, shape), some_pair(edit rng, shape))
  Place { directory, pair, id: u16(rng.below(3)) }
}

fn some_record(edit rng: Rng, shape: Geometry) -> Record {
  id = if rng.chance(0.05) { u16(0xffff) } else { u16(rng.below(4)) }
  name_size = u8([0, 1, 2, 52, 116, 255][rng.below(6)])
  size = if rng.chance(0.1) { 0xffff_ffff } else { rng.below(6 * shape.block_size) }
  file = Contents.file(SkipList { head: some_block(edit rng, shape), size })
  contents = if rng.chance(0.6) { file } else { :directory(some_pair(edit rng, shape)) }
  match rng.below(10) {
    0 => :add(id, contents, name_size)
    1 | 2 => :update(id, contents)
    3 => :remove(id, name_size)
    4 => :next(some_pair(edit rng, shape))
    5 => :parent(some_place(edit rng, shape))
    6 => :former(some_pair(edit rng, shape))
    7 => :root(some_pair(edit rng, shape))
    8 => :identity(Identity { origin: some_pair(edit rng, shape), generation: u32(size) })
    else =>
      :rename(Rename { source: some_place(edit rng, shape), target: some_place(edit rng, shape) })
  }
}

// This has its own random numbers and its own copy of the chip, so it disturbs nothing.
fn inspect(take chip: LenientChip, take model: Model, take rng: Rng) {
  shape = chip.geometry
  with Flash = take chip {
    with Flash = WriteProtection {} {
      var rig = Rig<256>.mount_read_only(shape) catch _ { return }
      _ = rig.volume.used_blocks() catch _ { 0 }
      exercise(edit rig, edit model, edit rng)
    }
  }
}

// Uses a volume, and damages it between rounds.
fn use_and_damage<n>(edit chip: LenientChip, take fresh: Rig<n>, edit rng: Rng) {
  shape = chip.geometry
  var rig = fresh, model = Model.new()
  for _ in 0..4 {
    with Flash = edit chip { exercise(edit rig, edit model, edit rng) }
    if rng.chance(0.5) {
      for _ in 0..8 {
        block = rng.below(shape.block_count)
        flip_a_bit(edit chip.blocks[block], edit rng)
      }
    } else {
      with Flash = edit chip {
        forge(some_pair(edit rng, shape), some_record(edit rng, shape), shape) catch :corrupt {}
      }
    }

    inspect(chip, model, rng)
    if rng.chance(0.7) {
      _ = with Flash = edit chip { rig.attempt(:remount) }
    }
  }
}

test "flipped bits and forged records cause no panic or endless loop" (seed: u64) {
  set_time_limit(120s)
  var rng = random.new(seed), chip = LenientChip.new(geometry)
  for _ in 0..10 {
    rig = with Flash = edit chip { Rig<4>.new(geometry) }
    use_and_damage(edit chip, rig, edit rng)
  }
}

const shapes: List<Geometry> = [
  Geometry { block_size: 256, block_count: 2 },
  Geometry { block_size: 257, block_count: 9 },
  Geometry { block_size: 256, block_count: 24, program_size: 256 },
  Geometry { block_size: 264, block_count: 24, program_size: 8 },
  Geometry { block_size: 512, block_count: 40, program_size: 32 },
  Geometry { block_size: 2048, block_count: 16, program_size: 16 },
]

test "damage and misreads cause no panic or endless loop on chips of many shapes" (seed: u64) {
  set_time_limit(120s)
  var rng = random.new(seed)
  for shape in shapes {
    var chip = LenientChip.new(shape)
    rig = with Flash = edit chip { Rig<256>.new(shape) }
    (chip.misread_rate, chip.rng) = ([0.0, 0.02, 0.3][rng.below(3)], random.new(seed))
    use_and_damage(edit chip, rig, edit rng)
  }
}

test "damage and misreads cause no panic or endless loop while pairs keep moving" (seed: u64) {
  set_time_limit(120s)
  var rng = random.new(seed)
  shape = Geometry { block_size: 256, block_count: 64, program_size: 128 }
  for misread_rate in [0.0, 0.002, 0.02] {
    var chip = LenientChip.new(shape)
    rig = with Flash = edit chip { Rig<256>.new(shape, limit: 4) }
    (chip.misread_rate, chip.rng) = (misread_rate, random.new(seed))
    use_and_damage(edit chip, rig, edit rng)
  }
}

test "a chain or a tree that goes in a circle is reported" {
  _ = Volume<4, 1>.format(geometry)
  forge(anchor, :parent(Place { directory: anchor, pair: anchor, id: each(u16(0), 1) }))
  forge(anchor, each(Record.next(anchor), :add(0, :directory(anchor), 1)))
  expect Volume<4, 1>.mount_read_only(geometry) fails :corrupt
  expect Volume<4, 1>.mount(geometry) fails :corrupt
}

test "a circle that appears while the volume is mounted is reported" {
  var volume = Volume<4, 1>.format(geometry)
  forge(anchor, :next(anchor))
  expect volume.stat("a") fails :corrupt
}

test "a file that points off the chip is reported, and can be removed" {
  var volume = Volume<4, 1>.format(geometry), buffer = [u8(0); 4]
  forge(anchor, :add(0, :file(SkipList { head: 24, size: 1000 }), 1))
  volume.remount()
  file = volume.open("a", :read)
  expect volume.read(file, edit buffer) fails :corrupt
  expect not volume.is_open(file)

  // Without knowing its blocks, it isn't safe to hand any out.
  expect volume.save("b", "x") fails :corrupt
  volume.remove("a")
  expect volume.save("b", "x") succeeds
}

test "a file that points off the chip can be removed from a pair that's due to move" {
  var volume = Volume<4, 1>.format(geometry)
  for _ in 0..10 { forge(anchor, :next(none)) }
  forge(anchor, :add(0, :file(SkipList { head: 24, size: 1000 }), 1))
  volume.remount()
  volume.set_wear_limit(4)
  volume.remove("a")
  expect volume.used_blocks() == 2

  volume.save("b", [])
  expect volume.used_blocks() == 4
}

test "a pair whose sizes don't add up is reported" {
  var volume = Volume<4, 1>.format(geometry)
  volume.save("b", [])
  forge(anchor, each(Record.remove(0, 2), :add(1, :file(SkipList {}), 104)))
  expect Volume<4, 1>.mount(geometry) fails :corrupt
}
