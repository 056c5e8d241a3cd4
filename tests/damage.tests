// Damage may lose files, but every call has to end, with a result or an error.

import random { Rng }
import ../core/device { Device }
import ../core/record { Address, Contents, Move, Place, Record }
import ../core/skip_list { SkipList }
import ../core/store { Store }
import ../core/tree { root }
import ../flash { Fault, Flash, Geometry }
import ../tinyfs { Volume }
import ./model { Model }
import ./rig { Rig, predict }

const geometry = Geometry { block_size: 256, block_count: 24, program_size: 4 }

// Damage can give a block two owners, so unlike RamFlash, this lets a byte be programmed twice.
type LenientChip { blocks: List<List<u8>> = List.filled(24, List.filled(256, u8(0xff))) }

LenientChip is Flash {
  fn read(self, block: u32, offset: Size, edit into: [u8]) fails Fault {
    into.copy_from(@blocks[block][offset..offset + into.size])
  }

  fn program(edit self, block: u32, offset: Size, bytes: [u8]) fails Fault {
    for i, byte in bytes { @blocks[block][offset + i] &= byte }
  }

  fn erase(edit self, block: u32) fails Fault { @blocks[block].fill(0xff) }
}

with Flash = LenientChip {}

fn exercise(edit rig: Rig<4>, edit model: Model, edit rng: Rng) {
  for _ in 0..40 {
    action = model.invent_action(edit rng)
    if rig.attempt(action) is :done(_) { _ = predict(edit model, action) }
  }

  {
    var listing = rig.volume.list("/")
    while rig.volume.next_entry(edit listing) is some(entry) { _ = rig.volume.stat(entry.name()) }
  } catch _ {}
}

// Changes a pair as the store would, so that the checksum is right whatever the record says.
fn forge(address: Address, change: Record) {
  var store = Store<4>.new(Device.new(geometry))
  store.epoch = store.load(address).header.epoch  // This lets it append.
  store.commit(address, [change], List.filled(change.name_size(), u8('a')))
}

fn some_pair(edit rng: Rng) -> Address {
  var store = Store<4>.new(Device.new(geometry)), pairs = [root].list()
  tree.each_pair(edit store, (edit _, pair) => pairs.push(pair.address)) catch _ {}
  stray = Address { first: u32(rng.below(26)), second: u32(rng.below(26)) }
  if rng.chance(0.2) { stray } else { pairs[rng.below(pairs.size)] }
}

fn some_place(edit rng: Rng) -> Place {
  Place { directory: some_pair(edit rng), pair: some_pair(edit rng), id: u16(rng.below(3)) }
}

fn some_record(edit rng: Rng) -> Record {
  id = if rng.chance(0.05) { u16(0xffff) } else { u16(rng.below(4)) }
  name_size = u8([0, 1, 2, 52, 116, 255][rng.below(6)])
  size = if rng.chance(0.1) { 0xffff_ffff } else { rng.below(1500) }
  file = Contents.file(SkipList { head: u32(rng.below(26)), size })
  contents = if rng.chance(0.6) { file } else { :directory(some_pair(edit rng)) }
  match rng.below(7) {
    0 => :add(id, contents, name_size)
    1 | 2 => :update(id, contents)
    3 => :remove(id, name_size)
    4 => :next(some_pair(edit rng))
    5 => :parent(some_place(edit rng))
    else => :move(Move { source: some_place(edit rng), target: some_place(edit rng) })
  }
}

test "flipped bits and forged records cause no panic or endless loop" (seed: u64) {
  set_time_limit(120s)
  var rng = random.new(seed)
  for _ in 0..10 {
    var rig = Rig<4>.new(geometry), model = Model.new()
    for _ in 0..4 {
      exercise(edit rig, edit model, edit rng)
      if rng.chance(0.5) {
        for _ in 0..8 {
          Flash.blocks[rng.below(24)][rng.below(256)] ^= u8(1) << rng.below(8)
        }
      } else {
        forge(some_pair(edit rng), some_record(edit rng)) catch :corrupt {}
      }

      if rng.chance(0.7) { _ = rig.attempt(:remount) }
    }
  }
}

test "a chain or a tree that goes in a circle is reported" {
  _ = Volume<4, 1>.format(geometry)
  forge(root, :parent(Place { directory: root, pair: root, id: each(u16(0), 1) }))
  forge(root, each(Record.next(root), :add(0, :directory(root), 1)))
  expect Volume<4, 1>.mount(geometry) fails :corrupt
}

test "a circle that appears while the volume is mounted is reported" {
  var volume = Volume<4, 1>.format(geometry)
  forge(root, :next(root))
  expect volume.stat("a") fails :corrupt
}

test "a file that points off the chip is reported, and can be removed" {
  var volume = Volume<4, 1>.format(geometry), buffer = [u8(0); 4]
  forge(root, :add(0, :file(SkipList { head: 24, size: 1000 }), 1))
  volume.remount()
  file = volume.open("a", :read)
  expect volume.read(file, edit buffer) fails :corrupt
  expect not volume.is_open(file)

  // Without knowing its blocks, it isn't safe to hand any out.
  expect volume.save("b", "x") fails :corrupt
  volume.remove("a")
  expect volume.save("b", "x") succeeds
}

test "a pair whose sizes don't add up is reported" {
  var volume = Volume<4, 1>.format(geometry)
  volume.save("b", [])
  forge(root, each(Record.remove(0, 2), :add(1, :file(SkipList {}), 104)))
  expect Volume<4, 1>.mount(geometry) fails :corrupt
}
