// A file's blocks form a list that points backward. Block i begins with a 32-bit pointer to block
// i - 2^k for each 2^k that divides i, and perhaps some padding. The file's bytes fill the rest.
// Block 0 has no pointers.
//
//   0 <- 1 <- 2 <- 3 <- 4 <- 5 <- 6
//   0 <------ 2 <------ 4 <------ 6
//   0 <---------------- 4
//
// So appending never changes an earlier block, versions of a file share the blocks before their
// first difference, and any block can be reached from the last in a logarithmic number of reads.

part skip_list_proofs

import ../flash { Geometry }
import ./device { Device, Writer }
import ./errors { Error }

const pointer_size = 4

pub const max_file_size = 0xffff_ffff

// A count of a file's bytes, or a position among them.
pub type FileSize = Int where 0 <= it <= max_file_size

// A block's position in its file. Even with the smallest blocks, no file has more than this.
pub type Index = Int where 0 <= it <= 1 << 25

// A version of a file. `head` is its last block, and means nothing if the file is empty.
pub data SkipList { head: u32 = 0, size: FileSize = 0 }

// Where one of a file's bytes is kept.
pub data Spot { index: Index, offset: Size }

fn pointer_count(index: Index) -> Int {
  claim 0 <= result <= 26

  if index == 0 { 0 } else { u32(index).trailing_zeros() + 1 }
}

// Room for pointers is set aside in groups of this many. A group is a program unit, so that a
// file's bytes line up with the units, unless that would waste more than a sixteenth of a block.
fn group_size(geometry: Geometry) -> Int {
  claim 1 <= result <= geometry.block_size / 64

  unit = geometry.program_size
  if unit % pointer_size == 0 and unit <= geometry.block_size / 16 {
    unit / pointer_size
  } else {
    1
  }
}

// The offset in a block at which the file's bytes begin.
fn data_offset(index: Index, geometry: Geometry) -> Size {
  claim result == pointer_space(index, geometry)

  pointer_size * pointer_count(index).round_up(group_size(geometry))
}

// What a block's pointers take of it, with their padding.
pub spec fn pointer_space(index: Int, geometry: Geometry) -> Int {
  opaque

  claim 0 <= result <= geometry.block_size - 128 and result % pointer_size == 0
  claim if 0 <= index <= 1 << 25 { pointer_size * pointer_count(index) <= result }

  if not 0 <= index <= 1 << 25 { return 0 }
  pointer_size * padded(pointer_count(index), group_size(geometry))
}

// How many of a file's bytes come before a block, added up one block at a time.
pub spec fn start_of(index: Int, geometry: Geometry) -> Int {
  claim result >= 128 * max(index, 0)

  if index <= 0 { return 0 }
  start_of(index - 1, geometry) + geometry.block_size - pointer_space(index - 1, geometry)
}

// How many of a file's bytes come before a block.
pub fn bytes_before(index: Index, geometry: Geometry) -> Int {
  claim result == start_of(index, geometry)

  if index == 0 { return 0 }

  // All blocks but the first have one group, one in 2^size has a second, and so on.
  size = group_size(geometry)
  var slots = 0, level = 0
  proof start_from_slots(index, geometry)
  while level < 26 and (index - 1) >> level > 0 {
    invariant slots + slots_from(index - 1, level, size) == slots_from(index - 1, 0, size)

    slots += size * ((index - 1) >> level)
    level += size
  }

  proof no_slots_left(index - 1, level, size)
  index * geometry.block_size - slots * pointer_size
}

pub fn locate(position: FileSize, geometry: Geometry) -> Spot {
  // Each position has a spot of its own, which is inside a block and clear of its pointers.
  claim pointer_size * pointer_count(result.index) <= result.offset < geometry.block_size
  claim start_of(result.index, geometry) <= position < start_of(result.index + 1, geometry)
  claim position
    == start_of(result.index, geometry) + result.offset - pointer_space(result.index, geometry)

  var index: Index = 0
  loop {
    // The search never passes the block that it wants.
    invariant start_of(index, geometry) <= position
    decreases (1 << 25) - index

    rest = position - bytes_before(index, geometry)
    offset = data_offset(index, geometry) + rest
    if offset < geometry.block_size { return Spot { index, offset } }

    // This can't overshoot, and falls short only by the pointers that it passes.
    step = max(1, rest / geometry.block_size)
    proof starts_rise(index, index + step, geometry)
    index += step
  }
}

// Chooses the longest pointer of block `from` that doesn't go past block `to`.
fn longest_jump(from: Index, to: Index) -> Int {
  require to < from

  // The block has that pointer, it doesn't overshoot, and no longer one would do.
  claim 0 <= result < pointer_count(from) and from - (1 << result) >= to
  claim result + 1 == pointer_count(from) or from - (2 << result) < to

  min(u32(from).trailing_zeros(), u64(from - to).bit_width() - 1)
}

// Returns the block that's 2^level before this one in its file.
fn follow<n>(edit device: Device<n>, block: u32, level: Int) -> u32 {
  require 0 <= level < 26

  var bytes = [u8(0); pointer_size]
  device.read_uncached(block, level * pointer_size, edit bytes)
  bytes.load_le32(0)
}

fn SkipList.last_index(self, geometry: Geometry) -> Index {
  require @size > 0

  locate(@size - 1, geometry).index
}

// Returns the number on the chip of one of the list's blocks.
pub fn SkipList.find_block<n>(self, edit device: Device<n>, index: Index) -> u32 {
  require @size > 0

  var block = @head, at = @last_index(device.geometry)
  while at > index {
    level = longest_jump(at, index)
    block = follow(edit device, block, level)
    at -= 1 << level
  }

  block
}

// Returns the list of the first `size` bytes, which shares this one's blocks.
pub fn SkipList.prefix<n>(self, edit device: Device<n>, size: FileSize) -> SkipList {
  require size <= @size

  if size == 0 { return SkipList {} }
  index = locate(size - 1, device.geometry).index
  SkipList { head: @find_block(edit device, index), size }
}

// Writes the pointers of the block that's to follow this list, whose own blocks have to be full.
pub fn SkipList.link_next<n>(self, edit device: Device<n>, edit writer: Writer<n>) {
  require writer.offset() == 0

  claim if succeeds { writer.offset() <= device.geometry.block_size - 128 }

  index = locate(@size, device.geometry).index
  var target = @head
  for level in 0..pointer_count(index) {
    invariant writer.offset() == level * pointer_size

    // Two jumps of one level make a jump of the next.
    if level > 0 { target = follow(edit device, target, level - 1) }
    writer.put(edit device, target.le_bytes())
  }

  for slot in pointer_count(index)..data_offset(index, device.geometry) / pointer_size {
    invariant writer.offset() == slot * pointer_size

    writer.put(edit device, [0xff; pointer_size])
  }
}

// Visits the list's blocks from last to first.
pub fn SkipList.each_block<n>(self, edit device: Device<n>, visit: fn(u32)) {
  @each_block_from(edit device, 0, visit)
}

// Visits only the blocks that have the bytes from `start` on, and reads no others.
pub fn SkipList.each_block_from<n>(self, edit device: Device<n>, start: FileSize, visit: fn(u32)) {
  if @size <= start { return }
  first = locate(start, device.geometry).index
  var block = @head, index = @last_index(device.geometry)
  if index >= device.geometry.block_count { fail Error.corrupt }

  visit(block)
  while index > first {
    if index % 2 == 0 and index - 2 >= first {
      // An even block points to the two before it, so only half of the blocks are read.
      var pointers = [u8(0); 2 * pointer_size]
      device.read_uncached(block, 0, edit pointers)
      visit(pointers.load_le32(0))
      block = pointers.load_le32(pointer_size)
      index -= 2
    } else {
      block = follow(edit device, block, 0)
      index -= 1
    }

    visit(block)
  }
}
