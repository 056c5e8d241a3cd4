// Why the quick sum in `bytes_before` equals adding up the blocks one at a time.

part of skip_list

// A count of pointers, rounded up to whole groups.
spec fn padded(count: Int, size: Int) -> Int {
  claim if count >= 0 and size >= 1 { count <= result < count + size and result % size == 0 }

  if count <= 0 or size < 1 { 0 } else { size + padded(count - size, size) }
}

// The room for pointers in blocks 1 to `last`, counting only the groups from this level up.
spec fn slots_from(last: Int, level: Int, size: Int) -> Int {
  decreases max(26 - level, 0)

  if not 0 <= level < 26 or size < 1 { return 0 }
  size * (last >> level) + slots_from(last, level + size, size)
}

proof fn no_slots_left(last: Index, level: Int, size: Int) {
  require level >= 0 and size >= 1 and (level >= 26 or last >> level == 0)

  claim slots_from(last, level, size) == 0
  decreases max(26 - level, 0)

  if level < 26 { no_slots_left(last, level + size, size) }
}

// A block has a pointer of some level just if that power of two divides its index.
proof fn carries_to(last: u32, level: u8) {
  require last >= 1 and level < 26

  claim (last >> level) == ((last - 1) >> level) + Int(level <= last.trailing_zeros()) by bits
}

proof fn one_more_block(last: Index, level: Int, size: Int) {
  require last >= 1 and level >= 0 and size >= 1

  claim slots_from(last, level, size)
    == slots_from(last - 1, level, size) + padded(pointer_count(last) - level, size)
  decreases max(26 - level, 0)

  if level < 26 {
    carries_to(u32(last), u8(level))
    one_more_block(last, level + size, size)
  }
}

proof fn start_from_slots(index: Index, geometry: Geometry) {
  require index >= 1

  claim start_of(index, geometry)
    == index * geometry.block_size - pointer_size * slots_from(index - 1, 0, group_size(geometry))
  decreases index

  if index > 1 {
    start_from_slots(index - 1, geometry)
    one_more_block(index - 1, 0, group_size(geometry))
  }
}

// Each block holds at least 128 of a file's bytes, and at most a block's size of them.
pub proof fn starts_rise(from: Int, to: Int, geometry: Geometry) {
  require 0 <= from <= to

  claim start_of(to, geometry) - start_of(from, geometry) >= 128 * (to - from)
  claim start_of(to, geometry) - start_of(from, geometry) <= geometry.block_size * (to - from)
  decreases to

  if from < to { starts_rise(from, to - 1, geometry) }
}
