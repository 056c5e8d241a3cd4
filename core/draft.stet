// The contents of an open file. Nothing here changes a byte that's already on the flash.
//
// A draft is a new *front*, followed by whatever of an older list, the *base*, lies beyond it. The
// front only grows at its end. Once it covers the base it's a whole version, and becomes the base.

import ./device { Device, Erased, Writer, never_writes }
import ./skip_list { FileSize, SkipList, Spot }

pub type Draft<n> {
  pub readonly base: SkipList = SkipList {},
  pub readonly front_size: FileSize = 0,

  // The front is these full blocks, and then the one that's being written, if any.
  full: SkipList = SkipList {},
  writer: Writer<n>? = none,

  // The bytes that were found last, so that reading on in the same block needs no seek.
  extent: Extent = Extent {},
}
  // The front's bytes after its full blocks are the last ones that its writer was given.
  claim @full.size <= @front_size
  claim if @writer is some(writer) {
    @front_size - @full.size <= writer.offset()
      and (@extent.end <= @full.size
        or @extent.start >= @front_size
        or @extent.end_offset() <= writer.offset())
  } else {
    @front_size == @full.size
  }

// The file's bytes from `start` up to `end` are in one block, beginning at `offset`.
data Extent { start: FileSize = 0, end: FileSize = 0, block: u32 = 0, offset: Size = 0 }

spec fn Extent.end_offset(self) -> Int { @offset + @end - @start }

// Whether the draft's offsets are all inside a block of this size.
pub spec fn Draft.fits(self, block_size: Int) -> Bool {
  @extent.end_offset() <= block_size and @room(block_size) >= 0
}

// Whether the base is as long as the whole file, and none of its bytes still wait in a buffer.
pub spec fn Draft.is_settled(self) -> Bool {
  if @front_size > 0 and @writer is some(writer) and not writer.is_flushed() { return false }
  @base.size == @size()
}

pub fn Draft.new(base: SkipList) -> Draft<n> { Draft { base } }

pub fn Draft.size(self) -> FileSize { max(@front_size, @base.size) }

// Visits each block that the draft needs. The base's blocks that the front has passed are never
// read again, so they're free unless something else has them.
pub fn Draft.each_block(self, edit device: Device<n>, visit: fn(u32)) {
  @base.each_block_from(edit device, @front_size, visit)
  @full.each_block(edit device, visit)
  if @writer is some(writer) { visit(writer.block) }
}

pub fn Draft.read(edit self, edit device: Device<n>, position: FileSize, edit into: [u8]) {
  require position + into.size <= @size()
  proved require @fits(device.geometry.block_size)

  claim @fits(device.geometry.block_size)

  var done = 0
  while done < into.size {
    invariant @fits(device.geometry.block_size)
    decreases into.size - done

    at = position + done
    if not @extent.start <= at < @extent.end { @extent = @find_extent(edit device, at) }
    piece_end = min(into.size, done + @extent.end - at)
    offset = @extent.offset + at - @extent.start
    if @writer is some(writer) and @full.size <= at < @front_size {
      writer.read(edit device, offset, edit into[done..piece_end])
    } else {
      device.read(@extent.block, offset, edit into[done..piece_end])
    }

    done = piece_end
  }
}

fn Draft.find_extent(self, edit device: Device<n>, start: FileSize) -> Extent {
  require start < @size()
  proved require @fits(device.geometry.block_size)

  claim if succeeds { result.start == start and start < result.end }

  if @writer is some(writer) and @full.size <= start < @front_size {
    offset = writer.offset() - (@front_size - start)
    return Extent { start, end: @front_size, block: writer.block, offset }
  }

  list = if start < @full.size { @full } else { @base }
  Spot { index, offset } = skip_list.locate(start, device.geometry)
  end = min(list.size, start + device.geometry.block_size - offset)
  Extent { start, end, block: list.find_block(edit device, index), offset }
}

fn Draft.front(self) -> SkipList {
  if @writer is some(writer) { SkipList { head: writer.block, size: @front_size } } else { @full }
}

// Starts the front with all the base's blocks that a change at this position leaves alone.
pub fn Draft.share_blocks_before(edit self, edit device: Device<n>, position: FileSize) {
  require @front_size == 0
  proved require @fits(device.geometry.block_size)

  claim @fits(device.geometry.block_size)

  index = skip_list.locate(min(position, @base.size), device.geometry).index
  @full = @base.prefix(edit device, skip_list.bytes_before(index, device.geometry))
  @front_size = @full.size
  @extent = Extent {}
}

pub fn Draft.needs_block(self) -> Bool { @writer is none }

// How many more bytes the front's block can take.
pub spec fn Draft.room(self, block_size: Int) -> Int {
  if @writer is some(writer) { block_size - writer.offset() } else { 0 }
}

pub fn Draft.add_block(edit self, edit device: Device<n>, take erased: Erased) {
  require @needs_block()
  proved require @fits(device.geometry.block_size)

  claim @fits(device.geometry.block_size)
  claim if old device.is_read_only { never_writes() }
  claim if succeeds { @room(device.geometry.block_size) > 0 }

  var writer = Writer<n>.start(erased)
  @full.link_next(edit device, edit writer)
  @writer = writer
  @extent = Extent {}
}

// Adds as many of the bytes to the front as fit in its block, and returns how many that was.
pub fn Draft.put(edit self, edit device: Device<n>, bytes: [u8]) -> Size {
  require not @needs_block() and @front_size + bytes.size <= skip_list.max_file_size
  proved require @fits(device.geometry.block_size)

  claim @fits(device.geometry.block_size)
  claim if old device.is_read_only { never_writes() }
  claim if succeeds {
    result == min(bytes.size, (old self).room(device.geometry.block_size))
      and @front_size == old @front_size + result
      and (result == bytes.size or @needs_block())
  }

  edit writer = @writer else never
  room = device.geometry.block_size - writer.offset()
  size = min(bytes.size, room)
  writer.put(edit device, bytes[..size])
  @front_size += size
  @extent = Extent {}
  if size == room {
    writer.flush(edit device)
    @full = @front()
    @writer = none
  }

  size
}

// Puts all of the front on the flash, and makes it the base. The front can go on growing in the
// same block unless that took padding, since padded bytes can't be programmed again.
pub fn Draft.promote_front(edit self, edit device: Device<n>) {
  proved require @fits(device.geometry.block_size)

  claim @fits(device.geometry.block_size)
  claim if succeeds { @is_settled() }

  var is_padded = false
  if edit @writer is some(writer) {
    end = writer.offset()
    writer.flush(edit device)
    is_padded = writer.offset() != end
  }

  @base = @front()
  @extent = Extent {}
  if is_padded { @drop_front() }
}

pub fn Draft.drop_front(edit self) { self = Draft.new(@base) }

// This never needs a free block.
pub fn Draft.shrink(edit self, edit device: Device<n>, size: FileSize) {
  require size < @size()
  proved require @fits(device.geometry.block_size)

  claim @fits(device.geometry.block_size)

  if size < @front_size {
    @promote_front(edit device)
    @drop_front()
  }

  @base = @base.prefix(edit device, size)
  @extent = Extent {}
}
