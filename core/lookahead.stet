// Hands out free blocks. Nothing on the flash records which they are. A bitmap covers a window of
// the volume, and when that runs out, it slides on and is filled by marking every block in use.
//
// A block that's freed is only noticed when the window next comes round, which spreads the wear.

import ../flash { BlockCount }
import ./errors { Error }

pub type Lookahead<n> {
  block_count: BlockCount,

  // The window is the `size` blocks from `start`, and wraps around the end of the volume.
  start: Size,
  size: Size = 0,
  is_used: [u8; n],

  // The window's first `next` blocks have already been considered.
  next: Size = 0,
} where n > 0 and start < block_count and next <= size <= min(8 * n, block_count)

// The seed chooses where to begin, so that each mount doesn't wear the same blocks.
pub fn Lookahead.new(block_count: BlockCount, seed: u32) -> Lookahead<n> {
  require n > 0

  Lookahead { block_count, start: Int(seed) % block_count, is_used: [0; n] }
}

// `mark_all` has to mark every block that's in use, including those handed out earlier that the
// caller still wants. This fails for lack of space only once it has seen all blocks marked.
pub fn Lookahead.allocate(edit self, mark_all: fn(edit Lookahead<n>) fails Error) -> u32 {
  var searched = 0
  loop {
    if @take_free() is some(block) { return block }
    if searched >= @block_count { fail Error.no_space }

    // If `mark_all` fails, the window is left used up, since its bitmap can't be trusted.
    @slide()
    mark_all(edit self)
    @next = 0
    searched += @size
  }
}

pub fn Lookahead.mark(edit self, block: u32) {
  // It marks the block if that's in the window, and leaves the other marks alone.
  claim if block < @block_count {
    every at in 0..@size {
      @is_marked(at) == ((old self).is_marked(at) or @block_at(at) == block)
    }
  }

  position = if block >= @start { Int(block) - @start } else { Int(block) + @block_count - @start }
  if position < @size { @is_used[position / 8] |= u8(1) << (position % 8) }
}

fn Lookahead.slide(edit self) {
  @start = @block_at(@size)
  (@size, @next) = (min(8 * n, @block_count), min(8 * n, @block_count))
  @is_used.fill(0)
}

fn Lookahead.take_free(edit self) -> u32? {
  // It passes over only marked blocks, and never returns one that's marked or was considered
  // before.
  claim if result is some(block) {
    @next > old @next and block == @block_at(@next - 1) and not @is_marked(@next - 1)
  } else {
    @next == @size
  }

  claim every at in old @next..@next - Int(result is not none) { @is_marked(at) }

  while @next < @size {
    position = @next
    @next += 1
    if not @is_marked(position) { return @block_at(position) }
  }

  none
}

fn Lookahead.is_marked(self, position: Size) -> Bool {
  (@is_used[position / 8] & (u8(1) << (position % 8))) != 0
}

fn Lookahead.block_at(self, position: Size) -> u32 { u32((@start + position) % @block_count) }
