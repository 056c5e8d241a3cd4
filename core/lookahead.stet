// Hands out free blocks. Nothing on the flash records which they are. A bitmap covers a window of
// the volume, and when that runs out, it slides on and is filled by marking every block in use.
//
// A block that's freed is only noticed when the window next comes round, which spreads the wear.
// Nothing records where the last mount left off either, so each starts from a random free block.

import ../flash { BlockCount }
import ./errors { Error }
import ./sample { Sample }

pub type Lookahead<n> {
  block_count: BlockCount,

  // The window is the `size` blocks from `start`, and wraps around the end of the volume.
  start: Size,
  size: Size = 0,
  is_used: [u8; n],

  // The window's first `next` blocks have already been considered.
  next: Size = 0,

  // While a block is being drawn at random, the marks go to this as well.
  sample: Sample? = none,
  pub readonly seed: u32 = 0,

  // How far the window has slid since the last draw, up to a whole lap.
  traveled: Size = 0,

  // The blocks that have been marked since the window last slid, and those that were handed out.
  marked: ProofOnly<List<u32>> = proof_only([]),
  given: ProofOnly<List<u32>> = proof_only([]),
} where n > 0 and start < block_count and next <= size <= min(8 * n, block_count)
  claim if @sample is some(sample) { sample.block_count == @block_count }

  // The bitmap agrees with the marks, and the search is past every block that was handed out.
  claim every at in 0..@size {
    is_set(@is_used, at) == @marked.has(u32(wrapped(@start + at, @block_count)))
  }
  claim every at in @next..@size { not @given.has(u32(wrapped(@start + at, @block_count))) }

// A block's number, counted on from the volume's start by less than two laps.
spec fn wrapped(block: Int, block_count: Int) -> Int {
  if block < block_count { block } else { block - block_count }
}

// The seed chooses which free block to begin with, so that each mount doesn't wear the same ones.
pub fn Lookahead.new(block_count: BlockCount, seed: u32) -> Lookahead<n> {
  require n > 0

  Lookahead { ..Lookahead<n>.at(block_count, seed), sample: Sample.new(block_count, seed), seed }
}

// Begins with the first free block from this one on. For a random `start`, that would favor the
// blocks that follow a long run of used ones.
pub fn Lookahead.at(block_count: BlockCount, start: u32) -> Lookahead<n> {
  require n > 0

  Lookahead { block_count, start: Int(start) % block_count, is_used: [0; n] }
}

// Whether the next block will be drawn at random, and not taken in turn.
pub fn Lookahead.is_drawing(self) -> Bool { @sample is not none }

// Whether the window has been round the whole volume since the last draw.
pub fn Lookahead.has_lapped(self) -> Bool { @traveled == @block_count }

// Has the next block drawn at random, as after a mount. If the sample has no free block, the search
// goes on from where it was.
pub fn Lookahead.draw_again(edit self) {
  @seed = sample.mix(@seed, u32.max_value())
  @sample = Sample.new(@block_count, @seed)
  (@start, @size, @next, @traveled) = (@block_at(@next), 0, 0, 0)
}

// `mark_all` has to mark every block that's in use, including those handed out earlier that the
// caller still wants. This fails for lack of space only once it has seen all blocks marked.
pub fn Lookahead.allocate(edit self, mark_all: fn(edit Lookahead<n>) fails Error) -> u32 {
  // Since the window slid, the block hasn't been marked, and has been handed out just this once.
  claim if succeeds {
    result < @block_count and not @marked.has(result) and @given.count_of(result) == 1
  }

  // If `mark_all` fails, the window is left used up, since its bitmap can't be trusted.
  claim if fails { @next == @size }

  if @sample is not none { @choose_start(mark_all) }
  @search(mark_all)
}

fn Lookahead.search(edit self, mark_all: fn(edit Lookahead<n>) fails Error) -> u32 {
  claim if succeeds {
    result < @block_count and not @marked.has(result) and @given.count_of(result) == 1
  }

  claim if fails { @next == @size }

  spec first = wrapped(@start + @size, @block_count)
  spec var seen: List<u32> = []
  var searched = 0
  loop {
    invariant wrapped(@start + @size, @block_count)
      == wrapped(wrapped(first + searched, @block_count), @block_count)
    invariant if searched > 0 { @next == 0 and @size <= searched }
    invariant if searched > 0 {
      every block in @marked { seen.has(block) }
    }

    invariant every block in 0..@block_count {
      if wrapped(block + @block_count - first, @block_count) < searched - @size {
        seen.has(u32(block))
      }
    }

    decreases 2 * @block_count - searched

    if @take_free() is some(block) { return block }
    prove every block in 0..@block_count {
      if wrapped(block + @block_count - first, @block_count) < searched { seen.has(u32(block)) }
    } by {
      spec at = wrapped(block + @block_count - @start, @block_count)
      prove if searched > 0 and at < @size { is_set(@is_used, at) and @marked.has(u32(block)) }
    }

    if searched >= @block_count { fail no_space(@block_count, proof_only(seen)) }

    @slide()
    mark_all(edit self)
    spec seen = seen + @marked
    @next = 0
    searched += @size
  }
}

// Goes to the sample's choice, if it has one. The same walk fills a window, so it takes a second
// walk only if the choice lies outside that.
fn Lookahead.choose_start(edit self, mark_all: fn(edit Lookahead<n>) fails Error) {
  @slide()
  mark_all(edit self)
  block = @sample.take()?.choose() else u32(@start)
  position = @position_of(block)
  if position < @size { @next = position } else { (@start, @size, @next) = (block, 0, 0) }
}

// Space is only said to have run out if every block of the volume was marked during the search.
fn no_space(_block_count: BlockCount, _seen: ProofOnly<List<u32>>) -> Error {
  proved require every block in 0.._block_count { _seen.has(u32(block)) }

  :no_space
}

// Whether `mark_all` leaves at least this many blocks unmarked. The count has a bitmap of its own,
// and begins here because the free blocks are likely to lie ahead.
pub fn Lookahead.has_free(self, wanted: Size, mark_all: fn(edit Lookahead<n>) fails Error) -> Bool {
  var window = Lookahead<n>.at(@block_count, @block_at(@next)), missing = wanted, searched = 0
  while missing > 0 and searched < @block_count {
    decreases @block_count - searched

    window.slide()
    mark_all(edit window)

    // The last window may come round to the first.
    size = min(window.size, @block_count - searched)
    for position in 0..size {
      if missing > 0 and not window.is_marked(position) { missing -= 1 }
    }

    searched += size
  }

  missing == 0
}

pub fn Lookahead.mark(edit self, block: u32) {
  // It marks the block if that's in the window, and leaves the other marks alone.
  claim @marked == old @marked + [block]
  claim every at in 0..@size {
    @is_marked(at) == ((old self).is_marked(at) or @block_at(at) == block)
  }

  position = @position_of(block)
  @marked = proof_only(@marked + [block])
  if block >= @block_count { return }
  if edit @sample is some(sample) { sample.mark(block) }
  if position < @size { @is_used[position / 8] |= u8(1) << (position % 8) }
}

fn Lookahead.slide(edit self) {
  @start = @block_at(@size)
  @traveled = min(@traveled + @size, @block_count)
  (@size, @next) = (min(8 * n, @block_count), min(8 * n, @block_count))
  @is_used.fill(0)
  (@marked, @given) = (proof_only([]), proof_only([]))
}

fn Lookahead.take_free(edit self) -> u32? {
  // It passes over only marked blocks, and never returns one that's marked or was considered
  // before.
  claim if result is some(block) {
    @next > old @next and block == @block_at(@next - 1) and not @is_marked(@next - 1)
  } else {
    @next == @size
  }

  claim every at in old @next..@next - Int(result is not none) { @is_marked(at) }
  claim if result is some(block) { not @marked.has(block) and @given.count_of(block) == 1 }

  while @next < @size {
    position = @next
    @next += 1
    if not @is_marked(position) {
      block = @block_at(position)
      @given = proof_only(@given + [block])
      return block
    }
  }

  none
}

fn Lookahead.is_marked(self, position: Size) -> Bool {
  require position < @size

  (@is_used[position / 8] & (u8(1) << (position % 8))) != 0
}

spec fn is_set(bitmap: [u8], position: Int) -> Bool {
  0 <= position < 8 * bitmap.size and (bitmap[position / 8] & (u8(1) << (position % 8))) != 0
}

fn Lookahead.position_of(self, block: u32) -> Size {
  if block >= @start { Int(block) - @start } else { Int(block) + @block_count - @start }
}

fn Lookahead.block_at(self, position: Size) -> u32 {
  require position <= @size

  claim result == wrapped(@start + position, @block_count)

  u32((@start + position) % @block_count)
}
