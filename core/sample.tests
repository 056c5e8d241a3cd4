// Only the drawn blocks are marked, so that a chip of any size is quick to try.
fn choose_among(block_count: BlockCount, seed: u32, is_free: fn(Int) -> Bool) -> u32? {
  var sample = Sample.new(block_count, seed)
  for span in 0..max_spans {
    block = sample.drawn(span)
    if block < block_count and not is_free(block) { sample.mark(u32(block)) }
  }

  sample.choose()
}

test "a sample never chooses a marked block, and misses no free one on a small chip" (
  free: List<u16>,
  seed: u32,
) {
  block_count = each(2, 255, 256, 257, 700)
  var sample = Sample.new(block_count, seed)
  for block in 0..block_count + 300 {
    if not free.any(number => Int(number) % block_count == block) { sample.mark(u32(block)) }
  }

  match sample.choose() {
    some(block) => expect free.any(number => Int(number) % block_count == block)
    none => expect free.is_empty() or block_count > 256
  }
}

// Ways for a tenth of the blocks to be free.
type Layout = at_start | at_end | every_tenth | in_step_with_spans | run_and_strays

// Counts the free blocks before this one, or returns none if it's in use.
fn Layout.rank(self, block: Int, block_count: Int) -> Int? {
  tenth = block_count / 10
  rank = match self {
    :at_start => block
    :at_end => block - (block_count - tenth)
    :every_tenth => if block % 10 == 0 { block / 10 } else { return none }
    :in_step_with_spans => {
      period = max(10, block_count.ceil_div(256))
      run = period.ceil_div(10)
      if block % period < run { block / period * run + block % period } else { return none }
    }
    :run_and_strays => {
      (run, after) = (tenth / 2, block - tenth / 2)
      if after < 0 { block } else if after % 18 == 0 { run + after / 18 } else { return none }
    }
  }

  if 0 <= rank < tenth { rank } else { none }
}

test "with a tenth free a sample finds a block, and favors no part of the free ones" {
  set_time_limit(120s)
  (layout, block_count) = (each(Layout.all), each(250, 300, 2600, 65_536, 0xffff_ffff))

  // Each fifth of the free blocks should be chosen about 200 times, and no one block much.
  var fifths = [0; 5], times = Map<u32, Int>()
  for seed in 0..1000 {
    block = choose_among(block_count, u32(seed), at => layout.rank(at, block_count) is not none)
      else panic("no free block was found")
    rank = layout.rank(block, block_count) else panic("the block is in use")
    fifths[rank * 5 / (block_count / 10)] += 1
    times.increment(block)
  }

  expect fifths.all(count => 150 <= count <= 250)
  expect times.all((_, count) => count <= 5 + 3 * 1000 / (block_count / 10))
}
