// Chooses a free block at random, from one walk of the tree and in the same memory on any chip.
//
// The volume is divided into equal spans, and one block is drawn from each. The walk marks those
// that are in use, and one of the others is chosen. Each block is as likely to be drawn as any
// other, so the choice hardly depends on what lies beside it.

import ../flash { BlockCount }

// With a tenth of the blocks free, fewer than one sample in 10 million has none of them.
const max_spans = 256

type Span = Int where 0 <= it < max_spans

pub type Sample { pub readonly block_count: BlockCount, seed: u32, is_used: [u8; max_spans / 8] }

pub fn Sample.new(block_count: BlockCount, seed: u32) -> Sample {
  Sample { block_count, seed, is_used: [0; max_spans / 8] }
}

pub fn Sample.mark(edit self, block: u32) {
  span = Span.of(Int(block) / @span_size()) else return
  if @drawn(span) == block { @is_used[span / 8] |= u8(1) << (span % 8) }
}

// Returns none if every block that was drawn has been marked.
pub fn Sample.choose(self) -> u32? {
  claim if result is some(block) { block < @block_count }

  // Each free block gets a lot, and the highest wins.
  var chosen: u32? = none, highest = u32(0)
  for span in 0..max_spans {
    block = @drawn(span)
    if block >= @block_count { break }
    if (@is_used[span / 8] & (u8(1) << (span % 8))) != 0 { continue }
    lot = mix(@seed, u32(max_spans + span))
    if lot >= highest { (chosen, highest) = (u32(block), lot) }
  }

  chosen
}

fn Sample.span_size(self) -> Int { @block_count.ceil_div(max_spans) }

// The last spans may reach past the end of the volume.
fn Sample.drawn(self, span: Span) -> Int {
  span * @span_size() + Int(mix(@seed, u32(span))) % @span_size()
}

// Hashes two numbers, so that a change to either changes each bit half the time. The last steps are
// MurmurHash3's.
pub fn mix(seed: u32, value: u32) -> u32 {
  var hash = seed +% value *% 0x9e37_79b9
  hash = (hash ^ (hash >> 16)) *% 0x85eb_ca6b
  hash = (hash ^ (hash >> 13)) *% 0xc2b2_ae35
  hash ^ (hash >> 16)
}
