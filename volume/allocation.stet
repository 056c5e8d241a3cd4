// Takes free blocks for files and for new pairs.

part of tinyfs

// How many free blocks in a row may refuse an erase. Trying them all would take far too long on a
// large chip that has stopped erasing.
const max_refusals = 32

// A free block that hasn't been erased yet, and whether it was drawn at random or came in turn.
data Candidate { block: u32, is_drawn: Bool }

// Takes a free block and erases it, passing over any that the chip refuses to erase. `held` has the
// blocks that this operation was given earlier, and that nothing refers to yet.
fn Volume.allocate(edit self, held: [u32]) -> Erased {
  // It erases no block but the one that it has just found free.
  claim before Flash.erase(block) { last Volume.find_free returned found and block == found }
  claim if succeeds {
    last Volume.find_free returned found and result.block == found
  }

  // Bad blocks are never reported as a lack of space.
  claim if fails :no_space { Flash.erase never failed }

  var candidate = @find_candidate(held, []), refused = [u32(0); max_refusals]
  for count in 0..max_refusals {
    invariant last Volume.find_free returned found and candidate.block == found

    if @store.device.try_erase(candidate.block) is some(erased) { return erased }
    refused[count] = candidate.block
    candidate = @find_replacement(candidate, held, refused[..count + 1])
  }

  @store.device.erase(candidate.block)  // If this one is refused too, that's a fault.
}

// Finds another block in place of one that wouldn't erase.
fn Volume.find_replacement(edit self, bad: Candidate, held: [u32], refused: [u32]) -> Candidate {
  // Otherwise the block after a run of bad ones would get all of their draws.
  if bad.is_drawn { @lookahead.draw_again() }
  @find_candidate(held, refused) catch :no_space { fail @store.device.fault() }
}

// The block that last refused a program misses one turn, so that a retry gets past it. If no other
// is free, the search comes round to it again.
fn Volume.find_candidate(edit self, held: [u32], refused: [u32]) -> Candidate {
  is_drawn = @lookahead.is_drawing()
  block = @find_free(held, refused)
  if block != @store.device.suspect { return Candidate { block, is_drawn } }
  @store.device.forget_suspect()
  Candidate { block: @find_free(held, refused), is_drawn: false }
}

fn Volume.find_free(edit self, held: [u32], refused: [u32]) -> u32 {
  // Whenever the window slides, the tree is walked before a block is handed out.
  claim if succeeds {
    after Lookahead.slide returned _ { tree.each_block returned _ }
  }

  @lookahead.allocate((edit window) => {
    for block in held { window.mark(block) }
    for block in refused { window.mark(block) }
    mark_used(edit window, edit @store, @files)
  })
}

fn mark_used<n>(edit window: Lookahead<n>, edit store: Store<n>, files: [OpenFile<n>]) {
  tree.each_block(edit store, block => window.mark(block))
  for open in files {
    open.draft.each_block(edit store.device, block => window.mark(block))
  }
}

fn Volume.allocate_pair(edit self, held: [u32]) -> NewPair {
  require held.size <= 2

  // A busy pair wears its blocks far more than a file does. If they were always taken in turn, a
  // regular job could give it the same ones lap after lap. A draw takes a walk, so one a lap will
  // do.
  if @lookahead.has_lapped() { @lookahead.draw_again() }
  first = @allocate(held)

  // Nothing refers to the first block yet, so it's held too while the second is found.
  var all_held = [u32(0); 3]
  all_held[..held.size].copy_from(held)
  all_held[held.size] = first.block
  NewPair { first, second: @allocate(all_held[..held.size + 1]) }
}
