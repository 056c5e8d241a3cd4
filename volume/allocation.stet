// Takes free blocks for files and for new pairs.

part of tinyfs

// How many free blocks in a row may refuse an erase. Trying them all would take far too long on a
// large chip that has stopped erasing.
const max_refusals = 32

// Takes a free block and erases it, passing over any that the chip refuses to erase. `held` has the
// blocks that this operation was given earlier, and that nothing refers to yet.
fn Volume.allocate(edit self, held: [u32]) -> Erased {
  // It erases no block but the one that it has just found free.
  claim before Flash.erase(block) { last Volume.find_free returned found and block == found }
  claim if succeeds {
    last Volume.find_free returned found and result.block == found
  }

  // Bad blocks are never reported as a lack of space.
  claim if fails :no_space { Flash.erase never failed }

  var refused = [u32(0); max_refusals], count = 0
  loop {
    decreases (max_refusals - count, Int(@suspect is not none))

    is_drawn = @lookahead.is_drawing()
    block = @find_free(held, refused[..count]) catch :no_space {
      fail if count == 0 { Error.no_space } else { @store.device.fault() }
    }

    if block == @suspect {
      @suspect = none
      continue
    }

    if @store.device.try_erase(block) is some(erased) { return erased }
    if count == max_refusals { fail @store.device.fault() }
    refused[count] = block
    count += 1

    // Otherwise the block after a run of bad ones would get all of their draws.
    if is_drawn { @lookahead.draw_again() }
  }
}

fn Volume.find_free(edit self, held: [u32], refused: [u32]) -> u32 {
  // Whenever the window slides, the tree is walked before a block is handed out.
  claim if succeeds {
    after Lookahead.slide returned _ { tree.each_block returned _ }
  }

  @lookahead.allocate((edit window) => {
    for block in held { window.mark(block) }
    for block in refused { window.mark(block) }
    mark_used(edit window, edit @store, @files)
  })
}

fn mark_used<n>(edit window: Lookahead<n>, edit store: Store<n>, files: [OpenFile<n>]) {
  tree.each_block(edit store, block => window.mark(block))
  for open in files {
    open.draft.each_block(edit store.device, block => window.mark(block))
  }
}

fn Volume.allocate_pair(edit self, held: [u32]) -> NewPair {
  require held.size <= 2

  // A busy pair wears its blocks far more than a file does. If they were always taken in turn, a
  // regular job could give it the same ones lap after lap. A draw takes a walk, so one a lap will
  // do.
  if @lookahead.has_lapped() { @lookahead.draw_again() }
  first = @allocate(held)
  var all_held = [first.block; 3]
  all_held[..held.size].copy_from(held)
  NewPair { first, second: @allocate(all_held) }
}
