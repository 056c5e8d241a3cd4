// What a mount does: it finds the root, and deals with whatever a power cut left unfinished.

part of tinyfs

fn Volume.start(edit self) {
  // No pair that the walk found has this mount's epoch, if it has one, so none is appended to until
  // it's erased.
  claim if succeeds {
    @store.epoch == store.no_epoch
      or every note_epoch(_, pair) returned _ { pair.header.epoch < @store.epoch }
  }

  if @has_other_geometry() { fail Error.wrong_geometry }
  first = @store.load(anchor) catch :corrupt { fail @why_root_is_unreadable() }
  @store.root = first.root else anchor
  if @is_read_only() { renames.assume_finished(edit @store) } else { renames.finish(edit @store) }

  {
    (last_epoch, seed) = @survey()

    // Each epoch took an erase, so no real chip lasts until they run out.
    @store.epoch = last_epoch.checked_add(1) else fail Error.corrupt
    @lookahead = Lookahead.new(@geometry().block_count, seed)
  } catch :corrupt {
    // Only writing needs the whole tree.
    if not @is_read_only() { fail Error.corrupt }
    @check_root()
    (@store.is_damaged, @store.epoch) = (true, store.no_epoch)
  }
}

// Reads each of the root's pairs. If one had a parent, a path could lead back into it.
fn Volume.check_root(edit self) {
  stray = directory.find_pair(edit @store, @store.root, pair => pair.parent is not none)
  if stray is not none { fail Error.corrupt }
}

// Returns the latest epoch of any pair, and a number that's different after each commit, and at
// each remount. On the way, it finishes any move that was cut off, unless the volume is
// read-only.
fn Volume.survey(edit self) -> (u32, u32) {
  claim if succeeds {
    every note_epoch(_, pair) returned _ { pair.header.epoch <= result.0 }
  }

  var last_epoch = store.no_epoch, seed = @lookahead.seed, generation = @generation
  tree.walk(edit @store, moves.mend_parent, (edit _, pair) => {
    note_epoch(edit last_epoch, pair)
    seed = sample.mix(seed, pair.checksum)  // With XOR, what two pairs share would cancel out.
    generation = moves.generation_after(generation, pair)
  })

  @generation = generation
  (last_epoch, seed)
}

fn note_epoch(edit last_epoch: u32, pair: log.Pair) {
  last_epoch = max(last_epoch, pair.header.epoch)
}

fn Volume.why_root_is_unreadable(edit self) -> Error {
  for block in [anchor.first, anchor.second] {
    // The root's revision 0 is always empty, and is all that an interrupted format can leave.
    if log.read_header(edit @store.device, block).0 is :valid(header) and header.revision != 0 {
      return :corrupt
    }
  }

  :not_formatted
}
