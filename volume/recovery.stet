// What a mount does: it finds the root, and deals with whatever a power cut left unfinished.

part of tinyfs

fn Volume.start(edit self) {
  // No pair that the walk found has this mount's epoch, if it has one, so none is appended to until
  // it's erased.
  claim if succeeds {
    @store.epoch == store.no_epoch
      or every note_epoch(_, pair) returned _ { pair.header.epoch < @store.epoch }
  }

  @store = Store.new(@store.device.restarted())
  if @has_other_geometry() { fail Error.wrong_geometry }
  first = @store.load(anchor) catch :corrupt { fail @why_root_is_unreadable() }
  @store.root = first.root else anchor
  if @is_read_only() { @start_read_only() } else { @start_writable() }
}

fn Volume.start_writable(edit self) {
  claim if succeeds {
    every note_epoch(_, pair) returned _ { pair.header.epoch < @store.epoch }
  }

  renames.finish(edit @store)
  found = @survey(links.mend)
  @generation = found.generation
  @store.epoch = found.next_epoch()
  @lookahead = Lookahead.new(@geometry().block_count, found.seed)
}

// Only writing needs the whole tree, or anything that the survey finds.
fn Volume.start_read_only(edit self) {
  renames.assume_finished(edit @store)
  if @is_tree_sound() { return }
  @check_root()
  @store.has_unchecked_links = true
}

// Whether an ordinary mount's survey would succeed.
fn Volume.is_tree_sound(edit self) -> Bool {
  _ = @survey(links.leave).next_epoch() catch :corrupt { return false }
  true
}

// Reads each of the root's pairs. If one had a parent, a path could lead back into it.
fn Volume.check_root(edit self) {
  stray = directory.find_pair(edit @store, @store.root, pair => pair.parent is not none)
  if stray is not none { fail Error.corrupt }
}

// What a mount needs before it writes. The seed is different after each commit, and at each
// remount.
data Survey { last_epoch: u32, seed: u32, generation: u32 }

// Each epoch took an erase, so no real chip lasts until they run out.
fn Survey.next_epoch(self) -> u32 { @last_epoch.checked_add(1) else fail Error.corrupt }

// Walks the whole tree. A move that was cut off may have left links behind for `on_wrong_link`.
fn Volume.survey(
  edit self,
  on_wrong_link: fn(edit Store<n>, Address, Place) -> links.Outcome fails Error,
) -> Survey {
  claim if succeeds {
    every note_epoch(_, pair) returned _ { pair.header.epoch <= result.last_epoch }
  }

  // A refused program leaves no trace on the chip. Going on from the last seed is what makes a
  // remount start from another block. The generation goes on too, since listings outlast a remount.
  var seed = @lookahead.seed, last_epoch = store.no_epoch, generation = @generation
  tree.walk(edit @store, on_wrong_link, (edit _, pair) => {
    note_epoch(edit last_epoch, pair)
    seed = sample.mix(seed, pair.checksum)  // With XOR, what two pairs share would cancel out.
    generation = moves.generation_after(generation, pair)
  })

  Survey { last_epoch, seed, generation }
}

fn note_epoch(edit last_epoch: u32, pair: log.Pair) {
  last_epoch = max(last_epoch, pair.header.epoch)
}

fn Volume.why_root_is_unreadable(edit self) -> Error {
  for block in [anchor.first, anchor.second] {
    // The root's revision 0 is always empty, and is all that an interrupted format can leave.
    if log.read_header(edit @store.device, block).0 is :valid(header) and header.revision != 0 {
      return :corrupt
    }
  }

  :not_formatted
}
