// A file system for a microcontroller's flash, which survives a power cut at any moment.
//
// Provide the port `flash.Flash`, and then `Volume.mount` it, or `Volume.format` it the first time.

pub module

// Whatever the chip returns, no index, sum or contract fails here or in core/.
must only panic explicitly

part volume/directories, volume/files, volume/listing, volume/renaming, volume/wear

import ./core/device { Device, Erased, never_writes }
import ./core/directory { Found, Key, Lookup, Name, Room, Split, Vacancy }
import ./core/draft { Draft }
import ./core/errors
import ./core/log
import ./core/lookahead { Lookahead }
import ./core/renames
import ./core/record { Address, Contents, Identity, Place, Record }
import ./core/moves
import ./core/sample
import ./core/skip_list { FileSize, SkipList }
import ./core/store { NewPair, Store, anchor }
import ./core/tree
import ./flash { Flash, Geometry }

pub type Error = errors.Error

// How many free blocks in a row may refuse an erase. Trying them all would take far too long on a
// large chip that has stopped erasing.
const max_refusals = 32

// A mounted file system, and all the memory that it uses, apart from some stack.
//
// `n` is the size of each buffer in bytes, and has to be a multiple of the chip's program size.
// `max_open` is how many files may be open at once. Only one Volume may use a chip at a time.
pub unique type Volume<n, max_open> {
  store: Store<n>,
  lookahead: Lookahead<n>,
  files: [OpenFile<n>; max_open],

  // Each File gets a new number, so that one that's been closed can't reach its slot's next user.
  last_serial: Int = unused_serial,

  // Counts the changes that may have taken a pair away from under a listing.
  removals: Int = 0,

  // A new directory gets this generation, which is later than that of any pair that has moved.
  generation: u32 = 0,
  wear_limit: WearLimit? = default_wear_limit,

  // Whether the tree alone is known to leave no room for a move. That spares each sync on a full
  // volume a walk, and has to be forgotten after any commit that may shrink the tree.
  is_crowded: Bool = false,

  // The last block that refused a program, which misses one turn so that a retry gets past it. It
  // may be a good block, if the power had failed.
  suspect: u32? = none,
}
  claim every open in @files { open.draft.fits(@store.device.geometry.block_size) }

  // No call on a read-only volume asks the chip to write, or makes the volume writable.
  claim every pub method {
    if (old self).is_read_only() { never_writes() }
  }

  claim every pub method { @is_read_only() == (old self).is_read_only() }

// Makes an empty volume in place of whatever the chip held, and mounts it.
pub fn Volume.format(geometry: Geometry) -> Volume<n, max_open> fails Error uses Flash {
  require n > 0 and n % geometry.program_size == 0

  claim terminates
  claim if succeeds { not result.is_read_only() }

  var volume = Volume<n, max_open>.unmounted(geometry)
  volume.write_empty_root()
  volume.remount()
  volume
}

// Fails with `:not_formatted` if it finds no header of a root that was used, `:corrupt` if it finds
// a damaged volume, and `:wrong_geometry` if a format with another geometry was begun or finished.
// It writes to the chip only to finish a rename or a pair's move that was cut off.
pub fn Volume.mount(geometry: Geometry) -> Volume<n, max_open> fails Error uses Flash {
  require n > 0 and n % geometry.program_size == 0

  claim terminates
  claim if succeeds { not result.is_read_only() }

  var volume = Volume<n, max_open>.unmounted(geometry)
  volume.remount()
  volume
}

// Like `mount`, but the volume never programs or erases the chip. A call that would change it fails
// with `:read_only`, before any other failure. If a rename or a pair's move was cut off, it answers
// as `mount` would, and leaves the chip for that to finish. If only directories below the root are
// damaged, it succeeds, and the calls that need them fail with `:corrupt`.
pub fn Volume.mount_read_only(geometry: Geometry) -> Volume<n, max_open> fails Error uses Flash {
  require n > 0 and n % geometry.program_size == 0

  claim terminates
  claim never_writes()
  claim if succeeds { result.is_read_only() }

  var volume = Volume<n, max_open>.unmounted(geometry, is_read_only: true)
  volume.remount()
  volume
}

// Starts again from what's on the chip, as after a restart, and so closes all files without
// syncing them. Call it to recover from `:flash_failed`. A read-only volume stays read-only.
pub fn Volume.remount(edit self) fails Error uses Flash {
  require n > 0

  claim terminates
  claim never uses Store.duplicate  // It never starts a move.

  @suspect = @store.device.failed_block else @suspect
  @store = Store.new(Device.new(@geometry(), @is_read_only()))
  for edit open in @files { open = OpenFile.unused() }
  @removals += 1
  @is_crowded = false
  @start() catch e {
    @store.device.halt()
    fail e
  }
}

pub fn Volume.geometry(self) -> Geometry { @store.device.geometry }

pub fn Volume.is_read_only(self) -> Bool { @store.device.is_read_only }

// Counts the blocks that directories and synced files use, by walking the whole tree.
pub fn Volume.used_blocks(edit self) -> Int fails Error uses Flash {
  claim terminates

  var count = 0
  tree.each_block(edit @store, _ => { count += 1 })
  count
}

fn Volume.unmounted(geometry: Geometry, is_read_only: Bool = false) -> Volume<n, max_open> {
  require n > 0 and n % geometry.program_size == 0

  Volume {
    store: Store.new(Device.new(geometry, is_read_only)),
    lookahead: Lookahead.new(geometry.block_count, 0),
    files: [OpenFile.unused(); max_open],
  }
}

// An old root's log isn't erased until the empty root has taken over, since half of a log would
// mount as an earlier state of its volume.
fn Volume.write_empty_root(edit self) {
  old_root = @store.load(anchor) catch :corrupt {
    return @store.create(@store.erase_pair(anchor), 0, [:next(none)], [])
  }

  @store.clear(old_root)
  if @has_other_geometry() { @store.clear(@store.load(anchor)) }
}

// One such block is enough, since the other may be left over from before the last format.
fn Volume.has_other_geometry(edit self) -> Bool {
  for block in [anchor.first, anchor.second] {
    if log.read_header(edit @store.device, block).0 is :other_geometry(_) { return true }
  }

  false
}

fn Volume.start(edit self) {
  // No pair that the walk found has this mount's epoch, if it has one, so none is appended to until
  // it's erased.
  claim if succeeds {
    @store.epoch == store.no_epoch
      or every note_epoch(_, pair) returned _ { pair.header.epoch < @store.epoch }
  }

  if @has_other_geometry() { fail Error.wrong_geometry }
  first = @store.load(anchor) catch :corrupt { fail @why_root_is_unreadable() }
  @store.root = first.root else anchor
  if @is_read_only() { renames.assume_finished(edit @store) } else { renames.finish(edit @store) }

  {
    (last_epoch, seed) = @survey()

    // Each epoch took an erase, so no real chip lasts until they run out.
    @store.epoch = last_epoch.checked_add(1) else fail Error.corrupt
    @lookahead = Lookahead.new(@geometry().block_count, seed)
  } catch :corrupt {
    // Only writing needs the whole tree.
    if not @is_read_only() { fail Error.corrupt }
    @check_root()
    (@store.is_damaged, @store.epoch) = (true, store.no_epoch)
  }
}

// Reads each of the root's pairs. If one had a parent, a path could lead back into it.
fn Volume.check_root(edit self) {
  stray = directory.find_pair(edit @store, @store.root, pair => pair.parent is not none)
  if stray is not none { fail Error.corrupt }
}

// Returns the latest epoch of any pair, and a number that's different after each commit, and at
// each remount. On the way, it finishes any move that was cut off, unless the volume is
// read-only.
fn Volume.survey(edit self) -> (u32, u32) {
  claim if succeeds {
    every note_epoch(_, pair) returned _ { pair.header.epoch <= result.0 }
  }

  var last_epoch = store.no_epoch, seed = @lookahead.seed, generation = @generation
  tree.walk(edit @store, moves.mend_parent, (edit _, pair) => {
    note_epoch(edit last_epoch, pair)
    seed = sample.mix(seed, pair.checksum)  // With XOR, what two pairs share would cancel out.
    generation = moves.generation_after(generation, pair)
  })

  @generation = generation
  (last_epoch, seed)
}

fn note_epoch(edit last_epoch: u32, pair: log.Pair) {
  last_epoch = max(last_epoch, pair.header.epoch)
}

fn Volume.why_root_is_unreadable(edit self) -> Error {
  for block in [anchor.first, anchor.second] {
    // The root's revision 0 is always empty, and is all that an interrupted format can leave.
    if log.read_header(edit @store.device, block).0 is :valid(header) and header.revision != 0 {
      return :corrupt
    }
  }

  :not_formatted
}

// Takes a free block and erases it, passing over any that the chip refuses to erase. `held` has the
// blocks that this operation was given earlier, and that nothing refers to yet.
fn Volume.allocate(edit self, held: [u32]) -> Erased {
  // It erases no block but the one that it has just found free.
  claim before Flash.erase(block) { last Volume.find_free returned found and block == found }
  claim if succeeds {
    last Volume.find_free returned found and result.block == found
  }

  // Bad blocks are never reported as a lack of space.
  claim if fails :no_space { Flash.erase never failed }

  var refused = [u32(0); max_refusals], count = 0
  loop {
    decreases (max_refusals - count, Int(@suspect is not none))

    is_drawn = @lookahead.is_drawing()
    block = @find_free(held, refused[..count]) catch :no_space {
      fail if count == 0 { Error.no_space } else { @store.device.fault() }
    }

    if block == @suspect {
      @suspect = none
      continue
    }

    if @store.device.try_erase(block) is some(erased) { return erased }
    if count == max_refusals { fail @store.device.fault() }
    refused[count] = block
    count += 1

    // Otherwise the block after a run of bad ones would get all of their draws.
    if is_drawn { @lookahead.draw_again() }
  }
}

fn Volume.find_free(edit self, held: [u32], refused: [u32]) -> u32 {
  // Whenever the window slides, the tree is walked before a block is handed out.
  claim if succeeds {
    after Lookahead.slide returned _ { tree.each_block returned _ }
  }

  @lookahead.allocate((edit window) => {
    for block in held { window.mark(block) }
    for block in refused { window.mark(block) }
    mark_used(edit window, edit @store, @files)
  })
}

fn mark_used<n>(edit window: Lookahead<n>, edit store: Store<n>, files: [OpenFile<n>]) {
  tree.each_block(edit store, block => window.mark(block))
  for open in files {
    open.draft.each_block(edit store.device, block => window.mark(block))
  }
}

fn Volume.allocate_pair(edit self, held: [u32]) -> NewPair {
  require held.size <= 2

  // A busy pair wears its blocks far more than a file does. If they were always taken in turn, a
  // regular job could give it the same ones lap after lap. A draw takes a walk, so one a lap will
  // do.
  if @lookahead.has_lapped() { @lookahead.draw_again() }
  first = @allocate(held)
  var all_held = [first.block; 3]
  all_held[..held.size].copy_from(held)
  NewPair { first, second: @allocate(all_held) }
}
