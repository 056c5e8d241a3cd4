// A file system for a microcontroller's flash, which survives a power cut at any moment.
//
// Provide the port `flash.Flash`, and then `Volume.mount` it, or `Volume.format` it the first time.

pub module

// Whatever the chip returns, no index, sum or contract fails here or in core/.
must only panic explicitly

part volume/allocation, volume/changes, volume/directories, volume/files, volume/formatting
part volume/listing, volume/recovery, volume/renaming, volume/wear

import ./core/device { Device, Erased, never_writes }
import ./core/directory { Found, Key, Lookup, Name, Room, Split, Vacancy }
import ./core/draft { Draft }
import ./core/errors
import ./core/links
import ./core/log
import ./core/lookahead { Lookahead }
import ./core/moves
import ./core/record { Address, Contents, Identity, Place, Record }
import ./core/renames
import ./core/sample
import ./core/skip_list { FileSize, SkipList }
import ./core/store { NewPair, Store, anchor }
import ./core/tree
import ./flash { Flash, Geometry }

pub type Error = errors.Error

// A mounted file system, and all the memory that it uses, apart from some stack.
//
// `n` is the size of each buffer in bytes, and has to be a multiple of the chip's program size.
// `max_open` is how many files may be open at once. Only one Volume may use a chip at a time.
pub unique type Volume<n, max_open> {
  store: Store<n>,
  lookahead: Lookahead<n>,
  files: [OpenFile<n>; max_open],

  // Each File gets a new number, so that one that's been closed can't reach its slot's next user.
  last_serial: Int = unused_serial,

  // Goes up at each change that may have taken a pair away from under a listing.
  layout_version: Int = 0,

  // A new directory gets this generation, which is later than that of any pair that has moved.
  generation: u32 = 0,
  wear_limit: WearLimit? = default_wear_limit,

  // Whether the tree alone is known to leave no room for a move. That spares each sync on a full
  // volume a walk. volume/changes.stet says when it's forgotten.
  is_crowded: Bool = false,
}
  claim every open in @files { open.draft.fits(@store.device.geometry.block_size) }

  // No call on a read-only volume asks the chip to write, or makes the volume writable.
  claim every pub method {
    if (old self).is_read_only() { never_writes() }
  }

  claim every pub method { @is_read_only() == (old self).is_read_only() }

// Makes an empty volume in place of whatever the chip held, and mounts it.
pub fn Volume.format(geometry: Geometry) -> Volume<n, max_open> fails Error uses Flash {
  require n > 0 and n % geometry.program_size == 0

  claim terminates
  claim if succeeds { not result.is_read_only() }

  var volume = Volume<n, max_open>.unmounted(geometry)
  volume.write_empty_root()
  volume.remount()
  volume
}

// Fails with `:not_formatted` if it finds no header of a root that was used, `:corrupt` if it finds
// a damaged volume, and `:wrong_geometry` if a format with another geometry was begun or finished.
// It writes to the chip only to finish a rename or a pair's move that was cut off.
pub fn Volume.mount(geometry: Geometry) -> Volume<n, max_open> fails Error uses Flash {
  require n > 0 and n % geometry.program_size == 0

  claim terminates
  claim if succeeds { not result.is_read_only() }

  var volume = Volume<n, max_open>.unmounted(geometry)
  volume.remount()
  volume
}

// Like `mount`, but the volume never programs or erases the chip. A call that would change it fails
// with `:read_only`, before any other failure. If a rename or a pair's move was cut off, it answers
// as `mount` would, and leaves the chip for that to finish. If only directories below the root are
// damaged, it succeeds, and the calls that need them fail with `:corrupt`.
pub fn Volume.mount_read_only(geometry: Geometry) -> Volume<n, max_open> fails Error uses Flash {
  require n > 0 and n % geometry.program_size == 0

  claim terminates
  claim never_writes()
  claim if succeeds { result.is_read_only() }

  var volume = Volume<n, max_open>.unmounted(geometry, is_read_only: true)
  volume.remount()
  volume
}

// Starts again from what's on the chip, as after a restart, and so closes all files without
// syncing them. Call it to recover from `:flash_failed`. A read-only volume stays read-only.
pub fn Volume.remount(edit self) fails Error uses Flash {
  require n > 0

  claim terminates
  claim never uses Store.duplicate  // It never starts a move.

  for edit open in @files { open = OpenFile.unused() }
  @forget_after(:remount)
  @start() catch e {
    @store.device.halt()
    fail e
  }
}

pub fn Volume.geometry(self) -> Geometry { @store.device.geometry }

pub fn Volume.is_read_only(self) -> Bool { @store.device.is_read_only }

// Counts the blocks that directories and synced files use, by walking the whole tree.
pub fn Volume.used_blocks(edit self) -> Int fails Error uses Flash {
  claim terminates

  var count = 0
  tree.each_block(edit @store, _ => { count += 1 })
  count
}

fn Volume.unmounted(geometry: Geometry, is_read_only: Bool = false) -> Volume<n, max_open> {
  require n > 0 and n % geometry.program_size == 0

  Volume {
    store: Store.new(Device.new(geometry, is_read_only)),
    lookahead: Lookahead.new(geometry.block_count, 0),
    files: [OpenFile.unused(); max_open],
  }
}
