// A directory is a chain of pairs, each with up to half a block of entries in no special order. It
// splits by adding a pair for the entry that fits in none. Only its first pair can be empty.

import ../flash { BlockSize }
import ./errors { Error }
import ./links
import ./log { Pair }
import ./record { Address, Contents, Place, Record }
import ./store { NewPair, Store }

const max_name_size = 255

// A name that's kept in memory.
pub data Name { buffer: [u8; max_name_size] = [0; max_name_size], size: u8 = 0 }

pub fn Name.of(bytes: [u8]) -> Name {
  require bytes.size <= max_name_size

  var name = Name { size: u8(bytes.size) }
  name.buffer[..bytes.size].copy_from(bytes)
  name
}

pub fn Name.bytes(self) -> [u8] { @buffer[..@size] }

// An entry, and where it is.
pub data Found { place: Place, contents: Contents, name_size: u8 }

// Where a new entry could go: in a pair that has room, or else in a new one after the last.
pub type Vacancy = inside(Address) | after(Address)

pub type Lookup = present(Found) | absent(Vacancy)

// A name in a directory, whether or not it has an entry.
pub data Key { directory: Address, name: [u8] } where name.size <= max_name_size

// The place that's been chosen for a new entry, whose pair may be new too.
pub unique type Room { pub place: Place, pub split: Split? = none }

// A pair that's to follow the last of a chain.
pub unique type Split { pub after: Address, pub blocks: NewPair }

// The pair of the directory as it is now that `insert` commits to.
pub fn Room.written_pair(self) -> Address { @split?.after else @place.pair }

pub fn Room.new_blocks(self) -> u8 {
  if @split is none { 0 } else { 2 }
}

// Whether compacted entries may take this many bytes of a block. Each takes twelve and its name.
pub spec fn is_within_half(entry_bytes: Int, block_size: Int) -> Bool {
  2 * entry_bytes <= block_size
}

// The rule for splitting. Keeping to half a block leaves the other half for appending changes.
pub fn has_room(entry_bytes: Int, name_size: Size, block_size: BlockSize) -> Bool {
  claim result == is_within_half(entry_bytes + 12 + name_size, block_size)

  entry_bytes <= block_size / 2 - record.entry_size(name_size)
}

// Finds the directory that holds a path's last name. Returns none if the path is the root, and
// fails if it leads through the directory `outside`.
pub fn resolve<n>(edit store: Store<n>, path: Str, outside: Address? = none) -> Key? {
  from path

  var key: Key? = none
  for name in path.split('/') {
    if name.is_empty() { continue }
    check_name(name, store.device.geometry.block_size)
    directory = if key is some(parent) { enter(edit store, parent) } else { store.root }
    if directory == outside { fail Error.invalid_path }
    key = Key { directory, name }
  }

  key
}

// Finds the directory at a path.
pub fn open<n>(edit store: Store<n>, path: Str) -> Address {
  enter(edit store, resolve(edit store, path) else return store.root)
}

fn check_name(name: Str, block_size: BlockSize) {
  // Any name that's accepted fits in a new pair.
  claim if succeeds {
    name.size <= 255 and is_within_half(12 + name.size, block_size)
  }

  // There's no working directory, and taking these as plain names would surprise a caller.
  if name == "." or name == ".." { fail Error.invalid_path }
  if name.size > max_name_size or not has_room(0, name.size, block_size) {
    fail Error.name_too_long
  }
}

fn enter<n>(edit store: Store<n>, key: Key) -> Address {
  :present(found) = lookup(edit store, key) else fail Error.not_found
  :directory(address) = found.contents else fail Error.not_a_directory

  // A damaged entry may lead to blocks that another directory has since taken.
  if store.has_unchecked_links { links.check(edit store, address, found.place) }

  address
}

// Reads each pair once, until it finds the name.
pub fn lookup<n>(edit store: Store<n>, key: Key) -> Lookup {
  spec block_size = old store.device.geometry.block_size

  // A new entry goes in a pair only if that stays within half a block.
  claim if succeeds and result is :absent(:inside(address)) {
    any Store.search(_, _, _) returned seen {
      seen.pair.address == address
        and is_within_half(seen.pair.entry_bytes + 12 + key.name.size, block_size)
    }
  }

  // The directory splits only if the entry would overfill each pair, up to the last of the chain.
  claim if succeeds and result is :absent(:after(last)) {
    every Store.search(_, _, _) returned seen {
      not is_within_half(seen.pair.entry_bytes + 12 + key.name.size, block_size)
    }
      and any Store.search(_, _, _) returned seen {
        seen.pair.address == last and seen.pair.next is none
      }
  }

  var searched = store.search(key.directory, key.name), vacancy: Vacancy? = none
  loop {
    invariant last Store.search(_, _, _) returned seen and seen == searched
    invariant vacancy is not some(:after(_))

    invariant if vacancy is none {
      every Store.search(_, _, _) returned seen {
        seen == searched
          or not is_within_half(seen.pair.entry_bytes + 12 + key.name.size, block_size)
      }
    }

    decreases u32.max_value() - searched.pair.header.ordinal

    pair = searched.pair
    if searched.found is some(entry) {
      place = Place { directory: key.directory, pair: pair.address, id: entry.id }
      return :present(Found { place, contents: entry.contents, name_size: entry.name_size })
    }

    if vacancy is none
        and has_room(pair.entry_bytes, key.name.size, store.device.geometry.block_size) {
      vacancy = :inside(pair.address)
    }

    next = pair.next else return :absent(vacancy else :after(pair.address))
    searched = store.search(next, key.name)
    check_order(pair, searched.pair)
  }
}

// A chain whose ordinals rise can't be a circle.
fn check_order(pair: Pair, next: Pair) {
  if next.header.ordinal <= pair.header.ordinal { fail Error.corrupt }
}

// Adds an entry. One commit makes it appear, even if the directory splits.
pub fn insert<n>(edit store: Store<n>, edit room: Room, contents: Contents, name: [u8]) {
  require name.size <= max_name_size

  Place { pair, id, .. } = room.place
  add = [Record.add(id, contents, u8(name.size))]
  Split { after: last, blocks } = room.split.take() else return store.commit(pair, add, name)

  ordinal = store.load(last).header.ordinal.checked_add(1) else fail Error.corrupt
  store.create(blocks, ordinal, add, name)
  store.commit(last, [:next(pair)])
}

// Returns the pair and the one change to it that removes an entry, which never needs a free block.
// If the entry is all that keeps a pair in the chain, the change unlinks that pair instead.
pub fn deletion<n>(edit store: Store<n>, found: Found) -> (Address, Record) {
  claim if succeeds { result.1 is :remove(_, _) | :next(_) }

  Place { directory, pair: address, id } = found.place
  pair = store.load(address)
  if address == directory or pair.entry_count > 1 { return (address, :remove(id, found.name_size)) }

  previous = find_pair(edit store, directory, each => each.next == address) else fail Error.corrupt
  (previous.address, :next(pair.next))
}

pub fn is_empty<n>(edit store: Store<n>, directory: Address) -> Bool {
  pair = store.load(directory)
  pair.entry_count == 0 and pair.next is none
}

pub fn next_pair<n>(edit store: Store<n>, pair: Pair) -> Pair? {
  claim if succeeds and result is some(later) { later.header.ordinal > pair.header.ordinal }

  next = store.load(try pair.next)
  check_order(pair, next)
  next
}

// Returns the first of a directory's pairs that passes a test.
pub fn find_pair<n>(edit store: Store<n>, directory: Address, matches: fn(Pair) -> Bool) -> Pair? {
  var pair = store.load(directory)
  while not matches(pair) {
    decreases u32.max_value() - pair.header.ordinal

    pair = try next_pair(edit store, pair)
  }

  pair
}
