// Looks at how directories are laid out on the chip, which the Volume's own calls don't show.

import ../core/device { Device }
import ../core/directory
import ../core/log { Pair }
import ../core/record { Address }
import ../core/store { Store, anchor }
import ../core/tree
import ../flash { Geometry }

pub fn store_on_chip(geometry: Geometry) -> Store<256> {
  var store = Store<256>.new(Device.new(geometry))
  store.root = store.load(anchor).root else anchor
  store
}

// Adds up a pair's entries one by one, and doesn't trust the total that the package keeps.
fn compacted_size(edit store: Store<256>, pair: Pair) -> Int {
  var size = 0, from = 0
  while store.entry_from(pair, from) is some(entry) {
    size += 12 + Int(entry.name_size)
    from = Int(entry.id) + 1
  }

  size
}

pub fn has_root_moved(geometry: Geometry) -> Bool { store_on_chip(geometry).root != anchor }

// Returns where the pairs of every directory are.
pub fn all_pairs(geometry: Geometry) -> List<Address> {
  var store = store_on_chip(geometry), pairs = List<Address>()
  tree.each_pair(edit store, (edit _, pair) => pairs.push(pair.address))
  pairs.filter(pair => pair != anchor or store.root == anchor)
}

pub fn free_blocks(geometry: Geometry) -> List<u32> {
  var store = store_on_chip(geometry), used = Set<u32>()
  tree.each_block(edit store, block => used.add(block))
  List.filled_by(geometry.block_count, block => u32(block)).filter(block => not used.has(block))
}

pub fn pairs_of(geometry: Geometry, path: Str) -> List<Address> {
  var store = store_on_chip(geometry), pairs = List<Address>()
  var pair = store.load(directory.open(edit store, path))
  loop {
    pairs.push(pair.address)
    pair = directory.next_pair(edit store, pair) else return pairs
  }
}

// Returns the block that has the log of a directory's first pair.
pub fn log_block(geometry: Geometry, path: Str) -> u32 {
  store_on_chip(geometry).load(pairs_of(geometry, path)[0]).block
}

// Returns the size of the compacted entries in each of a directory's pairs.
pub fn pair_sizes(geometry: Geometry, path: Str) -> List<Int> {
  var store = store_on_chip(geometry)
  pairs_of(geometry, path).map(address => {
    pair = store.load(address)
    compacted_size(edit store, pair)
  })
}

// Expects that no pair is over half full, and that none is kept in a chain with nothing in it.
pub fn expect_tidy_pairs(geometry: Geometry) {
  var store = store_on_chip(geometry)
  tree.each_pair(edit store, (edit walked, pair) => {
    size = compacted_size(edit walked, pair)
    expect 2 * size <= geometry.block_size and size == pair.entry_bytes
    expect size > 0 or pair.header.ordinal == 0
  })
}
