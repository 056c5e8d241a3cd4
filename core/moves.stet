// Moves a pair to other blocks, so that a busy directory doesn't wear its own out:
//
//   1. The pair is copied to free blocks. The copy records its former address.
//   2. The one record that leads to the pair is pointed at the copy. From here on, the pair counts as
//      having moved, and its old blocks are free.
//   3. Each subdirectory whose link names the former address has it mended.
//
// Nothing notes that this is under way, since such a note would wear a pair of its own. A mount
// walks the whole tree anyway, and takes step 3 for any subdirectory that still needs it.

import ./errors { Error }
import ./links
import ./log { Pair }
import ./record { Address }
import ./store { NewPair, Store, anchor }
import ./tree

// If this fails, the tree may not be fit to walk until it's mounted again.
pub fn move_pair<n>(edit store: Store<n>, pair: Pair, take blocks: NewPair) {
  // No other pair is changed until the copy is whole.
  claim before Store.commit { Store.duplicate(_, pair, blocks) returned _ }
  claim before Store.clear { Store.duplicate(_, pair, blocks) returned _ }

  to = blocks.address()
  store.duplicate(pair, blocks)
  redirect(edit store, pair, to)
  tree.walk(edit store, links.mend, (edit _, _) => {})
}

fn redirect<n>(edit store: Store<n>, pair: Pair, to: Address) {
  if pair.address == store.root { return redirect_root(edit store, pair, to) }
  if pair.parent is some(place) {
    return store.commit(place.pair, [:update(place.id, :directory(to))])
  }

  // A later pair of a chain doesn't record which directory it's in.
  var previous: Address? = none
  tree.each_pair(edit store, (edit _, each) => {
    if each.next == pair.address { previous = each.address }
  })

  store.commit(previous else fail Error.corrupt, [:next(to)])
}

// Once the root has left it, the anchor is written only here and by a format.
fn redirect_root<n>(edit store: Store<n>, root: Pair, to: Address) {
  if root.address == anchor { store.clear(root, to) } else { store.commit(anchor, [:root(to)]) }
  store.root = to
}

// The generation for new directories, given that this pair is on the volume. It stays 0 until
// something moves, so that older versions can use the volume until then.
pub fn generation_after(generation: u32, pair: Pair) -> u32 {
  // A new directory can't pass for this pair, or for any that was allowed for earlier.
  claim if succeeds {
    result >= generation and (pair.former is none or result > pair.identity().generation)
  }

  if pair.former is none { return generation }

  // Each generation took a move, so no real chip lasts until they run out.
  max(generation, pair.identity().generation.checked_add(1) else fail Error.corrupt)
}
