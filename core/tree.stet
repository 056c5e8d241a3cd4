// Walks the whole volume. Each directory records the place of its own entry, so the walk can climb
// back out of it, and needs no stack however deep the tree is.

import ./errors { Error }
import ./links { Outcome }
import ./log { Pair }
import ./record { Address, Place }
import ./store { Store, anchor }

// Visits the anchor and each pair of each directory, once each.
pub fn each_pair<n>(edit store: Store<n>, visit: fn(edit Store<n>, Pair) fails Error) {
  walk(edit store, leave_if_read_only, visit)
}

// An ordinary mount mends every link, so only a read-only one can still have any left behind.
fn leave_if_read_only<n>(edit store: Store<n>, child: Address, place: Place) -> Outcome {
  if not store.device.is_read_only { fail Error.corrupt }
  links.leave(edit store, child, place)
}

// Like `each_pair`, but if a directory's link isn't the place of its entry, `on_wrong_link` is
// given the directory and that place. It may fail, mend the link, or leave it as it is. If it
// leaves it, the walk remembers the place.
pub fn walk<n>(
  edit store: Store<n>,
  on_wrong_link: fn(edit Store<n>, Address, Place) -> Outcome fails Error,
  visit: fn(edit Store<n>, Pair) fails Error,
) {
  if store.root != anchor { visit(edit store, store.load(anchor)) }
  var position = Position { directory: store.root, pair: store.root }

  // A walk that finds more pairs than there's room for is going round in circles.
  for _ in 0..store.device.geometry.block_count / 2 {
    visit(edit store, store.load(position.pair))
    position = next_position(edit store, position, on_wrong_link) else return
  }

  fail Error.corrupt
}

data Position { directory: Address, pair: Address, way_out: WayOut? = none }

// The true place of a directory that the walk is inside, and that records another. A move
// only leaves siblings behind, so there's never more than one to remember.
data WayOut { directory: Address, place: Place }

// Goes down into the pair's first subdirectory, or else along to its directory's next pair. With
// neither, it goes back up to just after the directory's own entry, and tries the same from there.
fn next_position<n>(
  edit store: Store<n>,
  from: Position,
  on_wrong_link: fn(edit Store<n>, Address, Place) -> Outcome fails Error,
) -> Position? {
  var at = from, from_id = 0
  for _ in 0..store.device.geometry.block_count / 2 {
    pair = store.load(at.pair)
    if subdirectory_from(edit store, pair, from_id) is some((id, child)) {
      place = Place { directory: at.directory, pair: at.pair, id }
      if store.load(child).parent != place and on_wrong_link(edit store, child, place) == :left {
        if at.way_out is not none { fail Error.corrupt }
        at.way_out = WayOut { directory: child, place }
      }

      return Position { ..at, directory: child, pair: child }
    }

    if pair.next is some(next) { return Position { ..at, pair: next } }
    if at.directory == store.root { return none }

    remembered = if at.way_out?.directory == at.directory { at.way_out.take()?.place } else { none }
    parent = remembered else store.load(at.directory).parent else fail Error.corrupt
    at = Position { ..at, directory: parent.directory, pair: parent.pair }
    from_id = Int(parent.id) + 1
  }

  fail Error.corrupt
}

fn subdirectory_from<n>(edit store: Store<n>, pair: Pair, from_id: Size) -> (u16, Address)? {
  if not pair.may_have_directories { return none }
  var from = from_id
  while store.entry_from(pair, from) is some(entry) {
    decreases max(pair.id_limit - from, 0)

    if entry.contents is :directory(child) { return (entry.id, child) }
    from = Int(entry.id) + 1
  }

  none
}

// Visits each block that a directory or a synced file uses.
pub fn each_block<n>(edit store: Store<n>, visit: fn(u32)) {
  each_pair(edit store, (edit walked, pair) => {
    visit(pair.address.first)
    visit(pair.address.second)

    var from = 0
    while walked.entry_from(pair, from) is some(entry) {
      decreases max(pair.id_limit - from, 0)

      if entry.contents is :file(list) { list.each_block(edit walked.device, visit) }
      from = Int(entry.id) + 1
    }
  })
}
