// Decides when a directory's pair moves to other blocks. volume/changes.stet says where that comes
// in a call.

part of tinyfs

// How many times a pair may erase either of its blocks before it's due to move. An erase counts
// only if the commit after it is finished.
pub type WearLimit = Int where it >= 4

const default_wear_limit = 100

// There's room to move if this many blocks are free, besides those that the call needs.
const spare_blocks = 8

// The pairs that a call writes to. A rename has the most.
type Pairs = [Address?; 4]

const no_pairs: Pairs = [none; 4]

fn just(pair: Address) -> Pairs { [pair, none, none, none] }

// With none, nothing moves. The limit is 100 after `mount` or `format`, and `remount` keeps it.
// On a read-only volume it has no effect.
pub fn Volume.set_wear_limit(edit self, limit: WearLimit?) { @wear_limit = limit }

pub fn Volume.wear_limit(self) -> WearLimit? { @wear_limit }

// Returns those of the pairs that are to move, once each. The call has been given `held` blocks
// that nothing refers to yet.
fn Volume.plan_moves(edit self, written: Pairs, held: u8) -> Pairs {
  claim never uses Lookahead.allocate  // So it can't fail for lack of space.

  // Pairs are chosen only if there's room, and then all the due ones are.
  claim if succeeds {
    last Volume.due_pairs(_, written) returned found
      and result == (if Volume.has_room returned true { found } else { no_pairs })
      and (found == no_pairs or Volume.has_room called)
  }

  due = @due_pairs(written)
  if due == no_pairs { return no_pairs }

  // Damage elsewhere hides which blocks are free, but mustn't stop a call that needs none.
  has_room = @has_room(held) catch :corrupt { false }
  if has_room { due } else { no_pairs }
}

fn Volume.due_pairs(edit self, written: Pairs) -> Pairs {
  claim if succeeds {
    every i in 0..4 {
      if written[i] is some(address) {
        result.has(address) or Volume.is_due(_, address) returned false
      }
    }
  }

  claim if succeeds {
    every i in 0..4 {
      if result[i] is some(address) {
        written[i] == address and Volume.is_due(_, address) returned true
      }
    }
  }

  var due = no_pairs
  for i, pair in written {
    if pair is some(address) and not due.has(pair) and @is_due(address) { due[i] = pair }
  }

  due
}

fn Volume.is_due(edit self, address: Address) -> Bool {
  claim if succeeds {
    if old @wear_limit is some(most) {
      last Store.load(_, address) returned pair and result == (pair.header.erases() >= most)
    } else {
      not result
    }
  }

  @wear_limit is some(limit) and @store.load(address).header.erases() >= limit
}

fn Volume.has_room(edit self, held: u8) -> Bool {
  @is_crowded = @is_crowded or @used_blocks() > @geometry().block_count - spare_blocks
  if @is_crowded { return false }
  @lookahead.has_free(spare_blocks + Int(held), (edit window) => {
    mark_used(edit window, edit @store, @files)
  })
}

fn Volume.make_moves(edit self, planned: Pairs) {
  claim if (old self).is_read_only() { never_writes() }

  // The call has taken effect by now, so nothing but a fault may make it fail.
  claim succeeds or fails :flash_failed

  // A pair is copied only if it was planned, and only to blocks that were just handed out. `last`
  // can't name a unique result, so this says that any other blocks were followed by later ones.
  claim before Volume.move_pair(_, moved, target) {
    planned.has(moved)
      and last Volume.allocate_pair returned _
      and after Volume.allocate_pair returned given {
        target.address() == given.address() or Volume.allocate_pair called
      }
  }

  // None is left out, unless the allocator failed.
  claim if succeeds and Volume.allocate_pair never failed {
    every pair in planned {
      if pair is some(address) { Volume.move_pair(_, address) returned _ }
    }
  }

  for pair in planned {
    address = pair else continue

    // The plan found room, so only a chip that has been damaged or misread since can lack it.
    to = @allocate_pair([]) catch e {
      if e == :flash_failed { fail e }
      return
    }

    @move_pair(address, to) catch _ {
      // The call has taken effect, and only a mount can settle the move, as after any fault.
      @store.device.halt()
      fail Error.flash_failed
    }
  }
}

fn Volume.move_pair(edit self, from: Address, take blocks: NewPair) {
  claim if (old self).is_read_only() { never_writes() }

  (pair, to) = (@store.load(from), blocks.address())
  moves.move_pair(edit @store, pair, blocks)
  @generation = moves.generation_after(@generation, @store.load(to))
  @forget_after(:move)
  for edit open in @files { open.follow(from, to) }
}

fn OpenFile.follow(edit self, from: Address, to: Address) {
  // A later sync can't commit to the blocks that were left.
  claim from == to or (@directory != from and @place?.pair != from)

  if @directory == from { @directory = to }
  if edit @place is some(place) {
    if place.directory == from { place.directory = to }
    if place.pair == from { place.pair = to }
  }
}
