// A directory's *link* is its record of where its own entry is. When the pair or the directory that
// has that entry moves, the link is left behind, until it's mended.

import ./errors { Error }
import ./log { Pair }
import ./record { Address, Place }
import ./store { Store }

// What has been done about a link that was left behind.
pub type Outcome = mended | left

// Checks the link of a directory whose entry is at `place`. It may be right, or left behind by the
// last move. Any other link means damage.
pub fn check<n>(edit store: Store<n>, child: Address, place: Place) {
  link = store.load(child).parent else fail Error.corrupt
  is_sound = link.id == place.id
    and is_or_was_at(store.load(place.pair), link.pair)
    and is_or_was_at(store.load(place.directory), link.directory)
  if not is_sound { fail Error.corrupt }
}

pub fn mend<n>(edit store: Store<n>, child: Address, place: Place) -> Outcome {
  check(edit store, child, place)
  store.commit(child, [:parent(place)])
  :mended
}

pub fn leave<n>(edit store: Store<n>, child: Address, place: Place) -> Outcome {
  check(edit store, child, place)
  :left
}

fn is_or_was_at(pair: Pair, address: Address) -> Bool {
  pair.address == address or pair.former == address
}
