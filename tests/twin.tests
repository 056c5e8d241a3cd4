// Checks just which pairs each call moves. A twin volume with no limit takes the same calls, and so
// shows which pairs a call itself writes to. Wear is counted by the chip, and not by the package.

import random
import ../core/record { Address }
import ../flash { Flash, Geometry }
import ../ram_flash { RamFlash }
import ./layout { all_pairs, store_on_chip }
import ./model { Action, Model }
import ./rig { Rig, predict }

fn blocks(pair: Address) -> [u32; 2] { [pair.first, pair.second] }

// Each pair's latest checksum, in the order of a walk.
fn checksums(geometry: Geometry) -> Map<Address, u32> {
  var store = store_on_chip(geometry), found = Map<Address, u32>()
  for pair in all_pairs(geometry) { found[pair] = store.load(pair).checksum }
  found
}

test "a call moves just the pairs that it writes to and that were due" (seed: u64) {
  set_time_limit(120s)
  var rng = random.new(seed), model = Model.new()
  geometry = Geometry {
    block_size: 256,
    block_count: 500,
    program_size: [4, 64, 256][rng.below(3)],
  }

  limit = 4 + rng.below(3)
  var chip = RamFlash.new(geometry), twin_chip = RamFlash.new(geometry)
  var rig = with Flash = edit chip { Rig<256>.new(geometry, limit) }
  var twin = with Flash = edit twin_chip { Rig<256>.new(geometry, none) }

  // Where each of the twin's pairs is on the real chip, and each block's erases before it was
  // taken.
  var states = with Flash = edit twin_chip { checksums(geometry) }
  var places = Map.of(states.keys(), pair => (pair, pair)), earlier = List.filled(500, 0)
  for _ in 0..120 {
    action: Action = if rng.chance(0.2) { :remount } else { model.invent_action(edit rng) }
    counts = copy chip.erase_counts
    expected = predict(edit model, action)
    with Flash = edit chip { expect rig.attempt(action) == expected }
    with Flash = edit twin_chip { expect twin.attempt(action) == expected }

    pairs = with Flash = edit chip { all_pairs(geometry) }
    new_states = with Flash = edit twin_chip { checksums(geometry) }
    expect pairs.size == new_states.size
    for i, key in new_states.keys() {
      if states.has(key) and places.get(key) is some(was) {
        is_due = blocks(was).any(block => counts[block] - earlier[block] >= limit)
        expect (pairs[i] != was) == (is_due and new_states.get(key) != states.get(key))
      }

      if not states.has(key) or places.get(key) != pairs[i] {
        for block in blocks(pairs[i]) { earlier[block] = counts[block] }
        places[key] = pairs[i]
      }
    }

    states = new_states
  }
}
