// The commits of a rename. If the entry stays in its pair, one is enough. Otherwise it takes
// several, so the rename is first noted in the root, where the next mount will find it if the power
// fails:
//
//   1. The root notes the source's and the target's places.
//   2. The target gets the source's contents. From here on, the rename counts as having happened.
//   3. If it's a directory, it's told its new parent.
//   4. The source is deleted.
//   5. The root's note is cleared.
//
// No block is allocated while the note is there, since the tree can't be walked then.

import ./directory { Found, Key, Lookup }
import ./log
import ./record { Address, Place, Record, Rename }
import ./store { Assumed, Store }

// Whether the entry can take the name `key` and stay in its pair. `target` is what has that name.
pub fn stays_in_pair<n>(edit store: Store<n>, source: Found, key: Key, target: Lookup) -> Bool {
  spec block_size = old store.device.geometry.block_size

  // With a new name, it stays just when that's in its directory and wouldn't overfill the pair.
  claim if succeeds and target is :absent(_) {
    last Store.load(_, source.place.pair) returned loaded
      and result
        == (key.directory == source.place.directory
          and directory.is_within_half(
            loaded.entry_bytes - source.name_size + key.name.size,
            block_size,
          ))
  }

  if target is :present(found) { return found.place.pair == source.place.pair }
  others = store.load(source.place.pair).entry_bytes - record.entry_size(source.name_size)
  key.directory == source.place.directory
    and directory.has_room(others, key.name.size, store.device.geometry.block_size)
}

// Renames an entry that stays in its pair.
pub fn commit_within_pair<n>(edit store: Store<n>, source: Found, key: Key, target: Lookup) {
  // A new name grows the pair by just what `stays_in_pair` allowed for.
  claim before Store.commit(_, address, changes, _) {
    address == source.place.pair
      and (target is :present(_)
        or changes.sum(change => log.growth(change)) == key.name.size - source.name_size)
  }

  Place { pair, id, .. } = source.place
  remove = Record.remove(id, source.name_size)
  add = Record.add(id, source.contents, u8(key.name.size))
  :present(found) = target else return store.commit(pair, [remove, add], key.name)
  match source.contents {
    // The name keeps its id, by which a listing knows whether it has been given.
    :file(_) => store.commit(pair, [remove, :update(found.place.id, source.contents)])

    // A directory records its entry's id, so it has to keep its own.
    :directory(_) =>
      store.commit(pair, [remove, :remove(found.place.id, found.name_size), add], key.name)
  }
}

// The pairs that the steps will commit to, if step 2 commits to `target`. Some may be the same.
pub fn written_pairs<n>(edit store: Store<n>, source: Found, target: Address) -> [Address?; 4] {
  renamed = if source.contents is :directory(address) { some(address) } else { none }
  [store.root, target, renamed, directory.deletion(edit store, source).0]
}

// Takes step 1. The caller takes step 2, and then calls `finish`.
pub fn begin<n>(edit store: Store<n>, source: Place, target: Place) {
  store.commit(store.root, [:rename(Rename { source, target })])
}

// Completes the rename that's under way, if there is one, or calls it off if step 2 wasn't taken.
// It's safe to cut this off and call it again.
pub fn finish<n>(edit store: Store<n>) {
  rename = store.load(store.root).rename else return
  if leftover_source(edit store, rename) is some(source) {
    if source.contents is :directory(renamed) { store.commit(renamed, [:parent(rename.target)]) }
    (pair, change) = directory.deletion(edit store, source)
    store.commit(pair, [change])
  }

  store.commit(store.root, [:rename(none)])
}

// Makes the store read as it would after `finish`, without writing anything.
pub fn assume_finished<n>(edit store: Store<n>) {
  rename = store.load(store.root).rename else return
  source = leftover_source(edit store, rename) else return
  (pair, change) = directory.deletion(edit store, source)
  var changes = [some(Assumed { pair, change }), none]
  if source.contents is :directory(renamed) {
    changes[1] = Assumed { pair: renamed, change: :parent(rename.target) }
  }

  store.assume(changes)
}

// Returns the source's entry if step 2 has been taken, and step 4 hasn't.
fn leftover_source<n>(edit store: Store<n>, rename: Rename) -> Found? {
  source = try find(edit store, rename.source)

  // Two entries only have the same contents otherwise if both are empty files, and then step 2 has
  // nothing to do.
  if find(edit store, rename.target)?.contents == source.contents { source } else { none }
}

// The target's pair may not have joined its directory yet, and the source's may have left.
fn find<n>(edit store: Store<n>, place: Place) -> Found? {
  pair = try directory.find_pair(edit store, place.directory, each => each.address == place.pair)
  entry = try store.entry(pair, place.id)
  Found { place, contents: entry.contents, name_size: entry.name_size }
}
