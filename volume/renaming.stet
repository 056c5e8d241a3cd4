part of tinyfs

// Renames a file or a directory all at once, even into another directory. A file replaces any file
// at `to`, and a directory replaces any empty directory.
pub fn Volume.rename(edit self, from: Str, to: Str) fails Error uses Flash {
  claim terminates
  claim if (old self).is_read_only() { fails :read_only and identical(self, old self) }

  @store.device.check_writable()
  old_key = directory.resolve(edit @store, from) else fail :invalid_path
  :present(source) = directory.lookup(edit @store, old_key) else fail :not_found

  // A directory that was put inside itself would be cut off from the root.
  renamed = if source.contents is :directory(address) { some(address) } else { none }
  key = directory.resolve(edit @store, to, outside: renamed) else fail :invalid_path
  target = directory.lookup(edit @store, key)
  if target is :present(found) and found == source { return }

  @check_not_being_written(old_key)
  @check_not_being_written(key)
  if target is :present(found) { @check_replaceable(found.contents, source.contents) }

  @removals += 1
  var planned = @plan_moves(just(source.place.pair))
  if not @rename_within_pair(source, key, target) {
    planned = @rename_between_pairs(source, key, target)
  }

  @is_crowded = false
  @make_moves(planned)
}

fn Volume.check_replaceable(edit self, target: Contents, source: Contents) {
  match (target, source) {
    (:file(_), :directory(_)) => fail Error.not_a_directory
    (:directory(_), :file(_)) => fail Error.is_a_directory
    else => @check_disposable(target)
  }
}

// If the entry can stay in its pair, one commit renames it. Returns whether that was so.
fn Volume.rename_within_pair(edit self, source: Found, key: Key, target: Lookup) -> Bool {
  spec block_size = old @store.device.geometry.block_size

  // A new name never takes the pair past half a block.
  claim before Store.commit(_, address, changes, _) {
    if target is :absent(_) {
      last Store.load(_, address) returned loaded
        and directory.is_within_half(
          loaded.entry_bytes + changes.sum(change => log.growth(change)),
          block_size,
        )
    }
  }

  // If it stays in its directory, the entry leaves its pair only if the new name would overfill it.
  claim if succeeds and target is :absent(_) and key.directory == source.place.directory {
    any Store.load(_, address) returned loaded {
      renamed_size = loaded.entry_bytes - source.name_size + key.name.size
      address == source.place.pair and result == directory.is_within_half(renamed_size, block_size)
    }
  }

  Place { directory: head, pair, id } = source.place
  remove = Record.remove(id, source.name_size)
  add = Record.add(id, source.contents, u8(key.name.size))
  match target {
    :present(found) => {
      if found.place.pair != pair { return false }
      match source.contents {
        // The name keeps its id, by which a listing knows whether it has been given.
        :file(_) => @store.commit(pair, [remove, :update(found.place.id, source.contents)])

        // A directory records its entry's id, so it has to keep its own.
        :directory(_) => {
          @store.commit(pair, [remove, :remove(found.place.id, found.name_size), add], key.name)
        }
      }
    }
    :absent(_) => {
      others = @store.load(pair).entry_bytes - record.entry_size(source.name_size)
      fits = directory.has_room(others, key.name.size, @geometry().block_size)
      if key.directory != head or not fits { return false }
      @store.commit(pair, [remove, add], key.name)
    }
  }

  true
}

// Returns the pairs that are then to move.
fn Volume.rename_between_pairs(edit self, source: Found, key: Key, target: Lookup) -> Pairs {
  match target {
    :present(found) => {
      planned = @plan_moves(renames.written_pairs(edit @store, source, found.place.pair))
      @commit_rename(source, found.place, (edit store) => {
        store.commit(found.place.pair, [:update(found.place.id, source.contents)])
      })

      planned
    }
    :absent(vacancy) => {
      var room = @make_room(key.directory, vacancy)
      written = renames.written_pairs(edit @store, source, room.written_pair())
      planned = @plan_moves(written, held: room.new_blocks())
      @commit_rename(source, copy room.place, (edit store) => {
        directory.insert(edit store, edit room, source.contents, key.name)
      })

      planned
    }
  }
}

fn Volume.commit_rename(
  edit self,
  source: Found,
  target: Place,
  fill_target: fn(edit Store<n>) fails Error,
) {
  {
    renames.begin(edit @store, source.place, target)
    fill_target(edit @store)
    renames.finish(edit @store)
  } catch e {
    // The entry may be in both places, until a mount settles it.
    @store.device.halt()
    fail e
  }
}
