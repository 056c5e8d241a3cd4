part of tinyfs

// Renames a file or a directory all at once, even into another directory. A file replaces any file
// at `to`, and a directory replaces any empty directory.
pub fn Volume.rename(edit self, from: Str, to: Str) fails Error uses Flash {
  claim terminates
  claim if (old self).is_read_only() { fails :read_only and identical(self, old self) }

  @store.device.check_writable()
  old_key = directory.resolve(edit @store, from) else fail :invalid_path
  :present(source) = directory.lookup(edit @store, old_key) else fail :not_found

  // A directory that was put inside itself would be cut off from the root.
  renamed = if source.contents is :directory(address) { some(address) } else { none }
  key = directory.resolve(edit @store, to, outside: renamed) else fail :invalid_path
  target = directory.lookup(edit @store, key)
  if target is :present(found) and found == source { return }

  @check_not_being_written(old_key)
  @check_not_being_written(key)
  if target is :present(found) { @check_replaceable(found.contents, source.contents) }

  @end_change(@rename_entry(source, key, target))
}

fn Volume.check_replaceable(edit self, target: Contents, source: Contents) {
  match (target, source) {
    (:file(_), :directory(_)) => fail Error.not_a_directory
    (:directory(_), :file(_)) => fail Error.is_a_directory
    else => @check_disposable(target)
  }
}

// Returns the change for the caller to end.
fn Volume.rename_entry(edit self, source: Found, key: Key, target: Lookup) -> Change {
  claim if (old self).is_read_only() { never_writes() }

  // The entry is renamed within its pair just when it can stay there.
  claim before renames.commit_within_pair(_, found, new_key, replaced) {
    last renames.stays_in_pair(_, found, new_key, replaced) returned true
  }

  claim before Volume.rename_between_pairs {
    last renames.stays_in_pair(_, source, key, target) returned false
  }

  if not renames.stays_in_pair(edit @store, source, key, target) {
    return @rename_between_pairs(source, key, target)
  }

  change = @begin_change(:rename, just(source.place.pair))
  renames.commit_within_pair(edit @store, source, key, target)
  change
}

fn Volume.rename_between_pairs(edit self, source: Found, key: Key, target: Lookup) -> Change {
  match target {
    :present(found) => {
      change = @begin_change(:rename, renames.written_pairs(edit @store, source, found.place.pair))
      @commit_between_pairs(source, found.place, (edit store) => {
        store.commit(found.place.pair, [:update(found.place.id, source.contents)])
      })

      change
    }
    :absent(vacancy) => {
      var room = @make_room(key.directory, vacancy)
      written = renames.written_pairs(edit @store, source, room.written_pair())
      change = @begin_change(:rename, written, held: room.new_blocks())
      @commit_between_pairs(source, copy room.place, (edit store) => {
        directory.insert(edit store, edit room, source.contents, key.name)
      })

      change
    }
  }
}

fn Volume.commit_between_pairs(
  edit self,
  source: Found,
  target: Place,
  fill_target: fn(edit Store<n>) fails Error,
) {
  {
    renames.begin(edit @store, source.place, target)
    fill_target(edit @store)
    renames.finish(edit @store)
  } catch e {
    // The entry may be in both places, until a mount settles it.
    @store.device.halt()
    fail e
  }
}
