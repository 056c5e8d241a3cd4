// The calls that work on names.
//
// A path is a list of names with slashes between them, and always starts from the root.

part of tinyfs

// A file has the size that it was last synced with.
pub type Kind = file(Size) | directory

fn kind_of(contents: Contents) -> Kind {
  match contents {
    :file(list) => :file(list.size)
    :directory(_) => :directory
  }
}

// Says what's at a path, if anything is.
pub fn Volume.stat(edit self, path: Str) -> Kind? fails Error uses Flash {
  claim terminates

  key = (directory.resolve(edit @store, path) catch :not_found { return none })
    else return :directory

  :present(found) = directory.lookup(edit @store, key) else return none
  kind_of(found.contents)
}

// Its parent has to exist already.
pub fn Volume.make_directory(edit self, path: Str) fails Error uses Flash {
  claim terminates
  claim if (old self).is_read_only() { fails :read_only and identical(self, old self) }

  @store.device.check_writable()
  key = directory.resolve(edit @store, path) else fail :already_exists
  :absent(vacancy) = directory.lookup(edit @store, key) else fail :already_exists
  @check_not_being_written(key)

  // Until its entry is committed nothing refers to the new pair, so a cut leaves its blocks free.
  var room = @make_room(key.directory, vacancy)
  blocks = @allocate_pair([room.place.pair.first, room.place.pair.second])
  change = @begin_change(:growth, just(room.written_pair()), held: room.new_blocks() + 2)
  address = blocks.address()
  identity = Identity { origin: address, generation: @generation }
  records = [Record.parent(room.place), :identity(identity)]
  @store.create(blocks, 0, if @generation == 0 { records[..1] } else { records[..] }, [])
  directory.insert(edit @store, edit room, :directory(address), key.name)
  @end_change(change)
}

// Removes a file or an empty directory. This works even if the volume is full.
pub fn Volume.remove(edit self, path: Str) fails Error uses Flash {
  claim terminates
  claim if (old self).is_read_only() { fails :read_only and identical(self, old self) }

  @store.device.check_writable()
  key = directory.resolve(edit @store, path) else fail :invalid_path
  :present(found) = directory.lookup(edit @store, key) else fail :not_found
  @check_not_being_written(key)
  @check_disposable(found.contents)
  (pair, deletion) = directory.deletion(edit @store, found)
  change = @begin_change(:removal, just(pair))
  @store.commit(pair, [deletion])
  @end_change(change)
}

fn Volume.check_disposable(edit self, contents: Contents) {
  :directory(address) = contents else return
  if not directory.is_empty(edit @store, address) { fail Error.not_empty }

  // A new file may be waiting to get its entry there.
  if @files.any(open => open.mode != :read and open.directory == address) { fail Error.busy }
}

// Chooses a place for a new entry, but commits nothing yet.
fn Volume.make_room(edit self, head: Address, vacancy: Vacancy) -> Room {
  match vacancy {
    :inside(pair) => {
      id = @store.free_id(@store.load(pair))
      Room { place: Place { directory: head, pair, id } }
    }
    :after(last) => {
      blocks = @allocate_pair([])
      place = Place { directory: head, pair: blocks.address(), id: 0 }
      Room { place, split: Split { after: last, blocks } }
    }
  }
}
