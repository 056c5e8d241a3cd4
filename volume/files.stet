// The calls that work on open files.
//
// What's written to a file is seen only through that File until it's synced, and then it all takes
// effect at once. If any call on a File fails, the file is closed and keeps its last synced
// contents, so half an update can never be saved by carrying on. After `:flash_failed` in a sync,
// it may have the whole update instead.

part of tinyfs

// - `read` sees the file as it was when it was opened, even if it's then changed or removed.
// - `update` keeps the contents, and starts at the beginning.
// - `append` keeps the contents, and always writes at the end.
// - `replace` starts with no contents.
//
// The last three can read too. If there's no such file, they create it when it's first synced.
pub type Mode = read | update | append | replace

// An open file, for use with the Volume that opened it. Once it's closed, calls fail with
// `:closed`.
pub type File { slot: Size, serial: Int }

const unused_serial = 0

type OpenFile<n> {
  serial: Int = unused_serial,
  mode: Mode = :read,
  position: Size = 0,
  draft: Draft<n>,
  is_changed: Bool = false,
  synced_size: FileSize = 0,

  // A new file has no entry until it's synced, so its name is kept here.
  directory: Address = anchor,
  name: Name = Name {},
  place: Place? = none,
}

fn OpenFile.unused() -> OpenFile<n> { OpenFile { draft: Draft.new(SkipList {}) } }

// Fails with `:busy` if the mode writes, and the file is already open for writing.
pub fn Volume.open(edit self, path: Str, mode: Mode) -> File fails Error uses Flash {
  claim terminates
  claim if (old self).is_read_only() and mode != :read {
    fails :read_only and identical(self, old self)
  }

  if mode != :read { @store.device.check_writable() }
  key = directory.resolve(edit @store, path) else fail :is_a_directory
  var place: Place? = none, synced = SkipList {}
  match directory.lookup(edit @store, key) {
    :present(found) => {
      :file(list) = found.contents else fail :is_a_directory
      (place, synced) = (found.place, list)
    }
    :absent(_) => if mode == :read { fail :not_found }
  }

  if mode != :read { @check_not_being_written(key) }
  slot = @files.find_where(open => open.serial == unused_serial) else fail :too_many_files
  @last_serial += 1
  @files[slot] = OpenFile {
    serial: @last_serial,
    mode,
    position: if mode == :append { synced.size } else { 0 },
    draft: Draft.new(if mode == :replace { SkipList {} } else { synced }),
    is_changed: mode == :replace or place is none,
    synced_size: synced.size,
    directory: key.directory,
    name: Name.of(key.name),
    place,
  }

  File { slot, serial: @last_serial }
}

// Reads from the file's position, and returns the number of bytes, which is less than was asked
// for only at the end of the file.
pub fn Volume.read(edit self, file: File, edit into: [u8]) -> Size fails Error uses Flash {
  claim terminates

  edit open = @files[@slot_of(file)]
  size = min(into.size, open.draft.size() - open.position)
  if size <= 0 { return 0 }
  open.draft.read(edit @store.device, open.position, edit into[..size]) catch e {
    fail @abandon(file, e)
  }

  open.position += size
  size
}

// Writes at the file's position. Any gap after the end of the file is filled with zeros.
pub fn Volume.write(edit self, file: File, bytes: [u8]) fails Error uses Flash {
  claim terminates

  @write_slot(@slot_of(file), bytes) catch e { fail @abandon(file, e) }
}

// Sets where the next read or write begins, which may be past the end of the file.
pub fn Volume.seek(edit self, file: File, position: Size) fails Error {
  @files[@slot_of(file)].position = position
}

pub fn Volume.position(self, file: File) -> Size fails Error { @files[@slot_of(file)].position }

// Cuts the file short or extends it with zeros, and leaves its position alone. Cutting it short
// works even if the volume is full.
pub fn Volume.resize(edit self, file: File, size: Size) fails Error uses Flash {
  claim terminates

  @resize_slot(@slot_of(file), size) catch e { fail @abandon(file, e) }
}

// Makes all that was written to the file survive a power cut.
pub fn Volume.sync(edit self, file: File) fails Error uses Flash {
  claim terminates

  change = (@sync_slot(@slot_of(file)) catch e { fail @abandon(file, e) }) else return
  @end_change(change) catch e { fail @abandon(file, e) }
}

// Syncs the file and closes it.
pub fn Volume.close(edit self, file: File) fails Error uses Flash {
  claim terminates

  @sync(file)
  @discard(file)
}

// Closes the file if it's open, and forgets whatever wasn't synced.
pub fn Volume.discard(edit self, file: File) {
  if @is_open(file) { @files[file.slot] = OpenFile.unused() }
}

// Creates or replaces a file, all at once.
pub fn Volume.save(edit self, path: Str, contents: [u8]) fails Error uses Flash {
  claim terminates
  claim if (old self).is_read_only() { fails :read_only and identical(self, old self) }

  file = @open(path, :replace)
  @write(file, contents)
  @close(file)
}

// The size includes what hasn't been synced.
pub fn Volume.size(self, file: File) -> Size fails Error { @files[@slot_of(file)].draft.size() }

pub fn Volume.is_open(self, file: File) -> Bool { @files.get(file.slot)?.serial == file.serial }

fn Volume.slot_of(self, file: File) -> Size {
  claim if succeeds { result < max_open }

  if not @is_open(file) { fail Error.closed }
  file.slot
}

fn Volume.abandon(edit self, file: File, error: Error) -> Error {
  @discard(file)
  error
}

fn Volume.check_not_being_written(self, key: Key) {
  for open in @files {
    if open.mode != :read and open.directory == key.directory and open.name.bytes() == key.name {
      fail Error.busy
    }
  }
}

fn Volume.write_slot(edit self, slot: Size, bytes: [u8]) {
  require slot < max_open

  claim if (old self).is_read_only() { never_writes() }

  edit open = @files[slot]
  if open.mode == :read { fail Error.read_only }
  if bytes.is_empty() { return }
  position = if open.mode == :append { open.draft.size() } else { open.position }
  if position > skip_list.max_file_size - bytes.size { fail Error.file_too_large }
  open.position = position + bytes.size
  open.is_changed = true

  @end_front_at(slot, position)
  @extend_front(slot, bytes)
}

fn Volume.resize_slot(edit self, slot: Size, size: Size) {
  require slot < max_open

  claim if (old self).is_read_only() { never_writes() }

  edit open = @files[slot]
  if open.mode == :read { fail Error.read_only }
  if size > skip_list.max_file_size { fail Error.file_too_large }
  if size == open.draft.size() { return }
  open.is_changed = true
  if size < open.draft.size() {
    open.draft.shrink(edit @store.device, size)
  } else {
    @end_front_at(slot, size)
  }
}

// Returns the change for the caller to end, if there was anything to commit.
fn Volume.sync_slot(edit self, slot: Size) -> Change? {
  require slot < max_open

  claim if (old self).is_read_only() { never_writes() }

  // No commit points at bytes that a cut would lose, and a change isn't called synced without one.
  claim before Store.commit { last Volume.settle(_, slot) returned _ }
  claim if succeeds and old @files[slot].is_changed { Store.commit returned _ }

  if not @files[slot].is_changed { return none }
  @settle(slot)

  // The file's blocks are all on the flash by now, and one commit switches to them.
  list = @files[slot].draft.base
  change = if @files[slot].place is some(place) {
    @update_entry(place, list, @files[slot].synced_size)
  } else {
    (place, added) = @add_entry(@files[slot].directory, @files[slot].name, list)
    @files[slot].place = place
    added
  }

  @files[slot].synced_size = list.size
  @files[slot].is_changed = false
  change
}

fn Volume.update_entry(edit self, place: Place, list: SkipList, old_size: FileSize) -> Change {
  claim if (old self).is_read_only() { never_writes() }

  kind: ChangeKind = if list.size < old_size { :shorter_file } else { :growth }
  change = @begin_change(kind, just(place.pair))
  @store.commit(place.pair, [:update(place.id, :file(list))])
  change
}

fn Volume.add_entry(edit self, head: Address, name: Name, list: SkipList) -> (Place, Change) {
  claim if (old self).is_read_only() { never_writes() }

  // The name was free when the file was opened, and has been refused to others since.
  key = Key { directory: head, name: name.bytes() }
  :absent(vacancy) = directory.lookup(edit @store, key) else fail Error.corrupt
  var room = @make_room(head, vacancy)
  change = @begin_change(:growth, just(room.written_pair()), held: room.new_blocks())
  directory.insert(edit @store, edit room, :file(list), key.name)
  (room.place, change)
}

// Makes the draft's front end at this position, without changing the bytes that the file has.
fn Volume.end_front_at(edit self, slot: Size, position: FileSize) {
  require slot < max_open

  claim if (old self).is_read_only() { never_writes() }

  if position < @files[slot].draft.front_size {
    @settle(slot)
    @files[slot].draft.drop_front()
  }

  if @files[slot].draft.front_size == 0 {
    @files[slot].draft.share_blocks_before(edit @store.device, position)
  }

  @carry_forward(slot, position)
}

// Makes the draft's base hold the whole file.
fn Volume.settle(edit self, slot: Size) {
  require slot < max_open

  claim if (old self).is_read_only() { never_writes() }
  claim if succeeds { @files[slot].draft.is_settled() }

  if @files[slot].draft.front_size == 0 { return }
  @carry_forward(slot, @files[slot].draft.base.size)
  @files[slot].draft.promote_front(edit @store.device)
}

// Extends the front up to `end` with the base's bytes, and then with zeros.
fn Volume.carry_forward(edit self, slot: Size, end: FileSize) {
  require slot < max_open

  while @files[slot].draft.front_size < end {
    decreases end - @files[slot].draft.front_size

    edit draft = @files[slot].draft
    var buffer = [u8(0); n]
    size = min(n, end - draft.front_size)
    kept = min(size, draft.size() - draft.front_size)
    draft.read(edit @store.device, draft.front_size, edit buffer[..kept])
    @extend_front(slot, buffer[..size])
  }
}

fn Volume.extend_front(edit self, slot: Size, bytes: [u8]) {
  require slot < max_open
  require @files[slot].draft.front_size + bytes.size <= skip_list.max_file_size

  claim if succeeds {
    @files[slot].draft.front_size == old @files[slot].draft.front_size + bytes.size
  }

  claim if (old self).is_read_only() { never_writes() }

  // It erases no block but the one that the allocator has just given it.
  claim before Flash.erase(block) { last Volume.find_free returned given and block == given }

  var done = 0
  while done < bytes.size {
    decreases (bytes.size - done, Int(not @files[slot].draft.needs_block()))

    if @files[slot].draft.needs_block() {
      erased = @allocate([])
      @files[slot].draft.add_block(edit @store.device, erased)
    }

    done += @files[slot].draft.put(edit @store.device, bytes[done..])
  }
}
