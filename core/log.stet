// Reads and writes the log of commits in one block of a pair. A commit counts only if its checksum
// is there, so it takes effect all at once or not at all.

import crc
import ./device { Device, Erased, Writer }
import ./errors { Error }
import ./record { Address, Contents, FoundHeader, Header, Identity, Place, Record, Rename }

const no_id: u32 = 1 << 16

// A record changes the total by less than 300, and a block has fewer than 2^18 records.
type ByteTotal = Int where -(1 << 40) <= it <= 1 << 40

type IdLimit = Int where 0 <= it <= 1 << 16

// What a pair's log adds up to, apart from the entries themselves.
pub data Pair {
  address: Address,
  block: u32,  // The one of the two that holds the log.
  header: Header,
  end: Size = 0,  // Where the next commit would go.
  checksum: u32 = 0,
  entry_count: Int = 0,
  entry_bytes: ByteTotal = 0,  // The size that the entries would have if they were compacted.
  id_limit: IdLimit = 0,       // All the entries' ids are less than this.
  may_have_directories: Bool = false,
  next: Address? = none,
  parent: Place? = none,
  rename: Rename? = none,
  former: Address? = none,
  root: Address? = none,
  recorded_identity: Identity? = none,

  // An entry that's still in the log, but is assumed to be removed. An optional would take more
  // stack, in each call that passes a Pair.
  hidden_id: u32 = no_id,
}

pub fn Pair.identity(self) -> Identity {
  @recorded_identity else Identity { origin: @address, generation: 0 }
}

// How many bytes a record adds to its pair's compacted entries.
pub spec fn growth(change: Record) -> Int {
  match change {
    :add(_, _, name_size) => 12 + name_size
    :remove(_, name_size) => -12 - name_size
    else => 0
  }
}

pub fn Pair.apply(edit self, change: Record) {
  claim @entry_bytes == old @entry_bytes + growth(change)

  match change {
    :add(id, contents, name_size) => {
      if contents is :directory(_) { @may_have_directories = true }
      @entry_count += 1
      @add_entry_bytes(record.entry_size(name_size))
      @id_limit = max(@id_limit, Int(id) + 1)
    }
    :update(_, contents) => if contents is :directory(_) { @may_have_directories = true }
    :remove(_, name_size) => {
      @entry_count -= 1
      @add_entry_bytes(-record.entry_size(name_size))
    }
    :next(next) => @next = next
    :parent(place) => @parent = place
    :rename(rename) => @rename = rename
    :former(address) => @former = address
    :root(address) => @root = address
    :identity(identity) => @recorded_identity = identity
  }
}

fn Pair.add_entry_bytes(edit self, bytes: ByteTotal) {
  @entry_bytes = ByteTotal.of(@entry_bytes + bytes) else panic("no block has that many records")
}

// A file or a directory. Its name stays on the flash, at an offset in its pair's current block.
pub data Entry { id: u16, contents: Contents, name_at: u32, name_size: u8 }

pub fn read_header<n>(edit device: Device<n>, block: u32) -> (FoundHeader, u32) {
  var bytes = [u8(0); record.header_size]
  device.read_uncached(block, 0, edit bytes)
  (record.decode_header(bytes, device.geometry), record.header_checksum(bytes))
}

// A pair, and its entry with the name that was wanted.
pub data Search { pair: Pair, found: Entry? = none }

// Takes a change as made, though it isn't in the log. It mustn't add or update an entry, or remove
// a second one.
pub fn Search.assume(edit self, change: Record) {
  @pair.apply(change)
  :remove(id, _) = change else return
  @pair.hidden_id = id
  if @found?.id == id { @found = none }
}

// Reads a pair's latest state, and looks for a name in the same pass.
pub fn search<n>(edit device: Device<n>, address: Address, name: [u8]) -> Search {
  var newer = empty_log(edit device, address, address.first)
  var older = empty_log(edit device, address, address.second)
  if older is some(b) and (newer is none or newer is some(a) and is_later(b.header, a.header)) {
    swap(edit newer, edit older)
  }

  // If a compaction was cut off, the newer block has no commit, and the older one still counts.
  if newer is some(log) and verify(edit device, log, name) is some(result) { return result }
  if older is some(log) and verify(edit device, log, name) is some(result) { return result }
  fail Error.corrupt
}

// Revisions wrap around.
fn is_later(a: Header, b: Header) -> Bool { i32.wrap(a.revision -% b.revision) > 0 }

// Returns the state before a block's first commit, if the block has a header. That may be of
// another geometry, since a format has to know which block of the old root counts.
fn empty_log<n>(edit device: Device<n>, address: Address, block: u32) -> Pair? {
  (:valid(header) | :other_geometry(header), checksum) =
    read_header(edit device, block) else return none
  Pair { address, block, header, end: record.header_size, checksum }
}

// Applies the log's commits up to the first that's incomplete. Returns none if there are none.
fn verify<n>(edit device: Device<n>, empty: Pair, name: [u8]) -> Search? {
  block_size = device.geometry.block_size
  var committed: Search? = none, pair = empty, found: Entry? = none
  var bytes = [u8(0); record.max_record_size]
  loop {
    decreases max(block_size - pair.end, 0)

    (change, size) = read_record(edit device, pair.block, pair.end, edit bytes) else break
    name_at = pair.end + size
    pair.checksum = crc.crc32(pair.checksum, bytes[..size])
    pair.end = name_at + change.name_size()
    pair.apply(change)

    var is_wanted = change.name_size() == name.size
    device.scan(pair.block, name_at, change.name_size(), (at, piece) => {
      pair.checksum = crc.crc32(pair.checksum, piece)
      is_wanted = is_wanted and piece == name[at..at + piece.size]
    })

    if is_wanted and change is :add(_, _, _) or found is some(entry) and id_of(change) == entry.id {
      found = changed_entry(found, change, u32(name_at))
    }

    if record.ends_commit(bytes[0]) {
      device.read(pair.block, pair.end, edit bytes[..record.checksum_size])
      if bytes.load_le32(0) != pair.checksum { break }
      if pair.entry_count < 0 or not 0 <= pair.entry_bytes <= block_size / 2 { fail Error.corrupt }
      pair.end = after_checksum(device, pair.end)
      committed = Search { pair, found }
    }
  }

  committed
}

// Fills `entries` with those whose ids count up from `first_id`, in one pass over the log.
pub fn read_entries<n>(edit device: Device<n>, pair: Pair, first_id: Size, edit entries: [Entry?]) {
  entries.fill(none)
  var offset: Size = record.header_size, bytes = [u8(0); record.max_record_size]
  while offset < pair.end {
    decreases pair.end - offset

    (change, size) =
      read_record(edit device, pair.block, offset, edit bytes) else fail Error.corrupt

    if id_of(change) is some(id) and edit entries.get(Int(id) - first_id) is some(entry) {
      entry = changed_entry(entry, change, u32(offset + size))
    }

    offset += size + change.name_size()
    if record.ends_commit(bytes[0]) { offset = after_checksum(device, offset) }
  }
}

// Reads part of an entry's name, from `at` bytes into it.
pub fn read_name<n>(edit device: Device<n>, pair: Pair, entry: Entry, at: Size, edit into: [u8]) {
  require at + into.size <= entry.name_size

  if Int(entry.name_at) + entry.name_size > device.geometry.block_size { fail Error.corrupt }
  device.read(pair.block, Int(entry.name_at) + at, edit into)
}

// Returns the entry that a record is about, if any.
pub fn id_of(change: Record) -> u16? {
  match change {
    :add(id, _, _) | :update(id, _) | :remove(id, _) => id
    :next(_) | :parent(_) | :rename(_) | :former(_) | :root(_) | :identity(_) => none
  }
}

fn changed_entry(before: Entry?, change: Record, name_at: u32) -> Entry? {
  match change {
    :add(id, contents, name_size) => Entry { id, contents, name_at, name_size }
    :update(_, contents) => Entry { ..(try before), contents }
    :remove(_, _) => none
    :next(_) | :parent(_) | :rename(_) | :former(_) | :root(_) | :identity(_) => before
  }
}

// Reads a record into `bytes`, and returns it and its size without its name. Returns none unless
// there's a record here that leaves room in the block for its name and a checksum.
fn read_record<n>(
  edit device: Device<n>,
  block: u32,
  offset: Size,
  edit bytes: [u8; record.max_record_size],
) -> (Record, Size)? {
  claim if succeeds and result is some((found, found_size)) {
    record.prefix_size <= found_size <= record.max_record_size
      and offset + found_size + found.name_size() + record.checksum_size
        <= device.geometry.block_size
  }

  room = device.geometry.block_size - record.checksum_size - offset
  if room < record.prefix_size { return none }
  device.read(block, offset, edit bytes[..record.prefix_size])
  size = try record.fixed_size(bytes[0])
  if room < size { return none }
  device.read(block, offset + record.prefix_size, edit bytes[record.prefix_size..size])
  change = try record.decode(bytes)
  if room < size + change.name_size() { none } else { (change, size) }
}

// Where the next commit begins, if this one's records end at `offset`.
pub fn after_checksum<n>(device: Device<n>, offset: Size) -> Size {
  require offset <= device.geometry.block_size

  claim result > offset

  (offset + record.checksum_size).round_up(device.geometry.program_size)
}

// A commit that's being written, and the state that its pair will have once it's finished.
pub unique type Commit<n> { pair: Pair, writer: Writer<n>, pub readonly name_bytes_due: Size = 0 }

// Whether the block has room for the rest of the name that's being put, and for a checksum.
pub fn Commit.can_finish(self, block_size: Int) -> Bool {
  @writer.offset() + @name_bytes_due + record.checksum_size <= block_size
}

// Begins the log in one block of a pair.
pub fn Commit.first(
  edit device: Device<n>,
  address: Address,
  take erased: Erased,
  header: Header,
) -> Commit<n> {
  bytes = header.encode(device.geometry)
  var writer = Writer<n>.start(erased)
  writer.put(edit device, bytes)
  pair = Pair { address, block: writer.block, header, checksum: record.header_checksum(bytes) }
  Commit { pair, writer }
}

// The caller has to know that the rest of the block is still erased.
pub fn Commit.after(pair: Pair) -> Commit<n> {
  Commit { pair, writer: Writer.resume(pair.block, pair.end) }
}

// If the record adds an entry, its name has to follow by `put_name`.
pub fn Commit.put(edit self, edit device: Device<n>, change: Record, is_last: Bool) {
  claim if succeeds {
    @can_finish(device.geometry.block_size) and @name_bytes_due == change.name_size()
  }

  // Callers go by the sizes that the log gives, and only a damaged log gives wrong ones.
  if @writer.offset() + change.size() + record.checksum_size > device.geometry.block_size {
    fail Error.corrupt
  }

  encoded = change.encode(is_last)
  @put_bytes(edit device, encoded.bytes[..encoded.size])
  @pair.apply(change)
  @name_bytes_due = change.name_size()
}

pub fn Commit.put_name(edit self, edit device: Device<n>, piece: [u8]) {
  require piece.size <= @name_bytes_due and @can_finish(device.geometry.block_size)

  claim if succeeds {
    @can_finish(device.geometry.block_size) and @name_bytes_due == old @name_bytes_due - piece.size
  }

  @name_bytes_due -= piece.size
  @put_bytes(edit device, piece)
}

fn Commit.put_bytes(edit self, edit device: Device<n>, bytes: [u8]) {
  require @writer.offset() + bytes.size <= device.geometry.block_size

  claim if succeeds { @writer.offset() == old @writer.offset() + bytes.size }

  @pair.checksum = crc.crc32(@pair.checksum, bytes)
  @writer.put(edit device, bytes)
}

pub fn Commit.finish(edit self, edit device: Device<n>) -> Pair {
  require @can_finish(device.geometry.block_size)

  claim if succeeds { @writer.is_flushed() }

  @writer.put(edit device, @pair.checksum.le_bytes())
  @writer.flush(edit device)
  Pair { ..@pair, end: @writer.offset() }
}
