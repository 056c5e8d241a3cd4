// Keeps the directory pairs. A change is appended to the current block of its pair if it fits, and
// otherwise the pair is compacted into its other block, with the change folded in.

import ../flash { Flash }
import ./device { Device, Erased, never_writes }
import ./errors { Error }
import ./log { Commit, Entry, Pair, Search }
import ./record { Address, Header, Record }

// A block with this epoch is never appended to.
pub const no_epoch: u32 = 0

// A mount starts from this pair. It's the root's first pair until that moves, and from then
// on it only says where the root is.
pub const anchor = Address { first: 0, second: 1 }

const recent_size = 4
const window_size = 32

// Some of one pair's entries. The rest stay on the flash, so memory doesn't grow with block size.
type Window {
  pair: Address? = none,
  checksum: u32 = 0,  // Damage can take a pair back to an earlier state, which has other entries.
  first_id: Int = 0,
  entries: [Entry?; window_size],
}

// A change to a pair that's taken as made, though it isn't on the flash.
pub data Assumed { pair: Address, change: Record }

// The blocks for a new pair. The second is erased too, or what it held could pass for a later
// revision.
pub unique type NewPair { pub first: Erased, pub second: Erased }

pub fn NewPair.address(self) -> Address { Address { first: @first.block, second: @second.block } }

pub type Store<n> {
  pub device: Device<n>,
  pub root: Address = anchor,

  // No block that an earlier mount erased has this epoch. Such a block may end in a torn commit
  // that still looks erased, so it isn't safe to append to.
  pub epoch: u32 = no_epoch,

  // The pairs that were used last, most recent first.
  recent: [Pair?; recent_size],
  window: Window,

  // The rest of a rename that was cut off, if the device is read-only and so can't finish it.
  assumed: [Assumed?; 2] = [none; 2],

  // Whether a read-only mount's walk stopped at damage, and so didn't check every directory's link.
  pub has_unchecked_links: Bool = false,
}

pub fn Store.new(take device: Device<n>) -> Store<n> {
  Store { device, recent: [none; recent_size], window: Window { entries: [none; window_size] } }
}

pub fn Store.load(edit self, address: Address) -> Pair {
  @device.check_running()
  pair = @recall(address) else @read_log(address, []).pair
  @remember(pair)
  pair
}

pub fn Store.search(edit self, address: Address, name: [u8]) -> Search {
  result = @read_log(address, name)
  @remember(result.pair)
  result
}

// From now on, the pairs read as if these had been committed. `Search.assume` says which may be.
pub fn Store.assume(edit self, changes: [Assumed?; 2]) {
  @assumed = changes
  @recent.fill(none)
}

fn Store.read_log(edit self, address: Address, name: [u8]) -> Search {
  var result = log.search(edit @device, address, name)
  for each in @assumed {
    if each is some(assumed) and assumed.pair == address { result.assume(assumed.change) }
  }

  result
}

fn Store.recall(self, address: Address) -> Pair? {
  @recent[try @recent.find_where(pair => pair?.address == address)]
}

fn Store.remember(edit self, pair: Pair) {
  at = @recent.find_where(each => each?.address == pair.address) else (recent_size - 1)
  for i in reverse 0..at { @recent[i + 1] = @recent[i] }
  @recent[0] = pair
}

// Going through a pair's ids in order takes one pass over its log for each window of them.
pub fn Store.entry(edit self, pair: Pair, id: u16) -> Entry? {
  if id == pair.hidden_id { return none }
  first_id = Int(id) - Int(id) % window_size
  wanted = (some(pair.address), pair.checksum, first_id)
  if (@window.pair, @window.checksum, @window.first_id) != wanted {
    @window.pair = none
    log.read_entries(edit @device, pair, first_id, edit @window.entries)
    (@window.pair, @window.checksum, @window.first_id) = wanted
  }

  @window.entries[Int(id) - first_id]
}

// Returns the entry with the lowest id that's at least `from`.
pub fn Store.entry_from(edit self, pair: Pair, from: Size) -> Entry? {
  claim if succeeds and result is some(found) { from <= found.id < pair.id_limit }

  for id in from..pair.id_limit {
    if @entry(pair, u16(id)) is some(entry) { return Entry { ..entry, id: u16(id) } }
  }

  none
}

pub fn Store.free_id(edit self, pair: Pair) -> u16 {
  if pair.entry_count < pair.id_limit {
    for id in 0..pair.id_limit {
      if @entry(pair, u16(id)) is none { return u16(id) }
    }
  }

  u16.of(pair.id_limit) else fail Error.corrupt
}

// For a pair that has to be at this very address.
pub fn Store.erase_pair(edit self, address: Address) -> NewPair {
  second = @device.erase(address.second)
  NewPair { first: @device.erase(address.first), second }
}

// Starts a pair. If one of the records adds an entry, `name` is its name.
pub fn Store.create(edit self, take blocks: NewPair, ordinal: u32, records: [Record], name: [u8]) {
  require not records.is_empty() and is_name_for(records, name)

  claim if old @device.is_read_only { never_writes() }

  var commit = @begin_pair(blocks, ordinal)
  @put_all(edit commit, records, name)
  @finish(edit commit)
}

// Starts a pair with all that another has, and leaves that one as it is.
pub fn Store.duplicate(edit self, pair: Pair, take blocks: NewPair) {
  claim Flash.erase never called
  claim if succeeds { Commit.finish returned _ }

  var commit = @begin_pair(blocks, pair.header.ordinal)
  @write_compacted(edit commit, pair, [:former(pair.address), :identity(pair.identity())], [])
}

fn Store.begin_pair(edit self, take blocks: NewPair, ordinal: u32) -> Commit<n> {
  address = blocks.address()
  header = Header { revision: 0, epoch: @epoch, ordinal }
  Commit<n>.first(edit @device, address, take blocks.first, header)
}

// Applies the changes to a pair, all or none. If one adds an entry, `name` is its name.
pub fn Store.commit(edit self, address: Address, changes: [Record], name: [u8] = []) {
  require not changes.is_empty() and is_name_for(changes, name)

  claim if old @device.is_read_only { never_writes() }

  // It only goes on writing in a block that this mount erased, and from the end of its log.
  claim before Commit.after(resumed) {
    last Store.load(_, address) returned loaded
      and resumed == loaded
      and resumed.header.epoch == old @epoch
      and old @epoch != no_epoch
  }

  // A compaction erases the pair's other block, and never the one that has its entries.
  claim before Flash.erase(block) {
    last Store.load(_, address) returned loaded and is_spare(block, loaded)
  }

  // It succeeds only once its commit has been finished.
  claim if succeeds { Commit.finish returned _ }

  pair = @load(address)
  if not @can_append(pair, changes) { return @compact(pair, changes, name) }

  // A log that's damaged or was misread seems to end early, where there are commits already.
  if @device.looks_programmed(pair.block, pair.end, commit_size(changes)) {
    return @compact(pair, changes, name)
  }

  var commit = Commit<n>.after(pair)
  @put_all(edit commit, changes, name)
  @finish(edit commit)
}

// Whether it's the block of a pair that doesn't have the log. Only damage makes the two the same.
spec fn is_spare(block: u32, pair: Pair) -> Bool {
  (block == pair.address.first or block == pair.address.second)
    and (block != pair.block or pair.address.first == pair.address.second)
}

fn is_name_for(records: [Record], name: [u8]) -> Bool {
  records.all(each => each is not :add(_, _, _) or each.name_size() == name.size)
}

fn commit_size(changes: [Record]) -> Int {
  changes.sum(change => change.size()) + record.checksum_size
}

fn Store.can_append(self, pair: Pair, changes: [Record]) -> Bool {
  // Another mount's block may end in a torn commit that looks erased, so it's never appended to.
  claim if result { pair.header.epoch == @epoch and @epoch != no_epoch }

  // In this mount's own block, it appends just when the whole commit fits.
  claim if pair.header.epoch == @epoch and @epoch != no_epoch {
    result == (changes.sum(change => change.size()) + 4 <= @device.geometry.block_size - pair.end)
  }

  end = pair.end + commit_size(changes)
  @epoch != no_epoch and pair.header.epoch == @epoch and end <= @device.geometry.block_size
}

// The entries take at most half a block, so this always fits, and never needs a free block.
fn Store.compact(edit self, pair: Pair, changes: [Record], name: [u8]) {
  require is_name_for(changes, name)

  var commit = @begin_next_revision(pair, pair.header.revision +% 1, pair.header.ordinal)
  @write_compacted(edit commit, pair, changes, name)
}

// Fills a block's first commit with all that a pair has once the changes are applied.
fn Store.write_compacted(
  edit self,
  edit commit: Commit<n>,
  pair: Pair,
  changes: [Record],
  name: [u8],
) {
  require is_name_for(changes, name)

  var from = 0
  while @entry_from(pair, from) is some(entry) {
    decreases max(pair.id_limit - from, 0)

    from = Int(entry.id) + 1
    if changes.any(change => change is :remove(id, _) and id == entry.id) { continue }

    var contents = entry.contents
    for change in changes {
      if change is :update(id, updated) and id == entry.id { contents = updated }
    }

    commit.put(edit @device, :add(entry.id, contents, entry.name_size), false)
    @copy_name(edit commit, pair, entry)
  }

  var changed = pair
  for change in changes {
    changed.apply(change)
    if change is :add(_, _, _) { @put(edit commit, change, name, false) }
  }

  if changed.parent is some(place) { commit.put(edit @device, :parent(place), false) }
  if changed.rename is some(rename) { commit.put(edit @device, :rename(rename), false) }
  if changed.former is some(address) { commit.put(edit @device, :former(address), false) }
  if changed.root is some(address) { commit.put(edit @device, :root(address), false) }
  if changed.recorded_identity is some(identity) {
    commit.put(edit @device, :identity(identity), false)
  }

  commit.put(edit @device, :next(changed.next), true)
  @finish(edit commit)
}

// Makes a pair the first of an empty directory, whatever it was before, in one step. The anchor can
// be told where the root is in the same step.
pub fn Store.clear(edit self, pair: Pair, root: Address? = none) {
  var commit = @begin_next_revision(pair, pair.header.fresh_revision(), 0)
  if root is some(address) { commit.put(edit @device, :root(address), false) }
  commit.put(edit @device, :next(none), true)
  @finish(edit commit)
}

fn Store.begin_next_revision(edit self, pair: Pair, revision: u32, ordinal: u32) -> Commit<n> {
  // It erases the pair's other block, and never the one that has its entries.
  claim before Flash.erase(block) { is_spare(block, pair) }

  Address { first, second } = pair.address
  erased = @device.erase(if pair.block == first { second } else { first })
  Commit<n>.first(edit @device, pair.address, erased, Header { revision, epoch: @epoch, ordinal })
}

fn Store.copy_name(edit self, edit commit: Commit<n>, pair: Pair, entry: Entry) {
  require commit.name_bytes_due == entry.name_size
    and commit.can_finish(@device.geometry.block_size)

  var buffer = [u8(0); 32]
  for at in 0..Int(entry.name_size) by 32 {
    size = min(buffer.size, Int(entry.name_size) - at)
    log.read_name(edit @device, pair, entry, at, edit buffer[..size])
    commit.put_name(edit @device, buffer[..size])
  }
}

fn Store.put_all(edit self, edit commit: Commit<n>, records: [Record], name: [u8]) {
  require not records.is_empty() and is_name_for(records, name)

  claim if succeeds { commit.can_finish(@device.geometry.block_size) }

  for i, each in records { @put(edit commit, each, name, i == records.size - 1) }
}

fn Store.put(edit self, edit commit: Commit<n>, change: Record, name: [u8], is_last: Bool) {
  require change is not :add(_, _, _) or change.name_size() == name.size

  claim if succeeds { commit.can_finish(@device.geometry.block_size) }

  commit.put(edit @device, change, is_last)
  if change is :add(_, _, _) { commit.put_name(edit @device, name) }
}

fn Store.finish(edit self, edit commit: Commit<n>) {
  require commit.can_finish(@device.geometry.block_size)

  pair = commit.finish(edit @device)
  @remember(pair)
  if @window.pair == pair.address { @window.pair = none }
}
