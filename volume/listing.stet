// Lists a directory one entry at a time.

part of tinyfs

// A position in a directory, for use with the Volume that began it. It holds nothing of the
// volume's, so it needn't be closed.
pub type Listing {
  path: Str,
  identity: Identity,  // This tells the directory from another that takes its path.

  // The next entry is the first that's not before this id of the pair with this ordinal.
  ordinal: u32 = 0,
  id: Size = 0,

  // Where that pair is. It can be trusted until the volume's layout version changes.
  pair: Address,
  layout_version: Int,
}

pub type Entry { pub readonly kind: Kind, stored_name: Name }
  claim @stored_name.bytes().utf8() is not none

pub fn Entry.name(self) -> Str { @stored_name.bytes().utf8() else never }

// Begins a listing, in no special order, for `next_entry` to go through. The volume may be changed
// along the way. A name that's there throughout is listed once, even if a rename replaces its file.
// Names that come or go meanwhile, or whose directories are replaced, may or may not be listed.
pub fn Volume.list(edit self, path: Str) -> Listing fails Error uses Flash {
  from path

  claim terminates

  head = directory.open(edit @store, path)
  identity = @store.load(head).identity()
  Listing { path, identity, pair: head, layout_version: @layout_version }
}

// Returns none at the end. It fails with `:not_found` if the directory is no longer at its path.
// One that's made after this one was removed may pass for it, and all its entries count as added.
pub fn Volume.next_entry(edit self, edit listing: Listing) -> Entry? fails Error uses Flash {
  claim terminates

  var pair = try @current_pair(listing)
  loop {
    decreases u32.max_value() - pair.header.ordinal

    if pair.header.ordinal != listing.ordinal { listing.id = 0 }
    (listing.pair, listing.ordinal) = (pair.address, pair.header.ordinal)
    listing.layout_version = @layout_version
    if @store.entry_from(pair, listing.id) is some(entry) {
      listing.id = Int(entry.id) + 1
      return @read_entry(pair, entry)
    }

    pair = try directory.next_pair(edit @store, pair)
  }
}

fn Volume.current_pair(edit self, listing: Listing) -> log.Pair? {
  if listing.layout_version == @layout_version { return @store.load(listing.pair) }
  head = directory.open(edit @store, listing.path) catch :not_a_directory { fail Error.not_found }
  if @store.load(head).identity() != listing.identity { fail Error.not_found }
  directory.find_pair(edit @store, head, pair => pair.header.ordinal >= listing.ordinal)
}

fn Volume.read_entry(edit self, pair: log.Pair, entry: log.Entry) -> Entry {
  var name = Name { size: entry.name_size }
  log.read_name(edit @store.device, pair, entry, 0, edit name.buffer[..entry.name_size])
  if name.bytes().utf8() is none { fail Error.corrupt }
  Entry { kind: kind_of(entry.contents), stored_name: name }
}
