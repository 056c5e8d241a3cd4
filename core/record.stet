// The bytes of a directory's block. Numbers are little-endian.
//
// A block has a header and then a log of commits. A commit is one or more records, a checksum, and
// padding up to the next program unit. The checksum is the CRC-32 of the header's fields and of all
// the block's records so far.
//
//   header   "tfs1", and then 32 bits each: block size, block count, program size, revision, epoch,
//            ordinal, and the CRC-32 of all that
//   record   1 byte    its kind's code, plus 0x80 if it's the last in its commit
//            1 byte    the size of the entry's name, or 0
//            2 bytes   the entry's id, or 0
//            the rest  its kind's fields, and then the name if it adds an entry

import crc
import ../flash { Geometry }
import ./skip_list { SkipList }

const magic = "tfs1"
const last_in_commit: u8 = 0x80

pub const header_size = 32
pub const checksum_size = 4
pub const prefix_size = 4

// The largest record, not counting a name.
pub const max_record_size = 40

// A pair's revisions start from a multiple of this, which is far more than any flash lasts.
const revision_span: u32 = 1 << 30

// The two blocks of a pair. A directory is found by the address of its first pair.
pub data Address { first: u32, second: u32 }

// Tells a directory from every other, wherever it has moved. `origin` is where it was made. Another
// may be made there once it has left, and that one has a later generation.
pub data Identity { origin: Address, generation: u32 }

// Where an entry is. It stays there until it's removed or renamed, or a pair moves.
pub data Place { directory: Address, pair: Address, id: u16 }

// A rename from one pair to another.
pub data Rename { source: Place, target: Place }

pub type Contents = file(SkipList) | directory(Address)

pub type Record =
  | add(u16, Contents, u8)  // The last value is the size of the name.
  | update(u16, Contents)
  | remove(u16, u8)
  | next(Address?)      // The directory's next pair.
  | parent(Place)       // In a directory's first pair, the entry that refers to it.
  | rename(Rename?)     // In the root's first pair, a rename that's under way.
  | former(Address)     // In a pair that has moved, where it was last.
  | root(Address)       // In the anchor, where the root has gone.
  | identity(Identity)  // Left out of a pair of generation 0 that's still where it was made.

// No code is 0 or 0x7f, so a log ends at erased bytes on most chips without a checksum being tried.
table Kind         | code: u8 | fields_size: Size {
  add_file         | 1        | 8
  add_directory    | 2        | 8
  update_file      | 3        | 8
  update_directory | 4        | 8
  remove           | 5        | 0
  next             | 6        | 8
  no_next          | 7        | 0
  parent           | 8        | 18
  rename           | 9        | 36
  no_rename        | 10       | 0
  former           | 11       | 8
  root             | 12       | 8
  identity         | 13       | 12
}

fn kind_of(first_byte: u8) -> Kind? {
  code = first_byte & ~last_in_commit
  for kind in Kind.all {
    if kind.code == code { return kind }
  }

  none
}

fn Record.kind(self) -> Kind {
  match self {
    :add(_, :file(_), _) => :add_file
    :add(_, :directory(_), _) => :add_directory
    :update(_, :file(_)) => :update_file
    :update(_, :directory(_)) => :update_directory
    :remove(_, _) => :remove
    :next(next) => if next is none { :no_next } else { :next }
    :parent(_) => :parent
    :rename(rename) => if rename is none { :no_rename } else { :rename }
    :former(_) => :former
    :root(_) => :root
    :identity(_) => :identity
  }
}

// The size of the record that begins with this byte, not counting a name.
pub fn fixed_size(first_byte: u8) -> Size? { prefix_size + (try kind_of(first_byte)).fields_size }

pub fn ends_commit(first_byte: u8) -> Bool { (first_byte & last_in_commit) != 0 }

// The size of the name that follows the record's fields.
pub fn Record.name_size(self) -> u8 {
  if self is :add(_, _, size) { size } else { 0 }
}

pub fn Record.size(self) -> Size { prefix_size + @kind().fields_size + @name_size() }

// How many bytes an entry takes in a compacted block.
pub fn entry_size(name_size: Size) -> Int { prefix_size + Kind.add_file.fields_size + name_size }

// A record's bytes, apart from its name, are the first `size` of these.
pub data Encoded { bytes: [u8; max_record_size], size: Size } where size <= max_record_size

pub fn Record.encode(self, is_last: Bool) -> Encoded {
  claim result.size + @name_size() == @size()

  kind = @kind()
  var bytes = [u8(0); max_record_size]
  bytes[0] = if is_last { kind.code | last_in_commit } else { kind.code }
  match self {
    :add(id, contents, name_size) => {
      bytes[1] = name_size
      bytes.store_le16(2, id)
      store_contents(edit bytes, contents)
    }
    :update(id, contents) => {
      bytes.store_le16(2, id)
      store_contents(edit bytes, contents)
    }
    :remove(id, name_size) => {
      bytes[1] = name_size
      bytes.store_le16(2, id)
    }
    :next(next) => if next is some(address) { store_address(edit bytes, 4, address) }
    :parent(place) => store_place(edit bytes, 4, place)
    :rename(rename) => if rename is some(Rename { source, target }) {
      store_place(edit bytes, 4, source)
      store_place(edit bytes, 22, target)
    }
    :former(address) | :root(address) => store_address(edit bytes, 4, address)
    :identity(Identity { origin, generation }) => {
      store_address(edit bytes, 4, origin)
      bytes.store_le32(12, generation)
    }
  }

  Encoded { bytes, size: prefix_size + kind.fields_size }
}

// Ignores any bytes after the record's own.
pub fn decode(bytes: [u8; max_record_size]) -> Record? {
  (name_size, id) = (bytes[1], bytes.load_le16(2))
  file = Contents.file(SkipList { head: bytes.load_le32(4), size: bytes.load_le32(8) })
  address = load_address(bytes, 4)
  match try kind_of(bytes[0]) {
    :add_file => :add(id, file, name_size)
    :add_directory => :add(id, :directory(address), name_size)
    :update_file => :update(id, file)
    :update_directory => :update(id, :directory(address))
    :remove => :remove(id, name_size)
    :next => :next(address)
    :no_next => :next(none)
    :parent => :parent(load_place(bytes, 4))
    :rename => :rename(Rename { source: load_place(bytes, 4), target: load_place(bytes, 22) })
    :no_rename => :rename(none)
    :former => :former(address)
    :root => :root(address)
    :identity => :identity(Identity { origin: address, generation: bytes.load_le32(12) })
  }
}

fn store_contents(edit bytes: [u8; max_record_size], contents: Contents) {
  match contents {
    :file(list) => {
      bytes.store_le32(4, list.head)
      bytes.store_le32(8, u32(list.size))
    }
    :directory(address) => store_address(edit bytes, 4, address)
  }
}

fn store_address(edit bytes: [u8; max_record_size], at: Size, address: Address) {
  require at <= max_record_size - 8

  bytes.store_le32(at, address.first)
  bytes.store_le32(at + 4, address.second)
}

fn load_address(bytes: [u8; max_record_size], at: Size) -> Address {
  require at <= max_record_size - 8

  Address { first: bytes.load_le32(at), second: bytes.load_le32(at + 4) }
}

fn store_place(edit bytes: [u8; max_record_size], at: Size, place: Place) {
  require at <= max_record_size - 18

  store_address(edit bytes, at, place.directory)
  store_address(edit bytes, at + 8, place.pair)
  bytes.store_le16(at + 16, place.id)
}

fn load_place(bytes: [u8; max_record_size], at: Size) -> Place {
  require at <= max_record_size - 18

  Place {
    directory: load_address(bytes, at),
    pair: load_address(bytes, at + 8),
    id: bytes.load_le16(at + 16),
  }
}

// - `revision` goes up by one at each compaction, so it tells which block of a pair is newer.
// - `epoch` names the mount that erased the block, which is the only one that may append to it.
// - `ordinal` is 0 in a directory's first pair, and rises along its chain.
pub data Header { revision: u32, epoch: u32, ordinal: u32 }

// How many times the more worn of a pair's blocks has been erased since the pair took it. Taking
// them erased both, and each compaction erases the other one in turn. One that's cut off doesn't
// count, since it may leave no trace.
pub fn Header.erases(self) -> Int { 1 + (Int(@revision % revision_span) + 1) / 2 }

// A revision that's later than this one, and from which erases are counted afresh.
pub fn Header.fresh_revision(self) -> u32 {
  claim i32.wrap(result -% @revision) > 0 and Header { ..self, revision: result }.erases() == 1

  (@revision | (revision_span - 1)) +% 1
}

pub fn Header.encode(self, geometry: Geometry) -> [u8; header_size] {
  var bytes = [u8(0); header_size]
  bytes[..4].copy_from(magic)
  bytes.store_le32(4, u32(geometry.block_size))
  bytes.store_le32(8, u32(geometry.block_count))
  bytes.store_le32(12, u32(geometry.program_size))
  bytes.store_le32(16, @revision)
  bytes.store_le32(20, @epoch)
  bytes.store_le32(24, @ordinal)
  bytes.store_le32(28, crc.crc32(0, bytes[..28]))
  bytes
}

// The checksum that the block's first record continues.
pub fn header_checksum(bytes: [u8; header_size]) -> u32 { bytes.load_le32(28) }

pub type FoundHeader = valid(Header) | other_geometry(Header) | invalid

pub fn decode_header(bytes: [u8; header_size], geometry: Geometry) -> FoundHeader {
  if not bytes.starts_with(magic) or header_checksum(bytes) != crc.crc32(0, bytes[..28]) {
    return :invalid
  }

  header = Header {
    revision: bytes.load_le32(16),
    epoch: bytes.load_le32(20),
    ordinal: bytes.load_le32(24),
  }

  if bytes.load_le32(4) != geometry.block_size
      or bytes.load_le32(8) != geometry.block_count
      or bytes.load_le32(12) != geometry.program_size {
    return :other_geometry(header)
  }

  :valid(header)
}

pub proof fn record_reads_back(record: Record, is_last: Bool) {
  claim decode(record.encode(is_last).bytes) == record
  claim fixed_size(record.encode(is_last).bytes[0]) == record.encode(is_last).size
  claim ends_commit(record.encode(is_last).bytes[0]) == is_last
}
