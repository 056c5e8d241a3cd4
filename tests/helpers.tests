import ../flash { Fault, Flash, Geometry }
import ../tinyfs { File, Listing, Volume, WearLimit }

// In blocks of 256 bytes, an entry with this name fills a pair by itself.
pub const long = "x".repeat(116)

// Bytes that differ from block to block, and from seed to seed.
pub fn pattern(size: Size, seed: Int = 0) -> List<u8> {
  List.filled_by(size, i => u8.wrap(i * 7 + i / 256 + seed * 31))
}

pub fn read_rest<n, m>(edit volume: Volume<n, m>, file: File) -> List<u8> {
  var contents = List<u8>(), piece = [u8(0); 100]
  loop {
    size = volume.read(file, edit piece)
    contents.extend(piece[..size])
    if size < piece.size { return contents }
  }
}

pub fn load<n, m>(edit volume: Volume<n, m>, path: Str) -> List<u8> {
  file = volume.open(path, :read)
  contents = read_rest(edit volume, file)
  volume.close(file)
  contents
}

// Adds the names that a listing has yet to give.
pub fn list_rest<n, m>(edit volume: Volume<n, m>, edit listing: Listing, edit names: List<Text>) {
  while volume.next_entry(edit listing) is some(entry) { names.push(entry.name()) }
}

pub fn sorted_names<n, m>(edit volume: Volume<n, m>, directory: Str) -> List<Text> {
  var listing = volume.list(directory), names = List<Text>()
  list_rest(edit volume, edit listing, edit names)
  names.sorted()
}

// Makes a root whose 24 entries fill three pairs, if a block has 256 bytes.
pub fn with_three_pairs(geometry: Geometry) -> Volume<8, 2> {
  var volume = Volume<8, 2>.format(geometry)
  for i in 0..24 { volume.make_directory(i.zero_pad(4)) }
  volume
}

// Each wake mounts with buffers of `n` bytes, and saves its own number, counting from 1.
pub fn count_wakes<n>(geometry: Geometry, path: Str, wakes: Size, limit: WearLimit? = 100) {
  for wake in 1..=wakes {
    var volume = Volume<n, 2>.mount(geometry)
    volume.set_wear_limit(limit)
    volume.save(path, u32(wake).le_bytes())
  }
}

// What an erased block reads as. Behind a driver that encrypts, it's different at each address.
pub type Blank = all(u8) | scrambled

fn Blank.mask(self, block: u32, offset: Int) -> u8 {
  match self {
    :all(byte) => ~byte
    :scrambled => u8.wrap(((Int(block) * 7919 + offset) * 2_654_435_761) >> 13)
  }
}

// Makes a chip that erases to 0xff look like one that doesn't.
pub Blank is Flash {
  forward erase

  fn read(self, block: u32, offset: Size, edit into: [u8]) fails Fault {
    Flash.read(block, offset, edit into)
    for i in 0..into.size { into[i] ^= @mask(block, offset + i) }
  }

  fn program(self, block: u32, offset: Size, bytes: [u8]) fails Fault {
    masked = List.filled_by(bytes.size, i => bytes[i] ^ @mask(block, offset + i))
    Flash.program(block, offset, masked)
  }
}

// Passes reads on to the chip, and panics if it's so much as asked to write.
pub data WriteProtection {}

pub WriteProtection is Flash {
  forward read

  fn program(self, _block: u32, _offset: Size, _bytes: [u8]) fails Fault {
    panic("a write-protected chip is programmed")
  }

  fn erase(self, _block: u32) fails Fault { panic("a write-protected chip is erased") }
}

// Passes calls on to the chip, but refuses to erase some blocks, and to program others.
pub data BadBlocks {
  unerasable: List<u32> = [],
  unprogrammable: List<u32> = [],
  patch: Patch? = none,
  refusals: Int = 0,  // How many erases it has refused.
}

// Lets some blocks be erased, and then makes the next eight that are asked for unerasable, wherever
// they are. It leaves out those that are `spared`, and those that have been erased.
pub data Patch { spared: Set<u32>, erases_before_it: Int }

pub BadBlocks is Flash {
  forward read

  fn program(self, block: u32, offset: Size, bytes: [u8]) fails Fault {
    if @unerasable.has(block) { panic("a block that wasn't erased is programmed") }
    if @unprogrammable.has(block) { fail Fault {} }
    Flash.program(block, offset, bytes)
  }

  fn erase(edit self, block: u32) fails Fault {
    if edit @patch is some(patch) and not patch.spared.has(block) {
      patch.erases_before_it -= 1
      is_bad = patch.erases_before_it < 0 and @unerasable.size < 8
      if is_bad { @unerasable.push_unique(block) } else { patch.spared.add(block) }
    }

    if @unerasable.has(block) {
      @refusals += 1
      fail Fault {}
    }

    Flash.erase(block)
  }
}
