// What the file system needs from a flash chip. Firmware provides `Flash` with its own driver.

pub module

// The smallest block has room for a pair's header beside half a block of entries. In the largest,
// an entry's id still fits in 16 bits.
pub type BlockSize = Int where 256 <= it <= 1 << 20

// Blocks are numbered in 32 bits, and the root directory takes two of them.
pub type BlockCount = Int where 2 <= it <= 0xffff_ffff

// A block is what the chip erases at once, and `program_size` is the least that it can program.
pub data Geometry { block_size: BlockSize, block_count: BlockCount, program_size: Int = 1 }
  where 1 <= program_size <= block_size and block_size % program_size == 0

// The chip didn't do what was asked, or may have done only part of it.
pub data Fault {}

Fault is Shown {
  fn text(self) -> Text { "the flash chip failed" }
}

// No call crosses the end of a block. `program` and `erase` return only once their work would
// survive a power cut, and a cut may damage only the bytes of the call that it interrupts. An erase
// has to destroy what the block held, but it doesn't matter what value it leaves.
//
// A cut may leave any values in the bytes that it tears, but they have to read the same every time
// until they're erased, across restarts too. A torn commit that counts at one read and not at
// another can leave a file pointing at blocks that have since been given to another file.
pub port Flash {
  // Fills `into`, whose offset and size needn't be aligned. Reading torn bytes isn't a Fault.
  read(block: u32, offset: Size, edit into: [u8]) fails Fault

  // The offset and the size are multiples of `program_size`. If the chip has pages that a write
  // mustn't cross, the driver has to divide the bytes among them.
  program(block: u32, offset: Size, bytes: [u8]) keeps fails Fault

  erase(block: u32) keeps fails Fault
}
