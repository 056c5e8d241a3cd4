// The only module that calls the chip. It caches reads, and gathers writes into whole program
// units. Throughout the package, `n` is the size of a buffer in bytes.

import ../flash { Flash, Geometry }
import ./errors { Error }

// How many bytes are read at a time to see whether they're erased.
const sample_size = 32

pub type Device<n> {
  pub readonly geometry: Geometry,
  pub readonly is_read_only: Bool,
  cache: [u8; n],
  cached_block: u32 = 0,
  cached_start: Size = 0,
  cached_size: Size = 0,
  is_halted: Bool = false,

  // The block that the chip last refused to program. It may be a good one, if the power had failed.
  pub readonly suspect: u32? = none,

  // What an erase leaves in each byte, once that's been seen. On some chips there's no one value.
  erased_byte: u8? = none,
} where n > 0 and n % geometry.program_size == 0 and cached_size <= n

pub fn Device.new(geometry: Geometry, is_read_only: Bool = false) -> Device<n> {
  require n > 0 and n % geometry.program_size == 0

  Device { geometry, is_read_only, cache: [0; n] }
}

// The same device as a new mount finds it, except that it still knows its suspect.
pub fn Device.restarted(self) -> Device<n> {
  Device { ..Device<n>.new(@geometry, @is_read_only), suspect: @suspect }
}

pub fn Device.forget_suspect(edit self) { @suspect = none }

// Whether the call that claims this has left the chip alone.
pub spec fn never_writes() -> Bool { Flash.program never called and Flash.erase never called }

// Refuses all later calls. After a fault nobody knows how much was written, and only a new mount
// can find out.
pub fn Device.halt(edit self) { @is_halted = true }

pub fn Device.check_running(self) {
  if @is_halted { fail Error.flash_failed }
}

pub fn Device.check_writable(self) {
  if @is_read_only { fail Error.read_only }
}

// Block numbers come from the flash itself, so one that's out of range means damage.
pub fn Device.check_block(self, block: u32) {
  if block >= @geometry.block_count { fail Error.corrupt }
}

// Passes some bytes to `visit` straight from the cache, a piece at a time, each with the number of
// bytes that came before it.
pub inline fn Device.scan(edit self, block: u32, offset: Size, size: Size, visit: fn(Size, [u8])) {
  require offset + size <= @geometry.block_size

  @check_running()
  var done = 0
  while done < size {
    decreases size - done

    at = offset + done
    if block != @cached_block or not @cached_start <= at < @cached_start + @cached_size {
      @fill_cache(block, at)
    }

    start = at - @cached_start
    piece = @cache[start..min(start + size - done, @cached_size)]
    visit(done, piece)
    done += piece.size
  }
}

fn Device.fill_cache(edit self, block: u32, offset: Size) {
  require offset < @geometry.block_size

  claim if succeeds { @cached_start == offset and @cached_size > 0 }

  @check_block(block)
  size = min(n, @geometry.block_size - offset)
  Flash.read(block, offset, edit @cache[..size]) catch _ { fail @fault() }
  (@cached_block, @cached_start, @cached_size) = (block, offset, size)
}

pub fn Device.read(edit self, block: u32, offset: Size, edit into: [u8]) {
  require offset + into.size <= @geometry.block_size

  if into.size >= n { return @read_uncached(block, offset, edit into) }
  @scan(block, offset, into.size, (at, piece) => into[at..at + piece.size].copy_from(piece))
}

// For bytes whose neighbors won't be wanted, where filling the cache would waste the bus's time.
pub fn Device.read_uncached(edit self, block: u32, offset: Size, edit into: [u8]) {
  require offset + into.size <= @geometry.block_size

  @check_running()
  @check_block(block)
  Flash.read(block, offset, edit into) catch _ { fail @fault() }
}

// A block that has been erased, and that no writer has had since.
pub unique type Erased { pub readonly block: u32 }

pub fn Device.erase(edit self, block: u32) -> Erased {
  claim if succeeds { Flash.erase(block) returned _ and result.block == block }

  @try_erase(block) else fail @fault()
}

// If the chip refuses, this returns none and the device keeps running. That's only safe for a free
// block, where it doesn't matter how much was erased.
pub fn Device.try_erase(edit self, block: u32) -> Erased? {
  claim if succeeds and result is some(erased) {
    Flash.erase(block) returned _ and erased.block == block
  }

  @prepare_to_change(block)
  Flash.erase(block) catch _ { return none }
  if @erased_byte is none {
    var sample = [u8(0); sample_size]
    @read_uncached(block, 0, edit sample)
    if sample.all(byte => byte == sample[0]) { @erased_byte = sample[0] }
  }

  Erased { block }
}

// Whether any of these bytes is plainly not erased. Bytes that look erased may be programmed too.
pub fn Device.looks_programmed(edit self, block: u32, offset: Size, size: Size) -> Bool {
  require offset + size <= @geometry.block_size

  erased = @erased_byte else return false
  var sample = [u8(0); sample_size]
  for done in 0..size by sample_size {
    count = min(sample_size, size - done)
    @read_uncached(block, offset + done, edit sample[..count])
    if sample[..count].any(byte => byte != erased) { return true }
  }

  false
}

fn Device.program(edit self, block: u32, offset: Size, bytes: [u8]) {
  // Once a program has failed, this device never programs again, so a torn byte isn't retried.
  claim if old @is_halted { Flash.program never called }
  claim Flash.program never failed or @is_halted

  @prepare_to_change(block)
  Flash.program(block, offset, bytes) catch _ {
    @suspect = block
    fail @fault()
  }
}

fn Device.prepare_to_change(edit self, block: u32) {
  @check_writable()
  @check_running()
  @check_block(block)
  if block == @cached_block { @cached_size = 0 }
}

pub fn Device.fault(edit self) -> Error {
  @halt()
  :flash_failed
}

// Fills the erased part of a block from front to back, and never goes over a byte again.
pub type Writer<n> {
  pub readonly block: u32,
  programmed: Size,
  buffer: [u8; n],
  buffered: Size = 0,
} where buffered <= n

pub fn Writer.start(take erased: Erased) -> Writer<n> {
  claim result.block == erased.block and result.offset() == 0

  Writer.resume(erased.block, 0)
}

// The caller has to know that the block is still erased from this offset on.
pub fn Writer.resume(block: u32, offset: Size) -> Writer<n> {
  Writer { block, programmed: offset, buffer: [0; n] }
}

// Where the next byte will go.
pub fn Writer.offset(self) -> Int { @programmed + @buffered }

// Whether all that was put has reached the chip.
pub spec fn Writer.is_flushed(self) -> Bool { @buffered == 0 }

// Reads back what was put, whether or not it has reached the chip yet.
pub fn Writer.read(self, edit device: Device<n>, offset: Size, edit into: [u8]) {
  require offset + into.size <= @offset() <= device.geometry.block_size

  on_chip = (@programmed - offset).clamp(0, into.size)
  if on_chip > 0 { device.read(@block, offset, edit into[..on_chip]) }
  if on_chip < into.size {
    into[on_chip..].copy_from(@buffer[offset + on_chip - @programmed..][..into.size - on_chip])
  }
}

pub fn Writer.put(edit self, edit device: Device<n>, bytes: [u8]) {
  require @offset() + bytes.size <= device.geometry.block_size

  claim if old device.is_read_only { never_writes() }

  // It programs only its own block, and only bytes after all those that it has programmed before.
  claim if succeeds { @offset() == (old self).offset() + bytes.size }
  claim before Flash.program(block, offset, _) {
    block == old @block
      and offset >= old @programmed
      and every Flash.program(_, earlier, sent) returned _ { earlier + sent.size <= offset }
  }

  claim if succeeds {
    every Flash.program(_, offset, sent) returned _ {
      old @programmed <= offset and offset + sent.size <= @programmed
    }
  }

  // What it programs are the bytes that it was given, in order, and the rest wait in the buffer.
  spec pending = (old @buffer)[..old @buffered] + bytes
  claim before Flash.program(_, offset, sent) {
    appears_at(pending, sent, offset - old @programmed)
  }

  claim if succeeds {
    @buffer[..@buffered] == pending[@programmed - old @programmed..]
  }

  // It skips none of them.
  claim if succeeds {
    every at in old @programmed..@programmed {
      any Flash.program(_, offset, sent) returned _ { offset <= at < offset + sent.size }
    }
  }

  var rest = bytes
  while not rest.is_empty() {
    invariant @buffer[..@buffered] + rest == pending[@programmed - old @programmed..]
    decreases (rest.size, @buffered)

    if @buffered == 0 and rest.size >= n {
      // A long run goes straight to the chip, without being copied.
      size = rest.size - rest.size % n
      device.program(@block, @programmed, rest[..size])
      @programmed += size
      rest = rest[size..]
    } else {
      size = min(rest.size, n - @buffered)
      @buffer[@buffered..@buffered + size].copy_from(rest[..size])
      @buffered += size
      rest = rest[size..]
      if @buffered == n { @flush(edit device) }
    }
  }
}

// Programs all that's pending, padded to a whole program unit. The offset moves past the padding.
pub fn Writer.flush(edit self, edit device: Device<n>) {
  require @offset() <= device.geometry.block_size

  claim if old device.is_read_only { never_writes() }

  // It programs its own block once at most, just after what it has programmed before.
  claim before Flash.program(block, offset, _) { block == old @block and offset == old @programmed }
  claim Flash.program.calls.size <= 1 and @programmed >= old @programmed
  claim if succeeds {
    every Flash.program(_, offset, sent) returned _ { offset + sent.size == @programmed }
  }

  // All that was pending reaches the chip, with less than a unit of padding.
  claim if succeeds {
    @buffered == 0
      and @programmed == old @programmed + (old @buffered).round_up(device.geometry.program_size)
  }

  claim before Flash.program(_, _, sent) {
    sent.size == (old @buffered).round_up(old device.geometry.program_size)
      and sent[..old @buffered] == (old @buffer)[..old @buffered]
  }

  claim if succeeds and old @buffered > 0 {
    any Flash.program(_, _, sent) returned _ {
      sent.size >= old @buffered and sent[..old @buffered] == (old @buffer)[..old @buffered]
    }
  }

  if @buffered == 0 { return }
  size = @buffered.round_up(device.geometry.program_size)
  @buffer[@buffered..size].fill(0xff)
  device.program(@block, @programmed, @buffer[..size])
  @programmed += size
  @buffered = 0
}
