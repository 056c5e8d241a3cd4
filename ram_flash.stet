// A simulated flash chip, for trying firmware on a desktop. It can lose power in the middle of any
// write, and it panics if it's used in a way that a real chip doesn't allow.

pub module

import ./flash { Fault, Flash, Geometry }

const erased_byte: u8 = 0xff

// What an interrupted program or erase leaves in its bytes. Whichever it is, they have to be erased
// before they're programmed, even if they look `unchanged` or `complete`.
pub type Tear = unchanged | first_half | second_half | noise | complete

pub data Usage {
  reads: Int = 0,
  bytes_read: Int = 0,
  programs: Int = 0,
  bytes_programmed: Int = 0,
  erases: Int = 0,
}

type Power = on | failing(Size, Tear) | off

pub type RamFlash {
  pub readonly geometry: Geometry,
  pub readonly bytes: List<u8>,
  pub readonly erase_counts: List<Int>,
  pub usage: Usage = Usage {},
  is_erased: List<Bool>,
  power: Power = :on,
}

// The chip looks blank, but like a real one of unknown history, it has to be erased before use.
pub fn RamFlash.new(geometry: Geometry) -> RamFlash {
  size = geometry.block_size * geometry.block_count
  RamFlash {
    geometry,
    bytes: List.filled(size, erased_byte),
    erase_counts: List.filled(geometry.block_count, 0),
    is_erased: List.filled(size, false),
  }
}

// Lets this many more programs and erases finish, and tears the next. Every call then fails until
// the power is restored.
pub fn RamFlash.cut_power_after(edit self, writes: Size, tear: Tear) {
  @power = :failing(writes, tear)
}

pub fn RamFlash.restore_power(edit self) { @power = :on }

pub fn RamFlash.has_power(self) -> Bool { @power is not :off }

// Flips the bits of one byte that are set in `mask`, as wear or age might.
pub fn RamFlash.damage(edit self, address: Size, mask: u8) { @bytes[address] ^= mask }

pub RamFlash is Flash {
  fn read(edit self, block: u32, offset: Size, edit into: [u8]) fails Fault {
    start = @address(block, offset, into.size)
    if @power is :off { fail Fault {} }
    into.copy_from(@bytes[start..start + into.size])
    @usage.reads += 1
    @usage.bytes_read += into.size
  }

  fn program(edit self, block: u32, offset: Size, bytes: [u8]) fails Fault {
    start = @address(block, offset, bytes.size)
    end = start + bytes.size
    unit = @geometry.program_size
    if offset % unit != 0 or bytes.size % unit != 0 { panic("a program isn't aligned") }

    tear = @begin_write()
    if @is_erased[start..end].has(false) { panic("a byte is programmed without an erase") }
    @is_erased[start..end].fill(false)
    @usage.programs += 1
    @usage.bytes_programmed += bytes.size
    if tear is some(kind) {
      @leave_torn(start, bytes, kind)
      fail Fault {}
    }

    @bytes[start..end].copy_from(bytes)
  }

  fn erase(edit self, block: u32) fails Fault {
    size = @geometry.block_size
    start = @address(block, 0, size)
    tear = @begin_write()
    @is_erased[start..start + size].fill(tear is none)
    @usage.erases += 1
    @erase_counts[block] += 1
    if tear is some(kind) {
      @leave_torn(start, List.filled(size, erased_byte), kind)
      fail Fault {}
    }

    @bytes[start..start + size].fill(erased_byte)
  }
}

fn RamFlash.address(self, block: u32, offset: Size, size: Size) -> Size {
  if block >= @geometry.block_count or offset + size > @geometry.block_size {
    panic("an access is outside its block or the chip")
  }

  Int(block) * @geometry.block_size + offset
}

// Returns how this write is torn, if it's the one during which the power fails.
fn RamFlash.begin_write(edit self) -> Tear? {
  match @power {
    :on => none
    :off => fail Fault {}
    :failing(0, tear) => {
      @power = :off
      tear
    }
    :failing(writes, tear) => {
      @power = :failing(writes - 1, tear)
      none
    }
  }
}

fn RamFlash.leave_torn(edit self, start: Size, intended: [u8], tear: Tear) {
  for i, byte in intended {
    before = @bytes[start + i]
    @bytes[start + i] = match tear {
      :unchanged => before
      :first_half => if i < intended.size / 2 { byte } else { before }
      :second_half => if i < intended.size / 2 { before } else { byte }
      :noise => byte ^ u8.wrap((start + i) * 167 + 13)
      :complete => byte
    }
  }
}
