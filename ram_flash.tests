import sim
import tasks

const geometry = Geometry { block_size: 256, block_count: 4, program_size: 4 }

fn first_bytes(block: u32) -> [u8; 4] {
  var bytes = [u8(0); 4]
  Flash.read(block, 0, edit bytes)
  bytes
}

test "what's programmed stays until its block is erased" with Flash = RamFlash.new(geometry) {
  Flash.erase(1)
  Flash.program(1, 0, [1, 2, 3, 4])
  Flash.erase(2)
  expect first_bytes(1) == [1, 2, 3, 4]
  Flash.erase(1)
  expect first_bytes(1) == [255, 255, 255, 255]
  expect Flash.erase_counts == [0, 2, 1, 0]
}

test "a cut tears one write, and refuses what follows" with Flash = RamFlash.new(geometry) {
  Flash.cut_power_after(1, :first_half)
  Flash.erase(1)
  expect Flash.program(1, 0, [1, 2, 3, 4]) fails Fault {}
  expect Flash.erase(1) fails Fault {}
  expect first_bytes(1) fails Fault {}
  Flash.restore_power()
  expect first_bytes(1) == [1, 2, 255, 255]
}

// Programs block 1 of a copy of the chip, and returns whether that panicked.
fn rejects_program(chip: RamFlash, offset: Size, size: Size) -> Bool {
  sim.allow_panics(1)
  tasks.isolated(() => {
    var spare = copy chip
    with Flash = edit spare { Flash.program(1, offset, List.filled(size, u8(0))) }
  }) catch tasks.StopReport(_) {
    return true
  }

  false
}

test "a byte can't be programmed again after a cut that left no trace" {
  var chip = RamFlash.new(geometry)
  chip.cut_power_after(1, :unchanged)
  with Flash = edit chip {
    Flash.erase(1)
    expect Flash.program(1, 0, [1, 2, 3, 4]) fails Fault {}
  }

  chip.restore_power()
  expect chip.bytes.all(byte => byte == 255)
  expect rejects_program(chip, 0, 4) and not rejects_program(chip, 4, 4)
}

test "a torn erase doesn't count as an erase" {
  var chip = RamFlash.new(geometry)
  chip.cut_power_after(0, :complete)
  with Flash = edit chip { expect Flash.erase(1) fails Fault {} }
  chip.restore_power()
  expect rejects_program(chip, 0, 4)
}

test "a program has to be aligned, and inside its block" {
  var chip = RamFlash.new(geometry)
  with Flash = edit chip { Flash.erase(1) }
  expect rejects_program(chip, 2, 4) and rejects_program(chip, 0, 3)
  expect rejects_program(chip, 252, 8) and not rejects_program(chip, 252, 4)
}
