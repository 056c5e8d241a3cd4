import ../flash { Flash, Geometry }
import ../ram_flash { RamFlash }

const geometry = Geometry { block_size: 256, block_count: 16, program_size: 4 }

with Flash = RamFlash.new(geometry)

// Takes blocks in order, and never reuses one.
fn extend(edit draft: Draft<16>, edit device: Device<16>, bytes: [u8]) {
  var rest = bytes
  while not rest.is_empty() {
    if draft.needs_block() {
      erased = device.erase(u32(Flash.usage.erases))
      draft.add_block(edit device, erased)
    }

    rest = rest[draft.put(edit device, rest)..]
  }
}

fn contents(edit draft: Draft<16>, edit device: Device<16>, piece_size: Int = 7) -> List<u8> {
  var bytes = List.filled(draft.size(), u8(0))
  for at in 0..bytes.size by piece_size {
    draft.read(edit device, at, edit bytes[at..min(at + piece_size, bytes.size)])
  }

  bytes
}

fn counting(size: Size) -> List<u8> { List.filled_by(size, i => u8(i % 251)) }

test "a draft reads as its front and then the rest of its base, which stays as it was" {
  var device = Device<16>.new(geometry), draft = Draft<16>.new(SkipList {})
  extend(edit draft, edit device, counting(1000))
  draft.promote_front(edit device)
  draft.drop_front()
  var original = Draft<16>.new(draft.base)

  // The first two blocks hold 508 bytes.
  draft.share_blocks_before(edit device, 600)
  expect draft.front_size == 508
  size = each(1, 20, 248, 300)
  extend(edit draft, edit device, List.filled(size, u8(255)))
  expected = concat([counting(508), List.filled(size, u8(255)), counting(1000)[508 + size..]])
  expect contents(edit draft, edit device, each(1, 7, 1000)) == expected
  expect contents(edit original, edit device) == counting(1000)
}

test "a draft's front stays open after it's promoted, unless it had to be padded" {
  var device = Device<16>.new(geometry), draft = Draft<16>.new(SkipList {})
  size = each(20..24)
  extend(edit draft, edit device, counting(size))
  draft.promote_front(edit device)
  expect draft.needs_block() == (size != 20)
  expect draft.base.size == size and contents(edit draft, edit device) == counting(size)
}

test "shrinking a draft takes no block" {
  var device = Device<16>.new(geometry), draft = Draft<16>.new(SkipList {})
  extend(edit draft, edit device, counting(601))
  size = each(0, 1, 256, 257, 600)
  draft.shrink(edit device, size)
  expect contents(edit draft, edit device) == counting(size) and Flash.usage.erases == 3
}

test "a damaged base that points at the block being written doesn't cause a panic" {
  var device = Device<16>.new(geometry), draft = Draft<16>.new(SkipList { head: 0, size: 200 })
  extend(edit draft, edit device, counting(5))
  expect contents(edit draft, edit device)[..5] == counting(5)
}
