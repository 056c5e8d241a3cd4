type SmallCount = Int where 2 <= it <= 40
type Step = allocate | free(u8)

fn allocate_one(edit lookahead: Lookahead<1>, used: [u32]) -> u32 {
  lookahead.allocate((edit window) => {
    for block in used { window.mark(block) }
  })
}

test "the allocator hands out only free blocks, and refuses only when there are none" (
  block_count: SmallCount,
  seed: u32,
  steps: List<Step>,
) {
  var lookahead = Lookahead<1>.new(block_count, seed), used = List<u32>()

  // Starting nearly full makes the steps reach a full volume.
  for step in List.filled(block_count - 2, Step.allocate) + steps {
    match step {
      :allocate if used.size == block_count => {
        expect allocate_one(edit lookahead, used) fails :no_space
      }
      :allocate => {
        block = allocate_one(edit lookahead, used)
        expect block < block_count and not used.has(block)
        used.push(block)
      }
      :free(pick) => if not used.is_empty() { _ = used.swap_remove(Int(pick) % used.size) }
    }
  }
}

test "the allocator goes round the whole volume before it reuses a block" {
  var lookahead = Lookahead<1>.new(20, u32(each(0..20)))
  first = Int(allocate_one(edit lookahead, []))
  for turn in 1..45 {
    expect allocate_one(edit lookahead, []) == (first + turn) % 20
  }
}

test "a window whose marking failed isn't used" {
  var lookahead = each(Lookahead<1>.at(8, 0), Lookahead<1>.new(8, 0))
  expect lookahead.allocate((edit _) => fail Error.corrupt) fails :corrupt
  expect allocate_one(edit lookahead, [0, 1, 3, 4, 5, 6, 7]) == 2
}

test "each free block is counted once, however the windows fall" (used: List<u8>, seed: u32) {
  block_count = each(2, 8, 13, 40)
  free = block_count - Set.of(used.map(block => Int(block) % block_count)).size
  lookahead = Lookahead<1>.new(block_count, seed)
  for wanted in [free, free + 1] {
    has_enough = lookahead.has_free(wanted, (edit window) => {
      for block in used { window.mark(u32(Int(block) % block_count)) }
    })

    expect has_enough == (wanted == free)
  }
}
