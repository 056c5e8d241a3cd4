// In these and all other tests, the simulated chip panics if a byte is programmed twice.

import random
import ../flash { Flash, Geometry }
import ../ram_flash { RamFlash }
import ./model { Action, Model }
import ./rig { Rig, predict, tree_on_chip }

fn may_need_blocks(action: Action) -> Bool {
  match action {
    :make_directory(_) | :rename(_, _) | :save(_, _) => true
    :on_file(_, call) => call is :write(_) | :resize(_) | :sync | :close
    :remove(_) | :open(_, _, _) | :remount => false
  }
}

// Returns how many of the actions ran out of space.
fn compare<n>(take rig: Rig<n>, seed: u64, actions: Int) -> Int {
  geometry = rig.volume.geometry()
  var real = rig, model = Model.new(), rng = random.new(seed), out_of_space = 0
  for step in 0..actions {
    action = model.invent_action(edit rng)
    outcome = real.attempt(action)
    if outcome == :refused(:no_space) and may_need_blocks(action) {
      model.run_out_of_space(action)
      out_of_space += 1
    } else {
      expect outcome == predict(edit model, action)
    }

    if step % 10 == 9 { expect tree_on_chip(geometry) == model.tree }
  }

  real.expect_all_space_back()
  out_of_space
}

test "with plenty of space, every call agrees with the model" (seed: u64) {
  set_time_limit(120s)
  geometry = Geometry { block_size: 256, block_count: 500, program_size: 4 }
  with Flash = RamFlash.new(geometry) { expect compare(Rig<16>.new(geometry), seed, 300) == 0 }
}

test "it agrees on a chip that's often full, and wider than its bitmap" (seed: u64) {
  set_time_limit(120s)
  geometry = Geometry { block_size: 256, block_count: 12 + Int(seed % 30) }
  with Flash = RamFlash.new(geometry) { _ = compare(Rig<2>.new(geometry), seed, 300) }
}

test "it agrees on chips of other shapes" {
  set_time_limit(120s)
  (block_size, program_size) =
    each((256, 16), (256, 256), (264, 8), (512, 128), (4096, 1), (4096, 16), (4096, 256))
  geometry = Geometry { block_size, block_count: 300, program_size }
  with Flash = RamFlash.new(geometry) {
    expect compare(Rig<256>.new(geometry), each(u64(1), 2), 500) == 0
  }
}
