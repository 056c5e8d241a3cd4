// In these and all other tests, the simulated chip panics if a byte is programmed twice.

import random
import ../flash { Flash, Geometry }
import ../ram_flash { RamFlash }
import ./helpers { WriteProtection }
import ./model { Model }
import ./rig { Rig, predict, tree_on_chip, view_of }
import ./space { SpaceAudit }

// Unless the chip may fill, no call may be refused for space.
fn compare<n>(take rig: Rig<n>, seed: u64, actions: Int, may_fill: Bool = false) {
  geometry = rig.volume.geometry()
  var real = rig, model = Model.new(), rng = random.new(seed), audit = SpaceAudit.new()
  for step in 0..actions {
    action = model.invent_action(edit rng)
    outcome = if may_fill { audit.attempt(edit real, model, action) } else { real.attempt(action) }
    if may_fill and outcome == :refused(:no_space) {
      model.run_out_of_space(action)
    } else {
      expect outcome == predict(edit model, action)
    }

    if step % 10 == 9 { expect tree_on_chip(geometry) == model.tree }
  }

  real.expect_all_space_back()
}

test "with plenty of space, every call agrees with the model" (seed: u64) {
  set_time_limit(120s)
  geometry = Geometry { block_size: 256, block_count: 500, program_size: 4 }
  with Flash = RamFlash.new(geometry) { compare(Rig<16>.new(geometry), seed, 300) }
}

test "calls agree with the model on a chip that's often full, and wider than its bitmap" (
  seed: u64,
) {
  set_time_limit(120s)
  geometry = Geometry { block_size: 256, block_count: 12 + Int(seed % 30) }
  with Flash = RamFlash.new(geometry) { compare(Rig<2>.new(geometry), seed, 300, may_fill: true) }
}

test "calls agree with the model on chips of many shapes" {
  set_time_limit(120s)
  (block_size, program_size) =
    each((256, 16), (256, 256), (264, 8), (512, 128), (4096, 1), (4096, 16), (4096, 256))
  geometry = Geometry { block_size, block_count: 300, program_size }
  with Flash = RamFlash.new(geometry) { compare(Rig<256>.new(geometry), each(u64(1), 2), 500) }
}

test "calls agree with the model while pairs keep moving, or sometimes have no room to" (
  seed: u64,
) {
  set_time_limit(120s)
  geometry = Geometry { block_size: 256, block_count: 20 + Int(seed % 60), program_size: 4 }
  with Flash = RamFlash.new(geometry) {
    compare(Rig<4>.new(geometry, limit: 4), seed, 300, may_fill: true)
  }
}

test "a read-only volume agrees with the model, even if its pairs are due to move" (seed: u64) {
  set_time_limit(120s)
  geometry = Geometry { block_size: 256, block_count: 500, program_size: 128 }
  with Flash = RamFlash.new(geometry) {
    var writable = Rig<256>.new(geometry), model = Model.new(), rng = random.new(seed)
    for _ in 0..60 {
      action = model.invent_action(edit rng)
      expect writable.attempt(action) == predict(edit model, action)
    }

    with Flash = WriteProtection {} {
      var real = Rig<128>.mount_read_only(geometry)
      real.volume.set_wear_limit(4)
      model.mount_read_only()
      for _ in 0..300 {
        action = model.invent_action(edit rng)
        expect real.attempt(action) == predict(edit model, action)
      }

      real.volume.remount()
      expect view_of(edit real.volume).tree == model.tree
    }
  }
}
