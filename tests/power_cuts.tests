// The simulated chip also panics if a byte is programmed twice, so each test goes on writing after
// its cuts.

import random
import ../flash { Flash, Geometry }
import ../ram_flash { RamFlash, Tear }
import ../tinyfs { Volume, WearLimit }
import ./helpers { Blank, long, pattern }
import ./layout { has_root_moved, pairs_of }
import ./model { Action }
import ./rig { tree_on_chip }
import ./space { SpaceAudit }
import ./trial { Trial, geometry, nested, sample, until_due }

// Cuts the power at one of the writes that the actions make, and then at one that the next mount
// makes. Returns how many of those two cuts came about.
fn cut_twice(
  setup: [Action],
  actions: [Action],
  first: Size,
  second: Size,
  tear: Tear,
  limit: WearLimit,
) -> Int {
  var chip = RamFlash.new(geometry)
  var trial = with Flash = edit chip { Trial.new(geometry, limit) }
  with Flash = edit chip { expect setup.all(action => trial.step(action)) }

  chip.cut_power_after(first, tear)
  interrupted =
    (with Flash = edit chip { actions.find_where(each => not trial.step(each)) }) else return 0

  chip.cut_power_after(second, tear)
  has_mounted = with Flash = edit chip { trial.rig.attempt(:remount) != :refused(:flash_failed) }
  chip.restore_power()
  with Flash = edit chip {
    trial.recover(actions[interrupted])
    for action in actions[interrupted..] { expect trial.step(action) }
    expect tree_on_chip(geometry) == trial.model.tree
    trial.rig.expect_all_space_back()
  }

  if has_mounted { 1 } else { 2 }
}

fn survives_every_cut(setup: [Action], actions: [Action], limit: WearLimit = 100) {
  // After a mount each pair has to be compacted, and otherwise a change is usually appended.
  full_setup = if each(false, true) { setup + [Action.remount] } else { setup.list() }
  tear = each(Tear.all)
  var first = 0, second = 0
  loop {
    match cut_twice(full_setup, actions, first, second, tear, limit) {
      0 => break
      1 => (first, second) = (first + 1, 0)
      else => second += 1
    }
  }

  expect first > 0
}

test "a file that's saved is whole, old or absent" {
  survives_every_cut(sample, [:save(each("/a", "/new", "/{long}"), pattern(700, 9))])
}

test "a log keeps each record that was synced" {
  size = each(100, 101)
  var actions: List<Action> = [:open(0, "/a", :append)]
  for seed in 0..4 {
    actions.extend([:on_file(0, :write(pattern(size, seed))), :on_file(0, :sync)])
  }

  survives_every_cut(sample, actions)
}

test "several changes to a file land together, while another is being written" {
  survives_every_cut(sample, [
    :open(0, "/a", :update),
    :open(1, "/e/f", :append),
    :on_file(0, :seek(300)),
    :on_file(0, :write(pattern(20))),
    :on_file(1, :write(pattern(250))),
    :on_file(0, :seek(10)),
    :on_file(0, :write(pattern(20))),
    :on_file(0, :resize(500)),
    :on_file(1, :close),
    :on_file(0, :close),
  ])
}

test "making a directory is all or nothing, even if its parent splits" {
  survives_every_cut(sample, [:make_directory(each("/new", "/e/{long}"))])
}

test "removing is all or nothing, even if a pair goes too" {
  survives_every_cut(sample, [:remove(each("/a", "/e/empty", "/d/{long}"))])
}

test "a file that's renamed is in exactly one place" {
  (from, to) = each(
    ("/a", "/b"),
    ("/a", "/e/new"),
    ("/a", "/e/f"),
    ("/b", "/e/g"),
    ("/a", "/{long}"),
    ("/d/{long}", "/d/short"),
    ("/d/{long}", "/e/{long}"),
  )

  survives_every_cut(sample, [:rename(from, to)])
}

test "a directory that's renamed is in exactly one place" {
  (from, to) = each(("/d", "/new"), ("/d", "/e/empty"), ("/d", "/{long}"), ("/d/sub", "/e/new"))
  survives_every_cut(sample, [:rename(from, to)])
}

test "a save that moves a directory is all or nothing" {
  set_time_limit(120s)
  survives_every_cut(until_due(nested, "/a/b/boots"), [:save("/a/b/boots", [4])], limit: 4)
}

test "a save that moves the root is all or nothing, for the first time or again" {
  set_time_limit(120s)
  var setup = until_due(nested, "/boots")
  if each(false, true) { setup = until_due(setup, "/boots") }
  survives_every_cut(setup, [:save("/boots", [4])], limit: 4)
}

test "a save that moves any pair of a chain is all or nothing, when each has a subdirectory" {
  set_time_limit(120s)

  // Two of these names fill a pair.
  paths = List.filled_by(6, i => "/d/{i.zero_pad(52)}")
  var setup: List<Action> = [:make_directory("/d")]
  for i, path in paths {
    setup.push(if i % 2 == 0 { :save(path, []) } else { :make_directory(path) })
  }

  busy = paths[each(0, 2, 4)]
  survives_every_cut(until_due(setup, busy), [:save(busy, [4])], limit: 4)
}

const four_due_directories: List<Text> = ["/a/b/x", "/a/b/y", "/a/b", ""]
const four_way_rename = Action.rename("/a/b/x", "/a/b/y/x")

fn with_four_due() -> List<Action> {
  var setup = copy nested
  for path in four_due_directories { setup = until_due(setup, "{path}/f") }
  setup
}

test "a rename moves the root, its source, its target and the directory itself" {
  setup = with_four_due()
  with Flash = RamFlash.new(geometry) {
    var trial = Trial.new(limit: 4)
    expect setup.all(action => trial.step(action))
    before = four_due_directories.map(path => pairs_of(geometry, path))
    expect trial.step(four_way_rename)
    for i, path in ["/a/b/y/x", "/a/b/y", "/a/b", ""] {
      expect pairs_of(geometry, path) != before[i]
    }
  }
}

test "a rename that moves four pairs is all or nothing" {
  set_time_limit(120s)
  survives_every_cut(with_four_due(), [four_way_rename], limit: 4)
}

test "a cut-off save stays as the next mount found it, while another directory reuses the blocks" {
  (is_remounted, tear) = (each(false, true), each(Tear.all))
  action = Action.save("/a", pattern(600, 9))
  var writes = 0
  loop {
    with Flash = RamFlash.new(geometry) {
      var trial = Trial.new()
      expect sample.all(each => trial.step(each))
      if is_remounted { expect trial.step(:remount) }
      Flash.cut_power_after(writes, tear)
      if trial.step(action) { break }

      Flash.restore_power()
      trial.recover(action)

      // These leave the torn commit on the chip, and go round all the free blocks.
      for seed in 0..12 { expect trial.step(:save("/e/f", pattern(1000, seed))) }
      expect tree_on_chip(geometry) == trial.model.tree
    }

    writes += 1
  }

  expect writes > 0
}

test "formatting leaves the old volume or an empty one" {
  var chip = RamFlash.new(geometry)
  var trial = with Flash = edit chip { Trial.new() }
  with Flash = edit chip { expect sample.all(action => trial.step(action)) }
  chip.cut_power_after(each(0..2), each(Tear.all))
  with Flash = edit chip { expect Volume<64, 1>.format(geometry) fails :flash_failed }
  chip.restore_power()
  found = with Flash = edit chip { tree_on_chip(geometry) }
  expect found == trial.model.tree or found.is_empty()
}

test "formatting a volume whose root has moved leaves it whole or empty" {
  setup = until_due(nested, "/boots") + [Action.save("/boots", [4])]
  with Flash = RamFlash.new(geometry) {
    var trial = Trial.new(limit: 4)
    expect setup.all(action => trial.step(action)) and has_root_moved(geometry)
    Flash.cut_power_after(each(0..2), each(Tear.all))
    expect Volume<64, 1>.format(geometry) fails :flash_failed
    Flash.restore_power()
    found = tree_on_chip(geometry)
    expect found == trial.model.tree or found.is_empty()
  }
}

test "a volume lives through a long run of cuts at random" (seed: u64)
    with Flash = RamFlash.new(geometry) {
  set_time_limit(120s)
  var trial = Trial.new(), rng = random.new(seed), cuts = 0
  trial.audit = SpaceAudit.new()
  Flash.cut_power_after(rng.below(60), :noise)
  while cuts < 20 {
    action = trial.model.invent_action(edit rng)
    if trial.step(action) { continue }

    cuts += 1

    // Finishing a rename may take three compactions, of up to five writes each.
    loop {
      Flash.cut_power_after(rng.below(20), Tear.all[rng.below(5)])
      if trial.rig.attempt(:remount) != :refused(:flash_failed) { break }
    }

    Flash.cut_power_after(rng.below(60), Tear.all[rng.below(5)])
    trial.expect_before_or_after(action)
  }

  Flash.restore_power()
  trial.rig.expect_all_space_back()
}

// A cut comes within `reach` writes of the start of a call.
fn cut_at_random(seed: u64, limit: WearLimit, reach: Size) {
  var rng = random.new(seed)
  program_size = 1 << rng.below(7)
  block_size = (256 + rng.below(800)).round_up(program_size)
  shape = Geometry { block_size, block_count: 3 + rng.below(60), program_size }
  blank: Blank = if rng.chance(0.3) { :scrambled } else { :all(u8(rng.below(256))) }
  with Flash = RamFlash.new(shape) {
    var trial = with Flash = blank { Trial.new(shape, limit) }
    trial.audit = SpaceAudit.new()
    for _ in 0..150 {
      action = trial.model.invent_action(edit rng)
      if rng.chance(0.3) {
        Flash.cut_power_after(rng.below(reach), Tear.all[rng.below(5)])
      }

      is_done = with Flash = blank { trial.step(action) }
      Flash.restore_power()
      if is_done { continue }

      with Flash = blank { trial.recover(action) }
    }
  }
}

test "calls are all or nothing on chips of many shapes, whatever an erase leaves" (seed: u64) {
  set_time_limit(120s)
  cut_at_random(seed, 100, 12)
}

test "calls that are cut at random are all or nothing while pairs keep moving" (seed: u64) {
  set_time_limit(120s)
  cut_at_random(seed, 4, 24)
}
