// Keeps a real volume and the model in step through faults, and has some trees to start from.

import ../flash { Flash, Geometry }
import ../ram_flash { RamFlash }
import ../tinyfs { Volume, WearLimit }
import ./helpers { long, pattern }
import ./layout { pairs_of }
import ./model { Action, Model }
import ./rig { Rig, predict, read_only_view, tree_on_chip, view_of }
import ./space { SpaceAudit }

pub const geometry = Geometry { block_size: 256, block_count: 48, program_size: 4 }

// Without an audit, no call may be refused for space.
pub unique type Trial { pub rig: Rig<64>, pub model: Model, pub audit: SpaceAudit? = none }

pub fn Trial.new(shape: Geometry = geometry, limit: WearLimit = 100) -> Trial {
  Trial { rig: Rig.new(shape, limit), model: Model.new() }
}

// Returns false if the flash failed, and then the model hasn't taken the action.
pub fn Trial.step(edit self, action: Action) -> Bool {
  outcome = if edit @audit is some(audit) {
    audit.attempt(edit @rig, @model, action)
  } else {
    @rig.attempt(action)
  }

  match outcome {
    :refused(:flash_failed) => return false
    :refused(:no_space) if @audit is not none => @model.run_out_of_space(action)
    else => expect outcome == predict(edit @model, action)
  }

  true
}

// Expects the whole tree to be as it was before the interrupted action, or as it would be after it.
pub fn Trial.expect_before_or_after(edit self, action: Action) {
  before = @model.tree
  _ = predict(edit @model, action)
  found = tree_on_chip(@rig.volume.geometry())
  expect found == before or found == @model.tree
  _ = predict(edit @model, :remount)
  @model.tree = found
}

// Remounts after an interrupted action. Until then, a read-only mount has to give the same answers.
pub fn Trial.recover(edit self, action: Action) {
  (shape, old_paths) = (@rig.volume.geometry(), @model.tree.keys())
  seen = read_only_view(shape, old_paths)
  @rig.volume.remount()
  @expect_before_or_after(action)

  var ordinary = Volume<256, 1>.mount(shape)
  expect seen == view_of(edit ordinary, old_paths)
}

pub const sample: List<Action> = [
  :make_directory("/d"),
  :make_directory("/d/sub"),
  :make_directory("/e"),
  :make_directory("/e/empty"),
  :save("/a", pattern(600, 1)),
  :save("/b", []),
  :save("/d/sub/c", pattern(10, 2)),
  :save("/e/f", pattern(300, 3)),
  :save("/e/g", []),
  :save("/d/{long}", pattern(10, 4)),
]

pub const nested: List<Action> = [
  :make_directory("/a"),
  :make_directory("/a/b"),
  :make_directory("/a/b/x"),
  :make_directory("/a/b/y"),
  :save("/a/b/x/f", [1]),
  :save("/a/b/y/f", [2]),
]

// Adds wakes that save a file to the setup, until the next would move a pair of its directory.
pub fn until_due(setup: [Action], path: Str) -> List<Action> {
  with Flash = RamFlash.new(geometry) {
    var trial = Trial.new(limit: 4), actions = setup.list()
    wake = [Action.remount, :save(path, [3])]
    actions.extend(wake)
    expect actions.all(action => trial.step(action))

    directory = path.cut_last('/').0
    before = pairs_of(geometry, directory)
    for _ in 0..8 {
      expect wake.all(action => trial.step(action))
      if pairs_of(geometry, directory) != before { return actions }
      actions.extend(wake)
    }
  }

  panic("the directory never moved")
}
