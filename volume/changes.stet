// What has to happen around the commits that change the tree. A call that changes it:
//
//   1. takes all the blocks that it needs,
//   2. calls `begin_change`, which chooses the worn pairs that are to move,
//   3. makes its commits, and
//   4. calls `end_change`, which forgets what's no longer known, and makes the moves.
//
// So a move never takes a block that the call needs, or changes an address that it's using.

part of tinyfs

// A pair is displaced if a listing can no longer count on finding it at its address, in the
// directory at its path. `growth` is a new entry, or a file that's no shorter than it was.
table ChangeKind | may_free_blocks: Bool | may_displace_pairs: Bool {
  growth         | false                 | false
  shorter_file   | true                  | false
  removal        | true                  | true
  rename         | true                  | true
  move           | false                 | true
  remount        | true                  | true
}

// A change that has been begun. If its commits succeed, it has to be ended.
unique type Change { kind: ChangeKind, planned_moves: Pairs }

// The commits will go to the `written` pairs. The call has been given `held` blocks that nothing
// refers to yet.
fn Volume.begin_change(edit self, kind: ChangeKind, written: Pairs, held: u8 = 0) -> Change {
  Change { kind, planned_moves: @plan_moves(written, held) }
}

fn Volume.end_change(edit self, take change: Change) {
  claim if (old self).is_read_only() { never_writes() }

  @forget_after(change.kind)
  @make_moves(change.planned_moves)
}

// A move and a remount call only this, since neither may set off a move.
fn Volume.forget_after(edit self, kind: ChangeKind) {
  if kind.may_free_blocks { @is_crowded = false }
  if kind.may_displace_pairs { @layout_version += 1 }
}
