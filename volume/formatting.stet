// Replaces whatever the chip held with an empty root.

part of tinyfs

// An old root's log isn't erased until the empty root has taken over, since half of a log would
// mount as an earlier state of its volume.
fn Volume.write_empty_root(edit self) {
  old_root = @store.load(anchor) catch :corrupt {
    return @store.create(@store.erase_pair(anchor), 0, [:next(none)], [])
  }

  @store.clear(old_root)
  if @has_other_geometry() { @store.clear(@store.load(anchor)) }
}

// One such block is enough, since the other may be left over from before the last format.
fn Volume.has_other_geometry(edit self) -> Bool {
  for block in [anchor.first, anchor.second] {
    if log.read_header(edit @store.device, block).0 is :other_geometry(_) { return true }
  }

  false
}
