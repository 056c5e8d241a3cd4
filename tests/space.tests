// Checks that a call is refused for lack of space only if it has to be.
//
// It doesn't ask the package which blocks are in use. A block counts as taken if it's read while
// every file is read back, the open ones included, or if the refused call erased it for itself.

import ../flash { Fault, Flash }
import ./layout { pair_sizes }
import ./model { Action, Model, handle_count }
import ./rig { Outcome, Rig, tree_on_chip }

// Passes calls on to the chip, and notes which blocks they reach.
type Spy { blocks_read: Set<u32> = Set(), blocks_erased: List<u32> = [] }

Spy is Flash {
  forward program

  fn read(edit self, block: u32, offset: Size, edit into: [u8]) fails Fault {
    @blocks_read.add(block)
    Flash.read(block, offset, edit into)
  }

  fn erase(edit self, block: u32) fails Fault {
    @blocks_erased.push(block)
    Flash.erase(block)
  }
}

// A file's newest block isn't read while all of its bytes are still in a buffer, so this keeps the
// block that was last erased for each handle.
pub type SpaceAudit { newest_blocks: Map<Int, u32> = Map() }

pub fn SpaceAudit.new() -> SpaceAudit { SpaceAudit {} }

// Takes an action that the model hasn't taken yet, and checks it if it's refused for space.
pub fn SpaceAudit.attempt<n>(edit self, edit rig: Rig<n>, model: Model, action: Action) -> Outcome {
  var taken = Set<u32>(), spy = Spy {}

  // A refusal closes the file, so its blocks have to be found first.
  if action is :on_file(handle, :write(_) | :resize(_) | :sync | :close) {
    taken = @blocks_of(edit rig, handle)
  }

  outcome = with Flash = edit spy { rig.attempt(action) }
  if action is :open(handle, _, _) { _ = @newest_blocks.swap_remove(handle) }
  if action is :on_file(handle, _) and spy.blocks_erased.last() is some(block) {
    @newest_blocks[handle] = block
  }

  if outcome != :refused(:no_space) { return outcome }

  geometry = rig.volume.geometry()
  erases = spy.blocks_erased.size
  taken.extend(spy.blocks_erased)
  for handle in 0..handle_count { taken.add_all(@blocks_of(edit rig, handle)) }
  spy = Spy {}
  _ = with Flash = edit spy { tree_on_chip(geometry) }
  taken.add_all(spy.blocks_read)

  // Each block is erased as it's found, so none may be left over.
  splits = model.new_path(action) is some(path) and must_split(rig, path)
  pairs = Int(splits) + Int(action is :make_directory(_))
  writes_contents = action is :save(_, _) | :on_file(_, :write(_) | :resize(_) | :sync | :close)
  expect taken.size == geometry.block_count and (writes_contents or erases < 2 * pairs)
  outcome
}

fn SpaceAudit.blocks_of<n>(self, edit rig: Rig<n>, handle: Int) -> Set<u32> {
  file = rig.files[handle]
  if not rig.volume.is_open(file) { return Set() }

  // This puts a block of the root in the cache, so that none of the file's is read from there.
  _ = rig.volume.stat("missing")

  var spy = Spy {}, bytes = List.filled(rig.volume.size(file), u8(0))
  position = rig.volume.position(file)
  rig.volume.seek(file, 0)
  _ = with Flash = edit spy { rig.volume.read(file, edit bytes) }
  rig.volume.seek(file, position)
  if @newest_blocks.get(handle) is some(block) { spy.blocks_read.add(block) }
  spy.blocks_read
}

fn must_split<n>(rig: Rig<n>, path: Str) -> Bool {
  geometry = rig.volume.geometry()
  (directory, name) = path.cut_last('/')
  entry_size = 12 + (name else "").size
  pair_sizes(geometry, directory).all(size => 2 * (size + entry_size) > geometry.block_size)
}
