// A plain file system in a Map, which says what the real one should do. It calls nothing of the
// package's, and knows nothing of blocks, so it never runs out of space.

import random { Rng }
import ../tinyfs { Error, Mode }

pub const handle_count = 3

pub type Node = directory | file(List<u8>)

// The keys are paths such as "/a/b". The root is "", and has no key.
pub type Tree = Map<Text, Node>

// An Int picks one of the handles.
pub type Action =
  | make_directory(Text)
  | remove(Text)
  | rename(Text, Text)
  | save(Text, List<u8>)
  | open(Int, Text, Mode)
  | on_file(Int, FileAction)
  | remount

pub type FileAction =
  | read(Size)
  | write(List<u8>)
  | seek(Size)
  | resize(Size)
  | sync
  | close
  | discard

data Handle { path: Text, mode: Mode, bytes: List<u8>, position: Size }

pub type Model {
  pub tree: Tree = Map(),
  handles: Map<Int, Handle> = Map(),
  is_read_only: Bool = false,
}

pub fn Model.new() -> Model { Model {} }

pub fn Model.mount_read_only(edit self) { self = Model { tree: @tree, is_read_only: true } }

fn parent(path: Str) -> Str { path[..path.find_last('/') else 0] }

fn is_under(path: Str, directory: Str) -> Bool { path.starts_with("{directory}/") }

fn renamed(path: Str, from: Str, to: Str) -> Text {
  if path == from or is_under(path, from) { "{to}{path[from.size..]}" } else { path }
}

// Returns the bytes that the action reads, if any.
pub fn Model.apply(edit self, action: Action) -> List<u8> {
  if @is_read_only and action is :make_directory(_) | :remove(_) | :rename(_, _) {
    fail Error.read_only
  }

  match action {
    :make_directory(path) => {
      if @find(path) is not none { fail Error.already_exists }
      @check_not_busy(path)
      @tree[path] = :directory
    }
    :remove(path) => {
      if @find(path) is none { fail Error.not_found }
      @check_not_busy(path)
      @check_empty(path)
      _ = @tree.swap_remove(path)
    }
    :rename(from, to) => @rename(from, to)
    :save(path, bytes) => {
      _ = @open(path, :replace)
      @tree[path] = :file(bytes)
    }
    :open(handle, path, mode) => {
      _ = @handles.swap_remove(handle)
      @handles[handle] = @open(path, mode)
    }
    :on_file(handle, call) => return @on_file(handle, call)
    :remount => @handles.clear()
  }

  []
}

// A call that runs out of space changes nothing, but it closes the file that it was on.
pub fn Model.run_out_of_space(edit self, action: Action) {
  if action is :on_file(handle, _) { _ = @handles.swap_remove(handle) }
}

// Returns the path that the action would add to the tree, if any.
pub fn Model.new_path(self, action: Action) -> Text? {
  path: Text = match action {
    :make_directory(path) | :rename(_, path) | :save(path, _) => path
    :on_file(handle, :sync | :close) => (try @handles.get(handle)).path
    else => return none
  }

  if @tree.has(path) { none } else { path }
}

fn Model.find(self, path: Str) -> Node? {
  if parent(path) != "" {
    node = @find(parent(path)) else fail Error.not_found
    if node != :directory { fail Error.not_a_directory }
  }

  @tree.get(path)
}

fn Model.check_not_busy(self, path: Str) {
  if @handles.any((_, open) => open.mode != :read and open.path == path) { fail Error.busy }
}

fn Model.check_empty(self, path: Str) {
  if @tree.any((other, _) => is_under(other, path)) { fail Error.not_empty }
  if @handles.any((_, open) => open.mode != :read and is_under(open.path, path)) { fail Error.busy }
}

fn Model.rename(edit self, from: Str, to: Str) {
  source = @find(from) else fail Error.not_found
  if source == :directory and is_under(to, from) { fail Error.invalid_path }
  target = @find(to)
  if from == to { return }
  @check_not_busy(from)
  @check_not_busy(to)
  if target is some(node) and (node == :directory) != (source == :directory) {
    fail if node == :directory { Error.is_a_directory } else { Error.not_a_directory }
  }

  @check_empty(to)
  _ = @tree.swap_remove(to)
  @tree = Map.of_pairs(@tree.map((path, node) => (renamed(path, from, to), node)))
  for _, edit open in @handles { open.path = renamed(open.path, from, to) }
}

fn Model.open(self, path: Str, mode: Mode) -> Handle {
  if @is_read_only and mode != :read { fail Error.read_only }
  bytes: List<u8> = match @find(path) {
    some(:directory) => fail Error.is_a_directory
    some(:file(synced)) => if mode == :replace { [] } else { synced }
    none => if mode == :read { fail Error.not_found } else { [] }
  }

  if mode != :read { @check_not_busy(path) }
  if @handles.size == handle_count { fail Error.too_many_files }
  Handle { path, mode, position: if mode == :append { bytes.size } else { 0 }, bytes }
}

fn Model.on_file(edit self, handle: Int, call: FileAction) -> List<u8> {
  var open = @handles.swap_remove(handle) else {
    if call == :discard { return [] }
    fail Error.closed
  }

  var found = List<u8>()
  if open.mode == :read and call is :write(_) | :resize(_) { fail Error.read_only }
  match call {
    :read(size) => {
      found = copy open.bytes[min(open.position, open.bytes.size)..].first_items(size)
      open.position += found.size
    }
    :write(bytes) => if not bytes.is_empty() {
      at = if open.mode == :append { open.bytes.size } else { open.position }
      open.position = at + bytes.size
      open.bytes.grow_to(open.position, 0)
      open.bytes[at..at + bytes.size].copy_from(bytes)
    }
    :seek(position) => open.position = position
    :resize(size) => {
      open.bytes.grow_to(size, 0)
      open.bytes.truncate(size)
    }
    :sync | :close => if open.mode != :read { @tree[open.path] = :file(open.bytes) }
    :discard => {}
  }

  if call is not :close | :discard { @handles[handle] = open }
  found
}

// Makes up an action that's likely to succeed, but sometimes won't.
pub fn Model.invent_action(self, edit rng: Rng) -> Action {
  handle = rng.below(handle_count)
  if @handles.has(handle) and rng.chance(0.75) or rng.chance(0.02) {
    return :on_file(handle, invent_file_action(edit rng))
  }

  (path, other) = (@invent_path(edit rng), @invent_path(edit rng))
  match rng.below(30) {
    0..=4 => :make_directory(path)
    5..=9 => :remove(path)
    10..=17 => :rename(path, other)
    18..=23 => :save(path, rng.bytes(invent_size(edit rng)))
    24..=28 => :open(handle, path, Mode.all[rng.below(4)])
    else => :remount
  }
}

fn invent_file_action(edit rng: Rng) -> FileAction {
  size = invent_size(edit rng)
  match rng.below(20) {
    0..=2 => :read(size)
    3..=9 => :write(rng.bytes(size))
    10..=12 => :seek(size)
    13..=14 => :resize(size)
    15..=17 => :sync
    18 => :close
    else => if rng.chance(0.5) { :close } else { :discard }
  }
}

// These favor whole program units, and the ends of blocks of 256 bytes.
fn invent_size(edit rng: Rng) -> Size {
  match rng.below(4) {
    0 => rng.below(8)
    1 => 4 * rng.below(30)
    2 => [256, 508, 756, 1008][rng.below(4)] + rng.below(3) - 1
    else => rng.below(1200)
  }
}

// The long names soon split a directory.
fn Model.invent_path(self, edit rng: Rng) -> Text {
  if rng.chance(0.5) and rng.choice(@tree.keys()) is some(path) { return path }
  may_be_wrong = rng.chance(0.1)
  parents = @tree.keys().filter(path => may_be_wrong or @tree.get(path) == :directory)
  directory = if rng.chance(0.5) { rng.choice(parents) else "" } else { "" }
  name = ["a", "b", "c"][rng.below(3)].repeat([1, 2, 30, 52, 116][rng.below(5)])
  if rng.chance(0.02) { "{directory}/missing/{name}" } else { "{directory}/{name}" }
}
