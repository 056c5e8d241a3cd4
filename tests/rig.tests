// Takes the model's actions on a real volume.

import ../flash { Flash, Geometry }
import ../tinyfs { Error, File, Kind, Volume, WearLimit, closed_file }
import ./helpers { WriteProtection, load }
import ./layout { expect_tidy_pairs, has_root_moved }
import ./model { Action, FileAction, Model, Tree, handle_count }

pub type Outcome = done(List<u8>) | refused(Error)

pub unique type Rig<n> { pub volume: Volume<n, handle_count>, pub files: List<File> }

pub fn Rig.new(geometry: Geometry, limit: WearLimit? = 100) -> Rig<n> {
  var volume = Volume<n, handle_count>.format(geometry)
  volume.set_wear_limit(limit)
  closed = volume.open("unused", :replace)
  volume.discard(closed)
  Rig { volume, files: List.filled(handle_count, closed) }
}

pub fn Rig.mount_read_only(geometry: Geometry) -> Rig<n> {
  volume = Volume<n, handle_count>.mount_read_only(geometry)
  Rig { volume, files: List.filled(handle_count, closed_file()) }
}

pub fn Rig.attempt(edit self, action: Action) -> Outcome {
  :done(@apply(action) catch error { return :refused(error) })
}

pub fn predict(edit model: Model, action: Action) -> Outcome {
  :done(model.apply(action) catch error { return :refused(error) })
}

fn Rig.apply(edit self, action: Action) -> List<u8> {
  match action {
    :make_directory(path) => @volume.make_directory(path)
    :remove(path) => @volume.remove(path)
    :rename(from, to) => @volume.rename(from, to)
    :save(path, bytes) => @volume.save(path, bytes)
    :open(handle, path, mode) => {
      @volume.discard(@files[handle])
      @files[handle] = @volume.open(path, mode)
    }
    :on_file(handle, call) => return @on_file(@files[handle], call)
    :remount => @volume.remount()
  }

  []
}

fn Rig.on_file(edit self, file: File, call: FileAction) -> List<u8> {
  match call {
    :read(size) => {
      var bytes = List.filled(size, u8(0))
      bytes.truncate(@volume.read(file, edit bytes))
      return bytes
    }
    :write(bytes) => @volume.write(file, bytes)
    :seek(position) => @volume.seek(file, position)
    :resize(size) => @volume.resize(file, size)
    :sync => @volume.sync(file)
    :close => @volume.close(file)
    :discard => @volume.discard(file)
  }

  []
}

// Returns all that a restart would find on the chip.
pub fn tree_on_chip(geometry: Geometry) -> Tree {
  var volume = Volume<256, 1>.mount(geometry)
  expect_tidy_pairs(geometry)
  read_tree(edit volume)
}

// All that a volume says about itself. The paths are in the order that they were listed, and the
// kinds are those at some other paths, which needn't exist.
pub data View { tree: Tree, paths: List<Text>, kinds: List<Kind?>, used_blocks: Int }

pub fn view_of<n, m>(edit volume: Volume<n, m>, other_paths: [Text] = []) -> View {
  tree = read_tree(edit volume)
  kinds = other_paths.map(path => volume.stat(path))
  View { tree, paths: tree.keys(), kinds, used_blocks: volume.used_blocks() }
}

pub fn read_only_view(geometry: Geometry, other_paths: [Text] = []) -> View {
  with Flash = WriteProtection {} {
    var volume = Volume<256, 1>.mount_read_only(geometry)
    view_of(edit volume, other_paths)
  }
}

fn read_tree<n, m>(edit volume: Volume<n, m>) -> Tree {
  var tree: Tree = Map(), directories: List<Text> = [""]
  while directories.pop() is some(directory) {
    var listing = volume.list(directory)
    while volume.next_entry(edit listing) is some(entry) {
      path = "{directory}/{entry.name()}"
      expect not tree.has(path) and volume.stat(path) == entry.kind
      match entry.kind {
        :directory => {
          tree[path] = :directory
          directories.push(path)
        }
        :file(size) => {
          bytes = load(edit volume, path)
          expect bytes.size == size
          tree[path] = :file(bytes)
        }
      }
    }
  }

  tree
}

// Removes everything, and expects that one file can then take every block but the root's and the
// anchor's.
pub fn Rig.expect_all_space_back(edit self) {
  @volume.remount()
  geometry = @volume.geometry()
  for path in tree_on_chip(geometry).keys().sorted().reversed() { @volume.remove(path) }
  kept = if has_root_moved(geometry) { 4 } else { 2 }
  expect @volume.used_blocks() == kept

  unit = if geometry.program_size <= geometry.block_size / 16 { geometry.program_size } else { 1 }
  var capacity = geometry.block_size
  for index in 1..geometry.block_count - kept {
    capacity += geometry.block_size - (4 * (u32(index).trailing_zeros() + 1)).round_up(unit)
  }

  expect @volume.save("all", List.filled(capacity, u8(1))) succeeds
}
