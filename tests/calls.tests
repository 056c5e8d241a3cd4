// Each way in which a call can need new blocks, or none. They're made on a chip with blocks of 256
// bytes, whose root has one pair, a file "/old" of one block, and an empty file "/empty".

import ../tinyfs { Volume }
import ./helpers { long, pattern }

pub table Call       | blocks_needed: Int | blocks_freed: Int {
  add_file           | 2                  | 0
  replace_file       | 1                  | 1
  replace_empty_file | 0                  | 0
  add_and_split      | 3                  | 0
  add_directory      | 2                  | 0
  directory_in_split | 4                  | 0
  rename_in_place    | 0                  | 0
  rename_and_split   | 2                  | 0
  remove_file        | 0                  | 1
}

pub fn Call.make<n, m>(self, edit volume: Volume<n, m>) {
  match self {
    :add_file => volume.save("/new", pattern(300))
    :replace_file => volume.save("/old", "new")
    :replace_empty_file => volume.save("/empty", [])
    :add_and_split => volume.save(long, "new")
    :add_directory => volume.make_directory("/new")
    :directory_in_split => volume.make_directory(long)
    :rename_in_place => volume.rename("/old", "/new")
    :rename_and_split => volume.rename("/old", long)
    :remove_file => volume.remove("/old")
  }
}
