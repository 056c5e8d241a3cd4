# Notes

## Open questions
- **Must a chip's torn bytes be stable?** SPEC.md doesn't say what a cut leaves. Rule 1 holds only if
  torn bytes read the same every time, so flash.stet asks that of the chip. A mount can't tell which
  commit was torn, or whether one that looks whole will stay so. Coping with that would take a new
  format, with about three programs for each commit, and writes during a mount. Is it wanted?
- **Should a damaged directory be reported?** SPEC.md says nothing of damage. One flipped bit can
  silently take a directory back to an earlier state, in which a file may have another's bytes. If it
  flips after the log was checked, a compaction can copy it under a good checksum. And if it's in a
  pair's only commit, the whole volume is `:corrupt`. Telling decay from a cut would take a new format,
  and mounting what's left would take a call that drops a directory. Is either wanted?
- **Should a File know its Volume?** One that's used with another Volume, even a later `mount` of the
  same chip, can reach a different file. A Listing can go astray likewise. `remount` is safe. Telling
  Volumes apart would take an id from the firmware, as an argument of `mount` and `format`.
- **Will a chip be mounted with two sizes of block?** After a whole format, the old size is refused. But
  a cut in that format, or in a later compaction of the root, can let the old size find a stale root.
  Preventing that would take knowing how the driver lays out both sizes.
- **What does a split move?** SPEC.md says when a directory splits, but not how. Here the entry that
  would overfill half a block starts a new pair, and the older entries stay where they are.
- **Can a torn write be seen?** Not always: a cut may leave programmed bytes that still read as
  erased. SPEC.md forbids programming them again, so the first change to each pair after a mount
  compacts it, even if its block isn't full. That costs one erase for each pair that a mount changes.

## Rules that must always hold
1. After a power cut, each of my files holds what I last synced, or the whole update that I was
   syncing, and never a mixture. My chip has to keep the guarantees in flash.stet.
2. No byte of my flash is programmed twice without an erase, even across power cuts.
3. Writing one file never damages another: a block that's in use is never handed out.
4. I get my space back. A write is refused for lack of space only if too few blocks are free for it,
   and I can always remove a file from a full volume.
5. The memory that I set aside is enough, however large or deep the volume grows.
6. A directory's compacted entries never fill more than half a block. It splits instead.
7. Damaged flash may cost me files, but it never crashes or hangs my firmware.

## Other rules
- A new file doesn't exist until it's first synced, so a cut never leaves an empty one in its place.
- A reader sees the file as it was when it was opened, even after it's replaced or removed.
- A file has one writer at a time. Until that closes, removing, renaming or replacing the file fails with
  `:busy`. The directories above it may still be renamed.
- `save` counts as an open file while it runs, so it can fail with `:too_many_files`.
- Paths start from the root, and extra slashes are ignored. `.` and `..` are refused. Names are compared
  byte for byte.
- A name has at most 255 bytes, and at most half a block less 12.
- A block has from 256 bytes to 1 MiB, and a file is smaller than 4 GiB. Those come from the format.
- Listings are in no special order. An entry that's added or renamed during one may be listed or not.
  A listing fails with `:not_found` if its directory has been moved, even if another has taken its path.
- Writing past the end of a file, or resizing it upward, fills the gap with zeros.
- A rename replaces a file with a file, or an empty directory with a directory.
- Removing a file and cutting one short need no free block. A new directory needs two, and so does any
  call that splits one, so those can be refused while a block or three are free.
- After any fault of the chip, all that needs the chip fails until the volume is mounted again. The call
  that met the fault may have taken effect, but only as a whole.
- Rules 1 to 3 are about a chip that keeps what was written. A log that's damaged or misread loses its
  commits from there on, and the next change compacts what's left. A byte may still be programmed twice
  if damage gives a block two owners, or on a chip whose erased bytes don't all read alike.
- Mounting writes only to finish a rename that was cut off.
- A format that's cut off leaves the old volume or an empty one. If it changes the geometry, it may also
  leave a chip that's `:wrong_geometry` for both, until it's formatted again. A first format that's cut
  off leaves the chip `:not_formatted` or empty.
- A volume whose root has lost both of its headers is `:not_formatted`, like a blank chip.
