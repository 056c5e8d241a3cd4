# Notes

## Open questions
- Does a retry after a refused program have to get past the block even with a new `mount`? It's taken to
  mean `remount` on the same Volume. The failure leaves no trace on the chip, so a new `mount` chooses the
  same block, and a device that only restarts after `:flash_failed` can still be stuck.

## Rules that must always hold
1. After a power cut, each of my files holds what I last synced, or the whole update that I was
   syncing, and never a mixture. My chip has to keep the guarantees in flash.stet.
2. No byte of my flash is programmed twice without an erase, even across power cuts.
3. Writing one file never damages another: a block that's in use is never handed out.
4. I get my space back. A write is refused for lack of space only if too few blocks are free for it,
   and I can always remove a file from a full volume.
5. The memory that I set aside is enough, however large or deep the volume grows.
6. A directory's compacted entries never fill more than half a block. It splits instead.
7. Damaged flash may cost me files, but it never crashes or hangs my firmware.
8. While there's room, a directory that I keep changing moves on when it reaches my wear limit, however
   often I restart.
9. A power cut at any point of a move, or of the recovery from it, leaves the whole tree as it was before
   my call or after it, with no block lost or shared, and no byte programmed twice.
10. Moving uses no heap, and the same memory however large, wide or deep the volume is.
11. Restarting doesn't make a few of my free blocks wear out long before the others, wherever they lie and
    at any buffer size. That's for wakes that commit something, with a tenth of the chip or more free.
    Wear is about as even if I never restart, whatever the count of free blocks.
12. A volume that I mount read-only never asks my chip to program or erase anything.
13. Passing over a bad block never loses synced data or a good block, or programs a byte twice, even if
    the power then fails.
14. Damage in one subdirectory doesn't stop me from reading, read-only, the files outside it, unless a
    cut-off rename involves that directory.
15. A file's name that's there throughout my listing is given exactly once, even if a rename replaces the file.

## Other rules
- A new file doesn't exist until it's first synced, so a cut never leaves an empty one in its place.
- A reader sees the file as it was when it was opened, even after it's replaced or removed.
- A file has one writer at a time. Until that closes, removing, renaming or replacing the file fails with
  `:busy`. The directories above it may still be renamed.
- `save` counts as an open file while it runs, so it can fail with `:too_many_files`.
- Paths start from the root, and extra slashes are ignored. `.` and `..` are refused. Names are compared
  byte for byte.
- A name has at most 255 bytes, and at most half a block less 12.
- A block has from 256 bytes to 1 MiB, and a file is smaller than 4 GiB. Those come from the format.
- Listings are in no special order. A name that comes or goes during one may be listed or not, and a
  directory that a rename replaces counts as having gone and come.
  A listing fails with `:not_found` if its directory has been renamed, even if another has taken its path.
- Writing past the end of a file, or resizing it upward, fills the gap with zeros.
- A rename replaces a file with a file, or an empty directory with a directory.
- Removing a file and cutting one short need no free block. A new directory needs two, and so does any
  call that splits one, so those can be refused while a block or three are free, after erasing them.
- A refused erase of a free block isn't a fault, unless the call gives up or has no other block to try.
- After a refused program and a `remount`, that block misses one turn, but is still taken if it's needed.
- After any fault of the chip, all that needs the chip fails until the volume is mounted again. The call
  that met the fault may have taken effect, but only as a whole.
- Rules 1 to 3 are about a chip that keeps what was written. A log that's damaged or misread loses its
  commits from there on, and the next change compacts what's left. A byte may still be programmed twice
  if damage gives a block two owners, or on a chip whose erased bytes don't all read alike.
- Torn bytes have to read the same every time until they're erased.
- Decay needn't be told from a cut. One flipped bit can silently take a directory back to an earlier state
  or to blocks that it has left, be copied under a good checksum, or make an ordinary mount `:corrupt`.
- If decay leaves two directories with outdated links to their parents, one inside the other, a read-only
  `used_blocks` is `:corrupt` until an ordinary mount has mended them. Power cuts alone can't cause that.
- To a read-only mount, a directory whose link to its parent is wrong is damaged, and can't be entered.
- An open file or a listing is used only with the Volume that it came from. `remount` keeps the Volume.
- A chip keeps one block size. If it doesn't, a cut can let the old size find a stale root.
- A split moves no older entries. The entry that would overfill half a block starts the new pair.
- The first change to a pair after a mount compacts it, since torn bytes may still read as erased.
- An ordinary mount writes only to finish a rename or a pair's move that was cut off. It never starts a move.
- A read-only mount gives the answers that an ordinary one would, even if a rename or a move was cut off. It
  leaves those on the chip for the next ordinary mount to finish.
- On a read-only volume, a call that would change it fails with `:read_only` before any other failure, even
  `:flash_failed`, and closes nothing. But writing to or resizing a reader still closes that reader.
- A volume stays read-only through any remount, even one that fails. Its wear limit has no effect.
- A format that's cut off leaves the old volume or an empty one. If it changes the geometry, it may also
  leave a chip that's `:wrong_geometry` for both, until it's formatted again. A first format that's cut
  off leaves the chip `:not_formatted` or empty.
- A volume that has lost the headers of both blocks 0 and 1 is `:not_formatted`, like a blank chip.
- The wear limit is 4 or more, or none. It's 100 after a mount or a format, survives a remount, and isn't
  stored on the chip. With none, nothing moves.
- A pair is due once either of its blocks has been erased that many times since the pair took it, counting
  the erase that took it. A format starts the root's count again. An older volume's erases count too.
- An erase counts only if the commit after it is finished. So when cuts are common, a pair's blocks wear
  past the limit before it moves: ten times as far, if nine in ten of those commits are cut off.
- Given room, a due pair moves at the end of the next call that writes to it. A write that only records
  another pair's move counts as wear, but doesn't set off a move.
- There's room if eight blocks are free once the call has taken all that it needs, and before its commit
  frees any. Blocks that only an open file has aren't free. Without room the call goes ahead, and nothing moves.
- Once the root has moved, blocks 0 and 1 stay in use until the next format. No other move costs space.
- A move changes no path, contents or error, and open files and listings carry on through it.
- Wakes that commit nothing may take the same blocks each time. The owner accepts that as a limit.
- Which free block a call takes isn't promised, and may differ between versions. The format doesn't.
- A version from before the wear limit can use a volume until something on it has moved.
