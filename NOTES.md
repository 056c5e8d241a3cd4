# Notes

## Rules that must always hold
Rules 1 to 3 are about a chip that keeps the guarantees in flash.stet, and keeps what was written.

1. After a power cut, each of my files holds what I last synced, or the whole update that I was syncing,
   and never a mixture. The whole tree is as it was before my call or after it, even if the cut came
   during a move, during the recovery from one, or after a bad block was passed over.
2. No byte of my flash is programmed twice without an erase, even across power cuts.
3. Writing one file never damages another: a block that's in use is never handed out.
4. I get my space back, and no cut, move or bad block loses a good block. A write is refused for lack of
   space only if too few blocks are free for it, and I can always remove a file from a full volume.
5. The memory that I set aside is enough, however large, wide or deep the volume grows. Nothing uses a heap.
6. A directory's compacted entries never fill more than half a block. It splits instead.
7. Damaged flash may cost me files, but it never crashes or hangs my firmware. Damage in one subdirectory
   doesn't stop me from reading the files outside it read-only, unless a cut-off rename involves it.
8. Wear is spread, whether I restart often or never. While there's room, a directory that I keep changing
   moves when it reaches my wear limit. No few of my free blocks wear out long before the others, wherever
   they lie, however many there are, and at any buffer size. If I restart, that's for wakes that commit
   something, with a tenth of the chip or more free.
9. A volume that I mount read-only never asks my chip to program or erase anything.
10. A file's name that's there throughout my listing is given exactly once, even if a rename replaces the file.

## Other rules
### Files and names
- A new file doesn't exist until it's first synced, so a cut never leaves an empty one in its place.
- A reader sees the file as it was when it was opened, even after it's replaced or removed.
- A file has one writer at a time. Until that closes, removing, renaming or replacing the file fails with
  `:busy`. The directories above it may still be renamed.
- `save` counts as an open file while it runs, so it can fail with `:too_many_files`.
- Writing past the end of a file, or resizing it upward, fills the gap with zeros.
- Paths start from the root, and extra slashes are ignored. `.` and `..` are refused. Names are compared
  byte for byte.
- A rename replaces a file with a file, or an empty directory with a directory.
- Listings are in no special order. A directory that a rename replaces counts as having gone and come. A
  listing fails with `:not_found` if its directory has been renamed, even if another has taken its path.

### Space and wear
- Removing a file and cutting one short need no free block. A new directory needs two, and so does any
  call that splits one, so those can be refused while a block or three are free, after erasing them.
- A split leaves the older entries where they are. The entry that would overfill half a block starts the
  new pair.
- The first change to a pair after a mount compacts it, since torn bytes may still read as erased.
- A pair's wear includes the erase that took its blocks, and the commits that only record another pair's
  move. A format starts the root's count again.
- The eight blocks that a move needs are counted before the call's commit frees any, and those that only
  an open file has aren't free. A move changes no path, contents or error.
- Which free block a call takes isn't promised, and may differ between versions.

### Faults and damage
- After a fault of the chip, all that needs the chip fails until the volume is mounted again. The call that
  met the fault may have taken effect, but only as a whole. A refused erase that's passed over isn't a fault.
- Only `remount` on the same Volume has to get past a block that won't program. That block is still taken
  if it's needed.
- An ordinary mount writes only to finish a rename or a move that was cut off.
- A format that's cut off leaves the old volume or an empty one. If it changes the geometry, it may also
  leave a chip that's `:wrong_geometry` for both, until it's formatted again. A first format that's cut
  off leaves the chip `:not_formatted` or empty.
- A volume that has lost the headers of both blocks 0 and 1 is `:not_formatted`, like a blank chip.
- A log that's damaged or misread loses its commits from there on, and the next change compacts what's left.
  Besides the README's limits, one flipped bit can take a directory back to blocks that it has left, or be
  copied under a good checksum. A read-only mount can't enter a directory whose link is wrong. A byte may be
  programmed twice if damage gives a block two owners, or a damaged log's erased bytes don't all read alike.
