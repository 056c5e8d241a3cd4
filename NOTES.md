# Notes

## Open questions
- **What does a split move?** SPEC.md says when a directory splits, but not how. Here the entry that
  would overfill half a block starts a new pair, and the older entries stay where they are.
- **Can a torn write be seen?** Not always: a cut may leave programmed bytes that still read as
  erased. SPEC.md forbids programming them again, so the first change to each pair after a mount
  compacts it, even if its block isn't full. That costs one erase for each pair that a mount changes.

## Rules that must always hold
1. After a power cut, each of my files holds what I last synced, or the whole update that I was
   syncing, and never a mixture.
2. No byte of my flash is programmed twice without an erase, even across power cuts.
3. Writing one file never damages another: a block that's in use is never handed out.
4. I get my space back. A write is refused for lack of space only if no block is free, and I can
   always remove a file from a full volume.
5. The memory that I set aside is enough, however large or deep the volume grows.
6. A directory's compacted entries never fill more than half a block. It splits instead.
7. Damaged flash may cost me files, but it never crashes or hangs my firmware.
