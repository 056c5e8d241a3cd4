# Reviews

## 2027-01-07, at 6ed15e3
This looked where the review below didn't. One small bug, in counting wear. No lost data, wrong contents or
panic was seen on a chip that keeps its guarantees. The code is the same, so the bug below is still open.

**Tried.**
- 18,000 random runs of 1,000 calls against the tests' model, with five handles. Blocks had 257 bytes to
  128 KiB, and units 1 to 2,048, with odd ones such as 3, 33 and 528. About 630,000 calls met a torn write or a
  failed read. The chip then worked again, and calls made before the remount neither reached it nor saved anything.
- In two thirds of those runs, the real version from before the wear limit (820de43) took turns with this one,
  while nothing moved. Each formatted, wrote and recovered for the other, and a read-only mount always agreed.
- Wear from other kinds of wake: rotating logs, saving through a temporary file, and directories that come and go.
- 10,000 files or 2,000 subdirectories in one directory, and 5,000 files with blocks of 256 KiB. Each took seconds at most.
- The demo, and the README's memory figures. The Volumes take 3,784 and 2,400 bytes, as it says. Mounting,
  saving, renaming and moving stayed within its stack figures, even with a name of 255 bytes.

Unless it says otherwise, each case is on a freshly formatted `Volume<256, 2>`, with 256 blocks of 4,096 bytes,
a unit of 16 and the default wear limit. A wake mounts and saves 4 bytes to /boots.

### Bug: erases that a power cut follows don't count toward the wear limit
**Input.** Save /boots. Then alternate a wake that loses power during its commit, by
`cut_power_after(3, :first_half)`, with a wake that finishes. A failing battery could do that.

**Right answer.** The root moves when block 0 or 1 has had about 100 erases. README.md and NOTES.md say that
a pair is due "once either of its blocks has been erased that many times since the pair took it", and rule 8
says "however often I restart". There's plenty of room.

**What it did.** The root moved at the 197th finished wake, however many were cut off in between. By then,
blocks 0 and 1 had 199 erases each. With nine cut-off wakes to each finished one, they had 991 and 983.
With no cuts, they had 100 and 101. The harm is small unless cuts are common, since the pair does move in the end.

### For the owner to decide
README.md or NOTES.md names each of these gaps, and each could hurt a user. They're in addition to the six below.

1. **One bad free block stops all saving, and restarts don't help.** Make the driver fail each erase of block
   200. 75 wakes succeed, and the next 2,925 all fail with `:flash_failed`, as does saving another file. Each
   of the 254 free blocks did the same, after a median of 177 wakes. The README says that bad blocks aren't
   replaced, and the owner accepted that wakes that commit nothing take the same blocks. Together, they send
   every retry back to the bad block. Saving an empty file got the next wake past it.
2. **Updating files during a listing can repeat one, or miss one.** Save a, b and c in /d. List /d, and
   rewrite each file by saving /d/tmp and renaming that onto it. The listing gives a, b, c, a, so a is converted
   twice. Or save /old, /a and /settings, remove /old, and list the root. If /settings is replaced in that way
   after the first entry, it's never listed, though it's always there. The notes only say that a renamed entry
   "may be listed or not".
3. **One flipped bit in an empty directory keeps a bootloader from its firmware.** Save /firmware, and make
   /logs. Flip any bit in the first 58 bytes of /logs's log. `mount` and `mount_read_only` both fail with
   `:corrupt`, though /firmware and the root are whole.
4. **Idle subdirectories are among the most worn at the default limit too.** On 4,096 blocks, with four empty
   directories in the root, a million wakes erased each of their blocks 2,526 times. An even share is 498. The README
   warns of this only at a very low limit. It goes with the first gap below.
5. **A nearly full chip wears less evenly than the README's worst row,** which has about twice a share. On
   16,384 blocks with 66,500,000 bytes in /firmware, 78 are free. 10,000 wakes erased one block 1,595 times,
   where a share is 258.

One cost isn't in the README. Syncing 10,000 records of 32 bytes in turn to open logs in four directories reads
313 KiB. With five directories it reads 22,168 KiB.

## 2027-01-07, at e5355bb
One bug, in wear. No lost data, wrong answer or panic was seen on a chip that keeps its guarantees.

**Tried.** 18,000 random runs of 1,200 calls against the tests' model, with a separate chip and choice of
calls: 18 shapes of chip, from 2 to 401 blocks, buffers of 1 to 1,024 bytes, wide and deep trees, long and
non-ASCII names, full volumes, and wear limits of 4 and 5. They had about 178,000 power cuts with random
tears, and more during recovery. After each, a read-only mount on a locked chip matched the ordinary one.
Also tried: wear without restarts on over 1,000 sizes of chip, the gaps listed below, and the README's two
examples from another project. The benchmarks give the README's tables. Its memory figures weren't checked.

### Bug: without restarts, a busy directory can wear four blocks out
**Input.** Format a RamFlash of 1,024 blocks of 4,096 bytes with a program unit of 256, as a
`Volume<256, 2>` at the default wear limit. Save 1,490,000 bytes to /firmware. Then, without mounting
again, save the numbers from 0 to 999,999 to /boots, each in 4 bytes. 631 blocks stay free.

**Right answer.** Each free block gets about its share, which is 1,677 erases. README.md says that wear is
spread over the free blocks "wherever they lie and however often you restart". Its exceptions don't apply,
since more than a tenth is free and every call commits.

**What it did.** Four blocks were erased 16,453, 16,437, 16,295 and 16,279 times, and no other more than
1,586. That's ten times their share, and it keeps growing: they're near 8,200 after half the saves. On flash
rated for 10,000 erases, they wear out when the rest has used a tenth of its life.

It's rare, and turns on the exact count of free blocks, so a user can't see it coming. With 1,485,000 bytes
in /firmware the worst block has 1,771. With a remount at every 10,000th save it has 2,151. The same saves
on other freshly formatted chips, with no /firmware and no restart:

| Blocks | Block size | Unit | Limit | Saves | Most worn | An even share |
|-:|-:|-:|-:|-:|-:|-:|
| 636 | 4,096 | 256 | 100 | 1,000,000 | 16,453 | 1,676 |
| 243 | 4,096 | 256 | 20 | 50,000 | 908 | 221 |
| 205 | 256 | 256 | 100 | 20,000 | 5,002 | 198 |
| 105 | 256 | 256 | 100 | 20,000 | 5,053 | 391 |

### For the owner to decide
README.md or NOTES.md names each of these gaps, and each could hurt a user. Unless it says otherwise, the
chip has blocks of 4,096 bytes and a unit of 16. The first two go further than what's written there.

1. **Blocks 0 and 1 are the most worn at the default limit too, on a large chip.** The accepted limit speaks
   only of very low wear limits. On 4,096 blocks, 2,000,000 wakes that each save /boots erased them 5,151
   times. The next block had 2,010, and an even share is 984. On 1,024 blocks they were about level with the worst.
2. **One flipped bit in a file can stop all saving.** With 700,000 bytes in /firmware on 256 blocks, flip the
   low bit of byte 6 in one of its blocks. For 84 of the 172 blocks, the volume mounts, but saving /boots
   fails with `:corrupt`, which doesn't say what to remove. The notes only say that damage may cost files.
3. **One flipped bit in a directory can give a file another file's bytes, with no error.** Save /a/settings
   twice and /b/key 300 times in one mount, on 256 blocks. After a flip in the last commit of /a,
   /a/settings reads as /b/key. A read-only mount does the same, so a bootloader has to check its own
   image. A torn commit that later reads differently has the same effect.
4. **A cut and one flipped bit can make the README's example format the chip.** Cut a wake's save while it
   erases one of the root's blocks, and flip a bit in the other's header. The mount says `:not_formatted`,
   as for a blank chip, and the example answers that with `format`.
5. **A version from before the wear limit silently reads a stale tree.** After 300 wakes saved 0 to 299
   to /boots, it read 289. That matters if a bootloader is never updated, and the application is.
6. **A File from before a new `mount` writes to another file.** An old handle of /log turned the open
   /config/settings from `volume=7` into `LOGume=7`.

The owner has already accepted that wakes that commit nothing take the same blocks. 1,000 of them erased
one block 1,000 times. The read-only mount's `:corrupt` for two nested outdated links is as its test shows,
and no power cut above led to it.
