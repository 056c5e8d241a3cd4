# tinyfs
tinyfs is a file system for a microcontroller's flash, written as a Stet package. It's for firmware that has a
few kilobytes of memory, and no warning before the power fails. After a power cut, each file holds what was
last synced, or the whole update that was being synced. It uses no heap, and the same few buffers at any volume
size. Stet has no target for a 32-bit processor yet, so it has only run on a desktop.

It's proved that no call hangs or crashes, whatever the chip returns, and that a read-only mount never writes.
Surviving a power cut is tested at every write, but isn't proved. The details are in
[What's proved](#whats-proved) and [What's tested](#whats-tested). Read the [Limits](#limits) before you ship it.

## Try it
Make a project beside this package's folder, which is called tinyfs here, and add the package to it. The last
command checks the package, which takes a minute or two.

```sh
stet new settings tool empty
cd settings
stet add ../tinyfs me/tinyfs
```

Put this in src/main.stet. It saves a file, loses power while it replaces that file, and tries again. RamFlash
is a simulated chip that can lose power in the middle of any write.

```stet
import me/tinyfs { Volume }
import me/tinyfs/flash { Flash, Geometry }
import me/tinyfs/ram_flash { RamFlash }

const geometry = Geometry { block_size: 4096, block_count: 256, program_size: 16 }

// Each buffer has 256 bytes, and up to two files may be open.
type Storage = Volume<256, 2>

fn start() -> Storage { Storage.mount(geometry) catch :not_formatted { Storage.format(geometry) } }

fn print_settings() {
  var volume = start(), buffer = [u8(0); 64]
  file = volume.open("/settings", :read)
  size = volume.read(file, edit buffer)
  volume.close(file)
  Console.print(buffer[..size].utf8_lossy())
}

fn main() {
  var chip = RamFlash.new(geometry)
  with Flash = edit chip {
    start().save("/settings", "volume=7")
    print_settings()
  }

  // Three writes finish, and the power fails halfway through the fourth.
  chip.cut_power_after(3, :first_half)
  with Flash = edit chip {
    start().save("/settings", "volume=9") catch :flash_failed { Console.print("the power failed") }
  }

  chip.restore_power()
  with Flash = edit chip {
    print_settings()
    start().save("/settings", "volume=9")
    print_settings()
  }
}
```

Then `stet run` prints this:

```text
volume=7
the power failed
volume=7
volume=9
```

demo/main.stet is a longer example, of a data logger. Run it from this folder with `stet run demo/main.stet`.

## Using it on a board
Provide `Flash` with your own driver, in place of RamFlash. A driver has three calls, which are `read`, `program`
and `erase`, and flash.stet says what they must do. A power cut may damage only the bytes being programmed or
erased. It may leave any values there, but they have to read the same every time until they're erased.

| Call | What it does |
|-|-|
| `format`, `mount` | Return a Volume. `remount` starts one afresh, as is needed after `:flash_failed`. |
| `mount_read_only`, `is_read_only` | Return a Volume that never writes to the chip, and say whether it's one. |
| `save(path, bytes)` | Creates or replaces a file, all at once. |
| `open(path, mode)` | Opens a file to `:read`, `:update`, `:append` or `:replace` it. |
| `read`, `write`, `seek`, `position`, `size`, `resize` | Work on an open file. Nothing takes effect until it's synced. |
| `sync`, `close`, `discard` | Save the changes, save them and close, or forget them and close. |
| `make_directory`, `remove`, `rename` | Each happens completely or not at all. |
| `stat`, `list`, `next_entry`, `used_blocks` | Say what's on the volume. |
| `set_wear_limit(limit)`, `wear_limit` | Set and read how soon a busy directory moves to other blocks. |

If a call on an open file fails, the file is closed and its unsynced changes are forgotten, so half an
update is never saved. core/errors.stet lists the failures, and NOTES.md has the finer rules.

The volume may be changed during a listing. A file's name that's there throughout is given exactly once,
even if a rename replaces the file. Names that come or go meanwhile may be listed or not.

## How it works
- **A pair** is two blocks that hold a directory's entries. One of them has a *log*, to which each change is
  appended as a *commit* with a checksum. When that block fills, the entries are *compacted* into the other one
  (core/record.stet, core/log.stet, core/store.stet).
- **A directory** is a chain of pairs. It *splits*, by adding a pair, when its compacted entries would overfill
  half a block (core/directory.stet). It also has a *link* back to its entry in its parent (core/links.stet).
- **A file** is a list of blocks that point backward at power-of-two distances. A change builds new
  blocks beside the old, and one commit switches to them (core/skip_list.stet, core/draft.stet).
- **A rename** from one pair to another takes several commits. It's first noted in the root, so that the next
  mount can finish it if the power fails (core/renames.stet).
- **A move** copies a worn pair to free blocks, and one commit switches to the copy. Its subdirectories' links
  are then mended, by the next mount if the power fails first. Once the root has moved, blocks 0 and 1 are an
  *anchor* that only says where it is (core/moves.stet, volume/wear.stet).
- **Free blocks** are found by walking the tree through a bitmap of one buffer's size. The walk needs
  no stack (core/lookahead.stet, core/tree.stet). They're taken in turn round the chip, from one that
  each mount chooses at random when it first needs a block (core/sample.stet). After each lap, the next
  new pair chooses again, so that a regular job can't keep giving a busy directory the same blocks.

Below, a **wake** is a new mount and then one call, as when a device powers up, saves a counter and powers down.

## Mounting read-only
A bootloader, or a tool that inspects a chip, can call `mount_read_only`, so that nothing is ever programmed or
erased. It takes the same geometry, buffers and driver as `mount`.

- Reading, `stat`, listings and `used_blocks` give the answers that they would after `mount`. That holds
  even if the power failed during a rename or a move, which is left for the next `mount` to finish.
- `save`, `make_directory`, `remove`, `rename`, and `open` in any mode but `:read` fail with `:read_only`,
  before any other failure. Open files and listings carry on.
- `remount` stays read-only, even if it fails. To write, call `mount`. The wear limit has no effect.
- **It mounts even if directories below the root are damaged,** where `mount` fails with `:corrupt`. Whatever
  can be reached without the damaged part reads as usual. A call that needs that part fails with `:corrupt`,
  as `used_blocks` does, and later calls still work.

## Bad blocks
- **If a free block won't erase,** the call takes another, for a file, a new directory, a split or a move.
  It gets past 32 in a row. If it gives up, or only such blocks are free, it fails with `:flash_failed`,
  and never `:no_space`. A call whose move fails in that way has already taken effect.
- **If a free block won't program,** the call fails with `:flash_failed`. **Call `remount` on the same Volume,
  and try again.** That starts from another block at random, and the one that failed misses a turn.

## Wear
Wear is spread over the free blocks, wherever they lie, whether you restart often or never. A file takes new
ones when it changes, and a pair moves when it reaches the **wear limit**. What never changes stays where it is.

`volume.set_wear_limit(500)` takes a whole number of 4 or more. With `none`, nothing moves. The limit
isn't stored on the chip, so it's 100 after each `mount` or `format`, but `remount` keeps it.

A pair is due once either of its blocks has been erased that many times since the pair took it. It moves
at the end of the next call that writes to it, if eight blocks are free besides those that the call needs.
Otherwise the call goes ahead, and the pair stays due. Open files and listings carry on through a move.
A volume from a version without the limit mounts as it is, and its past erases count.

These erases are from bench/wear.stet, for 10,000 wakes on 256 blocks of 4 KiB.

| Call | Limit | Most worn block | Block 0 or 1 | Median block | All blocks |
|-|-:|-:|-:|-:|-:|
| Save /boots | none | 5,001 | 5,001 | 40 | 20,002 |
| | 100 | 333 | 125 | 43 | 20,152 |
| | 20 | 163 | 152 | 79 | 20,791 |
| | 4 | 837 | 837 | 93 | 25,000 |
| Save /a/b/boots, beside two subdirectories | none | 5,001 | 2 | 41 | 20,012 |
| | 100 | 340 | 2 | 44 | 20,262 |
| Rename between two directories | none | 5,002 | 5,002 | 0 | 30,012 |
| | 100 | 600 | 125 | 100 | 30,462 |

These are for 10,000 saves of /boots at the default limit, each after a mount, beside a file that never
changes. A pair gives each of its blocks 100 erases before it moves on, so chance puts some above their share.

| Blocks | The other file's bytes | Free blocks | Most worn block | An even share | Bytes read in a wake |
|-:|-:|-:|-:|-:|-:|
| 84 | 0 | 82 | 521 | 245 | 794 |
| 256 | 700,000 | 82 | 512 | 245 | 1,485 |
| 35 | 0 | 33 | 959 | 610 | 794 |
| 256 | 900,000 | 33 | 907 | 610 | 1,683 |
| 4,096 | 8,388,608 | 2,037 | 206 | 9 | 13,290 |
| 4,096 | 16,540,000 | 39 | 768 | 516 | 25,399 |
| 4,096 | 16,650,000 | 12 | 3,795 | 1,679 | 25,498 |

## What it costs
On x86-64, a `Volume<256, 2>` takes 3.7 KiB and a `Volume<64, 1>` 2.4 KiB. Saving and renaming files on
the first took 4.6 KiB of stack, and 5.9 KiB when a pair moved.

These counts are from bench/main.stet, for a 16 MiB chip with the example's block, program and buffer sizes.
Each job takes at most about a tenth of a second in memory, so on a real chip the flash sets the speed.

| Job | KiB read | KiB programmed | Erases |
|-|-:|-:|-:|
| Write an 8 MiB file | 8 | 8,226 | 2,058 |
| Read 16 bytes of it at 10,000 places | 2,691 | 0 | 0 |
| Append and sync 10,000 records of 32 bytes | 320 | 472 | 118 |
| Create 1,000 small files in one directory | 32,288 | 141 | 1,019 |
| Mount all that | 32 | 0 | 0 |

- A directory takes at least two blocks, and a file that isn't empty at least one.
- A write in the middle of a file copies the rest of it, and needs room for both versions. Going back
  to write again before a sync copies it again, but needs only one block more.
- An append copies the file's last block once after the file is opened, and again after each sync that
  ends partway through a program unit. So keep a log open, and make its records whole units. They
  line up if a unit is a power of two, and at most a sixteenth of a block.
- Finding a name reads through its directory.
- Taking the first block after a mount walks the tree once, or often twice if the chip has more blocks
  than a buffer has bits. With less than a tenth of the chip free, it may take more walks. Choosing again
  for a new pair costs the same.
- A move erases its two new blocks. It also commits to the pair that leads to it, and to each subdirectory in
  it, or to all of the directory's if it's the first pair. Each commit may take an erase, but sets off no move.
- A call that moves a pair walks the tree three or four times, and more if the free blocks are far apart. On a
  volume with no room, a due pair costs one walk after each mount, removal, rename or file that gets shorter.
  If it's open files that have taken the room, each write to the pair looks again.
- Once the root has moved, the volume uses two more blocks until it's formatted, and `used_blocks` counts them.
  No other move costs lasting space.

## Limits
The figures here are for the default wear limit, unless they say otherwise.

### Sizes and use
- A block has from 256 bytes to 1 MiB, and a file is smaller than 4 GiB. A name has at most 255 bytes, and at
  most half a block less 12.
- A chip has to keep one block size. If it doesn't, a power cut can let the old size find a stale root.
- Use a File or a Listing only with the Volume that it came from. `remount` closes the old Files, but with a new
  Volume from `mount`, an old File could reach a different file.
- Once anything has moved, don't go back to a version without the wear limit, which could mount a stale tree.
  Until then the format is the same.

### Uneven wear
- **Blocks 0 and 1 and idle subdirectories can be the most worn on a large chip,** even at the default limit.
  They take a commit at each move of the root or of their parent, and those commits don't move them. On 4,096
  blocks, 2,000,000 wakes erased blocks 0 and 1 about 5,150 times each, where an even share is 984. The same goes
  for a busy directory's idle parent. A lower limit makes this worse, so it isn't always better.
- **When cuts are common, a pair wears past the limit.** An erase counts only if the commit after it is finished,
  since the chip may keep no trace of one that a power cut follows. If nine wakes in ten lose power as they erase
  the root's block, it moves after about 1,000 erases. Set a lower limit if you expect that, as with a
  failing battery.
- **With less than a tenth of the chip free, wear may be less even,** as in the last row under [Wear](#wear). A
  mount chooses among a sample of up to 256 blocks, and if none of those is free, it favors a block that follows
  a long run of used ones. On a chip of 256 blocks or fewer, the sample has them all.
- **Wakes that commit nothing take the same blocks,** since a new `mount` chooses by what has been committed.
  That matters if every wake writes a file and then discards it, or loses power before the sync.

### Blocks that stay bad
- **One block that won't program can in time stop a busy directory's changes for good,** despite remounts. A new
  or moved pair only erases its second block at first, so a move can take the bad block without noticing. On 256
  blocks, that took from 3,564 to 84,942 wakes in eight tries.
- **A block that a directory already has isn't replaced,** and nor are blocks 0 and 1. If it's bad, the changes
  that need it keep failing with `:flash_failed`.
- **A new `mount` knows nothing of a refused program,** and may take the same block again. So a device that only
  restarts after `:flash_failed`, and never calls `remount`, can be stuck.
- **Bad blocks aren't remembered** beyond one turn. They count as free, and are tried again when their turn
  comes. So a file that's too large to fit between several blocks that won't program may keep failing.

### Bits that flip
- **File contents have no checksum,** so a flipped bit in a file is read back with no error.
- **A flipped bit in a file's pointer can make saves `:corrupt` until that file is removed,** since no block can be
  handed out while it's unknown which ones that file has. The error doesn't say which file it is.
- **A flipped bit in a directory's last commit can give a file another file's bytes, with no error.** A decayed
  log looks like a power cut, so the directory goes back to an earlier state, whose blocks may since have been
  reused. A read-only mount does the same, so a bootloader has to check its own image.
- **Torn bytes that read differently from one mount to the next can do the same.** Some raw flash allows that,
  since a half-programmed cell can read either way. On such a chip, hold the power up until a write that has
  begun is finished.
- **A cut and one flipped bit can make a used chip `:not_formatted`, which the example answers by formatting it.**
  That happens if the cut comes while block 0 or 1 is being erased, and the bit is in the other's header. If your
  files matter, format only when you know that the chip is new.
- **A read-only mount is `:corrupt` if the root is damaged,** and may be if a cut-off rename involves a damaged
  directory. Its `used_blocks` is also `:corrupt` if two directories, one inside the other, both still link to
  where their parents were before a move. `mount` repairs that, and power cuts alone can't cause it.

## What's proved
The proofs hold for any geometry, and whatever the chip returns. They're checked for a few buffer
sizes, which include those of the demo and the benchmarks. None of them follows a byte onto the chip
and back, so all that depends on reading what was written is only tested. **That includes surviving a
power cut, never programming a byte twice, and never handing out a block that's in use.**

These four are proved of whole calls:

- **No hang.** Every call that uses the chip ends, if the driver's calls do. That sets no limit on how
  long it takes.
- **No crash.** No index, sum or contract in the Volume's code can fail, given a buffer size that
  `format` and `mount` accept. That assumes that a few 64-bit counts, and the running total of a pair's
  entries, don't overflow. Those are checked at run time. RamFlash isn't covered, and panics on purpose.
- **No heap.** A program that makes every kind of call and moves pairs, with a driver that has no heap,
  never allocates (bench/no_heap.stet).
- **Read-only.** A read-only mount never asks the chip to program or erase, even if it fails. Nor does any
  call on the Volume that it returns, and none makes that Volume writable. The five calls that would change
  it fail with `:read_only`, and leave it and its open files as they were. A Volume from `mount` or `format`
  is never read-only. That the answers match an ordinary mount's is only tested.

The rest are proved of single steps inside a call. **That a call takes the right steps is only tested,**
such as that `sync`, `close` and `save` go on to commit, or that a call makes the moves that it chose.

- **Programming once.** Each block is programmed through a *writer*, which sends the bytes that it was
  given, in order, skips none and never goes back. A writer starts only on a block whose erase succeeded,
  once for each erase, or to add to a directory's log that has this mount's number. That number is higher
  than any that the mount saw. It's only tested that the mount sees every pair, that adding to a log
  starts at its real end, and that no writer is copied.
- **Syncing.** A file is committed only when none of its bytes still wait in its buffer. A file that's
  marked as changed counts as synced only once a whole commit has been sent to the chip. It's only
  tested that changes are marked, that all the file's bytes reached the chip, and that the commit says the
  right thing.
- **Compaction** erases the pair's other block, and not the one that has its entries.
- **Free blocks.** The allocator never returns a block that's been marked as used, or handed out, since its
  bitmap was last cleared. The tree is walked after each clearing. It says that there's no space only once
  that search has seen every block marked. Adding bytes to a file erases only the block that the allocator
  has just returned. It's only tested that the marked blocks are just those in use, and that blocks are
  chosen evenly.
- **Bad blocks.** Taking a block erases only those that the allocator has just returned, and never fails
  with `:no_space` once one has refused. It's only tested that it goes on to a good one.
- **Half a block.** A new entry is offered a pair only if that stays within half a block, and a split only
  if no pair that was read has room. A rename to a new name in the same directory stays in its pair just
  when it fits. These go by a running total of the pair's entries. It's only tested that the total matches
  the chip, that the entry goes where it was offered, and that a rename onto an existing name fits.
- **Choosing what moves.** Of the pairs that a call says it will write, just those whose headers have
  reached the wear limit are chosen, and only if the check for room passes. With no limit, none is. A mount
  never starts a move. It's only tested that a call names the right pairs, that a header matches the chip's
  real erases, and that the check for room is right.
- **Moving.** A move is begun for each chosen pair, unless finding blocks or an earlier move fails. The copy
  goes to the two blocks that were taken last, erases no others, and is finished before the move commits to any
  other pair. Making the moves fails only with `:flash_failed`. It's only tested that those two blocks are
  free, that the copy holds all that the pair did, and that the directory then switches to it.
- **A file's bytes.** Each position has its own spot, which is inside a block and clear of its pointers.
  Each step of a seek takes the longest pointer that its block has and that doesn't overshoot. It's only
  tested that a write puts each byte in its spot, and that the pointers lead to the right blocks.
- **A directory record** decodes to what was encoded. Its name and its commit's checksum are only tested.

`stet add` still counts some guards and loops, since it doesn't use the claims that rule them out.

## What's tested
- **Power cuts.** Saves, appends, edits, renames, removals and splits are cut at every write, with five
  kinds of tear, and again at every write of the recovery. The whole tree has to be as it was before
  the call or after it, and a cut-off save has to stay so while the free blocks are reused. Long random
  runs have cuts too, on chips of many shapes and erased values. In all of these, torn bytes read the
  same every time.
- **Cuts during a move.** The same goes for saves that move a nested directory, each pair of a chain, and
  the root for the first and second time, and for a rename that moves four pairs.
- **Read-only mounts.** After a cut at each write of those calls, and of their recovery, one has to give the
  same tree, order of listing and count of blocks as the ordinary mount that follows. They're also compared
  with the model, and tried on damaged and older chips, behind a driver that panics at any write.
- **Damaged subdirectories.** Bits are flipped in each subdirectory of random trees, and a read-only mount has
  to read all that's outside it. When one pair of a chain is lost, just the calls that need it have to fail.
- **Wear.** With plenty of room, random calls have to move just the due pairs that they write to, going by
  the chip's own counts. The root is tried with seven and with eight blocks to spare, and with nine wakes in
  ten cut off. The tests of listings, results, space and damage below also run with a limit of 4.
- **Restarts.** On random layouts with a tenth or more free, and with wakes that save to any set of
  directories, no free block may get over three times its share of the erases. That's tried for files and
  for moving pairs, with buffers of 1 to 256 bytes. Runs of 10,000 wakes beside large files have limits on
  their erases and reads, and the choice of a first block is tried on chips up to the largest.
- **No restarts.** The same limit of three times a share holds for moves, new directories and splits, on each
  count of free blocks from 16 to 63. test/long_runs.stet has limits for runs of up to a million saves.
- **Bad blocks.** Random calls meet eight blocks in a row that won't erase, and the power fails during some.
  Each kind of call is tried with just enough good blocks, and with too few, and is retried among blocks
  that won't program. test/long_runs.stet makes 3,000 wakes beside each block of a chip in turn.
- **Older volumes.** Given its choice of blocks and no limit, sample chips get the very bytes that the version
  without a limit gave them. They then mount and move, even with a rename cut off.
- **Formats.** After runs of cut-off formats that change the count of blocks or the program size, what
  mounts has to be the whole old volume or empty. After a whole format, only its geometry mounts.
- **No byte is programmed twice.** RamFlash panics if one is, even after a cut that left no trace, or
  after a bit of the root's log has flipped or been misread.
- **Listings** are compared with the model while random calls change the tree, and replace the listed files.
- **Results.** Random calls with several open files are compared with a plain model, on chips of many
  shapes. Afterward one file has to be able to fill every block, which shows that none was lost.
- **Space.** When one of those calls is refused for space, the test counts the blocks that it takes to
  read every file back, and those that the call erased. Too few may be left for the call.
- **Half a block.** Each way of adding an entry is tried where it just fits, and at one byte more. The
  random and power-cut tests add up each pair's entries on the chip.
- **Limits.** A tree can be as deep as the chip has room for, and a file of 4 GiB less a byte works on
  the largest chip.
- **Damage.** Flipped bits, forged records and reads that differ from time to time cause no panic or
  endless loop, on eight geometries.

## Working on it
tinyfs.stet has the Volume and its mounts, and volume/ has the rest of its calls. They're built on core/, as
[How it works](#how-it-works) describes. Before you add a call that changes the tree, read volume/changes.stet.
The tests of whole calls are in tests/, by subject, and slow/readme.sh runs the example above.

`stet test` runs the tests. A change has to pass `stet prove --thorough` and `stet test --thorough --scripts`,
which take a few minutes each.
