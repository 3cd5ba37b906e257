# Notes

## Open questions
There are none.

## Rules that always hold
1. The walker never does more operations in any one second than my ceiling, even after a pause.
2. When it has slowed my server by more than my limit, it slows down, whatever the deadline.
3. Every entry that stays in place is listed exactly once, whatever the pacing, unless `--one-disk` is
   given and it's below a folder on another disk. A resumed walk takes my word for what FILE has passed.
   If something can't be read, I'm told, and the inventory isn't called complete.
4. It doesn't take the blame for a slowdown that's just as bad while it pauses, and such slowness
   doesn't grind its pace down, however uneven it is.
5. The account of its delays adds up to the time that the walk took.
6. It changes none of my files, and follows no link out of my folder.
7. Any folder that I can read can be listed, wherever my home folder is.
8. The part that times the lookups is confined, and can write nothing.
9. Progress says "disk lookups" only if the disk is really being read.
10. In an unchanged tree, wherever and however often a walk is cut off and resumed, the inventory is
    byte for byte that of one unbroken walk.
11. A resumed walk is never called complete if any part of it couldn't read something.
12. Whatever the FILE of `--resume` holds, it never leads the walk out of my folder, or over my ceiling.
13. With `--one-disk`, it reads no folder on another disk.
14. A neighbor's timer can neither stop the walk nor hide its harm. Whatever its period, the walk behaves
    as it does when the same bursts come at random gaps.
15. It doesn't keep timing a file that it picked once that file is being written.
16. It never tells me to go on from an inventory that's shorter than the one I gave it. A last line with no
    line break isn't part of that inventory.

## Other rules
- An operation is opening a folder, reading one batch of its names, examining one entry, reading up to
  64 KiB of FILE, asking whether the top may be read, or one reference lookup. One may take a few system
  calls. Closing a file and printing don't count. Nor, at the start, do opening FILE and asking whether
  the folder is my home folder. In /proc, all of a folder's names come as one batch.
- If the folder itself can't be read, the walk doesn't start, fresh or resumed. It prints no inventory,
  and exits with 2. One that can be read but not searched is walked, and its entries have errors.
- A lookup reads one block of a file and throws it away, since looking up a name is answered from memory
  and wouldn't feel a busy disk. To keep it from reading any file, name a folder as the reference.
- The slowdown limit is on the walker's own share: how much longer the average lookup takes while it
  works than while it pauses. Slowness that's there in the pauses too is someone else's.
- It counts as chance, so the speed comes back, if the recent rounds' total is over the limit only
  through a stall or two, by no more than their scatter, or before there are 40 of them.
- When the deadline can't be met, the walker says so, and finishes late.
- When no disk can be timed, it says so, and walks on up to its ceiling.
- Where the lookups may not read the folder, it can't pick its own file, and they time the folder's
  name. README.md says where.
- If they may not read the named reference, as with a file in /dev/shm, but may read the folder, the
  walk doesn't begin. If they may read neither, it goes on with name lookups and says so, provided that
  the name can be looked up and I may read it.
- A named reference that's saved by replacing it, as editors do, counts as lost, unless it's in the
  folder that's walked. The file that the walk then picks may not be on that reference's disk.
- Paths are relative to the folder, which isn't listed itself. A folder's entries come in byte order,
  and then those of each subfolder.
- A byte of a name that isn't UTF-8 is written as the character U+10FE00 plus that byte, so two names
  never look the same.
- An entry that can't be examined has a line with `path` and `error`. A folder that can't be read
  keeps its own line, and gets one `unread` line, before those of any names that it did give. Both are
  named on standard error.
- An entry that's removed before it's examined isn't listed, and is counted as vanished.
- The named folder may be a link, but not an inherited descriptor such as /dev/fd/7. Without
  `--one-disk`, the walk enters other disks that are mounted below it, and a reference that it picked
  follows it there.
- A folder that's swapped for a link after it was listed counts as one that can't be read. But below a
  top folder that can't be opened, as in /proc, such a link is followed if it stays inside that folder.
- While its own reference doesn't reach the disk, it tries up to nine files after each round: the oldest
  that the round found, and then others at random. So where few files will do, finding one can take many
  rounds. If its file was written to in a round that found none, it tries those of the latest round that
  did. A named reference is kept for as long as it opens, even if it's emptied.
- On a kind of disk whose reads the kernel doesn't count, a file is still read and timed, but progress
  says "name lookups".
- If the named reference can't be opened at the start, the walk doesn't begin. If it's lost later, the
  walker says so and picks its own. If the lookups may not read the folder, it says that too after a
  round, and times its name.
- To walk the home folder itself it starts again, in the same process, with YIELDWALK_HOME set. `ps`
  then gives its short name as `exe` and shows one ended child, and the `STET_` variables no longer apply.
- If YIELDWALK_HOME is set, isn't empty and isn't the real path of my folder, it refuses to start, with
  exit code 2 and a message that names the variable. Another way to spell that folder, such as a
  relative path or a link, is refused too, but a `/./` in the path is ignored.
- If YIELDWALK_HOME is `/`, a folder above my home folder, or one in /dev, /proc or /sys, Stet refuses it
  before the program begins, with exit code 2 and no inventory. That message names only the value.
- Reading a folder, or a reference that belongs to someone else, may update its time of access.
- A fifth of the ceiling, from 1 to 50 a second, is kept for lookups, so the lowest ceiling is 2.
  Below a ceiling of 250, work and pauses last longer, to get as many lookups.
- The first stretch of work is of the usual length, and each later one from a quarter of that to one and
  three quarters. So lines of progress come at uneven times.
- A walk starts at no more than 200 operations a second. For a dozen rounds after causing a slowdown,
  it only creeps once it's near the pace that did so.
- The recent rounds start afresh when the lookups move to another reference.
- "Waiting, to keep my own slowdown under the limit" follows a round that was over it beyond chance, or
  recent rounds that are over it together. It goes on while the pace climbs back, unless a round gives
  another reason to wait. Any other waiting after a round that's over or near the limit is "waiting, in
  case a slowdown was mine".
- Someone else's slowdown is taken as the new normal after 400 rounds, which is about ten minutes.
- When a wait between two operations ends more than 2 ms late, the account puts the rest down to
  "waiting for a processor, or suspended". Time that's lost within a pause or an operation counts as
  part of that.
- The deadline counts from the start. Missing it doesn't change the exit code.
- The estimate takes each unopened folder to be like its siblings, so it's rough in an uneven tree.
- A folder's names are held in memory while it's examined, at about 75 MB for a million.
- At SIGINT, SIGTERM or SIGHUP it writes what it has and its account, and ends by that signal. If
  nobody is reading its output, Stet ends it after 5 s, with no account and perhaps half a line.
- If the lookups' process is killed during a lookup, the walk gives up with exit code 3. If the helper
  that starts that process is killed, Stet itself ends the walk, with 101.
- If it's started in the idle disk class, it stays there. If it can't lower its priority, it warns and
  goes on.

## Other rules for `--resume FILE`
- The folder that FILE's last line is in, or says is unread, is read again for the names that come
  later. If that fails, its `unread` line comes after the entries that FILE has of it. So in FILE such a
  line may be anywhere in its folder's turn.
- A line may be spelled as any JSON, but has just the members of its form, and a `kind` or an `error`
  that a walk can print. A path that no name could give, such as one with a NUL, isn't of any form.
- A line that's longer than any walk could print there is bad. That's over 1 MiB, plus six times the
  path of the folder that FILE has come to.
- If a read of FILE fails, it stops as it does at a bad line. No refusal prints an account.
- A folder that's still to be walked counts as vanished if it's now a file. Below a top folder that
  can't be opened, as in /proc, one that's now a link is followed if that stays inside the top.
- The folders above FILE's last line aren't read. The top is opened, and so is one for each 2,048 bytes
  of the path.
- No file that FILE lists is picked as the reference. So without `--reference`, the copying is paced by
  name lookups.
- A stop counts as "while copying" from the start until FILE's last byte has been read. With an empty
  FILE, none does.
- There's no finish estimate while it's copying. Progress gives the time left to copy, and only says
  "past the deadline" if the copying alone will be.
- It finds out where standard output goes from /dev/stdout, so it can't tell on a system without one.

## Other rules for `--one-disk`
- A folder's disk is checked when its turn comes, and that's when one on another disk is named. It's
  checked again once the folder is open, so one that's mounted on in between is opened but not read.
  Each check is an operation, and so is finding the top's disk.
- A folder that can't be opened, as in /proc, is read by its path. A disk that's mounted on it after
  the second check isn't noticed.
- An entry that can't be examined has no known disk, so it's unreadable as usual, even if it's a mount
  point. So is a folder whose check fails, or shows that it's now a link, even in /proc.
- It only picks a reference that has the top's device number. On an overlay whose files have other
  numbers than its folders, it takes `--reference` to time a disk.
- A resumed walk only names the folders on another disk whose turn FILE hasn't ended. In FILE the others
  look like empty folders, so it can't tell that FILE was made with `--one-disk`. Resumed without the
  option, it leaves out what's in those, and may still be complete.
- FILE's lines stand, even those below a folder on another disk, and its `unread` lines still count.
  The folders above its last line are checked too, from the top down. The first that's on another disk
  is named, and nothing more is listed below it.
