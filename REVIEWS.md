# Reviews

## 2027-01-09, of ae3f457
Two bugs. Neither lost an entry or listed one twice.

### Bugs
1. **It can pick a file that the server is writing as its reference, and then slows the server unseen.**
   - Input: `tmp/main live`, on ext4. The top has `orders.db`, of 64 KiB, and a server rewrites its first
     100 bytes every millisecond without syncing. `orders/` has 300 empty files, which fill the first
     round. `photos/` has 30,000 one-byte files from 2001.
   - Right: README.md says that it "picks an old file that it has found", and the spec that it stays out
     of the way. It should time one of the photos, at the latest once it has found them.
   - Seen: it picks `orders.db`, and `strace` shows it still reading that 20 s later. The disk then does
     45 writes a second, where it did none, and the server is slower, well over the limit of 20%. No
     round said "causing a slowdown", and 35 of the 39 said "clear". These are the server's writes in
     three runs:

     | | Average | 99th percentile | Disk writes a second |
     |-|-|-|-|
     | No walk | 18, 21, 21 µs | 42, 74, 51 µs | 0 |
     | `tmp/main live` | 24, 41, 32 µs | 312, 711, 534 µs | 45 |
     | With `--reference live/photos/0/0` | 17, 20, 15 µs | 41, 48, 38 µs | 0 |

     With SQLite as the server (`synchronous=off`), the disk did the same 45 writes a second, but the
     average insert was no slower.
2. **A top folder that may be written and searched, but not read, is walked and not refused.** This is minor.
   - Input: `drop`, with mode 0300, which holds `f` and `s/g`. Root needs to give up its right to read
     anything, as test/resume.py does. Run `tmp/main drop`, and then `tmp/main drop --resume part.jsonl`,
     where that has lines for `f`, the folder `s` and `s/a`.
   - Right: "access is denied", no output and exit code 2, as for modes 0000 and 0100. NOTES.md says "If
     the folder itself can't be read, it doesn't start, and prints nothing, as in a fresh walk."
   - Seen: the fresh walk prints `{"unread":".","error":"denied"}` and an account, and exits with 1. The
     resumed one copies the lines, adds `s/g`, says "Complete" and exits with 0.

### Known gaps that could hurt, for the owner to decide
- **Forgetting `--one-disk` on a resume.** A `--one-disk` inventory of /sys/fs, resumed without the option,
  says "Complete: listed 104 entries", where a fresh walk lists 317. With the option, it doesn't name
  `cgroup` again, so nothing in that run shows that a folder was left out. This is NOTES.md's open question.
- **Resuming with another folder's FILE.** A folder of 10,020 entries, resumed from an unrelated inventory
  of 5, says "Complete: listed 5 entries" and exits with 0. The only hint is "2 vanished during the walk".
- **Stopping while it's copying.** From a FILE of 10,020 lines, at `--ceiling 5`, a stop after 10 s left an
  empty result, and the advice "--resume can go on with it". README.md says to keep FILE, but the message
  doesn't, and a script that always moves the result over FILE would lose the earlier work.
- **A top that's renamed, or whose link is switched as in a deploy.** The inventory is whole, but no disk
  is timed from then on, and the pace keeps rising. A switched link gets a warning at once. After a rename,
  progress just says "name lookups" and "clear", and only the account says that they found nothing.

### Tried, with nothing found
- 100 random real trees against a model, with odd bytes in names, unreadable folders and paths longer than
  the system allows. Each was resumed at six cuts, with and without `--one-disk`, and gave the same bytes.
- Parts of /proc, all of /sys, and /dev and /sys/fs on one disk, against `find`. Sizes up to 2^63 - 1, and
  times before 1970 and up to that. Odd names for the top, no HOME, and the largest limits.
- Files that are saved by replacing them during the walk, on ext4 and tmpfs. The inventory inside its own
  folder. FILE as standard input or output, by a hard link, as a pipe, and piped into itself.
- Signals at many moments and to all of its processes, `nohup`, a storm of SIGSTOP and SIGCONT, and closed
  or full outputs. Beside a neighbor's disk writes, it listed 95% as much as with no limit.

Not tried: a walk of `/`, mounts of my own, network disks, or a disk that the walk itself saturates.

## 2027-01-09, a second look at the same code (ee0d242)
Two more bugs, both beside a neighbor that uses the disk on a timer. No entry was lost or listed twice.

### Bugs
1. **A neighbor's timed bursts can stop the walk for as long as they go on, and it blames itself.**
   - Input: `tmp/main big`, on ext4, where `big` has one old file of 8 KiB and 200 folders of 1,000 empty
     files. The tree is in the cache. Every 5 s by the clock, another process reads 2,000 MiB of an unrelated
     file in one `O_DIRECT` call, which holds up the disk for about 0.3 s. A lighter case is `--ceiling 200`,
     with 512 MiB (0.1 s) every 2 s. The neighbor pays no heed to the walk.
   - Right: it keeps about the speed that it has when the same bursts come at random times. The spec says
     that it judges "whether it is causing a slowdown or merely seeing one", and NOTES.md's rule 4 that
     such slowness "doesn't grind its pace down, however uneven it is". README.md allows a crawl of a minute.
   - Seen: the bursts keep landing in the work and never in a pause, and the pace falls to 0 or 1 a second
     and stays there. These are three walks at a time, started 0.7 s apart:

     | | Bursts on the timer | The same, with random gaps of 0.5 to 1.5 times that |
     |-|-|-|
     | Defaults, stopped at 8 min | **23,325** and **29,366** entries, and one walk complete | All 200,201, in 6m06s to 6m25s |
     | `--ceiling 200`, stopped at 4 min | **1,669**, **1,673** and 28,209 | 19,889 to 21,200 |

     The first of those listed 209 entries in its last 5½ minutes, said "about 54h42m left", and put 4m57s
     down to "my own slowdown". The one with 1,669 listed nothing after 49 s. It called 96 rounds in a row
     "over the slowdown limit" at a pace of 0, and put 1m58s down to its own slowdown. A walk on its own
     stopped too, in one run of each case. With stalls of 0.18 s every 5 s, or with two readers sharing the
     burst, a walk with the defaults didn't.
2. **Started at another moment, the same neighbor hides the walk's real harm, and it keeps full speed.**
   - Input: `tmp/main aud --reference orders --ceiling 200`, where `aud` has 150 folders of 100 empty ones.
     The server is that of test/real_load.py: when a folder is opened, it rewrites 128 MiB of `orders`.
     The neighbor is the lighter one above, and the walk starts about 0.2 s before one of its bursts.
   - Right: it slows down, by NOTES.md's rule 2. It does so without the neighbor, to under 30 a second, and
     with bursts at random times, to under 40.
   - Seen: in two runs of 100 s the pace stayed at or near its highest, 160 a second, and 38 and 37 of the
     49 rounds said "clear". Another process read `orders` at random times, bursts included. Its average
     went from 0.8 and 0.9 ms before the walk to 4.5 and 4.4 ms during it, where the limit is 20%.

### Known gaps that could hurt, for the owner to decide
- **Harm that outlasts the pause counts as someone else's.** NOTES.md says so of any slowness that's in the
  pauses too. I had that server queue one rewrite of 512 MiB for each folder that's opened, so that it fell
  behind. With the default limits and no neighbor, its reads went from 0.1 ms to 37 ms. In two runs of
  100 s the walk stayed near its starting pace, and 51 and 53 of the 60 rounds said "seeing a slowdown
  that isn't mine". With 256 MiB it backed off in one run of two. The load is made up, but a scanner or an
  audit log that queues its work could act like it.

### Tried, with nothing found
- The estimate, in six shapes of even tree. It was within about 3 s once the pace had risen. Before that
  it's up to six times too long, and says "past the deadline" of 2m for a walk that takes 50 s.
- A folder of a million files, with a ceiling of a million. A process that ends while its /proc is walked.
- Names that really hold the characters from U+10FE00 on, beside the bytes that those stand for, fresh and
  resumed. Line breaks and escapes in names on standard error. Pipes, sockets and folders with mode 0400.
- FILE with CRLF, a byte order mark, a tail of NULs, a repeated member, or the same inventory twice.
- `link/..` and the empty path as the folder, `--reference=PATH`, no environment, an ignored SIGCHLD, a
  deleted working folder, few open files, and starting through a link or PATH to walk the home folder.
- A slow, non-blocking pipe for both outputs. Under `ulimit -f` of 100 KiB or less it panics at the start,
  with "too many open files". I don't count that, since 1 MiB is enough.

Still not tried: a walk of `/`, mounts of my own, network disks, or a disk that the walk itself saturates.
