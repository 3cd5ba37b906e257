# Reviews

## 2027-01-09, of ae3f457
Two bugs. Neither lost an entry or listed one twice.

### Bugs
1. **It can pick a file that the server is writing as its reference, and then slows the server unseen.**
   - Input: `tmp/main live`, on ext4. The top has `orders.db`, of 64 KiB, and a server rewrites its first
     100 bytes every millisecond without syncing. `orders/` has 300 empty files, which fill the first
     round. `photos/` has 30,000 one-byte files from 2001.
   - Right: README.md says that it "picks an old file that it has found", and the spec that it stays out
     of the way. It should time one of the photos, at the latest once it has found them.
   - Seen: it picks `orders.db`, and `strace` shows it still reading that 20 s later. The disk then does
     45 writes a second, where it did none, and the server is slower, well over the limit of 20%. No
     round said "causing a slowdown", and 35 of the 39 said "clear". These are the server's writes in
     three runs:

     | | Average | 99th percentile | Disk writes a second |
     |-|-|-|-|
     | No walk | 18, 21, 21 µs | 42, 74, 51 µs | 0 |
     | `tmp/main live` | 24, 41, 32 µs | 312, 711, 534 µs | 45 |
     | With `--reference live/photos/0/0` | 17, 20, 15 µs | 41, 48, 38 µs | 0 |

     With SQLite as the server (`synchronous=off`), the disk did the same 45 writes a second, but the
     average insert was no slower.
2. **A top folder that may be written and searched, but not read, is walked and not refused.** This is minor.
   - Input: `drop`, with mode 0300, which holds `f` and `s/g`. Root needs to give up its right to read
     anything, as test/resume.py does. Run `tmp/main drop`, and then `tmp/main drop --resume part.jsonl`,
     where that has lines for `f`, the folder `s` and `s/a`.
   - Right: "access is denied", no output and exit code 2, as for modes 0000 and 0100. NOTES.md says "If
     the folder itself can't be read, it doesn't start, and prints nothing, as in a fresh walk."
   - Seen: the fresh walk prints `{"unread":".","error":"denied"}` and an account, and exits with 1. The
     resumed one copies the lines, adds `s/g`, says "Complete" and exits with 0.

### Known gaps that could hurt, for the owner to decide
- **Forgetting `--one-disk` on a resume.** A `--one-disk` inventory of /sys/fs, resumed without the option,
  says "Complete: listed 104 entries", where a fresh walk lists 317. With the option, it doesn't name
  `cgroup` again, so nothing in that run shows that a folder was left out. This is NOTES.md's open question.
- **Resuming with another folder's FILE.** A folder of 10,020 entries, resumed from an unrelated inventory
  of 5, says "Complete: listed 5 entries" and exits with 0. The only hint is "2 vanished during the walk".
- **Stopping while it's copying.** From a FILE of 10,020 lines, at `--ceiling 5`, a stop after 10 s left an
  empty result, and the advice "--resume can go on with it". README.md says to keep FILE, but the message
  doesn't, and a script that always moves the result over FILE would lose the earlier work.
- **A top that's renamed, or whose link is switched as in a deploy.** The inventory is whole, but no disk
  is timed from then on, and the pace keeps rising. A switched link gets a warning at once. After a rename,
  progress just says "name lookups" and "clear", and only the account says that they found nothing.

### Tried, with nothing found
- 100 random real trees against a model, with odd bytes in names, unreadable folders and paths longer than
  the system allows. Each was resumed at six cuts, with and without `--one-disk`, and gave the same bytes.
- Parts of /proc, all of /sys, and /dev and /sys/fs on one disk, against `find`. Sizes up to 2^63 - 1, and
  times before 1970 and up to that. Odd names for the top, no HOME, and the largest limits.
- Files that are saved by replacing them during the walk, on ext4 and tmpfs. The inventory inside its own
  folder. FILE as standard input or output, by a hard link, as a pipe, and piped into itself.
- Signals at many moments and to all of its processes, `nohup`, a storm of SIGSTOP and SIGCONT, and closed
  or full outputs. Beside a neighbor's disk writes, it listed 95% as much as with no limit.

Not tried: a walk of `/`, mounts of my own, network disks, or a disk that the walk itself saturates.
