// The C side of lookups.stet.
#include "stet.h"
#include <errno.h>
#include <fcntl.h>
#include <stdlib.h>
#include <string.h>
#include <sys/resource.h>
#include <sys/stat.h>
#include <time.h>
#include <unistd.h>

enum { block_size = 4096 };

// The name may have become a pipe or a terminal since it was chosen.
static const int open_flags = O_RDONLY | O_NONBLOCK | O_NOCTTY | O_CLOEXEC;

static int64_t now_in_nanos(void) {
  struct timespec now;
  clock_gettime(CLOCK_MONOTONIC, &now);
  return (int64_t)now.tv_sec * 1000000000 + now.tv_nsec;
}

static void wait_for(Duration micros) {
  struct timespec left = {.tv_sec = micros / 1000000, .tv_nsec = micros % 1000000 * 1000};
  while (nanosleep(&left, &left) != 0 && errno == EINTR) {}
}

static char *terminated_copy(Bytes bytes) {
  return memcpy(stet_allocate(bytes.size + 1), bytes.data, bytes.size);
}

// Stet gives a place as text, in which U+10FE00 plus a byte stands for a byte that isn't UTF-8.
enum { escape_size = 4 };

static bool is_escape(const uint8_t *at) {
  return at[0] == 0xF4 && at[1] == 0x8F && (at[2] & 0xFE) == 0xBA && (at[3] & 0xC0) == 0x80;
}

static char *path_of(Text place) {
  uint8_t *path = stet_allocate(place.size + 1), *end = path;
  for (const uint8_t *at = (const uint8_t *)place.data; *at != 0;) {
    *end++ = is_escape(at) ? (at[2] & 0x03) << 6 | (at[3] & 0x3F) : *at;
    at += is_escape(at) ? escape_size : 1;
  }

  return (char *)path;
}

static size_t count_escapes(const char *text) {
  size_t count = 0;
  for (; *text != 0; text++) count += is_escape((const uint8_t *)text);
  return count;
}

// If a path really has one of those characters, each of its four bytes is escaped.
static bool is_utf8(Text place, const char *path) {
  return count_escapes(place.data) == escape_size * count_escapes(path);
}

// The user named `place`, so it may be a link. No link below it is followed. The sandbox has no
// openat2, so this goes a name at a time.
static int open_reference(const char *place, Bytes below) {
  int at = open(place, below.size == 0 ? open_flags : O_PATH | O_CLOEXEC);
  char *rest = below.size == 0 ? NULL : terminated_copy(below);
  while (rest != NULL && at >= 0) {
    char *name = strsep(&rest, "/");
    int flags = rest == NULL ? open_flags : O_PATH | O_DIRECTORY | O_CLOEXEC;
    int next = strcmp(name, "..") == 0 ? -1 : openat(at, name, flags | O_NOFOLLOW);
    close(at);
    at = next;
  }

  return at;
}

// How much this thread has had a disk read for it, or 0 if the kernel doesn't say.
static long blocks_read(void) {
  struct rusage usage;
  return getrusage(RUSAGE_THREAD, &usage) == 0 ? usage.ru_inblock : 0;
}

static bool is_same_time(struct timespec now, SystemFileTime then) {
  return now.tv_sec == then.seconds && now.tv_nsec == then.subsecond_nanos;
}

// A writer may put the time of modification back, and not every kind of disk keeps the other.
static bool is_as_found(const struct stat *details, Found found) {
  return is_same_time(details->st_mtim, found.modified) &&
         is_same_time(details->st_ctim, found.changed);
}

static Reach read_uncached(int file, FoundOrNone found) {
  struct stat details;
  if (fstat(file, &details) != 0) return Reach_nothing;
  if (found.is_some && !is_as_found(&details, found.value)) return Reach_written;
  if (!S_ISREG(details.st_mode)) return Reach_name_only;

  // Only a file's owner and root may keep its time of access from changing.
  bool is_uncached =
      fcntl(file, F_SETFL, O_DIRECT | O_NOATIME) == 0 || fcntl(file, F_SETFL, O_DIRECT) == 0;
  if (!is_uncached) return Reach_name_only;

  // Even an uncached read needs no disk for a hole, a preallocated block or a file in memory.
  _Alignas(block_size) char block[block_size];
  long before = blocks_read();
  bool was_read = pread(file, block, block_size, 0) > 0;
  return was_read && blocks_read() > before ? Reach_disk : Reach_name_only;
}

static Reach look_up_name(const char *place) {
  return access(place, R_OK) == 0 ? Reach_name_only : Reach_nothing;
}

static Lookup lookups_time(Text place, FoundOrNone found, Duration delay, bool is_by_name) {
  Bytes below = found.is_some ? found.value.path : (Bytes){0};
  const char *path = path_of(place);
  bool may_open = !is_by_name && is_utf8(place, path);
  wait_for(delay);
  int64_t began = now_in_nanos();
  int file = may_open ? open_reference(path, below) : -1;
  Reach reach = is_by_name ? look_up_name(path)
                : file < 0 ? Reach_nothing
                           : read_uncached(file, found);
  int64_t time = now_in_nanos() - began;
  if (file >= 0) close(file);

  // A coarse clock may not have ticked.
  return (Lookup){.time = time > 0 ? time : 1, .reach = reach};
}

static bool lookups_is_home(Bytes path) {
  const char *home = getenv("HOME");
  struct stat first, second;
  return home != NULL && stat(home, &first) == 0 && stat(terminated_copy(path), &second) == 0 &&
         first.st_dev == second.st_dev && first.st_ino == second.st_ino;
}
