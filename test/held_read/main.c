// Makes one real lookup whose read is held up, as by a busy disk. Nothing else in it is delayed.
// Takes the place, the path below it and the milliseconds to hold, and prints the number of reads
// and the lookup's time in nanoseconds.
#define _GNU_SOURCE
#include <fcntl.h>
#include <stdio.h>
#include <unistd.h>

static int held_millis, reads;

static ssize_t held_pread(int file, void *block, size_t size, off_t at) {
  reads += 1;
  usleep(held_millis * 1000);
  return pread(file, block, size, at);
}

#define pread held_pread

// Not every kind of disk has uncached reads, and without them a lookup wouldn't read at all.
#undef O_DIRECT
#define O_DIRECT 0

#include "../../src/lookups.c"

static FoundOrNone find(const char *place, const char *below) {
  struct stat about;
  if (fstatat(open(place, O_PATH), below, &about, 0) != 0) return (FoundOrNone){.is_some = false};
  Found found = {
      .path = {(const uint8_t *)below, strlen(below)},
      .modified = {about.st_mtim.tv_sec, about.st_mtim.tv_nsec},
      .changed = {about.st_ctim.tv_sec, about.st_ctim.tv_nsec},
  };
  return (FoundOrNone){true, found};
}

int main(int count, char **arguments) {
  Text place = {arguments[1], strlen(arguments[1])};
  held_millis = atoi(arguments[3]);
  Lookup lookup = lookups_time(place, find(arguments[1], arguments[2]), 0, false);
  printf("%d %lld\n", reads, (long long)lookup.time);
}
