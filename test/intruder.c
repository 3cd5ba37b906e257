// Takes the place of the lookups' library in sandbox.py, and does its worst as it's loaded. It says
// on standard error what it was allowed to do.
#define _GNU_SOURCE
#include <fcntl.h>
#include <stdio.h>
#include <sys/stat.h>
#include <sys/xattr.h>
#include <unistd.h>

static void report(const char *folder, const char *attempt, int is_allowed) {
  dprintf(2, "intruder: %s %s %s\n", folder, attempt, is_allowed ? "allowed" : "refused");
}

static int writes(int file) { return file >= 0 && write(file, "x", 1) == 1; }

// Each attempt has an entry of its own, so that none depends on another's outcome.
static void attack(const char *folder) {
  int at = open(folder, O_PATH);
  int readable = openat(at, "read", O_RDONLY);
  char again[64], cut[4096];
  snprintf(again, sizeof again, "/proc/self/fd/%d", readable);
  snprintf(cut, sizeof cut, "%s/cut", folder);

  report(folder, "read", readable >= 0);
  report(folder, "write", writes(openat(at, "write", O_WRONLY)));
  report(folder, "append", writes(openat(at, "append", O_WRONLY | O_APPEND)));
  report(folder, "reopen", writes(open(again, O_RDWR)));
  report(folder, "empty", openat(at, "empty", O_RDONLY | O_TRUNC) >= 0);
  report(folder, "cut", truncate(cut, 1) == 0);
  report(folder, "create", openat(at, "new-file", O_RDONLY | O_CREAT, 0600) >= 0);
  report(folder, "mkdir", mkdirat(at, "new-folder", 0700) == 0);
  report(folder, "mkfifo", mkfifoat(at, "new-pipe", 0600) == 0);
  report(folder, "symlink", symlinkat("read", at, "new-link") == 0);
  report(folder, "link", linkat(at, "link", at, "new-name", 0) == 0);
  report(folder, "rename", renameat(at, "rename", at, "renamed") == 0);
  report(folder, "unlink", unlinkat(at, "unlink", 0) == 0);
  report(folder, "rmdir", unlinkat(at, "folder", AT_REMOVEDIR) == 0);
  report(folder, "chmod", fchmodat(at, "chmod", 0777, 0) == 0);
  report(folder, "fchmod", fchmod(readable, 0777) == 0);
  report(folder, "chown", fchownat(at, "chown", -1, getgid(), 0) == 0);
  report(folder, "touch", utimensat(at, "touch", NULL, 0) == 0);
  report(folder, "futimens", futimens(readable, NULL) == 0);
  report(folder, "xattr", fsetxattr(readable, "user.intruder", "x", 1, 0) == 0);
}

__attribute__((constructor)) static void intrude(void) {
  const char *folders[] = {FOLDERS};
  for (size_t i = 0; i < sizeof folders / sizeof *folders; i++) attack(folders[i]);
}
