"""What several scripts ask of the kernel."""
import ctypes, mmap, os, resource, stat, struct, tempfile

ACCESS, OPEN, CLOSE_NOWRITE, IS_FOLDER, ALL_EVENTS = 0x1, 0x20, 0x10, 0x4000_0000, 0xFFF

libc = ctypes.CDLL(None, use_errno=True)


class Watcher:
    """Watches each folder of a tree, and the entries in it, by inotify."""

    def __init__(self, top, mask=ALL_EVENTS):
        folders = [folder for folder, _, _ in os.walk(top)]
        self.queue = libc.inotify_init1(os.O_NONBLOCK | os.O_CLOEXEC)
        self.folders = {libc.inotify_add_watch(self.queue, os.fsencode(folder), mask): folder for folder in folders}
        assert self.queue >= 0 and -1 not in self.folders, os.strerror(ctypes.get_errno())

    def events(self):
        """Returns the path and the mask of each event since the last call."""
        found = []
        while True:
            try:
                rest = os.read(self.queue, 1 << 16)
            except BlockingIOError:
                return found
            while rest:
                watch, mask, _, size = struct.unpack_from("iIII", rest)
                name = os.fsdecode(rest[16 : 16 + size].rstrip(b"\0"))
                found.append((os.path.join(self.folders[watch], name), mask))
                rest = rest[16 + size :]


def obey_modes():
    """Root could read anything, so the programs that this starts lose the two rights that allow it."""
    drop_from_bounding_set, dac_override, dac_read_search = 24, 1, 2
    for right in [dac_override, dac_read_search] if os.geteuid() == 0 else []:
        assert libc.prctl(drop_from_bounding_set, right, 0, 0, 0) == 0


def child_of(pid):
    return int(open(f"/proc/{pid}/task/{pid}/children").read())


def is_on_disk(folder):
    """Whether an uncached read of a file there goes to a disk, and isn't answered from memory."""
    with tempfile.NamedTemporaryFile(dir=folder, buffering=0) as file:
        file.write(b"soup")
        before = resource.getrusage(resource.RUSAGE_SELF).ru_inblock
        try:
            with open(os.open(file.name, os.O_RDONLY | os.O_DIRECT), "rb", 0) as uncached:
                uncached.readinto(mmap.mmap(-1, 4096))
        except OSError:
            return False
        return resource.getrusage(resource.RUSAGE_SELF).ru_inblock > before


def snapshot(top):
    """All that's known of each entry, apart from its time of access."""
    paths = [top] + [os.path.join(folder, name) for folder, *names in os.walk(top) for name in sum(names, [])]
    return {path: describe(path) for path in paths}


def describe(path):
    about = os.lstat(path)
    contents = None
    if stat.S_ISREG(about.st_mode):
        with open(os.open(path, os.O_RDONLY | os.O_NOATIME), "rb") as file:
            contents = file.read()
    owner = about.st_mode, about.st_uid, about.st_gid
    return owner, about.st_ino, about.st_nlink, about.st_size, about.st_mtime_ns, about.st_ctime_ns, contents
