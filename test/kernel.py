"""What several scripts ask of the kernel."""
import ctypes, os, struct

ACCESS, OPEN, CLOSE_NOWRITE, IS_FOLDER, ALL_EVENTS = 0x1, 0x20, 0x10, 0x4000_0000, 0xFFF

libc = ctypes.CDLL(None, use_errno=True)


class Watcher:
    """Watches each folder of a tree, and the entries in it, by inotify."""

    def __init__(self, top, mask=ALL_EVENTS):
        folders = [folder for folder, _, _ in os.walk(top)]
        self.queue = libc.inotify_init1(os.O_NONBLOCK | os.O_CLOEXEC)
        self.folders = {libc.inotify_add_watch(self.queue, os.fsencode(folder), mask): folder for folder in folders}
        assert self.queue >= 0 and -1 not in self.folders, os.strerror(ctypes.get_errno())

    def events(self):
        """Returns the path and the mask of each event since the last call."""
        found = []
        while True:
            try:
                rest = os.read(self.queue, 1 << 16)
            except BlockingIOError:
                return found
            while rest:
                watch, mask, _, size = struct.unpack_from("iIII", rest)
                name = os.fsdecode(rest[16 : 16 + size].rstrip(b"\0"))
                found.append((os.path.join(self.folders[watch], name), mask))
                rest = rest[16 + size :]
