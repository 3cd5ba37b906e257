// Times one reference lookup. It's in C for two reasons: a read has to bypass the page cache to
// feel how busy the disk is, and the library's own process keeps the priority that the program
// started with, so it waits as the server's other work does, and not as the walker does.
import grants
import system { FileTime }

pub type Nanos = Int where 1 <= it <= 1 << 53

// How far a lookup got. It has only reached the disk if the kernel counted a read from one.
pub type Reach =
  | disk
  | name_only
  | written  // the file has changed since the walk found it, so it wasn't read
  | nothing

// A file that the walk has found, with the times that it had then. An uncached read would make the
// kernel write out what a server has put in it since, and make that server wait.
pub data Found { path: List<u8>, device: Int, modified: FileTime, changed: FileTime }

pub data Lookup { time: Nanos, reach: Reach }

pub port Lookups {
  // Waits for `delay`, and then opens the file that was found in `place`, or else `place` itself.
  // If it's a file, this reads its first block and throws that away. It opens no `place` whose
  // path isn't UTF-8.
  //
  // With `is_by_name`, it opens nothing, and only asks the system whether this user may read
  // `place`. The sandbox allows that anywhere.
  time(
    place: grants.Readable,
    found: Found?,
    delay: Duration,
    is_by_name: Bool,
  ) readonly within forever -> Lookup

  // Whether the path leads to the folder that HOME names. It's asked here because the program's own
  // limits keep it from looking at HOME.
  is_home(path: [u8]) readonly -> Bool
}
