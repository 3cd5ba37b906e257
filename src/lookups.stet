// Times one reference lookup. It's in C for two reasons: a read has to bypass the page cache to
// feel how busy the disk is, and the library's own process keeps the priority that the program
// started with, so it waits as the server's other work does, and not as the walker does.
import grants

pub type Nanos = Int where 1 <= it <= 1 << 53

// How far a lookup got. It has only reached the disk if the kernel counted a read from one.
pub type Reach = disk | name_only | nothing

pub data Lookup { time: Nanos, reach: Reach }

pub port Lookups {
  // Waits for `delay`, and then opens the file or folder at `below` in `place`, or `place` itself
  // if `below` is empty. If it's a file, this reads its first block and throws that away.
  //
  // With `is_by_name`, it opens nothing, and only asks the system whether this user may read
  // `place`. The sandbox allows that anywhere.
  time(
    place: grants.Readable,
    below: [u8],
    delay: Duration,
    is_by_name: Bool,
  ) readonly within forever -> Lookup

  // Whether the path leads to the folder that HOME names. It's asked here because the program's own
  // limits keep it from looking at HOME.
  is_home(path: [u8]) readonly -> Bool
}
