// These tests call the real library.
import grants

// Its times are never those of a real file. test/live_file.py has files that are as they were
// found.
fn reach_of(below: Str, is_by_name: Bool = false) -> Reach {
  time = FileTime.from_seconds(0)
  file = Found { path: copy below.bytes, device: 0, modified: time, changed: time }
  found = if below.is_empty() { none } else { some(file) }
  :ok(lookup) =
    Lookups.time(grants.readable("testdata/top"), found, 1ms, is_by_name) else panic("no answer")
  lookup.reach
}

test "a file is found, and a folder is only opened" {
  :ok(named) =
    Lookups.time(grants.readable("testdata/top/menu"), none, 1ms, false) else panic("no answer")
  expect named.reach is :disk | :name_only  // Not every kind of disk has uncached reads.
  expect reach_of("") == :name_only
}

test "a file that has changed since it was found isn't read" { expect reach_of("menu") == :written }

test "a lookup by name never reaches the disk" {
  expect reach_of(each("", "menu"), is_by_name: true) == :name_only
}

test "a missing file, or one outside the folder, isn't reached" {
  expect reach_of("missing") == :nothing
  expect reach_of("../top/menu") == :nothing
}
