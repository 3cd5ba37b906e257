// These tests call the real library.
import grants

fn reach_of(below: Str, is_by_name: Bool = false) -> Reach {
  :ok(lookup) =
    Lookups.time(grants.readable("testdata/top"), below, 1ms, is_by_name) else panic("no answer")
  lookup.reach
}

test "a file is found, and a folder is only opened" {
  expect reach_of("menu") != :nothing  // Not every kind of disk has uncached reads.
  expect reach_of("") == :name_only
}

test "a lookup by name never reaches the disk" {
  expect reach_of(each("", "menu"), is_by_name: true) == :name_only
}

test "a missing file, or one outside the folder, isn't reached" {
  expect reach_of("missing") == :nothing
  expect reach_of("../top/menu") == :nothing
}
