part of route

// A folder's path and a slash, or nothing for the top.
spec fn is_prefix(bytes: [u8]) -> Bool { bytes.is_empty() or bytes[bytes.size - 1] == '/' }

// The path without its last name.
spec fn prefix_of(path: [u8]) -> [u8] {
  opaque

  claim is_prefix(result) and result.size <= path.size

  if is_prefix(path) { path } else { prefix_of(path[..path.size - 1]) }
}

spec fn is_among(path: [u8], prefix: [u8], names: [Name]) -> Bool {
  any name in names { path == prefix + name }
}

spec fn has_no_repeats<T: Exact + Equal>(items: [T]) -> Bool {
  every j in 0..items.size {
    every i in 0..j { items[i] != items[j] }
  }
}

// So entries of different folders have different paths.
proof fn splits_back(prefix: [u8], name: [u8]) {
  require is_prefix(prefix), not name.has('/')
  claim prefix_of(prefix + name) == prefix

  if name.size > 0 { splits_back(prefix, name[..name.size - 1]) }
}
