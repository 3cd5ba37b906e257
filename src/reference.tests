import system { FileTime }

fn file(
  path: Str,
  modified: Int = 0,
  size: Int = 100,
  blocks: Int = 8,
  device: Int = 1,
) -> Finding {
  time = FileTime.from_seconds(modified)
  :entry(copy path.bytes, Metadata {
    kind: :file,
    size,
    blocks,
    device,
    mode: 0o644,
    user: 0,
    group: 0,
    links: 1,
    inode: 1,
    modified: time,
    changed: time,
    accessed: time,
  })
}

// A file's name says how far a lookup of it gets.
fn reach_of(found: Found) -> Reach {
  if found.path.starts_with("private") { return :nothing }
  if found.path.starts_with("live") { return :written }
  if found.path.starts_with("cached") { :name_only } else { :disk }
}

// Plays one round, at whose end the lookups get as far as `reach`. Returns the target after it.
fn Reference.after(edit self, findings: [Finding], reach: Reach = :disk) -> Text {
  for finding in findings { @consider(finding) }
  previous = copy @target
  tried = @take_candidates(reach).map(found => Tried { file: found, reach: reach_of(found) })
  expect @review(reach, tried) == (@target != previous)
  match @target {
    :named => "named"
    :top_folder => "top"
    :top_name => "name"
    :found(found) => found.path.utf8_lossy()
  }
}

test "the oldest file with data on the disk takes the folder's place" {
  var reference = Reference.new(is_named: false)
  expect reference.after([file("empty", size: 0), file("sparse", size: 1 << 20)]) == "top"
  expect reference.after([file("a", modified: 5), file("b", modified: 3), file("c", modified: 4)])
    == "b"
  expect reference.after([file("older", modified: 1)]) == "b"
}

test "it follows the walk to another disk" {
  var reference = Reference.new(is_named: false)
  expect reference.after([file("a")]) == "a"
  expect reference.after([file("b"), file("mount/c", modified: 9, device: 2)]) == "mount/c"
}

test "it takes the oldest file that reaches the disk, or else one that opens" {
  var reference = Reference.new(is_named: false)
  expect reference.after([file("private")], reach: :name_only) == "top"
  expect reference.after([file("private"), file("cached")], reach: :name_only) == "cached"
  expect reference.after([file("cached too")], reach: :name_only) == "cached"
  found = [file("private"), file("cached"), file("new", modified: 2), file("old", modified: 1)]
  expect reference.after(found, reach: :name_only) == "old"
}

test "on another disk, it only leaves its file for one that opens" {
  var reference = Reference.new(is_named: false)
  expect reference.after([file("a")]) == "a"
  expect reference.after([file("private", device: 2)]) == "a"
  expect reference.after([file("cached", device: 2)]) == "cached"
}

test "however many files a round finds, it tries a few, and the oldest first" {
  var reference = Reference.new(is_named: false)
  for number in 0..1000 {
    reference.consider(file("{number}", modified: (number - 700).abs()))
  }

  files = reference.take_candidates(:name_only)
  expect files[0].path == "700" and max_spares <= files.size <= max_spares + 1
}

test "it passes over a file that's being written" {
  var reference = Reference.new(is_named: false)
  expect reference.after([file("live")], reach: :name_only) == "top"
  expect reference.after([file("live too"), file("a", modified: 1)], reach: :name_only) == "a"
}

test "a named reference is kept until it's lost" {
  var reference = Reference.new(is_named: true)
  expect reference.after([file("a")], reach: each(:disk, :name_only)) == "named"
  expect reference.after([file("b")], reach: :nothing) == "b"
  expect reference.after([], reach: :nothing) == "top"
}

test "once it keeps to the folder's name, it picks no file" {
  var reference = Reference.new(is_named: each(false, true))
  reference.keep_to_name()
  expect reference.after([file("a")], reach: each(Reach.all)) == "name"
  expect reference.after([], reach: :nothing) == "name"
}
