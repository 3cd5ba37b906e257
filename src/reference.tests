import system { FileTime }

fn file(
  path: Str,
  modified: Int = 0,
  size: Int = 100,
  blocks: Int = 8,
  device: Int = 1,
) -> Finding {
  time = FileTime.from_seconds(modified)
  :entry(copy path.bytes, Metadata {
    kind: :file,
    size,
    blocks,
    device,
    mode: 0o644,
    user: 0,
    group: 0,
    links: 1,
    inode: 1,
    modified: time,
    changed: time,
    accessed: time,
  })
}

// Plays one round, and returns the target after it.
fn Reference.after(edit self, findings: [Finding], is_lost: Bool = false) -> Text {
  for finding in findings { @consider(finding) }
  previous = copy @target
  expect @review(is_lost) == (@target != previous)
  match @target {
    :named => "named"
    :top_folder => "top"
    :top_name => "name"
    :found(found) => found.path.utf8_lossy()
  }
}

test "the oldest file with data on the disk takes the folder's place" {
  var reference = Reference.new(is_named: false)
  expect reference.after([file("empty", size: 0), file("sparse", size: 1 << 20)]) == "top"
  expect reference.after([file("a", modified: 5), file("b", modified: 3), file("c", modified: 4)])
    == "b"
  expect reference.after([file("older", modified: 1)]) == "b"
}

test "it follows the walk to another disk" {
  var reference = Reference.new(is_named: false)
  expect reference.after([file("a")]) == "a"
  expect reference.after([file("b"), file("mount/c", modified: 9, device: 2)]) == "mount/c"
}

test "a named reference is kept until it's lost" {
  var reference = Reference.new(is_named: true)
  expect reference.after([file("a")]) == "named"
  expect reference.after([file("b")], is_lost: true) == "b"
  expect reference.after([], is_lost: true) == "top"
}

test "once it keeps to the folder's name, it picks no file" {
  var reference = Reference.new(is_named: each(false, true))
  reference.keep_to_name()
  expect reference.after([file("a")], is_lost: each(false, true)) == "name"
  expect reference.after([], is_lost: true) == "name"
}
