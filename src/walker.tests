import file_details
import io
import system { FakeDisk }
import unix

with Fs, Disk, FileInfo, FileControl = FakeDisk.new()

fn describe(finding: Finding) -> Text? {
  match finding {
    :entry(path, _) => system.decode_file_name(path)
    :unexamined(path, reason) => "unexamined {path.utf8_lossy()}: {reason.name}"
    :unread_folder(path, reason) => "unread {path.utf8_lossy()}: {reason.name}"
    :vanished => "vanished"
    :nothing => none
  }
}

// Walks the folder "top", and calls `before` with the number of each step.
fn walk_with(before: fn(Int) fails io.Error) -> List<Text> {
  var walker = Walker.new("top"), found = List<Text>(), steps = 0
  while not walker.is_finished() {
    before(steps)
    if describe(walker.step()) is some(line) { found.push(line) }
    steps += 1
  }

  found
}

fn walk() -> List<Text> {
  walk_with(_ => {})
}

fn add_files(paths: [Str]) {
  for path in paths { Fs.write_file("top/{path}", "x") }
}

test "a folder's entries come in order, and then its subfolders'" {
  add_files(["b/y", "b/x/deep", "c", "a/z"])
  expect walk() == ["a", "b", "c", "a/z", "b/x", "b/y", "b/x/deep"]
}

test "an empty folder has no entries" {
  io.make_folders("top")
  expect walk() == []
}

test "the top has to be a folder" {
  expect walk() fails io.Error { reason: :missing, .. }
  Fs.write_file("top", "x")
  expect walk() fails io.Error { reason: :not_folder, .. }
}

test "a top folder that can be neither opened nor listed is refused" {
  add_files(["a"])
  file_details.chmod("top", 0)
  expect walk() fails io.Error { reason: :denied, .. }
}

test "a link is listed but not followed" {
  add_files(["a"])
  Fs.write_file("outside/secret", "x")
  file_details.make_symlink("../outside", "top/link")
  expect walk() == ["a", "link"]
}

test "a folder that's swapped for a link isn't followed" {
  add_files(["a/x"])
  Fs.write_file("outside/secret", "x")
  swap_at = each(0..8)
  found = walk_with(step => if step == swap_at {
    io.rename("top/a", "moved")
    file_details.make_symlink("../outside", "top/a")
  })

  expect not found.has("a/secret")
}

test "nor is it followed from a top folder that couldn't be opened" {
  add_files(["a/x"])
  Fs.write_file("outside/secret", "x")
  Disk.open.answer_next(:failed(:denied))
  swap_at = each(0..8)
  found = walk_with(step => if step == swap_at {
    io.rename("top/a", "moved")
    file_details.make_symlink("../outside", "top/a")
  })

  expect not found.has("a/secret")
}

// Which folders can only be listed, as in /proc.
type Refused = no_folder | top_folder | subfolders | every_folder

fn is_refused(walker: Walker, refused: Refused) -> Bool {
  match walker.stage {
    :opening_top => refused is :top_folder | :every_folder
    :opening => refused is :subfolders | :every_folder
    :reading | :listing | :examining | :finished => false
  }
}

// The tree outside has the same names as the one inside, but its files are larger.
test "whatever is swapped for a link at any step, nothing outside is listed or examined" {
  set_time_limit(120s)
  for path in ["a/b/x", "a/c/x"] {
    add_files([path])
    Fs.write_file("outside/{path}", "secret")
  }

  for folder in ["", "a/", "a/b/", "a/c/"] { Fs.write_file("outside/{folder}secret", "secret") }
  file_details.make_symlink("../outside", "top/hop")

  swapped = each("a", "a/b", "a/c", "a/c/x")
  to_top = "../".repeat(swapped.count("/"))
  target = each("{to_top}../outside/{swapped}", "/here/outside/{swapped}", "{to_top}hop/{swapped}")
  refused = each(Refused.all)
  swap_at = each(0..18)

  var walker = Walker.new("top")
  while not walker.is_finished() {
    if walker.operations == swap_at {
      place = system.any_path("top/{swapped}")
      io.rename(place, "moved")
      file_details.make_symlink(system.any_path(target), place)
      expect io.stat(place) is not none  // The link does lead somewhere.
    }

    if is_refused(walker, refused) { Disk.open.answer_next(:failed(:denied)) }
    if walker.step() is :entry(path, details) {
      expect not path.ends_with("secret")
      expect details.kind != :file or details.size == 1
    }
  }
}

test "a name that the system gives twice is listed once" {
  add_files(["a", "b"])
  FileInfo.read_names.answer_next(:ok([unix.Entry { name: "a".bytes, kind: :file }]))
  expect walk() == ["a", "b"]
}

test "what can't be read is reported, and the walk goes on" {
  add_files(["a/x", "b/y", "c/z"])
  file_details.chmod("top/a", 0)
  file_details.chmod("top/b", 0o400)
  expect walk() == ["a", "b", "c", "unread a: denied", "unexamined b/y: denied", "c/z"]
}

test "names that were read before a failure are still listed" {
  add_files(["a"])
  found = walk_with(step => if step == 2 { FileInfo.read_names.answer_next(:failed(:other)) })
  expect found == ["unread .: other", "a"]
}

test "in an even tree, the estimate is close from the first leaf on" {
  for i in 0..5 {
    for j in 0..5 {
      for k in 0..40 { add_files(["{i}/{j}/{k}"]) }
    }
  }

  var walker = Walker.new("top"), totals = List<F64>()
  while not walker.is_finished() {
    if walker.step() is :entry(_, details) and details.kind is :file {
      totals.push(F64(walker.operations) + walker.operations_left())
    }
  }

  for total in totals { expect (total / F64(walker.operations) - 1.0).abs() < 0.01 }
}

table Name {
  a
  b
  c
}

fn path_of(names: [Name]) -> Text { names.map(name => name.name).join("/") }

// The folders a, b and c and the files named "stays" are there throughout. Others come and go.
test "whatever else changes, what stays is listed once" (
  folders: List<List<Name>>,
  changes: List<(List<Name>, Bool)>,
) {
  var stays = Set<Text>()
  io.make_folders("top")
  for names in folders {
    if names.is_empty() { continue }
    add_files(["{path_of(names)}/stays", "{path_of(names)}/passing/file"])
    stays.add("{path_of(names)}/stays")
    for depth in 1..=names.size { stays.add(path_of(names[..depth])) }
  }

  found = walk_with(step => if changes.get(step) is some((names, is_added)) {
    path = system.any_path("top/{path_of(names)}/passing")
    if is_added { io.make_folders("{path}/new") } else { io.remove_tree(path) }
  })

  for path in stays { expect found.has(path) }
  for line in found {
    expect line == "vanished" or found.count(other => other == line) == 1
  }

  expect not found.any(line => line.starts_with("un"))
}

// Stet won't open a folder in /proc, which may be the top or lie anywhere below it.
test "whichever folders can be listed but not opened, the walk finds the same" (
  folders: List<List<Name>>,
  refusals: List<Bool>,
) {
  set_time_limit(120s)
  Fs.write_file("outside/secret", "x")
  add_files(["file"])
  for number, names in folders {
    if names.is_empty() { continue }
    add_files(["{path_of(names)}/file"])
    file_details.make_symlink("/here/outside", system.any_path("top/{path_of(names)}/link{number}"))
  }

  expected = walk()
  var walker = Walker.new("top"), found = List<Text>(), left = copy refusals
  while not walker.is_finished() {
    if walker.stage is :opening_top | :opening and left.pop() == true {
      Disk.open.answer_next(:failed(:denied))
    }

    if describe(walker.step()) is some(line) { found.push(line) }
  }

  expect found == expected
}

test "a folder that became a link is unreadable, unless the link stays in an unopened top" {
  add_files(["a/x", "b/y"])
  is_top_refused = each(false, true)
  if is_top_refused { Disk.open.answer_next(:failed(:denied)) }
  found = walk_with(_ => if FileInfo.stat.calls.size == 2 and not Fs.files.has("moved/x") {
    io.rename("top/a", "moved")
    file_details.make_symlink("b", "top/a")
  })

  expect found == ["a", "b", if is_top_refused { "a/y" } else { "unread a: denied" }, "b/y"]
}
