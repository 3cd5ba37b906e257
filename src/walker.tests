import file_details
import io
import json
import system { FakeDisk }
import unix

with Fs, Disk, FileInfo, FileControl = FakeDisk.new()

fn describe(finding: Finding) -> Text? {
  match finding {
    :entry(path, _) => system.decode_file_name(path)
    :unexamined(path, reason) => "unexamined {path.utf8_lossy()}: {reason.name}"
    :unread_folder(path, reason) => "unread {path.utf8_lossy()}: {reason.name}"
    :other_disk(path) => "not entering {path.utf8_lossy()}"
    :copied(copied) => "copied {copied.record.path().utf8_lossy()}"
    :vanished => "vanished"
    :nothing => none
  }
}

// Walks the folder "top", and calls `before` with the number of each step.
fn walk_with(before: fn(Int) fails io.Error) -> List<Text> {
  var walker = Walker.new("top"), found = List<Text>(), steps = 0
  while not walker.is_finished() {
    before(steps)
    if describe(walker.step()) is some(line) { found.push(line) }
    steps += 1
  }

  found
}

fn walk() -> List<Text> {
  walk_with(_ => {})
}

fn add_files(paths: [Str]) {
  for path in paths { Fs.write_file("top/{path}", "x") }
}

test "a folder's entries come in order, and then its subfolders'" {
  add_files(["b/y", "b/x/deep", "c", "a/z"])
  expect walk() == ["a", "b", "c", "a/z", "b/x", "b/y", "b/x/deep"]
}

test "an empty folder has no entries" {
  io.make_folders("top")
  expect walk() == []
}

test "the top has to be a folder" {
  expect walk() fails io.Error { reason: :missing, .. }
  Fs.write_file("top", "x")
  expect walk() fails io.Error { reason: :not_folder, .. }
}

test "a top folder that can be neither opened nor listed is refused" {
  add_files(["a"])
  file_details.chmod("top", 0)
  expect walk() fails io.Error { reason: :denied, .. }
}

test "a link is listed but not followed" {
  add_files(["a"])
  Fs.write_file("outside/secret", "x")
  file_details.make_symlink("../outside", "top/link")
  expect walk() == ["a", "link"]
}

test "a folder that's swapped for a link isn't followed" {
  add_files(["a/x"])
  Fs.write_file("outside/secret", "x")
  swap_at = each(0..9)
  found = walk_with(step => if step == swap_at {
    io.rename("top/a", "moved")
    file_details.make_symlink("../outside", "top/a")
  })

  expect not found.has("a/secret")
}

test "nor is it followed from a top folder that couldn't be opened" {
  add_files(["a/x"])
  Fs.write_file("outside/secret", "x")
  Disk.open.answer_next(:failed(:denied))
  swap_at = each(0..9)
  found = walk_with(step => if step == swap_at {
    io.rename("top/a", "moved")
    file_details.make_symlink("../outside", "top/a")
  })

  expect not found.has("a/secret")
}

// Which folders can only be listed, as in /proc.
type Refused = no_folder | top_folder | subfolders | every_folder

fn is_refused(walker: Walker, refused: Refused) -> Bool {
  match walker.stage {
    :opening_top => refused is :top_folder | :every_folder
    :opening => refused is :subfolders | :every_folder
    :finding_disk | :listing_top | :checking_top | :copying | :anchoring | :checking_disk
      | :below_other_disk | :rechecking_disk | :reading | :listing | :examining | :finished => false
  }
}

// The tree outside has the same names as the one inside, but its files are larger.
test "whatever is swapped for a link at any step, nothing outside is listed or examined" {
  set_time_limit(120s)
  for path in ["a/b/x", "a/c/x"] {
    add_files([path])
    Fs.write_file("outside/{path}", "secret")
  }

  for folder in ["", "a/", "a/b/", "a/c/"] { Fs.write_file("outside/{folder}secret", "secret") }
  file_details.make_symlink("../outside", "top/hop")

  swapped = each("a", "a/b", "a/c", "a/c/x")
  to_top = "../".repeat(swapped.count("/"))
  target = each("{to_top}../outside/{swapped}", "/here/outside/{swapped}", "{to_top}hop/{swapped}")
  refused = each(Refused.all)
  swap_at = each(0..19)

  var walker = Walker.new("top")
  while not walker.is_finished() {
    if walker.operations == swap_at {
      place = system.any_path("top/{swapped}")
      io.rename(place, "moved")
      file_details.make_symlink(system.any_path(target), place)
      expect io.stat(place) is not none  // The link does lead somewhere.
    }

    if is_refused(walker, refused) { Disk.open.answer_next(:failed(:denied)) }
    if walker.step() is :entry(path, details) {
      expect not path.ends_with("secret")
      expect details.kind != :file or details.size == 1
    }
  }
}

test "a name that the system gives twice is listed once" {
  add_files(["a", "b"])
  FileInfo.read_names.answer_next(:ok([unix.Entry { name: "a".bytes, kind: :file }]))
  expect walk() == ["a", "b"]
}

test "what can't be read is reported, and the walk goes on" {
  add_files(["a/x", "b/y", "c/z"])
  file_details.chmod("top/a", 0)
  file_details.chmod("top/b", 0o400)
  expect walk() == ["a", "b", "c", "unread a: denied", "unexamined b/y: denied", "c/z"]
}

test "names that were read before a failure are still listed" {
  add_files(["a"])
  found = walk_with(step => if step == 3 { FileInfo.read_names.answer_next(:failed(:other)) })
  expect found == ["unread .: other", "a"]
}

test "in an even tree, the estimate is close from the first leaf on" {
  for i in 0..5 {
    for j in 0..5 {
      for k in 0..40 { add_files(["{i}/{j}/{k}"]) }
    }
  }

  var walker = Walker.new("top"), totals = List<F64>()
  while not walker.is_finished() {
    if walker.step() is :entry(_, details) and details.kind is :file {
      totals.push(F64(walker.operations) + walker.operations_left())
    }
  }

  for total in totals { expect (total / F64(walker.operations) - 1.0).abs() < 0.01 }
}

table Name {
  a
  b
  c
}

fn path_of(names: [Name]) -> Text { names.map(name => name.name).join("/") }

// The folders a, b and c and the files named "stays" are there throughout. Others come and go.
test "whatever else changes, what stays is listed once" (
  folders: List<List<Name>>,
  changes: List<(List<Name>, Bool)>,
) {
  var stays = Set<Text>()
  io.make_folders("top")
  for names in folders {
    if names.is_empty() { continue }
    add_files(["{path_of(names)}/stays", "{path_of(names)}/passing/file"])
    stays.add("{path_of(names)}/stays")
    for depth in 1..=names.size { stays.add(path_of(names[..depth])) }
  }

  found = walk_with(step => if changes.get(step) is some((names, is_added)) {
    path = system.any_path("top/{path_of(names)}/passing")
    if is_added { io.make_folders("{path}/new") } else { io.remove_tree(path) }
  })

  for path in stays { expect found.has(path) }
  for line in found {
    expect line == "vanished" or found.count(other => other == line) == 1
  }

  expect not found.any(line => line.starts_with("un"))
}

// Stet won't open a folder in /proc, which may be the top or lie anywhere below it.
test "whichever folders can be listed but not opened, the walk finds the same" (
  folders: List<List<Name>>,
  refusals: List<Bool>,
) {
  set_time_limit(120s)
  Fs.write_file("outside/secret", "x")
  add_files(["file"])
  for number, names in folders {
    if names.is_empty() { continue }
    add_files(["{path_of(names)}/file"])
    file_details.make_symlink("/here/outside", system.any_path("top/{path_of(names)}/link{number}"))
  }

  expected = walk()
  var walker = Walker.new("top"), found = List<Text>(), left = copy refusals
  while not walker.is_finished() {
    if walker.stage is :opening_top | :opening and left.pop() == true {
      Disk.open.answer_next(:failed(:denied))
    }

    if describe(walker.step()) is some(line) { found.push(line) }
  }

  expect found == expected
}

test "a folder that became a link is unreadable, unless the link stays in an unopened top" {
  add_files(["a/x", "b/y"])
  is_top_refused = each(false, true)
  if is_top_refused { Disk.open.answer_next(:failed(:denied)) }
  found = walk_with(_ => if FileInfo.stat.calls.size == 2 and not Fs.files.has("moved/x") {
    io.rename("top/a", "moved")
    file_details.make_symlink("b", "top/a")
  })

  expect found == ["a", "b", if is_top_refused { "a/y" } else { "unread a: denied" }, "b/y"]
}

// Makes a line of an inventory from "a/" for a folder, "a/x" for a file, or "!a" for an unread one.
fn line_of(short: Str) -> Text {
  if short.strip_prefix("!") is some(unread) {
    return json.encode(line.UnreadLine { unread, error: "denied" })
  }

  kind = if short.ends_with("/") { "folder" } else { "file" }
  json.encode(line.EntryLine { path: short.trim_suffix("/"), kind, size: 1, modified: 0 })
}

fn walker_after(shorts: Str, is_one_disk: Bool = false) -> Walker {
  io.make_folders("top")
  Fs.write_file("part", shorts.words().map(short => line_of(short) + "\n").join(""))
  Walker.new("top", Earlier.open("part"), is_one_disk)
}

// Returns what's found after the lines have been copied.
fn resume(take walker: Walker) -> List<Text> {
  var found = List<Text>()
  while not walker.is_finished() {
    if describe(walker.step()) is some(text) { found.push(text) }
    while walker.copy_line() is not none {}
  }

  found
}

test "a resumed walk lists what comes later, in the folders that have lines" {
  add_files(["added", "a/k/y", "a/zz", "a-b/w", "a-b/x", "a-b/y/deep", "b/x", "new/n"])
  walker = walker_after("a/ a-b/ b/ a/k/ a/z a/k/y a-b/x")
  in_setup = FileInfo.stat.calls.size
  expect resume(walker) == ["a-b/y", "a-b/y/deep", "b/x"]

  // It has only read a-b, a-b/y and b, and examined what it listed.
  expect FileInfo.read_names.calls.size == 3 * 2 and FileInfo.stat.calls.size - in_setup == 3
}

test "a folder that's still to be walked may have gone, or become a file or a link" {
  add_files(["b", "d/new"])
  Fs.write_file("outside/k/secret", "x")
  file_details.make_symlink("../outside", "top/c")
  expect resume(walker_after("a/ b/ c/ d/"))
    == ["vanished", "vanished", "unread c: denied", "d/new"]
  expect resume(walker_after("c/ c/k/")) == ["unread c: denied", "unread c/k: denied"]
}

test "an unread folder isn't reported again, and what it gives now is listed" {
  add_files(["a/x", "a/y", "b/x"])
  expect resume(walker_after("a/ b/ !a")) == ["a/x", "a/y", "b/x"]
  expect resume(walker_after("a/ b/ a/x !a")) == ["a/y", "b/x"]

  file_details.chmod("top/a", 0)
  file_details.chmod("top/b", 0)
  expect resume(walker_after(each("a/ b/ !a", "a/ b/ !a a/x"))) == ["unread b: denied"]
}

test "a top that can't be opened is only listed if its turn isn't over" {
  add_files(["a/x", "a/y", "b"])
  (lines, expected, listings) = each(("a/", "b a/x a/y", 1), ("a/ b a/x", "a/y", 0))
  walker = walker_after(lines)
  for _ in 0..=listings { Disk.open.answer_next(:failed(:denied)) }
  expect resume(walker).join(" ") == expected and Fs.list.calls.size == listings
}

test "nothing is copied for a top that can't be read" {
  walker = walker_after("a/")
  file_details.chmod("top", 0)
  expect resume(walker) fails io.Error { reason: :denied, .. }
  expect Disk.read_at never called
}

test "whatever its mode, the top is refused just if it can't be read, before anything is found" {
  add_files(["a/x", "a/y", "b"])
  mode = each(0..8) * 0o100
  is_one_disk = each(false, true)
  var walker = match each(none, some(""), some("a/"), some("a/ b a/x")) {
    some(lines) => walker_after(lines, is_one_disk)
    none => Walker.new("top", is_one_disk: is_one_disk)
  }

  file_details.chmod("top", mode)
  var refusal: FsError? = none
  while refusal is none and not walker.has_begun() {
    _ = walker.step() catch io.Error(e) {
      refusal = e.reason
      :nothing
    }
  }

  expect refusal == if mode >= 0o400 { none } else { some(FsError.denied) }
}

test "a line that the walk couldn't have printed next is refused" {
  (lines, flaw) = each(
    ("a a", Flaw.repeated),
    ("a/ a", Flaw.repeated),
    ("!. a !.", Flaw.repeated),
    ("a/ !a a/x !a", Flaw.repeated),
    ("b a", Flaw.out_of_order),
    ("a b a", Flaw.out_of_order),
    ("a/ a/x b", Flaw.out_of_order),
    ("a/ a/x !.", Flaw.out_of_order),
    ("a/ a/x !a a/w", Flaw.out_of_order),
    ("a/ b/ b/x a/x", Flaw.out_of_order),
    ("a/ b/ !b !a", Flaw.out_of_order),
    ("a/ a-b/ a/k/ a-b/x a/k/y", Flaw.out_of_order),
    ("a/x", Flaw.out_of_order),
    ("!a", Flaw.out_of_order),
    ("a a/x", Flaw.out_of_order),
    ("a !a", Flaw.out_of_order),
    ("a/ a/k/y", Flaw.out_of_order),
  )

  var refusal: earlier.Refusal? = none
  _ = resume(walker_after(lines)) catch earlier.Refusal(given) {
    refusal = given
    []
  }

  expect refusal == :bad_line(lines.words().count(), flaw)
}

fn walk_one_disk(before: fn(Walker) fails io.Error) -> List<Text> {
  var walker = Walker.new("top", is_one_disk: true), found = List<Text>()
  while not walker.is_finished() {
    before(walker)
    if describe(walker.step()) is some(text) { found.push(text) }
  }

  found
}

test "a disk that's mounted at any time before a folder's last check isn't read" {
  add_files(["a/x", "b/y"])
  refused = each(Refused.all)
  stage: Stage = each(:examining, :checking_disk, :opening, :rechecking_disk)
  found = walk_one_disk(walker => {
    if walker.stage == stage { Fs.mount("top/a") }
    if is_refused(walker, refused) { Disk.open.answer_next(:failed(:denied)) }
  })

  expect found == ["a", "b", "not entering a", "b/y"]

  // It has read the top and b, and has only tried to open a if the first check came too soon.
  expect FileInfo.read_names.calls.size / 2 + Fs.list.calls.size == 2
  expect Disk.open.calls.size == if stage is :examining | :checking_disk { 2 } else { 3 }
}

test "a folder whose disk can't be told isn't read, and is reported unless it's gone" {
  add_files(["a/x", "b/y"])
  stage: Stage = each(:checking_disk, :rechecking_disk)
  (reason, said) = each((FsError.other, "unread a: other"), (FsError.missing, "vanished"))
  found = walk_one_disk(walker => if walker.stage == stage and walker.route.prefix == "a/" {
    if walker.folder is none {
      FileInfo.stat.answer_next(:failed(reason))
    } else {
      FileInfo.stat_of.answer_next(:failed(reason))
    }
  })

  expect found == ["a", "b", said, "b/y"]
}

test "the disk can be told of a folder that gives its names but can't be searched" {
  add_files(["a/x"])
  (folder, expected) = each(("top", "unexamined a: denied"), ("top/a", "a, unexamined a/x: denied"))
  file_details.chmod(system.any_path(folder), 0o400)
  expect walk_one_disk(_ => {}).join(", ") == expected
}

test "a folder that became a link can't lead to another disk, even in an unopened top" {
  add_files(["a/x", "b/y"])
  Fs.mount("top/b")
  refused = each(Refused.all)
  stage: Stage = each(:checking_disk, :opening)
  found = walk_one_disk(walker => {
    if walker.stage == stage and not Fs.files.has("moved/x") {
      io.rename("top/a", "moved")
      file_details.make_symlink("b", "top/a")
    }

    if is_refused(walker, refused) { Disk.open.answer_next(:failed(:denied)) }
  })

  // An unopened top lets the link be opened, and then it's the second check that stops it.
  is_opened = refused is :top_folder and stage is :opening
  expect found
    == ["a", "b", if is_opened { "not entering a" } else { "unread a: denied" }, "not entering b"]
}

test "a resumed walk doesn't enter another disk, even if the earlier one had" {
  add_files(["a/j/x", "a/k/m/x", "a/k/x", "a/k/y", "a/l/x", "b/y"])
  Fs.mount("top/a")
  lines = each("a/ b/", "a/ b/ a/j/", "a/ b/ !a", "a/ b/ a/j/ a/k/ a/l/ a/j/x a/k/m/ a/k/x")
  walker = walker_after(lines, is_one_disk: true)
  in_setup = Disk.open.calls.size
  expect resume(walker) == ["not entering a", "b/y"]
  expect Disk.open.calls.size - in_setup == 2  // Those are the top and b.
}

test "nor does it list the top's own disk where that's mounted below another" {
  add_files(["a/same/x", "a/same/y", "b"])
  walker = walker_after("a/ b a/same/ a/same/x", is_one_disk: true)
  :ok(details) = FileInfo.stat(:path("top/a"), false) else panic("it's there")
  var resumed = walker
  while resumed.stage != :checking_disk {
    _ = resumed.step()
    while resumed.copy_line() is not none {}
  }

  FileInfo.stat.answer_next(:ok(Metadata { ..details, device: details.device + 1 }))
  expect resume(resumed) == ["not entering a"]
}

test "a folder on another disk whose turn is over isn't named again" {
  add_files(["a/x", "b/x", "b/y", "c/x"])
  for folder in ["a", "c"] { Fs.mount("top/{folder}") }
  expect resume(walker_after("a/ b/ c/ b/x", is_one_disk: true)) == ["b/y", "not entering c"]
}

test "on one disk too, a folder that's still to be walked may have gone, or become a file or a link" {
  add_files(["b", "d/new"])
  Fs.mount("top/b")
  file_details.make_symlink("d", "top/c")
  expect resume(walker_after("a/ b/ c/ d/", is_one_disk: true))
    == ["vanished", "vanished", "unread c: denied", "d/new"]
  expect resume(walker_after("c/ c/k/ c/k/x", is_one_disk: true)) == ["unread c/k: denied"]
}

test "a resumed walk opens no anchor on another disk, however deep that's mounted" {
  set_time_limit(120s)
  folders = List.filled_by(20, depth => "{"d".repeat(250)}/".repeat(depth + 1))
  add_files(["{folders[19]}x", "{folders[19]}y"])
  mounted_at = each(none, some(0), some(8), some(9), some(17), some(19))
  if mounted_at is some(depth) { Fs.mount("top/{folders[depth].trim_suffix("/")}") }
  walker = walker_after("{folders.join(" ")} {folders[19]}x", is_one_disk: true)
  in_setup = Disk.open.calls.size
  found = resume(walker)

  // It opens the top, the anchors at depths 8 and 17, and the last folder.
  reached = mounted_at else 20
  expect Disk.open.calls.size - in_setup == 1 + [8, 17, 19].count(depth => depth < reached)
  expect found == [
    match mounted_at {
      some(depth) => "not entering {folders[depth].trim_suffix("/")}"
      none => "{folders[19]}y"
    },
  ]
}
