// These tests cut inventories short and resume them, with no pacing.
import file_details
import system { FakeDisk }
import ./earlier { Earlier }
import ./walker { Walker }

with Fs, Disk, FileInfo, FileControl = FakeDisk.new()

fn walk(earlier: [u8]?, is_one_disk: Bool = false) -> Inventory {
  if earlier is some(contents) { Fs.write_file("part", contents) }
  source = if earlier is none { none } else { some(Earlier.open("part")) }
  var walker = Walker.new("top", source, is_one_disk)
  var inventory = Inventory.new()
  while not walker.is_finished() {
    inventory.add(walker.step())
    while walker.copy_line() is some(finding) { inventory.add(finding) }
  }

  inventory
}

// "a-b" comes between "a" and "a/k" as bytes, but not in a walk.
table Name | bytes: List<u8> {
  plain    | ['a']
  dashed   | ['a', '-', 'b']
  quoted   | ['"', '\n']
  low      | [0x80]
  accented | [0xC3, 0xA9]
  high     | [0xFF]
}

table Shape  | mode: Int {
  open       | 0o755
  forbidden  | 0
  names_only | 0o400
}

fn path_of(names: [Name]) -> Text {
  "top" + names.map(name => "/" + system.decode_file_name(name.bytes)).join("")
}

// Each folder has a file. Inner ones get their modes first.
fn plant(folders: [(List<Name>, Shape)]) {
  io.make_folders("top")
  for (names, _) in folders { Fs.write_file("{path_of(names)}/file", "x") }
  for (names, shape) in folders.sorted_by(folder => -folder.0.size) {
    if names.is_empty() and shape is :forbidden { continue }
    file_details.chmod(system.any_path(path_of(names)), shape.mode)
  }
}

test "in an unchanged tree, a walk that's cut anywhere gives the same inventory" (
  folders: List<(List<Name>, Shape)>,
  cuts: List<u16>,
) {
  set_time_limit(120s)
  plant(folders)
  whole = walk(none)
  for cut in cuts.first_items(4) {
    resumed = walk(whole.unwritten.bytes[..cut % (whole.unwritten.size + 1)])
    expect resumed.unwritten == whole.unwritten
    expect resumed.listed == whole.listed and resumed.unreadable == whole.unreadable
    expect resumed.vanished == 0
  }
}

fn records_in(text: Str) -> List<line.Record> { text.lines().map(it => line.parse(it)) }

// The usual order: by the folder's names from the top down, and then by the entry's own.
fn place_of(record: line.Record) -> (List<List<u8>>, List<u8>) {
  (record.prefix.split('/').map(name => copy name), copy record.name else [])
}

// A slow model of the ticket's rule, which picks from a fresh walk of the tree as it is now.
fn added_paths(earlier: [line.Record], now: [line.Record]) -> List<List<u8>> {
  var folders = earlier.filter(record => record.is_folder).map(record => record.path())
  var added = List<List<u8>>()
  for record in now {
    is_later = earlier.all(it => place_of(it) < place_of(record))
    has_folder = record.prefix.is_empty() or folders.has(line.folder_path(record.prefix))
    if record.name is none or not is_later or not has_folder { continue }
    added.push(record.path())
    if record.is_folder { folders.push(record.path()) }
  }

  added
}

// Small trees keep the model quick.
type Names = List<Name> where it.size <= 4
type Folders = List<Names> where it.size <= 5

test "in a changed tree, the earlier lines stand, and just the later entries are added" (
  kept: Folders,
  removed: Folders,
  made: Folders,
  cut: u16,
) {
  set_time_limit(120s)
  plant((kept + removed).map(names => (names, Shape.open)))
  lines = walk(none).unwritten.lines().map(it => it + "\n")
  earlier = lines[..cut % (lines.size + 1)].join("")

  io.remove_tree("top")
  plant((kept + made).map(names => (names, Shape.open)))
  resumed = walk(earlier.bytes).unwritten
  added = resumed.strip_prefix(earlier) else panic("the earlier lines come first")
  expect records_in(added).map(record => record.path())
    == added_paths(records_in(earlier), records_in(walk(none).unwritten))
}

test "a folder that fails after some of its entries were copied is still resumed, and reported once" {
  for path in ["a/x", "a/y", "b/z"] { Fs.write_file("top/{path}", "x") }
  lines = walk(none).unwritten.lines().map(it => it + "\n")
  file_details.chmod("top/a", 0)
  second = walk(lines[..3].join("").bytes).unwritten
  expect second == lines[..3].join("") + `{"unread":"a","error":"denied"}` + "\n" + lines[4]

  third = walk(second.bytes[..each(second.size - 1, second.size)])
  expect third.unwritten == second and third.unreadable == 1
}

// A slow model of --one-disk, which drops the lines of each turn in or below a mount point.
fn on_one_disk(lines: [Text], mounts: [Names]) -> List<Text> {
  prefixes = mounts
    .filter(names => not names.is_empty())
    .map(names => concat([names.map(name => name.bytes).join("/".bytes), "/"]))
  lines.filter(text => not prefixes.any(prefix => line.parse(text).prefix.starts_with(prefix)))
}

fn lines_of(inventory: Inventory) -> List<Text> { inventory.unwritten.lines().map(it => copy it) }

type Shaped = List<(Names, Shape, Bool)> where it.size <= 6

test "on one disk, it lists all but what's below a mount point, from wherever it's resumed" (
  folders: Shaped,
  cut: u16,
) {
  set_time_limit(120s)
  mounts = folders.filter(folder => folder.2).map(folder => folder.0)
  for names in mounts {
    io.make_folders(system.any_path(path_of(names)))
    Fs.mount(path_of(names))
  }

  plant(folders.map(((names, shape, _)) => (names, shape)))
  whole = lines_of(walk(none))
  fresh = walk(none, is_one_disk: true)
  expect lines_of(fresh) == on_one_disk(whole, mounts)
  expect fresh.unreadable == fresh.unwritten.count(`"error"`) and fresh.vanished == 0

  own = fresh.unwritten.bytes[..cut % (fresh.unwritten.size + 1)]
  expect walk(own, is_one_disk: true).unwritten == fresh.unwritten

  // The earlier walk may have entered them all.
  count = cut % (whole.size + 1)
  resumed = walk(whole[..count].map(it => it + "\n").join("").bytes, is_one_disk: true)
  expect lines_of(resumed) == whole[..count] + on_one_disk(whole[count..], mounts)
  expect resumed.vanished == 0
}
