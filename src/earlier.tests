import system { FakeDisk }

with Fs, Disk, FileInfo, FileControl = FakeDisk.new()

fn line_for(name: Str) -> Text { `{"path":"` + name + `","error":"denied"}` }

fn lines_in(contents: [u8]) -> List<Text> {
  Fs.write_file("part", contents)
  var earlier = Earlier.open("part"), lines = List<Text>()
  while not earlier.is_at_end {
    earlier.read_piece()
    expect earlier.held.size <= room_beyond_folder + piece_size
    while earlier.next_line([]) is some(copied) { lines.push(copied.text) }
  }

  lines
}

test "lines are given as they're written, wherever a piece ends" {
  first_size = piece_size - line_for("").size + each(-2..=2)
  lines: List<Text> = [line_for("a".repeat(first_size)), line_for("é") + "\r", line_for("c")]
  expect lines_in(lines.join("\n") + "\n") == lines
  expect Disk.read_at.calls.size == 3
}

test "a last line with no line break is dropped, whatever it holds" {
  last: List<u8> = each([], copy line_for("b").bytes, [0xFF], List.filled(3 << 20, u8(0)))
  expect lines_in(last) == []
  expect lines_in(concat([line_for("a"), "\n", last])) == [line_for("a")]
}

test "a bad line has its number, counting from 1" {
  bad: List<u8> = each([], [0xFF], copy "soup".bytes)
  expect lines_in(concat([line_for("a"), "\n", bad, "\n"])) fails Refusal.bad_line(2, :wrong_form)
}

test "a line that's too long to hold is bad, even if it ends well" {
  padding = " ".repeat(each(1 << 20, 3 << 20))
  expect lines_in(padding + line_for("a") + "\n") fails Refusal.bad_line(1, :wrong_form)
}

test "a deeper folder may have longer lines" {
  folder = "\u{1}".repeat(200_000)
  text = line_for(`\u0001`.repeat(200_000) + "/a")
  Fs.write_file("part", text + "\n")
  var earlier = Earlier.open("part"), found = List<Text>()
  while not earlier.is_at_end {
    earlier.read_piece()
    if earlier.next_line(folder + "/") is some(copied) { found.push(copied.text) }
  }

  expect found == [text]
}

test "only a regular file can be opened" {
  io.make_folders("folder")
  file_details.make_pipe("pipe", 0o600)
  expect Earlier.open("gone") fails Refusal.unreadable(io.Error { reason: :missing, .. })
  expect Earlier.open("folder") fails Refusal.unreadable(io.Error { reason: :is_folder, .. })
  expect Earlier.open("pipe") fails Refusal.unreadable(io.Error { reason: :not_file, .. })
}

test "a read that fails isn't taken for the end" {
  Disk.read_at.answer_next(:failed(:other))
  expect lines_in("") fails Refusal.unreadable(io.Error { reason: :other, .. })
}
