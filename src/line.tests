fn entry_line(path: Str, kind: Str = "file") -> Text {
  json.encode(EntryLine { path, kind, size: 1, modified: -5 })
}

test "each of the three forms is read back" {
  expect parse(entry_line("a/k", "folder"))
    == Record { prefix: "a/".bytes, name: copy "k".bytes, is_folder: true }
  expect parse(entry_line("menu", "link")) == Record { prefix: [], name: copy "menu".bytes }
  expect parse(`{"path":"a/x","error":"denied"}`)
    == Record { prefix: "a/".bytes, name: copy "x".bytes, error: :denied }
  expect parse(`{"unread":"logs/old","error":"other"}`)
    == Record { prefix: "logs/old/".bytes, name: none, error: :other }
  expect parse(`{"unread":".","error":"denied"}`)
    == Record { prefix: [], name: none, error: :denied }
}

test "any name that a walk can print is read back as its bytes" (folder: Part, name: Part) {
  path = concat([folder, "/", name])
  record = parse(entry_line(system.decode_file_name(path)))
  expect record.name == name and record.path() == path
}

test "a line may be spelled as any JSON" {
  expect parse(`{"error": "denied", "path": "caf\u00e9"}`).path() == "café".bytes
}

test "nothing else is a line" {
  text = each(
    "",
    "soup",
    "[]",
    `{"path":"a"}`,
    `{"unread":"a"}`,
    `{"path":"a","kind":"file","size":1}`,
    `{"path":"a","kind":"file","size":"1","modified":1}`,
    `{"path":"a","kind":"directory","size":1,"modified":1}`,
    `{"path":"a","kind":"file","size":1,"modified":1,"error":"denied"}`,
    `{"path":"a","path":"b","kind":"file","size":1,"modified":1}`,
    `{"path":"a","unread":"a","error":"denied"}`,
    `{"path":"a","error":"spilled"}`,
    `{"path":"a","error":null}`,
    `{"path":"\ud83d","error":"denied"}`,
    `{"path":"a","error":"denied"}{"path":"b","error":"denied"}`,
  )

  expect parse(text) fails Flaw.wrong_form
}

test "a path has no empty, . or .. part" {
  path = each("", "..", "/a", "a/", "a//b", "./a", "a/.", "a/./b", "a/..", "../a")
  expect parse(entry_line(path)) fails Flaw.wrong_path
  expect parse(json.encode(UnreadLine { unread: path, error: "denied" })) fails Flaw.wrong_path
}

test "only an unread folder may be the top" {
  expect parse(entry_line(".", "folder")) fails Flaw.wrong_path
  expect parse(`{"path":".","error":"denied"}`) fails Flaw.wrong_path
}

test "an escape can't stand in for a valid character, and no path has a NUL" {
  path = each("caf\u{10FEC3}\u{10FEA9}", "..\0")
  expect parse(entry_line(path, "folder")) fails Flaw.wrong_form
}

test "what looks like the escape for a dot or a slash is just a character" {
  path = each("\u{10FE2E}\u{10FE2E}", "a\u{10FE2F}b")
  expect parse(entry_line(path)) == Record { prefix: [], name: copy path.bytes }
}
