// The three forms of a line in an inventory, and how to read one back.
import json { Json }
import system { FileKind, FsError }

// `modified` is in seconds since 1970.
pub data EntryLine is Json { path: Text, kind: Text, size: Int, modified: Int }

pub data UnexaminedLine is Json { path: Text, error: Text }

// This one isn't an entry. `unread` is a folder's path, or "." for the top.
pub data UnreadLine is Json { unread: Text, error: Text }

// One name in a path. No such name can lead out of the folder that it's in.
pub type Part = List<u8>
  where not it.is_empty() and not it.has('/') and not it.has(0) and it != "." and it != ".."

// What a line says.
pub data Record {
  prefix: List<u8>,  // the path of its folder and a slash, or nothing for the top
  name: Part?,       // none if it says that the folder itself is unread
  is_folder: Bool = false,
  error: FsError? = none,
} where name is not none or error is not none

pub fn Record.path(self) -> List<u8> {
  if @name is some(name) { concat([@prefix, name]) } else { folder_path(@prefix) }
}

pub fn folder_path(prefix: [u8]) -> List<u8> { copy prefix.strip_suffix("/") else ".".bytes }

// Why a line is bad.
pub table Flaw | text: LogLine {
  wrong_form   | "isn't a line of an inventory"
  wrong_path   | "has a path with an empty, . or .. part"
  repeated     | "repeats an earlier line"
  out_of_order | "is out of order, or its folder has no earlier line"
}

pub fn parse(text: [u8]) -> Record {
  if decode<EntryLine>(text) is some(fields) {
    kind = FileKind.from_name(fields.kind) else fail Flaw.wrong_form
    return Record { ..entry_at(fields.path), is_folder: kind is :folder }
  }

  if decode<UnexaminedLine>(text) is some(fields) {
    return Record { ..entry_at(fields.path), error: error_named(fields.error) }
  }

  fields = decode<UnreadLine>(text) else fail Flaw.wrong_form
  prefix: List<u8> = if fields.unread == "." {
    []
  } else {
    concat([path_bytes(fields.unread), "/"])
  }

  Record { prefix, name: none, error: error_named(fields.error) }
}

fn decode<T: Json + Owned>(text: [u8]) -> T? {
  json.decode_strict<T>(text) catch _ { return none }
}

fn error_named(word: Str) -> FsError { FsError.from_name(word) else fail Flaw.wrong_form }

fn entry_at(written: Str) -> Record {
  path = path_bytes(written)
  start = (path.find_last('/') else -1) + 1
  Record { prefix: path[..start], name: Part.of(copy path[start..]) else fail Flaw.wrong_path }
}

fn path_bytes(written: Str) -> List<u8> {
  // A walk spells each path in one way. With another, an entry could pass for two.
  path = system.raw_name_bytes(written)
  if system.decode_file_name(path) != written or path.has(0) { fail Flaw.wrong_form }
  if path.split('/').any(name => name == "" or name == "." or name == "..") { fail Flaw.wrong_path }
  path
}
