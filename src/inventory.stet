// The inventory: one line of JSON on standard output for each entry, and each unread folder.
import io
import json
import system { FsError }
import ./earlier { Copied }
import ./line { EntryLine, UnexaminedLine, UnreadLine }
import ./walker { Finding }

const write_size = 64 << 10

pub type Inventory {
  pub readonly listed: Int = 0,
  pub readonly copied: Int = 0,  // those of the listed entries that came from an earlier inventory
  pub readonly vanished: Int = 0,
  pub readonly unreadable: Int = 0,
  pub readonly unwritten: Text = "",
  pub readonly paths: ProofOnly<List<List<u8>>> = proof_only([]),  // that of each entry so far
}
  claim @listed == @paths.size and @unreadable >= 0

pub fn Inventory.new() -> Inventory { Inventory {} }

pub fn Inventory.add(edit self, finding: Finding) {
  claim @paths == old @paths + walker.paths_in(finding)
  claim @unreadable == old @unreadable + if walker.is_unreadable(finding) { 1 } else { 0 }
  claim if walker.is_unreadable(finding) or finding is :other_disk(_) { Log.line called }

  // An entry or an unread folder adds one line, which has its path. Nothing else adds any.
  claim match finding {
    :entry(path, _) => any json.encode<EntryLine>(fields) returned text {
      fields.path == system.escaped_name(path) and @unwritten == old @unwritten + text + "\n"
    }
    :unexamined(path, _) => any json.encode<UnexaminedLine>(fields) returned text {
      fields.path == system.escaped_name(path) and @unwritten == old @unwritten + text + "\n"
    }
    :unread_folder(path, _) => any json.encode<UnreadLine>(fields) returned text {
      fields.unread == system.escaped_name(path) and @unwritten == old @unwritten + text + "\n"
    }
    :copied(copied) => @unwritten == old @unwritten + copied.text + "\n"
    :other_disk(_) | :vanished | :nothing => @unwritten == old @unwritten
  }

  match finding {
    :entry(path, details) => @add_entry(path, json.encode(EntryLine {
      path: system.decode_file_name(path),
      kind: details.kind.name,
      size: details.size,
      modified: details.modified.seconds,
    }))
    :unexamined(path, reason) => {
      @add_entry(path, json.encode(UnexaminedLine {
        path: system.decode_file_name(path),
        error: reason.name,
      }))

      @report_unreadable(path, reason)
    }
    :unread_folder(path, reason) => {
      @add_line(json.encode(UnreadLine {
        unread: system.decode_file_name(path),
        error: reason.name,
      }))

      @report_unreadable(path, reason)
    }
    :other_disk(path) => {
      name = quoted_line(system.decode_file_name(path))
      Log.line("yieldwalk: not entering {name}: it's on another disk")
    }
    :copied(copied) => @add_copy(copied)
    :vanished => @vanished += 1
    :nothing => {}
  }
}

fn Inventory.add_copy(edit self, copied: Copied) {
  record = copied.record
  if record.name is none {
    @add_line(copied.text)
  } else {
    @add_entry(record.path(), copied.text)
    @copied += 1
  }

  if record.error is some(reason) { @report_unreadable(record.path(), reason) }
}

fn Inventory.add_line(edit self, text: Str) {
  @unwritten.add(text)
  @unwritten.push('\n')
}

fn Inventory.add_entry(edit self, path: [u8], text: Str) {
  @add_line(text)
  @listed += 1
  @paths = proof_only(@paths + [path])
}

fn Inventory.report_unreadable(edit self, path: [u8], reason: FsError) {
  @unreadable += 1
  Log.line("yieldwalk: can't read {io.Error { path: system.decode_file_name(path), reason }}")
}

pub fn Inventory.should_write(self) -> Bool { @unwritten.size >= write_size }

pub fn Inventory.write(edit self) {
  claim if succeeds { io.printed() == old @unwritten and @unwritten.is_empty() }

  if @unwritten.is_empty() { return }
  io.write_stdout(@unwritten)
  @unwritten.clear()
}
