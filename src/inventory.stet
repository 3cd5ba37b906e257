// The inventory: one line of JSON on standard output for each entry.
import io
import json { Json }
import system { FsError }
import ./walker { Finding }

const write_size = 64 << 10

// `modified` is in seconds since 1970.
data Line is Json { path: Text, kind: Text, size: Int, modified: Int }

data UnexaminedLine is Json { path: Text, error: Text }

pub type Inventory {
  pub readonly listed: Int = 0,
  pub readonly vanished: Int = 0,
  pub readonly unreadable: Int = 0,
  unwritten: Text = "",
}

pub fn Inventory.new() -> Inventory { Inventory {} }

pub fn Inventory.add(edit self, finding: Finding) {
  match finding {
    :entry(path, details) => @add_line(json.encode(Line {
      path: system.decode_file_name(path),
      kind: details.kind.name,
      size: details.size,
      modified: details.modified.seconds,
    }))
    :unexamined(path, reason) => {
      @add_line(json.encode(UnexaminedLine {
        path: system.decode_file_name(path),
        error: reason.name,
      }))

      @report_unreadable(path, reason)
    }
    :unread_folder(path, reason) => @report_unreadable(path, reason)
    :vanished => @vanished += 1
    :nothing => {}
  }
}

fn Inventory.add_line(edit self, line: Str) {
  @unwritten.add(line)
  @unwritten.push('\n')
  @listed += 1
}

fn Inventory.report_unreadable(edit self, path: [u8], reason: FsError) {
  @unreadable += 1
  Log.line("yieldwalk: can't read {io.Error { path: system.decode_file_name(path), reason }}")
}

pub fn Inventory.should_write(self) -> Bool { @unwritten.size >= write_size }

pub fn Inventory.write(edit self) {
  if @unwritten.is_empty() { return }
  io.write_stdout(@unwritten)
  @unwritten.clear()
}
