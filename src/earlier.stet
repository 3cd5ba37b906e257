// The earlier inventory that a walk goes on from, which is read a piece at a time.
import file_details
import io
import ./line { Flaw, Record }

const piece_size = 64 << 10

// The system can't give a name of 64 KiB, and JSON takes at most six bytes for each of a path's.
// So this is room for two more names, and the rest of a line.
const room_beyond_folder = 1 << 20

// Why a walk can't be resumed.
pub type Refusal = unreadable(io.Error) | is_output | bad_line(number: Int, Flaw)

pub fn Refusal.reason(self) -> LogLine {
  match self {
    :unreadable(cause) => "{cause}"
    :is_output => "standard output goes to that same file"
    :bad_line(number, flaw) => "line {number} {flaw.text}"
  }
}

// A line without its line break, and what it says.
pub data Copied { text: Text, record: Record }

pub type Earlier {
  pub readonly is_at_end: Bool = false,
  pub readonly lines: Int = 0,  // how many have been taken
  file: io.File,
  size: Int,
  offset: Size = 0,
  held: List<u8> = [],  // what has been read, of which `taken` bytes have been passed on
  taken: Size = 0,
  is_overlong: Bool = false,  // the start of the next line was thrown away
}

pub fn Earlier.open(path: Path) -> Earlier {
  claim never uses files except [file_details.open_regular_file, io.File.stat, io.stat]

  (file, about, output) = {
    opened = file_details.open_regular_file(path)
    (opened, opened.stat(), io.stat("/dev/stdout"))
  } catch e {
    fail Refusal.unreadable(e)
  }

  if output is some(written) and written.is_same_file(about) { fail Refusal.is_output }
  Earlier { file, size: about.size }
}

// Reads the next piece. Call it once `next_line` has no more.
pub fn Earlier.read_piece(edit self) {
  // If it asked for more than there is, Stet would read a second time. The file may have grown.
  wanted = if @offset < @size { min(@size - @offset, piece_size) } else { piece_size }
  var piece = List.filled(wanted, u8(0))
  size = match Disk.read_at(@file.handle, @offset, edit piece) {
    :ok(count) => count
    :failed(reason) => fail Refusal.unreadable(@file.error(reason))
  }

  @held.remove_range(0, @taken)
  @taken = 0
  @held.extend(piece[..size])
  @offset += size
  @is_at_end = size == 0
}

// Once it has been read up to the size that it had, all that's left is to find its end. If it has
// turned out to be longer, there's no telling how much is left.
pub fn Earlier.has_more(self) -> Bool { @offset != @size }

// That includes the one that finds the end.
pub fn Earlier.reads_left(self) -> Int { max(@size - @offset, 0).ceil_div(piece_size) + 1 }

// Returns none if no whole line has been read. `prefix` is that of the last line's folder.
pub fn Earlier.next_line(edit self, prefix: [u8]) -> Copied? {
  (bytes, rest) = @held[@taken..].cut('\n')
  if bytes.size > 6 * prefix.size + room_beyond_folder { @is_overlong = true }
  if rest is none {
    // It's bad if it ever ends, and is dropped if it doesn't, so there's no need to hold it.
    if @is_overlong { @taken = @held.size }
    return none
  }

  @lines += 1
  @taken += bytes.size + 1
  if @is_overlong { fail Refusal.bad_line(@lines, :wrong_form) }
  text = bytes.utf8() else fail Refusal.bad_line(@lines, :wrong_form)
  Copied { text, record: line.parse(text) catch flaw { fail Refusal.bad_line(@lines, flaw) } }
}
