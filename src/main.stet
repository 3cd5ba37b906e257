// yieldwalk FOLDER
import cli
import io
import ./ceiling { Ceiling, PerSecond }
import ./inventory { Inventory, OutputLost }
import ./priority
import ./walker { Walker }

// The walker is the only way to the files, and it only reads. Starting ionice counts as a use too.
claim never uses files except [Walker.step, priority.enter_idle_disk_class]

// Each of its operations is let through by a ceiling, on its own.
claim before Walker.step(_) inside Ceiling.run { not Walker.step called }

claim before Walker.step(_) { priority.lower called }

// Lists everything below FOLDER, a line of JSON for each entry, and stays out of the server's way.
data Options {
  folder: cli.File,
  ceiling: PerSecond = 1000,  // the most operations in any one second
}

Options is cli.Cli { folder as "FOLDER" }

fn run(options: Options) -> u8 {
  priority.lower()
  var walker = Walker.new(options.folder.path()), inventory = Inventory.new()
  var ceiling = Ceiling.new(options.ceiling)
  while not walker.is_finished() {
    _ = Timer.sleep(ceiling.opens_at() - Clock.monotonic())
    if ceiling.run(() => walker.step()) is some(finding) { inventory.add(finding) }
    if inventory.should_write() { inventory.write() }
  }

  inventory.write()
  if inventory.unreadable > 0 { 1 } else { 0 }
}

fn main() -> u8 {
  options = cli.read<Options>("yieldwalk") catch e { return cli.report(e) }
  run(options) catch e {
    match e {
      io.Error(cause) => io.report(2, "yieldwalk: {cause}")
      OutputLost(lost) => io.report(3, "yieldwalk: the inventory is incomplete: {lost.cause}")
    }
  }
}
