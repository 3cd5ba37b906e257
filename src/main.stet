// yieldwalk FOLDER
import cli
import io
import ./inventory { Inventory, OutputLost }
import ./walker { Walker }

// The walker is the only way to the files, and it only reads.
claim never uses files except [Walker.step]

// Lists everything below FOLDER, a line of JSON for each entry, and stays out of the server's way.
data Options { folder: cli.File }

Options is cli.Cli { folder as "FOLDER" }

fn run(options: Options) -> u8 {
  var walker = Walker.new(options.folder.path()), inventory = Inventory.new()
  while not walker.is_finished() {
    inventory.add(walker.step())
    if inventory.should_write() { inventory.write() }
  }

  inventory.write()
  if inventory.unreadable > 0 { 1 } else { 0 }
}

fn main() -> u8 {
  options = cli.read<Options>("yieldwalk") catch e { return cli.report(e) }
  run(options) catch e {
    match e {
      io.Error(cause) => io.report(2, "yieldwalk: {cause}")
      OutputLost(lost) => io.report(3, "yieldwalk: the inventory is incomplete: {lost.cause}")
    }
  }
}
