import exec
import unix

// Puts this thread last in line for the processors and the disks. If the system won't, the walk
// goes on with a warning, since its pacing doesn't depend on this.
pub fn lower() {
  if ProcessControl.nice(19) is :failed(reason) {
    Log.line("yieldwalk: can't lower its processor priority: {reason.name}")
  }

  if not enter_idle_disk_class() {
    Log.line("yieldwalk: can't lower its disk priority: ionice is missing, or failed")
  }
}

fn enter_idle_disk_class() -> Bool {
  ionice = exec.run("ionice -c 3 -p {Process.pid()}", timeout: 30s) catch _ { return false }
  ionice.output_if_ok() is not none
}
