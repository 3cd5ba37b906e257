import exec
import unix

// Puts this thread last in line for the processors and the disks. If the system won't, the walk
// goes on with a warning, since its pacing doesn't depend on this.
pub fn lower() {
  if ProcessControl.nice(19) is :failed(reason) {
    Log.line("yieldwalk: can't lower its processor priority: {reason.name}")
  }

  lower_disk_priority() catch _ {
    Log.line("yieldwalk: can't lower its disk priority: ionice is missing, or failed")
  }
}

// This is the lowest ordinary level, and not the idle class. On a busy disk an idle read can wait
// for seconds, with its folder locked against anyone who wants to add a file there. Whoever has
// chosen the idle class anyway keeps it.
fn lower_disk_priority() {
  claim never uses files except [exec.output]

  if exec.output("ionice -p {Process.pid()}", timeout: 30s).trim() == "idle" { return }
  _ = exec.output("ionice -c 2 -n 7 -p {Process.pid()}", timeout: 30s)
}
