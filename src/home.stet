// Lets the lookups read the home folder, when that's the folder to be walked.
//
// What their sandbox may read is fixed before main starts. A grant of `args` leaves out the home
// folder, and any other grant stops the program if it's refused. So the home folder is granted
// through a variable, which the program sets by starting again once it knows that this will work.
import exec
import io
import system
import unix
import ./lookups { Lookups }

// The sandbox refuses / and all that's in these, even as a home folder.
const system_folders: List<Text> = ["dev", "proc", "sys"]

fn can_be_granted(real_path: Str) -> Bool {
  (first, _) = real_path.trim_prefix("/").cut('/')
  not first.is_empty() and not system_folders.has(first)
}

expect can_be_granted(each("/root", "/system/dev"))
expect not can_be_granted(each("/", "/dev", "/dev/shm/app", "/proc", "/sys"))

// The limits in package.stet would allow any arguments. A command with a NUL in it has no words,
// and starts nothing.
spec fn is_this_program(command: exec.Command, arguments: [system.Setting]) -> Bool {
  words = exec.argv_of(command)
  words.is_empty()
    or words.size == arguments.size + 1
      and words[0] == "/proc/self/exe"
      and every i in 0..arguments.size { words[i + 1] == arguments[i] }
}

spec fn only_grants(start: exec.Start, real_path: Str) -> Bool {
  start.settings.size == 1
    and start.settings[0].name == "YIELDWALK_HOME"
    and start.settings[0].value == real_path
    and not start.settings[0].unsets_
    and not real_path.is_empty()
    and start.env.is_empty()
    and start.folder is none
    and start.open_folder is none
    and start.user is none
}

// If this returns, the walk goes on as it is. It will report a wrong folder, and say so if the
// lookups can't read it.
pub fn start_again_if_home(folder: Path) {
  claim never uses files except [Lookups.is_home, io.real_path, exec.replace]
  claim exec.replace.calls.size <= 1

  // It only starts this program, with the arguments that it was given.
  claim before exec.replace(command, _) {
    any Env.args() returned arguments { is_this_program(command, arguments) }
  }

  // All that it adds is the variable, which has the real path of this folder.
  claim before exec.replace(_, start) {
    any io.real_path(path) returned real_path {
      path == folder and can_be_granted(real_path) and only_grants(start, real_path)
    }
  }

  claim before exec.replace(_, _) {
    Lookups.is_home(system.raw_name_bytes(folder.display())) returned true
  }

  if not Lookups.is_home(system.raw_name_bytes(folder.display())) { return }
  real_path = io.real_path(folder) catch _ { return }
  :ok(name) = Process.program_name() else return
  if not can_be_granted(real_path) { return }

  command = exec.any_program("/proc/self/exe", Env.args().map(argument => "{argument}"))
  _ = exec.replace(command, exec.Start {
    settings: [exec.any_env("YIELDWALK_HOME", real_path)],
    argv0: system.any_setting(name),
    passes_inherited_fds: true,
  })
}

// Whether the variable has the value that a new start would give it. It may have been set by hand.
pub fn is_real_path_of(granted: Path, folder: Path) -> Bool {
  claim never uses files except [io.real_path]

  real_path = io.real_path(folder) catch _ { return false }
  granted.display() == real_path
}
