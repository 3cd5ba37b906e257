// yieldwalk FOLDER
import cli
import grants
import io
import settings
import sockets
import system
import ./ceiling { Ceiling }
import ./earlier { Earlier }
import ./home
import ./inventory { Inventory }
import ./judge { Percent }
import ./lookups { Lookups }
import ./priority
import ./report
import ./sampler { Sampler }
import ./survey { Failure, Settings, Survey, TotalCeiling }
import ./walker { Walker }

// Only the walker and the lookups read files, and nothing writes one. Starting a program counts as
// a use.
claim never uses files except [
  Walker.step,
  Lookups.time,
  Earlier.open,
  priority.lower_disk_priority,
  home.start_again_if_home,
  home.is_real_path_of,
]

// Each of their operations is let through by a ceiling, on its own.
claim before Walker.step(_) inside Ceiling.run {
  last Ceiling.allows returned true and not Walker.step called
}

claim before Lookups.time(_, _, _, _) inside Ceiling.run {
  last Ceiling.allows returned true and not Lookups.time called
}

// So a count of `take_one`'s calls is a count of lookups.
claim before Lookups.time(_, _, _, _) inside Sampler.take_one { not Lookups.time called }

// A gate reads the clock before it lets an operation through, and again once that has ended.
claim before Ceiling.allows(_, began) inside Ceiling.run {
  last Clock.monotonic returned now and began == now
}

claim before Ceiling.record(_, span) inside Ceiling.run {
  Clock.monotonic.calls.size >= 2
    and last Ceiling.allows(_, began) returned true
    and last Clock.monotonic returned ended
    and span.began == began
    and span.ended == ended
}

claim before Walker.step(_) inside Ceiling.run { Clock.monotonic.calls.size == 1 }
claim before Lookups.time(_, _, _, _) inside Ceiling.run { Clock.monotonic.calls.size == 1 }

// There's one survey, whose claims say that it keeps its two gates.
claim never uses Walker.step except [Survey.run]
claim never uses Lookups.time except [Survey.run]
claim before Survey.run(_, _, _) { not Survey.run called }

// Its ceiling and its slowdown limit are those on the command line.
claim before Survey.run(survey, _, _) {
  any cli.read<Options>(_, _, _, _, _) returned options {
    survey.has_limits(options.ceiling, options.max_slowdown)
  }
}

claim before Walker.step(_) { priority.lower called }

// Nothing but the inventory goes to standard output, apart from --help.
claim never uses Stdout except [Inventory.write, cli.read, cli.report]

// It only starts again for the folder that was named, and never once it has done so.
claim before home.start_again_if_home(folder) {
  not home.start_again_if_home called
    and settings.path("YIELDWALK_HOME") returned none
    and any cli.read<Options>(_, _, _, _, _) returned options { folder == options.folder.path() }
}

// The folder that's walked is the one that was named, and it stays on one disk just if asked to.
claim before Walker.new(top, _, is_one_disk) {
  any cli.read<Options>(_, _, _, _, _) returned options {
    top == options.folder.path() and is_one_disk == options.one_disk
  }
}

// The earlier inventory is the one that was named, and is only opened once.
claim before Earlier.open(path) {
  not Earlier.open called and any cli.read<Options>(_, _, _, _, _) returned options {
    options.resume is some(file) and path == file.path()
  }
}

// Any home folder that the lookups are given is the named one, whoever set the variable.
claim before run(options, home_folder) {
  if home_folder is some(granted) {
    any io.real_path(path) returned real_path {
      path == options.folder.path() and granted.display() == real_path
    }
  }
}

// The lookups of a new start would inherit a lowered priority.
claim before home.start_again_if_home(_) { not priority.lower called }

type Deadline = Duration where it > 0s, "has to be in the future"

// Lists everything below FOLDER, a line of JSON for each entry, and stays out of the server's way.
data Options {
  folder: cli.File,
  ceiling: TotalCeiling = 1000,  // the most operations in any one second
  max_slowdown: Percent = 20,  // by how many percent it may slow the reference lookups
  deadline: Deadline?,  // how long it should take, such as 20m. The limits above come first
  reference: cli.File?,  // a file on the disk to protect, in place of one that the walk finds
  one_disk: Bool,  // list a folder that's on another disk than FOLDER, but don't enter it
  resume: cli.File?,  // what an earlier walk of FOLDER printed, to copy and then go on from
  progress_every: Duration = 5s,  // the least time between two lines of progress
}

Options is cli.Cli { folder as "FOLDER", resume as "--resume FILE" }

fn print_account(survey: Survey, options: Options) {
  io.print_error(
    report.outcome(
      survey.inventory,
      survey.account.elapsed(),
      survey.is_finished(),
      is_resumed: options.resume is not none,
      has_more_to_copy: survey.has_more_to_copy(),
    )
  )
  if survey.is_finished() and options.deadline is some(allowed) {
    io.print_error(report.against_deadline(allowed, survey.account.elapsed()))
  }

  io.print_error(report.delays(survey.account))
  if report.caveat(survey.reach) is some(caveat) { io.print_error(caveat) }
}

fn open_earlier(file: cli.File?) -> Earlier? {
  Earlier.open(try file?.path()) catch refusal { fail Failure.cannot_resume(refusal) }
}

fn run(options: Options, home_folder: Path?) -> u8 {
  // An exit code of 0 means that the walk finished, could read everything and wrote it all.
  claim if succeeds and result == 0 {
    any Survey.run(survey, _, _) returned _ {
      survey.is_complete() and survey.inventory.unwritten.is_empty()
    }
  }

  priority.lower()
  asked = Settings {
    folder: options.folder.path(),
    ceiling: options.ceiling,
    max_slowdown: options.max_slowdown,
    deadline: options.deadline,
    progress_every: options.progress_every,
    has_named_reference: options.reference is not none,
    is_one_disk: options.one_disk,
  }

  var survey = Survey.new(asked, open_earlier(options.resume))

  // Files that are kept in a list are granted as `args`, which leaves out any place that the
  // sandbox may not read. Granted on its own, as `$1`, such a folder would stop the program before
  // main.
  places = [options.folder, options.reference else options.folder]
  top = home_folder else places[0].path()
  survey.run(grants.readable(top), grants.readable(places[1].path()))
  print_account(survey, options)
  if survey.is_complete() { 0 } else { 1 }
}

fn is_utf8(file: cli.File) -> Bool {
  system.raw_name_bytes(file.path().display()).utf8() is not none
}

fn report_failure(failure: Failure, reference: cli.File?) -> u8 {
  match failure {
    :cannot_start(cause) => io.report(2, "yieldwalk: {cause}")
    :cannot_resume(refusal) => io.report(2, "yieldwalk: can't resume: {refusal.reason()}")
    :barred_reference if reference is some(file) and not is_utf8(file) =>
      io.report(2, "yieldwalk: can't time the reference: its path isn't UTF-8")
    :bad_reference | :barred_reference => io.report(2, "yieldwalk: the reference can't be opened")
    :cannot_measure =>
      io.report(3, "yieldwalk: the inventory is incomplete: a lookup got no answer")
    :output_lost(cause) => io.report(3, "yieldwalk: the inventory is incomplete: {cause}")
  }
}

fn main() -> u8 {
  claim if result == 0 { not run called or run returned 0 }

  options = cli.read<Options>("yieldwalk") catch e { return cli.report(e) }
  home_folder = settings.path("YIELDWALK_HOME") catch e { return settings.report(e) }
  match home_folder {
    none => home.start_again_if_home(options.folder.path())
    some(granted) => if not home.is_real_path_of(granted, options.folder.path()) {
      return io.report(2, "yieldwalk: YIELDWALK_HOME isn't the real path of this folder. Unset it")
    }
  }

  (exit_code, received) = sockets.until_signal(
    [:int, :term, :hup],
    5s,
    () => run(options, home_folder) catch e { report_failure(e, options.reference) },
  )

  if received is some(signal) { Signals.exit_with_signal(signal) }
  exit_code
}
