// These tests run the real main on a simulated machine.
import exec { Script }
import file_details
import sim
import tasks
import unix
import server/scenarios {
  CommandResult, main_host, read_file, run_command, start_command, write_file,
}
import ./fake_server { FakeLookups, FakeServer, Server, busiest_second }
import ./line
import ./lookups { Lookup }

with scenarios, Server = FakeServer {}, Lookups = FakeLookups { fixed_delay: 10ms }

data MiddlingRandom {}

MiddlingRandom is Random {
  forward bytes

  fn below(self, n: Int) -> Int { max(n / 2, 0) }
}

// Each of its stretches is of the usual length, for tests of exact times.
fn main_with_even_rounds() -> u8 {
  with Random = MiddlingRandom {} { main() }
}

fn with_tool(scene: fn()) { with_program(() => main(), scene) }

fn with_even_tool(scene: fn()) { with_program(() => main_with_even_rounds(), scene) }

fn with_program(program: fn() -> u8, scene: fn()) {
  sim.set_max_delay(0ms)
  files: [(Str, [u8])] = [("top/menu", "soup"), ("top/orders/\"1\"\n", "")]
  scenarios.run(program, autostart: false, files: files, () => {
    Exec.register("ionice", Script {})
    scene()
  })
}

test "each entry is a line of JSON" {
  with_tool(() => {
    result = run_command("top")
    expect result.exit_code == 0
    expect result.stderr.starts_with("Complete: listed 3 entries in 0.4s.\nWhere the time went:\n")
    expect result.stderr.contains("     0.4s  pausing to measure\n")
    expect result.stdout.lines() == [
      `{"path":"menu","kind":"file","size":4,"modified":1803891600}`,
      `{"path":"orders","kind":"folder","size":4096,"modified":1803891600}`,
      `{"path":"orders/\"1\"\n","kind":"file","size":0,"modified":1803891600}`,
    ]
  })
}

test "a folder that can't be read is named, and the exit code is 1" {
  with_tool(() => {
    main_host().edit_disk(disk => disk.denied = ["top/orders/\"1\"\n"])
    result = run_command("top")
    expect result.exit_code == 1
    expect result.stdout.contains(`{"path":"orders/\"1\"\n","error":"denied"}`)
    expect result.stderr.contains(`yieldwalk: can't read "orders/\x221\x22\x0a": access is denied`)
    expect result.stderr.contains("INCOMPLETE: listed 3 entries in 0.4s. 1 couldn't be read.")
  })
}

fn forbid(path: Path) {
  main_host().edit_disk(disk => {
    with Fs, Disk, FileInfo, FileControl = edit disk {
      file_details.chmod(path, 0) catch _ { panic("it's there") }
    }
  })
}

test "a folder that can't be read gets a line of its own, which isn't an entry" {
  with_tool(() => {
    forbid("top/orders")
    result = run_command("top")
    expect result.exit_code == 1
    expect result.stdout.lines()[2..] == [`{"unread":"orders","error":"denied"}`]
    expect result.stderr.contains("INCOMPLETE: listed 2 entries in 0.4s. 1 couldn't be read.")
  })
}

test "the whole machine can be listed" {
  with_tool(() => {
    Server.barred_from = 0s
    main_host().edit_disk(disk => disk.write_file("/proc/sys/kernel/random/uuid", "1"))
    result = run_command("/")
    expect result.exit_code == 0
    expect result.stdout.contains(`{"path":"proc/sys/kernel/random/uuid","kind":"file",`)
    expect result.stdout.contains(`/top/menu","kind":"file",`)
  })
}

test "the folder's name may end in a dot" {
  with_tool(() => {
    expect run_command("top/.").stdout == run_command("top").stdout
    expect run_command("top/menu/.").exit_code == 2
  })
}

test "it can't start without a folder" {
  with_tool(() => {
    expect run_command("x")
      == CommandResult { exit_code: 2, stderr: "yieldwalk: \"x\": no such file or folder\n" }
    expect run_command("top/menu").exit_code == 2
  })
}

test "a folder that can't be read at all gets only its own message, at any ceiling" {
  ceiling = each(2, 1000)
  with_tool(() => {
    main_host().edit_disk(disk => disk.denied = ["top"])
    expect run_command("top --ceiling {ceiling}")
      == CommandResult { exit_code: 2, stderr: "yieldwalk: \"top\": access is denied\n" }
  })
}

test "lost output ends the walk with 3" {
  with_tool(() => {
    process = start_command("top")
    process.close_output()
    expect process.wait_for_exit(1m) == 3
  })
}

test "it warns if it can't lower its priority, and goes on" {
  with_tool(() => {
    Exec.register("ionice", Script { runnable: false })
    result = run_command("top")
    expect result.exit_code == 0 and result.stdout.lines().size == 3
    expect result.stderr.contains("can't lower its disk priority")
  })
}

test "it can't start without its reference" {
  name = each("gone", "menú")
  with_tool(() => {
    Server.loses_reference_at = 0s
    expect run_command("top --reference {name}")
      == CommandResult { exit_code: 2, stderr: "yieldwalk: the reference can't be opened\n" }
  })
}

test "it can't start with YIELDWALK_HOME set to another folder" {
  other = each("other", "gone")
  with_tool(() => {
    main_host().edit_disk(disk => disk.write_file("other/menu", "soup"))
    result = run_command("YIELDWALK_HOME={other} top")
    expect result.exit_code == 2 and result.stdout == ""
    expect result.stderr.contains("YIELDWALK_HOME")
  })
}

fn add_files(count: Int) {
  main_host()
    .edit_disk(disk => for number in 0..count { disk.write_file("top/orders/{number}", "") })
}

test "a longer walk has a running estimate" {
  with_even_tool(() => {
    add_files(1000)
    lines = run_command("top --ceiling 250 --progress-every 2s").stderr.lines()
    expect lines[..2] == [
      "2.0s: 233 listed; about 6.3s left, until 09:00:08 UTC; disk lookups +0%, clear; pace 200/s",
      "4.0s: 473 listed; about 4.4s left, until 09:00:08 UTC; disk lookups +0%, clear; pace 200/s",
    ]
    expect lines.has("Complete: listed 1,003 entries in 7.4s.")
  })
}

test "where the lookups may not read, it says so once, and lists the same by name lookups" {
  options = each("", "--reference top/menu")
  with_tool(() => {
    add_files(1000)
    expected = run_command("top").stdout

    Server.barred_from = 0s
    result = run_command("top --progress-every 1s {options}")
    expect result.exit_code == 0 and result.stdout == expected
    expect result.stderr.lines()[0].contains("--reference")
    expect result.stderr.count("--reference") == 1
    expect result.stderr.contains("name lookups") and not result.stderr.contains("disk lookups")
  })
}

test "it warns of a deadline that it will miss, and still finishes" {
  with_even_tool(() => {
    add_files(1000)
    late = run_command("top --ceiling 250 --deadline 5s")
    expect late.exit_code == 0 and late.stdout.lines().size == 1003
    expect late.stderr.lines()[0].contains("UTC, past the deadline;")
    expect late.stderr.contains("It missed its deadline by 2.4s.")

    timely = run_command("top --ceiling 250 --deadline 1m").stderr
    expect timely.contains("It met its deadline, with 52.5s to spare.")
    expect not timely.contains("past the deadline")
  })
}

test "--ceiling is the most that it does in a second, and is 1,000 unless it's given" {
  set_time_limit(120s)
  (option, ceiling) = each(("--ceiling 40", 40), ("--ceiling 300", 300), ("", 1000))
  with_tool(() => {
    add_files(ceiling * 10)
    expect start_command("top {option}").wait_for_exit(1h) == 0
    expect ceiling * 9 / 10 <= busiest_second(Server.readings) <= ceiling
  })
}

test "--max-slowdown is the slowdown that it gives way at, and is 20 unless it's given" {
  (option, limit) = each(("--max-slowdown 10", 10), ("--max-slowdown 150", 150), ("", 20))
  (slowdown, ending) = each(
    (limit * 90 / 100, "near the slowdown limit; pace 200/s"),
    (limit * 120 / 100, "causing a slowdown over the limit; pace 100/s"),
  )

  with_tool(() => {
    add_files(300)
    Server.doubling_rate = 200 * 100 / slowdown  // A walk starts at 200 operations a second.
    expect run_command("top {option}").stderr.lines()[0].ends_with(ending)
  })
}

test "waiting near the limit is a precaution, and waiting for going over it isn't" {
  (slowdown, is_own) = each((18, false), (24, true))
  with_tool(() => {
    add_files(300)
    Server.doubling_rate = 200 * 100 / slowdown
    account = run_command("top").stderr
    expect account.contains("s  waiting, to keep my own slowdown under the limit\n") == is_own
    expect account.contains("s  waiting, in case a slowdown was mine\n") != is_own
  })
}

test "a limit that makes no sense is refused" {
  option = each("--ceiling 1", "--max-slowdown 0", "--deadline 0s")
  with_tool(() => expect run_command("top {option}").exit_code == 2)
}

test "a refusal says what's wrong, and prints no inventory" {
  (options, message) = each(
    ("--max-slowdown 0", "--max-slowdown must be at least 1"),
    ("--max-slowdown off", "--max-slowdown has to be an integer"),
    ("--max-slowdown 1000000 --reference gone", "the reference can't be opened"),
    ("--deadline soon", "--deadline has to be a length of time"),
  )

  with_tool(() => {
    Server.loses_reference_at = 0s
    result = run_command("top {options}")
    expect result.exit_code == 2 and result.stdout == "" and result.stderr.contains(message)
  })
}

test "the largest limits are accepted" {
  most = Int.max_value()
  with_tool(() => {
    add_files(600)
    expect run_command("top --ceiling {most} --max-slowdown {most} --deadline 99999999h").exit_code
      == 0
  })
}

test "when it's stopped, it hands over what it has, and says that it's incomplete" {
  stop_after = each(50ms, 1s, 1800ms, 3s)
  with_tool(() => {
    add_files(1000)
    process = start_command("top --deadline 1h")
    _ = tasks.sleep(stop_after)
    process.signal(:term)
    expect process.wait_for_exit(200ms) == 143

    listed = process.stdout().lines().size
    expect process.stderr().contains("INCOMPLETE: listed {listed} entries")
    expect process.stderr().contains("It was stopped early. --resume can go on with it.")
    expect not process.stderr().contains("met its deadline")
  })
}

test "the inventory is the same whatever the pacing" {
  options = each("--ceiling 2", "--ceiling 37 --deadline 1s", "--max-slowdown 1")
  with_tool(() => {
    add_files(400)
    expected = run_command("top").stdout
    expect expected.lines().size == 403

    Server.doubling_rate = 100
    Server.scatter = 300
    process = start_command("top {options}")
    expect process.wait_for_exit(24h) == 0
    expect process.stdout() == expected
  })
}

test "whatever fails, nothing is listed twice, and only a whole inventory is called complete" {
  with_tool(() => {
    whole = run_command("top").stdout
    result = simulate(() => run_command("top"))
    lines = result.stdout.lines()
    expect Set.of(lines).size == lines.size
    if result.exit_code == 0 or result.stderr.contains("Complete") { expect result.stdout == whole }
  })
}

test "if it can't measure, it doesn't walk on blind" {
  answered = each(0, 20)
  with_tool(() => {
    add_files(1000)
    for _ in 0..answered {
      Lookups.time.answer_next(:ok(Lookup { time: 1000, reach: :disk }))
    }

    Lookups.time.answer_next(:malformed)
    expect run_command("top") == CommandResult {
      exit_code: 3,
      stderr: "yieldwalk: the inventory is incomplete: a lookup got no answer\n",
    }
  })
}

fn folder_line(path: Str) -> Text {
  `{"path":"` + path + `","kind":"folder","size":4096,"modified":1700000000}` + "\n"
}

fn file_line(path: Str, size: Int = 1) -> Text {
  `{"path":"` + path + `","kind":"file","size":` + "{size}" + `,"modified":1700000000}` + "\n"
}

// Makes these files, and resumes a walk of the folder "tree".
fn resume_with(files: Str, earlier: Str) -> CommandResult {
  for path in files.words() { write_file("tree/{path}", "x") }
  write_file("part.jsonl", earlier)
  result = run_command("tree --resume part.jsonl")
  expect read_file("part.jsonl") == earlier
  result
}

test "the earlier lines stand, a torn one is dropped, and nothing before the last is added" {
  whole = folder_line("a")
    + folder_line("a-b")
    + file_line("gone")
    + file_line("menu", 99)
    + folder_line("a/k")
    + file_line("a/z")
    + file_line("a/k/y")
    + file_line("a-b/x")
  with_tool(() => {
    files = "menu added a/z a/zz a/k/y a-b/w a-b/x new/n"
    result = resume_with(files, whole + `{"path":"a-b/y","kind":"fi`)
    expect result.exit_code == 0 and result.stdout == whole
    expect result.stderr.starts_with(
      "Complete: listed 8 entries in 0.4s. 8 came from the earlier inventory.\n"
    )
  })
}

test "what the earlier walk couldn't read is named again, and keeps it from being complete" {
  (missed, path, listed) = each(
    (`{"unread":"a","error":"denied"}`, "a", 3),
    (`{"path":"a/secret","error":"denied"}`, "a/secret", 4),
  )

  earlier = folder_line("a") + folder_line("b") + missed + "\n" + file_line("b/x")
  with_tool(() => {
    result = resume_with("a/secret b/x", earlier)
    expect result.exit_code == 1 and result.stdout == earlier
    expect result.stderr.lines()[..2] == [
      "yieldwalk: can't read \"{path}\": access is denied",
      "INCOMPLETE: listed {listed} entries in 0.4s. {listed} came from the earlier inventory. 1 couldn't be read.",
    ]
  })
}

test "it stops at a line that's out of order, having printed those before it" {
  good = folder_line("a") + file_line("a/x")
  with_tool(
    () => expect resume_with("a/x b", good + file_line("b")) == CommandResult {
      exit_code: 2,
      stdout: good,
      stderr: "yieldwalk: can't resume: line 3 is out of order, or its folder has no earlier line\n",
    }
  )
}

test "a line can't lead it out of the folder" {
  earlier = folder_line("a") + folder_line("a/..") + folder_line("a/../..")
  with_tool(
    () => expect resume_with("a/x", earlier) == CommandResult {
      exit_code: 2,
      stdout: folder_line("a"),
      stderr: "yieldwalk: can't resume: line 2 has a path with an empty, . or .. part\n",
    }
  )
}

test "it can't resume without a regular file" {
  (file, reason) =
    each(("part.jsonl", "no such file"), ("top", "a folder"), ("/dev/null", "a device"))
  with_tool(() => {
    result = run_command("top --resume {file}")
    expect result.exit_code == 2 and result.stdout == ""
    expect result.stderr.starts_with("yieldwalk: can't resume: ") and result.stderr.contains(reason)
  })
}

test "an empty file gives a fresh walk" {
  with_tool(() => {
    result = resume_with("a/x b", "")
    expect result.exit_code == 0 and result.stdout == run_command("tree").stdout
    expect result.stderr.contains("listed 3 entries in 0.4s. 0 came from the earlier inventory.")
  })
}

test "a walk that's stopped again and again ends with the inventory of an unbroken one" {
  signal: unix.SignalKind = each(:term, :kill)
  with_tool(() => {
    add_files(1000)
    var printed = ""
    for _ in 0..3 {
      write_file("part.jsonl", printed)
      process = start_command("top --resume part.jsonl")
      _ = tasks.sleep(1800ms)
      process.signal(signal)
      expect process.wait_for_exit(1s) != 0 and process.stdout().size > printed.size
      printed = process.stdout()
    }

    write_file("part.jsonl", printed)
    result = run_command("top --resume part.jsonl")
    expect result.exit_code == 0 and result.stdout == run_command("top").stdout
  })
}

const go_on = "It was stopped early. --resume can go on with it."

const keep_earlier =
  "It was stopped while copying. Keep the earlier inventory, and resume from that."

// Resumes from `earlier`, and returns what it has printed on each stream once it's stopped.
fn stop_resuming(earlier: Str, ceiling: Int, after: Duration) -> (Text, Text) {
  write_file("part.jsonl", earlier)
  process = start_command("top --resume part.jsonl --ceiling {ceiling}")
  _ = tasks.sleep(after)
  process.signal(:term)
  expect process.wait_for_exit(4s) == 143  // A low ceiling holds up its last few lookups.
  (process.stdout(), process.stderr())
}

test "stopped before it has copied FILE, it says to keep that" {
  with_tool(() => {
    (printed, account) = stop_resuming(file_line("menu"), ceiling: 5, after: 10s)
    expect printed == "" and account.contains(keep_earlier) and not account.contains("--resume")
  })
}

test "stopped once it has copied FILE and listed more, it says to go on from the result" {
  with_tool(() => {
    add_files(1000)
    (printed, account) = stop_resuming(file_line("menu"), ceiling: 1000, after: 1s)
    expect printed.lines().size > 1 and account.contains(go_on) and not account.contains("Keep")
  })
}

// At this ceiling it does an operation a second, and pauses for 15.1 s after the first two.
test "whenever it's stopped, it says to go on from the result just if that has all of FILE" {
  set_time_limit(120s)
  lines = each(0, 1, 3)
  torn = each("", `{"path":"me`)
  after = each(1ms, 500ms, 10s) + each(0s, 1s, 16s, 17s, 18s, 19s, 20s, 21s)

  // These lines are padded, so that each takes a read of its own.
  whole = ["a", "b", "c"][..lines].map(name => file_line(name).pad_start(60_000)).join("")
  with_tool(() => {
    add_files(100)
    (printed, account) = stop_resuming(whole + torn, ceiling: 2, after: after)

    // Until it has read a torn line, it can't know that there's nothing in it to copy.
    has_all = printed.starts_with(whole) and (torn == "" or after > 16100ms)
    expect account.contains(go_on) == has_all and account.contains(keep_earlier) != has_all
  })
}

test "whatever fails in a resumed walk, only a whole inventory is called complete" {
  with_tool(() => {
    whole = run_command("top").stdout
    write_file("part.jsonl", whole[..whole.size - 5])
    result = simulate(() => run_command("top --resume part.jsonl"))
    lines = result.stdout.lines()
    expect Set.of(lines).size == lines.size
    if result.exit_code == 0 or result.stderr.contains("Complete") { expect result.stdout == whole }
  })
}

test "a folder and a reference may have accents in their names" {
  with_tool(() => {
    write_file("café/menú", "x")
    write_file("part.jsonl", file_line("menú"))
    result = run_command("café --reference café/menú --resume part.jsonl")
    expect result.exit_code == 0 and result.stdout == file_line("menú")
    expect result.stderr.contains("Complete: listed 1 entry")
  })
}

test "a top that the earlier walk couldn't read is no reason to refuse, but isn't complete" {
  earlier = `{"unread":".","error":"denied"}` + "\n" + file_line("a")
  with_tool(() => {
    result = resume_with("a", earlier)
    expect result.exit_code == 1 and result.stdout == earlier
    expect result.stderr.contains("INCOMPLETE: listed 1 entry")
  })
}

test "nothing is copied for a folder that has gone" {
  with_tool(() => {
    result = resume_with("", file_line("a"))
    expect result.exit_code == 2 and result.stdout == ""
    expect result.stderr.contains("no such file or folder")
  })
}

test "it takes FILE's word for a folder that it has passed, even one that looks empty" {
  earlier = folder_line("backup") + folder_line("z") + file_line("z/g")
  with_tool(() => {
    result = resume_with("backup/y z/g", earlier)
    expect result.exit_code == 0 and result.stdout == earlier
    expect result.stderr.contains("Complete: listed 3 entries")
  })
}

// The top's disk is also mounted on `same`, which only shows as a folder with the top's device.
fn add_disks() {
  for path in ["a/f", "z/g", "hosts", "same/s", "backup/old/x", "backup/y"] {
    write_file("tree/{path}", "x")
  }

  main_host().edit_disk(disk => {
    disk.folders["tree/a/mnt"] = true
    for path in ["a/mnt", "backup", "hosts"] { disk.mount("tree/{path}") }
  })
}

fn paths_of(result: CommandResult) -> Text {
  result.stdout.lines().map(text => line.parse(text).path().utf8_lossy()).join(" ")
}

test "--one-disk lists a folder on another disk, names it, and doesn't enter it" {
  is_forbidden = each(false, true)
  with_tool(() => {
    add_disks()
    whole = run_command("tree")
    expect whole.exit_code == 0 and whole.stderr.starts_with("Complete: listed 12 entries")

    if is_forbidden { forbid("tree/backup") }
    result = run_command("tree --one-disk")
    expect result.exit_code == 0
    expect paths_of(result) == "a backup hosts same z a/f a/mnt same/s z/g"
    expect result.stdout.lines() == whole.stdout.lines().filter(it => not it.contains("backup/"))
    expect result.stderr.lines()[..3] == [
      `yieldwalk: not entering "a/mnt": it's on another disk`,
      `yieldwalk: not entering "backup": it's on another disk`,
      "Complete: listed 9 entries in 0.5s.",
    ]
  })
}

test "--one-disk changes nothing in a tree with nothing mounted, even if some can't be read" {
  is_forbidden = each(false, true)
  with_tool(() => {
    if is_forbidden { forbid("top/orders") }
    (without, result) = (run_command("top"), run_command("top --one-disk"))
    expect result.exit_code == without.exit_code and result.stdout == without.stdout
    expect not result.stderr.contains("not entering")
  })
}

test "if the folder is a link, the disk is that of the folder that it leads to" {
  with_tool(() => {
    add_disks()
    main_host().edit_disk(disk => {
      with Fs, Disk, FileInfo, FileControl = edit disk {
        file_details.make_symlink("backup", "tree/link") catch _ { panic("the name is free") }
      }
    })

    result = run_command("tree/link --one-disk")
    expect result.exit_code == 0 and paths_of(result) == "old y old/x"
    expect not result.stderr.contains("not entering")
  })
}

test "the name of a folder on another disk can't start a line of its own" {
  with_tool(() => {
    write_file("top/a\nb/x", "")
    main_host().edit_disk(disk => disk.mount("top/a\nb"))
    expect run_command("top --one-disk").stderr.lines()[0]
      == `yieldwalk: not entering "a\x0ab": it's on another disk`
  })
}

test "--one-disk takes no value, and what couldn't start without it still can't" {
  (arguments, message) = each(
    ("--one-disk gone", "no such file or folder"),
    ("top/menu --one-disk", "it isn't a folder"),
    ("top --one-disk --reference gone", "the reference can't be opened"),
    ("top --one-disk=yes", "--one-disk"),
  )

  with_tool(() => {
    Server.loses_reference_at = 0s
    result = run_command(arguments)
    expect result.exit_code == 2 and result.stdout == "" and result.stderr.contains(message)
  })
}

test "--help describes --one-disk" {
  with_tool(() => {
    lines = run_command("--help").stdout.lines()
    expect lines.any(text => text.contains("--one-disk ") and text.contains("another disk"))
  })
}
