// These tests walk one huge folder on a model of a server, in simulated time.
import file_details
import json
import sim
import system { FakeDisk, FakeStdout, FileTime }
import tasks
import unix { Entry, FakeStderr }
import ./account { Cause }
import ./line
import ./fake_server {
  AnyName, ColdDisk, FakeLookups, FakeServer, Neighbor, Noise, Reading, Server, busiest_second,
  rate_between,
}

with Fs, Disk, FileInfo, FileControl = FakeDisk.new(),
  Server = FakeServer {},
  Lookups = FakeLookups {},
  Stdout = FakeStdout.new()

const usual = Settings { folder: "top", ceiling: 300, max_slowdown: 20 }

fn survey_of(files: Int, settings: Settings = usual) -> Survey {
  sim.set_max_delay(0ms)
  for number in 0..files { Fs.write_file("top/{number}", "") }
  started = Clock.monotonic()
  var survey = Survey.new(settings)
  survey.run(grants.readable("top"), grants.readable("named"))
  expect survey.inventory.listed == Fs.files.size
  expect Cause.all.sum(cause => survey.account.spent(cause).micros())
    == (Clock.monotonic() - started).micros()
  survey
}

test "on a calm server it rises to its ceiling" {
  survey = survey_of(2000)
  expect survey.pace.rate == 250
  expect 170 <= rate_between(Server.readings, 2s, 8400ms) <= 200  // A quarter of it is pauses.
  expect survey.account.spent(:ceiling) > 6s and survey.account.spent(:own_slowdown) == 0s
  expect survey.account.spent(:held_up) == 0s
}

test "on a calm server, its uneven rounds take about as long as even ones would" {
  files = each(200, 1000, 5000)
  survey = survey_of(files, Settings { ..usual, ceiling: 250 })

  // That's 200 operations a second, and a pause of 0.4 s before every 1.2 s of them.
  even = (files + 2) * 5ms + (files + 2).ceil_div(240) * 400ms
  expect (survey.account.elapsed() - even).abs() <= even / 10
}

test "in the middle of a folder, it slows to a rate that the server can bear" {
  Server.doubling_rate = 400  // So its limit is reached at 80 operations a second.
  Server.feels_walker_from = 5s
  survey = survey_of(4000)
  expect rate_between(Server.readings, 1s, 5s) >= 150
  expect 30 <= rate_between(Server.readings, 12s, 40s) <= 60
  expect survey.account.spent(:own_slowdown) > 30s
}

test "it also slows down for what name lookups feel" {
  Server.barred_from = 0s
  Server.doubling_rate = 400
  _ = survey_of(2500)
  expect rate_between(Server.readings, 8s, 35s) <= 60
}

test "it keeps its pace through a rush that isn't its doing" {
  Server.rush_from = 5s
  Server.scatter = 100
  survey = survey_of(6000)
  expect rate_between(Server.readings, 10s, 26s) >= 170
  expect survey.account.rounds_with(:seeing) > 12 and survey.account.rounds_with(:causing) == 0
}

test "it gives way if it makes a rush worse" {
  Server.rush_from = 5s
  Server.doubling_rate = 400
  Server.feels_walker_from = 5s
  _ = survey_of(3000)
  expect rate_between(Server.readings, 12s, 30s) <= 60
}

test "the walk and the lookups together stay under the ceiling" {
  total: TotalCeiling = each(2, 9, 60)
  Server.barred_from = each(0s, forever)
  _ = survey_of(total * 8, Settings {
    ..usual,
    ceiling: total,
    has_named_reference: each(false, true),
  })

  expect busiest_second(Server.readings) <= total
}

test "when the named reference is lost, it carries on with a file of its own" {
  for number in 0..1500 { Fs.write_file("top/{number}", "soup") }
  Server.loses_reference_at = 3s
  _ = survey_of(0, Settings { ..usual, has_named_reference: true })
  expect Server.readings.last()?.target != ""
}

test "a lost reference gives way to the folder's name if the lookups can open nothing else" {
  contents = each("", "soup")  // An empty file is never picked.
  for number in 0..2500 { Fs.write_file("top/{number}", contents) }
  Server.barred_from = 3s
  survey = survey_of(0, Settings { ..usual, has_named_reference: true })
  expect survey.reference.target == :top_name and survey.reach == :name_only
}

test "whatever its other files are like, and whatever befalls its reference, it times the disk" {
  set_time_limit(120s)
  by_age: [Reach] = [each(Reach.all), each(Reach.all), :disk]
  Server.spoils =
    each(none, some((3s, Reach.name_only)), some((3s, Reach.written)), some((3s, Reach.nothing)))
  Server.reaches[""] = :name_only
  for number in 0..1800 {
    name = number.zero_pad(4)
    Fs.write_file("top/{name}", "soup")
    time = FileTime.from_seconds(number % 3)
    file_details.set_times("top/{name}", time, time)
    Server.reaches[name] = by_age[number % 3]
  }

  expect survey_of(0).reach == :disk
}

test "it leaves a file within two rounds of its being written, for another or else the folder" {
  names = each("!live", "!live #spare")
  written_at = each(0s, 3s, 3500ms, 4s, 4500ms)
  for name in names.words() { Fs.write_file("top/{name}", "soup") }
  Server.reaches[""] = :name_only
  if written_at == 0s {
    Server.reaches["!live"] = :written
  } else {
    Server.spoils = (written_at, :written)
  }

  survey = survey_of(2500)
  last_use =
    Server.readings.last_where(reading => reading.target == "!live") else panic("it's tried")
  since = Server.readings.filter(reading => written_at <= reading.at <= last_use.at)
  expect pause_times(since).size <= 2
  expect Server.readings.last()?.target == if names == "!live" { "" } else { "#spare" }
  expect survey.reach == if names == "!live" { :name_only } else { :disk }
}

test "a hopeless deadline doesn't get it past the slowdown limit" {
  Server.doubling_rate = 400
  _ = survey_of(2500, Settings { ..usual, deadline: 1s })
  expect rate_between(Server.readings, 8s, 35s) <= 60
}

test "in someone else's rush, it only speeds up for a deadline" {
  deadline = each(5s, 1h)
  Server.rush_from = 2s
  survey = survey_of(4000, Settings { ..usual, ceiling: 550, deadline })
  expect survey.pace.rate == if deadline == 5s { 500 } else { 250 }
  expect (survey.account.spent(:other_slowdown) > 0s) == (deadline == 1h)
}

// Keeps the walk from running for `held` at a time, until it's canceled.
fn hold_up(held: Duration, free: Duration) {
  while tasks.sleep(free) is :woke { Timer.block_core(held) }
}

test "however it's held up, it puts no more time down to its pace than that asked for" {
  held = each(0ms, 1ms, 15ms, 400ms, 1h)
  free = each(7ms, 130ms, 1s)
  (waited, _) = tasks.race(
    () => {
      survey = survey_of(300, Settings { ..usual, ceiling: each(250, 1000) })
      waits: [Cause] = [:speeding_up, :ceiling, :own_slowdown, :precaution, :other_slowdown]
      waits.sum(cause => survey.account.spent(cause).ms())
    },
    () => hold_up(held, free),
  )

  // It starts at 5 ms an operation, and a timer may be 2 ms late.
  expect waited <= 303 * (5 + 2)
}

// Walks a folder that's too large to finish, until `meanwhile` returns.
fn unfinished_survey(settings: Settings, meanwhile: fn()) -> Survey {
  sim.set_max_delay(0ms)
  io.make_folders("top")
  names = List.filled_by(max(settings.ceiling * 450, 100_000), number => Entry {
    name: copy "{number}".bytes,
    kind: :file,
  })

  FileInfo.read_names.answer_next(:ok(names))
  started = Clock.monotonic()
  var survey = Survey.new(settings)
  with FileInfo = AnyName {} {
    _ = tasks.race(
      () => survey.run(grants.readable("top"), grants.readable("named")) catch _ {
        panic("it gave up")
      },
      () => meanwhile(),
    )
  }

  taken = Clock.monotonic() - started
  expect Cause.all.sum(cause => survey.account.spent(cause).micros()) == taken.micros()
  survey
}

// It's held up, so that it reaches 85% of its pace.
fn ten_busy_minutes(settings: Settings) -> Survey {
  survey = unfinished_survey(settings, () => tasks.limit_waits(10m, () => hold_up(45ms, 225ms)))
  expect survey.account.elapsed() >= 10m
  survey
}

const defaults = Settings { ..usual, ceiling: 1000 }

test "beside busy processors it lists at least half as much as with no limit" {
  set_time_limit(120s)
  Server.noise = :busy_processors
  limited = ten_busy_minutes(defaults)
  unlimited = ten_busy_minutes(Settings { ..defaults, max_slowdown: 1_000_000 })
  expect 70 <= limited.account.rounds_with(:suspected) <= 115  // There are some 370 in all.
  expect limited.inventory.listed * 2 >= unlimited.inventory.listed
}

test "beside busy processors it still keeps a real slowdown to the limit, whatever the deadline" {
  set_time_limit(120s)
  Server.noise = :busy_processors
  Server.doubling_rate = 1000  // That's 60% at 600 operations a second, and 20% at 200.
  survey = ten_busy_minutes(Settings { ..defaults, deadline: 1s })
  while_working = rate_between(Server.readings, 1m, 595s) * 4 / 3  // It pauses for a quarter.
  expect while_working <= 200
  expect survey.account.spent(:own_slowdown) > 0s
}

test "however uneven a slowness that isn't its own, it keeps half its speed, and little blame" {
  set_time_limit(120s)
  Server.noise = each(Noise.all)
  survey = ten_busy_minutes(Settings { ..usual, ceiling: 250 })

  // At its ceiling it would reach 170 a second, for three quarters of the time.
  expect survey.inventory.listed * 2 >= 170 * 450
  expect survey.account.spent(:own_slowdown) < 2m
}

fn survey_beside(neighbor: Neighbor?, ceiling: TotalCeiling, length: Duration) -> Survey {
  Server.started = none
  Server.readings = []
  Server.neighbor = neighbor
  unfinished_survey(Settings { ..usual, ceiling }, () => _ = tasks.sleep(length))
}

test "a neighbor that holds up the disk every 2 s doesn't stop the walk" {
  set_time_limit(120s)
  neighbor = Neighbor { period: 2s, burst: 100ms, next_at: each(200ms, 700ms, 1200ms, 1700ms) }
  survey = survey_beside(neighbor, ceiling: 200, length: 200s)

  // On an idle server it would reach 160 a second, for three quarters of the time.
  expect survey.inventory.listed * 2 >= 160 * 150
}

test "nor does it hide the walk's harm" {
  set_time_limit(120s)
  Server.doubling_rate = 40  // At 160 operations a second, lookups take five times as long.
  neighbor = Neighbor { period: 2s, burst: 100ms, next_at: each(200ms, 700ms, 1200ms, 1700ms) }
  _ = survey_beside(neighbor, ceiling: 200, length: 200s)
  expect rate_between(Server.readings, 100s, 195s) <= 40
}

test "nor does a burst in its first pause hide that for the first 40 rounds" {
  Server.doubling_rate = 40
  neighbor = Neighbor { period: 5s, burst: 300ms, next_at: 200ms }
  _ = survey_beside(neighbor, ceiling: 200, length: 80s)
  expect rate_between(Server.readings, 20s, 75s) <= 40
}

// What four walks of a hundred rounds list in all, if they start half a second apart.
fn listed_beside(period: Duration, ceiling: TotalCeiling, is_on_timer: Bool) -> Int {
  [200ms, 700ms, 1200ms, 1700ms].sum(next_at => {
    neighbor = Neighbor { period, burst: 100ms, next_at, is_on_timer }
    survey_beside(neighbor, ceiling, length: 200s * 200 / ceiling).inventory.listed
  })
}

// These periods fit into a round, or into a few gaps between lookups, at one ceiling or another.
test "beside a timer it lists about as much as beside random gaps, harmful or not" {
  set_time_limit(120s)
  ceiling: TotalCeiling = each(10, 50, 200)
  period = each(800ms, 1600ms, 2s)
  Server.doubling_rate = each(none, some(ceiling / 5))
  timed = listed_beside(period, ceiling, is_on_timer: true)
  untimed = listed_beside(period, ceiling, is_on_timer: false)
  expect timed * 3 >= untimed * 2 and timed * 2 <= untimed * 3
}

// When each pause began, as the server saw it: the walker examined nothing for five lookups.
fn pause_times(readings: [Reading]) -> List<Duration> {
  readings.chunks_by(reading => reading.examined).filter_map(run => run.get(5)?.at)
}

test "its pauses fall in every part of a timer's period, whatever that is" {
  set_time_limit(120s)
  ceiling: TotalCeiling = each(50, 200, 250)
  _ = survey_beside(none, ceiling, length: 10m * 200 / ceiling)
  pauses = pause_times(Server.readings).map(at => at.ms())
  expect pauses.size >= 280

  for period in 50..=20_000 {
    var quarters = [0; 4]
    for at in pauses { quarters[at % period * 4 / period] += 1 }
    expect quarters.all(count => count * 10 >= pauses.size)
  }
}

// The top has these folders, with 100 files each, and the last three are still to be walked. Its
// lines are padded, so that a few of them take this many reads.
fn earlier_of(folders: Int, reads: Int) -> Earlier {
  var entries = List.filled_by(folders, folder => (folder.zero_pad(2), "folder"))
  for folder in 0..folders {
    for file in 0..100 {
      path = "{folder.zero_pad(2)}/{file.zero_pad(2)}"
      if folder < folders - 3 { entries.push((path, "file")) }
      if folder >= folders - 4 { Fs.write_file("top/{path}", "") }
    }
  }

  Fs.write_file(
    "part",
    entries
      .map(((path, kind)) => {
        text = json.encode(line.EntryLine { path, kind, size: 0, modified: 0 })
        text.pad_end((reads << 16) / entries.size) + "\n"
      })
      .join(""),
  )

  Earlier.open("part")
}

fn resumed_survey(take earlier: Earlier, settings: Settings) -> Survey {
  sim.set_max_delay(0ms)
  var survey = Survey.new(settings, earlier)
  survey.run(grants.readable("top"), grants.readable("named"))
  expect survey.is_complete() and survey.inventory.listed == survey.inventory.copied + 300
  survey
}

test "copying is under the ceiling too" {
  _ = resumed_survey(earlier_of(5, reads: 60), Settings { ..usual, ceiling: 20 })
  expect Disk.read_at.calls.size > 60 and busiest_second(Server.readings) <= 20
}

test "copying slows down if it harms the server, whatever the deadline" {
  Server.doubling_rate = 400  // So its limit is reached at 80 operations a second.
  _ = resumed_survey(earlier_of(5, reads: 440), Settings { ..usual, deadline: 1s })
  still_copying = Server.readings.filter(reading => reading.examined < 440)
  expect rate_between(still_copying, 3700ms, 4700ms) <= 60
}

fn seconds_in(text: Str) -> F64 { text.trim_suffix("s").to_float() else panic("it's a time") }

test "the estimate is for what's left, however quick the copying was" with Stderr = FakeStderr {} {
  reads = each(2, 130, 230, 300)  // The first stretch has room for 240.
  earlier = earlier_of(13, reads)
  settings = Settings { ..usual, progress_every: 0s, deadline: 20s }
  survey = with FileInfo = ColdDisk {} { resumed_survey(earlier, settings) }
  lines = Stderr.write.calls.map(call => call.args.bytes.utf8_lossy())
  expect lines.size >= 4 and not lines.any(text => text.contains("past the deadline"))
  expect lines[0].contains("more to copy, and then the walk") == (reads > 240)

  for text in lines[if reads > 240 { 1 } else { 0 }..] {
    [at, _, _, "about", estimate, "left,", ..] = text.words().list() else panic("it has none")
    left = survey.account.elapsed().float_seconds() - seconds_in(at.trim_suffix(":"))
    expect left * 0.8 - 0.5 <= seconds_in(estimate) <= left * 1.2 + 0.5
  }
}

test "on one disk, it doesn't pick a file that's mounted from another" {
  is_one_disk = each(false, true)
  for name in ["!own", "#mounted"] { Fs.write_file("top/{name}", "soup") }
  Fs.mount("top/#mounted")
  _ = survey_of(600, Settings { ..usual, is_one_disk })
  expect Server.readings.last()?.target == if is_one_disk { "!own" } else { "#mounted" }
  expect Server.readings.any(reading => reading.target == "#mounted") != is_one_disk
}
