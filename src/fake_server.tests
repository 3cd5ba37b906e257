// A model of a server, whose lookups get slower with the walker's load and with a dinner rush.
import grants
import system { At, FileTime }
import tasks
import unix { Metadata }
import ./lookups { Found, Lookup, Lookups, Reach }

const calm_nanos = 1_000_000

// What the server saw at one lookup. `examined` counts the walker's entries so far, and its reads
// of an earlier inventory.
pub data Reading { at: Duration, examined: Int, target: Text }

// Uneven slowness, which pays no heed to whether the walker is working.
pub type Noise =
  | quiet
  | busy_processors
  | fast_disk     // the same waits for a processor, beside lookups that are ten times as quick
  | stalls        // a few times a minute, one lookup takes a thousand times as long
  | rare_stalls   // the same, every two minutes or so
  | short_bursts  // for about a second in six, all lookups take five times as long
  | long_bursts   // for a third of the time, they take twice as long

// Holds up the disk for `burst` at a time. It begins every `period` by the clock if it's on a
// timer, and otherwise at random, after a half to one and a half times that.
pub data Neighbor { period: Duration, burst: Duration, next_at: Duration, is_on_timer: Bool = true }

pub shared type FakeServer {
  pub doubling_rate: Int? = none,  // at this rate, the walker makes lookups take twice as long
  pub feels_walker_from: Duration = 0s,
  pub rush_from: Duration = forever,  // in a rush, lookups take five times as long
  pub rush_until: Duration = forever,
  pub scatter: Int = 0,  // lookups take up to this many percent longer, by chance
  pub noise: Noise = :quiet,
  pub is_in_burst: Bool = false,
  pub neighbor: Neighbor? = none,
  pub loses_reference_at: Duration? = none,  // from then on, the first reference is missing
  pub barred_from: Duration = forever,  // from then on, only a lookup by name finds anything
  pub reaches: Map<Text, Reach> = Map(),  // how far a lookup of each path gets, if not to the disk
  pub spoils: (Duration, Reach)? = none,  // from then on, the path in use only gets this far
  pub readings: List<Reading> = [],
  pub started: MonotonicTime? = none,
}

pub port Server {
  wait_for_disk() -> Duration
  answer(target: Str, is_by_name: Bool) -> Lookup
}

// A shared fake can't wait, so this one does the waiting, and then asks the server.
pub data FakeLookups {
  fixed_delay: Duration? = none,  // in place of the random one, for tests of exact times
}

pub FakeLookups is Lookups {
  fn time(
    self,
    _place: grants.Readable,
    found: Found?,
    delay: Duration,
    is_by_name: Bool,
  ) -> Lookups.time {
    _ = tasks.sleep(@fixed_delay else delay)
    lookup = Server.answer(found?.path.utf8_lossy() else "", is_by_name)
    waited = Server.wait_for_disk()
    if waited > 0s { _ = tasks.sleep(waited) }
    :ok(Lookup { ..lookup, time: lookup.time + waited.micros() * 1000 })
  }

  fn is_home(self, _path: [u8]) -> Bool { false }
}

pub FakeServer is Server {
  fn wait_for_disk(edit self) -> Duration {
    edit neighbor = @neighbor else return 0s
    at = @readings[@readings.size - 1].at
    while neighbor.next_at + neighbor.burst <= at {
      percent = if neighbor.is_on_timer { 100 } else { 50 + Random.below(101) }
      neighbor.next_at += neighbor.period * percent / 100
    }

    if at < neighbor.next_at { 0s } else { neighbor.next_at + neighbor.burst - at }
  }

  fn answer(edit self, target: Str, is_by_name: Bool) -> Lookup {
    now = Clock.monotonic()
    started = @started else now
    @started = started
    at = now - started
    examined = FileInfo.stat.calls.size + Disk.read_at.calls.size
    slowdown = @slowdown_at(at, examined)
    @readings.push(Reading { at, examined, target })
    is_lost = at >= (@loses_reference_at else forever) and target == @readings[0].target
    if @spoils is some((from, spoiled)) and at >= from {
      @reaches[target] = spoiled
      @spoils = none
    }

    reach: Reach = if is_by_name { :name_only } else { @reaches.get(target) else :disk }
    if is_lost or reach is :nothing or (at >= @barred_from and not is_by_name) {
      return Lookup { time: 1000, reach: :nothing }
    }

    usual = if @rush_from <= at < @rush_until { calm_nanos * 5 } else { calm_nanos }
    by_chance = Random.below(@scatter + 1) + @noise_at(at)
    Lookup { time: usual * (100 + slowdown) / 100 * (100 + by_chance) / 100, reach }
  }
}

// In percent of a usual lookup.
fn FakeServer.noise_at(edit self, at: Duration) -> Int {
  match @noise {
    :quiet => 0
    :busy_processors => wait_for_processor(at)
    :fast_disk => wait_for_processor(at) * 10
    :stalls => if Random.below(500) == 0 { 100_000 } else { 0 }
    :rare_stalls => wait_for_processor(at) + if Random.below(6000) == 0 { 100_000 } else { 0 }
    :short_bursts => @burst(400, length: 50, gap: 250)
    :long_bursts => @burst(100, length: 100, gap: 200)
  }
}

// The length and the gap are averages, and are counted in lookups.
fn FakeServer.burst(edit self, percent: Int, length: Int, gap: Int) -> Int {
  if Random.below(if @is_in_burst { length } else { gap }) == 0 { @is_in_burst = not @is_in_burst }
  if @is_in_burst { percent } else { 0 }
}

// As on a real server, a few lookups take up to 40 times as long, and in some spells more do.
fn wait_for_processor(at: Duration) -> Int {
  odds = if at.seconds() / 15 % 2 == 0 { 50 } else { 200 }
  if Random.below(odds) == 0 { Random.below(4000) } else { 0 }
}

// In percent. It follows the walker's rate over the last 50 ms or so.
fn FakeServer.slowdown_at(self, at: Duration, examined: Int) -> Int {
  doubling_rate = @doubling_rate else return 0
  earlier = @readings.last_where(reading => at - reading.at >= 50ms) else return 0
  if at < @feels_walker_from { return 0 }
  (examined - earlier.examined) * 1000 * 100 / (at - earlier.at).ms() / doubling_rate
}

// The walker's average rate between two times, pauses included.
pub fn rate_between(readings: [Reading], from: Duration, to: Duration) -> Int {
  first = readings.first_where(reading => reading.at >= from) else panic("the walk was too short")
  last = readings.first_where(reading => reading.at >= to) else panic("the walk was too short")
  (last.examined - first.examined) * 1000 / (last.at - first.at).ms()
}

// The most lookups and examined entries that fell within one second.
pub fn busiest_second(readings: [Reading]) -> Int {
  var most = 0
  for index, first in readings {
    for offset, last in readings[index..] {
      if last.at - first.at > 1s { break }
      most = max(most, offset + 1 + last.examined - first.examined)
    }
  }

  most
}

// Takes any name for that of an empty file. A fake disk with a huge folder would be too slow.
pub data AnyName {}

pub AnyName is FileInfo {
  forward stat_of,
    id_of,
    open_parent,
    read_folder,
    read_names,
    read_link_in,
    disk_space,
    get_attribute,
    read_attributes,
    check_access,
    has_writer_in,
    real_path_of,
    take_cause,
    forget_causes,
    are_new_files_private

  fn stat(self, _at: At, _follow: Bool) -> FileInfo.stat {
    time = FileTime.from_seconds(0)
    :ok(Metadata {
      kind: :file,
      size: 0,
      mode: 0,
      user: 0,
      group: 0,
      links: 1,
      device: 0,
      inode: 0,
      blocks: 0,
      modified: time,
      changed: time,
      accessed: time,
    })
  }
}

// Takes 20 ms to examine an entry, while reading a file takes no time.
pub data ColdDisk {}

pub ColdDisk is FileInfo {
  forward stat_of,
    id_of,
    open_parent,
    read_folder,
    read_names,
    read_link_in,
    disk_space,
    get_attribute,
    read_attributes,
    check_access,
    has_writer_in,
    real_path_of,
    take_cause,
    forget_causes,
    are_new_files_private

  fn stat(self, at: At, follow: Bool) -> FileInfo.stat {
    Timer.block_core(20ms)
    FileInfo.stat(at, follow)
  }
}
