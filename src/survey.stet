// Runs a walk in rounds: a stretch of work, a pause, a verdict on the two, and a new pace.
import grants
import io
import tasks
import ./account { Account }
import ./ceiling { Ceiling, PerSecond }
import ./earlier { Earlier, Refusal }
import ./forecast { Forecast }
import ./inventory { Inventory }
import ./judge { Judge, Percent, Trial }
import ./lookups { Found, Lookup, Lookups, Reach }
import ./metronome { Metronome }
import ./pace { Pace }
import ./reference { Reference, Target, Tried }
import ./report { Progress }
import ./route
import ./sampler { Sampler, Timing }
import ./walker { Walker }

const max_lookups_per_second = 50

// A usual stretch, and every pause, last long enough for about this many lookups.
const lookups_per_stretch = 60
const lookups_per_pause = 15

// A pause's lookups wait this long, for what the walker has set going to die down.
const settling_time = 100ms

// The walk and the lookups each need at least one operation a second.
pub type TotalCeiling = Int where it >= 2

pub data Settings {
  folder: Path,
  ceiling: TotalCeiling,
  max_slowdown: Percent,
  deadline: Duration? = none,  // counted from the start
  progress_every: Duration = forever,
  has_named_reference: Bool = false,
  is_one_disk: Bool = false,
}

pub type Failure =
  | cannot_start(io.Error)
  | cannot_resume(Refusal)
  | bad_reference
  | barred_reference  // this user may read it, but the lookups may not
  | cannot_measure
  | output_lost(io.Error)

pub type Survey {
  pub readonly inventory: Inventory,
  pub readonly account: Account,
  pub readonly reach: Reach = :nothing,  // that of the last lookup
  walker: Walker,
  ceiling: Ceiling,
  pace: Pace,
  judge: Judge,
  sampler: Sampler,
  reference: Reference,
  forecast: Forecast,
  deadline: Duration?,
  progress_every: Duration,
  next_progress: Duration = 0s,  // counted from the start
}
  // The inventory has a line for each entry that the walker has found, and no others.
  claim @inventory.paths == @walker.route.history.listed
  claim @walker.has_missed == (@inventory.unreadable > 0)

  claim every method {
    if succeeds { @keeps_gates(old self) }
  }
  claim every method { @judge.limit == old @judge.limit }
  claim every method except [run, learn_from] { @pace == old @pace }

// The limits that are in force.
pub spec fn Survey.has_limits(self, ceiling: Int, max_slowdown: Int) -> Bool {
  @ceiling.limit + @sampler.ceiling.limit == ceiling and @judge.limit == max_slowdown
}

// It has the same two gates as before, and they have counted every operation and lookup since.
spec fn Survey.keeps_gates(self, earlier: Survey) -> Bool {
  @ceiling.continues(earlier.ceiling, Walker.step.calls.size)
    and @sampler.ceiling.continues(earlier.sampler.ceiling, Sampler.take_one.calls.size)
}

// Returns the walk's share of the ceiling, and the lookups'.
fn split_ceiling(total: TotalCeiling) -> (PerSecond, PerSecond) {
  claim result.0 + result.1 == total

  for_lookups = (total / 5).clamp(1, max_lookups_per_second)
  (total - for_lookups, for_lookups)
}

pub fn Survey.new(settings: Settings, take earlier: Earlier? = none) -> Survey {
  claim result.has_limits(settings.ceiling, settings.max_slowdown)

  (for_walk, for_lookups) = split_ceiling(settings.ceiling)
  Survey {
    inventory: Inventory.new(),
    account: Account.new(Clock.monotonic()),
    walker: Walker.new(settings.folder, earlier, settings.is_one_disk),
    ceiling: Ceiling.new(for_walk),
    pace: Pace.new(for_walk),
    judge: Judge.new(settings.max_slowdown),
    sampler: Sampler.new(for_lookups),
    reference: Reference.new(settings.has_named_reference),
    forecast: Forecast.new(Clock.monotonic()),
    deadline: settings.deadline,
    progress_every: settings.progress_every,
  }
}

pub fn Survey.is_finished(self) -> Bool { @walker.is_finished() }

pub fn Survey.has_more_to_copy(self) -> Bool { @walker.has_more_to_copy() }

pub fn Survey.is_complete(self) -> Bool {
  claim result == (@walker.route.is_finished() and not @walker.has_missed)

  @is_finished() and @inventory.unreadable == 0
}

// No path is ever listed twice, and a finished walk has listed each entry that stayed in place.
pub proof fn lists_exactly_once(survey: Survey, path: [u8]) {
  claim survey.inventory.paths.count_of(path) <= 1
  claim if survey.is_finished() and survey.walker.route.history.stays(path) {
    survey.inventory.paths.count_of(path) == 1
  }

  // The inventory has just what the route has listed.
  route.lists_what_stays(survey.walker.route, path)
}

// Walks until the tree is done or the task is canceled. Either way, all that was found is written.
// `top` and `named` let the lookups read the folder, and the reference that the user named.
pub fn Survey.run(edit self, top: grants.Readable, named: grants.Readable) {
  claim never uses Walker.step except [Survey.begin, Survey.stretch]
  claim if succeeds and (old @inventory).unwritten.is_empty() { @inventory.unwritten.is_empty() }

  // Each stretch is judged, against a pause that follows it, before the next one begins.
  claim before Survey.stretch(_, _, _, _) {
    Survey.stretch.calls.size == Survey.learn_from.calls.size
  }

  claim before Survey.learn_from(_, trial, _) {
    last Survey.stretch returned (working, _)
      and last Survey.pause returned paused
      and trial.working == working
      and trial.after == paused
      and Survey.pause returned trial.before
      and after Survey.stretch returned _ { Survey.pause called }
  }

  // That one runs at the pace that the judgment left.
  claim before Survey.stretch(survey, _, _, _) {
    not Survey.learn_from called
      or last Survey.learn_from(judged, _, _) returned _ and survey.pace == judged.pace
  }

  if not @begin() { return }

  var before = @pause(top, named)
  if before.reach is :nothing {
    // A reference that can't be opened is only given up if no file in the folder could be, either.
    if @reference.target is :named {
      if not @is_barred(named) { fail Failure.bad_reference }
      if not @is_barred(top) { fail Failure.barred_reference }
    }

    @fall_back_to_name()
    before = @pause(top, named)
  }

  var length = @usual_stretch()  // A short first one would cost a small walk an extra pause.
  loop {
    invariant @keeps_gates(old self)
    invariant Survey.pause returned before

    (working, achieved) = @stretch(length, top, named)
    if @walker.is_finished() { return }

    after = @pause(top, named)
    if tasks.is_canceled() { return }

    @even_out_forecast(length)
    @learn_from(Trial { before, working, after }, achieved)
    before = if @review_reference(after, top) { @pause(top, named) } else { after }
    length = varied(@usual_stretch())
  }
}

fn Survey.usual_stretch(self) -> Duration { @sampler.interval() * lookups_per_stretch }

// If the rounds were alike, a neighbor on a timer could keep in step with them, and always land in
// the work or always in a pause. These differ by more than a whole round, so where one burst lands
// says little about the next. On average they're as long as usual.
fn varied(usual: Duration) -> Duration { usual / 4 + Random.below((usual * 3 / 2).micros()) * 1us }

// Opens the folder, so that a wrong one is reported at once. Returns false if it's canceled.
fn Survey.begin(edit self) -> Bool {
  claim before Walker.step(walker) { not walker.has_begun() }
  claim @inventory.unwritten == old @inventory.unwritten

  while not @walker.has_begun() {
    if @try_step() { continue }
    planned = @ceiling.opens_at()
    is_stopped = Timer.sleep(planned - Clock.monotonic()) is not :woke
    @account.charge_wait(:ceiling, planned, Clock.monotonic())
    if is_stopped { return false }
  }

  true
}

fn Survey.learn_from(edit self, trial: Trial, achieved: Size) {
  // Whatever the deadline, a round that went over the limit is followed by a slower one, or a rest.
  claim if judge.exceeds(trial, old @judge.limit) { @pace.rate < old @pace.rate or @pace.rate == 0 }

  // Any other round costs it no speed, however slow the lookups were throughout.
  claim if not judge.exceeds(trial, old @judge.limit) { @pace.rate >= old @pace.rate }

  // While the recent rounds are within the limit together, no cut lasts unless this round showed
  // harm, and each round that's within the limit on one reference gets back all that chance took.
  claim if @judge.is_within_together() and not Judge.decide returned :causing {
    @pace.earned_rate >= old @pace.earned_rate
  }

  claim if @judge.is_within_together()
      and not judge.exceeds(trial, @judge.limit)
      and trial.before.reach == trial.after.reach {
    @pace.rate >= old @pace.earned_rate
  }

  // While the slowdown is its own, it gets no faster, apart from ending a rest.
  claim if Judge.blame returned :own { @pace.rate <= max(old @pace.rate, 1) }

  // If the reference was lost along the way, quick lookups are no reason to speed up.
  if trial.before.reach != trial.after.reach and trial.slowdown() <= @judge.limit { return }

  time_left = @forecast.update(Clock.monotonic(), @walker.operations, @walker.operations_left())
  is_behind = forecast.is_behind(@deadline, @account.elapsed(), time_left)
  verdict = @judge.decide(trial)
  @account.count_round(verdict)
  @pace.adjust(verdict, @judge.blame(verdict), achieved, is_behind)
  @print_progress(Progress {
    elapsed: @account.elapsed(),
    listed: @inventory.listed,
    rate: @pace.rate,
    verdict,
    slowdown: trial.slowdown(),
    reach: trial.working.reach,
    time_left,
    is_copying: @walker.is_copying(),
    is_behind,
  })
}

fn Survey.print_progress(edit self, progress: Progress) {
  if progress.elapsed < @next_progress { return }
  @next_progress = progress.elapsed + @progress_every
  io.print_error(report.progress(progress, Clock.now()))
}

// Returns true if the lookups have moved to another reference.
fn Survey.review_reference(edit self, latest: Timing, top: grants.Readable) -> Bool {
  was_named = @reference.target is :named
  is_lost = latest.reach is :nothing

  // A walk that began with a named reference only finds out now whether the folder is barred.
  if is_lost and @reference.target is :top_folder | :found(_) and @is_barred(top) {
    @fall_back_to_name()
  } else {
    tried = @try_candidates(latest.reach, top)
    if not @reference.review(latest.reach, tried) { return false }
  }

  if was_named {
    Log.line("yieldwalk: the reference is gone, so it will choose its own")
  }

  @judge.forget()
  true
}

// Looks up each file that might be a better reference, until one reaches the disk.
fn Survey.try_candidates(edit self, latest: Reach, top: grants.Readable) -> List<Tried> {
  var tried = List<Tried>()
  for file in @reference.take_candidates(latest) {
    if tasks.is_canceled() { break }

    reach = @reach_of(top, file)
    tried.push(Tried { file, reach })
    if reach is :disk { break }
  }

  tried
}

// Whether this user may read `place`, but the lookups may not.
fn Survey.is_barred(edit self, place: grants.Readable) -> Bool {
  @reach_of(place, is_by_name: true) != :nothing and @reach_of(place) == :nothing
}

// Takes a single lookup.
fn Survey.reach_of(
  edit self,
  place: grants.Readable,
  found: Found? = none,
  is_by_name: Bool = false,
) -> Reach {
  timing = @sampler.sample(Clock.monotonic(), delay => time_lookup(place, found, delay, is_by_name))
  @account.charge(:measuring, Clock.monotonic())
  timing.reach
}

fn Survey.fall_back_to_name(edit self) {
  io.print_error(report.names_only)
  @reference.keep_to_name()
}

fn look_up(
  target: Target,
  top: grants.Readable,
  named: grants.Readable,
  delay: Duration,
) -> Lookup {
  match target {
    :named => time_lookup(named, none, delay, is_by_name: false)
    :top_folder => time_lookup(top, none, delay, is_by_name: false)
    :top_name => time_lookup(top, none, delay, is_by_name: true)
    :found(file) => time_lookup(top, file, delay, is_by_name: false)
  }
}

// If the lookups' process is killed, the call panics. Isolating it turns that into a failure.
fn time_lookup(place: grants.Readable, found: Found?, delay: Duration, is_by_name: Bool) -> Lookup {
  answer = tasks.isolated(() => Lookups.time(place, found, delay, is_by_name)) catch _ {
    fail Failure.cannot_measure
  }

  :ok(lookup) = answer else fail Failure.cannot_measure
  lookup
}

fn Survey.pause(edit self, top: grants.Readable, named: grants.Readable) -> Timing {
  _ = Timer.sleep(settling_time)
  until = Clock.monotonic() + @sampler.interval() * lookups_per_pause
  timing = @sampler.sample(until, delay => look_up(@reference.target, top, named, delay))
  @account.charge(:measuring, Clock.monotonic())
  timing
}

// No more operations than the pace allows in that time, rounded up. In a rest, that's none.
spec fn Survey.is_in_pace(self, operations: Int, length: Duration) -> Bool {
  operations == 0 or (operations - 1) * 1_000_000 < @pace.rate * length.micros()
}

// Works while lookups are timed. Returns their timing, and the rate that the work reached.
fn Survey.stretch(
  edit self,
  length: Duration,
  top: grants.Readable,
  named: grants.Readable,
) -> (Timing, Size) {
  claim if succeeds { @is_in_pace(Walker.step.calls.size, length) }
  claim if succeeds { @inventory.unwritten.is_empty() }

  from = Clock.monotonic()
  until = from + length
  lent = copy @sampler
  target = copy @reference.target
  var operations = 0, failure: Failure? = none
  (_, sampled) = tasks.race(
    () => operations = @work(from, until) catch e {
      failure = e
      0
    },
    () => {
      var used = copy lent
      taken = used.sample(until, delay => look_up(target, top, named, delay)) catch _ {
        return none
      }

      some((used, taken))
    },
  )

  (sampler, timing) = sampled else fail Failure.cannot_measure
  @sampler = sampler
  @reach = timing.reach
  @account.charge(:measuring, Clock.monotonic())

  // The lines before a bad one are still printed.
  if failure is none | some(:cannot_resume(_)) { @write_inventory() }
  if failure is some(e) { fail e }
  (timing, (operations * 1000).ceil_div(length.ms()))
}

// Walks at the current pace until the time comes. Returns the number of operations.
fn Survey.work(edit self, from: MonotonicTime, until: MonotonicTime) -> Size {
  claim if succeeds {
    result == Walker.step.calls.size and @is_in_pace(result, until - from)
  }

  // Each operation is a beat of one metronome, whose claims say that they don't come in bursts.
  claim Metronome.new.calls.size <= 1
  claim before Metronome.beat(metronome, now) {
    metronome.rate == (old @pace).rate
      and metronome.times.size + 1 == Walker.step.calls.size
      and Clock.monotonic returned now
  }

  var metronome = Metronome.new(@pace.rate, from), operations = 0
  while not @walker.is_finished() and tasks.yield_now() {
    invariant operations == metronome.times.size and operations == Walker.step.calls.size

    now = Clock.monotonic()
    if now >= until { break }

    was_copying = @walker.is_copying()
    due = max(metronome.next_beat(), @ceiling.opens_at())
    if now < due {
      planned = min(due, until)
      _ = Timer.sleep(planned - now)
      @account.charge_wait(@pace.restraint(), planned, Clock.monotonic())
    } else if @try_step() {
      metronome.beat(now)
      operations += 1
      if was_copying and not @walker.is_copying() { @restart_forecast(now - from) }
      if @inventory.should_write() { @write_inventory() }
    }
  }

  operations
}

// The speed of copying says nothing of the walk's. It took this much of the stretch, so its share
// of the next pause is left out too.
fn Survey.restart_forecast(edit self, copied_for: Duration) {
  of_pause = copied_for * lookups_per_pause / lookups_per_stretch
  @forecast = Forecast.new(Clock.monotonic() + of_pause, @walker.operations)
}

// The pause is the same after any stretch, so a long one would make the walk look quicker than it
// will be, and a short one slower.
fn Survey.even_out_forecast(edit self, length: Duration) {
  pause = settling_time + @sampler.interval() * lookups_per_pause
  @forecast.add_time(pause * length.ms() / @usual_stretch().ms() - pause)
}

// Does one operation, unless the ceiling forbids it.
fn Survey.try_step(edit self) -> Bool {
  claim if not (old @walker).has_begun() { @inventory.unwritten == old @inventory.unwritten }
  claim if succeeds {
    Walker.step.calls.size == if result { 1 } else { 0 }
  }

  is_copying = @walker.is_copying()
  outcome = @ceiling.run(() => @walker.step()) catch e {
    match e {
      io.Error(cause) => fail Failure.cannot_start(cause)
      Refusal(refusal) => fail Failure.cannot_resume(refusal)
    }
  }

  finding = outcome else return false
  @inventory.add(finding)
  @reference.consider(finding, @walker.disk)
  if is_copying { @copy_lines() }
  @account.charge(if is_copying { :copying } else { :working }, Clock.monotonic())
  true
}

fn Survey.copy_lines(edit self) {
  loop {
    next = @walker.copy_line() catch refusal { fail Failure.cannot_resume(refusal) }
    @inventory.add(next else return)
  }
}

fn Survey.write_inventory(edit self) {
  tasks.uncanceled(forever, () => @inventory.write()) catch e { fail Failure.output_lost(e) }
  @account.charge(:writing, Clock.monotonic())
}
