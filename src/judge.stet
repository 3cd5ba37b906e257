// Decides whether the walker is causing a slowdown, or merely seeing one.
import ./lookups { Nanos }
import ./sampler { Timing }

pub type Percent = Int where it >= 1

// The lookups during a stretch of work, and in the pauses on either side of it. Using both pauses
// cancels out a load that's steadily rising or falling.
pub data Trial { before: Timing, working: Timing, after: Timing }

pub table Verdict | is_over_limit: Bool | text: Str {
  clear           | false               | "clear"
  seeing          | false               | "seeing a slowdown that isn't mine"
  near_limit      | false               | "near the slowdown limit"
  suspected       | true                | "over the slowdown limit, perhaps by chance"
  causing         | true                | "causing a slowdown over the limit"
}

// Whether the recent rounds show a slowdown to be the walk's own. If they don't, it may be chance.
pub type Blame = own | chance

// These take about a minute. Fewer aren't judged together, since they may have none of a busy
// server's rare, very slow pauses, and a run of bad luck would then look convincing.
const recent_rounds = 40

// Lookups that take this many times as long as in the calmest recent round show a slowdown.
const disturbed_factor = 2

// A slowdown that outlasts this many rounds, some ten minutes, is taken as the new normal.
const remembered_rounds = 400

// The limit in the user's words: lookups took over `limit` percent longer than in the pauses.
pub spec fn exceeds(trial: Trial, limit: Int) -> Bool {
  trial.working.mean * 2 * 100 > (trial.before.mean + trial.after.mean) * (100 + limit)
}

// How much longer lookups took during the work, in percent and rounded up. It may be negative.
pub fn Trial.slowdown(self) -> Int {
  both_pauses = @before.mean + @after.mean
  ((2 * @working.mean - both_pauses) * 100).ceil_div(both_pauses)
}

// Whether the work stands out from even the slower pause, by more than the lookups' scatter.
fn Trial.is_convincing(self) -> Bool {
  slower = if @before.mean > @after.mean { @before } else { @after }
  added = @working.mean - slower.mean
  added > 0 and F64(added) > 2.0 * F64(@working.doubt).hypot(F64(slower.doubt))
}

pub fn verdict_on(trial: Trial, limit: Percent, calmest: Nanos) -> Verdict {
  claim result.is_over_limit == exceeds(trial, limit)

  // The walker isn't blamed for slowness that's there in a pause too.
  claim if trial.working.mean <= max(trial.before.mean, trial.after.mean) { result != :causing }
  claim if trial.working.mean <= min(trial.before.mean, trial.after.mean) {
    result is :clear | :seeing
  }

  slowdown = trial.slowdown()
  if slowdown > limit {
    return if trial.is_convincing() { :causing } else { :suspected }
  }

  if slowdown * 4 / 3 > limit { return :near_limit }
  paused = (trial.before.mean + trial.after.mean) / 2
  if paused > calmest * disturbed_factor { :seeing } else { :clear }
}

// The limit on several rounds together. It's on their total times, since an average of their
// percentages would be above zero wherever the pauses are uneven.
fn exceed_together(trials: [Trial], limit: Percent) -> Bool {
  working = trials.sum(trial => i128(trial.working.mean))
  both_pauses = trials.sum(trial => i128(trial.before.mean + trial.after.mean))
  working * 2 * 100 > both_pauses * (100 + i128(limit))
}

// Whether the time that the work added is over twice what chance would make of these rounds. That
// takes at least five, so no stall is enough on its own, however long.
fn convince_together(trials: [Trial]) -> Bool {
  added = trials.map(trial => F64(2 * trial.working.mean - trial.before.mean - trial.after.mean))
  added.sum() > 2.0 * added.sum(time => time * time).sqrt()
}

// Whether a round stands out from a server's own bursts, which would have slowed some pause as
// much. A pause counts for less by its scatter, since a stall or two can't make a convincing round,
// and so can't explain one.
fn Trial.is_slower_than_pauses_of(self, trials: [Trial]) -> Bool {
  trials.all(trial => @working.mean > max(sure_mean(trial.before), sure_mean(trial.after)))
}

fn sure_mean(timing: Timing) -> Int { timing.mean - 2 * timing.doubt }

// Remembers how quick the server is when it's calm, and the recent rounds.
pub type Judge {
  pub readonly limit: Percent,
  pauses: Deque<Nanos> = Deque(),
  recent: List<Trial> = [],  // the latest is last
}

pub fn Judge.new(limit: Percent) -> Judge { Judge { limit } }

pub fn Judge.decide(edit self, trial: Trial) -> Verdict {
  claim result.is_over_limit == exceeds(trial, @limit)
  claim if trial.working.mean <= max(trial.before.mean, trial.after.mean) { result != :causing }
  claim @limit == old @limit
  claim @recent.last() == trial

  if @recent.size == recent_rounds { @recent.remove(0) }
  @recent.push(trial)
  if @pauses.size == remembered_rounds { @pauses.pop_front() }

  // A round counts by its slower pause, so that one lucky pause doesn't make all others look slow.
  var calmest = max(trial.before.mean, trial.after.mean)
  @pauses.push_back(calmest)
  for pause in @pauses { calmest = min(calmest, pause) }
  verdict_on(trial, @limit, calmest)
}

pub spec fn Judge.is_within_together(self) -> Bool { not exceed_together(@recent, @limit) }

// Called once the latest round has its verdict.
pub fn Judge.blame(self, verdict: Verdict) -> Blame {
  claim if verdict != :causing and @is_within_together() { result is :chance }

  is_shown_alone = verdict is :causing
    and @recent.last() is some(latest)
    and latest.is_slower_than_pauses_of(@recent)
  is_shown_together = @recent.size == recent_rounds
    and exceed_together(@recent, @limit)
    and convince_together(@recent)
  if is_shown_alone or is_shown_together { :own } else { :chance }
}

// Times that were taken on another reference say nothing about this one.
pub fn Judge.forget(edit self) {
  @pauses.clear()
  @recent.clear()
}
