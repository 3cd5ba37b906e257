// Where the walk's time went, and what each round's verdict was.
import ./judge { Verdict }
import ./metronome

pub table Cause  | text: Str {
  working        | "reading folders"
  copying        | "copying the earlier inventory"
  writing        | "writing the inventory"
  measuring      | "pausing to measure"
  speeding_up    | "waiting, while working up to speed"
  ceiling        | "waiting, at the ceiling"
  own_slowdown   | "waiting, to keep my own slowdown under the limit"
  precaution     | "waiting, in case a slowdown was mine"
  other_slowdown | "waiting, so as not to speed up in someone else's slowdown"
  held_up        | "waiting for a processor, or suspended"
}

pub type Account {
  pub readonly started: MonotonicTime,
  pub readonly until: MonotonicTime,
  micros: Map<Cause, Int> = Map(),
  rounds: Map<Verdict, Int> = Map(),
}
  // Every microsecond is put down to exactly one cause.
  claim @micros.values().sum() == (@until - @started).micros()

pub fn Account.new(now: MonotonicTime) -> Account { Account { started: now, until: now } }

// Puts the time since the last charge down to this cause.
pub fn Account.charge(edit self, cause: Cause, now: MonotonicTime) {
  claim @until == now and @started == old @started

  @micros[cause] = (@micros.get(cause) else 0) + (now - @until).micros()
  @until = now
}

// Charges a wait that was to end at `planned`. Lateness that the pace can't make up has a cause of
// its own.
pub fn Account.charge_wait(edit self, cause: Cause, planned: MonotonicTime, now: MonotonicTime) {
  @charge(cause, min(now, planned + metronome.max_lag))
  @charge(:held_up, now)
}

pub fn Account.count_round(edit self, verdict: Verdict) { @rounds.increment(verdict) }

pub fn Account.elapsed(self) -> Duration { @until - @started }

pub fn Account.spent(self, cause: Cause) -> Duration { (@micros.get(cause) else 0) * 1us }

pub fn Account.rounds_with(self, verdict: Verdict) -> Int { @rounds.get(verdict) else 0 }
