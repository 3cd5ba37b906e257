// The hard limit on operations per second. Pacing is decided elsewhere, and can't get past this.
//
// An operation is counted from when it may have begun to when it had surely ended, so the limit
// holds wherever in between the system really did the work. Idle time earns no credit.

pub type PerSecond = Int where it >= 1

data Span { began: MonotonicTime, ended: MonotonicTime }

pub type Ceiling {
  pub readonly limit: PerSecond,
  recent_ends: Deque<MonotonicTime> = Deque(),
  history: ProofOnly<List<Span>> = proof_only([]),
}
  // However operations are spread, more than `limit` of them never touch the same second.
  claim every first in 0..@history.size {
    every last in 0..@history.size {
      if last - first >= @limit { @history[last].began - @history[first].ended > 1s }
    }
  }
  claim every last in 0..@history.size {
    every first in 0..last { @history[first].ended <= @history[last].ended }
  }
  claim @recent_ends.size == min(@limit, @history.size)
  claim every i in 0..@recent_ends.size {
    @recent_ends[i] == @history[@history.size - @recent_ends.size + i].ended
  }

// Whether this is the gate that `earlier` was, and it has let `count` more operations through.
pub spec fn Ceiling.continues(self, earlier: Ceiling, count: Int) -> Bool {
  @limit == earlier.limit
    and earlier.history.is_prefix_of(@history)
    and @history.size == earlier.history.size + count
}

pub fn Ceiling.new(limit: PerSecond) -> Ceiling { Ceiling { limit } }

// Returns the earliest time at which the next operation may begin.
pub fn Ceiling.opens_at(self) -> MonotonicTime {
  if @recent_ends.size < @limit { return MonotonicTime.distant_past() }
  @recent_ends[0] + 1s + 1us
}

// Runs the operation if the limit allows it now, and otherwise returns none.
pub fn Ceiling.run<T: Owned, E>(edit self, operation: fn() -> T fails E) -> T? {
  claim if succeeds {
    @continues(old self, if result is none { 0 } else { 1 })
  }

  began = Clock.monotonic()
  if not @allows(began) { return none }
  outcome = operation()
  @record(Span { began, ended: Clock.monotonic() })
  outcome
}

fn Ceiling.allows(self, now: MonotonicTime) -> Bool {
  @recent_ends.size < @limit or now - @recent_ends[0] > 1s
}

fn Ceiling.record(edit self, span: Span) {
  require @recent_ends.is_empty() or @recent_ends[@recent_ends.size - 1] <= span.ended
  proved require @allows(span.began)
  claim @history == old @history + [span]

  if @recent_ends.size == @limit { @recent_ends.pop_front() }
  @recent_ends.push_back(span.ended)
  @history = proof_only(@history + [span])
}
