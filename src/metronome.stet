// Spreads operations evenly, at a given rate.

// A timer wakes a little late, and this much of that is made up. Any other lost time stays lost, so
// a stall is never followed by a burst.
pub const max_lag = 2ms

pub type Metronome {
  pub readonly rate: Int,
  since: MonotonicTime,
  beats: Int = 0,  // counted from `since`
  pub readonly started: ProofOnly<MonotonicTime>,
  pub readonly times: ProofOnly<List<MonotonicTime>> = proof_only([]),  // those of all its beats
}
  claim @rate >= 0 and 0 <= @beats <= @times.size
  // It's never ahead of its rate, counting from the start.
  claim @has_allowed_for(@times.size, (@since - @started).micros())
  // Nor is it more than `max_lag` ahead, counting from any beat.
  claim every first in 0..@times.size {
    @has_allowed_for(@times.size - first, (@since - @times[first]).micros() + max_lag.micros())
  }

// Whether `count` beats fit in before the next one, if they have `micros` before `since` too.
spec fn Metronome.has_allowed_for(self, count: Int, micros: Int) -> Bool {
  (count - @beats) * 1_000_000 <= micros * @rate
}

// Whether `count` even gaps at this rate fit in this many microseconds, rounding aside.
pub spec fn has_room(micros: Int, count: Int, rate: Int) -> Bool {
  count * 1_000_000 < (micros + 1) * rate
}

pub fn Metronome.new(rate: Int, now: MonotonicTime) -> Metronome {
  proved require rate >= 0

  Metronome { rate, since: now, started: proof_only(now) }
}

pub fn Metronome.next_beat(self) -> MonotonicTime {
  if @rate == 0 { return MonotonicTime.distant_future() }
  @since + @beats * 1_000_000 / @rate * 1us
}

// Notes that an operation began.
pub fn Metronome.beat(edit self, now: MonotonicTime) {
  proved require @next_beat() <= now < MonotonicTime.distant_future()
  claim @times == old @times + [now] and @rate == old @rate and @started == old @started
  claim has_room((now - @started).micros(), old @times.size, @rate)
  claim every first in 0..old @times.size {
    has_room((now - @times[first]).micros() + max_lag.micros(), old @times.size - first, @rate)
  }

  if now - @next_beat() > max_lag {
    prove every first in 0..@times.size {
      (@times.size - first) * 1_000_000
        <= ((now - @times[first]).micros() + max_lag.micros()) * @rate
    }

    (@since, @beats) = (now, 0)
  }

  prove @has_allowed_for(0, (@since - now).micros() + max_lag.micros())
  @beats += 1
  @times = proof_only(@times + [now])
}

test "small delays are made up, and a stall isn't" {
  start = Clock.monotonic()
  var metronome = Metronome.new(100, start)
  metronome.beat(start + 1ms)
  expect metronome.next_beat() == start + 10ms
  metronome.beat(start + 5s)
  expect metronome.next_beat() == start + 5s + 10ms
}

test "a rate of 0 has no beats" {
  expect Metronome.new(0, Clock.monotonic()).next_beat() == MonotonicTime.distant_future()
}
