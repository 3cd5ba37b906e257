// Spreads operations evenly, at a given rate.

// A timer wakes a little late, and this much of that is made up. Any other lost time stays lost, so
// a stall is never followed by a burst.
const max_lag = 2ms

pub type Metronome { rate: Int, since: MonotonicTime, beats: Int = 0 }

pub fn Metronome.new(rate: Int, now: MonotonicTime) -> Metronome { Metronome { rate, since: now } }

pub fn Metronome.next_beat(self) -> MonotonicTime {
  if @rate == 0 { MonotonicTime.distant_future() } else { @since + 1s * @beats / @rate }
}

// Notes that an operation began.
pub fn Metronome.beat(edit self, now: MonotonicTime) {
  if now - @next_beat() > max_lag { self = Metronome.new(@rate, now) }
  @beats += 1
}

test "small delays are made up, and a stall isn't" {
  start = Clock.monotonic()
  var metronome = Metronome.new(100, start)
  metronome.beat(start + 1ms)
  expect metronome.next_beat() == start + 10ms
  metronome.beat(start + 5s)
  expect metronome.next_beat() == start + 5s + 10ms
}

test "a rate of 0 has no beats" {
  expect Metronome.new(0, Clock.monotonic()).next_beat() == MonotonicTime.distant_future()
}
