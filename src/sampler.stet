// Takes reference lookups at random times, under a ceiling of their own, and sums them up.
import tasks
import ./ceiling { Ceiling, PerSecond }
import ./lookups { Lookup, Nanos, Reach }

// A lookup can only be asked for between two of the walker's operations. A random delay of up to
// this long lets it land in the middle of one, as anyone else's would.
const max_delay = 20ms

// `doubt` is the standard error of `mean`, in nanoseconds. `reach` is that of the last lookup.
pub data Timing { mean: Nanos, doubt: Size, reach: Reach }

pub type Sampler { pub readonly ceiling: Ceiling }

pub fn Sampler.new(rate: PerSecond) -> Sampler { Sampler { ceiling: Ceiling.new(rate) } }

// The usual time from one lookup to the next.
pub fn Sampler.interval(self) -> Duration { 1s / @ceiling.limit }

// Takes one lookup, and then more until the time comes or the task is canceled. `look_up` is given
// the delay.
pub fn Sampler.sample<E>(
  edit self,
  until: MonotonicTime,
  look_up: fn(Duration) -> Lookup fails E,
) -> Timing {
  claim if succeeds {
    @ceiling.continues(old @ceiling, Sampler.take_one.calls.size)
  }

  var taken = List<Lookup>()
  loop {
    // The lookup that's still out when the time comes may be the slowest, so it's never dropped.
    taken.push(tasks.uncanceled(forever, () => @take_one(look_up)))
    next = Clock.monotonic() + @random_gap()
    if Timer.sleep(min(next, until) - Clock.monotonic()) is not :woke or next >= until { break }
  }

  summarize(taken)
}

// With the delay, this comes to between a half and one and a half times the usual interval. A
// lookup that a neighbor held up ends with its burst, so at even gaps the next ones would all meet
// that neighbor's timer at the same point.
fn Sampler.random_gap(self) -> Duration {
  @interval() / 2 + Random.below((@interval() - max_delay).micros()) * 1us
}

fn Sampler.take_one<E>(edit self, look_up: fn(Duration) -> Lookup fails E) -> Lookup {
  claim if succeeds { @ceiling.continues(old @ceiling, 1) }

  delay = Random.below(max_delay.micros()) * 1us
  loop {
    if @ceiling.run(() => look_up(delay)) is some(lookup) { return lookup }
    _ = Timer.sleep(@ceiling.opens_at() - Clock.monotonic())
  }
}

// The mean, and not the median, since a walker that badly delays one lookup in five does harm.
fn summarize(taken: [Lookup]) -> Timing {
  require not taken.is_empty()

  mean = taken.sum(lookup => Int(lookup.time)) / taken.size
  squares = taken.sum(lookup => F64(lookup.time - mean).powi(2))
  doubt = (squares.sqrt() / F64(taken.size)).to_int() else panic("it's less than the longest time")
  Timing { mean, doubt, reach: taken[taken.size - 1].reach }
}
