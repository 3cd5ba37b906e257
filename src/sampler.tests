import tasks

fn lookup_of(time: Nanos) -> Lookup { Lookup { time, reach: :disk } }

test "a timing has the mean and its standard error" {
  expect summarize([lookup_of(500)]) == Timing { mean: 500, doubt: 0, reach: :disk }
  expect summarize([lookup_of(100), lookup_of(300), lookup_of(100), lookup_of(300)])
    == Timing { mean: 200, doubt: 50, reach: :disk }
}

test "lookups stay under their ceiling, and near it" {
  rate: PerSecond = each(1, 7, 50)
  var sampler = Sampler.new(rate), times = List<MonotonicTime>()
  for _ in 0..10 {
    _ = sampler.sample(Clock.monotonic() + 1s, delay => {
      _ = tasks.sleep(delay)
      times.push(Clock.monotonic())
      lookup_of(1000)
    })
  }

  for start in times {
    expect times.count(time => start <= time <= start + 1s) <= rate
  }

  expect times.size >= rate * 8
}

test "a slow lookup that outlasts the work still counts" {
  (_, timing) = tasks.race(
    () => tasks.sleep(1s),
    () => {
      var sampler = Sampler.new(50)
      sampler.sample(Clock.monotonic() + 1h, _ => {
        expect tasks.sleep(5s) == :woke
        lookup_of(5_000_000_000)
      })
    },
  )

  expect timing.mean == 5_000_000_000
}
