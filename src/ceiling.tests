import tasks

type SmallLimit = Int where 1 <= it <= 5

table Gap    | time: Duration {
  no_gap     | 0s
  short      | 100ms
  nearly_1s  | 999ms
  exactly_1s | 1s
  long       | 1h
}

test "no second has more operations than the limit" (limit: SmallLimit, tries: List<(Gap, Gap)>) {
  var ceiling = Ceiling.new(limit), times = List<MonotonicTime>()
  for (before, during) in tries {
    _ = tasks.sleep(before.time)
    is_open = Clock.monotonic() >= ceiling.opens_at()
    outcome = ceiling.run(() => {
      _ = tasks.sleep(during.time)
      Clock.monotonic()
    })

    if is_open { expect outcome is not none }
    if outcome is some(time) { times.push(time) }
  }

  for start in times {
    expect times.count(time => start <= time <= start + 1s) <= limit
  }
}

test "a long pause earns no credit" {
  var ceiling = Ceiling.new(3)
  _ = tasks.sleep(1h)
  expect [1, 2, 3, 4, 5].filter_map(n => ceiling.run(() => n)) == [1, 2, 3]
  _ = tasks.sleep(1001ms)
  expect [1, 2, 3, 4, 5].filter_map(n => ceiling.run(() => n)) == [1, 2, 3]
}
