fn trial_of(before: Nanos, working: Nanos, after: Nanos, doubt: Size = 0) -> Trial {
  Trial {
    before: Timing { mean: before, doubt, reach: :disk },
    working: Timing { mean: working, doubt, reach: :disk },
    after: Timing { mean: after, doubt, reach: :disk },
  }
}

fn on_calm_server(trial: Trial) -> Verdict { verdict_on(trial, limit: 20, calmest: 1000) }

test "slowness that stops in the pauses is the walker's" {
  expect on_calm_server(trial_of(1000, 900, 1000)) == :clear
  expect on_calm_server(trial_of(1000, 1150, 1000)) == :clear
  expect on_calm_server(trial_of(1000, 1200, 1000)) == :near_limit
  expect on_calm_server(trial_of(1000, 1201, 1000)) == :causing
}

test "slowness that goes on in the pauses is someone else's" {
  expect on_calm_server(trial_of(9000, 9000, 9000)) == :seeing
  expect on_calm_server(trial_of(1000, 3000, 5000)) == :seeing
}

test "the walker can make someone else's slowdown worse" {
  expect on_calm_server(trial_of(9000, 12_000, 9000)) == :causing
}

test "a rush that starts during the work, or scattered times, are only grounds for suspicion" {
  expect on_calm_server(trial_of(1000, 8000, 9000)) == :suspected
  expect on_calm_server(trial_of(2000, 5100, 5000, doubt: 100)) == :suspected
  expect on_calm_server(trial_of(1000, 1400, 1000, doubt: 300)) == :suspected
  expect on_calm_server(trial_of(1000, 1400, 1000, doubt: 100)) == :causing
}

test "the most extreme times and limits are judged" {
  expect verdict_on(trial_of(1, 1 << 53, 1), limit: 1, calmest: 1) == :causing
  expect verdict_on(trial_of(1, 1 << 53, 1), limit: Int.max_value(), calmest: 1) == :clear
  expect verdict_on(trial_of(1 << 53, 1, 1 << 53), limit: 1, calmest: 1 << 53) == :clear
}

test "a slowdown that lasts becomes the new normal" {
  var judge = Judge.new(20)
  expect judge.decide(trial_of(1000, 1000, 1000)) == :clear
  for _ in 1..remembered_rounds { expect judge.decide(trial_of(5000, 5000, 5000)) == :seeing }
  expect judge.decide(trial_of(5000, 5000, 5000)) == :clear
}

test "one lucky pause doesn't set the standard" {
  var judge = Judge.new(20)
  _ = judge.decide(trial_of(250, 180, 110))
  _ = judge.decide(trial_of(110, 180, 250))
  expect judge.decide(trial_of(250, 250, 250)) == :clear
}
