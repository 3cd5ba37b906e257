fn trial_of(before: Nanos, working: Nanos, after: Nanos, doubt: Size = 0) -> Trial {
  Trial {
    before: Timing { mean: before, doubt, reach: :disk },
    working: Timing { mean: working, doubt, reach: :disk },
    after: Timing { mean: after, doubt, reach: :disk },
  }
}

fn on_calm_server(trial: Trial) -> Verdict { verdict_on(trial, limit: 20, calmest: 1000) }

test "slowness that stops in the pauses is the walker's" {
  expect on_calm_server(trial_of(1000, 900, 1000)) == :clear
  expect on_calm_server(trial_of(1000, 1150, 1000)) == :clear
  expect on_calm_server(trial_of(1000, 1200, 1000)) == :near_limit
  expect on_calm_server(trial_of(1000, 1201, 1000)) == :causing
}

test "slowness that goes on in the pauses is someone else's" {
  expect on_calm_server(trial_of(9000, 9000, 9000)) == :seeing
  expect on_calm_server(trial_of(1000, 3000, 5000)) == :seeing
}

test "the walker can make someone else's slowdown worse" {
  expect on_calm_server(trial_of(9000, 12_000, 9000)) == :causing
}

test "a rush that starts during the work, or scattered times, are only grounds for suspicion" {
  expect on_calm_server(trial_of(1000, 8000, 9000)) == :suspected
  expect on_calm_server(trial_of(2000, 5100, 5000, doubt: 100)) == :suspected
  expect on_calm_server(trial_of(1000, 1400, 1000, doubt: 300)) == :suspected
  expect on_calm_server(trial_of(1000, 1400, 1000, doubt: 100)) == :causing
}

test "the most extreme times and limits are judged" {
  expect verdict_on(trial_of(1, 1 << 53, 1), limit: 1, calmest: 1) == :causing
  expect verdict_on(trial_of(1, 1 << 53, 1), limit: Int.max_value(), calmest: 1) == :clear
  expect verdict_on(trial_of(1 << 53, 1, 1 << 53), limit: 1, calmest: 1 << 53) == :clear
}

test "a slowdown that lasts becomes the new normal" {
  var judge = Judge.new(20)
  expect judge.decide(trial_of(1000, 1000, 1000)) == :clear
  for _ in 1..remembered_rounds { expect judge.decide(trial_of(5000, 5000, 5000)) == :seeing }
  expect judge.decide(trial_of(5000, 5000, 5000)) == :clear
}

test "one lucky pause doesn't set the standard" {
  var judge = Judge.new(20)
  _ = judge.decide(trial_of(250, 180, 110))
  _ = judge.decide(trial_of(110, 180, 250))
  expect judge.decide(trial_of(250, 250, 250)) == :clear
}

// Returns the blame after each round.
fn blames_for(trials: [Trial]) -> List<Blame> {
  var judge = Judge.new(20)
  trials.map(trial => {
    verdict = judge.decide(trial)
    judge.blame(verdict)
  })
}

fn unconvincing(count: Size, working: Nanos) -> List<Trial> {
  List.filled(count, trial_of(1000, working, 1000, doubt: working))
}

test "forty rounds can show together what none shows alone, if they're over the limit" {
  expect blames_for(unconvincing(40, 1201)).find(:own) == 39
  expect not blames_for(unconvincing(100, 1200)).has(:own)
}

test "rounds within the limit don't excuse the others, if all together are over it" {
  trials = List.filled(20, unconvincing(1, 1500) + unconvincing(1, 1000)).join([])
  expect blames_for(trials).last() == :own
}

// These are from a real walk beside busy processors, whose rounds came to -6% in all.
test "a run of bad luck at the start isn't the walk's own" {
  slowdowns = [87, 43, 105, 44, 116, 106, -71, -39, 43, 44, -48, -63]
  expect not blames_for(slowdowns.flat_map(percent => unconvincing(1, 1000 + percent * 10)))
    .has(:own)
}

test "a few stalls aren't the walk's own, however long" {
  expect not blames_for(unconvincing(40, 1000) + unconvincing(4, 1 << 53)).has(:own)
}

test "a long calm doesn't hide harm for long, and old harm is forgotten" {
  expect blames_for(unconvincing(400, 1000) + unconvincing(14, 1600)).last() == :own
  expect blames_for(unconvincing(400, 1600) + unconvincing(27, 1000)).last() == :chance
}

test "a convincing round may be a neighbor's burst, if a recent pause was as slow" {
  (pause, calm_rounds, blame) =
    each((3000, 0, Blame.chance), (2999, 0, :own), (3000, recent_rounds - 1, :own))
  trials =
    [trial_of(pause, 1000, 1000)] + unconvincing(calm_rounds, 1000) + [trial_of(1000, 3000, 1000)]
  expect blames_for(trials).last() == blame
}

// Its 15 lookups take 1,000 ns, apart from `slow` of them, which take `extra` longer.
fn pause_with(slow: Int, extra: Int) -> Timing {
  doubt = F64(extra) * (F64(slow * (15 - slow)) / 15.0).sqrt() / 15.0
  Timing {
    mean: 1000 + extra * slow / 15,
    doubt: doubt.to_int() else panic("it's small"),
    reach: :disk,
  }
}

test "stalls in a pause don't excuse a later round that's slow throughout, but a slow pause does" (
  stall: u32,
) {
  (slow, blame) = each((1, Blame.own), (2, :own), (3, :own), (8, :chance), (15, :chance))
  stalled = Trial { ..trial_of(1000, 1000, 1000), before: pause_with(slow, 50_000 + Int(stall)) }
  calm = unconvincing(each(0, recent_rounds - 2), 1000)
  expect blames_for([stalled] + calm + [trial_of(1000, 3000, 1000)]).last() == blame
}

test "rounds on another reference don't count" {
  var judge = Judge.new(20)
  for trial in unconvincing(recent_rounds, 2000) { _ = judge.decide(trial) }
  judge.forget()
  verdict = judge.decide(trial_of(1000, 1000, 1000))
  expect judge.blame(verdict) == :chance
}

test "the most extreme times and limits are judged together" {
  trials = unconvincing(recent_rounds, 1 << 53)
  expect exceed_together(trials, 1) and not exceed_together(trials, Int.max_value())
}
