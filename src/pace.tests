// A convincing round is the walk's own, as on a calm server, and the others show nothing together.
fn calm_blame(verdict: Verdict) -> Blame {
  if verdict is :causing { :own } else { :chance }
}

// Returns the rate after each verdict, for a walker that keeps up with its pace.
fn rates_after(
  verdicts: [Verdict],
  is_behind: Bool = false,
  highest: PerSecond = 1000,
) -> List<Int> {
  var pace = Pace.new(highest)
  verdicts.map(verdict => {
    pace.adjust(verdict, calm_blame(verdict), achieved: pace.rate, is_behind: is_behind)
    pace.rate
  })
}

test "it speeds up while all is clear, as far as its highest rate" {
  expect rates_after([:clear, :clear, :clear], highest: 350) == [250, 312, 350]
}

test "after doing harm it halves its rate, and creeps back toward the harmful one" {
  expect rates_after([:causing, :clear, :clear, :clear, :clear]) == [100, 125, 156, 159, 162]
}

test "while it sees a slowdown, it returns to its calm rate and stays there" {
  expect rates_after([:seeing, :suspected, :seeing, :seeing]) == [200, 170, 200, 200]
}

test "a deadline uses up the room below the limit, and no more" {
  verdicts: [Verdict] = [:near_limit, :seeing, :causing]
  expect rates_after(verdicts) == [200, 200, 100]
  expect rates_after(verdicts, is_behind: true) == [204, 255, 127]
}

test "if even its slowest rate does harm, it rests" {
  expect rates_after([:causing, :causing, :causing, :clear], highest: 2) == [1, 0, 0, 1]
}

test "a rate that wasn't reached isn't built on, and a cut starts from the one that was" {
  var pace = Pace.new(1000)
  pace.adjust(:clear, :chance, achieved: 50, is_behind: true)
  expect pace.rate == 200
  pace.adjust(:causing, :own, achieved: 50, is_behind: true)
  expect pace.rate == 25
}

// On a shared host, a neighbor's burst sometimes falls within a stretch, and looks like the
// walker's.
test "now and then being blamed for a neighbor doesn't grind it down" {
  var verdicts: List<Verdict> = [:clear, :clear, :clear, :clear, :clear, :clear, :clear, :clear]
  for round in 1..=400 {
    verdicts.push(match round % 20 {
      1 => :causing
      6 | 12 => :suspected
      2 | 7 | 15 => :clear
      else => :seeing
    })
  }

  expect rates_after(verdicts).last() == 1000
}

// Returns the rate and the reason for waiting after each round, for a walker that reaches 85% of
// its pace.
fn paces_after(rounds: [(Verdict, Blame)], is_behind: Bool = false) -> List<(Int, Cause)> {
  var pace = Pace.new(1000)
  rounds.map(((verdict, blame)) => {
    pace.adjust(verdict, blame, achieved: pace.rate * 85 / 100, is_behind: is_behind)
    (pace.rate, pace.restraint())
  })
}

test "what chance took comes back in the next round that's within the limit" {
  (verdict, cause) =
    each((Verdict.clear, Cause.speeding_up), (:near_limit, :precaution), (:seeing, :other_slowdown))
  expect paces_after([
    (:suspected, :chance),
    (:causing, :chance),
    (:suspected, :chance),
    (verdict, :chance),
  ]) == [(144, :precaution), (61, :own_slowdown), (43, :precaution), (200, cause)]
}

test "while the slowdown is its own the cuts stand, and after that it has to climb back" {
  rounds: [(Verdict, Blame)] = [
    (:suspected, :chance),
    (:suspected, :own),
    (:clear, :own),
    (:seeing, :own),
    (:clear, :chance),
  ]
  expect paces_after(rounds, is_behind: each(false, true)) == [
    (144, :precaution),
    (103, :own_slowdown),
    (103, :own_slowdown),
    (103, :own_slowdown),
    (128, :own_slowdown),
  ]
}

test "waiting is put down to a cut only until the rate is back where it was" {
  rounds: [(Verdict, Blame)] = [
    (:suspected, :own),
    (:clear, :chance),
    (:near_limit, :chance),
    (:clear, :chance),
    (:near_limit, :chance),
    (:seeing, :chance),
  ]
  expect paces_after(rounds) == [
    (144, :own_slowdown),
    (180, :own_slowdown),
    (180, :own_slowdown),
    (200, :speeding_up),
    (200, :precaution),
    (200, :other_slowdown),
  ]
}
