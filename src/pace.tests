// Returns the rate after each verdict, for a walker that keeps up with its pace.
fn rates_after(
  verdicts: [Verdict],
  is_behind: Bool = false,
  highest: PerSecond = 1000,
) -> List<Int> {
  var pace = Pace.new(highest)
  verdicts.map(verdict => {
    pace.adjust(verdict, achieved: pace.rate, is_behind: is_behind)
    pace.rate
  })
}

test "it speeds up while all is clear, as far as its highest rate" {
  expect rates_after([:clear, :clear, :clear], highest: 350) == [250, 312, 350]
}

test "after doing harm it halves its rate, and creeps back toward the harmful one" {
  expect rates_after([:causing, :clear, :clear, :clear, :clear]) == [100, 125, 156, 159, 162]
}

test "while it sees a slowdown, it returns to its calm rate and stays there" {
  expect rates_after([:seeing, :suspected, :seeing, :seeing]) == [200, 170, 200, 200]
}

test "a deadline uses up the room below the limit, and no more" {
  verdicts: [Verdict] = [:near_limit, :seeing, :causing]
  expect rates_after(verdicts) == [200, 200, 100]
  expect rates_after(verdicts, is_behind: true) == [204, 255, 127]
}

test "if even its slowest rate does harm, it rests" {
  expect rates_after([:causing, :causing, :causing, :clear], highest: 2) == [1, 0, 0, 1]
}

test "a rate that wasn't reached isn't built on, and a cut starts from the one that was" {
  var pace = Pace.new(1000)
  pace.adjust(:clear, achieved: 50, is_behind: true)
  expect pace.rate == 200
  pace.adjust(:causing, achieved: 50, is_behind: true)
  expect pace.rate == 25
}

// On a shared host, a neighbor's burst sometimes falls within a stretch, and looks like the
// walker's.
test "now and then being blamed for a neighbor doesn't grind it down" {
  var verdicts: List<Verdict> = [:clear, :clear, :clear, :clear, :clear, :clear, :clear, :clear]
  for round in 1..=400 {
    verdicts.push(match round % 20 {
      1 => :causing
      6 | 12 => :suspected
      2 | 7 | 15 => :clear
      else => :seeing
    })
  }

  expect rates_after(verdicts).last() == 1000
}

test "waiting is put down to a cut only until the rate is back where it was" {
  var pace = Pace.new(1000)
  verdicts: [Verdict] = [:suspected, :clear, :clear, :seeing]
  causes = verdicts.map(verdict => {
    pace.adjust(verdict, achieved: pace.rate, is_behind: false)
    pace.restraint()
  })

  expect causes == [:own_slowdown, :own_slowdown, :speeding_up, :other_slowdown]
}
