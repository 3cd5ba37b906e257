// How fast the walker goes, in operations per second, and how that follows each verdict.
import ./account { Cause }
import ./ceiling { PerSecond }
import ./judge { Blame, Verdict }

const starting_rate = 200

// How far the rate may rise at once, in percent.
const bold_rise = 25
const careful_rise = 2

// A harmful rate is forgotten after this many rounds. A neighbor's burst can look like the walker's
// doing, and if such verdicts lasted, each would push the rate lower for good.
const wary_rounds = 12

// A rate of 0 is a rest, for when even one operation a second is too much.
pub type Pace {
  pub readonly highest: PerSecond,
  pub readonly rate: Int,
  pub readonly earned_rate: Int,  // the rate before the cuts that may be down to chance
  held_by: Cause = :speeding_up,
  calm_rate: PerSecond,    // the highest rate that it has risen to on a calm server
  harmful_rate: Size = 0,  // the last rate that surely went over the limit
  wary_rounds_left: Size = 0,
}
  claim 0 <= @rate <= @earned_rate <= @highest

pub fn Pace.new(highest: PerSecond) -> Pace {
  rate = min(starting_rate, highest)
  Pace { highest, rate, earned_rate: rate, calm_rate: rate }
}

// `achieved` is the rate that the walker really kept, which is all that the verdict is about.
// `is_behind` says that it's likely to miss its deadline.
pub fn Pace.adjust(edit self, verdict: Verdict, blame: Blame, achieved: Size, is_behind: Bool) {
  // Over the limit, it goes slower than it was allowed to and than it really went, or else rests.
  claim if verdict.is_over_limit { @rate < min(old @rate, achieved) or @rate == 0 }
  claim if verdict is :causing { @rate * 2 <= old @rate }

  // It gives up no speed for a slowdown that isn't its own, and a rest doesn't outlast its reason.
  claim if not verdict.is_over_limit { @rate >= old @rate }
  claim if verdict is :clear | :seeing { @rate >= 1 }

  // What chance takes doesn't add up. It all comes back in the next round that's within the limit.
  claim if blame is :chance { @earned_rate >= old @earned_rate }
  claim if blame is :chance and not verdict.is_over_limit { @rate >= old @earned_rate }

  // While the slowdown is its own, the cuts stand, and none of them is owed back later.
  claim if blame is :own { @rate <= max(old @rate, 1) and @earned_rate == @rate }

  // It only starts to put its waiting down to its own slowdown once one has been shown.
  claim if @held_by is :own_slowdown {
    blame is :own or verdict is :causing or old @held_by is :own_slowdown
  }

  if @wary_rounds_left > 0 { @wary_rounds_left -= 1 }
  tried = min(@rate, achieved)
  match verdict {
    :causing => {
      @harmful_rate = tried
      @wary_rounds_left = wary_rounds
      @rate = tried / 2
    }
    :suspected => @rate = tried * 85 / 100
    _ if blame is :own => @rate = max(@rate, 1)
    :near_limit => if is_behind { @rate = @raised(tried, careful_rise) }
    :seeing => {
      // While the server struggles, only a deadline is a reason to go faster than before.
      raised = @raised(tried, @rise_from(tried))
      @rate = if is_behind { raised } else { max(@rate, min(raised, @calm_rate)) }
    }
    :clear => {
      @rate = @raised(tried, @rise_from(tried))
      @calm_rate = max(@calm_rate, @rate)
    }
  }

  if blame is :chance and not verdict.is_over_limit { @rate = max(@rate, @earned_rate) }
  @earned_rate = if blame is :own { @rate } else { max(@rate, @earned_rate) }
  @held_by = next_restraint(@held_by, verdict, blame, is_behind, has_recovered: @rate >= @calm_rate)
}

// Why the walker waits between operations.
pub fn Pace.restraint(self) -> Cause {
  if @rate == @highest { :ceiling } else { @held_by }
}

// The climb back after a cut for its own slowdown is put down to that cut.
table next_restraint(
  last: Cause,
  verdict: Verdict,
  blame: Blame,
  is_behind: Bool,
  has_recovered: Bool,
) -> Cause {
  _             | _           | :own | _     | _     => :own_slowdown
  _             | :causing    | _    | _     | _     => :own_slowdown
  _             | :suspected  | _    | _     | _     => :precaution
  _             | :seeing     | _    | false | _     => :other_slowdown
  :own_slowdown | _           | _    | _     | false => :own_slowdown
  _             | :near_limit | _    | _     | _     => :precaution
  _             | _           | _    | _     | _     => :speeding_up
}

// Just below a rate that did harm, it creeps, so that it seldom goes over the limit again.
fn Pace.rise_from(self, tried: Size) -> Size {
  if @wary_rounds_left > 0 and tried >= @harmful_rate * 3 / 4 { careful_rise } else { bold_rise }
}

// A new rate has to be earned by reaching the last one. One that it has had before doesn't, or a
// walker that's short of processors would never climb back from a cut.
fn Pace.raised(self, tried: Size, percent: Size) -> PerSecond {
  regained = min(step_up(@rate, percent), @calm_rate)
  min(max(@rate, max(step_up(tried, percent), regained)), @highest)
}

fn step_up(rate: Int, percent: Size) -> Int { rate + max(rate * percent / 100, 1) }

// A deadline makes no difference at all once the walker is over the limit.
pub fn ignores_deadline(pace: Pace, verdict: Verdict, blame: Blame, achieved: Size) -> Bool {
  claim if verdict.is_over_limit or blame is :own { result }

  var hurried = copy pace, unhurried = copy pace
  hurried.adjust(verdict, blame, achieved, is_behind: true)
  unhurried.adjust(verdict, blame, achieved, is_behind: false)
  hurried == unhurried
}
