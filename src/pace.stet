// How fast the walker goes, in operations per second, and how that follows each verdict.
import ./account { Cause }
import ./ceiling { PerSecond }
import ./judge { Verdict }

const starting_rate = 200

// How far the rate may rise at once, in percent.
const bold_rise = 25
const careful_rise = 2

// A harmful rate is forgotten after this many rounds. A neighbor's burst can look like the walker's
// doing, and if such verdicts lasted, each would push the rate lower for good.
const wary_rounds = 12

// A rate of 0 is a rest, for when even one operation a second is too much.
pub type Pace {
  pub readonly highest: PerSecond,
  pub readonly rate: Int,
  held_by: Cause = :speeding_up,
  calm_rate: PerSecond,    // the highest rate that it has risen to on a calm server
  harmful_rate: Size = 0,  // the last rate that surely went over the limit
  wary_rounds_left: Size = 0,
}
  claim 0 <= @rate <= @highest

pub fn Pace.new(highest: PerSecond) -> Pace {
  rate = min(starting_rate, highest)
  Pace { highest, rate, calm_rate: rate }
}

// `achieved` is the rate that the walker really kept, which is all that the verdict is about.
// `is_behind` says that it's likely to miss its deadline.
pub fn Pace.adjust(edit self, verdict: Verdict, achieved: Size, is_behind: Bool) {
  // Over the limit, it goes slower than it was allowed to and than it really went, or else rests.
  claim if verdict.is_over_limit { @rate < min(old @rate, achieved) or @rate == 0 }
  claim if verdict is :causing { @rate * 2 <= old @rate }

  // It gives up no speed for a slowdown that isn't its own, and a rest doesn't outlast its reason.
  claim if not verdict.is_over_limit { @rate >= old @rate }
  claim if verdict is :clear | :seeing { @rate >= 1 }

  @held_by = next_restraint(@held_by, verdict, is_behind, has_recovered: @rate >= @calm_rate)
  if @wary_rounds_left > 0 { @wary_rounds_left -= 1 }
  tried = min(@rate, achieved)
  match verdict {
    :causing => {
      @harmful_rate = tried
      @wary_rounds_left = wary_rounds
      @rate = tried / 2
    }
    :suspected => @rate = tried * 85 / 100
    :near_limit => if is_behind { @rate = @raised(tried, careful_rise) }
    :seeing => {
      // While the server struggles, only a deadline is a reason to go faster than before.
      raised = @raised(tried, @rise_from(tried))
      @rate = if is_behind { raised } else { max(@rate, min(raised, @calm_rate)) }
    }
    :clear => {
      @rate = @raised(tried, @rise_from(tried))
      @calm_rate = max(@calm_rate, @rate)
    }
  }
}

// Why the walker waits between operations.
pub fn Pace.restraint(self) -> Cause {
  if @rate == @highest { :ceiling } else { @held_by }
}

// The climb back after a cut is put down to that cut.
table next_restraint(last: Cause, verdict: Verdict, is_behind: Bool, has_recovered: Bool) -> Cause {
  _             | :causing or :suspected or :near_limit | _     | _     => :own_slowdown
  _             | :seeing                               | false | _     => :other_slowdown
  :own_slowdown | _                                     | _     | false => :own_slowdown
  _             | _                                     | _     | _     => :speeding_up
}

// Just below a rate that did harm, it creeps, so that it seldom goes over the limit again.
fn Pace.rise_from(self, tried: Size) -> Size {
  if @wary_rounds_left > 0 and tried >= @harmful_rate * 3 / 4 { careful_rise } else { bold_rise }
}

fn Pace.raised(self, tried: Size, percent: Size) -> PerSecond {
  min(max(@rate, tried + max(tried * percent / 100, 1)), @highest)
}

// A deadline makes no difference at all once the walker is over the limit.
pub fn ignores_deadline(pace: Pace, verdict: Verdict, achieved: Size) -> Bool {
  claim if verdict.is_over_limit { result }

  var hurried = copy pace, unhurried = copy pace
  hurried.adjust(verdict, achieved, is_behind: true)
  unhurried.adjust(verdict, achieved, is_behind: false)
  hurried == unhurried
}
