// The words that the walker prints about itself.
import time
import ./account { Account, Cause }
import ./inventory { Inventory }
import ./judge { Verdict }
import ./lookups { Reach }

pub fn time_text(span: Duration) -> Text {
  seconds = span.seconds()
  if span < 1m { return "{seconds}.{span.ms() % 1000 / 100}s" }
  if span < 1h { return "{seconds / 60}m{(seconds % 60).zero_pad(2)}s" }
  "{seconds / 3600}h{(seconds / 60 % 60).zero_pad(2)}m"
}

expect time_text(59_990ms) == "59.9s"
  and time_text(61s) == "1m01s"
  and time_text(25h + 5m) == "25h05m"

// Where the walk stands after a round.
pub data Progress {
  elapsed: Duration,
  listed: Int,
  rate: Int,
  verdict: Verdict,
  slowdown: Int,
  reach: Reach,
  time_left: Duration?,  // while it's copying, just for that
  is_copying: Bool,
  is_behind: Bool,
}

pub fn progress(at: Progress, now: Moment) -> Text {
  estimate = match at.time_left {
    some(left) if at.is_copying => "about {time_text(left)} more to copy, and then the walk"
    some(left) => {
      finish = Moment.from_seconds((now + left).seconds())
      "about {time_text(left)} left, until {time.time_of_day(finish)} UTC"
    }
    none => "no end in sight"
  }

  warning = if at.is_behind { ", past the deadline" } else { "" }
  lookups = if at.reach is :disk { "disk lookups" } else { "name lookups" }
  sign = if at.slowdown < 0 { "" } else { "+" }
  "{time_text(at.elapsed)}: {at.listed.with_commas()} listed; {estimate}{warning}; "
    + "{lookups} {sign}{at.slowdown}%, {at.verdict.text}; pace {at.rate.with_commas()}/s"
}

pub fn outcome(
  inventory: Inventory,
  elapsed: Duration,
  is_finished: Bool,
  is_resumed: Bool,
  has_more_to_copy: Bool,
) -> Text {
  claim result.starts_with("Complete") == (is_finished and inventory.unreadable == 0)

  state = if is_finished and inventory.unreadable == 0 { "Complete" } else { "INCOMPLETE" }
  var text =
    "{state}: listed {inventory.listed.with_noun("entry", "entries")} in {time_text(elapsed)}."
  if is_resumed {
    text.add(" {inventory.copied.with_commas()} came from the earlier inventory.")
  }

  if has_more_to_copy {
    text.add(" It was stopped while copying. Keep the earlier inventory, and resume from that.")
  } else if not is_finished {
    text.add(" It was stopped early. --resume can go on with it.")
  }

  if inventory.unreadable > 0 { text.add(" {inventory.unreadable} couldn't be read.") }
  if inventory.vanished > 0 { text.add(" {inventory.vanished} vanished during the walk.") }
  text
}

pub fn against_deadline(deadline: Duration, elapsed: Duration) -> Text {
  if elapsed <= deadline {
    return "It met its deadline, with {time_text(deadline - elapsed)} to spare."
  }

  "It missed its deadline by {time_text(elapsed - deadline)}."
}

pub fn delays(account: Account) -> Text {
  var lines: List<Text> = ["Where the time went:"]
  for cause in Cause.all {
    spent = account.spent(cause)
    if spent > 0s { lines.push("{time_text(spent).pad_start(9)}  {cause.text}") }
  }

  verdicts = Verdict.all.filter(verdict => account.rounds_with(verdict) > 0)
  if not verdicts.is_empty() { lines.push("Rounds:") }
  for verdict in verdicts {
    lines.push("{"{account.rounds_with(verdict)}".pad_start(9)}  {verdict.text}")
  }

  lines.join("\n")
}

// Says how much the verdicts are worth, if the lookups couldn't feel the disk.
pub table caveat(reach: Reach) -> Str? {
  :disk    => none
  :nothing => "The last lookups found nothing, so they may have missed a slowdown."
  else     => "The last lookups didn't reach the disk, so they may have missed a slowdown there."
}

pub const names_only: Text =
  "yieldwalk: the lookups may not read this folder, so they only time its name. "
    + "To time a disk, name a file on it with --reference"
