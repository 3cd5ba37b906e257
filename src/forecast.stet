// Estimates when the walk will finish.

// The speed is taken from this many rounds, pauses included.
const recent_rounds = 4

// Before any subfolder has been seen, one is guessed to take this many operations.
const first_guess = 20.0

// How far the walk has got among one folder's subfolders.
pub data Branch {
  entered: Int,  // the subfolders that it has been in, counting the one that it's in now
  waiting: Int,  // those that it has yet to enter
  spent: Int,    // the operations that it has done in them
}

// Takes each folder that's still waiting to be like its siblings so far. `branches` go from the top
// to the current folder, which has `names` left to examine. `folders` counts those entered in all.
pub fn operations_left(branches: [Branch], names: Int, folders: Int) -> F64 {
  usual_folder = if folders > 0 and branches.first() is some(top) {
    F64(top.spent) / F64(folders)
  } else {
    first_guess
  }

  var left = F64(names)
  for _, branch in reverse branches {
    sibling = if branch.entered == 0 {
      usual_folder
    } else {
      (F64(branch.spent) + left) / F64(branch.entered)
    }

    if branch.waiting > 0 { left += F64(branch.waiting) * sibling }
  }

  left
}

data Mark { at: MonotonicTime, operations: Int }

pub type Forecast { marks: Deque<Mark> }

// The `done` operations that came before now don't count toward the speed.
pub fn Forecast.new(now: MonotonicTime, done: Int = 0) -> Forecast {
  Forecast { marks: Deque.of([Mark { at: now, operations: done }]) }
}

// Counts the current round as this much longer than it is.
pub fn Forecast.add_time(edit self, extra: Duration) {
  for i in 0..@marks.size { @marks[i].at -= extra }
}

// Called after each round. Returns the time left, or none if no end is in sight at this speed.
pub fn Forecast.update(edit self, now: MonotonicTime, done: Int, left: F64) -> Duration? {
  if @marks.size > recent_rounds { @marks.pop_front() }
  @marks.push_back(Mark { at: now, operations: done })

  earliest = @marks[0]
  if done == earliest.operations { return none }
  seconds = left * (now - earliest.at).float_seconds() / F64(done - earliest.operations)
  if seconds > 365.0 * 24h.float_seconds() { none } else { Duration.from_float_seconds(seconds) }
}

// Whether the walk is likely to miss a deadline that's counted from its start.
pub fn is_behind(deadline: Duration?, elapsed: Duration, time_left: Duration?) -> Bool {
  allowed = deadline else return false
  left = time_left else return true
  elapsed + left > allowed
}
