// Counts the search's work, and asks now and then whether it has to stop. Work is shared out by
// this count and never by the clock, so a search that finishes gives the same plan on any machine.

const steps_between_checks = 256

// Going through this many numbers in a table is counted as one step. It's only a rough match for
// the work in a branch, but every budget is in steps, so changing it can change which plan is
// found.
const entries_per_step = 500

pub port Alarm {
  check() within forever -> rung | quiet
}

pub type Meter {
  pub readonly steps: Int = 0,
  pub readonly is_stopped: Bool = false,
  next_check: Int = 0,
  max_steps: Int?,
}

pub fn Meter.new(max_steps: Int? = none) -> Meter { Meter { max_steps } }

// A step is about as much work as one branch in the search for a recipe.
pub fn Meter.spend(edit self, steps: Int) {
  // Nothing goes on searching once it has been told to stop.
  proved require not @is_stopped

  // It only stops for the alarm or for its limit on steps, and it never ignores the alarm.
  claim if @is_stopped {
    (any Alarm.check() returned reply { reply is not :quiet })
      or @max_steps is some(most) and @steps >= most
  }

  claim if Alarm.check returned :rung { @is_stopped }

  @steps += steps
  if @steps < @next_check { return }

  @next_check = @steps + steps_between_checks
  @is_stopped = Alarm.check() is not :quiet or (@max_steps is some(most) and @steps >= most)
}

// What a pass over a table is charged. Even the smallest costs a step, so that a loop of such
// passes uses up its budget, and hears the alarm.
pub fn steps_for_table(rows: Int, columns: Int) -> Int { 1 + rows * columns / entries_per_step }
