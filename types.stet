// What the kernel tells its caller: alarms, refusals and the report.

part of selftrigger

// A promise that the kernel couldn't make. `at` is the end of the run that found it out, or the
// time of the change that did.
pub data Alarm { task: TaskId, at: Tick, cause: Cause }

// `late` holds how many ticks after its latest safe start the next run was booked.
pub type Cause = late(Int) | outside_limits | no_reading

Alarm is Shown {
  fn text(self) -> Text {
    match @cause {
      :late(ticks) => "task {@task} is booked {ticks.with_noun("tick", "ticks")} too late"
      :outside_limits => "task {@task} is outside its limits"
      :no_reading => "task {@task} has no reading"
    }
  }
}

// A call that's refused changes nothing.
pub type Refusal =
  | no_fallback_room
  | not_next
  | run_is_due
  | in_the_past
  | end_of_time
  | never_on_time
  | no_such_task
  | out_of_numbers

Refusal is Shown {
  fn text(self) -> Text {
    match self {
      :no_fallback_room => "the tasks wouldn't all fit in one fallback period"
      :not_next => "that isn't the next run"
      :run_is_due => "a run is booked before that time"
      :in_the_past => "that time has already passed"
      :end_of_time => "the clock can't pass tick {last_tick}"
      :never_on_time => "the task would be late even with its best reading"
      :no_such_task => "there is no such task"
      :out_of_numbers => "every task number has been used"
    }
  }
}

// This isn't a case of Refusal, so a caller who gives no rest needn't handle it.
pub data RestTooLong {}

RestTooLong is Shown {
  fn text(self) -> Text { "the rest is too long for the fallback period" }
}

pub type Count = Int where it >= 0

// How many alarms one task has raised, and the last of them. A good run clears neither.
pub data TaskAlarms { count: Count = 0, last: Alarm? = none }

// Only an active task has a booking.
pub type TaskState = active | paused | removed

// What has happened so far.
pub data Report {
  runs: Count,
  // The runs that would have ended by now, if each task had kept to the fallback rate while active.
  fallback_runs: Count,
  // How often a collision pulled a booking earlier, whether it was a new one or an old one.
  bookings_moved: Count,
  alarms: Count,
  last_alarm: Alarm?,
  // These have one item for each task, at its number.
  task_alarms: List<TaskAlarms>,
  task_states: List<TaskState>,
}

// It's negative if the tasks have needed more than the fallback rate.
pub fn Report.runs_saved(self) -> Int {
  claim @runs + result == @fallback_runs

  @fallback_runs - @runs
}

fn add_to_count(edit count: Count, more: Count) {
  count = count.checked_add(more) else count_overflowed(count, more)
}

// At a billion a second, a count would take nearly 300 years to overflow.
fn count_overflowed(count: Count, more: Count) -> never {
  proved require count + more > Int.max_value()

  panic("a count in the report overflowed")
}
