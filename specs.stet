// The terms that the kernel's claims use. None of this runs. Some of it looks like the code that it
// checks, and has to stay apart from it, or one slip would change both.

part of selftrigger

spec fn Kernel.state_of(self, id: TaskId) -> TaskState? { @members.get(id)?.phase.state() }

// Whether this number was never issued, or has been removed.
spec fn Kernel.lacks(self, id: TaskId) -> Bool {
  @state_of(id) is none or @state_of(id) == :removed
}

spec fn Kernel.room_taken(self) -> Int { @bookings().sum(run => run.cost) + paused_work(@members) }

spec fn paused_work(members: [Member]) -> Int {
  members.sum(member => if member.phase is :paused { member.task.cost } else { 0 })
}

// Each task of `before` is still there under its number, and its fixed rate starts where it did,
// unless that has been stopped.
spec fn keeps_tasks(before: [Member], after: [Member]) -> Bool {
  before.size <= after.size and every id, member in before {
    after[id].task.cost == member.task.cost
      and after[id].rest == member.rest
      and (if member.phase is :removed { after[id] == member })
      and if member.phase is :running(history) {
        after[id].phase.state() is not :active
          or (after[id].phase is :running(later) and later.first_end == history.first_end)
      }
  }
}

// Whether this isn't a first run, and starts before its task's rest is over.
spec fn Kernel.cuts_rest_short(self, booked: Run) -> Bool {
  member = @members[booked.task]
  member.phase is :running(history)
    and booked.start < history.last_run.start + member.task.cost + member.rest
}

// A run that cuts a rest short either did so before, or has just been pulled there. Then it ends as
// another starts, and a move was counted.
spec fn keeps_rests(before: Kernel, after: Kernel) -> Bool {
  every booked in after.bookings() {
    if after.cuts_rest_short(booked) {
      (before.bookings().has(booked) and before.cuts_rest_short(booked))
        or (after.bookings_moved > before.bookings_moved and is_blocked(booked, after.bookings()))
    }
  }
}

// Whether `after` is `before` with one more task, which has the next number and no past.
spec fn is_added(before: Kernel, after: Kernel, id: TaskId, task: Task, rest: Rest) -> Bool {
  member = Member {
    task,
    fastest_drift: task.drift,
    rest,
    phase: :starting,
    most_recent_reading: none,
    alarms: TaskAlarms { count: 0, last: none },
  }

  id == before.members.size
    and after.members == before.members + [member]
    and books_first_run(before, after, id)
}

// Whether a task's first run has been fitted in among the bookings of `before`, with the moves
// counted. The clock and the other counts are as they were.
spec fn books_first_run(before: Kernel, after: Kernel, id: TaskId) -> Bool {
  cost = after.members[id].task.cost

  // laws.stet shows that no other order gives a sooner start than this.
  after.bookings().has(Run { task: id, start: before.table.start_if_added(cost), cost })
    and none_is_later(before.bookings(), after.bookings())
    and (every booked in after.bookings() {
      if booked.task == id { is_fitted_in(booked, before.bookings(), after.bookings()) }
    })
    and after.bookings_moved
      == before.bookings_moved + count_moved(before.bookings(), after.bookings())
    and after.now() == before.now()
    and after.fallback_period == before.fallback_period
    and after.runs == before.runs
    and after.stopped_fallback_runs == before.stopped_fallback_runs
    and after.alarms == before.alarms
    and after.last_alarm == before.last_alarm
}

// Whether `after` is `before` with one task in this phase, and without its booking. The runs of its
// fixed rate are kept, and nothing else has changed.
spec fn is_stopped(before: Kernel, after: Kernel, id: TaskId, phase: Phase) -> Bool {
  id < before.members.size
    and after.members == before.members.with_item_at(id, Member { ..before.members[id], phase })
    and after.bookings() == runs_except(before.bookings(), id)
    and after.now() == before.now()
    and after.fallback_period == before.fallback_period
    and after.stopped_fallback_runs
      == before.stopped_fallback_runs
        + before.members[id].fallback_runs(before.fallback_period, before.now())
    and after.runs == before.runs
    and after.bookings_moved == before.bookings_moved
    and after.alarms == before.alarms
    and after.last_alarm == before.last_alarm
}

spec fn Kernel.safe_wait(self, id: TaskId, reading: Reading) -> Int {
  @members[id].task.safe_wait(reading)
}

// The safe wait of a reading that has already been taken, by the fastest bound since then.
spec fn Kernel.wait_in_force(self, id: TaskId, reading: Reading) -> Int {
  Task { ..@members[id].task, drift: @members[id].fastest_drift }.safe_wait(reading)
}

// The start that a task asks for, when `run` takes this reading.
spec fn Kernel.start_asked(self, run: Run, reading: Reading?) -> Int {
  max(@latest_start(run, reading), run.start + run.cost + @members[run.task].rest)
}

// The start that it would ask for with no rest. After a reading, that's the latest safe one.
spec fn Kernel.latest_start(self, run: Run, reading: Reading?) -> Int {
  run.start + match (reading, @members[run.task].most_recent_reading) {
    (some(value), _) => @safe_wait(run.task, value)
    (none, some(last)) => min(@wait_in_force(run.task, last), @fallback_period)
    (none, none) => @fallback_period
  }
}

// Whether the alarm says what went wrong, for a run that got this reading and was due by `latest`.
spec fn Kernel.is_true_cause(self, alarm: Alarm, reading: Reading?, latest: Int) -> Bool {
  value = reading else return alarm.cause is :no_reading
  limits = @members[alarm.task].task.limits
  if value < limits.low or value > limits.high { return alarm.cause is :outside_limits }

  alarm.cause is :late(ticks) and ticks > 0 and every booked in @bookings() {
    if booked.task == alarm.task { booked.start == latest + ticks }
  }
}

// The start that a task's last run asks for, with the settings that are now in force.
spec fn Kernel.start_asked_again(self, id: TaskId, history: History) -> Int {
  last_end = history.last_run.start + @members[id].task.cost
  max(@latest_start_again(id, history), last_end + @members[id].rest)
}

// The start that it would ask for with no rest.
spec fn Kernel.latest_start_again(self, id: TaskId, history: History) -> Int {
  history.last_run.start + match (history.last_run.reading, @members[id].most_recent_reading) {
    (some(value), _) => @wait_in_force(id, value)
    (none, some(last)) => min(@wait_in_force(id, last), @fallback_period)
    (none, none) => @fallback_period
  }
}
