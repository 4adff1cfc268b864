// The terms that the kernel's claims use. None of this runs. Some of it looks like the code that it
// checks, and has to stay apart from it, or one slip would change both.

part of selftrigger

// ---- The state of a kernel ----

spec fn Kernel.state_of(self, id: TaskId) -> TaskState? { @members.get(id)?.phase.state() }

// Whether this number was never issued, or has been removed.
spec fn Kernel.lacks(self, id: TaskId) -> Bool {
  @state_of(id) is none or @state_of(id) == :removed
}

// Whether the task has a run to judge: it's active, and has run since it was added or resumed.
spec fn Kernel.has_run(self, id: TaskId) -> Bool { @members.get(id)?.phase is some(:running(_)) }

spec fn Kernel.last_run(self, id: TaskId) -> PastRun {
  require @has_run(id)

  :running(history) = @members[id].phase else never
  history.last_run
}

spec fn Kernel.room_taken(self) -> Int { @bookings().sum(run => run.cost) + paused_work(@members) }

spec fn paused_work(members: [Member]) -> Int {
  members.sum(member => if member.phase is :paused { member.task.cost } else { 0 })
}

// ---- Judging a run, in `complete` and in `change` ----

// The safe wait of a reading that has already been taken, by the fastest bound since then.
spec fn Kernel.wait_in_force(self, id: TaskId, reading: Reading) -> Int {
  Task { ..@members[id].task, drift: @members[id].fastest_drift }.safe_wait(reading)
}

// The start that a task would ask for with no rest. After a reading, that's the latest safe one.
spec fn Kernel.latest_start(self, id: TaskId) -> Int {
  run = @last_run(id)
  run.start + match (run.reading, @members[id].most_recent_reading) {
    (some(value), _) => @wait_in_force(id, value)
    (none, some(earlier)) => min(@wait_in_force(id, earlier), @fallback_period)
    (none, none) => @fallback_period
  }
}

spec fn Kernel.end_of_rest(self, id: TaskId) -> Int {
  @last_run(id).start + @members[id].task.cost + @members[id].rest
}

spec fn Kernel.start_asked(self, id: TaskId) -> Int { max(@latest_start(id), @end_of_rest(id)) }

// Whether a task has been booked among `others` for the start that it asks for, with the moves
// counted. No run is pulled further than it has to be, whether it's the new one or an old one.
// Without a collision, the task gets just that start, and nothing else moves.
spec fn books_afresh(before: Kernel, after: Kernel, id: TaskId, others: [Run]) -> Bool {
  asked = after.start_asked(id)
  runs = after.bookings()
  every booked in runs {
    if booked.task == id {
      is_fitted_in(Run { ..booked, start: max(asked, booked.start) }, others, runs)
        and after.bookings_moved
          == before.bookings_moved + count_moved(others, runs) + Int(booked.start < asked)
        and if is_free(others, after.now(), asked, booked.cost) {
          booked.start == asked and every other in others { runs.has(other) }
        }
    }
  }
}

// Whether this is the right answer for a task's last run and its booking. There's an alarm unless
// that run got a reading and the booking is in time. It says whose it is, when it was raised, and
// just what went wrong.
spec fn Kernel.is_true_answer(self, id: TaskId, answer: Alarm?) -> Bool {
  reading = @last_run(id).reading
  ticks_late = @table.start_of(id) - @latest_start(id)
  is_in_time = reading is not none and ticks_late <= 0
  alarm = answer else return is_in_time
  if is_in_time or alarm.task != id or alarm.at != @now() { return false }

  value = reading else return alarm.cause is :no_reading
  limits = @members[id].task.limits
  if value < limits.low or value > limits.high { return alarm.cause is :outside_limits }

  alarm.cause is :late(ticks) and ticks == ticks_late
}

// Whether the kernel's record of alarms, and the task's own, have gained just this answer.
spec fn counts_answer(before: Kernel, after: Kernel, id: TaskId, answer: Alarm?) -> Bool {
  own_before = before.members[id].alarms
  own_after = after.members[id].alarms
  after.alarms == before.alarms + Int(answer is not none)
    and after.last_alarm == (answer else before.last_alarm)
    and own_after.count == own_before.count + Int(answer is not none)
    and own_after.last == (answer else own_before.last)
}

// ---- What else each call does ----

// Whether `after` is `before` with one more task, which has the next number and no past.
spec fn is_added(before: Kernel, after: Kernel, id: TaskId, task: Task, rest: Rest) -> Bool {
  member = Member {
    task,
    fastest_drift: task.drift,
    rest,
    phase: :starting,
    most_recent_reading: none,
    alarms: TaskAlarms { count: 0, last: none },
  }

  id == before.members.size
    and after.members == before.members + [member]
    and books_first_run(before, after, id)
}

// Whether a task's first run has been fitted in among the bookings of `before`, with the moves
// counted. The clock and the other counts are as they were.
spec fn books_first_run(before: Kernel, after: Kernel, id: TaskId) -> Bool {
  cost = after.members[id].task.cost

  // laws.stet shows that no other order gives a sooner start than this.
  after.bookings().has(Run { task: id, start: before.table.start_if_added(cost), cost })
    and none_is_later(before.bookings(), after.bookings())
    and (every booked in after.bookings() {
      if booked.task == id { is_fitted_in(booked, before.bookings(), after.bookings()) }
    })
    and after.bookings_moved
      == before.bookings_moved + count_moved(before.bookings(), after.bookings())
    and after.now() == before.now()
    and after.fallback_period == before.fallback_period
    and after.runs == before.runs
    and after.stopped_fallback_runs == before.stopped_fallback_runs
    and after.alarms == before.alarms
    and after.last_alarm == before.last_alarm
}

// Whether `after` is `before` with this run done. Its booking and any alarm are left to other
// terms.
spec fn records_run(before: Kernel, after: Kernel, run: Run, reading: Reading?) -> Bool {
  was = before.members[run.task]
  member = after.members[run.task]

  // A reading stands until the same task gets another, and so does the fastest bound since then.
  // The run is kept for `change`, and if it's the first, the fixed rate starts with it.
  after.members == before.members.with_item_at(run.task, member)
    and member.task == was.task
    and member.most_recent_reading == (reading else was.most_recent_reading)
    and member.fastest_drift == (if reading is none { was.fastest_drift } else { was.task.drift })
    and member.phase is :running(history)
    and history.last_run == PastRun { start: run.start, reading }
    and (if was.phase is :starting { history.first_end == run.end() })
    and after.now() == run.end()
    and after.fallback_period == before.fallback_period
    and after.runs == before.runs + 1
    and after.stopped_fallback_runs == before.stopped_fallback_runs
}

// Whether `after` is `before` with new settings for one task, again apart from bookings and alarms.
spec fn records_settings(
  before: Kernel,
  after: Kernel,
  id: TaskId,
  limits: Limits,
  drift: Drift,
) -> Bool {
  was = before.members[id]
  member = Member {
    ..was,
    task: Task { ..was.task, limits, drift },
    fastest_drift: if drift.is_faster_than(was.fastest_drift) { drift } else { was.fastest_drift },
    alarms: after.members[id].alarms,
  }

  after.members == before.members.with_item_at(id, member)
    and after.now() == before.now()
    and after.fallback_period == before.fallback_period
    and after.runs == before.runs
    and after.stopped_fallback_runs == before.stopped_fallback_runs
}

// Whether `after` is `before` with one task in this phase, and without its booking. The runs of its
// fixed rate are kept, and nothing else has changed.
spec fn is_stopped(before: Kernel, after: Kernel, id: TaskId, phase: Phase) -> Bool {
  id < before.members.size
    and after.members == before.members.with_item_at(id, Member { ..before.members[id], phase })
    and after.bookings() == runs_except(before.bookings(), id)
    and after.now() == before.now()
    and after.fallback_period == before.fallback_period
    and after.stopped_fallback_runs
      == before.stopped_fallback_runs
        + before.members[id].fallback_runs(before.fallback_period, before.now())
    and after.runs == before.runs
    and after.bookings_moved == before.bookings_moved
    and after.alarms == before.alarms
    and after.last_alarm == before.last_alarm
}

// ---- What every call keeps ----

// Each task of `before` is still there under its number, and its fixed rate starts where it did,
// unless that has been stopped.
spec fn keeps_tasks(before: [Member], after: [Member]) -> Bool {
  before.size <= after.size and every id, member in before {
    after[id].task.cost == member.task.cost
      and after[id].rest == member.rest
      and (if member.phase is :removed { after[id] == member })
      and if member.phase is :running(history) {
        after[id].phase.state() is not :active
          or (after[id].phase is :running(later) and later.first_end == history.first_end)
      }
  }
}

// A run that cuts a rest short either did so before, or has just been pulled there. Then it ends as
// another starts, and a move was counted.
spec fn keeps_rests(before: Kernel, after: Kernel) -> Bool {
  every booked in after.bookings() {
    if after.cuts_rest_short(booked) {
      (before.bookings().has(booked) and before.cuts_rest_short(booked))
        or (after.bookings_moved > before.bookings_moved and is_blocked(booked, after.bookings()))
    }
  }
}

// Whether this isn't a first run, and starts before its task's rest is over.
spec fn Kernel.cuts_rest_short(self, booked: Run) -> Bool {
  @has_run(booked.task) and booked.start < @end_of_rest(booked.task)
}
