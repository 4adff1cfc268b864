// A self-triggered scheduler. Each control task works out from its latest reading how long it can
// safely be left alone, and the kernel fits those next runs together.
//
// Add the tasks. Then ask for the `next` run, sleep until its start, do the task's work, and pass
// its reading to `complete`, which never allocates. The kernel reads no clock.
//
// This file has the kernel and its calls. types.stet has what they answer, and member.stet has what
// is kept for each task. specs.stet defines the terms that the claims use, and laws.stet has the
// claims that span several calls.

pub module
must only panic explicitly

part types, member, specs, laws, proofs/calls

import ./task { stays_inside }
import ./timetable {
  Booking, Timetable, count_moved, is_blocked, is_booked, is_fitted_in, is_free, is_plan, last_tick,
  none_is_later, runs_except,
}

pub type Span = task.Span
pub type Rest = task.Rest
pub type Reading = task.Reading
pub type Limits = task.Limits
pub type Drift = task.Drift
pub type Task = task.Task
pub type Tick = timetable.Tick
pub type TaskId = timetable.TaskId
pub type Run = timetable.Run

pub type Kernel {
  pub readonly fallback_period: Span,
  members: List<Member> = [],
  table: Timetable,
  // The total cost of the paused tasks.
  paused_load: Size = 0,
  runs: Count = 0,
  // The runs that fixed rates had made when they were stopped.
  stopped_fallback_runs: Count = 0,
  bookings_moved: Count = 0,
  alarms: Count = 0,
  last_alarm: Alarm? = none,
}
  claim every run in @table.runs {
    run.task < @members.size and run.cost == @members[run.task].task.cost
  }

  claim every id, member in @members {
    is_booked(@table.runs, id) == (member.phase.state() is :active)
  }

  claim every member in @members {
    if member.phase is :running(history) { history.last_run.start + member.task.cost <= @table.now }
  }

  claim every member in @members { not member.task.drift.is_faster_than(member.fastest_drift) }

  claim @alarms == @members.sum(member => member.alarms.count)

  // This is the room that's kept for the fallback rate.
  claim @paused_load == paused_work(@members)
  claim @table.load + @paused_load <= @fallback_period
  claim every member in @members { member.task.cost + member.rest <= @fallback_period }

  // No call, even one that's written later, can turn the clock back, change a task's cost or rest,
  // or bring back one that was removed. Nor can it delay or drop a booking, unless it counts that
  // run as done or its task is no longer active.
  claim every pub method {
    spec done = @runs - old @runs
    @now() >= old @now()
      and keeps_tasks(old @members, @members)
      and 0 <= done <= (old @bookings()).size
      and every booked in (old @bookings())[done..] {
        if @state_of(booked.task) is :active {
          any run in @bookings() { timetable.is_no_later(run, booked) }
        }
      }
  }

  // Nor can anything but a collision put a run in its task's rest.
  claim every pub method { keeps_rests(old self, self) }

// Every task can always run once in each `fallback_period`, whatever the others ask for.
pub fn Kernel.new(fallback_period: Span) -> Kernel {
  claim result.fallback_period == fallback_period
  claim result.now() == 0 and result.bookings().is_empty()
  claim result.runs == 0 and result.stopped_fallback_runs == 0 and result.bookings_moved == 0
  claim result.alarms == 0 and result.last_alarm is none

  Kernel { fallback_period, table: Timetable.new() }
}

// Adds a task. It has no reading yet, so its first run is booked as soon as there's room.
pub fn Kernel.add(edit self, task: Task) -> TaskId fails Refusal {
  claim if (old self).room_taken() + task.cost > @fallback_period {
    fails :no_fallback_room
  } else if every reading: Reading { task.safe_wait(reading) < task.cost } {
    fails :never_on_time
  } else if old @members.size > TaskId.max_value() {
    fails :out_of_numbers
  } else {
    succeeds
  }

  claim if fails { identical(self, old self) }
  claim if succeeds { is_added(old self, self, result, task, rest: 0) }

  // A task whose cost alone is more than the fallback period has already been refused for room.
  @add_with_rest(task, rest: 0) catch RestTooLong(_) { never }
}

// Adds a task that asks to be left alone for `rest` ticks after each run. Other tasks can run in
// that time, so it takes no room. If a rest outlasts a safe wait, the next run is late.
pub fn Kernel.add_with_rest(edit self, task: Task, rest: Rest) -> TaskId
    fails Refusal | RestTooLong {
  claim if (old self).room_taken() + task.cost > @fallback_period {
    fails :no_fallback_room
  } else if task.cost + rest > @fallback_period {
    fails RestTooLong
  } else if every reading: Reading { task.safe_wait(reading) < task.cost + rest } {
    fails :never_on_time
  } else if old @members.size > TaskId.max_value() {
    fails :out_of_numbers
  } else {
    succeeds
  }

  claim if fails { identical(self, old self) }
  claim if succeeds { is_added(old self, self, result, task, rest) }

  if @table.load + @paused_load + task.cost > @fallback_period { fail :no_fallback_room }
  if task.cost + rest > @fallback_period { fail RestTooLong {} }
  if not task.can_be_on_time(rest) { fail :never_on_time }

  id = TaskId.of(@members.size) else fail :out_of_numbers
  booking = @table.add(id, task.cost)
  add_to_count(edit @bookings_moved, booking.moves)
  @members.push(Member { task, fastest_drift: task.drift, rest })
  id
}

// The end of the last run, or the time given to `idle_until` if that's later.
pub fn Kernel.now(self) -> Tick { @table.now }

// The booked runs, soonest first. There's one for each active task.
pub fn Kernel.bookings(self) -> [Run] { @table.runs }

// The run to do next, or none if no task is active.
pub fn Kernel.next(self) -> Run? {
  claim result == @bookings().first()

  try @table.runs.first()
}

// Records that the next run was done, and books its task again. The reading is the one taken at
// the run's start. If the sensor gave none, the task asks for the safe wait of its most recent
// reading, or for the fallback period if that's shorter or it has never had one. Either way, it
// asks for the end of its rest if that's later.
//
// It returns an alarm unless the new run is sure to end before the value can pass a limit. The task
// is booked either way.
pub fn Kernel.complete(edit self, run: Run, reading: Reading?) -> Alarm? fails Refusal {
  claim never allocates
  claim terminates
  claim never panics except [count_overflowed]
  claim if (old @bookings()).first() != run {
    fails :not_next
  } else if run.start + run.cost > last_tick {
    fails :end_of_time
  } else {
    succeeds
  }

  claim if fails { identical(self, old self) }

  // The run is recorded, its task is booked again, and the result is the alarm that's due.
  claim if succeeds {
    spec others = (old @bookings())[1..]
    records_run(old self, self, run, reading)
      and none_is_later(others, @bookings())
      and books_afresh(old self, self, run.task, others)
      and @is_true_answer(run.task, result)
      and counts_answer(old self, self, run.task, result)
  }

  // Even after an alarm, the task keeps the fallback rate.
  claim if succeeds and result is not none {
    @table.start_of(run.task) <= run.start + @fallback_period
  }

  // A task that can wait for a whole fallback period is never let down.
  claim if succeeds and reading is some(value) {
    if @members[run.task].task.safe_wait(value) >= @fallback_period { result is none }
  }

  // laws.stet uses this to compare the booking with others that could have been made.
  claim if succeeds {
    @bookings().has(Run { ..run, start: (old @table).start_if_rebooked(@start_asked(run.task)) })
  }

  if @next() != run { fail :not_next }
  if run.end() > last_tick { fail :end_of_time }

  last_run = PastRun { start: run.start, reading }
  edit member = @members[run.task]
  member.record(last_run, run.end())
  add_to_count(edit @runs, 1)

  request = member.request_after(last_run, @fallback_period)
  booking = @table.rebook_first(request.asked)
  @judge(run.task, reading, request, booking)
}

// Gives a task new limits and a new drift bound. A slower bound only applies from its next reading.
//
// Its last run is then judged again. If it isn't booked by the start that it would have asked for
// with these settings and its rest, it's booked afresh. The result is the alarm, if any, that the
// run would raise with that booking. A task that's paused, or hasn't run since it was added or
// resumed, just takes the settings.
//
// The task's rest is no reason to refuse them, even if it makes every run late. A refusal leaves
// the old booking, which is only safe if the old settings are still true.
pub fn Kernel.change(edit self, id: TaskId, limits: Limits, drift: Drift) -> Alarm? fails Refusal {
  claim if (old self).lacks(id) {
    fails :no_such_task
  } else if every reading: Reading {
    spec cost = (old @members)[id].task.cost
    Task { limits, drift, cost }.safe_wait(reading) < cost
  } {
    fails :never_on_time
  } else {
    succeeds
  }

  claim if fails { identical(self, old self) }
  claim @room_taken() == (old self).room_taken()
  claim none_is_later(old @bookings(), @bookings())
  claim if succeeds {
    records_settings(old self, self, id, limits, drift)
      and counts_answer(old self, self, id, result)
  }

  // The task is booked afresh only if it has a run to judge, and isn't booked by the start that it
  // now asks for. Otherwise nothing moves.
  claim if succeeds {
    if @has_run(id) and (old @table).start_of(id) > @start_asked(id) {
      books_afresh(old self, self, id, runs_except(old @bookings(), id))
        and @table.start_of(id) == (old @table).start_if_brought_forward(id, @start_asked(id))
    } else {
      @bookings() == old @bookings() and @bookings_moved == old @bookings_moved
    }
  }

  claim if succeeds {
    if @has_run(id) { @is_true_answer(id, result) } else { result is none }
  }

  // Even after an alarm, the task's next run ends within a fallback period.
  claim if succeeds and result is not none {
    @table.start_of(id) + @members[id].task.cost <= @now() + @fallback_period
  }

  if not @has_task(id) { fail :no_such_task }

  edit member = @members[id]
  changed = Task { limits, drift, cost: member.task.cost }

  // The rest is left out, or news of a faster drift could be refused and then slept through.
  if not changed.can_be_on_time(rest: 0) { fail :never_on_time }

  member.task = changed
  if drift.is_faster_than(member.fastest_drift) { member.fastest_drift = drift }

  :running(History { last_run, .. }) = member.phase else return none
  request = member.request_after(last_run, @fallback_period)
  booking = @table.book_by(id, request.asked)
  @judge(id, last_run.reading, request, booking)
}

// Drops a task's booking, and ends the promise that was made for it. It keeps its room in the
// fallback period, so it can always be resumed. If it's already paused, nothing changes.
pub fn Kernel.pause(edit self, id: TaskId) fails Refusal {
  claim if (old self).lacks(id) { fails :no_such_task } else { succeeds }
  claim if fails or (old self).state_of(id) == :paused { identical(self, old self) }
  claim if succeeds { is_stopped(old self, self, id, :paused) }
  claim @room_taken() == (old self).room_taken()

  if not @has_task(id) { fail :no_such_task }

  edit member = @members[id]
  if member.phase is :paused { return }

  add_to_count(edit @stopped_fallback_runs, member.fallback_runs(@fallback_period, @table.now))
  @paused_load += @table.cancel(id).cost
  member.phase = :paused
}

// Books a paused task as soon as there's room, like a new one. If it's active, nothing changes.
pub fn Kernel.resume(edit self, id: TaskId) fails Refusal {
  spec was_paused = (old self).state_of(id) == :paused

  claim if (old self).lacks(id) { fails :no_such_task } else { succeeds }
  claim if not was_paused { identical(self, old self) }
  claim if was_paused {
    @members == (old @members).with_item_at(id, Member { ..(old @members)[id], phase: :starting })
      and books_first_run(old self, self, id)
  }

  claim @room_taken() == (old self).room_taken()

  if not @has_task(id) { fail :no_such_task }

  edit member = @members[id]
  if member.phase is not :paused { return }

  booking = @table.add(id, member.task.cost)
  add_to_count(edit @bookings_moved, booking.moves)
  @paused_load -= member.task.cost
  member.phase = :starting
}

// Pauses a task for good, and frees its room. Its number is never given again, and its alarms stay
// in the report.
pub fn Kernel.remove(edit self, id: TaskId) fails Refusal {
  claim if (old self).lacks(id) { fails :no_such_task } else { succeeds }
  claim if fails { identical(self, old self) }
  claim if succeeds {
    is_stopped(old self, self, id, :removed)
      and @room_taken() == (old self).room_taken() - @members[id].task.cost
  }

  @pause(id)
  @paused_load -= @members[id].task.cost
  @members[id].phase = :removed
}

// Moves the clock on while nothing runs. The calls that are made between runs act at `now()`, so
// call this first, or they may book a run in time that has already been slept through.
pub fn Kernel.idle_until(edit self, time: Int) fails Refusal {
  claim never allocates
  claim @bookings() == old @bookings()
  claim identical(self, Kernel { ..old self, table: @table })
  claim if succeeds { @now() == time } else { identical(self, old self) }
  claim if time < old @now() {
    fails :in_the_past
  } else if any run in old @bookings() { run.start < time } {
    fails :run_is_due
  } else if time > last_tick {
    fails :end_of_time
  } else {
    succeeds
  }

  if time < @table.now { fail :in_the_past }
  if @next() is some(run) and run.start < time { fail :run_is_due }
  if time > last_tick { fail :end_of_time }

  @table.idle_until(time)
}

// Counts up to `now()`. To include the sleep since the last run, call `idle_until` first.
pub fn Kernel.report(self) -> Report {
  claim result.runs == @runs and result.bookings_moved == @bookings_moved
  claim result.alarms == @alarms and result.last_alarm == @last_alarm
  claim result.task_alarms == @members.map(member => member.alarms)
  claim result.task_states == @members.map(member => member.phase.state())
  claim result.task_alarms.sum(alarms => alarms.count) == result.alarms
  claim result.fallback_runs
    == @stopped_fallback_runs
      + @members.sum(member => member.fallback_runs(@fallback_period, @now()))

  var fallback_runs: Count = @stopped_fallback_runs
  for member in @members {
    add_to_count(edit fallback_runs, member.fallback_runs(@fallback_period, @table.now))
  }

  Report {
    runs: @runs,
    fallback_runs,
    bookings_moved: @bookings_moved,
    alarms: @alarms,
    last_alarm: @last_alarm,
    task_alarms: @members.map(member => member.alarms),
    task_states: @members.map(member => member.phase.state()),
  }
}

fn Kernel.has_task(self, id: TaskId) -> Bool {
  id < @members.size and @members[id].phase is not :removed
}

// Counts the moves that a booking took, and raises the alarm, if any, that a run with this reading
// calls for.
fn Kernel.judge(
  edit self,
  id: TaskId,
  reading: Reading?,
  request: Request,
  booking: Booking,
) -> Alarm? {
  require id < @members.size

  add_to_count(edit @bookings_moved, booking.moves)

  // The value drifts during a rest too, so a run can be late even at the start that it asked for.
  cause = try alarm_cause(@members[id].task.limits, reading, booking.start - request.latest)
  @raise(id, cause)
}

fn Kernel.raise(edit self, id: TaskId, cause: Cause) -> Alarm {
  require id < @members.size

  alarm = Alarm { task: id, at: @table.now, cause }
  add_to_count(edit @alarms, 1)
  @last_alarm = alarm
  edit own = @members[id].alarms
  add_to_count(edit own.count, 1)
  own.last = alarm
  alarm
}
