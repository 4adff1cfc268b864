// The rules that span several calls, or compare a call with what could have been done. Each law
// makes the real calls, and claims that its answer is true. This file is only here for its proofs.

part of selftrigger

// ---- Safety ----

// A task takes a reading and gets no alarm. Any calls may follow, until the task's next run has
// been completed, or it's changed, paused or removed. If the value could have drifted to `value` by
// a `time` that the clock has then reached, that's within the task's limits.
fn a_promise_is_kept(
  kernel: Kernel,
  run: Run,
  reading: Reading,
  calls: [Call],
  time: Tick,
  value: Int,
) -> ProofOnly<Bool> {
  proved require kernel.next() == run and run.end() <= last_tick
  claim succeeds and result

  var after = copy kernel
  if after.complete(run, reading) is not none { return proof_only(true) }

  watched = kernel.members[run.task].task
  after.make_while_promised(Run { ..run, start: run.start + watched.safe_wait(reading) }, calls)

  spec could_reach =
    run.start <= time <= after.now() and watched.drift.allows(reading, value, time - run.start)
  prove if could_reach { watched.limits.low <= value <= watched.limits.high } by {
    task.the_wait_is_safe(watched, reading, value, time - run.start)
  }

  proof_only(if could_reach { watched.limits.low <= value <= watched.limits.high })
}

// A task takes a reading, and any `earlier` calls follow that give it no other. A change then
// judges a run and raises no alarm, and any `later` calls follow, as above. Take any `bound` that
// the task has had since that reading, even the fastest. If it could have taken the value to
// `value` by a `time` that the clock has reached, that's within the new limits.
fn a_changed_promise_is_kept(
  kernel: Kernel,
  run: Run,
  reading: Reading,
  earlier: [Call],
  limits: Limits,
  drift: Drift,
  later: [Call],
  bound: Drift,
  time: Tick,
  value: Int,
) -> ProofOnly<Bool> {
  proved require kernel.next() == run and run.end() <= last_tick
  claim succeeds and result

  var after = copy kernel, has_had_bound = bound == kernel.members[run.task].task.drift
  _ = after.complete(run, reading)
  for call in earlier {
    invariant run.task < after.members.size and after.members[run.task].task.cost == run.cost
    invariant if has_had_bound {
      not bound.is_faster_than(after.members[run.task].fastest_drift)
    }

    invariant if after.members[run.task].phase is :running(history) {
      history.last_run.reading is none
        or (history.last_run.reading == reading and history.last_run.start == run.start)
    }

    if call.gives_reading_to(run.task) { continue }
    _ = after.make(call) catch _ { continue }
    if call is :change(id, _, given) and id == run.task and given == bound { has_had_bound = true }
  }

  alarm = after.change(run.task, limits, drift) catch _ { return proof_only(true) }
  is_judged = after.members[run.task].phase is :running(_)
  if not is_judged or alarm is not none { return proof_only(true) }

  watched = after.members[run.task].settings_in_force()
  after.make_while_promised(Run { ..run, start: run.start + watched.safe_wait(reading) }, later)

  spec could_reach = (has_had_bound or bound == drift)
    and run.start <= time <= after.now()
    and bound.allows(reading, value, time - run.start)
  prove if could_reach { limits.low <= value <= limits.high } by {
    task.the_fastest_bound_covers_the_rest(
      watched.drift,
      bound,
      reading,
      reading,
      value,
      0,
      time - run.start,
    )
    task.the_wait_is_safe(watched, reading, value, time - run.start)
  }

  proof_only(if could_reach { limits.low <= value <= limits.high })
}

// A task's last run took a reading, and news comes of other limits or another drift. Suppose that
// some scheduler could keep up with them, as the `best` reading would stay inside for two runs in
// a row. Then whatever the change answers, the report has a new alarm for the task, or its next run
// ends before that drift could take the value past one of those limits.
fn news_is_never_slept_through(
  kernel: Kernel,
  id: TaskId,
  limits: Limits,
  drift: Drift,
  best: Reading,
) -> ProofOnly<Bool> {
  proved require not kernel.lacks(id)
  proved require stays_inside(limits, drift, best, 2 * kernel.members[id].task.cost)
  claim succeeds and result

  :running(history) = kernel.members[id].phase else return proof_only(true)
  reading = history.last_run.reading else return proof_only(true)

  var after = copy kernel
  _ = after.change(id, limits, drift) catch _ {}

  spec changed = Task { ..kernel.members[id].task, limits, drift }
  prove changed.safe_wait(best) >= changed.cost
  prove if limits.low <= reading <= limits.high {
    stays_inside(limits, drift, reading, changed.safe_wait(reading) + changed.cost)
  }

  spec member = after.members[id]
  proof task.faster_never_waits_longer(member.task, member.fastest_drift, reading)

  has_new_alarm = after.report().task_alarms[id].count > kernel.report().task_alarms[id].count
  proof_only(
    has_new_alarm or any booked in after.bookings() {
      booked.task == id
        and stays_inside(limits, drift, reading, booked.end() - history.last_run.start)
    }
  )
}

// Whatever a caller asks of a kernel, it's done or refused, and the controller keeps running.
fn no_call_panics(take kernel: Kernel, call: Call) -> Report {
  claim never panics except [count_overflowed]

  _ = kernel.make(call)
  kernel.report()
}

// ---- Less margin never earns a longer wait ----

// Collisions, alarms and rests can't undo the order of two safe waits: the run that's booked for
// the nearer reading is never the later one.
fn nearer_is_never_booked_later(
  kernel: Kernel,
  run: Run,
  near: Reading,
  far: Reading,
) -> ProofOnly<Bool> {
  proved require kernel.next() == run and run.end() <= last_tick
  proved require kernel.members[run.task].task.limits.is_nearer(near, far)
  claim succeeds and result

  var after_near = copy kernel, after_far = copy kernel
  _ = after_near.complete(run, near)
  _ = after_far.complete(run, far)

  spec sooner = after_near.start_asked(run.task)
  spec later = after_far.start_asked(run.task)
  proof task.nearer_never_waits_longer(kernel.members[run.task].task, near, far)
  proof timetable.sooner_is_never_booked_later(kernel.table, sooner, later)

  proof_only(
    every for_near in after_near.bookings() {
      every for_far in after_far.bookings() {
        if for_near.task == run.task and for_far.task == run.task {
          for_near.start <= for_far.start
        }
      }
    }
  )
}

// The same change judges a task's last run in two kernels, and its reading is nearer the new limits
// in one. That one never asks for the later start. With the same other bookings it never gets the
// later one either, unless the farther reading was already booked earlier and just stays there.
fn nearer_is_never_changed_to_later(
  near: Kernel,
  far: Kernel,
  id: TaskId,
  near_reading: Reading,
  far_reading: Reading,
  limits: Limits,
  drift: Drift,
) -> ProofOnly<Bool> {
  proved require near.now() == far.now() and near.fallback_period == far.fallback_period
  proved require id < near.members.size and id < far.members.size
  proved require are_alike_but_for_readings(near.members[id], far.members[id])
  proved require near.members[id].judged_reading() == near_reading
  proved require far.members[id].judged_reading() == far_reading
  proved require limits.is_nearer(near_reading, far_reading)
  claim succeeds and result

  var after_near = copy near, after_far = copy far
  _ = after_near.change(id, limits, drift) catch _ { return proof_only(true) }
  _ = after_far.change(id, limits, drift)

  spec sooner = after_near.start_asked(id)
  spec later = after_far.start_asked(id)
  spec in_force = after_near.members[id].settings_in_force()
  proof task.nearer_never_waits_longer(in_force, near_reading, far_reading)
  prove sooner <= later

  // Each run stays where it was, or is brought forward.
  spec near_was = near.table.start_of(id)
  spec far_was = far.table.start_of(id)
  spec near_lands = if near_was <= sooner {
    near_was
  } else {
    near.table.start_if_brought_forward(id, sooner)
  }

  spec far_lands = if far_was <= later {
    far_was
  } else {
    far.table.start_if_brought_forward(id, later)
  }

  prove every booked in after_near.bookings() {
    if booked.task == id { booked.start == near_lands and booked.start <= near_was }
  }

  prove every booked in after_far.bookings() {
    if booked.task == id { booked.start == far_lands }
  }

  spec has_same_others = runs_except(near.bookings(), id) == runs_except(far.bookings(), id)
  prove if has_same_others and later < far_was { near_lands <= far_lands } by {
    timetable.sooner_is_never_brought_forward_later(near.table, far.table, id, sooner, later)
  }

  proof_only(
    sooner <= later and every for_near in after_near.bookings() {
      every for_far in after_far.bookings() {
        if has_same_others and for_near.task == id and for_far.task == id {
          for_near.start <= for_far.start or (far_was < near_was and for_far.start == far_was)
        }
      }
    }
  )
}

// The reading that a change goes by: the last run's, or the most recent one if that got none.
spec fn Member.judged_reading(self) -> Reading? {
  if @phase is :running(history) {
    history.last_run.reading else @most_recent_reading
  } else {
    none
  }
}

// They have the same settings and last ran at the same tick. Both got a reading then, or neither.
spec fn are_alike_but_for_readings(near: Member, far: Member) -> Bool {
  near.task == far.task
    and near.fastest_drift == far.fastest_drift
    and near.rest == far.rest
    and near.phase is :running(near_history)
    and far.phase is :running(far_history)
    and near_history.last_run.start == far_history.last_run.start
    and (near_history.last_run.reading is none) == (far_history.last_run.reading is none)
}

// A task takes a reading, and then its sensor fails. Any calls may follow that give it no other
// reading. If its run `missed` then gets none, it's booked no later than if it had got that reading
// again, and within a fallback period.
fn a_failed_sensor_never_lengthens_the_wait(
  kernel: Kernel,
  run: Run,
  reading: Reading,
  calls: [Call],
  missed: Run,
) -> ProofOnly<Bool> {
  proved require kernel.next() == run and run.end() <= last_tick
  proved require missed.task == run.task and missed.end() <= last_tick
  claim succeeds and result

  var after = copy kernel
  _ = after.complete(run, reading)
  for call in calls {
    invariant run.task < after.members.size
      and after.members[run.task].most_recent_reading == reading

    if call.gives_reading_to(run.task) { continue }
    _ = after.make(call) catch _ { continue }
  }

  if after.next() != missed { return proof_only(true) }

  var without = copy after, repeated = copy after
  _ = without.complete(missed, none)
  _ = repeated.complete(missed, reading)

  spec sooner = without.start_asked(run.task)
  spec later = repeated.start_asked(run.task)
  spec member = after.members[run.task]
  proof task.faster_never_waits_longer(member.task, member.fastest_drift, reading)
  proof timetable.sooner_is_never_booked_later(after.table, sooner, later)

  proof_only(
    every for_none in without.bookings() {
      every for_reading in repeated.bookings() {
        if for_none.task == run.task and for_reading.task == run.task {
          for_none.start <= min(for_reading.start, missed.start + kernel.fallback_period)
        }
      }
    }
  )
}

// ---- No other way of booking does better ----

// Take any way of booking the task again, at `start`, with the other runs in any order but none of
// them later. If that and the end of the rest would both be in time, so is the kernel's booking,
// and a reading raises no alarm. If it's after the start that the task asks for, the kernel's is no
// later.
fn no_plan_beats_complete(
  kernel: Kernel,
  run: Run,
  reading: Reading?,
  start: Tick,
  plan: [Run],
) -> ProofOnly<Bool> {
  proved require kernel.next() == run and run.end() <= last_tick
  proved require is_plan(plan, kernel.bookings()[1..], Run { ..run, start }, run.end())
  claim succeeds and result

  var after = copy kernel
  alarm = after.complete(run, reading)

  spec latest = after.latest_start(run.task)
  spec rested = max(start, run.end() + kernel.members[run.task].rest)
  proof timetable.no_plan_does_better(
    kernel.bookings()[1..],
    run.end(),
    Run { ..run, start },
    after.start_asked(run.task),
    plan,
  )

  proof_only(
    (if reading is not none and rested <= latest { alarm is none })
      and every booked in after.bookings() {
        if booked.task == run.task { booked.start <= max(latest, rested) }
      }
  )
}

// When a change judges a run again, no plan that books its task at `new` does better either.
fn no_plan_beats_change(
  kernel: Kernel,
  limits: Limits,
  drift: Drift,
  new: Run,
  plan: [Run],
) -> ProofOnly<Bool> {
  proved require kernel.state_of(new.task) == :active
  proved require new.cost == kernel.members[new.task].task.cost
  proved require is_plan(plan, runs_except(kernel.bookings(), new.task), new, kernel.now())
  claim result

  var after = copy kernel
  alarm = after.change(new.task, limits, drift) catch _ { return proof_only(true) }
  if after.members[new.task].phase is not :running(_) { return proof_only(true) }

  spec latest = after.latest_start(new.task)
  spec asked = after.start_asked(new.task)
  spec rested = max(new.start, after.end_of_rest(new.task))
  spec others = runs_except(kernel.bookings(), new.task)
  proof timetable.no_plan_does_better(others, kernel.now(), new, asked, plan)

  proof_only(
    (if after.last_run(new.task).reading is not none and rested <= latest { alarm is none })
      and every booked in after.bookings() {
        if booked.task == new.task { booked.start <= max(latest, rested) }
      }
  )
}

// No way of making room for a new task would let its first run start sooner.
fn no_plan_beats_add(kernel: Kernel, task: Task, first: Run, plan: [Run]) -> ProofOnly<Bool> {
  proved require kernel.room_taken() + task.cost <= kernel.fallback_period
  proved require task.can_be_on_time() and kernel.members.size <= TaskId.max_value()
  proved require first.cost == task.cost and is_plan(plan, kernel.bookings(), first, kernel.now())
  claim succeeds and result

  var after = copy kernel
  id = after.add(task)

  proof timetable.no_plan_does_better(kernel.bookings(), kernel.now(), first, kernel.now(), plan)

  proof_only(
    every booked in after.bookings() {
      if booked.task == id { booked.start <= first.start }
    }
  )
}

// A paused task can always be resumed. Its run then ends within a fallback period, and no way of
// making room for it would let it start sooner.
fn no_plan_beats_resume(kernel: Kernel, first: Run, plan: [Run]) -> ProofOnly<Bool> {
  proved require kernel.state_of(first.task) == :paused
  proved require first.cost == kernel.members[first.task].task.cost
  proved require is_plan(plan, kernel.bookings(), first, kernel.now())
  claim succeeds and result

  var after = copy kernel
  after.resume(first.task)

  proof timetable.no_plan_does_better(kernel.bookings(), kernel.now(), first, kernel.now(), plan)

  proof_only(
    any booked in after.bookings() {
      booked.task == first.task
        and booked.start <= first.start
        and booked.end() <= kernel.now() + kernel.fallback_period
    }
  )
}

// A task with no rest is booked just as if it had asked for its latest start, even one that's
// before the end of its run.
fn no_rest_makes_no_difference(kernel: Kernel, run: Run, reading: Reading?) -> ProofOnly<Bool> {
  proved require kernel.next() == run and run.end() <= last_tick
  proved require kernel.members[run.task].rest == 0
  claim succeeds and result

  var after = copy kernel
  _ = after.complete(run, reading)

  spec start = kernel.table.start_if_rebooked(after.latest_start(run.task))
  proof_only(after.bookings().has(Run { ..run, start }))
}

// ---- Which tasks are accepted ----

// A task that's accepted has a reading that gets it booked in time, at least when it's alone.
fn an_accepted_task_can_be_on_time(kernel: Kernel, task: Task, rest: Rest) -> ProofOnly<Bool> {
  claim succeeds and result

  var after = copy kernel
  _ = after.add_with_rest(task, rest) catch _ { return proof_only(true) }

  var alone = Kernel.new(kernel.fallback_period)
  _ = alone.add_with_rest(task, rest)
  run = alone.next() else return proof_only(false)
  alarm = alone.complete(run, task.limits.middle())
  proof_only(alarm is none)
}

// A task that's refused as never on time couldn't be kept safe by any scheduler. From any reading,
// its fastest drift passes a limit before a second run could end, even one straight after the
// first and its rest.
fn a_refused_task_is_never_safe(
  kernel: Kernel,
  task: Task,
  rest: Rest,
  reading: Reading,
) -> ProofOnly<Bool> {
  claim succeeds and result

  var after = copy kernel
  _ = after.add_with_rest(task, rest) catch refusal {
    return proof_only(
      if refusal is :never_on_time {
        not stays_inside(task.limits, task.drift, reading, 2 * task.cost + rest)
      }
    )
  }

  proof_only(true)
}

// ---- The report ----

// Whatever calls a new kernel gets, its report has for each task just the alarms that `complete`
// and `change` returned for it.
fn no_alarm_is_hidden(fallback_period: Span, calls: [Call], id: TaskId) -> ProofOnly<Bool> {
  claim succeeds and result

  var kernel = Kernel.new(fallback_period), returned = TaskAlarms { count: 0, last: none }
  var added = 0
  for call in calls {
    invariant returned
      == if id < kernel.members.size { kernel.members[id].alarms } else { TaskAlarms {} }

    alarm = kernel.make(call) catch _ { continue }
    if call is :add(_) | :add_with_rest(_, _) { added += 1 }
    if alarm?.task == id {
      returned = TaskAlarms { count: returned.count + 1, last: alarm }
    }
  }

  report = kernel.report()
  proof_only(
    report.task_alarms.size == added
      and if id < report.task_alarms.size { report.task_alarms[id] == returned }
  )
}

// Pausing, resuming or removing a task neither saves a run nor loses one that was saved.
fn stopping_keeps_the_runs_saved(kernel: Kernel, id: TaskId) -> Bool {
  proved require not kernel.lacks(id)
  claim succeeds and result

  var paused = copy kernel, resumed = copy kernel, removed = copy kernel
  paused.pause(id)
  resumed.resume(id)
  removed.remove(id)

  saved = kernel.report().runs_saved()
  paused.report().runs_saved() == saved
    and resumed.report().runs_saved() == saved
    and removed.report().runs_saved() == saved
}

// A sleep saves just the runs that the active tasks' fixed rates make in it.
fn only_active_tasks_save_runs(kernel: Kernel, time: Int) -> ProofOnly<Bool> {
  claim succeeds and result

  var after = copy kernel
  after.idle_until(time) catch _ { return proof_only(true) }

  before = kernel.report()
  later = after.report()
  spec period = kernel.fallback_period
  spec active = kernel.members.filter(member => member.phase.state() is :active)
  proof_only(
    later.runs_saved() - before.runs_saved()
      == active.sum(member => member.fallback_runs(period, after.now()))
        - active.sum(member => member.fallback_runs(period, kernel.now()))
  )
}
