// What the kernel keeps for each task, and how that decides when it asks to run.

part of selftrigger

// A task that's added or resumed is `starting` until it has had a run.
type Phase = starting | running(History) | paused | removed

table Phase.state(self) -> TaskState {
  :starting or :running(_) => :active
  :paused                  => :paused
  :removed                 => :removed
}

// What's kept of a task's runs since it was added or last resumed.
data History { first_end: Tick, last_run: PastRun }

// A run that has been done, and the reading that it got, if any.
data PastRun { start: Tick, reading: Reading? }

// `most_recent_reading` may be from long before the last run, as it stands through missed readings
// and pauses. The value may since have moved at any bound that the task has had, so `fastest_drift`
// is the one in force.
type Member {
  task: Task,
  fastest_drift: Drift,
  rest: Rest = 0,
  phase: Phase = :starting,
  most_recent_reading: Reading? = none,
  alarms: TaskAlarms = TaskAlarms {},
}

// When a task wants its next run. `latest` is the latest safe start, or after a missed reading the
// one that keeps watch. `asked` is that or the end of its rest, whichever is later. Only the
// task's cost can make a wait negative, which is what bounds `latest`.
data Request { latest: Int, asked: Int } where latest > -(1 << 31)

fn Member.record(edit self, run: PastRun, end: Tick) {
  first_end = if @phase is :running(history) { history.first_end } else { end }
  @phase = :running(History { first_end, last_run: run })
  if run.reading is not none {
    @most_recent_reading = run.reading
    @fastest_drift = @task.drift
  }
}

fn Member.request_after(self, run: PastRun, fallback_period: Span) -> Request {
  require run.start <= last_tick

  latest = run.start + @wait_after(run.reading, fallback_period)
  end_of_rest = run.start + @task.cost + @rest
  Request { latest, asked: max(latest, end_of_rest) }
}

fn Member.settings_in_force(self) -> Task { Task { ..@task, drift: @fastest_drift } }

fn Member.wait_after(self, reading: Reading?, fallback_period: Span) -> Int {
  if reading is some(value) { return @settings_in_force().safe_wait(value) }

  last = @most_recent_reading else return fallback_period
  min(@settings_in_force().safe_wait(last), fallback_period)
}

fn alarm_cause(limits: Limits, reading: Reading?, ticks_late: Int) -> Cause? {
  value = reading else return :no_reading
  if limits.margin(value) < 0 { return :outside_limits }
  if ticks_late > 0 { :late(ticks_late) } else { none }
}

// The runs of the task's fixed rate since it last started.
fn Member.fallback_runs(self, period: Span, now: Tick) -> Count {
  // Of the runs at the fallback rate, the last one that's counted has ended, and the next hasn't.
  claim if @phase is :running(History { first_end, .. }) {
    (result == 0 or first_end + (result - 1) * period <= now) and now < first_end + result * period
  } else {
    result == 0
  }

  :running(History { first_end, .. }) = @phase else return 0
  if now < first_end { 0 } else { (now - first_end) / period + 1 }
}
