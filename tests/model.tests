// Compares the kernel with a plain version that counts ticks one at a time, and shares no code
// with it.

import random
import selftrigger {
  Alarm, Cause, Drift, Kernel, Limits, Report, RestTooLong, Run, Task, TaskAlarms, TaskState,
}

type Cost = Int where 1 <= it <= 6
type Rate = Int where 1 <= it <= 4
type Level = Int where -2 <= it <= 42
type Rest = Int where 0 <= it <= 16
type Number = u32 where it <= 4

type Step =
  | add(Cost, Rate, Rate, Rest?)
  | read(Level)
  | lose_reading
  | idle(Rate)
  | change(Number, Level, Rate, Rate)
  | pause(Number)
  | resume(Number)
  | remove(Number)

// A task's fixed rate, from a first run until it was stopped, if it has been.
type FixedRate { first: Run, stopped_at: Int? = none }

// `bounds` has every drift bound that the task has had since its most recent reading.
type ModelTask { settings: Task, rest: Int, state: TaskState, bounds: List<Drift> }

type Model {
  fallback_period: Int,
  now: Int = 0,
  tasks: List<ModelTask> = [],
  booked: List<Run> = [],
  bookings_moved: Int = 0,
  fixed_rates: List<FixedRate> = [],
  // Every run that has been done, and its reading.
  done: List<(Run, i32?)> = [],
  alarms: List<Alarm> = [],
}

// The runs in order of deadline, with each as late as it can be. An older booking wins a tie.
fn packed(wanted: [Run], now: Int) -> List<Run>? {
  var runs = wanted.sorted_by(run => run.start + run.cost)
  for at in reverse 0..runs.size {
    var start: Int = runs[at].start
    while at + 1 < runs.size and start + runs[at].cost > runs[at + 1].start { start -= 1 }
    if start < now { return none }
    runs[at].start = start
  }

  runs
}

// Gives up one tick at a time until the run fits, and returns its start.
fn Model.book(edit self, task: u32, asked: Int) -> Int {
  var start = max(asked, @now)
  loop {
    wanted = @booked + [Run { task, start, cost: @tasks[task].settings.cost }]
    if packed(wanted, @now) is some(runs) {
      @bookings_moved += runs.count(run => not wanted.has(run))
      @booked = runs
      return runs.first_where(run => run.task == task)?.start else panic("it was just booked")
    }

    start += 1
  }
}

fn Model.add(edit self, task: Task, rest: Int) {
  id = u32(@tasks.size)
  @tasks.push(ModelTask { settings: task, rest, state: :active, bounds: [task.drift] })
  _ = @book(id, @now)
}

fn Model.stop(edit self, id: u32, state: TaskState) {
  @tasks[id].state = state
  @booked.retain(run => run.task != id)
  for edit rate in @fixed_rates {
    if rate.first.task == id and rate.stopped_at is none { rate.stopped_at = @now }
  }
}

fn Model.resume(edit self, id: u32) {
  if @tasks[id].state == :paused { _ = @book(id, @now) }
  @tasks[id].state = :active
}

fn Model.has_task(self, id: u32) -> Bool { id < @tasks.size and @tasks[id].state != :removed }

fn Model.room_taken(self) -> Int {
  @tasks.filter(task => task.state != :removed).sum(task => task.settings.cost)
}

// Whether the task is active, and has run since it was added or resumed.
fn Model.is_running(self, id: u32) -> Bool {
  @fixed_rates.any(rate => rate.first.task == id and rate.stopped_at is none)
}

fn stays_inside(task: Task, reading: Int, ticks: Int) -> Bool {
  Drift { amount, per } = task.drift
  task.limits.low * per <= reading * per - amount * ticks
    and reading * per + amount * ticks <= task.limits.high * per
}

// Alone, a task is in time if its value stays inside for one run, its rest and the next run.
fn can_be_on_time(task: Task, rest: Int) -> Bool {
  for reading in Int(task.limits.low)..=task.limits.high {
    if stays_inside(task, reading, task.cost + rest + task.cost) { return true }
  }

  false
}

fn safe_wait(task: Task, reading: Int) -> Int {
  var ticks = 0
  while stays_inside(task, reading, ticks + 1) { ticks += 1 }
  ticks - task.cost
}

fn Model.complete(edit self, reading: i32?) -> Alarm? {
  run = @booked.remove(0)
  @now = run.start + run.cost
  if not @is_running(run.task) { @fixed_rates.push(FixedRate { first: run }) }

  @done.push((run, reading))
  edit task = @tasks[run.task]
  if reading is not none { task.bounds = [task.settings.drift] }
  @judge_last_run(run.task)
}

fn Model.change(edit self, id: u32, task: Task) -> Alarm? {
  @tasks[id].settings = task
  @tasks[id].bounds.push(task.drift)
  if @is_running(id) { @judge_last_run(id) } else { none }
}

// The wait that's safe by all of the task's bounds.
fn Model.wait(self, id: u32, reading: Int) -> Int {
  waits = @tasks[id].bounds.map(drift => safe_wait(Task { ..@tasks[id].settings, drift }, reading))
  waits.min() else panic("a task has a bound")
}

fn Model.judge_last_run(edit self, id: u32) -> Alarm? {
  task = @tasks[id]
  own = @done.filter(((run, _)) => run.task == id)
  (run, reading) = own.last() else panic("the task has run")

  var latest = run.start + @fallback_period
  if reading is some(value) {
    latest = run.start + @wait(id, value)
  } else if own.filter_map(((_, earlier)) => earlier).last() is some(value) {
    latest = min(latest, run.start + @wait(id, value))
  }

  var asked = latest
  while asked - (run.start + run.cost) < task.rest { asked += 1 }

  if not @booked.any(booked => booked.task == id and booked.start <= asked) {
    @booked.retain(booked => booked.task != id)
    _ = @book(id, asked)
  }

  start = @booked.first_where(booked => booked.task == id)?.start else panic("the task is booked")
  cause: Cause = match reading {
    none => :no_reading
    some(value) if not stays_inside(task.settings, value, 0) => :outside_limits
    some(_) if start > latest => :late(start - latest)
    some(_) => return none
  }

  alarm = Alarm { task: id, at: @now, cause }
  @alarms.push(alarm)
  alarm
}

fn Model.task_alarms(self) -> List<TaskAlarms> {
  List.filled_by(@tasks.size, task => {
    own = @alarms.filter(alarm => alarm.task == task)
    TaskAlarms { count: own.size, last: own.last() }
  })
}

fn Model.fallback_runs(self) -> Int {
  var count = 0
  for rate in @fixed_rates {
    until = rate.stopped_at else @now
    for _ in rate.first.start + rate.first.cost..=until by @fallback_period { count += 1 }
  }

  count
}

fn Model.report(self) -> Report {
  Report {
    runs: @done.size,
    fallback_runs: @fallback_runs(),
    bookings_moved: @bookings_moved,
    alarms: @alarms.size,
    last_alarm: @alarms.last(),
    task_alarms: @task_alarms(),
    task_states: @tasks.map(task => task.state),
  }
}

// Makes each call on both versions, and checks that they still agree.
type Pair { kernel: Kernel, model: Model }

fn Pair.new(fallback_period: Int) -> Pair {
  Pair { kernel: Kernel.new(fallback_period), model: Model { fallback_period } }
}

fn add_to(edit kernel: Kernel, task: Task, given_rest: Int?) -> u32 {
  if given_rest is some(rest) { kernel.add_with_rest(task, rest) } else { kernel.add(task) }
}

fn Pair.add(edit self, task: Task, given_rest: Int?) {
  rest = given_rest else 0
  if @model.room_taken() + task.cost > @model.fallback_period {
    expect add_to(edit @kernel, task, given_rest) fails :no_fallback_room
  } else if task.cost + rest > @model.fallback_period {
    expect add_to(edit @kernel, task, given_rest) fails RestTooLong {}
  } else if not can_be_on_time(task, rest) {
    expect add_to(edit @kernel, task, given_rest) fails :never_on_time
  } else {
    expect add_to(edit @kernel, task, given_rest) == @model.tasks.size
    @model.add(task, rest)
  }

  @compare()
}

fn Pair.complete(edit self, reading: i32?) {
  if @kernel.next() is some(run) {
    expect @kernel.complete(run, reading) == @model.complete(reading)
  }

  @compare()
}

fn Pair.idle(edit self, ticks: Int) {
  time = @model.now + ticks
  if @model.booked.any(run => run.start < time) {
    expect @kernel.idle_until(time) fails :run_is_due
  } else {
    @model.now = time
    @kernel.idle_until(time)
  }

  @compare()
}

fn Pair.change(edit self, id: u32, limits: Limits, drift: Drift) {
  if @model.has_task(id) {
    task = Task { ..@model.tasks[id].settings, limits, drift }
    if can_be_on_time(task, rest: 0) {
      expect @kernel.change(id, limits, drift) == @model.change(id, task)
    } else {
      expect @kernel.change(id, limits, drift) fails :never_on_time
    }
  } else {
    expect @kernel.change(id, limits, drift) fails :no_such_task
  }

  @compare()
}

fn Pair.pause(edit self, id: u32) {
  if @model.has_task(id) {
    @kernel.pause(id)
    @model.stop(id, :paused)
  } else {
    expect @kernel.pause(id) fails :no_such_task
  }

  @compare()
}

fn Pair.resume(edit self, id: u32) {
  if @model.has_task(id) {
    @kernel.resume(id)
    @model.resume(id)
  } else {
    expect @kernel.resume(id) fails :no_such_task
  }

  @compare()
}

fn Pair.remove(edit self, id: u32) {
  if @model.has_task(id) {
    @kernel.remove(id)
    @model.stop(id, :removed)
  } else {
    expect @kernel.remove(id) fails :no_such_task
  }

  @compare()
}

fn Pair.compare(self) {
  expect @kernel.bookings() == @model.booked and @kernel.now() == @model.now
  expect @kernel.report() == @model.report()
}

test "the kernel agrees with the plain version" (steps: List<Step>) {
  var pair = Pair.new(16)
  for step in steps {
    match step {
      :add(cost, amount, per, rest) => {
        drift = Drift { amount: i32(amount), per }
        task = Task { limits: Limits { low: 0, high: 40 }, drift, cost }
        pair.add(task, rest)

        // These limits suit every cost, drift and rest, so the hastiest tasks get to run too.
        if not can_be_on_time(task, rest else 0) {
          high = i32(96 + 8 * (rest else 0))
          pair.add(Task { ..task, limits: Limits { low: 0, high } }, rest)
        }
      }
      :read(level) => pair.complete(i32(level))
      :lose_reading => pair.complete(none)
      :idle(ticks) => pair.idle(ticks)
      :change(id, low, amount, per) => {
        limits = Limits { low: i32(low), high: i32(low + 40) }
        pair.change(id, limits, Drift { amount: i32(amount), per })
      }
      :pause(id) => pair.pause(id)
      :resume(id) => pair.resume(id)
      :remove(id) => pair.remove(id)
    }
  }
}

// Makes one of the calls that take a task's number, which may be one that hasn't been issued.
fn Pair.interrupt(edit self, edit rng: random.Rng) {
  id = u32(rng.below(@model.tasks.size + 1))
  match rng.below(16) {
    0 => @remove(id)
    1 | 2 => @pause(id)
    3..=7 => @resume(id)
    else => {
      low = i32((@model.tasks.get(id)?.settings.limits.low else 0) + rng.below(400) - 150)
      limits = Limits { low, high: i32(low + rng.below(1000)) }
      @change(id, limits, Drift { amount: i32(1 + rng.below(8)), per: 1 + rng.below(3) })
    }
  }
}

// Each task has limits of its own, far from 0. Their waits are alike, so they collide in long
// chains.
test "a crowded kernel agrees with the plain version" (seed: u32) {
  var rng = random.new(seed), pair = Pair.new(150)
  is_interrupted = each(false, true)
  has_rests = each(false, true)
  for step in 0..200 {
    if is_interrupted and rng.below(3) == 0 { pair.interrupt(edit rng) }

    if step < 20 or rng.below(10) == 0 {
      low = i32(rng.below(2_000_000) - 1_000_000)
      drift = Drift { amount: i32(3 + rng.below(2)), per: 2 }
      task = Task { limits: Limits { low, high: low + 1000 }, drift, cost: 1 + rng.below(8) }
      pair.add(task, if has_rests and rng.below(4) > 0 { rng.below(150) } else { none })
      continue
    }

    next = pair.model.booked.first() else continue
    low = pair.model.tasks[next.task].settings.limits.low
    match rng.below(10) {
      0 => pair.complete(none)
      1 => pair.idle(rng.below(50))
      2 => pair.complete(i32(low + rng.below(2000) - 500))
      else => pair.complete(i32(low + 200 + rng.below(60)))
    }
  }
}
