// Examples of each of the kernel's calls. member.tests has those about missed readings and rests,
// and types.tests those about the report and the messages. They all share these helpers.

// Its value drifts by one unit a tick, so a low reading is also the ticks until it could pass 0.
fn task_costing(cost: Span, high: Reading = 10_000) -> Task {
  Task { limits: Limits { low: 0, high }, drift: Drift { amount: 1, per: 1 }, cost }
}

fn kernel_with(fallback_period: Span, costs: [Int], high: Reading = 10_000) -> Kernel {
  var kernel = Kernel.new(fallback_period)
  for cost in costs { _ = kernel.add(task_costing(cost, high)) }
  kernel
}

// README.md's heater.
fn heater_kernel() -> Kernel {
  var kernel = Kernel.new(5000)
  limits = Limits { low: 25_000, high: 27_000 }
  _ = kernel.add(Task { limits, drift: Drift { amount: 100, per: 60_000 }, cost: 800 })
  kernel
}

const level = Task {
  limits: Limits { low: -5000, high: 5000 },
  drift: Drift { amount: 100, per: 1000 },
  cost: 200,
}

fn level_kernel() -> Kernel {
  var kernel = Kernel.new(5000)
  _ = kernel.add_with_rest(level, 1800)
  kernel
}

// The level has read 0, and is asleep at tick 1,000.
fn sleeping_level() -> Kernel {
  var kernel = level_kernel()
  expect kernel.step(0) is none and kernel.layout() == "0@49800"
  kernel.idle_until(1000)
  kernel
}

fn Kernel.step(edit self, reading: Reading?) -> Alarm? {
  @complete(@next() else panic("there are no tasks"), reading)
}

fn Kernel.layout(self) -> Text { @bookings().map(run => "{run.task}@{run.start}").join(" ") }

// These two change one setting, and keep the other.
fn Kernel.set_limits(edit self, id: TaskId, low: Reading, high: Reading) -> Alarm? {
  @change(id, Limits { low, high }, @members[id].task.drift)
}

fn Kernel.set_drift(edit self, id: TaskId, drift: Drift) -> Alarm? {
  @change(id, @members[id].task.limits, drift)
}

fn per_minute(amount: Reading) -> Drift { Drift { amount, per: 60_000 } }

fn per_second(amount: Reading) -> Drift { Drift { amount, per: 1000 } }

// ---- Adding a task ----

test "tasks are accepted until they fill the fallback period" {
  var kernel = kernel_with(30, [10, 15])
  expect kernel.add(task_costing(6)) fails :no_fallback_room
  expect kernel.add(task_costing(5)) == 2
  expect kernel.layout() == "0@0 1@10 2@25"
}

test "a task is refused if its best reading is a tick late, and accepted if it's just in time" {
  var kernel = Kernel.new(100)
  expect kernel.add(task_costing(10, high: 39)) fails :never_on_time
  expect kernel.add(task_costing(10, high: 40)) == 0
  expect kernel.step(20) is none
  expect kernel.layout() == "0@10"

  report = kernel.report()
  expect kernel.add(task_costing(91, high: 39)) fails :no_fallback_room
  expect kernel.add(Task {
    ..task_costing(1),
    limits: Limits { low: 5, high: 5 },
  }) fails :never_on_time

  expect kernel.layout() == "0@10" and kernel.report() == report
}

test "a task that can be on time alone is accepted, even where it will be late" {
  var kernel = kernel_with(100, [90])
  expect kernel.add(task_costing(10, high: 40)) == 1
  expect kernel.step(190) is none
  expect kernel.step(20) == Alarm { task: 1, at: 100, cause: :late(90) }
}

test "two tasks that are each accepted can be late together on every run" {
  var kernel = Kernel.new(5000)
  task = Task { ..task_costing(200, high: 100), drift: Drift { amount: 1, per: 10 } }
  expect kernel.add(task) == 0 and kernel.add(task) == 1
  expect kernel.step(50) == Alarm { task: 0, at: 200, cause: :late(100) }
  expect kernel.step(50) == Alarm { task: 1, at: 400, cause: :late(100) }
  expect kernel.step(50) == Alarm { task: 0, at: 600, cause: :late(100) }
  expect kernel.step(50) == Alarm { task: 1, at: 800, cause: :late(100) }
  expect kernel.layout() == "0@800 1@1000" and kernel.report().bookings_moved == 0
}

test "a rest takes no room, but has to fit in the fallback period with its own task's cost" {
  var kernel = Kernel.new(5000)
  expect kernel.add_with_rest(level, 4801) fails RestTooLong {}
  expect kernel.add_with_rest(level, 4800) == 0
  expect kernel.add_with_rest(level, 4800) == 1
  expect kernel.add_with_rest(Task { ..level, cost: 4601 }, 400) fails :no_fallback_room
  for _ in 0..2 { _ = kernel.step(5001) }
  expect kernel.layout() == "0@5000 1@5200"
  expect "{RestTooLong {}}" == "the rest is too long for the fallback period"
}

test "a task whose rest outlasts every safe wait is never on time, unless that rest is too long" {
  var kernel = Kernel.new(100)
  expect kernel.add_with_rest(
    task_costing(10, high: 100),
    each(91, (1 << 31) - 1),
  ) fails RestTooLong {}
  expect kernel.add_with_rest(task_costing(10, high: 100), each(31, 90)) fails :never_on_time
  expect kernel.add_with_rest(task_costing(10, high: 100), 30) == 0
  expect kernel.step(50) is none and kernel.layout() == "0@40"
}

test "a rest of 0 gives the same answers and report as no rest" {
  var plain = Kernel.new(5000), rested = Kernel.new(5000)
  expect plain.add(level) == 0 and rested.add_with_rest(level, 0) == 0
  expect plain.step(4950) is none and plain.layout() == "0@300"
  expect rested.step(4950) is none and rested.layout() == "0@300"

  outside = Alarm { task: 0, at: 500, cause: :outside_limits }
  expect plain.step(5001) == outside and plain.layout() == "0@500"
  expect rested.step(5001) == outside and rested.layout() == "0@500"

  narrow = Task { ..level, limits: Limits { low: 0, high: 79 } }
  expect plain.add(narrow) fails :never_on_time
  expect rested.add_with_rest(narrow, 0) fails :never_on_time

  costly = Task { ..level, cost: 4801 }
  expect plain.add(costly) fails :no_fallback_room
  expect rested.add_with_rest(costly, 0) fails :no_fallback_room
  expect plain.report() == rested.report()
}

// ---- Completing a run ----

test "a task books itself to finish just as its value could reach a limit" {
  var kernel = kernel_with(100, [10])
  expect kernel.step(500) is none
  expect kernel.next() == Run { task: 0, start: 490, cost: 10 }
  expect kernel.now() == 10
}

test "a run that only just fits raises no alarm" {
  var kernel = kernel_with(100, [10, 20])
  expect kernel.step(40) is none
  expect kernel.layout() == "1@10 0@30"
}

test "the call that can't book a run in time returns the alarm" {
  var kernel = kernel_with(100, [10, 20])
  expect kernel.step(39) == Alarm { task: 0, at: 10, cause: :late(1) }
  expect kernel.layout() == "1@10 0@30"
}

test "a run that fits only if every other is pulled raises no alarm, and a tick less does" {
  var kernel = kernel_with(1000, List.filled(41, 10))

  // The others are booked back to back from tick 415, and task 40 is about to run from tick 400.
  for _ in 0..40 { expect kernel.step(425) is none }

  var hurried = copy kernel
  expect hurried.step(419) == Alarm { task: 40, at: 410, cause: :late(1) }
  expect kernel.step(420) is none
  expect kernel.bookings().map(run => Int(run.start)) == List.filled_by(41, at => 410 + 10 * at)
}

test "a reading on a limit is late, and one past it is outside" {
  var kernel = kernel_with(100, [10])
  expect kernel.step(0) == Alarm { task: 0, at: 10, cause: :late(20) }
  expect kernel.step(-1) == Alarm { task: 0, at: 20, cause: :outside_limits }
  expect kernel.step(10_001) == Alarm { task: 0, at: 30, cause: :outside_limits }
  expect kernel.layout() == "0@30"
}

test "a reading is outside its limits, however far" {
  var kernel = kernel_with(100, [10])
  reading = each(i32.min_value(), -201, 1_000_000, i32.max_value())
  expect kernel.step(reading) == Alarm { task: 0, at: 10, cause: :outside_limits }
}

test "a late alarm gives the whole delay, however long" {
  blocker_cost = each(2000, 1 << 30)
  var kernel = kernel_with((1 << 31) - 1, [10])

  // A run this long can only be on time if its value drifts slowly.
  _ = kernel.add(Task { ..task_costing(blocker_cost), drift: Drift { amount: 1, per: 1 << 20 } })
  expect kernel.step(20) == Alarm { task: 0, at: 10, cause: :late(blocker_cost) }
}

test "the costliest task is accepted, and has the most negative wait on its limit" {
  cost = (1 << 31) - 1
  var kernel = Kernel.new(cost)
  limits = Limits { low: i32.min_value(), high: i32.max_value() }
  expect kernel.add(Task { limits, drift: Drift { amount: 1, per: cost }, cost }) == 0
  expect kernel.step(i32.max_value()) == Alarm { task: 0, at: cost, cause: :late(2 * cost) }
  expect kernel.step(none) == Alarm { task: 0, at: 2 * cost, cause: :no_reading }
  expect kernel.next()?.start == 2 * cost
}

test "a task that's stuck outside its limits doesn't starve another, even if its sensor dies" {
  var kernel = kernel_with(50, [7, 10]), starts = List<Int>()
  does_sensor_die = each(false, true)
  while kernel.next() is some(run) and run.start < 200 {
    if run.task == 0 {
      reading: Reading? = if does_sensor_die and run.start > 0 { none } else { -1 }
      expect kernel.complete(run, reading) is not none
    } else {
      expect kernel.complete(run, 60) is none
      starts.push(run.start)
    }
  }

  expect starts == [7, 52, 97, 142, 187]
}

test "a run can't be completed twice, or out of turn" {
  var kernel = kernel_with(100, [10, 20])
  [first, second] = copy kernel.bookings() else panic("there are two tasks")
  expect kernel.complete(second, 500) fails :not_next
  expect kernel.complete(first, 500) is none
  expect kernel.complete(first, 500) fails :not_next

  var empty = Kernel.new(100)
  expect empty.next() is none
  expect empty.complete(first, 500) fails :not_next
}

// ---- The clock ----

test "a task that's added during a sleep starts no earlier than the clock" {
  var kernel = kernel_with(100, [10])
  expect kernel.step(500) is none
  expect kernel.idle_until(491) fails :run_is_due
  kernel.idle_until(485)
  expect kernel.idle_until(484) fails :in_the_past
  expect kernel.add(task_costing(20)) == 1
  expect kernel.layout() == "0@485 1@495"
}

test "a kernel of any size can sleep right up to its next run" {
  task_count = each(1, 4, 50)
  var kernel = Kernel.new(1 << 30)
  for _ in 0..task_count { _ = kernel.add(task_costing(1)) }
  for _ in 0..task_count { _ = kernel.step(none) }

  expect kernel.idle_until((1 << 30) + 1) fails :run_is_due
  kernel.idle_until(1 << 30)
  expect kernel.now() == 1 << 30
}

test "an overslept run is taken to have happened when it was booked, with no alarm" {
  var kernel = Kernel.new(5000)
  _ = kernel.add(level)
  expect kernel.step(4900) is none and kernel.layout() == "0@800"
  expect kernel.idle_until(60_000) fails :run_is_due
  expect kernel.step(0) is none
  expect kernel.now() == 1000 and kernel.layout() == "0@50600" and kernel.report().alarms == 0
}

test "the clock stops at its last tick, even after the longest wait" {
  var kernel = Kernel.new(100)
  expect kernel.idle_until(last_tick + 1) fails :end_of_time
  kernel.idle_until(last_tick - 1)
  limits = Limits { low: i32.min_value(), high: i32.max_value() }
  _ = kernel.add(Task { limits, drift: Drift { amount: 1, per: 2_147_483_647 }, cost: 1 })
  expect kernel.step(0) is none
  expect kernel.step(0) fails :end_of_time
}

test "a time that's off either end of the clock is refused, and changes nothing" {
  var empty = Kernel.new(100), busy = kernel_with(100, [10])
  before_zero = each(-1, Int.min_value())
  expect empty.idle_until(before_zero) fails :in_the_past
  expect busy.idle_until(before_zero) fails :in_the_past

  forever = each(last_tick + 1, Int.max_value())
  expect empty.idle_until(forever) fails :end_of_time
  expect busy.idle_until(forever) fails :run_is_due
  expect empty.now() == 0 and busy.now() == 0
}

// ---- Pausing, resuming and removing a task ----

test "a paused task has no booking and saves no runs, until its first run after resuming" {
  var kernel = heater_kernel()
  expect kernel.step(26_000) is none
  kernel.idle_until(20_800)
  for _ in 0..2 { kernel.pause(0) }
  expect kernel.next() is none
  expect kernel.report().task_states == [:paused] and kernel.report().runs_saved() == 4

  kernel.idle_until(1_000_000)
  expect kernel.report().runs_saved() == 4
  for _ in 0..2 { kernel.resume(0) }
  expect kernel.layout() == "0@1000000"
  expect kernel.report().task_states == [:active] and kernel.report().runs_saved() == 4

  expect kernel.step(26_000) is none
  kernel.idle_until(1_010_800)
  expect kernel.report().runs == 2 and kernel.report().runs_saved() == 6
}

test "a paused task keeps its room, so it can be resumed in a kernel that has since filled up" {
  var kernel = kernel_with(30, [10, 15])
  kernel.pause(0)
  expect kernel.add(task_costing(6)) fails :no_fallback_room
  expect kernel.add(task_costing(5)) == 2
  expect kernel.layout() == "2@0 1@10"
  kernel.resume(0)
  expect kernel.layout() == "2@0 1@5 0@20" and kernel.report().bookings_moved == 1
}

test "a run that was next can't be completed once its task is paused" {
  var kernel = kernel_with(100, [10, 10], high: 100)
  run = kernel.next() else panic("there are tasks")
  kernel.pause(0)
  expect kernel.complete(run, 50) fails :not_next
}

test "a resumed task's first run can wait past its last reading's safe wait, with no alarm" {
  var kernel = Kernel.new(5000)
  _ = kernel.add(level)
  expect kernel.step(4950) is none and kernel.now() == 200
  kernel.pause(0)
  expect kernel.add(Task { ..level, cost: 4800 }) == 1 and kernel.layout() == "1@200"
  kernel.resume(0)
  expect kernel.layout() == "1@200 0@5000"
  expect kernel.set_limits(0, -5000, 4000) is none and kernel.layout() == "1@200 0@5000"
  expect kernel.report().alarms == 0 and kernel.report().bookings_moved == 0
}

test "a task can be paused and resumed at the clock's last tick" {
  var kernel = kernel_with(100, [10], high: 100)
  kernel.pause(0)
  kernel.idle_until(last_tick)
  kernel.resume(0)
  expect kernel.next()?.start == last_tick
}

test "a removal frees a task's room, but not its number or its alarms" {
  var kernel = Kernel.new(100)
  task = task_costing(60, high: 1000)
  expect kernel.add(task) == 0
  alarm = kernel.step(1001)
  kernel.pause(0)
  expect kernel.add(Task { ..task, cost: 41 }) fails :no_fallback_room
  kernel.remove(0)
  expect kernel.add(Task { ..task, cost: 41 }) == 1
  expect kernel.layout() == "1@60"
  expect kernel.resume(0) fails :no_such_task
  expect kernel.pause(2) fails :no_such_task
  expect kernel.report().task_states == [:removed, :active]
  expect kernel.report().task_alarms == [TaskAlarms { count: 1, last: alarm }, TaskAlarms {}]
}

test "a number that was removed or never issued is refused, and changes nothing" {
  var kernel = kernel_with(100, [10, 10], high: 100)
  kernel.remove(1)
  report = kernel.report()
  id = each(u32(1), 2, u32.max_value())
  Task { limits, drift, .. } = task_costing(10, high: 100)
  expect kernel.change(id, limits, drift) fails :no_such_task
  expect kernel.change(id, Limits { low: 5, high: 5 }, drift) fails :no_such_task
  expect kernel.remove(id) fails :no_such_task
  expect kernel.pause(id) fails :no_such_task
  expect kernel.resume(id) fails :no_such_task
  expect kernel.layout() == "0@0" and kernel.report() == report
}

// ---- Changing a task's settings ----

test "narrower limits bring a booking forward, and wider ones leave it there" {
  var kernel = heater_kernel()
  expect kernel.step(26_000) is none and kernel.layout() == "0@599200"
  kernel.idle_until(100_000)
  expect kernel.set_limits(0, 25_500, 27_000) is none and kernel.layout() == "0@299200"
  expect kernel.report().bookings_moved == 0
  expect kernel.set_limits(0, 24_000, 28_000) is none and kernel.layout() == "0@299200"
  expect kernel.step(26_000) is none and kernel.layout() == "0@1498400"
}

test "a change returns the alarm that the last run would raise, at the present time" {
  var kernel = heater_kernel()
  expect kernel.step(26_000) is none
  kernel.idle_until(400_000)
  expect kernel.set_limits(0, 25_500, 27_000)
    == Alarm { task: 0, at: 400_000, cause: :late(100_800) }
  expect kernel.layout() == "0@400000"

  outside = Alarm { task: 0, at: 400_000, cause: :outside_limits }
  expect kernel.set_limits(0, 26_100, 27_000) == outside
  expect kernel.set_limits(0, 26_000, 26_002) fails :never_on_time
  expect kernel.report().task_alarms == [TaskAlarms { count: 2, last: outside }]
  expect kernel.step(26_500) is none and kernel.layout() == "0@639200"
}

test "a change judges a missed reading again, but a paused task just takes its settings" {
  var kernel = heater_kernel()
  missed = Alarm { task: 0, at: 600_000, cause: :no_reading }
  expect kernel.step(26_000) is none
  expect kernel.step(none) == missed and kernel.layout() == "0@604200"
  expect kernel.set_limits(0, 25_995, 27_000) == missed and kernel.layout() == "0@601400"
  expect kernel.report().alarms == 2

  kernel.pause(0)
  expect kernel.set_limits(0, 26_100, 27_000) is none and kernel.next() is none
  kernel.resume(0)
  expect kernel.layout() == "0@600000"
  expect kernel.step(none) is not none and kernel.layout() == "0@600800"
}

test "a change leaves a task that has never had a reading at the fallback rate" {
  var kernel = level_kernel()
  expect kernel.step(none) == Alarm { task: 0, at: 200, cause: :no_reading }
  expect kernel.layout() == "0@5000"
  kernel.idle_until(1000)
  expect kernel.set_limits(0, -100, 100) == Alarm { task: 0, at: 1000, cause: :no_reading }
  expect kernel.layout() == "0@5000" and kernel.report().alarms == 2
  expect kernel.step(none) == Alarm { task: 0, at: 5200, cause: :no_reading }
  expect kernel.layout() == "0@10000"
}

test "a task that hasn't run since it was added or resumed just takes its settings" {
  var kernel = kernel_with(100, [10, 10], high: 100)
  expect kernel.set_limits(1, 0, 200) is none and kernel.layout() == "0@0 1@10"
  expect kernel.step(50) is none
  kernel.pause(0)
  kernel.resume(0)
  expect kernel.set_limits(0, 60, 100) is none and kernel.layout() == "1@10 0@20"
  expect kernel.step(100) is none and kernel.layout() == "0@20 1@100"
}

test "a change pulls another booking, which stays there after a pause" {
  var kernel = kernel_with(100, [10, 10], high: 100)
  for _ in 0..2 { expect kernel.step(50) is none }
  expect kernel.layout() == "0@40 1@50"
  expect kernel.set_limits(1, 5, 100) is none and kernel.layout() == "0@35 1@45"
  expect kernel.report().bookings_moved == 1
  kernel.pause(1)
  expect kernel.layout() == "0@35"
  kernel.resume(1)
  expect kernel.layout() == "1@20 0@35"
}

test "a booking that was pulled for a task is still due at its new time when that task changes" {
  var kernel = kernel_with(200, [100, 10])
  expect kernel.step(300) is none and kernel.layout() == "1@100 0@200"
  expect kernel.step(200) is none and kernel.layout() == "0@190 1@290"
  kernel.idle_until(185)

  // Task 1 asks for tick 185, which would be free if task 0 could go back to tick 200.
  expect kernel.set_limits(1, 105, 10_000) == Alarm { task: 1, at: 185, cause: :late(100) }
  expect kernel.layout() == "0@185 1@285"
}

// ---- Which drift bound is in force after a change ----

test "a faster drift bound applies at once, and a slower one from the next reading" {
  var kernel = heater_kernel()
  expect kernel.step(26_000) is none
  expect kernel.set_drift(0, per_minute(50)) is none and kernel.layout() == "0@599200"
  expect kernel.change(0, Limits { low: 25_500, high: 27_000 }, per_minute(25)) is none
  expect kernel.layout() == "0@299200"
  expect kernel.step(26_000) is none and kernel.layout() == "0@1498400"
  expect kernel.set_drift(0, per_minute(200)) is none and kernel.layout() == "0@448400"
  expect kernel.report().alarms == 0
}

test "the fastest bound stays in force through a missed reading and a pause" {
  var kernel = kernel_with(100, [10], high: 100)
  expect kernel.step(50) is none
  kernel.pause(0)
  expect kernel.set_drift(0, Drift { amount: 2, per: 1 }) is none
  expect kernel.set_drift(0, Drift { amount: 1, per: 2 }) is none
  kernel.resume(0)
  expect kernel.step(none) is not none and kernel.layout() == "0@25"
  expect kernel.step(none) is not none and kernel.layout() == "0@40"
  expect kernel.step(50) is none and kernel.layout() == "0@130"
}

test "a faster drift that's taken back at once stays in force until the next reading" {
  var kernel = sleeping_level()
  late = Alarm { task: 0, at: 1000, cause: :late(200) }
  expect kernel.set_drift(0, per_second(2500)) == late and kernel.layout() == "0@2000"
  expect kernel.set_drift(0, per_second(100)) == late and kernel.layout() == "0@2000"
  expect kernel.step(none) == Alarm { task: 0, at: 2200, cause: :no_reading }
  expect kernel.layout() == "0@4000"
  expect kernel.step(0) is none and kernel.layout() == "0@53800"
  expect kernel.report().alarms == 3
}

test "new settings are accepted on their own, even if the bound in force makes them late" {
  var kernel = kernel_with(100, [10], high: 100)
  expect kernel.step(50) is none
  expect kernel.change(0, Limits { low: 45, high: 55 }, Drift { amount: 1, per: 4 })
    == Alarm { task: 0, at: 10, cause: :late(15) }

  expect kernel.step(50) is none and kernel.layout() == "0@20"
}

test "a refused change doesn't leave its drift bound in force" {
  var kernel = kernel_with(100, [10], high: 100)
  expect kernel.step(50) is none
  expect kernel.set_drift(0, Drift { amount: 3, per: 1 }) fails :never_on_time
  expect kernel.set_limits(0, 0, 100) is none and kernel.layout() == "0@40"
}

// ---- Changing a task that rests ----

test "a change keeps a task's rest, and counts it from the end of the last run" {
  (time, start, next_start) = each((1000, 2000, 4000), (3000, 3000, 5000))
  var kernel = level_kernel()
  expect kernel.step(0) is none and kernel.layout() == "0@49800"
  kernel.idle_until(time)
  expect kernel.set_limits(0, 100, 5000) == Alarm { task: 0, at: time, cause: :outside_limits }
  expect kernel.layout() == "0@{start}"
  expect kernel.step(0) is not none and kernel.layout() == "0@{next_start}"
}

test "a change is late if the rest outlasts the new safe wait, even when nothing moves" {
  var kernel = level_kernel()
  expect kernel.step(0) is none
  expect kernel.set_limits(0, -220, 5000) is none and kernel.layout() == "0@2000"
  expect kernel.set_limits(0, -219, 5000) == Alarm { task: 0, at: 200, cause: :late(10) }
  expect kernel.layout() == "0@2000" and kernel.report().bookings_moved == 0
}

test "a change leaves a booking that was pulled into its rest, and judges it there" {
  var kernel = Kernel.new(100)
  _ = kernel.add_with_rest(task_costing(10, high: 100), 20)
  _ = kernel.add(task_costing(10, high: 100))
  expect kernel.step(40) is none and kernel.step(35) is none and kernel.layout() == "0@25 1@35"
  kernel.pause(1)
  expect kernel.set_limits(0, 5, 100) is none and kernel.layout() == "0@25"
  expect kernel.set_limits(0, 6, 100) == Alarm { task: 0, at: 20, cause: :late(1) }
  expect kernel.layout() == "0@25" and kernel.report().bookings_moved == 1
}

test "a change is refused just when a new task with no rest would be" {
  var kernel = level_kernel()
  if each(false, true) { kernel.pause(0) }
  expect kernel.set_limits(0, 0, 79) fails :never_on_time
  expect kernel.add(Task { ..level, limits: Limits { low: 0, high: 79 } }) fails :never_on_time

  high = each(i32(80), 439, 440)
  expect kernel.set_limits(0, 0, high) is none
  expect kernel.add(Task { ..level, limits: Limits { low: 0, high } }) == 1
}

test "a resting task's drift is refused only if it's too fast with no rest" {
  var kernel = sleeping_level()
  expect kernel.set_drift(0, per_second(12_501)) fails :never_on_time
  expect kernel.layout() == "0@49800" and kernel.report().alarms == 0
  expect kernel.set_drift(0, per_second(12_500)) == Alarm { task: 0, at: 1000, cause: :late(1800) }
  expect kernel.layout() == "0@2000"
}

test "a drift that's too fast for a task's rest is accepted, and makes each run late" {
  var kernel = sleeping_level()
  expect kernel.set_drift(0, per_second(2500)) == Alarm { task: 0, at: 1000, cause: :late(200) }
  expect kernel.layout() == "0@2000"
  expect kernel.step(0) == Alarm { task: 0, at: 2200, cause: :late(200) }
  expect kernel.layout() == "0@4000"
  expect kernel.report().alarms == 2 and kernel.report().bookings_moved == 0
}

test "limits that are too narrow for a task's rest are accepted, and can be widened again" {
  var kernel = sleeping_level()
  expect kernel.set_limits(0, -100, 100) == Alarm { task: 0, at: 1000, cause: :late(1200) }
  expect kernel.layout() == "0@2000"
  expect kernel.set_limits(0, -5000, 5000) is none and kernel.layout() == "0@2000"
  expect kernel.step(0) is none and kernel.layout() == "0@51800"
  expect kernel.report().alarms == 1
}

test "a paused task takes a drift that a new task with its rest would be refused for" {
  var kernel = Kernel.new(5000)
  expect kernel.add_with_rest(Task { ..level, drift: per_second(2500) }, 1800) fails :never_on_time
  expect kernel.add_with_rest(level, 1800) == 0
  expect kernel.step(0) is none
  kernel.pause(0)
  expect kernel.set_drift(0, per_second(2500)) is none
  kernel.resume(0)
  expect kernel.layout() == "0@200"
  expect kernel.step(0) == Alarm { task: 0, at: 400, cause: :late(200) }
  expect kernel.layout() == "0@2200"
}

test "a drift that's too fast for a task's rest brings its run forward after a missed reading" {
  var kernel = level_kernel()
  missed = Alarm { task: 0, at: 50_000, cause: :no_reading }
  expect kernel.step(0) is none
  expect kernel.step(none) == missed and kernel.layout() == "0@54800"
  expect kernel.set_drift(0, per_second(2500)) == missed and kernel.layout() == "0@51800"
  expect kernel.report().alarms == 2
}

test "a change that's too tight for a task's rest raises no alarm if a collision pulls it in time" {
  var kernel = Kernel.new(100)
  _ = kernel.add_with_rest(task_costing(10, high: 200), 20)
  _ = kernel.add(task_costing(10, high: 200))
  expect kernel.step(100) is none and kernel.step(35) is none and kernel.layout() == "1@35 0@90"
  expect kernel.set_limits(0, 65, 135) is none and kernel.layout() == "0@25 1@35"
  expect kernel.report().bookings_moved == 1
}

// ---- Nearer and farther readings after a change ----

// Task 1 is changed after each task has had a reading.
fn changed_pair(first: Reading, second: Reading) -> Kernel {
  var kernel = kernel_with(120, [30, 20], high: 1000)
  expect kernel.step(first) is none and kernel.step(second) is none
  expect kernel.set_limits(1, 30, 1000) is none
  kernel
}

test "after a change, a nearer reading is booked sooner if the other booking is the same" {
  expect changed_pair(500, 195).layout() == "1@175 0@470"
  expect changed_pair(500, 205).layout() == "1@185 0@470"
}

test "after a change, a nearer reading can be booked later if another booking differs" {
  expect changed_pair(235, 195).layout() == "1@175 0@205"
  expect changed_pair(235, 205).layout() == "1@165 0@185"
}

test "a farther reading keeps its earlier booking, even once the task that caused it is gone" {
  (reading, start) = each((i32(195), 175), (i32(205), 165))
  var kernel = changed_pair(235, reading)
  kernel.remove(0)
  expect kernel.set_limits(1, 30, 1000) is none and kernel.layout() == "1@{start}"
}

test "a reading that new limits make the farther keeps its earlier booking" {
  (reading, start) = each((i32(100), 90), (i32(800), 190))
  var kernel = kernel_with(100, [10], high: 1000)
  expect kernel.step(reading) is none
  expect kernel.set_limits(0, -1000, 1000) is none and kernel.layout() == "0@{start}"
}
