// When a task asks to run after a missed reading, or with a rest. The helpers are in
// selftrigger.tests.

// ---- Missed readings ----

test "a missed reading keeps the last one's wait, or the fallback period if that's shorter" {
  var kernel = heater_kernel()
  expect kernel.step(26_995) is none and kernel.layout() == "0@2200"
  expect kernel.step(none) == Alarm { task: 0, at: 3000, cause: :no_reading }
  expect kernel.layout() == "0@4400"
  expect kernel.step(none) == Alarm { task: 0, at: 5200, cause: :no_reading }
  expect kernel.layout() == "0@6600"
  expect kernel.step(26_000) is none and kernel.layout() == "0@605800"
  expect kernel.step(none) == Alarm { task: 0, at: 606_600, cause: :no_reading }
  expect kernel.layout() == "0@610800"
  expect kernel.report().alarms == 3
}

test "a task waits a fallback period until its first reading, which stands even if it's outside" {
  var kernel = heater_kernel()
  expect kernel.step(none) == Alarm { task: 0, at: 800, cause: :no_reading }
  expect kernel.layout() == "0@5000"
  expect kernel.step(27_100) == Alarm { task: 0, at: 5800, cause: :outside_limits }
  expect kernel.layout() == "0@5800"
  expect kernel.step(none) == Alarm { task: 0, at: 6600, cause: :no_reading }
  expect kernel.layout() == "0@6600"
}

test "a missed reading raises just no_reading, even if its wait can't be met" {
  var kernel = heater_kernel()
  expect kernel.step(26_999) == Alarm { task: 0, at: 800, cause: :late(1000) }
  expect kernel.layout() == "0@800"
  expect kernel.step(none) == Alarm { task: 0, at: 1600, cause: :no_reading }
  expect kernel.layout() == "0@1600"
  expect kernel.report().alarms == 2
}

test "each task keeps its own last reading, and those waits collide like any other" {
  var kernel = kernel_with(100, [10, 10], high: 100)
  expect kernel.step(40) is none
  expect kernel.step(35) is none
  expect kernel.step(none) == Alarm { task: 0, at: 35, cause: :no_reading }
  expect kernel.layout() == "1@35 0@55"
  expect kernel.step(none) == Alarm { task: 1, at: 45, cause: :no_reading }
  expect kernel.layout() == "0@50 1@60"
  expect kernel.report().bookings_moved == 2
  expect kernel.report().task_alarms.map(alarms => Int(alarms.count)) == [1, 1]
}

test "a reading stands through a long outage, and a refused call doesn't replace it" {
  var kernel = kernel_with(100, [10], high: 100)
  first = kernel.next() else panic("there's a task")
  expect kernel.complete(first, 30) is none
  expect kernel.complete(first, 50) fails :not_next
  for _ in 0..1000 { _ = kernel.step(none) }
  expect kernel.layout() == "0@20020"
}

test "a full kernel keeps up the fallback rate when every sensor fails" {
  var kernel = kernel_with(30, [10, 15, 5])
  for task in 0..9 {
    expect kernel.step(none) is some(Alarm { cause: :no_reading, .. })
  }

  expect kernel.layout() == "0@90 1@100 2@115"
}

// ---- Rests ----

test "a task that's outside its limits rests between its runs, and still raises each alarm" {
  var kernel = level_kernel()
  expect kernel.step(-5001) == Alarm { task: 0, at: 200, cause: :outside_limits }
  expect kernel.layout() == "0@2000"
  expect kernel.step(-5001) == Alarm { task: 0, at: 2200, cause: :outside_limits }
  expect kernel.layout() == "0@4000"
  expect kernel.step(0) is none and kernel.layout() == "0@53800"
  expect kernel.report().bookings_moved == 0
}

test "a rest saves nine runs in ten, in an hour outside the limits" {
  var resting = level_kernel(), busy = Kernel.new(5000)
  _ = busy.add(level)
  while resting.next() is some(run) and run.start < 3_600_000 { _ = resting.step(-5001) }
  while busy.next() is some(run) and run.start < 3_600_000 { _ = busy.step(-5001) }
  expect resting.report().runs == 1800 and resting.report().alarms == 1800
  expect busy.report().runs == 18_000 and busy.report().alarms == 18_000
}

test "a task rests after a run with no reading too" {
  var kernel = level_kernel(), unread = level_kernel()
  _ = kernel.step(5001)
  expect kernel.step(none) == Alarm { task: 0, at: 2200, cause: :no_reading }
  expect kernel.layout() == "0@4000"
  expect unread.step(none) is not none and unread.layout() == "0@5000"
}

test "a rest that outlasts the safe wait is late by the difference" {
  var kernel = level_kernel()
  expect kernel.step(4780) is none and kernel.layout() == "0@2000"
  expect kernel.step(4781) == Alarm { task: 0, at: 2200, cause: :late(10) }
  expect kernel.layout() == "0@4000"
  expect kernel.step(5000) == Alarm { task: 0, at: 4200, cause: :late(2200) }
  expect kernel.layout() == "0@6000" and kernel.report().bookings_moved == 0
}

test "a resumed task's first run doesn't wait for its rest" {
  var kernel = level_kernel()
  _ = kernel.step(-5001)
  kernel.pause(0)
  kernel.resume(0)
  expect kernel.layout() == "0@200"
  expect kernel.step(-5001) is not none and kernel.layout() == "0@2200"
}

test "a collision can pull a booking into its rest, which counts as a move" {
  var kernel = Kernel.new(100)
  _ = kernel.add_with_rest(task_costing(10, high: 100), 20)
  _ = kernel.add(task_costing(10, high: 100))
  expect kernel.step(101) is not none and kernel.layout() == "1@10 0@30"
  expect kernel.step(35) is none and kernel.layout() == "0@25 1@35"
  expect kernel.report().bookings_moved == 1
}

test "a new booking that's pulled into its rest is judged where it lands" {
  var kernel = Kernel.new(100)
  _ = kernel.add(task_costing(10, high: 100))
  _ = kernel.add_with_rest(task_costing(10, high: 100), 18)
  expect kernel.step(50) is none and kernel.layout() == "1@10 0@40"

  // Task 1 asks for tick 38, and is pulled to tick 30.
  var hurried = copy kernel
  expect hurried.step(29) == Alarm { task: 1, at: 20, cause: :late(1) }
  expect kernel.step(30) is none and kernel.layout() == "1@30 0@40"
  expect kernel.report().bookings_moved == 1 and hurried.report().bookings_moved == 1
}

test "a collision can take a whole rest" {
  var kernel = Kernel.new(5000)
  _ = kernel.add(Task { ..level, cost: 2000 })
  _ = kernel.add_with_rest(level, 1800)
  expect kernel.step(4560) is none and kernel.layout() == "1@2000 0@2400"
  expect kernel.step(-5001) == Alarm { task: 1, at: 2200, cause: :outside_limits }
  expect kernel.layout() == "1@2200 0@2400" and kernel.report().bookings_moved == 1
}

test "the longest rest can start at the clock's last tick" {
  longest = (1 << 31) - 2
  var kernel = Kernel.new(longest + 1)
  kernel.idle_until(last_tick - 1)
  _ = kernel.add_with_rest(
    Task { ..level, drift: Drift { amount: 1, per: 1 << 30 }, cost: 1 },
    longest,
  )
  expect kernel.step(5001) is not none and kernel.next()?.start == last_tick + longest
}
