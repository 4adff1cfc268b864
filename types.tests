// What the kernel reports, and how it words it. The helpers are in selftrigger.tests.

// ---- Runs saved ----

test "a steady task saves runs, and a hurried one spends them" {
  var steady = kernel_with(100, [10]), hurried = kernel_with(100, [10])
  for _ in 0..3 {
    expect steady.step(510) is none
    expect hurried.step(30) is none
  }

  expect steady.report().fallback_runs == 11 and steady.report().runs_saved() == 8
  expect hurried.report().runs_saved() == -2
}

test "tasks at the fallback rate save nothing" {
  var kernel = kernel_with(40, [10, 15, 5])
  for _ in 0..20 {
    _ = kernel.step(none)
    expect kernel.report().runs_saved() == 0
  }
}

test "a task's fixed rate starts with its first run, and not when it's added" {
  var kernel = kernel_with(100, [10, 10], high: 100)
  expect kernel.report().fallback_runs == 0
  expect kernel.step(50) is none and kernel.report().fallback_runs == 1
  expect kernel.step(50) is none and kernel.report().fallback_runs == 2
}

test "a first run that's pulled into freed room counts from where it really happens" {
  var kernel = kernel_with(100, [10, 10, 10], high: 100)
  kernel.pause(0)
  expect kernel.add(task_costing(15, high: 100)) == 3
  expect kernel.layout() == "1@0 2@10 3@20" and kernel.report().bookings_moved == 2
  expect kernel.step(50) is none
  expect kernel.report().runs == 1 and kernel.report().runs_saved() == 0
}

test "a fixed rate stops once, and keeps a run that ends just then" {
  (time, saved) = each((20_799, 3), (20_800, 4))
  var kernel = heater_kernel()
  expect kernel.step(26_000) is none
  kernel.idle_until(time)
  if each(false, true) {
    kernel.pause(0)
    kernel.idle_until(500_000)
  }

  kernel.remove(0)
  kernel.idle_until(1_000_000)
  expect kernel.next() is none and kernel.report().runs_saved() == saved
}

test "the runs saved in a long sleep can go past 32 bits" {
  var kernel = Kernel.new(2)
  limits = Limits { low: -1000, high: 1000 }
  _ = kernel.add(Task { limits, drift: Drift { amount: 1, per: 1_000_000_000 }, cost: 1 })
  expect kernel.step(0) is none
  kernel.idle_until(999_999_999_999)
  expect kernel.report().runs_saved() == 499_999_999_999
}

// ---- Moves and alarms ----

test "the report counts old and new bookings that moved, and keeps the last alarm" {
  var kernel = kernel_with(100, [10, 10, 10])
  expect kernel.step(210) is none
  expect kernel.step(205) is none
  expect kernel.layout() == "2@20 0@195 1@205"
  expect kernel.step(189) is none
  expect kernel.layout() == "0@185 2@195 1@205"
  expect kernel.report().bookings_moved == 3

  alarm = kernel.step(none)
  expect kernel.step(500) is none
  expect kernel.report() == Report {
    runs: 5,
    fallback_runs: 6,
    bookings_moved: 3,
    alarms: 1,
    last_alarm: alarm,
    task_alarms: [TaskAlarms { count: 1, last: alarm }, TaskAlarms {}, TaskAlarms {}],
    task_states: [:active, :active, :active],
  }
}

test "the report counts every booking in a long chain" {
  length = each(9, 300)
  var kernel = kernel_with(1000, List.filled(length + 1, 1))

  // Each task asks to run at tick 4,000, and so pulls all those that asked before it.
  for at in 0..=length {
    before = kernel.report().bookings_moved
    expect kernel.step(i32(4001 - at)) is none
    expect kernel.report().bookings_moved == before + at
  }
}

test "one task's alarm doesn't hide another's, and a good run doesn't clear it" {
  var kernel = kernel_with(100, [10, 10, 10], high: 100)
  outside = Alarm { task: 0, at: 10, cause: :outside_limits }
  missed = Alarm { task: 1, at: 20, cause: :no_reading }
  expect kernel.step(101) == outside
  expect kernel.step(none) == missed
  expect kernel.step(50) is none
  expect kernel.next()?.task == 0
  expect kernel.step(50) is none

  report = kernel.report()
  expect report.alarms == 2 and report.last_alarm == missed
  expect report.task_alarms == [
    TaskAlarms { count: 1, last: outside },
    TaskAlarms { count: 1, last: missed },
    TaskAlarms { count: 0, last: none },
  ]
}

test "a report stays as it was, while a task's count grows and its last alarm is replaced" {
  var kernel = kernel_with(100, [10], high: 100)
  first = kernel.step(101)
  earlier = kernel.report()
  second = kernel.step(none)
  expect earlier.task_alarms == [TaskAlarms { count: 1, last: first }]
  expect kernel.report().task_alarms == [TaskAlarms { count: 2, last: second }]
}

// ---- Messages ----

test "an alarm says what went wrong" {
  expect "{Alarm { task: 2, at: 9, cause: :late(1) }}" == "task 2 is booked 1 tick too late"
  expect "{Alarm { task: 70_000, at: 9, cause: :late(4_000_000_000) }}"
    == "task 70000 is booked 4,000,000,000 ticks too late"

  expect "{Alarm { task: 2, at: 9, cause: :outside_limits }}" == "task 2 is outside its limits"
  expect "{Alarm { task: 2, at: 9, cause: :no_reading }}" == "task 2 has no reading"
}

test "a refusal says why" {
  expect Refusal.all.map(refusal => "{refusal}") == [
    "the tasks wouldn't all fit in one fallback period",
    "that isn't the next run",
    "a run is booked before that time",
    "that time has already passed",
    "the clock can't pass tick 4611686018427387904",
    "the task would be late even with its best reading",
    "there is no such task",
    "every task number has been used",
  ]
}
