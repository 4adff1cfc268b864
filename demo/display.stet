// What the demo prints.

part of main

fn time_of_day(time: Int) -> Text {
  "{(time / hour).zero_pad(2)}:{(time % hour / minute).zero_pad(2)}"
}

fn describe(alarm: Alarm) -> Text {
  problem = match alarm.cause {
    :late(ticks) => "can't be checked in time (booked {ticks * 1000 / second} ms late)"
    :outside_limits => "is outside its limits"
    // The probe is taken out far from its limits. Near one, it would keep its shorter wait.
    :no_reading => "has no reading, and drops to the fallback rate"
  }

  "{time_of_day(alarm.at)}  ALARM: {Loop.all[alarm.task].name} {problem}"
}

// A task in trouble raises an alarm on every run, so this prints only the first.
type AlarmLog { previous: Alarm? = none }

fn AlarmLog.print(edit self, alarm: Alarm) {
  if not is_repeat(alarm, @previous) { Console.print(describe(alarm)) }
  @previous = alarm
}

fn is_repeat(alarm: Alarm, previous: Alarm?) -> Bool {
  before = previous else return false
  alarm.task == before.task
    and (alarm.cause == before.cause or (alarm.cause is :late(_) and before.cause is :late(_)))
}

fn print_heading() {
  Console.print(" time    deg C  runs level mm  runs       pH  runs")
}

fn print_row(edit tank: Tank) {
  var row = time_of_day(tank.time)
  for edit gauge in tank.gauges {
    row.add((F64(gauge.value) / 1e6).to_fixed(2).pad_start(9) + "{gauge.runs}".pad_start(6))
    gauge.runs = 0
  }

  Console.print(row)
}

fn print_report(report: Report) {
  Console.print("\n{report.runs} runs, where the fallback rate takes {report.fallback_runs}")
  Console.print("{report.runs_saved()} runs saved")
  Console.print("{report.bookings_moved} bookings moved earlier")
  Console.print("{report.alarms} promises that couldn't be made")
  for task, alarms in report.task_alarms {
    Console.print("  {Loop.all[task].name}: {alarms.count}")
  }
}

fn states(kernel: Kernel) -> Text {
  report = kernel.report()
  Loop.all.map(kind => "{kind.name} {report.task_states[kind.id()].name}").join(", ")
}

fn booked_time(kernel: Kernel, id: TaskId) -> Text {
  run = kernel.bookings().first_where(run => run.task == id) else panic("the task is active")
  time_of_day(run.start)
}
