// A day in a simulated reef tank. The top-off reservoir runs dry in the morning, and some water is
// changed in the afternoon. In the evening, the pH probe is taken out for cleaning, and the heater
// gets its night settings.

part tank, display

import selftrigger { Alarm, Drift, Kernel, Limits, Reading, Report, Rest, Run, Task, TaskId }

// A tick is a tenth of a second.
const second = 10
const minute = 60 * second
const hour = 60 * minute

const fallback_period = 5 * second
const reservoir_runs_dry = 9 * hour
const time_to_refill = 3 * minute
const water_change_starts = 17 * hour
const water_change_time = 20 * minute
const cleaning_starts = 20 * hour
const cleaning_time = 10 * minute
const night_starts = 22 * hour + 10 * minute
const night_limits = Limits { low: 24_500_000, high: 26_500_000 }

// Values are in millionths of a degree, of a millimeter and of a pH unit, and the drift bound is
// for one tick. The pump is slow, so even in trouble the level is only checked every 2 seconds.
table Loop    | low: Reading | high: Reading | drift: Reading | cost: Int | rest: Rest {
  temperature | 25_000_000   | 27_000_000    | 200            | 8         | 0
  level       | -5_000_000   | 5_000_000     | 10_000         | 2         | 18
  acidity     | 7_900_000    | 8_400_000     | 100            | 9         | 0
}

fn Loop.task(self) -> Task {
  Task {
    limits: Limits { low: @low, high: @high },
    drift: Drift { amount: @drift, per: 1 },
    cost: @cost,
  }
}

fn Loop.id(self) -> TaskId { TaskId(Int(self)) }

fn main() {
  var kernel = Kernel.new(fallback_period), tank = Tank.new(), log = AlarmLog {}
  for kind in Loop.all { _ = kernel.add_with_rest(kind.task(), kind.rest) }

  print_heading()
  for time in minute..=24 * hour by minute {
    control_until(time, edit kernel, edit tank, edit log)
    if time % (2 * hour) == 0 { print_row(edit tank) }
    do_chores(time, edit kernel, edit tank)
  }

  print_report(kernel.report())
}

// This is the control loop, which is the part to copy. It does each run that starts before `time`.
fn control_until(time: Int, edit kernel: Kernel, edit tank: Tank, edit log: AlarmLog) {
  while kernel.next() is some(run) and run.start < time {
    tank.advance_to(run.start)  // A real controller would sleep until then.
    reading = tank.control(run)
    if kernel.complete(run, reading) is some(alarm) {
      log.print(alarm)
      tank.call_owner(alarm)
    }
  }

  // The kernel reads no clock, so it has to be told the time before any call between runs.
  tank.advance_to(time)
  kernel.idle_until(tank.time)
}

// Does what the owner has planned for this time, if anything.
fn do_chores(time: Int, edit kernel: Kernel, edit tank: Tank) {
  if time == water_change_starts {
    // Nothing watches the level while its task is paused, so its pump mustn't be left on.
    tank.gauges[Loop.level.id()].is_on = false
    kernel.pause(Loop.level.id())
    Console.print("{time_of_day(time)}  water change begins: {states(kernel)}")
  } else if time == water_change_starts + water_change_time {
    kernel.resume(Loop.level.id())
    Console.print("{time_of_day(time)}  water change ends: {states(kernel)}")
  } else if time == night_starts {
    id = Loop.temperature.id()
    was = booked_time(kernel, id)
    alarm = kernel.change(id, night_limits, Loop.temperature.task().drift)
    tank.gauges[id].target = night_limits.middle()
    Console.print(
      "{time_of_day(time)}  night limits for temperature: "
        + "its next run was at {was}, and is now at {booked_time(kernel, id)}"
    )

    if alarm is some(raised) { Console.print(describe(raised)) }
  }
}
