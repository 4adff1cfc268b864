// A day in a simulated reef tank. The top-off reservoir runs dry in the morning, and some water is
// changed in the afternoon. In the evening, the pH probe is taken out for cleaning, and the heater
// gets its night settings.

import selftrigger { Alarm, Drift, Kernel, Limits, Reading, Rest, Run, Task, TaskId }

// A tick is a tenth of a second.
const second = 10
const minute = 60 * second
const hour = 60 * minute

const fallback_period = 5 * second
const reservoir_runs_dry = 9 * hour
const time_to_refill = 3 * minute
const water_change_starts = 17 * hour
const water_change_time = 20 * minute
const cleaning_starts = 20 * hour
const cleaning_time = 10 * minute
const night_starts = 22 * hour + 10 * minute
const night_limits = Limits { low: 24_500_000, high: 26_500_000 }

// The siphon and the bucket each move the level by 40 mm in ten minutes, far past its limits.
const siphon_rate = 6667

// The pump is slow, so even in trouble the level is only checked every 2 seconds.
const level_rest = 18

// Values are in millionths of a degree, of a millimeter and of a pH unit. Each falls by itself, and
// rises while its heater, pump or doser is on. The rates and the drift bound are for one tick.
table Loop    | low: Reading | high: Reading | fall: Int | rise: Int | drift: Reading | cost: Int {
  temperature | 25_000_000   | 27_000_000    | 20        | 50        | 200            | 8
  level       | -5_000_000   | 5_000_000     | 28        | 4000      | 10_000         | 2
  acidity     | 7_900_000    | 8_400_000     | 3         | 20        | 100            | 9
}

fn Loop.task(self) -> Task {
  Task {
    limits: Limits { low: @low, high: @high },
    drift: Drift { amount: @drift, per: 1 },
    cost: @cost,
  }
}

fn Loop.rest(self) -> Rest {
  if self == :level { level_rest } else { 0 }
}

fn Loop.id(self) -> TaskId { TaskId(Int(self)) }

type Gauge { value: Int, target: Int, is_on: Bool = false, runs: Int = 0 }

// There's a gauge for each Loop. The owner refills the reservoir when the level raises an alarm.
type Tank { gauges: List<Gauge>, time: Int = 0, refill_at: Int? = none }

fn Tank.is_reservoir_dry(self) -> Bool {
  @time >= reservoir_runs_dry and not (@refill_at is some(time) and @time >= time)
}

fn Tank.advance_to(edit self, time: Int) {
  while @time < time {
    for kind in Loop.all {
      has_supply = kind != :level or not @is_reservoir_dry()
      edit gauge = @gauges[Int(kind)]
      gauge.value += if gauge.is_on and has_supply { kind.rise } else { -kind.fall }
    }

    if 0 <= @time - water_change_starts < water_change_time {
      is_draining = @time < water_change_starts + water_change_time / 2
      @gauges[Loop.level.id()].value += if is_draining { -siphon_rate } else { siphon_rate }
    }

    @time += 1
  }
}

// Does one control task's work: it takes a reading, and switches its device on or off.
fn Tank.control(edit self, run: Run) -> Reading? {
  kind = Loop.all[run.task]
  @advance_to(run.start)
  is_probe_out = kind == :acidity and 0 <= @time - cleaning_starts < cleaning_time
  reading: Reading? = if is_probe_out { none } else { Reading(@gauges[run.task].value) }

  @advance_to(run.end())
  @gauges[run.task].is_on = reading is some(value) and value < @gauges[run.task].target
  @gauges[run.task].runs += 1
  reading
}

fn time_of_day(time: Int) -> Text {
  "{(time / hour).zero_pad(2)}:{(time % hour / minute).zero_pad(2)}"
}

fn describe(alarm: Alarm) -> Text {
  problem = match alarm.cause {
    :late(ticks) => "can't be checked in time (booked {ticks * 1000 / second} ms late)"
    :outside_limits => "is outside its limits"
    // The probe is taken out far from its limits. Near one, it would keep its shorter wait.
    :no_reading => "has no reading, and drops to the fallback rate"
  }

  "{time_of_day(alarm.at)}  ALARM: {Loop.all[alarm.task].name} {problem}"
}

// A task in trouble raises an alarm on every run, so this is used to print only the first.
fn is_repeat(alarm: Alarm, previous: Alarm?) -> Bool {
  before = previous else return false
  alarm.task == before.task
    and (alarm.cause == before.cause or (alarm.cause is :late(_) and before.cause is :late(_)))
}

fn print_row(edit tank: Tank) {
  var row = time_of_day(tank.time)
  for edit gauge in tank.gauges {
    row.add((F64(gauge.value) / 1e6).to_fixed(2).pad_start(9) + "{gauge.runs}".pad_start(6))
    gauge.runs = 0
  }

  Console.print(row)
}

// Does what the owner has planned for this time, if anything.
fn do_chores(time: Int, edit kernel: Kernel, edit tank: Tank) {
  if time == water_change_starts {
    // Nothing watches the level while its task is paused, so its pump mustn't be left on.
    tank.gauges[Loop.level.id()].is_on = false
    kernel.pause(Loop.level.id())
    Console.print("{time_of_day(time)}  water change begins: {states(kernel)}")
  } else if time == water_change_starts + water_change_time {
    kernel.resume(Loop.level.id())
    Console.print("{time_of_day(time)}  water change ends: {states(kernel)}")
  } else if time == night_starts {
    id = Loop.temperature.id()
    was = booked_time(kernel, id)
    alarm = kernel.change(id, night_limits, Loop.temperature.task().drift)
    tank.gauges[id].target = night_limits.middle()
    Console.print(
      "{time_of_day(time)}  night limits for temperature: "
        + "its next run was at {was}, and is now at {booked_time(kernel, id)}"
    )

    if alarm is some(raised) { Console.print(describe(raised)) }
  }
}

fn states(kernel: Kernel) -> Text {
  report = kernel.report()
  Loop.all.map(kind => "{kind.name} {report.task_states[kind.id()].name}").join(", ")
}

fn booked_time(kernel: Kernel, id: TaskId) -> Text {
  run = kernel.bookings().first_where(run => run.task == id) else panic("the task is active")
  time_of_day(run.start)
}

fn main() {
  var kernel = Kernel.new(fallback_period)
  for kind in Loop.all { _ = kernel.add_with_rest(kind.task(), kind.rest()) }

  targets = Loop.all.map(kind => kind.task().limits.middle())
  var tank = Tank { gauges: targets.map(target => Gauge { value: target, target }) }
  var previous: Alarm? = none
  Console.print(" time    deg C  runs level mm  runs       pH  runs")
  for time in minute..=24 * hour by minute {
    while kernel.next() is some(run) and run.start < time {
      alarm = kernel.complete(run, tank.control(run)) else continue
      if not is_repeat(alarm, previous) { Console.print(describe(alarm)) }
      previous = alarm

      if Loop.all[alarm.task] == :level and tank.refill_at is none {
        tank.refill_at = alarm.at + time_to_refill
      }
    }

    tank.advance_to(time)
    kernel.idle_until(tank.time)
    if time % (2 * hour) == 0 { print_row(edit tank) }
    do_chores(time, edit kernel, edit tank)
  }

  report = kernel.report()
  Console.print("\n{report.runs} runs, where the fallback rate takes {report.fallback_runs}")
  Console.print("{report.runs_saved()} runs saved")
  Console.print("{report.bookings_moved} bookings moved earlier")
  Console.print("{report.alarms} promises that couldn't be made")
  for task, alarms in report.task_alarms {
    Console.print("  {Loop.all[task].name}: {alarms.count}")
  }
}
