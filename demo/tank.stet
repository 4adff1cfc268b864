// The simulated tank, which stands in for real sensors, devices and time.

part of main

// The siphon and the bucket each move the level by 40 mm in ten minutes, far past its limits.
const siphon_rate = 6667

// How far a value moves in a tick. It falls by itself, and rises while its heater, pump or doser is
// on.
table Loop.rate(self, is_on: Bool) -> Int {
  :temperature | false => -20
  :temperature | true  => 50
  :level       | false => -28
  :level       | true  => 4000
  :acidity     | false => -3
  :acidity     | true  => 20
}

type Gauge { value: Int, target: Int, is_on: Bool = false, runs: Int = 0 }

// There's a gauge for each Loop.
type Tank { gauges: List<Gauge>, time: Int = 0, refill_at: Int? = none }

// Each value starts in the middle of its limits, and is steered toward there.
fn Tank.new() -> Tank {
  targets = Loop.all.map(kind => kind.task().limits.middle())
  Tank { gauges: targets.map(target => Gauge { value: target, target }) }
}

// The owner refills the reservoir a little after the level's first alarm.
fn Tank.call_owner(edit self, alarm: Alarm) {
  if alarm.task == Loop.level.id() and @refill_at is none { @refill_at = alarm.at + time_to_refill }
}

fn Tank.is_reservoir_dry(self) -> Bool {
  @time >= reservoir_runs_dry and not (@refill_at is some(time) and @time >= time)
}

fn Tank.advance_to(edit self, time: Int) {
  while @time < time {
    for kind in Loop.all {
      has_supply = kind != :level or not @is_reservoir_dry()
      edit gauge = @gauges[Int(kind)]
      gauge.value += kind.rate(gauge.is_on and has_supply)
    }

    if 0 <= @time - water_change_starts < water_change_time {
      is_draining = @time < water_change_starts + water_change_time / 2
      @gauges[Loop.level.id()].value += if is_draining { -siphon_rate } else { siphon_rate }
    }

    @time += 1
  }
}

// Does one control task's work: it takes a reading, and switches its device on or off.
fn Tank.control(edit self, run: Run) -> Reading? {
  kind = Loop.all[run.task]
  is_probe_out = kind == :acidity and 0 <= @time - cleaning_starts < cleaning_time
  reading: Reading? = if is_probe_out { none } else { Reading(@gauges[run.task].value) }

  @advance_to(run.end())
  @gauges[run.task].is_on = reading is some(value) and value < @gauges[run.task].target
  @gauges[run.task].runs += 1
  reading
}
