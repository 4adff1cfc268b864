// Checks the kernel's promise from the side of the values that it looks after.

import random
import selftrigger { Alarm, Drift, Kernel, Limits, Run, Task }

const fallback_period = 200

// A whole number of these parts of a unit covers a tick at any rate that `draw_task` gives.
const parts = 420

fn parts_per_tick(drift: Drift) -> Int { drift.amount * parts / drift.per }

fn draw_task(edit rng: random.Rng) -> Task {
  limits = Limits { low: i32(-1000 - rng.below(3000)), high: i32(1000 + rng.below(3000)) }
  drift = Drift { amount: i32(1 + rng.below(30)), per: 1 + rng.below(7) }
  Task { limits, drift, cost: 1 + rng.below(10) }
}

// `travel` is how far a value could have gone since its reading, and `speed` is its bound in force.
type Watch {
  task: Task,
  reading: Int = 0,
  travel: Int = 0,
  speed: Int = 0,
  is_running: Bool = false,
  is_promised: Bool = false,
}

fn Watch.is_inside_after(self, travel: Int) -> Bool {
  @task.limits.low * parts <= @reading * parts - travel
    and @reading * parts + travel <= @task.limits.high * parts
}

fn pass_time(edit watches: [Watch], ticks: Int) {
  for edit watch in watches {
    watch.travel += watch.speed * ticks
    if watch.is_promised { expect watch.is_inside_after(watch.travel) }
  }
}

// Every promise has to hold until this run ends. Its own task then gets a new one, or an alarm.
fn do_run(edit kernel: Kernel, edit watches: [Watch], run: Run, reading: i32?) -> Alarm? {
  pass_time(edit watches, run.end() - kernel.now())
  alarm = kernel.complete(run, reading)

  edit watch = watches[run.task]
  watch.is_promised = alarm is none
  watch.is_running = true
  if reading is some(value) {
    watch.reading = value
    watch.speed = parts_per_tick(watch.task.drift)
    watch.travel = watch.speed * run.cost
  }

  alarm
}

test "without an alarm, the fastest drift never passes a limit before the next run ends" (
  seed: u32,
) {
  var rng = random.new(seed), kernel = Kernel.new(fallback_period), watches = List<Watch>()
  for _ in 0..1 + rng.below(20) {
    task = draw_task(edit rng)
    _ = kernel.add(task)
    watches.push(Watch { task })
  }

  var free_from = 0
  for _ in 0..500 {
    run = kernel.next() else panic("there are tasks")
    Task { limits, cost, .. } = watches[run.task].task
    expect kernel.now() == free_from and run.start >= free_from and run.cost == cost
    free_from = run.start + cost

    reading = i32(limits.low - 100 + rng.below(limits.high - limits.low + 201))
    if do_run(edit kernel, edit watches, run, reading) is not none {
      // An alarm is never raised for a value that's safe until the end of a fallback run.
      watch = watches[run.task]
      expect not watch.is_inside_after(watch.speed * (fallback_period + cost))
    }
  }
}

test "through changes and pauses, the drift in force never takes a promised value past a limit" (
  seed: u32,
) {
  var rng = random.new(seed), kernel = Kernel.new(fallback_period), watches = List<Watch>()

  // At the fastest drift, a rest of 13 ticks still leaves the best reading in time. A task with a
  // longer one has to be added with a slow drift, but any change to it must then be accepted.
  longest_rest = each(0, 13, 190)
  for _ in 0..1 + rng.below(20) {
    var task = draw_task(edit rng)
    rest = rng.below(longest_rest + 1)
    if rest > 13 { task.drift.amount = 1 }
    _ = if longest_rest > 0 { kernel.add_with_rest(task, rest) } else { kernel.add(task) }
    watches.push(Watch { task })
  }

  for _ in 0..500 {
    if kernel.next() is some(run) {
      ticks = rng.below(run.start - kernel.now() + 1)
      pass_time(edit watches, ticks)
      kernel.idle_until(kernel.now() + ticks)
    }

    id = u32(rng.below(watches.size))
    match rng.below(10) {
      0 => {
        kernel.pause(id)
        watches[id].is_running = false
        watches[id].is_promised = false
      }
      1 | 2 => kernel.resume(id)
      3..=6 => {
        Task { limits, drift, .. } = draw_task(edit rng)
        edit watch = watches[id]
        watch.is_promised = kernel.change(id, limits, drift) is none and watch.is_running
        watch.task = Task { ..watch.task, limits, drift }
        watch.speed = max(watch.speed, parts_per_tick(drift))
      }
      else => {
        run = kernel.next() else continue
        reading: i32? = if rng.below(5) == 0 { none } else { i32(rng.below(2400) - 1200) }
        _ = do_run(edit kernel, edit watches, run, reading)
      }
    }
  }
}
