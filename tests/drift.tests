// Checks the kernel's promise from the side of the values that it looks after.

import random
import selftrigger { Drift, Kernel, Limits, Task }

const limit = 3000

// The last reading of a task that got no alarm.
data Promise { reading: Int, taken_at: Int }

test "without an alarm, the fastest drift never passes a limit before the next run ends" (
  seed: u32,
) {
  var rng = random.new(seed), kernel = Kernel.new(200), tasks = List<Task>()
  for _ in 0..1 + rng.below(20) {
    drift = Drift { amount: i32(1 + rng.below(30)), per: 1 + rng.below(7) }
    task = Task { limits: Limits { low: -limit, high: limit }, drift, cost: 1 + rng.below(10) }
    _ = kernel.add(task)
    tasks.push(task)
  }

  var promises = Map<u32, Promise>(), free_from = 0
  for _ in 0..500 {
    run = kernel.next() else panic("there are tasks")
    drift = tasks[run.task].drift
    expect run.start >= free_from
    free_from = run.start + tasks[run.task].cost

    if promises.swap_remove(run.task) is some(Promise { reading, taken_at }) {
      expect drift.amount * (free_from - taken_at) <= (limit - reading.abs()) * drift.per
    }

    reading = rng.below(2 * limit + 201) - limit - 100
    if kernel.complete(run, i32(reading)) is none {
      promises[run.task] = Promise { reading, taken_at: run.start }
    } else {
      // An alarm is never raised for a value that's safe until the end of a fallback run.
      expect drift.amount * (200 + run.cost) > (limit - reading.abs()) * drift.per
    }
  }
}

// A whole number of these parts of a unit covers a tick at any rate that `draw_task` gives.
const parts = 420

fn parts_per_tick(drift: Drift) -> Int { drift.amount * parts / drift.per }

fn draw_task(edit rng: random.Rng) -> Task {
  limits = Limits { low: i32(-1000 - rng.below(limit)), high: i32(1000 + rng.below(limit)) }
  drift = Drift { amount: i32(1 + rng.below(30)), per: 1 + rng.below(7) }
  Task { limits, drift, cost: 1 + rng.below(10) }
}

// `travel` is how far a value could have gone since its reading, and `speed` is its bound in force.
type Watch {
  task: Task,
  reading: Int = 0,
  travel: Int = 0,
  speed: Int = 0,
  is_running: Bool = false,
  is_promised: Bool = false,
}

fn pass_time(edit watches: [Watch], ticks: Int) {
  for edit watch in watches {
    watch.travel += watch.speed * ticks
    if watch.is_promised {
      expect watch.reading * parts - watch.travel >= watch.task.limits.low * parts
      expect watch.reading * parts + watch.travel <= watch.task.limits.high * parts
    }
  }
}

test "through changes and pauses, the drift in force never takes a promised value past a limit" (
  seed: u32,
) {
  var rng = random.new(seed), kernel = Kernel.new(200), watches = List<Watch>()

  // At the fastest drift, a rest of 13 ticks still leaves the best reading in time. A task with a
  // longer one has to be added with a slow drift, but any change to it must then be accepted.
  longest_rest = each(0, 13, 190)
  for _ in 0..1 + rng.below(20) {
    var task = draw_task(edit rng)
    rest = rng.below(longest_rest + 1)
    if rest > 13 { task.drift.amount = 1 }
    _ = if longest_rest > 0 { kernel.add_with_rest(task, rest) } else { kernel.add(task) }
    watches.push(Watch { task })
  }

  for _ in 0..500 {
    if kernel.next() is some(run) {
      ticks = rng.below(run.start - kernel.now() + 1)
      pass_time(edit watches, ticks)
      kernel.idle_until(kernel.now() + ticks)
    }

    id = u32(rng.below(watches.size))
    match rng.below(10) {
      0 => {
        kernel.pause(id)
        watches[id].is_running = false
        watches[id].is_promised = false
      }
      1 | 2 => kernel.resume(id)
      3..=6 => {
        Task { limits, drift, .. } = draw_task(edit rng)
        edit watch = watches[id]
        watch.is_promised = kernel.change(id, limits, drift) is none and watch.is_running
        watch.task = Task { ..watch.task, limits, drift }
        watch.speed = max(watch.speed, parts_per_tick(drift))
      }
      else => {
        run = kernel.next() else continue
        pass_time(edit watches, run.end() - kernel.now())
        edit watch = watches[run.task]
        reading: i32? = if rng.below(5) == 0 { none } else { i32(rng.below(2400) - 1200) }
        watch.is_promised = kernel.complete(run, reading) is none
        watch.is_running = true
        if reading is some(value) {
          watch.reading = value
          watch.speed = parts_per_tick(watch.task.drift)
          watch.travel = watch.speed * run.cost
        }
      }
    }
  }
}
