// Checks the kernel's promise from the side of the values that it looks after.

import random
import selftrigger { Drift, Kernel, Limits, Task }

const limit = 3000

// The last reading of a task that got no alarm.
data Promise { reading: Int, taken_at: Int }

test "without an alarm, the fastest drift never passes a limit before the next run ends" (
  seed: u32,
) {
  var rng = random.new(seed), kernel = Kernel.new(200), tasks = List<Task>()
  for _ in 0..1 + rng.below(20) {
    drift = Drift { amount: i32(1 + rng.below(30)), per: 1 + rng.below(7) }
    task = Task { limits: Limits { low: -limit, high: limit }, drift, cost: 1 + rng.below(10) }
    _ = kernel.add(task)
    tasks.push(task)
  }

  var promises = Map<u32, Promise>(), free_from = 0
  for _ in 0..500 {
    run = kernel.next() else panic("there are tasks")
    drift = tasks[run.task].drift
    expect run.start >= free_from
    free_from = run.start + tasks[run.task].cost

    if promises.swap_remove(run.task) is some(Promise { reading, taken_at }) {
      expect drift.amount * (free_from - taken_at) <= (limit - reading.abs()) * drift.per
    }

    reading = rng.below(2 * limit + 201) - limit - 100
    if kernel.complete(run, i32(reading)) is none {
      promises[run.task] = Promise { reading, taken_at: run.start }
    } else {
      // An alarm is never raised for a value that's safe until the end of a fallback run.
      expect drift.amount * (200 + run.cost) > (limit - reading.abs()) * drift.per
    }
  }
}
