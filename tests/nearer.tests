// Gives the same calls to two kernels that differ in one reading.

import random
import selftrigger { Drift, Kernel, Limits, Run, Task }

// Readings are far below this, so the lower of two is the nearer, whatever the low limit becomes.
const high = 10_000

fn start_of(kernel: Kernel, id: u32) -> Int {
  kernel.bookings().first_where(run => run.task == id)?.start else panic("the task is booked")
}

fn others(kernel: Kernel, id: u32) -> List<Run> { kernel.bookings().filter(run => run.task != id) }

fn draw_reading(edit rng: random.Rng) -> i32 { i32(rng.below(300)) }

// Each task has had a few runs, and their waits are alike, so they collide.
fn draw_kernel(edit rng: random.Rng) -> Kernel {
  var kernel = Kernel.new(150)
  for _ in 0..1 + rng.below(6) {
    drift = Drift { amount: 1, per: 1 }
    task = Task { limits: Limits { low: 0, high }, drift, cost: 1 + rng.below(25) }
    _ = kernel.add_with_rest(task, if rng.below(2) == 0 { 0 } else { rng.below(100) })
  }

  for _ in 0..rng.below(12) {
    _ = kernel.complete(kernel.next() else panic("there are tasks"), draw_reading(edit rng))
  }

  kernel
}

test "while the other bookings stay the same, no change books a nearer reading later" (seed: u32) {
  var rng = random.new(seed)
  for _ in 0..100 {
    var near = draw_kernel(edit rng)
    var far = copy near
    run = near.next() else panic("there are tasks")
    reading = draw_reading(edit rng)
    _ = near.complete(run, reading)
    _ = far.complete(run, reading + i32(rng.below(60)))

    for _ in 0..8 {
      if others(near, run.task) != others(far, run.task) { break }

      next = near.next() else panic("there are tasks")
      if next.task != run.task and far.next() == next and rng.below(3) == 0 {
        other_reading = draw_reading(edit rng)
        _ = near.complete(next, other_reading)
        _ = far.complete(next, other_reading)
        continue
      }

      soonest = min(next.start, far.next()?.start else panic("there are tasks"))
      time = near.now() + rng.below(soonest - near.now() + 1) / 4
      near.idle_until(time)
      far.idle_until(time)

      limits = Limits { low: i32(rng.below(150) - 50), high }
      drift = Drift { amount: i32(1 + rng.below(3)), per: 2 }
      _ = near.change(run.task, limits, drift)
      _ = far.change(run.task, limits, drift)
      expect start_of(near, run.task) <= start_of(far, run.task)
    }
  }
}
