// Times `Kernel.complete` on tables of several sizes. Arguments, if any, are the numbers of tasks.

import random
import selftrigger { Drift, Kernel, Limits, Task }

const cost = 10

data BadTaskCount {}

BadTaskCount is Shown {
  fn text(self) -> Text {
    "each argument has to be a number of tasks, from 1 to 10,000,000"
  }
}

// The readings ask for waits of up to four fallback periods, which keeps the table crowded.
fn time_table(task_count: Int) {
  period = task_count * cost
  limits = Limits { low: 0, high: i32(8 * period) }
  var kernel = Kernel.new(period), rng = random.new(1)
  for _ in 0..task_count {
    _ = kernel.add(Task { limits, drift: Drift { amount: 1, per: 1 }, cost })
  }

  readings = List.filled_by(1 << 16, _ => i32(rng.below(8 * period)))
  runs = max(200_000_000 / (task_count + 16), 2 * task_count)
  began = Clock.monotonic()
  for at in 0..runs {
    run = kernel.next() else panic("there are tasks")
    _ = kernel.complete(run, readings[at % (1 << 16)])
  }

  nanoseconds = (Clock.monotonic() - began).micros() * 1000 / runs
  report = kernel.report()
  Console.print(
    "{task_count} tasks: {nanoseconds} ns a run "
      + "({runs} runs, {report.bookings_moved} moves, {report.alarms} alarms)"
  )
}

fn main() {
  if Env.args().is_empty() {
    for task_count in [4, 16, 64, 1024] { time_table(task_count) }
  }

  for arg in Env.args() {
    task_count = arg.to_int() else fail BadTaskCount {}
    if not 1 <= task_count <= 10_000_000 { fail BadTaskCount {} }
    time_table(task_count)
  }
}
