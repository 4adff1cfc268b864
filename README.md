# selftrigger
A reef tank controller wastes power if it checks a steady temperature as often as a changing one. This package is a scheduler, or *kernel*, that lets each control task book its own next run. A steady value is seldom checked, and one near its limit is checked often. If the kernel can't book a run in time, it raises an alarm at once.

## How it works
You choose the length of a *tick*, which is the unit of time, and the unit of each reading. A task has *limits* that its value must stay within, a *drift* bound on how fast that value can move, and a *cost*, which is the most ticks that one run takes.

A reading's *safe wait* is the most ticks from the start of its run to the start of the next, if the next is to end before the value could pass a limit. The *fallback period* is a fixed time in which every task could run once. The kernel always keeps room for that, and counts the runs that it saves against that rate.

When you give the kernel a reading, it *judges the run*. It asks for a next run at the end of the safe wait, books it, and returns an alarm if the booking is `late`, the value is `outside_limits`, or there was `no_reading`. The task is booked again either way. Two runs that would overlap are a *collision*. The one with the earlier *deadline*, which is the time by which it has to end, is pulled earlier.

A task may also have a *rest*, which is a time for which it asks to be left alone after each run. It then asks for the end of its rest, if that's later than the end of its wait.

## Using it
Add the package with `stet add PATH/TO/THIS/FOLDER reef/selftrigger`. Add your tasks, and then keep doing the next run and handing back its reading.

```stet
import reef/selftrigger { Drift, Kernel, Limits, Task }

fn main() {
  // Ticks are milliseconds. Whatever happens, there's room to run every task each 5 seconds.
  var kernel = Kernel.new(fallback_period: 5000)

  // Keep the water from 25 to 27 degrees. It can change by 0.1 in a minute, and a run takes 800 ms.
  _ = kernel.add(Task {
    limits: Limits { low: 25_000, high: 27_000 },
    drift: Drift { amount: 100, per: 60_000 },
    cost: 800,
  })

  for reading in [i32(26_000), 26_500, 26_900, 26_999] {
    run = kernel.next() else break

    // A controller would sleep until run.start, and then read the sensor of run.task and act on it.
    Console.print("at {run.start} ms, read {reading}")
    if kernel.complete(run, reading) is some(alarm) { Console.print("alarm: {alarm}") }
  }

  Console.print("{kernel.report().runs_saved()} runs saved")
}
```
```text
at 0 ms, read 26000
at 599200 ms, read 26500
at 898400 ms, read 26900
at 957600 ms, read 26999
alarm: task 0 is booked 1,000 ticks too late
188 runs saved
```

| Call | What it does |
|-|-|
| `add(task)`, `add_with_rest(task, rest)` | Books a task's first run as soon as there's room, and returns its number, counting from 0. |
| `next()`, `bookings()` | Returns the next run, or all of them in order. |
| `complete(run, reading)` | Records the next run and judges it. If the sensor failed, pass `none`. |
| `change(id, limits, drift)` | Gives a task new settings, and judges its last run again. That may bring its booking forward or return an alarm. A slower drift bound only applies from the next reading. |
| `pause(id)`, `resume(id)` | Drops a task's booking, or books it again like a first run. A paused task keeps its room in the fallback period. |
| `remove(id)` | Stops a task for good, and frees its room. |
| `now()`, `idle_until(time)` | Reads the kernel's clock, or moves it on between runs. |
| `report()` | Gives the runs made and saved, the bookings moved, the alarms, and each task's own alarms and state. |
| `task.safe_wait(reading)` | Gives a reading's safe wait. |

Add, change, pause, resume or remove a task between runs. Call `idle_until` first, and ask for `next()` again afterward, since it may have changed.

A call that's refused fails with the reason, and changes nothing. A new task is refused if the tasks' costs wouldn't all fit in the fallback period, if its own cost and rest wouldn't, or if no reading's safe wait covers its cost and rest. A change is refused if no safe wait would cover the cost alone.

## Warnings
**An overslept run raises no alarm.** The kernel reads no clock, and takes each run to have happened just when it was booked. It's up to you to do each one between its `start` and `end()`. Count any delay in waking up as part of the task's cost, and narrow the limits by the sensor's error.

**A rest is no cap on how often a task runs, and can't protect a pump.** A collision can cut every rest short, even to nothing. If a device needs time off, enforce that in the task's own code. The value also drifts during a rest. If the rest outlasts the safe wait, the rest wins, the alarm is `late`, and the value may pass a limit.

**A refused change leaves the old booking, and raises no alarm.** That booking is only safe if the old settings are still true. If they aren't, it's up to you to make the device safe.

**Nothing watches a paused task's value.** Leave its device safe before you pause it.

**Nothing is promised before a task's first reading,** or its first since it was resumed. Its first run may wait for nearly a fallback period, and raises no alarm, even if the value could pass a limit in that time.

**An accepted task can still be late.** Being accepted only means that it could be on time alone, with its best reading. If its longest safe wait is under the fallback period, other tasks may make it late on every run.

**A failed sensor promises nothing.** Its task asks for the safe wait of its most recent reading, or for the fallback period if that's shorter or it has never had one. That keeps watch, but the value may have drifted since it was read.

## A nearer reading after a change
When a change judges a run again, a nearer reading never asks for a later start. It can still end up booked later than a farther reading would have been, but only in these two ways, and neither hides an alarm:
- The other bookings differ, as when the farther reading's old booking pulled another run, and now has to go ahead of it.
- The farther reading was already booked earlier, and stays there since no booking goes later. That can follow the first case, or new limits that swap which reading is the nearer.

## What's proved
`stet prove` checks these for every input. They're about the kernel's own clock, so they don't show that you do each run on time, or that a real value keeps to its drift bound.

**No alarm means safe.** If a run is judged and there's no alarm, a value that keeps to its drift bound stays within its limits until the task's next run ends, unless the task is changed, paused or removed first. After a change, that holds for the new limits, at the fastest bound that the task has had since its reading. With one tick more than the safe wait, it might not.

**Alarms are prompt and exact.** Judging a run returns an alarm exactly when there was no reading, the reading is outside the limits, or the next run is booked past the safe wait. The alarm has the right task, time and cause. A run is only late if its task's rest ends too late, or no order could fit it in without delaying another run from where that's now booked.

**There's always room for the fallback rate.** `complete` raises no alarm for a reading whose safe wait is at least a fallback period. If it does raise one, the task's next run starts within a fallback period of its last. A paused task can always be resumed. After that, or an alarm from a change, its next run ends within a fallback period of the call.

**A nearer reading never earns a longer wait.** With other inputs equal, `complete` never books a reading that's nearer its limit later, and a change keeps to the section above. A run with no reading is never booked later than it would be if the most recent reading came again.

**Bookings only move earlier.** Runs never overlap, none is in the past, and each task has exactly one unless it's paused or removed. A new booking gets the start that it asks for if that's free, and no run is pulled further than the order of deadlines needs. Apart from a first run, only a collision can put a run in its task's rest.

**The report is true.** Its counts of runs, runs saved, moves and alarms are just what happened, and each task has just the alarms that were returned for it. Time spent paused or removed saves no runs.

**Calls are dependable.** A call is refused exactly for the reasons given here and in NOTES.md, and then changes nothing. Given numbers that are in range, `report` and the calls that change the kernel can only panic if one of the report's 63-bit counts overflows. `complete` always ends, and never allocates.

## What's only tested
- Until a task is changed, paused or removed, pulling a booking earlier never causes an alarm that its first deadline would have avoided. This is tried on tables of up to about a hundred tasks.
- A nearer reading stays booked no later than a farther one through a series of changes, sleeps and other tasks' runs, so long as the other bookings stay the same and it stays the nearer. This is tried on up to six tasks.
- Whole series of calls give the same bookings, alarms and reports as a plain version of the kernel, on up to a few dozen tasks.
- A program that names every field of a `Task` and every `Refusal` still compiles.
- The wording of alarms and refusals is only tested, and so is the demo.

The ranges of numbers are checked as your program runs, and a bad one, such as a low limit above the high one, panics where you build it. Readings are 32-bit, and costs, rests and periods are under 2^31 ticks.

## The demo and the benchmark
The demo simulates a day in a reef tank, and takes 3,652 runs where the fallback rate takes 51,600. Its control loop, `control_until` in demo/main.stet, is the part to copy.

    stet build demo/main.stet -o tmp/demo && tmp/demo
    stet build bench/main.stet -o tmp/bench && tmp/bench

A call that books or drops a run takes time in proportion to the number of active tasks. On a crowded table, we measured `complete` at about 30 ns with 4 tasks, 0.8 µs with 1,024 and 140 µs with 100,000.

NOTES.md has the finer rules. To work on the code, start at the top of selftrigger.stet, and run `stet test` and `stet prove`.
