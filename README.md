# selftrigger
A scheduler for control loops that book their own next run. Each task uses its latest reading, and a bound on how fast that value can drift, to work out how long it can safely be left alone. The kernel fits those runs into a small ordered table, pulls some earlier when they collide, and raises an alarm as soon as it can't book one in time. A steady value is seldom checked, and one near its limit is checked often.

## Using it
Add the package with `stet add PATH/TO/THIS/FOLDER reef/selftrigger`. You choose the length of a tick and the unit of each reading.

```stet
import reef/selftrigger { Drift, Kernel, Limits, Task }

fn main() {
  // Ticks are milliseconds. Whatever happens, there's room to run every task each 5 seconds.
  var kernel = Kernel.new(fallback_period: 5000)

  // Keep the water from 25 to 27 degrees. It can change by 0.1 in a minute, and a run takes 800 ms.
  _ = kernel.add(Task {
    limits: Limits { low: 25_000, high: 27_000 },
    drift: Drift { amount: 100, per: 60_000 },
    cost: 800,
  })

  for reading in [i32(26_000), 26_500, 26_900, 26_999] {
    run = kernel.next() else break

    // A controller would sleep until run.start, and then read the sensor of run.task and act on it.
    Console.print("at {run.start} ms, read {reading}")
    if kernel.complete(run, reading) is some(alarm) { Console.print("alarm: {alarm}") }
  }

  Console.print("{kernel.report().runs_saved()} runs saved")
}
```
```text
at 0 ms, read 26000
at 599200 ms, read 26500
at 898400 ms, read 26900
at 957600 ms, read 26999
alarm: task 0 is booked 1,000 ticks too late
188 runs saved
```

| Call | What it does |
|-|-|
| `Kernel.new(fallback_period)` | Makes an empty kernel, at tick 0. |
| `add(task)` | Books a task's first run, and returns its number, counting from 0. It fails with `no_fallback_room` if the costs of the active and paused tasks would add up to more than the fallback period. Otherwise it fails with `never_on_time` if even the task's longest safe wait is less than its cost, or with `out_of_numbers` after 2^32 tasks. |
| `add_with_rest(task, rest)` | Adds a task that asks to be left alone for `rest` ticks after each run. It fails as `add` does, counting the rest with the cost for `never_on_time`. If there's room, but the task's cost and rest add up to more than the fallback period, it fails first with `RestTooLong`, which is a type of its own and not a `Refusal`. |
| `next()`, `bookings()` | Return the next run, or all of them in order. |
| `complete(run, reading)` | Records the next run, and books its task again. Pass `none` if the sensor failed. It returns an alarm if the new run is `late`, the value is `outside_limits`, or there's `no_reading`. |
| `change(id, limits, drift)` | Gives a task new settings, and judges its last run again. It may bring the task's booking forward, and returns the alarm, if any, that the run would now raise. The task keeps its cost and rest, but it fails with `never_on_time` only where a new task with no rest would. |
| `pause(id)`, `resume(id)` | Drop a task's booking, or book it again like a new task's first run. A paused task keeps its room in the fallback period. Repeating either changes nothing. |
| `remove(id)` | Pauses a task for good, and frees its room. Its number is never given again, and its alarms stay in the report. |
| `now()`, `idle_until(time)` | Read the kernel's clock, or move it on between runs, as before a later `add`, a change or a report. |
| `report()` | Gives the runs made, the runs saved against the fallback rate, the bookings moved, the number of alarms and the last one. Its `task_alarms[task]` has that task's own `count` and `last` alarm, which a good run doesn't clear, and `task_states[task]` says whether it's `active`, `paused` or `removed`. Each call allocates those lists. |
| `task.safe_wait(reading)` | Gives the most ticks from the start of one run to the start of the next. |

A task is booked again even after an alarm. If it's late or outside its limits, that's as soon as it can run, after any rest, without delaying another. With no reading, it asks for the safe wait of its most recent one, counted from this run's start, or for the fallback period if that's shorter or it has never had a reading. So a sensor that dies near a limit, or past it, keeps its task busy, unless it has a rest. That wait keeps watch but promises nothing, since the value may have drifted since it was read.

A rest lets a task in trouble ask for less of the processor. After each run, with or without a reading, the task asks for the end of its rest if that's later than the start it would otherwise ask for. A change counts the rest from the end of the last run. A collision can still pull a run into its rest, which counts as a move, and a first run doesn't wait for one. Other tasks can run meanwhile, so a rest takes no room in the fallback period.

**A rest is no cap on how often a task runs, and can't protect a pump.** A collision never delays a run to keep its rest, and can cut every rest short, even to nothing. If a device needs time off, enforce that in the task's own code.

The value still drifts while its task rests. If a rest outlasts the safe wait, the rest wins and the alarm is `late`, counted from the latest safe start. So a task with a rest raises alarms further from its limits, and its value may pass one before the next run.

`change`, `pause`, `resume` and `remove` fail with `no_such_task`, before any other refusal, if the number was never issued or has been removed.

New limits apply at once, and so does a faster drift bound. A slower one applies from the task's next reading, and until then the task is judged by the fastest that it has had since its most recent one. A change counts the wait from the start of the last run, so it can be `late` at once, and it never makes a booking later. A task that's paused, or hasn't run since it was added or resumed, just takes the settings.

When a change judges a run again, a nearer reading never asks for a later start. It can still end up booked later than a farther reading would have been, but only in these two ways, and neither hides an alarm:
- The other bookings differ, as when the farther reading's old booking pulled another run, and now has to go ahead of it.
- The farther reading was already booked earlier, and stays there since no booking goes later. That can follow the first case, or new limits that swap which reading is the nearer.

A change is never refused because of its task's rest. The task keeps that rest, so it may then be late on every run, with an alarm each time. **A change that's refused changes nothing, and raises no alarm. The old booking stands, and is only safe if the old settings are still true.** If they aren't, it's up to you to make the device safe.

Nothing watches a paused task's value, so leave its device safe first. Its fixed rate stops too, and starts again with its first run after resuming. A booking that was pulled earlier for a task stays there when that task is paused, removed or changed, even where the freed room would have avoided an alarm.

Being accepted only means that a new task could be on time alone, with its best reading. If its longest safe wait is under the fallback period, the room that's kept isn't enough for it, and other tasks may make it late on every run. And nothing is promised for any task before its first reading, or its first since it was resumed. Its first run may wait for nearly a fallback period, and raises no alarm, even if the value could pass a limit in that time.

The kernel reads no clock, so it's up to you to do each run between its `start` and `end()`, and it can't tell if you miss one. To add, change, pause, resume or remove a task later, do it between runs: call `idle_until` first, and ask for `next()` again afterward, since it may have changed. Count any delay in waking up as part of the task's cost, and narrow the limits by the sensor's error. Readings are 32-bit, costs, rests and periods are under 2^31 ticks, and the clock stops at 2^62.

## The demo and the benchmark
demo/main.stet simulates a day in a reef tank, with a reservoir that runs dry, a water change that pauses a task, a probe that's taken out and night limits for the heater. The level has a rest of 1.8 seconds. The day takes 3,652 runs where the fallback rate takes 51,600.

    stet build demo/main.stet -o tmp/demo && tmp/demo
    stet build bench/main.stet -o tmp/bench && tmp/bench

`complete` takes time in proportion to the number of active tasks. On a crowded table, we measured about 30 ns with 4 tasks, 60 ns with 64, 0.8 µs with 1,024 and 140 µs with 100,000. So does each `add`, and adding 10,000 tasks took 0.1 s in all, and 100,000 took 11 s. A change, pause, resume or removal takes up to about as long as a `complete`. A removed task keeps its small record, for the report.

## What's proved
The proofs are about the kernel's own clock. They don't show that you do each run on time, or that a real value keeps to its drift bound. Nor do they say that a value is safe after an alarm, while its task is paused, or before its first reading since it was added or resumed.

Safety and alarms:
- If a reading raises no alarm, a value that keeps to its drift bound stays within its limits until the task's next run ends, unless the task is changed, paused or removed first. With one tick more than the safe wait, it might not.
- The same holds for the new limits, if a change judges a run and raises no alarm. The value may have moved, ever since its reading, at the fastest bound that the task has had in that time.
- If a task has a run to judge, a change that leaves its next run past what that run's reading allows always raises an alarm. The one exception is a change that's refused because no scheduler could keep up with its settings, even with no rest.
- With other inputs equal, a reading nearer its limit never gets a longer safe wait. Nor does `complete` give it a later booking, whatever it collides with.
- When a change judges a run again, a reading nearer the new limits never asks for a later start, even if it stands in for a missed one. With the same other bookings it isn't booked later either, unless the farther reading was already booked earlier and stays there.
- `complete`, or a change that judges a run, returns an alarm exactly when that run had no reading, its reading is outside the limits, or the next run is booked past the safe wait. The alarm has the right task, time and cause, and `late` has the exact number of ticks.
- A run is late only if its task's rest ends too late, or no order of the bookings could fit it without delaying one of them. A booking that was pulled earlier counts as due at its new time.
- `complete` never raises an alarm for a reading whose safe wait is at least a fallback period.
- After an alarm from `complete`, the task's next run starts within one fallback period of its last. After an alarm from a change, or when a paused task is resumed, its next run ends within one fallback period of the call.

Bookings:
- Booked runs never overlap, none is in the past, and each active task has exactly one. A paused or removed task has none.
- No call makes a booking later. One only goes when it's completed, or its task is paused or removed. A pause or removal moves no other run.
- After a reading, a task asks for its latest safe start. With no reading, it asks to wait for the fallback period, or for the safe wait of its most recent reading if that's shorter, by the settings in force. Either way, it asks for the end of its rest if that's later.
- A run with no reading never gets a later booking than its task's most recent reading would, if it came again.
- If the start that a task asks for is free, it gets it, and nothing moves. In a collision, runs go in the order of their deadlines, and each is pulled only until it ends as the next starts.
- A run that's booked after the start that it asked for gets the soonest start that delays no other. So does a task's first run, after it's added or resumed.
- Apart from a first run, only a collision can put a run in its task's rest, and that counts as a move. It can take the whole rest, and the run stays there even if the other is then dropped. No call changes the length of a task's rest.
- A change moves nothing if its task has no run to judge, or is already booked by the start that it now asks for. Otherwise the task is booked afresh, by the rules above.
- A paused task keeps its room, alarms and most recent reading, and can always be resumed. A removed task frees its room, keeps its alarms and never comes back.

A call that's refused says why, and changes nothing. It's refused exactly in these cases, and gives the first reason that applies:
- `add` and `add_with_rest`: the costs wouldn't fit in the fallback period, the task's own cost and rest wouldn't, it could never be on time, or the numbers have run out.
- `change`, `pause`, `resume` and `remove`: the number was never issued or has been removed, or a change's settings could never be on time, even with no rest.
- `complete`: the run isn't the next, or it would end after the clock's last tick.
- `idle_until`: the time is in the past, after a booked start, or after the clock's last tick.

"Never on time" means that no reading's safe wait covers a new task's cost and rest, or a changed task's cost alone. From any reading, such a task could pass a limit before its next run ended, even with only that rest, or nothing, between the two runs. A new task that's accepted has a reading that gets it booked in time when it's alone.

The report, and panics:
- Each call adds just what happened to the report's counts of runs, bookings moved and alarms. The last alarm is the last that was returned.
- Each task's count and last alarm are just those that `complete` and `change` returned for it, and the counts add up to the overall count.
- The runs that the fallback rate would have made are counted exactly, from each task's first run after it's added or resumed, until it's paused or removed. So time spent paused or removed saves no runs.
- Given numbers that are in range, `report` and the calls that change the kernel can only panic if one of the report's 63-bit counts overflows. `complete` always ends and never allocates.

The rules that span several calls, or compare one with what could have been done, are in laws.stet.

## What's only tested
- Until a task is changed, paused or removed, pulling a booking earlier never causes an alarm that its first deadline would have avoided. This is compared with a search of every order, on tables of up to five tasks, and with the order of the first deadlines on about a hundred.
- A nearer reading stays booked no later than a farther one through a series of changes, sleeps and other tasks' runs, so long as the other bookings stay the same and it stays the nearer. This is tried on up to six tasks.
- Whole sequences of calls give the same bookings, alarms and reports as a plain version of the kernel, in tests/model.tests, on up to a few dozen tasks.
- A program that gives no rest still compiles, even if it names every field of a `Task` and every `Refusal`, and gets the answers that it did before there were rests.
- The wording of alarms and refusals, and the demo.

## What's checked at run time
The ranges of the numbers in a task, a rest or a run, such as `low <= high`, are checked where you build it, and a bad one panics. So does a fallback period that's out of range, or a count in the report that overflows.

NOTES.md has the choices that were made where the specification is silent.
