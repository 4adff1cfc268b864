# Reviews
The owner has decided gaps 1 to 10 below, and NOTES.md has the rules. Gap 8 was a bug, and is fixed. The rest stay as built.

## 2027-01-09, after rests were added (645aeda)
No bug was found.

### What was tried
- The README's example, from another project that adds the package, and the demo and the benchmark. The example's output and the demo's counts are those in the README.
- 1.4 million random calls, compared with a separate model of the rules in NOTES.md. Every answer, booking and overall count agreed. They included many ties, full tables, fallback periods from 1 to 2^31 - 1, the widest limits, the clock's last tick, readings on a limit or where the safe wait meets the rest, rests that just fit or just don't, and changes, pauses and removals in between.
- About 400,000 of those calls gave no rest, and the version from before rests answered them the same. A caller that stores or passes `Task.can_be_on_time` as a function compiles with both.
- 100,000 resting tasks. Adding them took 12 s, and a `complete` or a change took about 0.2 ms, even with every reading the same. Adding and removing a million tasks in turn took 0.14 s.

### For the owner to decide
README.md or NOTES.md names each of these gaps, and each was seen. "The level" has limits of -5,000 to 5,000, a drift of 100 in 1,000 ticks and a cost of 200. The fallback period is 5,000 unless another is given.

1. **A first run can wait too long, with no alarm.** The level reads 4,950 at tick 0, which is safe until 500, and is paused at 200. A task that costs 4,800 is added, and the level is resumed at once. It's booked at 5,000 with no alarm, though the value could be 5,470 when that run ends. A change before that run raises none either, even if its limits leave out the most recent reading. Should a resume, or such a change, judge that reading?
2. **A rest can let a value pass a limit that it need not have passed.** With no rest, the level reads 4,900 and is booked at 800, in time. With a rest of 1,800, it's booked at 2,000 in an empty table, 1,200 ticks `late`, and could reach 5,120. This is the open question in NOTES.md.
3. **A missed run raises no alarm.** The level reads 4,900 and is booked at 800. If the controller wakes at 60,000, `idle_until(60000)` is refused, but `complete` takes the run as done at 800. The report shows no alarm, and the kernel's clock is left at 1,000. Should a caller be able to say when a run really happened?
4. **Accepted tasks can be late on every run.** Two tasks have limits of 0 to 100, a drift of 1 in 10 ticks and a cost of 200. Both are accepted, and both are 100 ticks `late` every time, even with the best reading, 50. Should `add` refuse the second?
5. **A run that was pulled earlier never goes back, which can cause a needless alarm.** With a period of 200, limits of 0 to 10,000 and a drift of 1 a tick, tasks 0 and 1 cost 100 and 10, and read 300 and 200. That pulls task 0 from 200 to 190. At 185, task 1's low limit becomes 105, and it's 100 ticks `late`, though starting it at 185 and task 0 at 200 would suit both.
6. **A collision can take a whole rest.** Task 0 is the level with a cost of 2,000. It reads 4,560, and is booked at 2,400. Task 1 is the level with a rest of 1,800. It reads -5,001 at 2,000 and asks for 4,000, but is booked at 2,200, straight after its own run, since it has to end sooner than task 0. The ticket allows this, but a rest can't be relied on to protect a pump.

## 2027-01-09, a second look at the same code (abdf4b3)
No bug was found. The review above checked the code against the rules in NOTES.md, so this one looked at what those rules lead to over several calls, and at using the package from outside.

### What was tried
- Over five million pairs of kernels that differ in one reading, and then get the same call. A nearer reading was never booked later by `complete`, by another task's next run or by an `add`. After a change it sometimes was, which is gap 7.
- 4.8 million runs with rests, sleeps and later adds, each judged by whether the deadlines that were first asked for could all be met. No alarm was needless, and none was missing.
- 400,000 changes, each made twice. The second gave the same answer and moved nothing. A change to the same settings never moved or alarmed a task that was in time.
- An hour each for 20,000 sets of resting tasks that stay outside their limits. See gap 9.
- The ticket's seven cases, from another project. All gave the ticket's answers.
- Misuse from another project. Numbers out of range panic in the caller, even when they're assigned to a field later, and a made-up run is refused. Code that writes to the bookings or the period doesn't compile. The README's example passes `stet release`.
- The demo, with its true values checked at every tick. They keep to their drift bounds, and stay within their limits whenever their task is active.
- Speed with no rest, against the version from before rests. A `complete` takes 23 ns where it took 22 with 4 tasks, and is no slower with 64 or 1,024. Pausing, resuming and removing 10,000 tasks took under 0.1 s in all.

### For the owner to decide
Each of these was seen, and follows from the tickets' rules. The numbers and "the level" carry on from above.

7. **After a change, a nearer reading can wait longer than a farther one.** With a period of 120, limits of 0 to 1,000 and a drift of 1 a tick, tasks 0 and 1 cost 30 and 20. Task 0 reads 235. Task 1 reads 195 or 205, and its low limit then becomes 30. With 195, the nearer reading, it's booked at 175. With 205 it's booked at 165, as it has to go ahead of task 0, which its own old booking pulled to 185. Both are safe, and the starts that they ask for are in the right order, 175 and 185. But SPEC.md and rule 3 in NOTES.md make no exception for a change. Every case found followed a pull, so it's another cost of gap 5. Should that rule be limited to `complete`, as its proof is, or should a change give back the room that was taken for its task?
8. **A refused change leaves a booking that's known to be unsafe, and the report shows nothing.** The level, with a rest of 1,800, reads 0 and is booked at 49,800. At 1,000, a change says that it can now drift by 2,500 in 1,000 ticks. That's refused as never on time, so it stays at 49,800 with no alarm, though the value could pass a limit just after 3,000. With no rest, the change is accepted and books it at 1,800. The caller does get the refusal, but can't shorten a rest except by removing the task. Should a change that's refused only for its rest be accepted, with a `late` alarm?
9. **A collision can cut every rest short, and not just one.** The level has a rest of 1,800, and stays outside its limits for an hour. Alone, it runs 1,800 times. Beside another task that's outside its limits, with a cost of 800 and a rest of 500, it falls into step with that task and runs 2,770 times, with every rest cut short. With a cost of 1,000 and a rest of 200, it runs 3,000 times. So a rest doesn't limit a task's rate, which adds to gap 6. Should a collision be allowed to delay a run that has already raised its alarm?
10. **A removed task's record is never freed.** After a million tasks were added and removed, the program held 150 MB, and each `report` took 35 ms. `complete` was no slower. This only matters to a small controller that replaces tasks routinely, as it would have to in order to change a rest. Should a caller be able to forget a removed task?
