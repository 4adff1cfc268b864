# Reviews

## 2027-01-09, after rests were added (645aeda)
No bug was found.

### What was tried
- The README's example, from another project that adds the package, and the demo and the benchmark. The example's output and the demo's counts are those in the README.
- 1.4 million random calls, compared with a separate model of the rules in NOTES.md. Every answer, booking and overall count agreed. They included many ties, full tables, fallback periods from 1 to 2^31 - 1, the widest limits, the clock's last tick, readings on a limit or where the safe wait meets the rest, rests that just fit or just don't, and changes, pauses and removals in between.
- About 400,000 of those calls gave no rest, and the version from before rests answered them the same. A caller that stores or passes `Task.can_be_on_time` as a function compiles with both.
- 100,000 resting tasks. Adding them took 12 s, and a `complete` or a change took about 0.2 ms, even with every reading the same. Adding and removing a million tasks in turn took 0.14 s.

### For the owner to decide
README.md or NOTES.md names each of these gaps, and each was seen. "The level" has limits of -5,000 to 5,000, a drift of 100 in 1,000 ticks and a cost of 200. The fallback period is 5,000 unless another is given.

1. **A first run can wait too long, with no alarm.** The level reads 4,950 at tick 0, which is safe until 500, and is paused at 200. A task that costs 4,800 is added, and the level is resumed at once. It's booked at 5,000 with no alarm, though the value could be 5,470 when that run ends. A change before that run raises none either, even if its limits leave out the most recent reading. Should a resume, or such a change, judge that reading?
2. **A rest can let a value pass a limit that it need not have passed.** With no rest, the level reads 4,900 and is booked at 800, in time. With a rest of 1,800, it's booked at 2,000 in an empty table, 1,200 ticks `late`, and could reach 5,120. This is the open question in NOTES.md.
3. **A missed run raises no alarm.** The level reads 4,900 and is booked at 800. If the controller wakes at 60,000, `idle_until(60000)` is refused, but `complete` takes the run as done at 800. The report shows no alarm, and the kernel's clock is left at 1,000. Should a caller be able to say when a run really happened?
4. **Accepted tasks can be late on every run.** Two tasks have limits of 0 to 100, a drift of 1 in 10 ticks and a cost of 200. Both are accepted, and both are 100 ticks `late` every time, even with the best reading, 50. Should `add` refuse the second?
5. **A run that was pulled earlier never goes back, which can cause a needless alarm.** With a period of 200, limits of 0 to 10,000 and a drift of 1 a tick, tasks 0 and 1 cost 100 and 10, and read 300 and 200. That pulls task 0 from 200 to 190. At 185, task 1's low limit becomes 105, and it's 100 ticks `late`, though starting it at 185 and task 0 at 200 would suit both.
6. **A collision can take a whole rest.** Task 0 is the level with a cost of 2,000. It reads 4,560, and is booked at 2,400. Task 1 is the level with a rest of 1,800. It reads -5,001 at 2,000 and asks for 4,000, but is booked at 2,200, straight after its own run, since it has to end sooner than task 0. The ticket allows this, but a rest can't be relied on to protect a pump.
