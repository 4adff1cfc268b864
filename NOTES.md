# Notes

## Open questions
- **What is the fallback rate?** SPEC.md only says to keep room for one. Here it is one period for the whole kernel, within which every task can run once. It is also the fixed rate that "runs saved" is measured against.
- **What happens to a run that can't be booked in time?** After the alarm, it gets the soonest start that delays no other run. It doesn't drop to the fallback rate, since a worse reading would then earn a longer wait. The price is that a task that stays outside its limits runs, and raises an alarm, as often as the table has room. README.md's heater would do that 4,500 times an hour, where the fallback rate takes 720.
- **Who keeps the time?** SPEC.md's tasks are simulated, so the kernel reads no clock, and takes each run to happen just when it was booked. A caller with real hardware has to count its wake-up delay in each task's cost. A run that the caller oversleeps raises no alarm. The alternative is for `complete` to take the real time.
- **Should a failed sensor ever lengthen the wait?** With no reading, a task raises an alarm and waits a whole fallback period, even if its last reading was near a limit or past it. README.md's heater goes from a wait of 0.8 s to 5 s. The alternative is to keep the shorter wait until there's a reading again.
- **Should `add` refuse a task that it can't keep safe?** It only checks that the costs fit in the fallback period. So it accepts a task whose value could cross its whole range before its first run, with no alarm, and one for which even the best reading is late, which then alarms on every run. The alternative is to refuse a task whose longest safe wait is under the fallback period.
- **Should the report list every broken promise?** `complete` returns each alarm, but the report keeps only their number and the last, so one task's alarms hide another's from a caller who reads only the report. The alternative is to keep the last alarm of each task.

## Rules that must always hold
1. Booked runs never overlap.
2. Resolving a collision only ever moves a run earlier, no further than the order of deadlines needs, and never into the past. No task loses its booking.
3. With other inputs equal, a reading nearer its limit never earns a longer wait.
4. A run that can't be booked in time raises an alarm immediately. One that can be, in any order that delays no other booking, raises none, unless its task had no reading.
5. Unless there was an alarm, a value that keeps to its drift bound is still within its limits when its next run ends.
6. There is always room for the fallback rate: a task that can wait a whole fallback period is always booked in time.
7. The report's counts are what really happened.

## Other rules
- A value exactly on a limit is within its limits, but has no safe wait, so its alarm is `late`.
- One drift bound covers both directions, and holds whatever the task's device is doing. It's a rate, so 100 in a minute also means at most 10 in six seconds.
- In a collision the earlier deadline goes first, even if the other order would move less. So a short run can be pulled by nearly the whole length of a long one.
- Of two runs that have to end at the same tick, the older booking goes first.
- A run that was pulled earlier stays there, even if the room behind it becomes free.
- A task's first run is booked as soon as there's room, and raises no alarm, as there's no reading yet.
- A booking counts as moved each time that a collision pulls it earlier. So does a new one that gets an earlier start than it asked for.
- The fixed rate that runs are saved against starts with each task's first run, and counts only runs that would have ended. Runs saved can be negative.
- If a call could be refused for two reasons, and one is `end_of_time`, it gives the other.
- A task can't be changed or removed.
