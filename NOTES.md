# Notes

## Open questions
None.

## Rules that must always hold
1. Booked runs never overlap.
2. Resolving a collision only ever moves a run earlier, no further than the order of deadlines needs, and never into the past. It costs no task its booking.
3. With other inputs equal, a reading nearer its limit never earns a longer wait, whether after its run or after a change. The other tasks' bookings count among those inputs. A change never asks for a later start for the nearer reading. But by rule 10, if the farther reading was already booked earlier, it may stay there.
4. If a run or a change leaves its task's next run past what the judged reading allows, it raises an alarm immediately. A run that can be booked in time, after its task's rest and in any order that delays no other booking, raises none, unless its task had no reading.
5. If a run is judged, when it's completed or by a change, and there's no alarm, then a value that keeps to the drift bound in force at each moment is within its limits until the task's next run ends, unless the task is changed, paused or removed first.
6. There is always room for the fallback rate: a task that can still wait a whole fallback period is always booked in time.
7. The report's counts are what really happened. Each task's count and last alarm are just those returned for it, and the counts add up to the overall count.
8. A run with no reading never earns a longer wait than the task's most recent reading would have with its present settings, nor longer than the fallback period.
9. A new task is refused as never on time exactly when there's room for it, its rest isn't too long, and no reading could get it booked in time, even alone. A change is never refused because of its task's rest.
10. A change, pause, resume or removal never makes any booking later, or takes away another task's.
11. A paused task can always be resumed, and time spent paused or removed saves no runs.
12. Unless a collision pulls it earlier, or it's a first run, no run starts before its task's rest is over.

## Other rules
Readings and alarms:
- One drift bound covers both directions, and holds whatever the task's device is doing. It's a rate, so 100 in a minute also means at most 10 in six seconds.
- A value exactly on a limit is within its limits, but has no safe wait, so its alarm is `late`.
- `late` is counted from the latest safe start to the booking, whatever the rest. So a rest that outlasts the safe wait raises no alarm if a collision pulls the run back in time.
- A task that's late or outside its limits asks to run again as soon as its rest is over. So one that stays outside runs, and raises an alarm, as often as its rest and the table allow.
- After a missed reading, the wait is counted from that run's start, and the only alarm is one `no_reading`, whether or not the wait was met. The most recent reading may be outside the limits, and stands through any number of missed ones, so a sensor that dies near a limit keeps its task as busy as its rest allows.

Bookings:
- A run that can't start by the time that it asks for gets the soonest start that delays no other. So does a first run.
- In a collision the earlier deadline goes first, even if the other order would move less, so a short run can be pulled by nearly the whole length of a long one. In a tie, the older booking goes first.
- A run that was pulled earlier stays there, and counts as due at its new time. So room that's freed by a pause, a removal or a change can go unused, even where it would have avoided an alarm.
- A task's rest is 0 if none is given, never changes, and takes no room in the fallback period.

Changes, pauses and removals:
- A change, pause, resume or removal acts at the kernel's present time. A pause or removal moves no other run.
- A change keeps the task's cost and rest. If the rest no longer suits it, the task may be late on every run, with an alarm each time.
- New limits and a faster drift bound apply at once. Until its next reading, a task is judged by the fastest bound that it has had since its most recent one, through any missed readings and pauses.
- A change counts the wait from the start of the last run, and the rest from its end, so it can be `late` however long the safe wait is. If the task is booked by the start that it now asks for, nothing moves. Otherwise it's booked afresh, as after a run.
- A change's alarm has the present time. It counts even if the run had already raised one, or the settings are the same as before.
- A task that's paused, or hasn't run since it was added or resumed, just takes a change's settings, with no move or alarm.
- A paused task keeps its number, its alarms and its most recent reading. Pausing a paused task, or resuming an active one, succeeds and changes nothing.
- An active or a paused task can be removed. Its number is never given again, and its small record stays in the report, with its alarms, for as long as the kernel lasts.

Refusals, where a call gives the first that applies:
- A new task is refused as `no_fallback_room`, counting the paused tasks too, then as `RestTooLong`, which is a type of its own and not a `Refusal`, and then as `never_on_time`. An exact fit passes each of those. After 2^32 tasks, it's refused as `out_of_numbers`.
- A change, pause, resume or removal is refused as `no_such_task` if the number was never issued or has been removed. A change is then refused as `never_on_time` by its new settings alone, even while a faster bound is still in force.
- `complete` is refused as `not_next` for any run but the next, and then as `end_of_time` if the run would end after the clock's last tick, which is 2^62.
- `idle_until` is refused as `in_the_past`, then as `run_is_due` if a run is booked to start before that time, and then as `end_of_time`.

The report:
- A booking counts as moved each time that a collision pulls it earlier. So does a new one that gets an earlier start than it asked for. Giving up an old booking in a change isn't a move.
- The fixed rate that runs are saved against starts with each task's first run, where that really happens, and counts only runs that would have ended. It stops at a pause or removal, keeping those, and starts again with the first run after a resume. Runs saved can be negative.
- Each task's count of alarms and its last alarm start at 0 and none, and a good run clears neither.
- Each call of `report` allocates its lists of tasks.
