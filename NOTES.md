# Notes

## Open questions
None.

## Rules that must always hold
1. Booked runs never overlap.
2. Resolving a collision only ever moves a run earlier, no further than the order of deadlines needs, and never into the past. It costs no task its booking.
3. With other inputs equal, a reading nearer its limit never earns a longer wait, whether after its run or after a change. The other tasks' bookings count among those inputs. A change never asks for a later start for the nearer reading. But by rule 10, if the farther reading was already booked earlier, it may stay there.
4. If a run or a change leaves its task's next run past what the judged reading allows, it raises an alarm immediately. A run that can be booked in time, after its task's rest and in any order that delays no other booking, raises none, unless its task had no reading.
5. If a run is judged, when it's completed or by a change, and there's no alarm, then a value that keeps to the drift bound in force at each moment is within its limits until the task's next run ends, unless the task is changed, paused or removed first.
6. There is always room for the fallback rate: a task that can still wait a whole fallback period is always booked in time.
7. The report's counts are what really happened. Each task's count and last alarm are just those returned for it, and the counts add up to the overall count.
8. A run with no reading never earns a longer wait than the task's most recent reading would have with its present settings, nor longer than the fallback period.
9. A new task is refused as never on time exactly when there's room for it, its rest isn't too long, and no reading could get it booked in time, even alone. A change is never refused because of its task's rest.
10. A change, pause, resume or removal never makes any booking later, or takes away another task's.
11. A paused task can always be resumed, and time spent paused or removed saves no runs.
12. Unless a collision pulls it earlier, or it's a first run, no run starts before its task's rest is over.

## Other rules
- The fallback rate is one period for the whole kernel, within which every task can run once. It's also the fixed rate that runs are saved against.
- A task that's late or outside its limits asks to run again as soon as its rest is over. If there's no room by then, it gets the soonest start that delays no other run. So one that stays outside runs, and raises an alarm, as often as its rest and the table allow.
- A task's rest is given when it's added, is from 0 to 2^31 - 1 ticks, and never changes. It's 0 if none is given.
- After each run, with or without a reading, a task asks for the later of two starts: the one that its wait gives, and the end of that run plus its rest. A collision can pull that earlier, even into the rest, which counts as a move.
- A collision never delays a run to keep its rest, and can cut every rest short. So a rest is no cap on how often a task runs.
- A rest doesn't give way to a shorter safe wait, so the value may pass a limit, but never silently.
- A rest doesn't change what's safe. `late` is counted from the latest safe start to the booking, so a rest that outlasts the safe wait raises it, unless a collision pulls the new run back in time.
- A rest takes no room in the fallback period, but a task's own cost and rest have to fit in it. Exactly equal is allowed. That refusal comes after `no_fallback_room`, and before any other.
- A rest is given by `add_with_rest`, and refused as `RestTooLong`. It isn't a field of `Task` or a case of `Refusal`, since either would stop some callers' programs from compiling.
- The kernel reads no clock, and takes each run to happen just when it was booked. A run that the caller oversleeps raises no alarm.
- A run with no reading asks for the shorter of the fallback period and the safe wait of its task's most recent reading, counted from this run's start, unless its rest ends later. That reading may be outside the limits, and stands through any number of missed ones, so a sensor that dies near a limit keeps its task as busy as its rest allows. A task that has never had a reading asks for the fallback period.
- That request is booked like any other. Its alarm is one `no_reading`, whether or not it was met.
- A new task is refused as never on time if its longest safe wait, over all readings, is less than its own cost and rest. Exactly equal is accepted, and so is a wait that's merely under the fallback period. If the task also wouldn't fit in that period, the refusal is `no_fallback_room`.
- Each task is accepted on its own, so tasks that are each accepted may be late together, even on every run.
- The report gives each task's number of alarms and the last of them, as well as the overall ones. They start at 0 and none, and a good run clears neither.
- A value exactly on a limit is within its limits, but has no safe wait, so its alarm is `late`.
- One drift bound covers both directions, and holds whatever the task's device is doing. It's a rate, so 100 in a minute also means at most 10 in six seconds.
- In a collision the earlier deadline goes first, even if the other order would move less. So a short run can be pulled by nearly the whole length of a long one.
- Of two runs that have to end at the same tick, the older booking goes first.
- A run that was pulled earlier stays there, even if the room behind it becomes free, as after a pause, a removal or a change. It counts as due at its new time, so freed room can go unused even where it would have avoided an alarm.
- A task's first run, after it's added or resumed, is booked as soon as there's room, waits for no rest, and raises no alarm.
- A booking counts as moved each time that a collision pulls it earlier. So does a new one that gets an earlier start than it asked for.
- The fixed rate that runs are saved against starts with each task's first run, where that really happens, and counts only runs that would have ended. It stops at a pause or removal, keeping those, and starts again with the first run after a resume. Runs saved can be negative.
- If a call could be refused for two reasons, and one is `end_of_time`, it gives the other.
- A change, pause, resume or removal acts at the kernel's present time. If the number was never issued or has been removed, it's refused as `no_such_task`, before any other refusal.
- A change gives a task new limits and a new drift bound, and keeps its cost and rest. It's refused as never on time exactly when a new task with those settings, the same cost and no rest would be, even while a faster bound is still in force. So the task may then be late on every run, with an alarm each time.
- New limits and a faster drift bound apply at once. A slower one applies from the task's next reading. Until then the task is judged by the fastest bound that it has had since its most recent reading, through any missed readings and pauses.
- A change judges the task's last run again. It asks for the start that it would have with these settings, counted from that run's start, and with the rest counted from that run's end. If the task is booked by then, nothing moves. Otherwise it's booked afresh, as after a run, so giving up its old booking isn't a move.
- The change returns the alarm, if any, that the run would raise with these settings and that booking. It has the present time, and counts even if the run had already raised one, or the settings are the same as before. It can be `late` however long the safe wait is, since most or all of that may have passed.
- A task that's paused, or hasn't run since it was added or resumed, just takes a change's settings, with no move or alarm.
- A pause drops the task's booking and ends its promise, and moves nothing. The task keeps its number, its alarms, its most recent reading and its room in the fallback period. Pausing a paused task, or resuming an active one, succeeds and changes nothing.
- A removal is a pause for good, of an active or a paused task, and frees its room. Its number is never given again, and it stays in the report, with its alarms, for as long as the kernel lasts.
- Numbers are 32-bit, so after 2^32 tasks `add` is refused as `out_of_numbers`, if nothing else refuses it.
- The report says whether each task is active, paused or removed.
