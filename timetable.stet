// The ordered table of booked runs. It has at most one for each task, and knows nothing of
// readings.
//
// A booked run may be pulled earlier but never pushed later, so its end is its deadline. Runs that
// are kept in order of deadline fit whenever any order would, so no other order is ever tried.
//
// `asked` is the start that a task asks for, including any rest. It may be in the past, and the
// table doesn't know whether it's safe.

part proofs/timetable

import ./task { Span }

// The clock can't pass this. It leaves room in an Int for the longest safe wait.
pub const last_tick = 1 << 62

// This leaves room in an Int to add any Span.
const max_start = Int.max_value() - (1 << 31)

// A time, in ticks since the kernel started.
pub type Tick = Int where 0 <= it <= max_start

// Tasks are numbered from 0, in the order that they were added.
pub type TaskId = u32

// A task's turn on the processor, from `start` until just before `end()`.
pub data Run { task: TaskId, start: Tick, cost: Span }

pub fn Run.end(self) -> Int { @start + @cost }

// `load` is the total cost of the runs.
pub type Timetable {
  pub readonly now: Tick = 0,
  pub readonly runs: List<Run> = [],
  pub readonly load: Size = 0,
}
  claim is_in_order(@runs, @now)
  claim has_no_task_twice(@runs)
  claim @load == work(@runs) and @runs.size <= @load
  claim @now <= last_tick and @load < 1 << 31

// When a task's run will start, and how many runs were pulled earlier to book it. Its own counts as
// one, if it was placed before the start that it asked for.
pub data Booking { start: Tick, moves: Size }

// Where a new run goes: after this many of the other runs, at this time.
data Spot { after: Size, start: Tick }

pub fn Timetable.new() -> Timetable { Timetable {} }

// Books a task's first run, as soon as it can start without delaying another.
pub fn Timetable.add(edit self, task: TaskId, cost: Span) -> Booking {
  proved require not is_booked(@runs, task) and @load + cost < 1 << 31
  claim @now == old @now and @load == old @load + cost and @runs.size == old @runs.size + 1
  claim @runs.has(Run { task, start: result.start, cost })
  claim result.start <= @now + old @load
  claim result.start == (old self).start_if_added(cost)
  claim none_is_later(old @runs, @runs)
  claim is_fitted_in(Run { task, start: result.start, cost }, old @runs, @runs)
  claim result.moves == count_moved(old @runs, @runs)
  claim only_collisions_pull(task, @now, old @runs, @runs, result)

  // It's out of order at the front, but that's where `move_first` takes the run that it places.
  @runs.insert(0, Run { task, start: @now, cost })
  @load += cost
  move_first(edit @runs, @now, @now)
}

// Moves the clock to the end of the first run, and books its task again, to start by `asked`. If
// that can't be done, it's booked as soon as it can start without delaying another run.
pub fn Timetable.rebook_first(edit self, asked: Int) -> Booking {
  require not @runs.is_empty(), @runs[0].end() <= last_tick, asked <= max_start
  spec first = old @runs[0]

  claim @now == first.end() and @load == old @load and @runs.size == old @runs.size
  claim @runs.has(Run { ..first, start: result.start })
  claim result.start <= max(asked, first.start + @load)
  claim result.start == (old self).start_if_rebooked(asked)
  claim none_is_later((old @runs)[1..], @runs)
  claim result.moves == count_moved((old @runs)[1..], @runs) + Int(result.start < asked)
  claim only_collisions_pull(first.task, asked, old @runs, @runs, result)
  claim if is_free((old @runs)[1..], @now, asked, first.cost) {
    result.start == asked and every other in (old @runs)[1..] { @runs.has(other) }
  }

  claim is_fitted_in(Run { ..first, start: max(asked, result.start) }, (old @runs)[1..], @runs)

  @now = @runs[0].end()
  move_first(edit @runs, @now, asked)
}

// Leaves a task's run where it is if it starts by `asked`, and otherwise brings it forward.
pub fn Timetable.book_by(edit self, task: TaskId, asked: Int) -> Booking {
  proved require is_booked(@runs, task)

  start = @start_of(task)
  if start <= asked { Booking { start, moves: 0 } } else { @bring_forward(task, asked) }
}

// Books a task afresh, in place of a run that starts after `asked`, just as `rebook_first` would.
fn Timetable.bring_forward(edit self, task: TaskId, asked: Int) -> Booking {
  proved require is_booked(@runs, task) and asked < @start_of(task)
  spec before = old @runs[@place_of(task)]
  spec others = runs_except(old @runs, task)

  claim @now == old @now and @load == old @load and @runs.size == old @runs.size
  claim @runs.has(Run { ..before, start: result.start })
  claim every run in @runs { is_booked(old @runs, run.task) }
  claim result.start <= max(asked, @now + @load - before.cost)
  claim result.start == (old self).start_if_brought_forward(task, asked)
  claim result.start <= before.start
  claim none_is_later(old @runs, @runs)
  claim result.moves == count_moved(others, @runs) + Int(result.start < asked)
  claim only_collisions_pull(task, asked, old @runs, @runs, result)
  claim if is_free(others, @now, asked, before.cost) {
    result.start == asked and every other in others { @runs.has(other) }
  }

  claim is_fitted_in(Run { ..before, start: max(asked, result.start) }, others, @runs)

  run = @runs.remove(@place_of(task))
  prove @runs == others

  // Leaving every run where it was is one plan, so the new booking is no later than the old.
  proof no_plan_does_better(others, @now, run, asked, others)

  // As in `add`, it's only at the front until `move_first` has placed it.
  @runs.insert(0, run)
  move_first(edit @runs, @now, asked)
}

// Drops a task's run and returns it. The others stay where they are.
pub fn Timetable.cancel(edit self, task: TaskId) -> Run {
  proved require is_booked(@runs, task)
  claim result.task == task and (old @runs).has(result)
  claim @now == old @now and @load == old @load - result.cost
  claim @runs == runs_except(old @runs, task)

  run = @runs.remove(@place_of(task))
  @load -= run.cost
  run
}

pub fn Timetable.start_of(self, task: TaskId) -> Tick {
  proved require is_booked(@runs, task)

  // The kernel's claims rely on this as well as its code, so it's pinned down here.
  claim every run in @runs {
    if run.task == task { run.start == result }
  }

  @runs[@place_of(task)].start
}

fn Timetable.place_of(self, task: TaskId) -> Size {
  proved require is_booked(@runs, task)

  @runs.find_where(run => run.task == task) else panic("the task is booked")
}

// Moves the clock on through a time in which nothing is booked.
pub fn Timetable.idle_until(edit self, time: Tick) {
  require @now <= time <= last_tick, @runs.is_empty() or time <= @runs[0].start

  @now = time
}

// Gives runs[0] a new start, and moves it to its place among the others. Its old start is ignored.
// Working from the front lets `rebook_first` reuse the finished run's slot, so it never allocates,
// and only shifts the runs that end up ahead of the new one. It's inline because a call would add
// about 7% to a run on a small table.
inline fn move_first(edit runs: [Run], now: Tick, asked: Int) -> Booking {
  require runs.size > 0
  proved require is_in_order(runs[1..], now) and has_no_task_twice(runs)
  proved require now <= last_tick and work(runs) < 1 << 31 and asked <= max_start
  spec others = (old runs)[1..]

  claim is_in_order(runs, now) and has_no_task_twice(runs) and work(runs) == work(old runs)
  claim runs.has(Run { ..(old runs)[0], start: result.start })
  claim result.start <= max(asked, now + work(others))
  claim result.start == find_spot(others, now, (old runs)[0].cost, asked).start
  claim none_is_later(others, runs)
  claim result.moves == count_moved(others, runs) + Int(result.start < asked)
  claim only_collisions_pull((old runs)[0].task, asked, others, runs, result)
  claim if is_free(others, now, asked, (old runs)[0].cost) {
    result.start == asked and every other in others { runs.has(other) }
  }

  claim is_fitted_in(Run { ..(old runs)[0], start: max(asked, result.start) }, others, runs)

  first = runs[0]
  spot = find_spot(runs[1..], now, first.cost, asked)
  runs.copy_items(1, 0, spot.after)
  runs[spot.after] = Run { ..first, start: spot.start }
  pulled = pull_before(edit runs[..spot.after], now, spot.start)

  // The new run's place is its place in order of deadline.
  spec placed = Run { ..first, start: max(asked, spot.start) }
  prove every i in 0..spot.after { others[i].end() <= placed.end() }
  prove every i in spot.after..others.size { others[i].end() > placed.end() }
  proof count_of_stretch(others, run => run.end() <= placed.end(), 0, spot.after)

  // The runs ahead of a free slot already end in time, so none is pulled.
  prove if is_free(others, now, asked, first.cost) {
    spot.start == asked and every i in 0..spot.after { runs[i] == others[i] }
  } by {
    work_fits(others, now)
    prove every i in 0..spot.after { others[i].end() <= asked }
    prove spot.start == asked
    prove every i in 0..spot.after { runs[i] == others[i] } by {
      if spot.after > 0 { prove others[spot.after - 1].end() <= spot.start }
    }
  }

  prove every i in spot.after..others.size { runs[i + 1] == others[i] }

  // The runs that moved are the last few ahead of the new one.
  spec first_pulled = spot.after - pulled
  prove every i in 0..first_pulled { runs.has(others[i]) }
  prove every i in first_pulled..spot.after { not runs.has(others[i]) }
  prove every i in spot.after..others.size { runs.has(others[i]) }
  proof count_of_stretch(others, run => not runs.has(run), first_pulled, spot.after)

  // Each run that moved ends just as the next one starts.
  prove every i in first_pulled..spot.after { runs[i].end() == runs[i + 1].start }
  prove if spot.start < asked {
    spot.after < others.size and runs[spot.after].end() == runs[spot.after + 1].start
  }

  Booking { start: spot.start, moves: pulled + Int(spot.start < asked) }
}

// The new run goes ahead of the first run that both ends after it has to and leaves room for it.
fn find_spot(others: [Run], now: Tick, cost: Span, asked: Int) -> Spot {
  proved require now <= last_tick and work(others) < 1 << 31 and asked <= max_start
  claim result.after <= others.size
  claim now + work(others[..result.after]) <= result.start <= max(asked, now + work(others))
  claim every i in 0..result.after { not goes_ahead_of(others, i, now, cost, asked) }

  spec wanted = max(asked, now + work(others[..result.after]))
  claim if result.after == others.size {
    result.start == wanted
  } else {
    goes_ahead_of(others, result.after, now, cost, asked)
      and result.start == min(wanted, others[result.after].start - cost)
  }

  // This is when the runs so far would end, if they were all pulled as early as they can go.
  var soonest: Int = now
  for after, run in others {
    if run.end() - cost > asked and run.start - cost >= soonest {
      return Spot { after, start: min(max(asked, soonest), run.start - cost) }
    }

    soonest += run.cost
  }

  Spot { after: others.size, start: max(asked, soonest) }
}

// Pulls runs just early enough that they all end by `time`, and returns how many it moved.
fn pull_before(edit runs: [Run], now: Tick, time: Tick) -> Size {
  proved require is_in_order(runs, now) and now + work(runs) <= time
  claim is_in_order(runs, now) and work(runs) == work(old runs)
  claim every i, run in runs { run.end() <= time and is_no_later(run, (old runs)[i]) }
  claim result <= runs.size
    and every i, run in runs { (run == (old runs)[i]) == (i < runs.size - result) }

  claim if every run in old runs { run.end() <= time } { runs == old runs }
  claim every i, run in runs {
    run.end() == min((old runs)[i].end(), if i + 1 < runs.size { runs[i + 1].start } else { time })
  }

  var limit: Int = time, at = runs.size
  while at > 0 and runs[at - 1].end() > limit {
    invariant 0 <= at <= runs.size and now + work((old runs)[..at]) <= limit <= time

    // The runs from `at` on have been pulled, and now lie between `limit` and `time`.
    invariant every i in at..runs.size {
      limit <= runs[i].start and runs[i].end() <= time and is_no_later(runs[i], (old runs)[i])
    }

    invariant every j in at..runs.size {
      every i in at..j { runs[i].end() <= runs[j].start }
    }

    invariant limit == if at < runs.size { runs[at].start } else { time }

    at -= 1
    limit -= runs[at].cost
    runs[at].start = limit
  }

  runs.size - at
}

pub proof fn sooner_is_never_booked_later(table: Timetable, sooner: Int, later: Int) {
  require table.runs.size > 0, table.runs[0].end() <= last_tick, sooner <= later <= max_start

  claim table.start_if_rebooked(sooner) <= table.start_if_rebooked(later)
}

spec fn goes_ahead_of(others: [Run], at: Int, now: Int, cost: Int, asked: Int) -> Bool {
  others[at].end() > asked + cost and now + work(others[..at]) + cost <= others[at].start
}

pub spec fn Timetable.start_if_rebooked(self, asked: Int) -> Int {
  find_spot(@runs[1..], @runs[0].end(), @runs[0].cost, asked).start
}

pub spec fn Timetable.start_if_added(self, cost: Span) -> Int {
  find_spot(@runs, @now, cost, @now).start
}

pub spec fn Timetable.start_if_brought_forward(self, task: TaskId, asked: Int) -> Int {
  require is_booked(@runs, task)

  find_spot(runs_except(@runs, task), @now, @runs[@place_of(task)].cost, asked).start
}

pub spec fn runs_except(runs: [Run], task: Int) -> [Run] {
  at = runs.find_where(run => run.task == task) else return runs
  runs.without(at)
}

pub spec fn work(runs: [Run]) -> Int { runs.sum(run => run.cost) }

// No run starts before `now`, and each ends before any later one starts.
pub spec fn is_in_order(runs: [Run], now: Int) -> Bool {
  (every run in runs { now <= run.start }) and every j in 0..runs.size {
    every i in 0..j { runs[i].start + runs[i].cost <= runs[j].start }
  }
}

pub spec fn has_no_task_twice(runs: [Run]) -> Bool {
  every j in 0..runs.size {
    every i in 0..j { runs[i].task != runs[j].task }
  }
}

pub spec fn is_booked(runs: [Run], task: Int) -> Bool {
  any run in runs { run.task == task }
}

pub spec fn is_no_later(run: Run, before: Run) -> Bool {
  run.task == before.task and run.cost == before.cost and run.start <= before.start
}

// Each run of `before` is still booked, at the same time or earlier.
pub spec fn none_is_later(before: [Run], after: [Run]) -> Bool {
  every booked in before {
    any run in after { is_no_later(run, booked) }
  }
}

// Whether `after` is `others` with `new` put among them, and nothing moved further than it has
// to be. The runs go in the order of the ends that they asked for, with the new one last in a tie.
pub spec fn is_fitted_in(new: Run, others: [Run], after: [Run]) -> Bool {
  place = others.count(run => run.end() <= new.end())
  is_as_late_as_possible(others[..place] + [new] + others[place..], after)
}

// Each run starts when it wanted to, or else just in time to end as the next one starts.
pub spec fn is_as_late_as_possible(wanted: [Run], runs: [Run]) -> Bool {
  runs.size == wanted.size and every i, run in runs {
    is_no_later(run, wanted[i])
      and (run.start == wanted[i].start or (i + 1 < runs.size and run.end() == runs[i + 1].start))
  }
}

// Whether `task` starts no sooner than `asked`, and each other run is where it was in `before`,
// unless a collision pulled it and `booking` counts a move.
spec fn only_collisions_pull(
  task: TaskId,
  asked: Int,
  before: [Run],
  after: [Run],
  booking: Booking,
) -> Bool {
  every run in after {
    (if run.task == task { run.start >= asked } else { before.has(run) })
      or (booking.moves > 0 and is_blocked(run, after))
  }
}

// Whether `run` couldn't start a tick later without a collision.
pub spec fn is_blocked(run: Run, runs: [Run]) -> Bool {
  any next in runs { next.start == run.end() }
}

// Whether a run could start at `start` without a collision.
pub spec fn is_free(runs: [Run], now: Int, start: Int, cost: Int) -> Bool {
  now <= start and every run in runs { run.end() <= start or start + cost <= run.start }
}

// How many runs of `before` are no longer where they were.
pub spec fn count_moved(before: [Run], after: [Run]) -> Int {
  before.count(run => not after.has(run))
}

// Whether `plan` gives each of `others` a start that's no later, so as to leave room for `new`. The
// starts can be in any order, but none is before `now`.
pub spec fn is_plan(plan: [Run], others: [Run], new: Run, now: Int) -> Bool {
  plan.size == others.size
    and (every i, run in plan { now <= run.start and is_no_later(run, others[i]) })
    and now <= new.start
    and are_separate(plan + [new])
}

pub spec fn are_separate(runs: [Run]) -> Bool {
  every j in 0..runs.size {
    every i in 0..j {
      runs[i].end() <= runs[j].start or runs[j].end() <= runs[i].start
    }
  }
}
