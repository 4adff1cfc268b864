// The lemmas behind the timetable's claims.

part of timetable

// No other way of booking the runs, in any order, could give the new one a start that's in time
// when `find_spot` doesn't, or a sooner one when both are late.
pub proof fn no_plan_does_better(others: [Run], now: Tick, new: Run, asked: Int, plan: [Run]) {
  require is_in_order(others, now) and is_plan(plan, others, new, now)
  require now <= last_tick and work(others) < 1 << 31 and asked <= max_start

  claim find_spot(others, now, new.cost, asked).start <= max(asked, new.start)

  // The plan has to fit the new run, and every run that's due before it, by its deadline.
  deadline = max(asked, new.start) + new.cost
  due = others.find_where(run => run.end() > deadline) else others.size
  plan_fits(plan, others, new, now, due, deadline)

  // It has to fit the next run too, so there's room to go ahead of that one.
  if due < others.size {
    plan_fits(plan, others, new, now, due + 1, others[due].end())
    prove goes_ahead_of(others, due, now, new.cost, asked)
  }
}

// Two tables differ only in when one task starts. If the second brings it forward to `later`, it
// lands no earlier than the first would for a sooner start, or has it already by then.
pub proof fn sooner_is_never_brought_forward_later(
  first: Timetable,
  second: Timetable,
  task: TaskId,
  sooner: Int,
  later: Int,
) {
  require is_booked(first.runs, task) and is_booked(second.runs, task)
  require first.now == second.now and first.load == second.load
  require runs_except(first.runs, task) == runs_except(second.runs, task)
  require sooner <= later <= max_start

  spec landing = second.start_if_brought_forward(task, later)

  claim first.start_if_brought_forward(task, sooner) <= landing
  claim if first.start_of(task) <= later { first.start_of(task) <= landing }
}

proof fn plan_fits(plan: [Run], others: [Run], new: Run, now: Int, count: Int, deadline: Int) {
  require is_plan(plan, others, new, now) and 0 <= count <= others.size
  require new.end() <= deadline and every i in 0..count { others[i].end() <= deadline }

  claim now + work(others[..count]) + new.cost <= deadline

  separate_runs_fit(plan[..count] + [new], now, deadline)
}

// Runs that don't overlap, in whatever order, take no more time than the stretch that holds them.
proof fn separate_runs_fit(runs: [Run], from: Int, to: Int) {
  require from <= to and are_separate(runs)
  require every run in runs { from <= run.start and run.end() <= to }
  decreases runs.size

  claim from + work(runs) <= to

  if runs.size > 0 {
    last = last_to_start(runs)
    separate_runs_fit(runs.without(last), from, runs[last].start)
  }
}

spec fn last_to_start(runs: [Run]) -> Int {
  claim if runs.size > 0 {
    0 <= result < runs.size and every run in runs { run.start <= runs[result].start }
  }

  if runs.size <= 1 { return 0 }
  earlier = last_to_start(runs[..runs.size - 1])
  if runs[earlier].start > runs[runs.size - 1].start { earlier } else { runs.size - 1 }
}

// The laws about plans would say nothing if there were none. This one swaps the other two runs.
pub proof fn a_plan_may_change_the_order() {
  spec early = Run { task: 1, start: 20, cost: 5 }
  spec late = Run { task: 2, start: 30, cost: 5 }
  spec plan = [Run { ..early, start: 15 }, Run { ..late, start: 5 }]

  claim is_plan(plan, [early, late], Run { task: 0, start: 10, cost: 5 }, 5)
}

// The runs ahead of each one fit between `now` and its start.
proof fn work_fits(runs: [Run], now: Int) {
  require is_in_order(runs, now)

  claim every i, run in runs { now + work(runs[..i]) <= run.start }
}

proof fn count_of_stretch(runs: [Run], is_counted: fn(Run) -> Bool, from: Int, to: Int) {
  require 0 <= from <= to <= runs.size
  require every i, run in runs { is_counted(run) == (from <= i < to) }

  claim runs.count(is_counted) == to - from

  if runs.size > 0 {
    count_of_stretch(
      runs[..runs.size - 1],
      is_counted,
      min(from, runs.size - 1),
      min(to, runs.size - 1),
    )
  }
}
