import random

// Task 0 is about to run from tick 0, and each pair is another task's start and cost.
fn table_of(first_cost: Span, others: [(Int, Int)]) -> Timetable {
  var runs: List<Run> = [Run { task: 0, start: 0, cost: first_cost }]
  for (start, cost) in others {
    if start < runs[runs.size - 1].end() { panic("a test's runs overlap") }
    runs.push(Run { task: u32(runs.size), start, cost })
  }

  Timetable { runs, load: Span(runs.sum(run => run.cost)) }
}

fn Timetable.layout(self) -> Text { @runs.map(run => "{run.task}@{run.start}").join(" ") }

test "new tasks queue up from now" {
  var table = Timetable.new()
  for task, cost in [3, 5, 2] { expect table.add(u32(task), cost).moves == 0 }
  expect table.layout() == "0@0 1@3 2@8"
  expect table.load == 10
}

test "a run that fits a gap exactly moves nothing" {
  var table = table_of(5, [(10, 10), (25, 10)])
  expect table.rebook_first(20) == Booking { start: 20, moves: 0 }
  expect table.layout() == "1@10 0@20 2@25"
}

test "a run that collides with a later one goes just ahead of it" {
  var table = table_of(5, [(20, 10)])
  expect table.rebook_first(22) == Booking { start: 15, moves: 1 }
  expect table.layout() == "0@15 1@20"
}

test "a collision pulls a chain of runs, as far as the first gap that absorbs it" {
  var table = table_of(5, [(10, 5), (30, 5), (36, 5)])
  expect table.rebook_first(38) == Booking { start: 38, moves: 2 }
  expect table.layout() == "1@10 2@28 3@33 0@38"
}

test "a long chain is pulled just far enough, and the runs ahead of it stay put" {
  length = each(9, 100, 3000)
  var table = table_of(5, [(100, 10)] + List.filled_by(length, at => (200 + 10 * at, 10)))
  end = 200 + 10 * length
  expect table.rebook_first(end - 3) == Booking { start: end - 3, moves: length }

  chain = List.filled_by(length, at => 197 + 10 * at)
  expect table.runs.map(run => Int(run.start)) == [100] + chain + [end - 3]
}

test "of two runs that have to end together, the older booking goes first" {
  var table = table_of(5, [(20, 5)])
  expect table.rebook_first(20) == Booking { start: 20, moves: 1 }
  expect table.layout() == "1@15 0@20"
}

test "a run that can't be in time gets the soonest start that delays nothing" {
  var table = table_of(5, [(7, 10), (40, 5)])
  expect table.rebook_first(each(-100, 0, 6, 14)) == Booking { start: 15, moves: 1 }
  expect table.layout() == "1@5 0@15 2@40"
}

// Whether some order of these runs, from `now`, starts each one no later than it says.
fn any_order_fits(runs: [Run], now: Int) -> Bool {
  for at, run in runs {
    if now <= run.start and any_order_fits(runs[..at] + runs[at + 1..], now + run.cost) {
      return true
    }
  }

  runs.is_empty()
}

// Checks one booking against the rules, and against a search of every order.
fn check_rebooking(before: Timetable, asked: Int) {
  var table = copy before
  booking = table.rebook_first(asked)
  first = before.runs[0]
  others = before.runs[1..]

  var soonest = first.end()
  while not any_order_fits(others + [Run { ..first, start: soonest }], first.end()) { soonest += 1 }
  expect if soonest <= asked { booking.start <= asked } else { booking.start == soonest }

  expect table.runs.size == before.runs.size
    and table.runs.has(Run { ..first, start: booking.start })
  expect table.now == first.end() and table.runs[0].start >= table.now
  for at in 1..table.runs.size { expect table.runs[at - 1].end() <= table.runs[at].start }

  expect booking.moves == others.count(run => not table.runs.has(run)) + Int(booking.start < asked)
  for wanted in others + [Run { ..first, start: max(asked, soonest) }] {
    at = table.runs.find_where(run => run.task == wanted.task) else panic("a run was lost")
    run = table.runs[at]
    expect run.start <= wanted.start and run.cost == wanted.cost

    // A run is only moved as far as it has to be, so it then touches the next.
    expect run.start == wanted.start or run.end() == table.runs[at + 1].start
  }
}

test "every small table agrees with a search of every order" {
  var others = List<(Int, Int)>(), end = 2
  for _ in 0..3 {
    start = end + each(0, 1, 3)
    cost = each(1, 3)
    others.push((start, cost))
    end = start + cost
  }

  for asked in 0..end + 2 { check_rebooking(table_of(2, others), asked) }
}

type SmallCost = Int where 1 <= it <= 6
type FewCosts = List<SmallCost> where 1 <= it.size <= 5
type SmallWait = Int where -5 <= it <= 40

test "a busy table agrees with a search of every order" (costs: FewCosts, waits: List<SmallWait>) {
  var table = Timetable.new()
  for task, cost in costs { _ = table.add(u32(task), cost) }
  for wait in waits {
    asked = table.runs[0].start + wait
    check_rebooking(table, asked)
    _ = table.rebook_first(asked)
  }
}

// The table forgets what a run asked for once it has been pulled, and so does the proof.
test "a run is late only if no order could meet the starts that were first asked for" (
  costs: FewCosts,
  waits: List<SmallWait>,
) {
  var table = Timetable.new(), wanted = List<Run>()
  for task, cost in costs {
    wanted.push(Run { task: u32(task), start: table.add(u32(task), cost).start, cost })
  }

  for wait in waits {
    first = table.runs[0]
    asked = max(first.start + wait, 0)
    wanted[first.task].start = asked
    booking = table.rebook_first(asked)
    expect (booking.start <= asked) == any_order_fits(wanted, first.end())
    wanted[first.task].start = max(asked, booking.start)
  }
}

// If any order of these runs fits, the order of their deadlines does. This is quick enough for
// large tables.
fn deadline_order_fits(runs: [Run], now: Int) -> Bool {
  var time = now
  for run in runs.sorted_by(run => run.end()) {
    if time > run.start { return false }
    time += run.cost
  }

  true
}

test "in a large table, pulling never causes a late run or moves a task's first" (seed: u32) {
  var rng = random.new(seed), table = Timetable.new(), wanted = List<Run>(), has_run = Set<u32>()
  longest_wait = 1 + rng.below(4000)
  for _ in 0..400 {
    if wanted.is_empty() or rng.below(4) == 0 {
      task = u32(wanted.size)
      cost = 1 + rng.below(20)
      wanted.push(Run { task, start: table.add(task, cost).start, cost })
      continue
    }

    first = table.runs[0]
    if not has_run.has(first.task) { expect first == wanted[first.task] }
    has_run.add(first.task)

    asked = first.start + rng.below(longest_wait)
    wanted[first.task].start = asked
    booking = table.rebook_first(asked)
    expect (booking.start <= asked) == deadline_order_fits(wanted, first.end())
    wanted[first.task].start = max(asked, booking.start)
  }
}
