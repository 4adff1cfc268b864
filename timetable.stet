// The ordered table of booked runs. It has one run for each task, and knows nothing of readings.
//
// A booked run may be pulled earlier but never pushed later, so its end is its deadline. Runs that
// are kept in order of deadline fit whenever any order would, so no other order is ever tried.

import ./task { Span }

// The clock can't pass this. It leaves room in an Int for the longest safe wait.
pub const last_tick = 1 << 62

// A time, in ticks since the kernel started. The limit leaves room to add a Span.
pub type Tick = Int where 0 <= it <= Int.max_value() - (1 << 31)

// Tasks are numbered from 0, in the order that they were added.
pub type TaskId = u32

// A task's turn on the processor, from `start` until just before `end()`.
pub data Run { task: TaskId, start: Tick, cost: Span }

pub fn Run.end(self) -> Int { @start + @cost }

// `load` is the total cost of the runs.
pub type Timetable {
  pub readonly now: Tick = 0,
  pub readonly runs: List<Run> = [],
  pub readonly load: Size = 0,
}

// When a new run will start, and how many of the other runs were pulled earlier to make room.
pub data Booking { start: Tick, pulled: Size }

// Where a new run goes: after this many of the other runs, at this time.
data Spot { after: Size, start: Tick }

pub fn Timetable.new() -> Timetable { Timetable {} }

// Books a new task's first run, as soon as it can start without delaying another.
pub fn Timetable.add(edit self, task: TaskId, cost: Span) -> Booking {
  @runs.insert(0, Run { task, start: @now, cost })
  @load += cost
  move_first(edit @runs, @now, @now)
}

// Moves the clock to the end of the first run, and books its task again, to start by `latest`. If
// that can't be done, it's booked as soon as it can start without delaying another run.
pub fn Timetable.rebook_first(edit self, latest: Int) -> Booking {
  require not @runs.is_empty()

  @now = @runs[0].end()
  move_first(edit @runs, @now, latest)
}

// Moves the clock on through a time in which nothing is booked.
pub fn Timetable.idle_until(edit self, time: Tick) {
  require @now <= time, @runs.is_empty() or time <= @runs[0].start

  @now = time
}

// Gives runs[0] a new start, and moves it to its place among the others.
fn move_first(edit runs: [Run], now: Tick, latest: Int) -> Booking {
  first = runs[0]
  spot = find_spot(runs[1..], now, first.cost, latest)
  runs.copy_items(1, 0, spot.after)
  runs[spot.after] = Run { ..first, start: spot.start }
  Booking { start: spot.start, pulled: pull_before(edit runs[..spot.after], spot.start) }
}

// The new run goes ahead of the first run that both ends after it has to and leaves room for it.
fn find_spot(others: [Run], now: Tick, cost: Span, latest: Int) -> Spot {
  // This is when the runs so far would end, if they were all pulled as early as they can go.
  var soonest: Int = now
  for after, run in others {
    if run.end() - cost > latest and run.start - cost >= soonest {
      return Spot { after, start: min(max(latest, soonest), run.start - cost) }
    }

    soonest += run.cost
  }

  Spot { after: others.size, start: max(latest, soonest) }
}

// Pulls runs just early enough that they all end by `time`, and returns how many it moved.
fn pull_before(edit runs: [Run], time: Tick) -> Size {
  var limit: Int = time, at = runs.size
  while at > 0 and runs[at - 1].end() > limit {
    at -= 1
    limit -= runs[at].cost
    runs[at].start = limit
  }

  runs.size - at
}
