// Any call as a value, so that a law in laws.stet can cover every series of calls.

part of selftrigger

// Every call that can change a kernel. Add any new one here, so that the laws cover it.
type Call =
  | add(Task)
  | add_with_rest(Task, Rest)
  | complete(Run, Reading?)
  | idle_until(Int)
  | change(TaskId, Limits, Drift)
  | pause(TaskId)
  | resume(TaskId)
  | remove(TaskId)

fn Kernel.make(edit self, call: Call) -> Alarm? {
  match call {
    :add(task) => _ = @add(task)
    :add_with_rest(task, rest) => _ = @add_with_rest(task, rest)
    :complete(run, reading) => return @complete(run, reading)
    :idle_until(time) => @idle_until(time)
    :change(id, limits, drift) => return @change(id, limits, drift)
    :pause(id) => @pause(id)
    :resume(id) => @resume(id)
    :remove(id) => @remove(id)
  }

  none
}

// Whether the call completes a run of this task, or changes, pauses or removes it.
fn Call.ends_promise_to(self, id: TaskId) -> Bool {
  match self {
    :complete(run, _) => run.task == id
    :change(other, _, _) | :pause(other) | :remove(other) => other == id
    :add(_) | :add_with_rest(_, _) | :idle_until(_) | :resume(_) => false
  }
}

fn Call.gives_reading_to(self, id: TaskId) -> Bool {
  self is :complete(run, some(_)) and run.task == id
}

// Makes any calls, even ones that are refused, up to and including the one that ends a promise.
fn Kernel.make_while_promised(edit self, promised: Run, calls: [Call]) {
  proved require any booked in @bookings() { timetable.is_no_later(booked, promised) }
  claim @now() <= promised.end()

  for call in calls {
    invariant any booked in @bookings() { timetable.is_no_later(booked, promised) }

    _ = @make(call) catch _ { continue }
    if call.ends_promise_to(promised.task) { break }
  }
}
