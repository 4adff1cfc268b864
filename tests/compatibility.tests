// Guards the public types against a change that would stop a caller's program from compiling. This
// names every field of a task, and every way that `add` can fail, so it breaks if either gains one.

import selftrigger { Drift, Kernel, Limits, Refusal, Task }

fn describe(task: Task) -> Text {
  Task { limits, drift, cost } = task
  "{limits.low} to {limits.high}, {drift.amount} in {drift.per}, costing {cost}"
}

fn advise(refusal: Refusal) -> Text {
  match refusal {
    :no_fallback_room | :out_of_numbers => "use another kernel"
    :never_on_time => "widen the limits"
    :not_next | :run_is_due | :in_the_past | :end_of_time | :no_such_task => "mend the controller"
  }
}

fn install(edit kernel: Kernel, task: Task) -> Text {
  id = kernel.add(task) catch refusal { return advise(refusal) }
  "task {id}: {describe(task)}"
}

test "a caller who gives no rest doesn't have to edit their program" {
  var kernel = Kernel.new(100)
  task = Task { limits: Limits { low: 0, high: 500 }, drift: Drift { amount: 1, per: 1 }, cost: 60 }
  expect [task].all(Task.can_be_on_time)
  expect install(edit kernel, task) == "task 0: 0 to 500, 1 in 1, costing 60"
  expect install(edit kernel, task) == "use another kernel"
}
